// What only a file with segments needs: where it's cut, and a disguise that keeps its payloads from
// being taken for its headers. format.stet has the layout.

const disguise = u8(85)  // This changes several bits, and only 256 layers of it cancel out.

// How many windows a segment has, unless it's the last.
pub type Length = Int where it >= 1

// Whether one segment ends and another begins before the window with this index and size.
pub fn is_cut(length: Length, index: Size, size: Size) -> Bool {
  index > 0 and index % length == 0 and size > 0
}

fn follows_magic(bytes: [u8], index: Size) -> Bool {
  require index < bytes.size

  index >= 3 and bytes[index - 3] == 'D' and bytes[index - 2] == 'M' and bytes[index - 1] == 'C'
}

// Both directions look for "DMC" in the disguised bytes, so they find the same ones.
spec fn is_disguised_at(bytes: [u8], payload: [u8], index: Int) -> Bool {
  require 0 <= index < bytes.size and bytes.size == payload.size

  is_changed =
    index >= 3 and bytes[index - 3] == 'D' and bytes[index - 2] == 'M' and bytes[index - 1] == 'C'
  bytes[index] == if is_changed { payload[index] +% disguise } else { payload[index] }
}

spec fn is_disguise_of(bytes: [u8], payload: [u8]) -> Bool {
  bytes.size == payload.size
    and every index in 0..bytes.size { is_disguised_at(bytes, payload, index) }
}

// Adds 85 to each byte that follows "DMC". So if the original holds compressed files, their headers
// can't be taken for this file's.
pub fn disguised(payload: [u8]) -> List<u8> {
  claim is_disguise_of(result, payload)

  var bytes = copy payload
  for index in 0..bytes.size {
    invariant every later in index..bytes.size { bytes[later] == payload[later] }

    if follows_magic(bytes, index) { bytes[index] +%= disguise }
  }

  bytes
}

pub fn undisguised(bytes: [u8]) -> List<u8> {
  claim result.size == bytes.size
  claim every meant: List<u8> {
    if is_disguise_of(bytes, meant) { result == meant }
  }

  var payload = copy bytes
  for index in 0..bytes.size {
    if follows_magic(bytes, index) { payload[index] -%= disguise }
  }

  payload
}
