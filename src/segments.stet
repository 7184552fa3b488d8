// The layout of a file that's cut into segments, each of which can be found and restored without
// the others. It has the blocks of format.stet, and in place of that header, each segment has this:
//
//   4 bytes   "DMC", and the format's version, 2
//   8 bytes   the settings, as in version 1
//   8 bytes   where this header is in the file
//   8 bytes   where the segment is in the original
//   8 bytes   the hash of all the headers and blocks before this
//   4 bytes   the CRC-32 of those 36 bytes
//
// A segment has a new machine, and its checksums start from 0. Only the file's last block is short
// or empty, so that marks the end. A header can be told from a block by its first byte.
//
// The hash is an XXH64 of each header or block in turn, whose seed is the hash so far. It's not a
// CRC, since that's the same for any two pieces of one size that end with their own CRCs.
//
// After it's hashed, a block is changed in two ways:
// - The low half of the hash before it is XORed into its checksum. So a block passes only where it
//   was written, even if it's the first of a segment.
// - In its payload, 85 is added to each byte that follows "DMC". So if the original holds
//   compressed files, their headers can't be taken for this file's.
import crc
import io
import xxh
import ./format { Block, Damaged, Settings }
import ./machine { Capacity }

pub const magic = concat([format.magic, [2]])
pub const header_size = 40
const disguise = u8(85)  // This changes several bits, and only 256 layers of it cancel out.

// How many windows a segment has, unless it's the last.
pub type Length = Int where it >= 1

// Whether one segment ends and another begins before the window with this index and size.
pub fn is_cut(length: Length, index: Size, size: Size) -> Bool {
  index > 0 and index % length == 0 and size > 0
}

// A place in a file, before a header or a block. It's all that a header there says.
pub data Place {
  settings: Settings,
  position: Size = 0,
  original_position: Size = 0,
  hash: u64 = 0,
}

pub fn Place.header(self) -> List<u8> {
  claim result.size == header_size

  var header = concat([magic, @settings.bytes()])
  header.put_le64(u64(@position))
  header.put_le64(u64(@original_position))
  header.put_le64(@hash)
  header.put_le32(crc.crc32(0, header))
  header
}

// Returns none unless the bytes are a header with no damage.
pub fn parse_header(header: [u8]) -> Place? {
  if header.size != header_size or not header.starts_with(magic) { return none }
  if header.load_le32(36) != crc.crc32(0, header[..36]) { return none }
  Place {
    settings: try format.parse_settings(header),
    position: try Size.of(header.load_le64(12)),
    original_position: try Size.of(header.load_le64(20)),
    hash: header.load_le64(28),
  }
}

// Moves past a header or a block, which holds `size` bytes of the original. Only a forged header
// could lead beyond the largest size.
fn Place.pass(edit self, bytes: [u8], size: u16) fails Damaged {
  @position = Size.of(@position + bytes.size) else fail Damaged.bad_header
  @original_position = Size.of(@original_position + size) else fail Damaged.bad_header
  @hash = xxh.xxh64(bytes, @hash)
}

// Returns the header of a segment that begins here, and moves past it.
pub fn Place.write_header(edit self) -> List<u8> {
  header = @header()
  @pass(header, 0) catch _ { panic("no file has 64 PiB") }
  header
}

// Returns a block as it's written here, and moves past it.
pub fn Place.seal(edit self, block: Block) -> Block {
  claim result.bytes().size == block.bytes().size

  checksum = block.checksum ^ u32.wrap(@hash)
  @pass(block.bytes(), block.size) catch _ { panic("no file has 64 PiB") }
  Block { ..block, checksum, payload: disguised(block.payload) }
}

// Undoes `seal`. A block that was sealed somewhere else comes back with the wrong checksum.
pub fn Place.unseal(edit self, sealed: Block) -> Block fails Damaged {
  checksum = sealed.checksum ^ u32.wrap(@hash)
  block = Block { ..sealed, checksum, payload: undisguised(sealed.payload) }
  @pass(block.bytes(), block.size)
  block
}

fn follows_magic(bytes: [u8], index: Size) -> Bool {
  require index < bytes.size

  index >= 3 and bytes[index - 3] == 'D' and bytes[index - 2] == 'M' and bytes[index - 1] == 'C'
}

// Both directions look for "DMC" in the disguised bytes, so they find the same ones.
spec fn is_disguised_at(bytes: [u8], payload: [u8], index: Int) -> Bool {
  require 0 <= index < bytes.size and bytes.size == payload.size

  is_changed =
    index >= 3 and bytes[index - 3] == 'D' and bytes[index - 2] == 'M' and bytes[index - 1] == 'C'
  bytes[index] == if is_changed { payload[index] +% disguise } else { payload[index] }
}

spec fn is_disguise_of(bytes: [u8], payload: [u8]) -> Bool {
  bytes.size == payload.size
    and every index in 0..bytes.size { is_disguised_at(bytes, payload, index) }
}

fn disguised(payload: [u8]) -> List<u8> {
  claim is_disguise_of(result, payload)

  var bytes = copy payload
  for index in 0..bytes.size {
    invariant every later in index..bytes.size { bytes[later] == payload[later] }

    if follows_magic(bytes, index) { bytes[index] +%= disguise }
  }

  bytes
}

fn undisguised(bytes: [u8]) -> List<u8> {
  claim result.size == bytes.size
  claim every meant: List<u8> {
    if is_disguise_of(bytes, meant) { result == meant }
  }

  var payload = copy bytes
  for index in 0..bytes.size {
    if follows_magic(bytes, index) { payload[index] -%= disguise }
  }

  payload
}

// Reads the blocks of a file of either version. `read(n)` returns the next n bytes, or fewer if the
// input ends first.
pub type Reader {
  pub readonly settings: Settings,
  place: Place?,  // none if the file isn't cut into segments
}

// Reads the file's first header.
pub fn Reader.open<E>(read: fn(Size) -> List<u8> fails E) -> Reader fails E | Damaged {
  start = read(format.header_size)
  if not start.starts_with(magic) {
    return Reader { settings: format.parse_header(start), place: none }
  }

  place = finish_header(start, read)
  if place != Place { settings: place.settings } { fail Damaged.misplaced_segment }
  Reader.after_header(place)
}

pub fn Reader.has_segments(self) -> Bool { @place is not none }

// Returns a reader for what follows the header at this place.
pub fn Reader.after_header(take place: Place) -> Reader fails Damaged {
  place.pass(place.header(), 0)
  Reader { settings: place.settings, place }
}

fn finish_header<E>(start: [u8], read: fn(Size) -> List<u8> fails E) -> Place fails E | Damaged {
  rest = read(max(header_size - start.size, 0))
  if start.size + rest.size != header_size { fail Damaged.truncated }
  parse_header(concat([start, rest])) else fail Damaged.bad_header
}

// Returns the next block, and whether a new segment begins with it.
pub fn Reader.next<E>(edit self, read: fn(Size) -> List<u8> fails E) -> (Block, Bool)
    fails E | Damaged {
  var start = read(format.block_header_size)
  edit place = @place else return (format.read_block(start, @settings.window, read), false)
  is_cut = start.starts_with(magic)
  if is_cut {
    if finish_header(start, read) != place { fail Damaged.misplaced_segment }
    place.pass(place.header(), 0)
    start = read(format.block_header_size)
  }

  (place.unseal(format.read_block(start, @settings.window, read)), is_cut)
}

// Writes a file of the blocks that `each_block` passes on. It has no segments if `length` is none.
pub fn write_file<E>(
  settings: Settings,
  length: Length?,
  each_block: fn(fn(Block, Capacity) fails io.Error) fails E | io.Error,
  write: fn([u8]) fails io.Error,
) fails E | io.Error {
  windows = length else {
    write(settings.header())
    return each_block((block, _) => write(block.bytes()))
  }

  var place = Place { settings }, index = 0
  write(place.write_header())
  each_block((block, _) => {
    if is_cut(windows, index, block.size) { write(place.write_header()) }
    write(place.seal(block).bytes())
    index += 1
  })
}
