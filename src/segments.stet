// The layout of a file that's cut into segments, each of which can be found and restored without
// the others. It has the blocks of format.stet, and in place of that header, each segment has this:
//
//   4 bytes   "DMC", and the format's version, 4
//   8 bytes   the settings, as in format.stet
//   8 bytes   where this header is in the file
//   8 bytes   where the segment is in the original
//   8 bytes   the hash of all the headers and blocks before this
//   4 bytes   the CRC-32 of those 36 bytes
//
// A segment has a new machine, and its checksums start from 0. Only the file's last block is short
// or empty, so that marks the end. A header can be told from a block by its first byte.
//
// With or without segments, a hash runs through the file. It's an XXH64 of each piece in turn,
// whose seed is the hash so far. A header is one piece, and a block is three: its reset byte and
// original size, its payload, and its CRC. The low half of the hash just before the CRC is the
// block's key. So a block passes only as it was written, and after all that was written before it.
// The CRC can't see to that, since it's the same for any two pieces of one size that end with their
// own.
//
// With segments, a payload is disguised after it's hashed: 85 is added to each byte that follows
// "DMC". So if the original holds compressed files, their headers can't be taken for this file's.
//
// Version 1 has no keys. Version 2 hashes a block as one piece, and takes its key from before that.
import crc
import io
import xxh
import ./format { Block, Damaged, Settings, Version }
import ./machine { Capacity }

pub const header_size = 40
const disguise = u8(85)  // This changes several bits, and only 256 layers of it cancel out.

// How many windows a segment has, unless it's the last.
pub type Length = Int where it >= 1

// Whether one segment ends and another begins before the window with this index and size.
pub fn is_cut(length: Length, index: Size, size: Size) -> Bool {
  index > 0 and index % length == 0 and size > 0
}

// A place in a file, before a header or a block. It's all that a segment's header there says.
pub data Place {
  version: Version,
  settings: Settings,
  position: Size = 0,
  original_position: Size = 0,
  hash: u64 = 0,
}

pub fn Place.header(self) -> List<u8> {
  claim result.size == if @version.has_segments { header_size } else { format.header_size }

  if not @version.has_segments { return @settings.header(@version) }
  var header = concat([format.magic, [@version.number], @settings.bytes()])
  header.put_le64(u64(@position))
  header.put_le64(u64(@original_position))
  header.put_le64(@hash)
  header.put_le32(crc.crc32(0, header))
  header
}

// Returns none unless the bytes are a segment's header with no damage.
pub fn parse_header(header: [u8]) -> Place? {
  if header.size != header_size or not begins_segment(header) { return none }
  if header.load_le32(36) != crc.crc32(0, header[..36]) { return none }
  Place {
    version: try format.version_of(header),
    settings: try format.parse_settings(header),
    position: try Size.of(header.load_le64(12)),
    original_position: try Size.of(header.load_le64(20)),
    hash: header.load_le64(28),
  }
}

// Moves past a header or a block. Only a forged header could lead beyond the largest size.
fn Place.advance(edit self, size: Int, original_size: u16) fails Damaged {
  @position = Size.of(@position + size) else fail Damaged.bad_header
  @original_position = Size.of(@original_position + original_size) else fail Damaged.bad_header
}

fn Place.pass_header(edit self, header: [u8]) fails Damaged {
  @advance(header.size, 0)
  @hash = xxh.xxh64(header, @hash)
}

// Returns the hash whose low half is the key of a block here.
pub fn Place.key_for(self, is_reset: Bool, size: u16, payload: [u8]) -> u64 {
  [low, high] = size.le_bytes()
  match @version {
    :old_whole => 0
    :old_segmented => @hash
    :whole | :segmented => xxh.xxh64(payload, xxh.xxh64([u8(is_reset), low, high], @hash))
  }
}

fn Place.pass_block(edit self, block: Block, key: u64) fails Damaged {
  @advance(format.block_header_size + block.payload.size, block.size)
  @hash = match @version {
    :old_whole => 0
    :old_segmented => xxh.xxh64(block.bytes(), key)
    :whole | :segmented => xxh.xxh64(block.checksum.le_bytes(), key)
  }
}

// Returns the header of a file or a segment that begins here, and moves past it.
pub fn Place.write_header(edit self) -> List<u8> {
  header = @header()
  @pass_header(header) catch _ { panic("no file has 64 PiB") }
  header
}

// Returns a block as it's written here, and moves past it.
pub fn Place.seal(edit self, block: Block) -> Block {
  claim result.bytes().size == block.bytes().size

  key = @key_for(block.is_reset, block.size, block.payload)
  @pass_block(block, key) catch _ { panic("no file has 64 PiB") }
  payload = if @version.has_segments { disguised(block.payload) } else { block.payload }
  Block { ..block, checksum: block.checksum ^ u32.wrap(key), payload }
}

// Undoes `seal`. A block that has changed, or was sealed somewhere else, comes back with the wrong
// checksum.
pub fn Place.unseal(edit self, take block: Block) -> Block fails Damaged {
  if @version.has_segments { block.payload = undisguised(block.payload) }
  key = @key_for(block.is_reset, block.size, block.payload)
  block.checksum ^= u32.wrap(key)
  @pass_block(block, key)
  block
}

fn follows_magic(bytes: [u8], index: Size) -> Bool {
  require index < bytes.size

  index >= 3 and bytes[index - 3] == 'D' and bytes[index - 2] == 'M' and bytes[index - 1] == 'C'
}

// Both directions look for "DMC" in the disguised bytes, so they find the same ones.
spec fn is_disguised_at(bytes: [u8], payload: [u8], index: Int) -> Bool {
  require 0 <= index < bytes.size and bytes.size == payload.size

  is_changed =
    index >= 3 and bytes[index - 3] == 'D' and bytes[index - 2] == 'M' and bytes[index - 1] == 'C'
  bytes[index] == if is_changed { payload[index] +% disguise } else { payload[index] }
}

spec fn is_disguise_of(bytes: [u8], payload: [u8]) -> Bool {
  bytes.size == payload.size
    and every index in 0..bytes.size { is_disguised_at(bytes, payload, index) }
}

fn disguised(payload: [u8]) -> List<u8> {
  claim is_disguise_of(result, payload)

  var bytes = copy payload
  for index in 0..bytes.size {
    invariant every later in index..bytes.size { bytes[later] == payload[later] }

    if follows_magic(bytes, index) { bytes[index] +%= disguise }
  }

  bytes
}

fn undisguised(bytes: [u8]) -> List<u8> {
  claim result.size == bytes.size
  claim every meant: List<u8> {
    if is_disguise_of(bytes, meant) { result == meant }
  }

  var payload = copy bytes
  for index in 0..bytes.size {
    if follows_magic(bytes, index) { payload[index] -%= disguise }
  }

  payload
}

// Reads the blocks of a file of any version. `read(n)` returns the next n bytes, or fewer if the
// input ends first.
pub type Reader { pub readonly settings: Settings, pub readonly place: Place }

// Reads the file's first header.
pub fn Reader.open<E>(read: fn(Size) -> List<u8> fails E) -> Reader fails E | Damaged {
  start = read(format.header_size)
  if not begins_segment(start) {
    (version, settings) = format.parse_header(start)
    return Reader.after_header(Place { version, settings })
  }

  place = finish_header(start, read)
  if place != Place { version: place.version, settings: place.settings } {
    fail Damaged.misplaced_segment
  }

  Reader.after_header(place)
}

pub fn Reader.has_segments(self) -> Bool { @place.version.has_segments }

// Returns a reader for what follows the header at this place.
pub fn Reader.after_header(take place: Place) -> Reader fails Damaged {
  place.pass_header(place.header())
  Reader { settings: place.settings, place }
}

fn begins_segment(bytes: [u8]) -> Bool {
  format.version_of(bytes) is some(version) and version.has_segments
}

fn finish_header<E>(start: [u8], read: fn(Size) -> List<u8> fails E) -> Place fails E | Damaged {
  rest = read(max(header_size - start.size, 0))
  if start.size + rest.size != header_size { fail Damaged.truncated }
  parse_header(concat([start, rest])) else fail Damaged.bad_header
}

// Returns the next block, and whether a new segment begins with it.
pub fn Reader.next<E>(edit self, read: fn(Size) -> List<u8> fails E) -> (Block, Bool)
    fails E | Damaged {
  var start = read(format.block_header_size)
  is_cut = @has_segments() and begins_segment(start)
  if is_cut {
    if finish_header(start, read) != @place { fail Damaged.misplaced_segment }
    @place.pass_header(@place.header())
    start = read(format.block_header_size)
  }

  (@place.unseal(format.read_block(start, @settings.window, read)), is_cut)
}

// Writes a file of the blocks that `each_block` passes on. It has no segments if `length` is none.
pub fn write_file<E>(
  settings: Settings,
  length: Length?,
  each_block: fn(fn(Block, Capacity) fails io.Error) fails E | io.Error,
  write: fn([u8]) fails io.Error,
) fails E | io.Error {
  var place = Place { version: if length is none { :whole } else { :segmented }, settings }
  var index = 0
  write(place.write_header())
  each_block((block, _) => {
    if length is some(windows) and is_cut(windows, index, block.size) {
      write(place.write_header())
    }

    write(place.seal(block).bytes())
    index += 1
  })
}
