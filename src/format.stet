// The layout of a compressed file. Numbers are little-endian. A file begins with a header, and so
// does each further segment if it's made with --segment:
//
//   4 bytes   "DMC", and the format's version: 3, or 4 with segments
//   4 bytes   how many states the machine has room for
//   2 bytes   the route threshold, and then the threshold for other routes
//   2 bytes   the size of a window
//   8 bytes   only with segments: where this header is in the file
//   8 bytes   only with segments: where the segment is in the original
//   8 bytes   only with segments: the hash of all the headers and blocks before this
//   4 bytes   the CRC-32 of the rest of the header
//
// Each window of the original then has a block. One that's short, or empty, is the file's last.
//
//   1 byte    1 if the machine is reset before this block, or else 0
//   2 bytes   the size of the original bytes
//   2 bytes   the size of the payload, which is no greater
//   4 bytes   the CRC-32 of the reset byte and the original bytes of each block so far, XOR a key
//   the rest  the payload: the original bytes if the sizes are equal, or else their coded form
//
// A segment can be found and restored without the others. It has a new machine, its checksums start
// from 0, and its payloads are disguised after they're hashed, as segments.stet describes. A header
// can be told from a block by its first byte.
//
// With or without segments, a hash runs through the file. It's an XXH64 of each piece in turn,
// whose seed is the hash so far. A header is one piece, and a block is three: its reset byte and
// original size, its payload, and its CRC. The low half of the hash just before the CRC is the
// block's key. So a block passes only as it was written, and after all that was written before it.
// The CRC can't see to that, since it's the same for any two pieces of one size that end with their
// own.
//
// Version 1 has no keys. Version 2 hashes a block as one piece, and takes its key from before that.
import crc
import io
import xxh
import ./machine { Capacity, Threshold, Thresholds }
import ./segments { Length, disguised, is_cut, undisguised }

pub const magic = "DMC"
const min_header_size = Version.whole.header_size()
pub const max_header_size = Version.segmented.header_size()
pub const block_header_size = 9

// The old versions are only read. They're laid out as the new ones are, but have weaker keys.
pub table Version | number: u8 | has_segments: Bool {
  old_whole       | 1          | false
  old_segmented   | 2          | true
  whole           | 3          | false
  segmented       | 4          | true
}

pub fn Version.header_size(self) -> Size {
  if @has_segments { 40 } else { 16 }
}

// Returns the version in which new files are written.
pub fn Version.current(segment: Length?) -> Version {
  if segment is none { :whole } else { :segmented }
}

// Returns none unless the bytes begin as a header does.
fn version_of(bytes: [u8]) -> Version? {
  if not bytes.starts_with(magic) { return none }
  number = try bytes.get(3)
  Version.all.first_where(version => version.number == number)
}

pub fn begins_segment(bytes: [u8]) -> Bool {
  version_of(bytes) is some(version) and version.has_segments
}

pub type Window = Int where 1 <= it <= 65_535

pub data Settings { capacity: Capacity, thresholds: Thresholds, window: Window }

pub data Block { is_reset: Bool, size: u16, checksum: u32, payload: List<u8> }
  where payload.size <= size

pub table Damaged   | message: LogLine {
  wrong_format      | "not a dmc file"
  unknown_version   | "made by an unknown version of dmc"
  bad_header        | "the header is damaged"
  bad_block         | "a block is damaged"
  truncated         | "the file is cut short"
  trailing_bytes    | "there's more data after the last block"
  misplaced_segment | "a segment is missing, out of place or from another file"
}

// A place in a file, before a header or a block. It's all that a segment's header there says.
pub data Place {
  version: Version,
  settings: Settings,
  position: Size = 0,
  original_position: Size = 0,
  hash: u64 = 0,
}

pub fn Place.header(self) -> List<u8> {
  claim result.size == @version.header_size()

  var header = concat([magic, [@version.number]])
  header.put_le32(u32(@settings.capacity))
  header.extend([u8(@settings.thresholds.route), u8(@settings.thresholds.others)])
  header.put_le16(u16(@settings.window))
  if @version.has_segments {
    header.put_le64(u64(@position))
    header.put_le64(u64(@original_position))
    header.put_le64(@hash)
  }

  header.put_le32(crc.crc32(0, header))
  header
}

// Returns the place that a header was written for. Here and below, a header is short if the input
// ended first.
pub fn parse_header(header: [u8]) -> Place fails Damaged {
  if not header.starts_with(magic) { fail Damaged.wrong_format }
  if header.size < min_header_size { fail Damaged.truncated }
  version = version_of(header) else fail Damaged.unknown_version
  if header.size < version.header_size() { fail Damaged.truncated }
  end = version.header_size() - 4
  if header.load_le32(end) != crc.crc32(0, header[..end]) { fail Damaged.bad_header }
  parse_fields(version, header) else fail Damaged.bad_header
}

// Returns none if any is out of range.
fn parse_fields(version: Version, header: [u8]) -> Place? {
  require header.size >= version.header_size()

  settings = Settings {
    capacity: try Capacity.of(header.load_le32(4)),
    thresholds: Thresholds {
      route: try Threshold.of(header[8]),
      others: try Threshold.of(header[9]),
    },
    window: try Window.of(header.load_le16(10)),
  }

  if not version.has_segments { return Place { version, settings } }
  Place {
    version,
    settings,
    position: try Size.of(header.load_le64(12)),
    original_position: try Size.of(header.load_le64(20)),
    hash: header.load_le64(28),
  }
}

// Parses the header that has this start, after reading the rest of it if it's a segment's.
// `read(n)` returns the next n bytes, or fewer if the input ends first.
pub fn read_header<E>(start: [u8], read: fn(Size) -> List<u8> fails E) -> Place fails E | Damaged {
  if not begins_segment(start) { return parse_header(start) }
  parse_header(concat([start, read(max(max_header_size - start.size, 0))]))
}

// Reads the header with which a file begins, and returns the place that follows it.
pub fn open<E>(read: fn(Size) -> List<u8> fails E) -> Place fails E | Damaged {
  claim if succeeds { result.original_position == 0 }

  place = read_header(read(min_header_size), read)
  if place != Place { version: place.version, settings: place.settings } {
    fail Damaged.misplaced_segment
  }

  place.after_header()
}

pub fn Block.bytes(self) -> List<u8> {
  claim result.size == block_header_size + @payload.size

  var bytes: List<u8> = [u8(@is_reset)]
  bytes.put_le16(@size)
  bytes.put_le16(u16(@payload.size))
  bytes.put_le32(@checksum)
  bytes.extend(@payload)
  bytes
}

// Reads the rest of the block that has this header.
pub fn read_block<E>(header: [u8], window: Window, read: fn(Size) -> List<u8> fails E) -> Block
    fails E | Damaged {
  if header.size < block_header_size { fail Damaged.truncated }
  size = header.load_le16(1)
  payload_size = header.load_le16(3)
  if header[0] > 1 or size > window or payload_size > size { fail Damaged.bad_block }
  payload = read(payload_size)
  if payload.size != payload_size { fail Damaged.truncated }
  Block { is_reset: header[0] == 1, size, checksum: header.load_le32(5), payload }
}

pub fn Block.is_stored(self) -> Bool { @payload.size == @size }

// Each checksum runs on from the one before, so a block that's lost or out of place is noticed.
pub fn next_checksum(previous: u32, is_reset: Bool, original: [u8]) -> u32 {
  crc.crc32(crc.crc32(previous, [u8(is_reset)]), original)
}

// Returns what a block's checksum would be if it ran on from a different one. A CRC is linear, so
// the difference doesn't depend on the block's bytes, and zeros can stand in for them.
pub fn Block.checksum_after(self, previous: u32, instead_of: u32) -> u32 {
  zeros = List.filled(1 + Int(@size), u8(0))
  @checksum ^ crc.crc32(previous, zeros) ^ crc.crc32(instead_of, zeros)
}

// Moves past a header or a block. Only a forged header could lead beyond the largest size.
fn Place.advance(edit self, size: Int, original_size: u16) fails Damaged {
  @position = Size.of(@position + size) else fail Damaged.bad_header
  @original_position = Size.of(@original_position + original_size) else fail Damaged.bad_header
}

fn Place.pass_header(edit self, header: [u8]) fails Damaged {
  @advance(header.size, 0)
  @hash = xxh.xxh64(header, @hash)
}

// Returns the place that follows a header here.
pub fn Place.after_header(take self) -> Place fails Damaged {
  @pass_header(@header())
  self
}

// Returns the header of a file or a segment that begins here, and moves past it.
pub fn Place.write_header(edit self) -> List<u8> {
  header = @header()
  @pass_header(header) catch _ { panic("no file has 64 PiB") }
  header
}

// Returns the hash as it stands just before the checksum of a block here.
pub fn Place.hash_before_checksum(self, block: Block) -> u64 {
  [low, high] = block.size.le_bytes()
  match @version {
    :old_whole => 0
    :old_segmented => @hash
    :whole | :segmented =>
      xxh.xxh64(block.payload, xxh.xxh64([u8(block.is_reset), low, high], @hash))
  }
}

pub fn key_of(hash: u64) -> u32 { u32.wrap(hash) }

fn Place.pass_block(edit self, block: Block, hash_before_checksum: u64) fails Damaged {
  @advance(block_header_size + block.payload.size, block.size)
  @hash = match @version {
    :old_whole => 0
    :old_segmented => xxh.xxh64(block.bytes(), hash_before_checksum)
    :whole | :segmented => xxh.xxh64(block.checksum.le_bytes(), hash_before_checksum)
  }
}

// Returns a block as it's written here, and moves past it.
pub fn Place.seal(edit self, block: Block) -> Block {
  claim result.bytes().size == block.bytes().size

  hash = @hash_before_checksum(block)
  @pass_block(block, hash) catch _ { panic("no file has 64 PiB") }
  payload = if @version.has_segments { disguised(block.payload) } else { block.payload }
  Block { ..block, checksum: block.checksum ^ key_of(hash), payload }
}

// Undoes `seal`. A block that has changed, or was sealed somewhere else, comes back with the wrong
// checksum.
pub fn Place.unseal(edit self, take block: Block) -> Block fails Damaged {
  if @version.has_segments { block.payload = undisguised(block.payload) }
  hash = @hash_before_checksum(block)
  block.checksum ^= key_of(hash)
  @pass_block(block, hash)
  block
}

// Writes a file of the blocks that `each_block` passes on. It has no segments if `length` is none.
pub fn write_file<E>(
  settings: Settings,
  length: Length?,
  each_block: fn(fn(Block, Capacity) fails io.Error) fails E | io.Error,
  write: fn([u8]) fails io.Error,
) fails E | io.Error {
  var place = Place { version: Version.current(length), settings }
  var index = 0
  write(place.write_header())
  each_block((block, _) => {
    if length is some(windows) and is_cut(windows, index, block.size) {
      write(place.write_header())
    }

    write(place.seal(block).bytes())
    index += 1
  })
}
