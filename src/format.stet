// The layout of a compressed file. Numbers are little-endian. It begins with a header:
//
//   4 bytes   "DMC", and the format's version, 3
//   4 bytes   how many states the machine has room for
//   2 bytes   the route threshold, and then the threshold for other routes
//   2 bytes   the size of a window
//   4 bytes   the CRC-32 of those 12 bytes
//
// Each window of the original then has a block. One that's short, or empty, is the last.
//
//   1 byte    1 if the machine is reset before this block, or else 0
//   2 bytes   the size of the original bytes
//   2 bytes   the size of the payload, which is no greater
//   4 bytes   the CRC-32 of the reset byte and the original bytes of each block so far, XOR a key
//   the rest  the payload: the original bytes if the sizes are equal, or else their coded form
//
// segments.stet describes the key, and version 4, which is for a file that's made with --segment.
import crc
import ./machine { Capacity, Threshold, Thresholds }

pub const magic = "DMC"
pub const header_size = 16
pub const block_header_size = 9

// The old versions are only read. They're laid out as the new ones are, but have weaker keys.
pub table Version | number: u8 | has_segments: Bool {
  old_whole       | 1          | false
  old_segmented   | 2          | true
  whole           | 3          | false
  segmented       | 4          | true
}

// Returns none unless the bytes begin as a header does.
pub fn version_of(bytes: [u8]) -> Version? {
  if not bytes.starts_with(magic) { return none }
  match try bytes.get(3) {
    1 => :old_whole
    2 => :old_segmented
    3 => :whole
    4 => :segmented
    else => none
  }
}

pub type Window = Int where 1 <= it <= 65_535

pub data Settings { capacity: Capacity, thresholds: Thresholds, window: Window }

pub data Block { is_reset: Bool, size: u16, checksum: u32, payload: List<u8> }
  where payload.size <= size

pub table Damaged   | message: LogLine {
  wrong_format      | "not a dmc file"
  unknown_version   | "made by an unknown version of dmc"
  bad_header        | "the header is damaged"
  bad_block         | "a block is damaged"
  truncated         | "the file is cut short"
  trailing_bytes    | "there's more data after the last block"
  misplaced_segment | "a segment is missing, out of place or from another file"
}

pub fn Settings.bytes(self) -> List<u8> {
  var bytes = List<u8>()
  bytes.put_le32(u32(@capacity))
  bytes.extend([u8(@thresholds.route), u8(@thresholds.others)])
  bytes.put_le16(u16(@window))
  bytes
}

pub fn Settings.header(self, version: Version) -> List<u8> {
  var header = concat([magic, [version.number], @bytes()])
  header.put_le32(crc.crc32(0, header))
  header
}

// Here and below, a header is short if the input ended first.
pub fn parse_header(header: [u8]) -> (Version, Settings) fails Damaged {
  if not header.starts_with(magic) { fail Damaged.wrong_format }
  if header.size < header_size { fail Damaged.truncated }
  version = version_of(header) else fail Damaged.unknown_version
  if version.has_segments { fail Damaged.unknown_version }
  if header.load_le32(12) != crc.crc32(0, header[..12]) { fail Damaged.bad_header }
  (version, parse_settings(header) else fail Damaged.bad_header)
}

pub fn parse_settings(header: [u8]) -> Settings? {
  require header.size >= header_size

  Settings {
    capacity: try Capacity.of(header.load_le32(4)),
    thresholds: Thresholds {
      route: try Threshold.of(header[8]),
      others: try Threshold.of(header[9]),
    },
    window: try Window.of(header.load_le16(10)),
  }
}

pub fn Block.bytes(self) -> List<u8> {
  claim result.size == block_header_size + @payload.size

  var bytes: List<u8> = [u8(@is_reset)]
  bytes.put_le16(@size)
  bytes.put_le16(u16(@payload.size))
  bytes.put_le32(@checksum)
  bytes.extend(@payload)
  bytes
}

// Reads the rest of the block that has this header. `read(n)` returns the next n bytes, or fewer if
// the input ends first.
pub fn read_block<E>(header: [u8], window: Window, read: fn(Size) -> List<u8> fails E) -> Block
    fails E | Damaged {
  if header.size < block_header_size { fail Damaged.truncated }
  size = header.load_le16(1)
  payload_size = header.load_le16(3)
  if header[0] > 1 or size > window or payload_size > size { fail Damaged.bad_block }
  payload = read(payload_size)
  if payload.size != payload_size { fail Damaged.truncated }
  Block { is_reset: header[0] == 1, size, checksum: header.load_le32(5), payload }
}

pub fn Block.is_stored(self) -> Bool { @payload.size == @size }

// Each checksum runs on from the one before, so a block that's lost or out of place is noticed.
pub fn next_checksum(previous: u32, is_reset: Bool, original: [u8]) -> u32 {
  crc.crc32(crc.crc32(previous, [u8(is_reset)]), original)
}

// Returns what a block's checksum would be if it ran on from a different one. A CRC is linear, so
// the difference doesn't depend on the block's bytes, and zeros can stand in for them.
pub fn Block.checksum_after(self, previous: u32, instead_of: u32) -> u32 {
  zeros = List.filled(1 + Int(@size), u8(0))
  @checksum ^ crc.crc32(previous, zeros) ^ crc.crc32(instead_of, zeros)
}
