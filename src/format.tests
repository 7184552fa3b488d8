import ./helpers { Source }

const settings = Settings {
  capacity: 0x12345,
  thresholds: Thresholds { route: 2, others: 4 },
  window: 300,
}

fn header_of(bytes: [u8]) -> (Version, Settings) { parse_header(bytes.first_items(header_size)) }

fn block_of(window: Window, bytes: [u8]) -> Block {
  var source = Source { bytes }
  read_block(source.read(block_header_size), window, size => source.read(size))
}

test "the layout of a file with no segments, worked by hand" {
  expect settings.header(:whole)[..12] == ['D', 'M', 'C', 3, 0x45, 0x23, 1, 0, 2, 4, 44, 1]
  expect Block { is_reset: true, size: 258, checksum: 0x0a0b0c0d, payload: [7] }.bytes()
    == [1, 2, 1, 1, 0, 0x0d, 0x0c, 0x0b, 0x0a, 7]
}

test "a header reads back" (drawn: Settings) {
  version: Version = each(:old_whole, :whole)
  expect header_of(drawn.header(version)) == (version, drawn)
}

test "a block reads back" (block: Block) { expect block_of(65_535, block.bytes()) == block }

test "a header that's foreign, newer, short or changed is refused" {
  header = settings.header(:whole)
  expect header_of("") fails :wrong_format
  expect header_of("some other kind of file") fails :wrong_format
  expect header_of(header[..15]) fails :truncated
  expect header_of(concat(["DMC", [each(0, 2, 4, 5)], header[4..]])) fails :unknown_version
  expect header_of(concat([header[..8], [3], header[9..]])) fails :bad_header
}

test "settings out of range are refused, even with a good checksum" {
  (position, byte) = each((6, 0), (7, 16), (8, 0), (8, 33), (9, 0), (9, 33), (10, 0))
  var header = Settings { ..settings, window: 1 }.header(:whole)
  header[position] = u8(byte)
  header.store_le32(12, crc.crc32(0, header[..12]))
  expect header_of(header) fails :bad_header
}

test "a block with impossible sizes, or too few bytes, is refused" {
  expect block_of(2, [0, 2, 0, 1, 0, 0, 0, 0, 0, 7]).payload == [7]
  expect block_of(2, [2, 2, 0, 1, 0, 0, 0, 0, 0, 7]) fails :bad_block
  expect block_of(1, [0, 2, 0, 1, 0, 0, 0, 0, 0, 7]) fails :bad_block
  expect block_of(2, [0, 0, 0, 1, 0, 0, 0, 0, 0, 7]) fails :bad_block
  expect block_of(2, [0, 2, 0, 1, 0, 0, 0, 0, 0]) fails :truncated
  expect block_of(2, [0, 0, 0, 0, 0, 0, 0, 0]) fails :truncated
}

test "a checksum can be moved to run on from another" (
  a: u32,
  b: u32,
  is_reset: Bool,
  original: List<u8>,
) {
  size = u16(min(original.size, 65_535))
  block = Block {
    is_reset,
    size,
    checksum: next_checksum(a, is_reset, original[..size]),
    payload: [],
  }

  expect block.checksum_after(b, instead_of: a) == next_checksum(b, is_reset, original[..size])
}
