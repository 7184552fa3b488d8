import ./helpers { Source, dummy, file_of, tiny }

const settings = Settings {
  capacity: 0x12345,
  thresholds: Thresholds { route: 2, others: 4 },
  window: 300,
}

const start = Place { version: :whole, settings }

fn block_of(window: Window, bytes: [u8]) -> Block {
  var source = Source { bytes }
  read_block(source.read(block_header_size), window, size => source.read(size))
}

test "the layout of a file with no segments, worked by hand" {
  expect start.header()[..12] == ['D', 'M', 'C', 3, 0x45, 0x23, 1, 0, 2, 4, 44, 1]
  expect Block { is_reset: true, size: 258, checksum: 0x0a0b0c0d, payload: [7] }.bytes()
    == [1, 2, 1, 1, 0, 0x0d, 0x0c, 0x0b, 0x0a, 7]
}

test "the layout of segments, worked by hand" {
  file = file_of(tiny(9, 4), [dummy("DMC!"), dummy("z")], 1)
  expect file.size == 40 + 13 + 40 + 10
  expect file[..36] == concat(["DMC", [4, 9, 255, 0, 0, 1, 1, 4, 0], List.filled(24, u8(0))])
  expect file.load_le32(36) == crc.crc32(0, file[..36])

  key = xxh.xxh64("DMC!", xxh.xxh64([0, 4, 0], xxh.xxh64(file[..40], 0)))
  expect file[40..45] == [0, 4, 0, 4, 0] and file.load_le32(45) == 7 ^ u32.wrap(key)
  expect file[49..53] == "DMCv".bytes

  expect file[53..65] == file[..12] and file.load_le64(65) == 53 and file.load_le64(73) == 4
  expect file.load_le64(81) == xxh.xxh64([7, 0, 0, 0], key)
}

test "a segment's header reads back, unless any bit of it has changed" (
  drawn: Place,
  index: u8,
  bit: u8,
) {
  place = Place { ..drawn, version: each(:old_segmented, :segmented) }
  var header = place.header()
  expect parse_header(header) == place
  header[index % 40] ^= 1 << (bit % 8)
  expect parse_header(header) fails _
}

test "a header with no segments reads back" (drawn: Settings) {
  place = Place { version: each(:old_whole, :whole), settings: drawn }
  expect parse_header(place.header()) == place
}

test "a block reads back" (block: Block) { expect block_of(65_535, block.bytes()) == block }

test "a header that's foreign, newer, short or changed is refused" {
  header = start.header()
  expect parse_header("") fails :wrong_format
  expect parse_header("some other kind of file") fails :wrong_format
  expect parse_header(header[..15]) fails :truncated
  expect parse_header(concat(["DMC", [each(0, 5)], header[4..]])) fails :unknown_version
  expect parse_header(concat([header[..8], [3], header[9..]])) fails :bad_header
}

test "a header with no segments isn't taken for a segment's if its version is changed" {
  header = concat(["DMC", [each(2, 4)], start.header()[4..]])
  expect parse_header(header) fails :truncated
  expect parse_header(concat([header, List.filled(24, u8(0))])) fails :bad_header
}

test "settings out of range are refused, even with a good checksum" {
  (position, byte) = each((6, 0), (7, 16), (8, 0), (8, 33), (9, 0), (9, 33), (10, 0))
  var header = Place { ..start, settings: Settings { ..settings, window: 1 } }.header()
  header[position] = u8(byte)
  header.store_le32(12, crc.crc32(0, header[..12]))
  expect parse_header(header) fails :bad_header
}

test "a block with impossible sizes, or too few bytes, is refused" {
  expect block_of(2, [0, 2, 0, 1, 0, 0, 0, 0, 0, 7]).payload == [7]
  expect block_of(2, [2, 2, 0, 1, 0, 0, 0, 0, 0, 7]) fails :bad_block
  expect block_of(1, [0, 2, 0, 1, 0, 0, 0, 0, 0, 7]) fails :bad_block
  expect block_of(2, [0, 0, 0, 1, 0, 0, 0, 0, 0, 7]) fails :bad_block
  expect block_of(2, [0, 2, 0, 1, 0, 0, 0, 0, 0]) fails :truncated
  expect block_of(2, [0, 0, 0, 0, 0, 0, 0, 0]) fails :truncated
}

test "a checksum can be moved to run on from another" (
  a: u32,
  b: u32,
  is_reset: Bool,
  original: List<u8>,
) {
  size = u16(min(original.size, 65_535))
  block = Block {
    is_reset,
    size,
    checksum: next_checksum(a, is_reset, original[..size]),
    payload: [],
  }

  expect block.checksum_after(b, instead_of: a) == next_checksum(b, is_reset, original[..size])
}
