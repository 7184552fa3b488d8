import ./helpers { Source, file_of, tiny }

const settings = tiny(9, 4)

// Only restoring a block would show that its checksum is made up.
fn dummy(text: Str) -> Block {
  Block { is_reset: false, size: u16(text.size), checksum: 7, payload: copy text.bytes }
}

fn read_all(file: [u8]) -> List<(Block, Bool)> {
  var source = Source { bytes: file }, all = List<(Block, Bool)>()
  var reader = Reader.open(size => source.read(size))
  while not source.bytes.is_empty() { all.push(reader.next(size => source.read(size))) }
  all
}

test "the layout of segments, worked by hand" {
  file = file_of(settings, [dummy("DMC!"), dummy("z")], 1)
  expect file.size == 40 + 13 + 40 + 10
  expect file[..36] == concat(["DMC", [4, 9, 255, 0, 0, 1, 1, 4, 0], List.filled(24, u8(0))])
  expect file.load_le32(36) == crc.crc32(0, file[..36])

  key = xxh.xxh64("DMC!", xxh.xxh64([0, 4, 0], xxh.xxh64(file[..40], 0)))
  expect file[40..45] == [0, 4, 0, 4, 0] and file.load_le32(45) == 7 ^ u32.wrap(key)
  expect file[49..53] == "DMCv".bytes

  expect file[53..65] == file[..12] and file.load_le64(65) == 53 and file.load_le64(73) == 4
  expect file.load_le64(81) == xxh.xxh64([7, 0, 0, 0], key)
}

test "a header reads back, unless any bit of it has changed" (drawn: Place, index: u8, bit: u8) {
  place = Place { ..drawn, version: each(:old_segmented, :segmented) }
  var header = place.header()
  expect parse_header(header) == place
  header[index % 40] ^= 1 << (bit % 8)
  expect parse_header(header) is none
}

test "blocks read back, with a cut before each segment but the first, and none before the end" {
  all = ["hare", "frog", "goat", "lynx", each("", "ox")].map(text => dummy(text))
  has_more = all[4].size > 0
  expect read_all(file_of(settings, all, 2)).map(((block, _)) => block) == all
  expect read_all(file_of(settings, all, 2)).map(((_, cut)) => cut)
    == [false, false, true, false, has_more]
  expect read_all(file_of(settings, all, each(none, 5))) == all.map(block => (block, false))
}

table Letter | byte: u8 {
  d          | 'D'
  m          | 'M'
  c          | 'C'
  below_d    | 239  // This is disguised as a D.
}

test "a payload reads back, however its magic overlaps" (letters: List<Letter>) {
  payload = letters.map(letter => letter.byte)
  expect undisguised(disguised(payload)) == payload
}

test "no header of any version shows through a payload, even several files deep" {
  var file = Place { version: each(Version.all), settings }.header()
  for _ in 0..10 {
    file = file_of(tiny(9, 999), [Block { ..dummy(""), size: u16(file.size), payload: file }], 1)
    for start in 1..file.size {
      expect Reader.open(size => copy file[start..].first_items(size)) fails _
      expect parse_header(file[start..].first_items(header_size)) is none
    }
  }
}

test "a header that's short, changed or out of place is refused" {
  file = file_of(settings, [dummy("hare"), dummy("ox")], 1)
  expect read_all(file[..each(4, 39, 57, 92)]) fails :truncated
  expect read_all(file[53..]) fails :misplaced_segment
  expect read_all(concat([file[..53], file])) fails :misplaced_segment

  var changed = copy file
  changed[each(20, 73)] ^= 1
  expect read_all(changed) fails :bad_header
}

test "a header can't lead beyond the largest size" {
  place = Place { version: :segmented, settings, original_position: 1 << 56 }
  var reader = Reader.after_header(place), source = Source { bytes: dummy("a").bytes() }
  expect reader.next(size => source.read(size)) fails :bad_header
}
