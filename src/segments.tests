import ./format { Block, Place, Version }
import ./helpers { dummy, file_of, tiny }

const settings = tiny(9, 4)

table Letter | byte: u8 {
  d          | 'D'
  m          | 'M'
  c          | 'C'
  below_d    | 239  // This is disguised as a D.
}

test "a payload reads back, however its magic overlaps" (letters: List<Letter>) {
  payload = letters.map(letter => letter.byte)
  expect undisguised(disguised(payload)) == payload
}

test "no header of any version shows through a payload, even several files deep" {
  var file = Place { version: each(Version.all), settings }.header()
  for _ in 0..10 {
    file = file_of(tiny(9, 999), [Block { ..dummy(""), size: u16(file.size), payload: file }], 1)
    for start in 1..file.size {
      expect format.open(size => copy file[start..].first_items(size)) fails _
      expect format.parse_header(file[start..]) fails _
    }
  }
}
