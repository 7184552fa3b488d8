import ./helpers { Source, dummy, file_of, tiny }

const settings = tiny(9, 4)

fn read_all(file: [u8]) -> List<(Block, Bool)> {
  var source = Source { bytes: file }, all = List<(Block, Bool)>()
  var reader = Reader.new(format.open(size => source.read(size)))
  while reader.next(size => source.read(size)) is some(step) {
    all.push((step.block, step.begins_segment))
  }

  all
}

test "blocks read back, with a cut before each segment but the first, and none before the end" {
  all = ["hare", "frog", "goat", "lynx", each("", "ox")].map(text => dummy(text))
  has_more = all[4].size > 0
  expect read_all(file_of(settings, all, 2)).map(((block, _)) => block) == all
  expect read_all(file_of(settings, all, 2)).map(((_, cut)) => cut)
    == [false, false, true, false, has_more]
  expect read_all(file_of(settings, all, each(none, 5))) == all.map(block => (block, false))
}

test "a header that's short, changed or out of place is refused" {
  file = file_of(settings, [dummy("hare"), dummy("ox")], 1)
  expect read_all(file[..each(4, 39, 57, 92)]) fails :truncated
  expect read_all(file[53..]) fails :misplaced_segment
  expect read_all(concat([file[..53], file])) fails :misplaced_segment

  var changed = copy file
  changed[each(20, 73)] ^= 1
  expect read_all(changed) fails :bad_header
}

test "a header can't lead beyond the largest size" {
  place = Place { version: :segmented, settings, original_position: 1 << 56 }
  var reader = Reader.new(place.after_header()), source = Source { bytes: dummy("a").bytes() }
  expect reader.next(size => source.read(size)) fails :bad_header
}

test "a walk takes at least one block, and checks the file's end only if it gets to the last" {
  file = concat([file_of(settings, [dummy("hare"), dummy("frog"), dummy("ox")], 1), "junk"])
  (until, offsets) =
    each((0, [0].list()), (4, [0].list()), (5, [0, 4].list()), (9, [0, 4, 8].list()))
  var source = Source { bytes: file }
  var reader = Reader.new(format.open(size => source.read(size)), until)
  for offset in offsets {
    expect reader.next(size => source.read(size))?.start.original_position == offset
  }

  expect reader.has_read_last_block() == (until == 9)
  if until == 9 {
    expect reader.next(size => source.read(size)) fails :trailing_bytes
  } else {
    expect reader.next(size => source.read(size)) is none
  }
}
