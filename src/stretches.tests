import ./helpers {
  Reading, damage_found, decompressed, new_or_old, noise, plain_range, read_at, sample, segmented,
  segments_of, shifting, tiny,
}

const reading = Reading.at_random

test "a range comes back from segments that have resets" (from: u16, length: u16?) {
  original = shifting(8)
  range = Range { from: from % 2049, length: length.map(size => Int(size) % 900) }
  expect reading.restored(range, segmented(tiny(5, 64), 9, original))
    == plain_range(original, range)
}

// Returns the offsets of the windows that are restored, of 100 bytes in segments of 10.
fn windows_for(range: Range) -> List<Int> {
  file = segmented(tiny(9, 5), 2, noise(100))
  var offsets = List<Int>()
  whole = open((at, size) => read_at(file, at, size))
  for stretch in needed(range, whole, (at, size) => read_at(file, at, size)) {
    _ = stretch.restore((at, size) => read_at(file, at, size), (at, _) => offsets.push(at))
  }

  offsets
}

test "only the range's segments are restored, as far as its end, and the last one" {
  expect windows_for(Range { from: 0, length: 1 }) == [0, 90, 95, 100]
  expect windows_for(Range { from: 40, length: 5 }) == [40, 90, 95, 100]
  expect windows_for(Range { from: 49, length: 2 }) == [40, 45, 50, 90, 95, 100]
  expect windows_for(Range { from: 89, length: each(1, 2, 99) }) == [80, 85, 90, 95, 100]
  expect windows_for(Range { from: each(90, 99, 100, 999), length: none }) == [90, 95, 100]
}

test "damage anywhere is refused for the same reason as without a range" {
  file = new_or_old(segmented(tiny(1, 16), 2, sample[..100]))
  [a, b, c, d] = segments_of(file) else panic("there are four segments")
  var damaged: List<List<u8>> = [a + b, a + c + d, b + c + d, a + b + b + c + d, a + c + b + d]
  damaged.push(file + d)
  for position in 0..file.size {
    damaged.push(concat([file[..position], [file[position] ^ 1], file[position + 1..]]))
    damaged.push(copy file[..position])
  }

  range = Range { from: each(0, 40, 97, 101), length: 2 }
  for bytes in damaged {
    expected = damage_found(() => decompressed(bytes))
    expect expected is not none and damage_found(() => reading.restored(range, bytes)) == expected
  }
}

test "no byte is given from another file's segments, though they fit their places" {
  mine = segments_of(segmented(tiny(9, 4), 1, "harefroggoatlynxowl"))
  other = segments_of(segmented(tiny(9, 4), 1, each("molewolfdeerboarelk", "harewolfdeerboarelk")))
  (start, end) = each((0, 2), (0, 4), (1, 2), (2, 3), (3, 5), (4, 5))
  file = concat([mine[..start].join([]), other[start..end].join([]), mine[end..].join([])])
  for from in 0..19 {
    var output = List<u8>()
    expect reading.restore_into(
      edit output,
      Range { from, length: 1 },
      file,
    ) fails :misplaced_segment
    expect output == []
  }
}

test "no byte is given from a whole file that's written over this one's start" {
  other = segmented(tiny(9, 4), 1, "molewo")
  file = concat([other, segmented(tiny(9, 4), 1, "harefroggoatlynxowl")[other.size..]])
  var output = List<u8>()
  expect reading.restore_into(edit output, Range { from: 0, length: 1 }, file) fails :trailing_bytes
  expect output == []
}
