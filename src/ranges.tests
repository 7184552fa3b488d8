import ./helpers { Source, plain_range, segmented, tiny }

fn restored(range: Range, file: [u8]) -> List<u8> {
  var source = Source { bytes: file }, output = List<u8>()
  decompress(range, size => source.read(size), bytes => output.extend(bytes))
  output
}

test "a piece is what a window has of the range, and goes where the range has got to" {
  range = Range { from: 10, length: 6 }
  expect range.piece_of(each(0, 6, 16, 20), "abcd") is none
  expect range.piece_of(8, "abcd") == Piece { at: 0, bytes: "cd" }
  expect range.piece_of(11, "abcd") == Piece { at: 1, bytes: "abcd" }
  expect range.piece_of(13, "abcd") == Piece { at: 3, bytes: "abc" }
  expect range.piece_of(9, "abcdefgh") == Piece { at: 0, bytes: "bcdefg" }
}

test "every range of a short original comes back, and one beyond its end is refused" {
  original = "abcdefghi".bytes[..each(0, 8, 9)]
  file = segmented(tiny(9, 2), each(none, 2), original)
  lengths: List<Int?> = [none, 0, 1, 2, 3, 4, 8, 9, 10, Int.max_value()]
  for length in lengths {
    for from in 0..=original.size {
      range = Range { from, length }
      expect restored(range, file) == plain_range(original, range)
    }

    expect restored(Range { from: original.size + 1, length }, file) fails BeyondTheEnd { .. }
  }
}
