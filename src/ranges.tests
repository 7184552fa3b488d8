import ./helpers { Reading, new_or_old, plain_range, segmented, tiny }

test "a piece is what a window has of the range, and goes where the range has got to" {
  range = Range { from: 10, length: 6 }
  expect range.piece_of(each(0, 6, 16, 20), "abcd") is none
  expect range.piece_of(8, "abcd") == Piece { at: 0, bytes: "cd" }
  expect range.piece_of(11, "abcd") == Piece { at: 1, bytes: "abcd" }
  expect range.piece_of(13, "abcd") == Piece { at: 3, bytes: "abc" }
  expect range.piece_of(9, "abcdefgh") == Piece { at: 0, bytes: "bcdefg" }
}

test "every range of a short original comes back, and one beyond its end is refused" {
  reading = each(Reading.all)
  original = "abcdefghijklm".bytes[..each(0, 3, 8, 9, 12, 13)]
  file = new_or_old(segmented(tiny(9, 2), each(none, 1, 2), original))
  lengths: List<Int?> = [none, 0, 1, 2, 3, 4, 8, 9, 10, 12, 14, Int.max_value()]
  for length in lengths {
    for from in 0..=original.size {
      range = Range { from, length }
      expect reading.restored(range, file) == plain_range(original, range)
    }

    expect reading.restored(Range { from: original.size + 1, length }, file) fails BeyondTheEnd {
      size: original.size,
    }
  }
}
