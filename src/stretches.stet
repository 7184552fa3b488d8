// Finds what has to be restored to give a range of the original, and still refuse any damage.
//
// A segment's header has the hash of all that's before it, so reading the file through is enough to
// check every segment but the last. That one has to be restored, and so do those of the range.
//
// `read_at(position, n)` returns n bytes, or fewer if the file ends first.
import ./bookmark { Bookmark }
import ./codec
import ./format { Damaged, Place }
import ./ranges { BeyondTheEnd, Range }
import ./reader { Reader }

// Blocks that follow each other, from the start of a segment on.
pub data Stretch {
  start: Place,
  until: Size? = none,  // where in the original it may stop, unless it runs to the file's end
}

// Reads the file's first header, and returns all that follows it.
pub fn open<E>(read_at: fn(Size, Size) -> List<u8> fails E) -> Stretch fails E | Damaged {
  var bookmark = Bookmark.new(0)
  Stretch { start: format.open(size => bookmark.read(size, read_at)) }
}

// Returns the stretches to restore, in order. The last one runs to the file's end.
pub fn needed<E>(
  range: Range,
  file: Stretch,
  read_at: fn(Size, Size) -> List<u8> fails E,
) -> List<Stretch> fails E | Damaged {
  proved require file.start.original_position == 0 and file.until is none

  // The first takes in all of the range, and any other lies after it.
  claim if succeeds {
    match result {
      [only] => only.start.original_position <= range.from and only.until is none
      [wanted, rest] => wanted.start.original_position <= range.from
        and wanted.until is some(until)
        and (every offset: Int {
          if range.has(offset) { offset < until }
        })
        and until <= rest.start.original_position
        and rest.until is none
      else => false
    }
  }

  // Nothing is left out unless the whole file has been read through, and no damage was found.
  claim if succeeds { result == [file] or each_later_segment returned _ }

  if range == ranges.whole or not file.start.version.has_segments { return [file] }

  var first = copy file, last = copy file
  each_later_segment(file, read_at, segment => {
    if segment.start.original_position <= range.from { first = segment }
    last = segment
  }) catch Damaged(found) {
    _ = last.restore(read_at, (_, _) => {})  // There may be earlier damage, inside a block.
    fail found
  }

  if range.length is some(length) and length < last.start.original_position - range.from {
    return [Stretch { ..first, until: range.from + length }, last]
  }

  [first]
}

// Passes on the rest of the file from each segment after the first, once its header has matched all
// that's before it.
fn each_later_segment<E>(
  file: Stretch,
  read_at: fn(Size, Size) -> List<u8> fails E,
  visit: fn(Stretch),
) fails E | Damaged {
  var reader = Reader.new(file.start), bookmark = Bookmark.new(file.start.position)
  while reader.next(size => bookmark.read(size, read_at)) is some(step) {
    if step.begins_segment { visit(Stretch { start: step.start }) }
  }
}

// Passes on each window and its offset, in order, and returns where the last one ends.
fn Stretch.restore<E>(
  self,
  read_at: fn(Size, Size) -> List<u8> fails E,
  visit: fn(Size, [u8]) fails E,
) -> Size fails E | Damaged {
  var bookmark = Bookmark.new(@start.position)
  codec.each_window(@start, @until, size => bookmark.read(size, read_at), visit)
}

// Writes a range of the original in order, on one core.
pub fn decompress<E>(
  range: Range,
  read_at: fn(Size, Size) -> List<u8> fails E,
  write: fn([u8]) fails E,
) fails E | Damaged | BeyondTheEnd {
  var end = 0
  for stretch in needed(range, open(read_at), read_at) {
    end = stretch.restore(read_at, (at, window) => {
      if range.piece_of(at, window) is some(piece) { write(piece.bytes) }
    })
  }

  range.check_start(end)
}
