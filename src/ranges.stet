// Picks the bytes that were asked for out of the original's windows.
import cli
import ./codec
import ./format { Damaged }

pub type Count = Int where it >= 0

pub data Range {
  from: Count = 0,  // begin at byte N of the original, counting from 0
  length: Count?,   // give at most N bytes, instead of all the rest
}

pub Range is cli.Cli

pub const whole = Range { from: 0, length: none }

// Whether the byte at this offset of the original was asked for.
pub spec fn Range.has(self, offset: Int) -> Bool {
  offset >= @from and if @length is some(length) { offset < @from + length } else { true }
}

pub data BeyondTheEnd { size: Size }

// Some bytes of the output, and where they go in it.
pub data Piece { at: Size, bytes: [u8] }

// Returns what's in the range of the window that begins `at` this offset of the original.
pub fn Range.piece_of(self, at: Size, window: [u8]) -> Piece? {
  // Each byte of the output is the original's at that distance from the range's start.
  claim if result is some(piece) {
    every index in 0..piece.bytes.size {
      offset = @from + piece.at + index
      @has(offset) and window.get(offset - at) == piece.bytes[index]
    }
  }

  // And none that was asked for is left out.
  claim every offset in at..at + window.size {
    if @has(offset) {
      result is some(piece) and piece.at <= offset - @from < piece.at + piece.bytes.size
    }
  }

  if @from - at >= window.size { return none }
  rest = window[max(@from - at, 0)..]
  passed = max(at - @from, 0)
  length = @length else return Piece { at: passed, bytes: rest }
  if passed >= length { return none }
  Piece { at: passed, bytes: rest[..min(rest.size, length - passed)] }
}

// Fails unless the range begins in an original of this size, or just at its end.
pub fn Range.check_start(self, size: Size) fails BeyondTheEnd {
  claim fails == (@from > size)

  if @from > size { fail BeyondTheEnd { size } }
}

// Restores all of a file that can only be read in order, and writes the range of it.
pub fn decompress<E>(range: Range, read: fn(Size) -> List<u8> fails E, write: fn([u8]) fails E)
    fails E | Damaged | BeyondTheEnd {
  var size = 0
  codec.decompress(read, window => {
    if range.piece_of(size, window) is some(piece) { write(piece.bytes) }
    size += window.size
  })

  range.check_start(size)
}
