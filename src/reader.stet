// Reads the blocks of a file of any version, in order.
//
// `read(n)` returns the next n bytes, or fewer if the input ends first.
import ./format { Block, Damaged, Place }

pub type Reader { pub readonly place: Place }

// Reads the file's first header.
pub fn Reader.open<E>(read: fn(Size) -> List<u8> fails E) -> Reader fails E | Damaged {
  place = format.read_header(read(format.min_header_size), read)
  if place != Place { version: place.version, settings: place.settings } {
    fail Damaged.misplaced_segment
  }

  Reader.after_header(place)
}

pub fn Reader.has_segments(self) -> Bool { @place.version.has_segments }

// Returns a reader for what follows the header at this place.
pub fn Reader.after_header(place: Place) -> Reader fails Damaged {
  Reader { place: place.after_header() }
}

// Returns the next block, and whether a new segment begins with it.
pub fn Reader.next<E>(edit self, read: fn(Size) -> List<u8> fails E) -> (Block, Bool)
    fails E | Damaged {
  var start = read(format.block_header_size)
  is_cut = @has_segments() and format.begins_segment(start)
  if is_cut {
    if format.read_header(start, read) != @place { fail Damaged.misplaced_segment }
    @place = @place.after_header()
    start = read(format.block_header_size)
  }

  (@place.unseal(format.read_block(start, @place.settings.window, read)), is_cut)
}
