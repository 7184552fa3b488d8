// The walk through a file's blocks, for a file of any version. It finds where each segment begins
// and which block is the last, and refuses whatever follows that.
//
// `read(n)` returns the next n bytes, or fewer if the input ends first.
import ./format { Block, Damaged, Place }

pub type Reader { pub readonly place: Place, until: Size?, progress: Progress = :going }

type Progress = going | reached_until | read_last_block

// A block, and where it was found.
pub data Step {
  block: Block,
  begins_segment: Bool,  // whether this step read a segment's header
  start: Place,          // before the block, and before any such header
}

// With `until`, the walk stops at the first window that reaches that offset of the original.
pub fn Reader.new(start: Place, until: Size? = none) -> Reader { Reader { place: start, until } }

// Returns none once the walk is over. If that's at the last block, the file has to end there too.
// It's inline so that the prover sees each step use up input, and so that a walk ends.
pub inline fn Reader.next<E>(edit self, read: fn(Size) -> List<u8> fails E) -> Step?
    fails E | Damaged {
  match @progress {
    :going => @step(read)
    :reached_until => none
    :read_last_block => if read(1).is_empty() { none } else { fail Damaged.trailing_bytes }
  }
}

// Reads one more block, for a caller that has its own rule for when to stop.
pub fn Reader.step<E>(edit self, read: fn(Size) -> List<u8> fails E) -> Step fails E | Damaged {
  claim if succeeds {
    result.start == old @place
      and @place.original_position == result.start.original_position + result.block.size
  }

  start = @place
  var header = read(format.block_header_size)
  begins_segment = @place.version.has_segments and format.begins_segment(header)
  if begins_segment {
    if format.read_header(header, read) != @place { fail Damaged.misplaced_segment }
    @place = @place.after_header()
    header = read(format.block_header_size)
  }

  block = @place.unseal(format.read_block(header, @place.settings.window, read))
  if block.size < @place.settings.window {
    @progress = :read_last_block
  } else if @until is some(until) and @place.original_position >= until {
    @progress = :reached_until
  }

  Step { block, begins_segment, start }
}

pub fn Reader.has_read_last_block(self) -> Bool { @progress is :read_last_block }
