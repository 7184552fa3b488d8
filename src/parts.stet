// Decompresses a file on all the cores. A reset makes the machine forget everything, so the file
// can be cut at its resets and its segments, into parts that are restored separately.
//
// `read_at(position, n)` returns n bytes, or fewer if the file ends first.
import cores
import system { Threads }
import ./bookmark { Bookmark }
import ./codec { Decompressor }
import ./format { Block, Damaged, Place }
import ./machine
import ./ranges { BeyondTheEnd, Range }
import ./reader { Reader, Step }
import ./stretches { Stretch }

// These count original bytes.
pub data Sizes {
  // A part goes on past resets until it has this many, so that it's worth a machine of its own.
  part: Size = 1 << 20,

  // It ends sooner at a segment, which needs a new machine anyway.
  part_of_segments: Size = 1 << 16,

  // Parts are restored in batches of about this many, so that nothing is written much further than
  // this beyond what has been checked.
  batch: Size = 1 << 28,

  // A core gathers this many before it writes them, since the cores have to take turns at that.
  write: Size = 1 << 15,
}

// A batch of segments goes on until it has this many parts, so that long ones share the cores too.
const min_parts_of_segments = 16

type Part {
  start: Place,
  joins_after: u32?,  // the checksum before it, unless it begins the file or a segment
  block_count: Size = 0,
  size: Size = 0,
  last_checksum: u32 = 0,
  effort: Int = 0,
  ends_in_reset: Bool = false,
}

// These say where a part begins and ends in the original.
fn Part.offset(self) -> Size { @start.original_position }

fn Part.end(self) -> Int { @offset() + @size }

// A part begins just where the last one ends. It runs on from that one's checksum, unless it begins
// a segment.
spec fn Part.follows(self, last: Part) -> Bool {
  @offset() == last.end()
    and if @joins_after is some(checksum) {
      checksum == last.last_checksum and last.ends_in_reset
    } else {
      @start.version.has_segments
    }
}

// Whether the parts cover a stretch of the output, from `start` on, with no gap or overlap.
spec fn are_joined(batch: [Part], start: Int) -> Bool {
  batch.size > 0
    and batch[0].offset() == start
    and every index in 1..batch.size { batch[index].follows(batch[index - 1]) }
}

// Writes a range of the original. Refuses the same files as `codec.decompress`, for the same
// reasons. No window is written until its checksum has passed, but windows after a damaged one may
// have been.
pub fn decompress<E: Copy>(
  sizes: Sizes,
  range: Range,
  read_at: concurrent fn(Size, Size) -> List<u8> fails E,
  write_at: concurrent fn(Size, [u8]) fails E,
) fails E | Damaged | BeyondTheEnd {
  // The cores are limited before any machine is made.
  claim before Decompressor.new(_, _) { Threads.at_most called }
  claim before Threads.at_most(count) {
    last format.open returned start
      and count <= 8
      and machine.fit_together(count, start.settings.capacity)
  }

  file = stretches.open(read_at)
  cores.at_most(machine.most_at_once(file.start.settings.capacity))
  var end = 0
  for stretch in stretches.needed(range, file, read_at) {
    end = restore_stretch(sizes, stretch, read_at, (at, windows) => {
      if range.piece_of(at, windows) is some(piece) { write_at(piece.at, piece.bytes) }
    })
  }

  range.check_start(end)
}

// Returns where the stretch ends in the original.
fn restore_stretch<E: Copy>(
  sizes: Sizes,
  stretch: Stretch,
  read_at: concurrent fn(Size, Size) -> List<u8> fails E,
  write_at: concurrent fn(Size, [u8]) fails E,
) -> Size fails E | Damaged {
  var done = stretch.start.original_position
  var next: Part? = Part { start: stretch.start, joins_after: none }
  while next.take() is some(first) {
    invariant if next is some(part) { part.offset() == done and part.size == 0 }

    var batch: List<Part> = [first], damage: Damaged? = none
    next = find_batch(sizes, stretch.until, edit batch, read_at) catch Damaged(found) {
      damage = found  // There may be earlier damage, inside a block.
      none
    }

    spec start = done
    done = batch[batch.size - 1].end()
    restore_batch(sizes, batch, proof_only(start), read_at, write_at)
    if damage is some(found) { fail found }
  }

  done
}

fn restore_batch<E: Copy>(
  sizes: Sizes,
  take batch: List<Part>,
  start: ProofOnly<Int>,  // where the batches before this one end
  read_at: concurrent fn(Size, Size) -> List<u8> fails E,
  write_at: concurrent fn(Size, [u8]) fails E,
) fails E | Damaged {
  proved require are_joined(batch, start)

  claim if succeeds {
    every part in old batch {
      any restore(_, restored, _, _) returned _ { restored == part }
    }
  }

  // With the longest first, the cores finish at about the same time.
  batch.sort_by(part => -part.effort)
  _ = cores.map(batch, part => restore(sizes, part, read_at, write_at))
}

// Adds blocks to the batch, and returns the part that begins the next one, if there is one.
fn find_batch<E>(
  sizes: Sizes,
  until: Size?,  // where in the original the last batch may stop, unless that's the file's end
  edit batch: List<Part>,
  read_at: fn(Size, Size) -> List<u8> fails E,
) -> Part? fails E | Damaged {
  proved require batch.size == 1 and batch[0].size == 0

  spec start = (old batch)[0].offset()
  claim are_joined(batch, start)
  claim if succeeds and result is some(next) {
    next.follows(batch[batch.size - 1]) and next.size == 0
  }

  first = batch[0].start
  min_parts = if first.version.has_segments { min_parts_of_segments } else { 1 }
  var reader = Reader.new(first, until), bookmark = Bookmark.new(first.position)
  while reader.next(size => bookmark.read(size, read_at)) is some(step) {
    invariant batch[batch.size - 1].end() == reader.place.original_position

    edit last = batch[batch.size - 1]
    if last.ends_before(step, sizes) {
      next = last.end_at(step)
      if next.offset() - first.original_position > sizes.batch and batch.size >= min_parts {
        return next
      }

      batch.push(next)
    }

    batch[batch.size - 1].add(step.block)
  }

  none
}

// The weights are rough times for a byte. They only decide the order of the work.
fn Part.add(edit self, block: Block) {
  @block_count += 1
  @size += block.size
  @last_checksum = block.checksum
  @effort += Int(block.size) + block.payload.size * if block.is_stored() { 8 } else { 45 }
}

fn Part.ends_before(self, step: Step, sizes: Sizes) -> Bool {
  if step.begins_segment {
    @size > sizes.part_of_segments
  } else {
    step.block.is_reset and @size > sizes.part
  }
}

// Returns the part that follows, which begins with this step's segment or else its reset.
fn Part.end_at(edit self, step: Step) -> Part {
  @ends_in_reset = not step.begins_segment
  Part { start: step.start, joins_after: if @ends_in_reset { @last_checksum } else { none } }
}

// A part has just the blocks that `find_batch` counted, and it's that which checks the file's end.
fn restore<E>(
  sizes: Sizes,
  part: Part,
  read_at: fn(Size, Size) -> List<u8> fails E,
  write_at: fn(Size, [u8]) fails E,
) fails E | Damaged {
  // The windows are written end to end, and fill just the part's stretch of the output.
  claim before write_windows(at, _, _) { is_written_up_to(part, at) }
  claim if succeeds { is_written_up_to(part, part.end()) }

  // The checksum that the next part ran on from is that of this one's last window.
  claim if succeeds and part.block_count > 0 {
    last Decompressor.restore(_, block) returned _ and block.checksum == part.last_checksum
  }

  var reader = Reader.new(part.start), bookmark = Bookmark.new(part.start.position)
  var decompressor = Decompressor.new(part.start.settings, part.joins_after)
  var gathered = List<u8>(), end = part.offset()
  for done in 0..part.block_count {
    invariant is_written_up_to(part, end)
    invariant done == 0
      or (last Decompressor.restore(_, block) returned _
        and block.checksum == decompressor.checksum)

    gathered.extend(decompressor.restore_step(reader.step(size => bookmark.read(size, read_at))))
    if gathered.size >= sizes.write or done + 1 == part.block_count {
      end = write_windows(end, gathered, write_at)
      gathered.clear()
    }
  }

  // The next part took these on trust.
  if end - part.offset() != part.size or decompressor.checksum != part.last_checksum {
    fail Damaged.bad_block
  }

  if part.ends_in_reset and not decompressor.machine.is_full() { fail Damaged.bad_block }
}

// Returns where the windows end.
fn write_windows<E>(at: Size, windows: [u8], write_at: fn(Size, [u8]) fails E) -> Size fails E {
  claim if succeeds { result == at + windows.size }

  write_at(at, windows)
  at + windows.size
}

spec fn is_written_up_to(part: Part, position: Int) -> Bool {
  (write_windows never called and position == part.offset())
    or (last write_windows returned end and end == position)
}
