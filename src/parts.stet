// Decompresses a file on all the cores. A reset makes the machine forget everything, so the file
// can be cut at its resets, into parts that are restored separately.
//
// `read_at(position, n)` returns n bytes, or fewer if the file ends first.
import cores
import system { Threads }
import ./bookmark { Bookmark }
import ./codec { Decompressor }
import ./format { Block, Damaged, Settings }
import ./machine

// These count original bytes.
pub data Sizes {
  // A part goes on past resets until it has this many, so that it's worth a machine of its own.
  part: Size = 1 << 20,

  // Parts are restored in batches of about this many, so that nothing is written much further than
  // this beyond what has been checked.
  batch: Size = 1 << 28,
}

type Part {
  position: Size,  // in the compressed file
  original_position: Size,
  joins_after: u32?,  // the checksum before it, if it isn't the first
  block_count: Size = 0,
  size: Size = 0,
  last_checksum: u32 = 0,
  effort: Int = 0,
  ends_in_reset: Bool = false,
}

spec fn Part.end(self) -> Int { @original_position + @size }

// A part begins just where the last one ends, and runs on from its checksum.
spec fn Part.follows(self, last: Part) -> Bool {
  @original_position == last.end() and @joins_after == last.last_checksum and last.ends_in_reset
}

// Whether the parts cover a stretch of the output, from `start` on, with no gap or overlap.
spec fn are_joined(batch: [Part], start: Int) -> Bool {
  batch.size > 0
    and batch[0].original_position == start
    and every index in 1..batch.size { batch[index].follows(batch[index - 1]) }
}

// Refuses the same files as `codec.decompress`, for the same reasons. No window is written until
// its checksum has passed, but windows after a damaged one may have been.
pub fn decompress<E: Copy>(
  sizes: Sizes,
  read_at: concurrent fn(Size, Size) -> List<u8> fails E,
  write_at: concurrent fn(Size, [u8]) fails E,
) fails E | Damaged {
  // The cores are limited before any machine is made.
  claim before Decompressor.new(_, _) { Threads.at_most called }
  claim before Threads.at_most(count) {
    last format.read_header returned settings
      and count <= 8
      and machine.fit_together(count, settings.capacity)
  }

  var bookmark = Bookmark.new(0)
  settings = format.read_header(size => bookmark.read(size, read_at))
  cores.at_most(machine.most_at_once(settings.capacity))
  var next: Part? = Part { position: bookmark.position, original_position: 0, joins_after: none }
  spec var done = 0
  while next.take() is some(first) {
    invariant if next is some(part) { part.original_position == done }

    var batch: List<Part> = [first], damage: Damaged? = none
    next = find_batch(sizes, settings, edit bookmark, edit batch, read_at) catch Damaged(found) {
      damage = found  // There may be earlier damage, inside a block.
      none
    }

    spec start = done
    spec done = batch[batch.size - 1].end()
    restore_batch(settings, batch, proof_only(start), read_at, write_at)
    if damage is some(found) { fail found }
  }
}

fn restore_batch<E: Copy>(
  settings: Settings,
  take batch: List<Part>,
  start: ProofOnly<Int>,  // where the batches before this one end
  read_at: concurrent fn(Size, Size) -> List<u8> fails E,
  write_at: concurrent fn(Size, [u8]) fails E,
) fails E | Damaged {
  proved require are_joined(batch, start)

  claim if succeeds {
    every part in old batch {
      any restore(_, restored, _, _) returned _ { restored == part }
    }
  }

  // With the longest first, the cores finish at about the same time.
  batch.sort_by(part => -part.effort)
  _ = cores.map(batch, part => restore(settings, part, read_at, write_at))
}

// Adds blocks to the batch, and returns the part that begins the next one, if there is one.
fn find_batch<E>(
  sizes: Sizes,
  settings: Settings,
  edit bookmark: Bookmark,
  edit batch: List<Part>,
  read_at: fn(Size, Size) -> List<u8> fails E,
) -> Part? fails E | Damaged {
  proved require batch.size == 1

  spec start = (old batch)[0].original_position
  claim are_joined(batch, start)
  claim if succeeds and result is some(next) { next.follows(batch[batch.size - 1]) }

  loop {
    position = bookmark.position
    block = format.read_block(settings.window, size => bookmark.read(size, read_at))
    edit last = batch[batch.size - 1]
    if block.is_reset and last.size > sizes.part {
      next = last.end_at(position)
      if next.original_position - batch[0].original_position > sizes.batch {
        bookmark = Bookmark.new(position)
        return next
      }

      batch.push(next)
    }

    batch[batch.size - 1].add(block)
    if block.size < settings.window { break }
  }

  if not bookmark.read(1, read_at).is_empty() { fail Damaged.trailing_bytes }
  none
}

// The weights are rough times for a byte. They only decide the order of the work.
fn Part.add(edit self, block: Block) {
  @block_count += 1
  @size += block.size
  @last_checksum = block.checksum
  @effort += Int(block.size) + block.payload.size * if block.is_stored() { 8 } else { 45 }
}

// Returns the part that follows, whose first block is at `position`.
fn Part.end_at(edit self, position: Size) -> Part {
  @ends_in_reset = true
  Part { position, original_position: @original_position + @size, joins_after: @last_checksum }
}

fn restore<E>(
  settings: Settings,
  part: Part,
  read_at: fn(Size, Size) -> List<u8> fails E,
  write_at: fn(Size, [u8]) fails E,
) fails E | Damaged {
  // The windows are written end to end, and fill just the part's stretch of the output.
  claim before write_window(at, _, _) { is_written_up_to(part, at) }
  claim if succeeds { is_written_up_to(part, part.end()) }

  // The checksum that the next part ran on from is that of this one's last window.
  claim if succeeds and part.block_count > 0 {
    last Decompressor.restore(_, block) returned _ and block.checksum == part.last_checksum
  }

  var decompressor = Decompressor.new(settings, part.joins_after)
  var bookmark = Bookmark.new(part.position), end = part.original_position
  for done in 0..part.block_count {
    invariant is_written_up_to(part, end)
    invariant done == 0
      or (last Decompressor.restore(_, block) returned _
        and block.checksum == decompressor.checksum)

    block = format.read_block(settings.window, count => bookmark.read(count, read_at))
    end = write_window(end, decompressor.restore(block), write_at)
  }

  // The next part took these on trust.
  if end - part.original_position != part.size or decompressor.checksum != part.last_checksum {
    fail Damaged.bad_block
  }

  if part.ends_in_reset and not decompressor.machine.is_full() { fail Damaged.bad_block }
}

// Returns where the window ends.
fn write_window<E>(at: Size, window: [u8], write_at: fn(Size, [u8]) fails E) -> Size fails E {
  claim if succeeds { result == at + window.size }

  write_at(at, window)
  at + window.size
}

spec fn is_written_up_to(part: Part, position: Int) -> Bool {
  (write_window never called and position == part.original_position)
    or (last write_window returned end and end == position)
}
