import ./format { Place, Settings }
import ./helpers {
  blocks, compressed, damage_found, decompressed, file_of, new_or_old, noise, plain_range, read_at,
  sample, segmented, segments_of, shifting, stored, tiny,
}

type Pieces { all: List<(Size, List<u8>)> = [] }

locked port Written = Pieces { add, joined, sizes }

fn Pieces.add(edit self, at: Size, bytes: [u8]) { @all.push((at, copy bytes)) }

fn Pieces.sizes(self) -> List<Int> { @all.sorted().map(((_, bytes)) => bytes.size) }

fn Pieces.joined(self) -> List<u8> {
  var whole = List<u8>()
  for (at, bytes) in @all.sorted() {
    if at != whole.size { panic("the pieces overlap, or leave a gap") }
    whole.extend(bytes)
  }

  whole
}

fn restored(sizes: Sizes, file: [u8], range: Range = ranges.whole) -> List<u8> {
  with Written = Pieces {} {
    decompress(sizes, range, (at, size) => read_at(file, at, size), Written.add)
    Written.joined()
  }
}

const smallest = Sizes { part: 0, part_of_segments: 0, batch: 1000, write: 100 }

test "any bytes come back from parts" (original: List<u8>, window: u8) {
  expect restored(smallest, compressed(tiny(0, Int(window) + 1), original)) == original
}

test "a file with many resets comes back, however it's cut into parts and batches" {
  (part, batch) = each((0, 0), (0, 1000), (600, 9000), (9000, 0))
  original = shifting(10)
  all = blocks(tiny(5, 64), original)
  expect all.count(block => block.is_reset) >= 6
  expect restored(Sizes { part, batch }, new_or_old(file_of(tiny(5, 64), all))) == original
}

test "tiny windows are gathered before they're written, as far as their part's end" {
  file = segmented(tiny(999, 3), 80, noise(500))
  with Written = Pieces {} {
    decompress(smallest, ranges.whole, (at, size) => read_at(file, at, size), Written.add)
    expect Written.sizes() == [102, 102, 36, 102, 102, 36, 20] and Written.joined() == noise(500)
  }
}

test "the cores may finish in any order" {
  file = compressed(tiny(5, 64), shifting(3))
  simulate(only: [], () => { expect restored(smallest, file) == shifting(3) })
}

test "a range comes back, across parts and batches" (from: u16, length: u16?) {
  original = shifting(4)
  range = Range { from: from % 1025, length: length.map(size => Int(size) % 1100) }
  file = segmented(tiny(5, 64), each(none, 3), original)
  expect restored(Sizes { ..smallest, batch: 300 }, file, range) == plain_range(original, range)
}

test "the cores may finish a range in any order" {
  file = segmented(tiny(5, 64), 2, shifting(3))
  range = Range { from: 130, length: 400 }
  simulate(only: [], () => {
    expect restored(smallest, file, range) == shifting(3)[130..530]
  })
}

// This is short, which leaves time for more orders.
test "the cores may finish the two halves of a short range in any order" {
  file = segmented(tiny(5, 2), 1, "abcdefg")
  range = Range { from: 1, length: 2 }
  simulate(only: [], () => { expect restored(smallest, file, range) == "bc".bytes })
}

test "a stretch stops with the window that reaches its end, in whichever batch that is" {
  file = segmented(tiny(9, 5), 1, noise(200))
  (until, end) = each((1, 5), (15, 15), (80, 80), (81, 85), (163, 165))
  stretch = Stretch { ..stretches.open((at, size) => read_at(file, at, size)), until }
  sizes = Sizes { ..smallest, batch: 0 }
  with Written = Pieces {} {
    expect restore_stretch(sizes, stretch, (at, size) => read_at(file, at, size), Written.add)
      == end
    expect Written.joined() == noise(200)[..end]
  }
}

test "a range may begin at the original's end, but not beyond it" {
  file = segmented(tiny(5, 64), each(none, 3), shifting(4))
  length: Int? = each(none, 0, 1)
  expect restored(smallest, file, Range { from: 1024, length }) == []
  expect restored(smallest, file, Range { from: 1025, length }) fails BeyondTheEnd { size: 1024 }
}

test "damage is refused for the same reason as on one core" {
  all = blocks(tiny(1, 16), sample[..68])
  expect all.any(block => block.is_reset)

  file = file_of(tiny(1, 16), all)
  (flipped_bit, end) = each((1, file.size), (1, file.size - 1), (0, file.size + 1))
  for position in 0..if flipped_bit == 0 { 1 } else { end } {
    var damaged = copy concat([file, [0]])[..end]
    damaged[position] ^= u8(flipped_bit)
    expected = damage_found(() => decompressed(damaged))
    expect expected is not none and damage_found(() => restored(smallest, damaged)) == expected
  }
}

test "segments with resets come back, however they're cut into parts and batches" {
  (part, part_of_segments) = each((0, 0), (0, 9000), (9000, 0), (300, 700))
  original = shifting(10)
  file = new_or_old(segmented(tiny(5, 64), each(1, 9), original))
  expect restored(Sizes { part, part_of_segments, batch: 0 }, file) == original
}

test "segments that are longer than a batch are still parts of one, even with no reset" {
  file = segmented(tiny(999, 4), 2, noise(8 * 20))
  start = stretches.open((at, count) => read_at(file, at, count)).start
  var batch: List<Part> = [Part { start, joins_after: none }]
  next = find_batch(
    Sizes { ..smallest, batch: 1 },
    none,
    edit batch,
    (at, count) => read_at(file, at, count),
  )
  expect batch.map(part => part.size) == List.filled(16, 8) and next?.offset() == 128
}

test "damaged segments are refused for the same reason as on one core" {
  file = segmented(tiny(1, 16), 2, sample[..68])
  [a, b, c] = segments_of(file) else panic("there are three segments")
  var damaged: List<List<u8>> = [a + b, a + c, b + c, a + b + b + c, a + c + b, file + c]
  for position in 0..file.size {
    damaged.push(concat([file[..position], [file[position] ^ 1], file[position + 1..]]))
  }

  range = each(ranges.whole, Range { from: 0, length: 1 }, Range { from: 99, length: none })
  for bytes in damaged {
    expected = damage_found(() => decompressed(bytes))
    expect expected is not none and damage_found(() => restored(smallest, bytes, range)) == expected
  }
}

test "a part can't begin with the reset of a machine that isn't full" {
  first = stored("ab")
  all = [first, stored("c", first.checksum, is_reset: true)]
  expect restored(smallest, file_of(tiny(0, 2), all)) == "abc".bytes
  expect restored(smallest, file_of(tiny(1, 2), all)) fails :bad_block
}

type Reads { count: Int = 0 }

locked port Counted = Reads { add_one }

fn Reads.add_one(edit self) -> Int {
  @count += 1
  @count
}

// So small a file takes one read for its header, and two to find its part and its end. It then
// changes.
fn restored_while_changing(first: Block, later: Block) -> List<u8> {
  (found, read) = (file_of(tiny(0, 9), [first]), file_of(tiny(0, 9), [later]))
  with Written = Pieces {}, Counted = Reads {} {
    decompress(
      smallest,
      ranges.whole,
      (at, size) => read_at(if Counted.add_one() <= 3 { found } else { read }, at, size),
      Written.add,
    )
    Written.joined()
  }
}

test "a part is refused if its size or its last checksum has changed since it was found" {
  block = stored("a")
  expect restored_while_changing(block, block) == "a".bytes
  expect restored_while_changing(stored("b"), block) fails :bad_block
  expect restored_while_changing(
    Block { ..stored("ab"), checksum: block.checksum },
    block,
  ) fails :bad_block
}

type Unplugged {}

test "no more cores are used than there's memory for their machines" {
  (capacity, most) =
    each((1 << 22, 8), (1 << 24, 4), (1 << 25, 2), ((1 << 25) + 1, 1), (1 << 28, 1))
  header = Place { version: :whole, settings: Settings { ..tiny(0, 16), capacity } }.header()

  // The second read fails, so that no machine of this size is really made.
  expect decompress(
    smallest,
    ranges.whole,
    (at, _) => if at == 0 { header } else { fail Unplugged {} },
    (_, _) => {},
  ) fails Unplugged {}
  expect Threads.at_most.calls.map(call => call.args.n) == [most]
}
