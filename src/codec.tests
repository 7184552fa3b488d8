import ./helpers {
  Source, blocks, compressed, decompressed, file_of, new_or_old, noise, sample, segmented,
  segments_of, shifting, stored, tiny,
}
import ./plain

test "any bytes come back" (original: List<u8>, spare_states: u8, window: format.Window) {
  expect decompressed(compressed(tiny(spare_states, window), original)) == original
}

fn expect_plain_result(options: plain.Options, original: [u8]) {
  thresholds = machine.Thresholds { route: options.route, others: options.others }
  settings = Settings { capacity: options.states, thresholds, window: options.window }
  file = compressed(settings, original)
  expect file == plain.compress(options, original)
  expect decompressed(file) == original
}

type Small = Int where 1 <= it <= 4

// Repeats are what make a machine clone, fill and then be surprised.
data Run { phrase: [u8; 3], repeats: u8 }

test "the file is the plain version's" (
  runs: [Run; 4],
  spare_states: u8,
  route: Small,
  others: Small,
  sixteens: Small,
) {
  original = runs.flat_map(run => List.filled_by(run.repeats, index => run.phrase[index % 3]))
  expect_plain_result(
    plain.Options { states: 65_280 + Int(spare_states), route, others, window: 16 * sixteens },
    original,
  )
}

test "the file is the plain version's, on a longer input" {
  (states, route, others, window) =
    each((65_300, 1, 1, 64), (66_000, 2, 4, 1500), (99_000, 32, 32, 5000))
  original = concat([shifting(12), noise(3000), noise(3000).map(byte => byte % 3), shifting(4)])
  expect_plain_result(plain.Options { states, route, others, window }, original)
}

test "the file is the plain version's, with windows of zeros among others" {
  zeros = List.filled(700, u8(0))
  original = concat([zeros, noise(900).map(byte => byte % 2), zeros, [1], zeros])
  (states, window) = each((65_290, 100), (70_000, 100), (70_000, 7), (70_000, 8))
  expect_plain_result(plain.Options { states, route: 1, others: 1, window }, original)
}

test "coded zeros that are too few or too many are refused" {
  settings = tiny(9, 200)
  [block] = blocks(settings, List.filled(100, u8(0))) else panic("there's one window")
  size = block.payload.size
  payload = List.filled(each(0, size - 4, size - 1, size + 1, size + 4), u8(0))
  expect decompressed(file_of(settings, [Block { ..block, payload }])) fails :bad_block
}

test "sizes at a window's edge come back" {
  original = shifting(1)[..each(0, 1, 63, 64, 65, 128)]
  expect decompressed(compressed(tiny(100, 64), original)) == original
}

test "the largest window comes back, coded or stored" {
  original = if each(false, true) { noise(65_536) } else { List.filled(65_536, u8(255)) }
  expect decompressed(compressed(tiny(1000, 65_535), original)) == original
}

test "a file comes back through many resets" {
  settings = tiny(each(0, 1, 20), 64)
  original = shifting(40)
  all = blocks(settings, original)
  expect all.count(block => block.is_reset) >= 20
  expect decompressed(file_of(settings, all)) == original
}

test "a machine with room is never reset, however the data shifts" {
  expect not blocks(tiny(50_000, 64), shifting(40)).any(block => block.is_reset)
}

test "a full machine keeps compressing steady data, with no reset" {
  all = blocks(tiny(3, 256), "xa0ya1".repeat(2000))
  expect not all.any(block => block.is_reset)
  expect all.all(block => block.payload.size < 32)
}

test "noise is stored, and both sides still learn from it" {
  settings = tiny(20_000, 500)
  original = noise(500) + noise(500)
  all = blocks(settings, original)
  expect all[0].is_stored() and all[1].payload.size < 250
  expect decompressed(file_of(settings, all)) == original
}

test "a change to any byte is refused, and nothing wrong is written first" {
  all = blocks(tiny(1, 16), sample[..100])
  expect not all[0].is_stored()
    and not all[1].is_stored()
    and all[2].is_stored()
    and all[3].is_reset

  file = new_or_old(file_of(tiny(1, 16), all))
  flipped_bit: u8 = each(0x01, 0x80)
  for position in 0..file.size {
    var damaged = copy file
    damaged[position] ^= flipped_bit
    var source = Source { bytes: damaged }, output = List<u8>()
    expect decompress(size => source.read(size), bytes => output.extend(bytes)) fails _
    expect sample.starts_with(output)
  }
}

test "a file that's cut short anywhere, or runs on, is refused" {
  file = compressed(tiny(1, 16), sample[..100])
  for size in 3..file.size { expect decompressed(file[..size]) fails :truncated }
  expect decompressed(concat([file, [0]])) fails :trailing_bytes
}

test "a block that's lost, repeated or out of order is refused" {
  settings = tiny(0, 4)
  [a, b, end] = blocks(settings, noise(8)) else panic("there are two windows")
  expect decompressed(file_of(settings, [a, end])) fails :bad_block
  expect decompressed(file_of(settings, [a, a, b, end])) fails :bad_block
  expect decompressed(file_of(settings, [b, a, end])) fails :bad_block
}

test "a reset of a machine that isn't full is refused" {
  block = stored("a", is_reset: true)
  expect decompressed(file_of(tiny(0, 4), [block])) == "a".bytes
  expect decompressed(file_of(tiny(1, 4), [block])) fails :bad_block
}

test "any bytes come back from segments" (original: List<u8>, window: Small, length: Small) {
  expect decompressed(segmented(tiny(1, 4 * window), length, original)) == original
}

test "each segment has the blocks that its piece would have alone, and costs at most 24 bytes more" {
  settings = tiny(each(5, 5000), 64)
  (length, size) = each((1, 128), (9, 1151), (9, 1152), (9, 1153), (10, 2000), (99, 2000), (3, 0))
  original = shifting(8)[..size]
  pieces = if size == 0 { [original].list() } else { original.chunks(64 * length).list() }

  var source = Source { bytes: original }, made = List<Block>(), expected = List<Block>()
  each_block_of_segments(settings, length, n => source.read(n), (block, _) => made.push(block))
  for piece in pieces {
    if not expected.is_empty() { expect expected.pop()?.size == 0 }  // Only the file has an end.
    expected.extend(blocks(settings, piece))
  }

  expect made == expected
  file = segmented(settings, length, original)
  expect decompressed(file) == original
  expect segments_of(file).size == pieces.size
  for index, segment in segments_of(file) {
    expect segment.size <= compressed(settings, pieces[index]).size + 24
  }
}

test "segments that are changed anywhere, are cut short or run on are refused" {
  file = new_or_old(segmented(tiny(1, 16), each(3, 4), sample[..100]))
  flipped_bit: u8 = each(0x01, 0x80)
  for position in 0..file.size {
    var damaged = copy file
    damaged[position] ^= flipped_bit
    var source = Source { bytes: damaged }, output = List<u8>()
    expect decompress(size => source.read(size), bytes => output.extend(bytes)) fails _
    expect sample.starts_with(output)
  }

  for size in 3..file.size { expect decompressed(file[..size]) fails :truncated }
  expect decompressed(concat([file, [0]])) fails :trailing_bytes
  expect decompressed(file + file) fails :trailing_bytes
}

test "a segment that's missing, repeated or moved is refused, even if they all hold the same" {
  original = each("harefroggoat", "harefrogox", "hareharehare")
  all = segments_of(new_or_old(segmented(tiny(0, 2), 2, original)))
  order = each("12", "02", "01", "0012", "0112", "0122", "102", "021", "210")
  expect decompressed(order.bytes.flat_map(digit => all[digit - '0'])) fails _
}

// Every window of one size that ends with its own checksum leaves the same checksum.
fn self_checked(text: Str) -> List<u8> {
  concat([text, format.next_checksum(0, false, text).le_bytes()])
}

test "a segment from another file is refused, even if its size and its checksums are the same" {
  ours = ["hare", "frog", "goat"].flat_map(text => self_checked(text))
  theirs = ["lynx", "newt", "wolf"].flat_map(text => self_checked(text))
  expect blocks(tiny(0, 8), ours[..8])[0].checksum == blocks(tiny(0, 8), theirs[..8])[0].checksum

  var all = segments_of(segmented(tiny(0, 8), 1, ours))
  index = each(0..3)
  all[index] = segments_of(segmented(tiny(0, 8), 1, theirs))[index]
  expect decompressed(all.flatten()) fails :misplaced_segment
}
