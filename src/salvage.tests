import ./helpers {
  Source, compressed, decompressed, new_or_old, noise, read_at, sample, segmented, segments_of,
  shifting, stored, tiny,
}
import ./ranges { Range }
import ./stretches

data Result { bytes: List<u8> = [], losses: List<Text> = [], outcome: Outcome? = none }

fn salvaged(file: [u8]) -> Result {
  var source = Source { bytes: file }, bytes = List<u8>()
  listed_before = Log.line.calls.size
  outcome: Outcome? = restore(size => source.read(size), piece => bytes.extend(piece)) catch _ {
    none
  }

  losses = Log.line.calls[listed_before..].map(call => "{call.args.s}")
  Result { bytes, losses, outcome }
}

// Works out from README.md's rules, and with none of the salvage's code, what becomes of `file`
// when it's overwritten, cut short or run on, as `damaged` is.
fn expected(original: [u8], file: [u8], damaged: [u8]) -> Result {
  if damaged == file { return Result { bytes: copy original, outcome: :intact } }
  var kept = List<Bool>(), position = 0, is_good = true
  while position < file.size {
    is_header = position == 0 or file[position] == 'D'
    size = if not is_header {
      9 + Int(file.load_le16(position + 3))
    } else if file[3] is 1 | 3 {
      16
    } else {
      40
    }

    is_touched = damaged.slice(position, position + size) != file[position..position + size]
    is_good = (is_good or is_header) and not is_touched
    if not is_header { kept.grow_by(file.load_le16(position + 1), is_good) }
    position += size
  }

  end = 1 + (kept.find_last_where(is_kept => is_kept) else return Result {})
  var losses = List<Text>(), at = 0
  for stretch in kept[..end].chunks_by(is_kept => is_kept) {
    if not stretch[0] { losses.push("dmc: lost {stretch.size} bytes at {at}") }
    at += stretch.size
  }

  Result {
    bytes: List.filled_by(end, index => if kept[index] { original[index] } else { 0 }),
    losses,
    outcome: if not is_good {
      :lost_from(end)
    } else if losses.is_empty() {
      :nothing_lost
    } else {
      :holes
    },
  }
}

fn overwritten(file: [u8], at: Size, bytes: [u8]) -> List<u8> {
  concat([file[..at], bytes, file[min(at + bytes.size, file.size)..]])
}

fn expect_plain_salvage(original: [u8], file: [u8], damaged: [u8]) {
  expect salvaged(damaged) == expected(original, file, damaged)
}

test "a salvage, worked by hand" {
  file = segmented(tiny(0, 4), 2, "harefroggoatlynxnewtwolfmolecrab")
  hit = file.replace("lynx", "XXXX").replace("newt", "XXXX")
  expect salvaged(hit) == Result {
    bytes: concat(["harefroggoat", List.filled(12, u8(0)), "molecrab"]),
    losses: ["dmc: lost 12 bytes at 12"],
    outcome: :holes,
  }

  expect salvaged(hit.replace("mole", "XXXX"))
    == Result { bytes: copy "harefroggoat".bytes, outcome: :lost_from(12) }
}

test "a flipped bit or a cut anywhere costs just the rest of its segment, or of the file" {
  (length, size) = each((none, 100), (4, 112), (2, 96), (2, 100), (1, 0))
  original = sample[..size]
  file = new_or_old(segmented(tiny(1, 16), length, original))
  flipped_bit: u8 = each(0x01, 0x80)
  for at in 0..file.size {
    expect_plain_salvage(original, file, overwritten(file, at, [file[at] ^ flipped_bit]))
    if flipped_bit == 1 { expect_plain_salvage(original, file, file[..at]) }
  }

  for junk in ["".bytes, "x".bytes, file[..]] { expect_plain_salvage(original, file, file + junk) }
}

type Ink = zeros | noise | copy_from(u16)

data Blot { at: u16, size: u8, ink: Ink }

test "blots cost just the segments that they touch, even if they're copied from the same file" (
  blots: [Blot; 3],
  is_stored: Bool,
) {
  original = if is_stored { noise(200) } else { shifting(4) }
  file = new_or_old(segmented(tiny(5, if is_stored { 16 } else { 64 }), 3, original))
  var damaged = copy file
  for blot in blots {
    ink = match blot.ink {
      :zeros => List.filled(blot.size, u8(0))
      :noise => noise(blot.size)
      :copy_from(from) => copy file[from % file.size..].first_items(blot.size)
    }

    damaged = overwritten(damaged, blot.at % file.size, ink)
  }

  expect_plain_salvage(original, file, damaged)
}

// Nothing may pass: not the whole file, not a range, and no damaged window in a salvage.
fn expect_noticed(original: [u8], file: [u8], damaged: [u8]) {
  expect decompressed(damaged) fails _
  range = Range { from: 0, length: 1 }
  expect stretches.decompress(range, (at, size) => read_at(damaged, at, size), _ => {}) fails _
  expect_plain_salvage(original, file, damaged)
}

// Returns a mask that picks some of 40 numbers whose XOR is 0. They have 32 bits, so there is one.
fn canceling(numbers: [u32]) -> u64 {
  var basis = List<(u32, u64)>()
  for index, number in numbers {
    var rest = number, mask = u64(1) << index
    for (other, its_mask) in basis {
      if (rest ^ other) < rest { (rest, mask) = (rest ^ other, mask ^ its_mask) }
    }

    if rest == 0 { return mask }
    basis.push((rest, mask))
  }

  panic("at most 32 are independent")
}

type ShortLength = Int where 1 <= it <= 2
type WholeWindow = Int where 0 <= it <= 3

// A linear checksum, as any CRC is, misses some changes whatever the bytes are, and an original may
// well have two pieces that differ by one. This finds such a change from the files alone.
test "damage is noticed even if its bits' effects on the checksum add up to nothing" (
  original: [u8; 23],
  length: ShortLength?,
  window: WholeWindow,
) {
  flipped = List.filled_by(40, bit => file_with_flips(original, length, window, u64(1) << bit))
  file = file_with_flips(original, length, window, 0)
  headers_size = if length is some(windows) { 40 * (window / windows + 1) } else { 16 }
  payload = headers_size + 14 * window + 9
  effects = flipped.map(other => other.load_le32(payload - 4) ^ file.load_le32(payload - 4))
  twin = file_with_flips(original, length, window, canceling(effects))

  expect_noticed(original, file, overwritten(file, payload, twin[payload..payload + 5]))
  expect decompressed(concat([twin[..payload + 5], file[payload + 5..]])) fails _
}

// The windows have five bytes, so they're stored.
fn file_with_flips(original: [u8], length: Int?, window: Int, flips: u64) -> List<u8> {
  var changed = copy original
  for index in 0..5 { changed[5 * window + index] ^= flips.le_bytes()[index] }
  segmented(tiny(999, 5), length, changed)
}

test "a change to the last window's size is noticed, even where zeros leave a CRC as it was" {
  start = noise(196)
  ending = ~format.next_checksum(0, false, start)
  original = concat([start, ending.le_bytes(), List.filled(100, u8(0))])
  file = segmented(tiny(999, 200), each(none, 2), original)
  size_at = file.find_bytes([0, 100, 0]) else panic("that's the last block")
  expect_noticed(original, file, overwritten(file, size_at + 1, [each(99, 101)]))
}

test "one segment, or just its blocks, written over another isn't taken for it" {
  original = noise(32)
  file = new_or_old(segmented(tiny(0, 4), 2, original))
  (from, to, skipped) = (each(0..4), each(0..4), each(0, 40))
  copied = file[66 * from + skipped..66 * (from + 1)]
  expect_plain_salvage(original, file, overwritten(file, 66 * to + skipped, copied))
}

test "a block whose size is damaged doesn't hide the segments that it takes in" {
  original = List.filled(each(3, 9) * 30_000, u8(0))
  file = segmented(tiny(0, 30_000), 1, original)
  expect_plain_salvage(original, file, overwritten(file, 43, u16(each(300, 30_000)).le_bytes()))
}

test "a segment is found after a long ruin, wherever a read ends" {
  original = noise(each(16_280, 16_334, 16_335, 40_000) + 9)
  file = segmented(tiny(0, original.size - 9), 1, original)
  expect_plain_salvage(original, file, overwritten(file, 0, "DMC\u{2}DMC\u{4}".repeat(500)))
}

// Segments of noise, which are stored again in any file that holds them.
const inner = segmented(tiny(0, 500), 1, noise(1500))

test "a file in the original isn't taken for this one, even where its headers say that they are" {
  for skipped in [0, 49] {
    original = inner[skipped..] + noise(2200)[1500..]
    file = segmented(tiny(0, 2000), 1, original)
    expect file[49 + 600 - skipped..].starts_with(inner[600..640])  // It was stored.
    for at in [0, 20, 45, 60] {
      expect_plain_salvage(original, file, overwritten(file, at, "ruin"))
    }

    for removed in 1..60 { expect salvaged(file[removed..]) == Result {} }
  }
}

test "a file in the original isn't taken for this one, if this one has no segments" {
  (skipped, at) = each((0, 0), (0, 30), (25, 30))
  file = compressed(tiny(0, 2000), inner[skipped..])
  expect file.ends_with(inner[skipped..])
  expect salvaged(overwritten(file, at, "ruin")) == Result {}
}

test "after bytes are inserted or removed, what came before is given, and nothing that's wrong" (
  at: u16,
  removed: u8,
  inserted: List<u8>,
) {
  original = noise(200)
  file = segmented(tiny(0, 16), 2, original)
  start = at % file.size
  damaged = concat([file[..start], inserted, file[min(start + removed, file.size)..]])
  expect_plain_salvage(original, file, damaged)
}

test "another file's segment costs no others, and the file doesn't pass for intact" {
  var all = segments_of(segmented(tiny(0, 4), 1, "harefroggoat"))
  index = each(0..3)
  all[index] = segments_of(segmented(tiny(0, 4), 1, "lynxnewtwolf"))[index]
  result = salvaged(all.flatten())
  expect result.outcome != :intact
  for other in 0..3 {
    if other != index {
      expect result.bytes[4 * other..][..4] == "harefroggoat".bytes[4 * other..][..4]
    }
  }
}

test "a forged header can't go back, or ask for more zeros than the file could hold" {
  start = segments_of(segmented(tiny(0, 4), 1, "harefrog"))[0]
  var place = Place {
    version: :segmented,
    settings: tiny(0, 4),
    position: start.size,
    original_position: each(3, 24, 1 << 55),
  }

  header = place.write_header()
  expect salvaged(concat([start, header, place.seal(stored("x")).bytes()]))
    == Result { bytes: copy "hare".bytes, outcome: :lost_from(4) }
}
