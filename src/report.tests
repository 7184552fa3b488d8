import ./codec
import ./helpers { Source, compressed, noise, segmented, segments_of, shifting, tiny }

fn lines_of(
  settings: Settings,
  row_size: Int,
  original: [u8],
  segment: Length? = none,
) -> List<Text> {
  var source = Source { bytes: original }, lines = List<Text>()
  trace(
    settings,
    segment,
    row_size,
    visit => codec.each_block_of_segments(settings, segment, size => source.read(size), visit),
    line => lines.push(line),
  )
  lines
}

test "rows end where the machine fills and where it's reset" {
  original = concat(["xa0ya1".repeat(128), noise(128), "z".repeat(300)])
  expect lines_of(tiny(40, 128), 384, original).join("\n") == """
        up to byte      states growth           bits/byte cost
               128      65,320 ################     1.188 ##.............. filled
               512      65,320 ################     0.438 ................
               896      65,320 ################     2.958 #####...........
             reset after a window of 8.000 bits/byte
             1,024      65,320 ################     0.438 ................ filled
             1,196      65,320 ################     0.651 #...............
    1,196 bytes in, 309 bytes out (2.067 bits/byte), 80 clones, 1 reset
    """
}

test "a bar shows a share, and is only full for the whole" {
  expect bar(1, 4) == "####............"
  expect bar(99, 100) == "###############."
}

test "an empty input has no rows" {
  expect lines_of(tiny(0, 8), 0, "")[1..] == ["0 bytes in, 25 bytes out, 0 clones, 0 resets"]
}

test "the totals are those of the compressed file" (
  size: u16,
  spare_states: u8,
  window: u8,
  row_size: u8,
) {
  settings = tiny(spare_states, Int(window) + 1)
  original = shifting(8)[..size % 2048]
  file = compressed(settings, original)

  var resets = 0, position = 16
  while position < file.size {
    resets += file[position]
    position += 9 + Int(file.load_le16(position + 3))
  }

  lines = lines_of(settings, row_size, original)
  summary = lines[lines.size - 1].replace(",", "")
  words = summary.words().list()
  expect words[0].to_int() == original.size and words[3].to_int() == file.size
  expect words[words.size - 2].to_int() == resets
  expect lines.count(line => line.contains("reset after")) == resets

  // Each machine that was reset had been filled.
  clones = words[words.size - 4].to_int() else panic("it's a number")
  expect resets * spare_states <= clones <= (resets + 1) * spare_states
}

test "a row ends with its segment, and the next has a new machine that isn't counted as a reset" {
  piece = concat(["xa0ya1".repeat(128), noise(128), "z".repeat(256)])
  expect lines_of(tiny(40, 128), 640, piece + piece + piece[..200], 9).join("\n") == """
        up to byte      states growth           bits/byte cost
               128      65,320 ################     1.188 ##.............. filled
               768      65,320 ################     0.438 ................
               896      65,320 ################     8.000 ################
             reset after a window of 8.000 bits/byte
             1,024      65,320 ################     0.438 ................ filled
             1,152      65,320 ################     0.438 ................
           segment 2
             1,280      65,320 ################     1.188 ##.............. filled
             1,920      65,320 ################     0.438 ................
             2,048      65,320 ################     8.000 ################
             reset after a window of 8.000 bits/byte
             2,176      65,320 ################     0.438 ................ filled
             2,304      65,320 ################     0.438 ................
           segment 3
             2,432      65,320 ################     1.188 ##.............. filled
             2,504      65,320 ################     0.778 #...............
    2,504 bytes in, 718 bytes out (2.294 bits/byte), 200 clones, 2 resets, 3 segments
    """
}

test "an input that ends with a segment has no empty one after it, unless it's empty" {
  (size, ending) = each((0, "1 segment"), (8, "1 segment"), (9, "2 segments"), (16, "2 segments"))
  lines = lines_of(tiny(0, 4), 99, noise(size), 2)
  expect lines[lines.size - 1].ends_with(" 0 resets, {ending}")
  expect lines.has("       segment 2") == (size > 8)
}

// Returns the bytes in, the bytes out, the clones and the resets.
fn totals(lines: [Text]) -> List<Int> {
  lines[lines.size - 1].replace(",", "").words().filter_map(word => word.to_int())
}

test "the totals of segments are those of the compressed file, and of its pieces" {
  (settings, length) = (tiny(each(0, 20, 5000), 64), each(1, 9, 99))
  original = shifting(8)[..each(1, 1152, 2000)]
  file = segmented(settings, length, original)
  alone = original.chunks(64 * length).map(piece => totals(lines_of(settings, 1, piece)))
  expect totals(lines_of(settings, 1, original, length)) == [
    original.size,
    file.size,
    alone.sum(piece => piece[2]),
    alone.sum(piece => piece[3]),
    segments_of(file).size,
  ]
}
