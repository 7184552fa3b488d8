import ./codec
import ./helpers { Source, noise, shifting, tiny }

fn lines_of(settings: Settings, row_size: Int, original: [u8]) -> List<Text> {
  var source = Source { bytes: original }, lines = List<Text>()
  trace(
    settings,
    row_size,
    visit => codec.each_block(settings, size => source.read(size), visit),
    line => lines.push(line),
  )
  lines
}

test "rows end where the machine fills and where it's reset" {
  original = concat(["xa0ya1".repeat(128), noise(128), "z".repeat(300)])
  expect lines_of(tiny(40, 128), 384, original).join("\n") == """
        up to byte      states growth           bits/byte cost
               128      65,320 ################     1.188 ##.............. filled
               512      65,320 ################     0.438 ................
               896      65,320 ################     2.958 #####...........
             reset after a window of 8.000 bits/byte
             1,024      65,320 ################     0.438 ................ filled
             1,196      65,320 ################     0.651 #...............
    1,196 bytes in, 309 bytes out (2.067 bits/byte), 80 clones, 1 reset
    """
}

test "a bar shows a share, and is only full for the whole" {
  expect bar(1, 4) == "####............"
  expect bar(99, 100) == "###############."
}

test "an empty input has no rows" {
  expect lines_of(tiny(0, 8), 0, "")[1..] == ["0 bytes in, 25 bytes out, 0 clones, 0 resets"]
}

test "the totals are those of the compressed file" (
  size: u16,
  spare_states: u8,
  window: u8,
  row_size: u8,
) {
  settings = tiny(spare_states, Int(window) + 1)
  original = shifting(8)[..size % 2048]
  var source = Source { bytes: original }, file = List<u8>()
  codec.compress(settings, count => source.read(count), bytes => file.extend(bytes))

  var resets = 0, position = 16
  while position < file.size {
    resets += file[position]
    position += 9 + Int(file.load_le16(position + 3))
  }

  lines = lines_of(settings, row_size, original)
  summary = lines[lines.size - 1].replace(",", "")
  words = summary.words().list()
  expect words[0].to_int() == original.size and words[3].to_int() == file.size
  expect words[words.size - 2].to_int() == resets
  expect lines.count(line => line.contains("reset after")) == resets

  // Each machine that was reset had been filled.
  clones = words[words.size - 4].to_int() else panic("it's a number")
  expect resets * spare_states <= clones <= (resets + 1) * spare_states
}
