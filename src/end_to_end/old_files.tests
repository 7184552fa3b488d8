// Files that users already have, as the builds of their time made them.
import server/scenarios { CommandResult, read_file, run_command, write_file }
import ../helpers { as_old }
import ../main { bytes_of, refusal, with_tool }

// These have coded and stored windows, a reset, and windows of zeros. Users keep such files, so
// never make them again.
pub const version1: [u8] = embed "../golden/version1.dmc"
const version3: [u8] = embed "../golden/version3.dmc"

test "a file from an earlier build still comes back" with scenarios {
  (input, file) = (each("packed", "-"), each(version1, version3))
  with_tool(() => {
    write_file("packed", file)
    expect run_command("decompress {input} back", input: file) == CommandResult {}
    expect bytes_of("back")
      == concat(["ab".repeat(16), "Quick, vex a dog", List.filled(32, u8(0)), "end"])
  })
}

// These have segments, a reset and a disguised byte. Never make them again either.
const version2: [u8] = embed "../golden/version2.dmc"
const version4: [u8] = embed "../golden/version4.dmc"

test "segments from an earlier build still come back" with scenarios {
  command = each("decompress packed back", "decompress - back", "salvage packed back")
  file = each(version2, version4)
  with_tool(() => {
    write_file("packed", file)
    expect run_command(command, input: file) == CommandResult {}
    expect bytes_of("back") == concat([
      "ab".repeat(16),
      "Quick, vex a dog",
      List.filled(32, u8(0)),
      "DMC\u{2} and the end",
    ])
  })
}

test "the old files that other tests make are just what earlier builds made" {
  expect as_old(version3) == version1 and as_old(version4) == version2
}

// "harefroggoatowl" in windows of four bytes, with no segments.
pub const old_file = concat([
  "DMC\u{1}\0\0@\0\u{3}\u{c}\u{4}\0\n/\u{1}G",
  "\0\u{4}\0\u{4}\0E\u{7}tQhare",
  "\0\u{4}\0\u{4}\0v#5Cfrog",
  "\0\u{4}\0\u{4}\0\{u75goat",
  "\0\u{3}\0\u{3}\0rx\u{5}nowl",
])

// "lionbee" in two segments of one window, from an earlier build.
const old_segments = concat([
  "DMC\u{2}\u{1}\0\u{10}\0\u{14}\u{f}\u{4}\0{"\0".repeat(24)}\\3\u{1e}8",
  "\0\u{4}\0\u{4}\0\rKD\u{11}lion",
  "DMC\u{2}\u{1}\0\u{10}\0\u{14}\u{f}\u{4}\05\0\0\0\0\0\0\0\u{4}\0\0\0\0\0\0\0Mbi`aEtI@<Q,",
  "\0\u{3}\0\u{3}\0\u{6}~Bfbee",
])

test "old files still give ranges, and are salvaged past their damage" with scenarios {
  with_tool(() => {
    write_file("old.dmc", old_file)
    expect run_command("decompress old.dmc -") == CommandResult { stdout: "harefroggoatowl" }
    write_file("old.dmc", old_segments)
    expect run_command("decompress old.dmc - --from 2 --length 4")
      == CommandResult { stdout: "onbe" }
    write_file("old.dmc", concat(["XXXX", old_segments[4..]]))
    expect run_command("salvage old.dmc -")
      == CommandResult { ..refusal(3, "lost 4 bytes at 0"), stdout: "\0\0\0\0bee" }
  })
}

// "hare00011frog00028owl02" in version 3, in windows of nine bytes.
const three_windows = concat([
  "DMC\u{3}\0\0@\0\u{1}\u{f}\u{9}\0\u{13}\u{f}\u{16}t",
  "\0\u{9}\0\u{9}\0v\u{18}Q=hare00011",
  "\0\u{9}\0\u{9}\0\u{6}jm;frog00028",
  "\0\u{5}\0\u{5}\0\u{11}z:\u{10}owl02",
])

test "a saved file comes back from a pipe, and is refused if it's joined to another"
    with scenarios {
  with_tool(() => {
    expect run_command("decompress - -", input: three_windows)
      == CommandResult { stdout: "hare00011frog00028owl02" }
    write_file("joined.dmc", three_windows + three_windows)
    expect run_command("decompress joined.dmc back")
      == refusal(1, "there's more data after the last block")
    expect read_file("back") is none
  })
}

// "lion84707newt20797bee47" in version 4, in segments of one window, which take up to 58 bytes.
const three_segments = concat([
  "DMC\u{4}\0\0@\0\u{1}\u{d}\u{9}\0{"\0".repeat(24)}YmCN",
  "\0\u{9}\0\u{9}\0\u{1f}}\\llion84707",
  "DMC\u{4}\0\0@\0\u{1}\u{d}\u{9}\0",
  ":\0\0\0\0\0\0\0\u{9}\0\0\0\0\0\0\0#RZ6\u{1f}\u{12}h\u{f}\u{4}%7s",
  "\0\u{9}\0\u{9}\0=D \u{17}newt20797",
  "DMC\u{4}\0\0@\0\u{1}\u{d}\u{9}\0",
  "t\0\0\0\0\0\0\0\u{12}\0\0\0\0\0\0\0%c\u{9}!%O}\0ul~G",
  "\0\u{5}\0\u{5}\0\u{1a}}&^bee47",
])

test "saved segments give a range, unless one is missing, and are salvaged around a damaged one"
    with scenarios {
  with_tool(() => {
    write_file("a.dmc", three_segments)
    expect run_command("decompress a.dmc - --from 7 --length 13")
      == CommandResult { stdout: "07newt20797be" }

    write_file("gap.dmc", concat([three_segments[..58], three_segments[116..]]))
    expect run_command("decompress gap.dmc back --length 4")
      == refusal(1, "a segment is missing, out of place or from another file")
    expect read_file("back") is none

    write_file("hit.dmc", three_segments.replace("newt", "XXXX"))
    expect run_command("salvage hit.dmc -") == CommandResult {
      ..refusal(3, "lost 9 bytes at 9"),
      stdout: "lion84707{"\0".repeat(9)}bee47",
    }
  })
}
