// Files that users already have, as the builds of their time made them.
import server/scenarios { CommandResult, run_command, write_file }
import ../helpers { as_old }
import ../main { bytes_of, refusal, with_tool }

// These have coded and stored windows, a reset, and windows of zeros. Users keep such files, so
// never make them again.
pub const version1: [u8] = embed "../golden/version1.dmc"
const version3: [u8] = embed "../golden/version3.dmc"

test "a file from an earlier build still comes back" with scenarios {
  (input, file) = (each("packed", "-"), each(version1, version3))
  with_tool(() => {
    write_file("packed", file)
    expect run_command("decompress {input} back", input: file) == CommandResult {}
    expect bytes_of("back")
      == concat(["ab".repeat(16), "Quick, vex a dog", List.filled(32, u8(0)), "end"])
  })
}

// These have segments, a reset and a disguised byte. Never make them again either.
const version2: [u8] = embed "../golden/version2.dmc"
const version4: [u8] = embed "../golden/version4.dmc"

test "segments from an earlier build still come back" with scenarios {
  command = each("decompress packed back", "decompress - back", "salvage packed back")
  file = each(version2, version4)
  with_tool(() => {
    write_file("packed", file)
    expect run_command(command, input: file) == CommandResult {}
    expect bytes_of("back") == concat([
      "ab".repeat(16),
      "Quick, vex a dog",
      List.filled(32, u8(0)),
      "DMC\u{2} and the end",
    ])
  })
}

test "the old files that other tests make are just what earlier builds made" {
  expect as_old(version3) == version1 and as_old(version4) == version2
}

// "harefroggoatowl" in windows of four bytes, with no segments.
pub const old_file = concat([
  "DMC\u{1}\0\0@\0\u{3}\u{c}\u{4}\0\n/\u{1}G",
  "\0\u{4}\0\u{4}\0E\u{7}tQhare",
  "\0\u{4}\0\u{4}\0v#5Cfrog",
  "\0\u{4}\0\u{4}\0\{u75goat",
  "\0\u{3}\0\u{3}\0rx\u{5}nowl",
])

// "lionbee" in two segments of one window, from an earlier build.
const old_segments = concat([
  "DMC\u{2}\u{1}\0\u{10}\0\u{14}\u{f}\u{4}\0{"\0".repeat(24)}\\3\u{1e}8",
  "\0\u{4}\0\u{4}\0\rKD\u{11}lion",
  "DMC\u{2}\u{1}\0\u{10}\0\u{14}\u{f}\u{4}\05\0\0\0\0\0\0\0\u{4}\0\0\0\0\0\0\0Mbi`aEtI@<Q,",
  "\0\u{3}\0\u{3}\0\u{6}~Bfbee",
])

test "old files still give ranges, and are salvaged past their damage" with scenarios {
  with_tool(() => {
    write_file("old.dmc", old_file)
    expect run_command("decompress old.dmc -") == CommandResult { stdout: "harefroggoatowl" }
    write_file("old.dmc", old_segments)
    expect run_command("decompress old.dmc - --from 2 --length 4")
      == CommandResult { stdout: "onbe" }
    write_file("old.dmc", concat(["XXXX", old_segments[4..]]))
    expect run_command("salvage old.dmc -")
      == CommandResult { ..refusal(3, "lost 4 bytes at 0"), stdout: "\0\0\0\0bee" }
  })
}
