// These tests run the real main on a simulated machine. So do those in end_to_end/, which have a
// file for each subject, and share the helpers here.
import server/scenarios {
  CommandResult, check_all_or_nothing, check_concurrent, main_host, read_file, read_file_bytes,
  run_command, write_file,
}
import sim
import ./helpers { segments_of }

const verse = "the cat sat on the mat, and the rat sat on the cat\n".repeat(4)

pub fn with_tool(scene: fn()) {
  scenarios.run(main, autostart: false, files: [("in", verse), ("kept", "precious")], scene)
}

pub fn bytes_of(name: Str) -> List<u8> { read_file_bytes(name) else panic("{name} is missing") }

pub fn refusal(exit_code: Int, message: Str) -> CommandResult {
  CommandResult { exit_code, stderr: "dmc: {message}\n" }
}

pub fn all_names() -> List<Text> { main_host().run_function(() => io.list_names(".")) }

pub const counting = "one two three four five six seven\n"

// Runs the scene with the segments of `counting` in "a.dmc".
pub fn with_segments(scene: fn()) {
  with_tool(() => {
    write_file("a", counting)
    expect run_command("compress a a.dmc --window 4 --segment 6") == CommandResult {}
    scene()
  })
}

pub const most_file_operations = 50

// Runs a command, and calls `act` just before one of its file operations. The test is run for each.
// Returns what `act` returned too, or none if the command ended before that operation.
pub fn run_interrupted<T>(command: Str, act: concurrent fn() -> T) -> (CommandResult, T?) {
  operation = each(1..=most_file_operations)
  (outcome, acted) =
    sim.pause_at_file_operation(operation, 1m, () => run_command(command), _ => act())
  if operation == most_file_operations { expect acted is none }  // So none was left out.
  (outcome, acted)
}

test "a file comes back, through files or standard streams" with scenarios {
  with_tool(() => {
    expect run_command("compress in packed --states 70000") == CommandResult {}
    expect bytes_of("packed").size < verse.size
    expect run_command("decompress packed back") == CommandResult {}
    expect read_file("back") == verse

    expect run_command("compress - piped --states 70000", input: verse) == CommandResult {}
    expect bytes_of("piped") == bytes_of("packed")
    expect run_command("decompress - -", input: bytes_of("piped"))
      == CommandResult { stdout: verse }
  })
}

test "a file that ends with a whole window comes back, and is reported" with scenarios {
  with_tool(() => {
    write_file("a", "abcdefgh")
    expect run_command("compress a a.dmc --window 4") == CommandResult {}
    expect run_command("decompress a.dmc -") == CommandResult { stdout: "abcdefgh" }
    expect run_command("decompress a.dmc b") == CommandResult {}
    lines = [
      "    up to byte      states growth           bits/byte cost",
      "             4      65,280 ................     8.000 ################",
      "             8      65,280 ................     8.000 ################",
      "8 bytes in, 51 bytes out (51.000 bits/byte), 0 clones, 0 resets",
    ]
    expect run_command("report b --window 4") == CommandResult { stdout: lines.join("\n") + "\n" }
  })
}

test "a piped input comes back, and so does an empty one that replaces it" with scenarios {
  with_tool(() => {
    write_file("empty", "")
    expect run_command("compress - s.dmc", input: "secret\n") == CommandResult {}
    expect run_command("decompress s.dmc -") == CommandResult { stdout: "secret\n" }
    expect run_command("compress empty s.dmc") == CommandResult {}
    expect run_command("decompress s.dmc -") == CommandResult {}
  })
}

test "segments are rounded up to whole windows, and come back with no option" with scenarios {
  (size, count) = each((1, 9), (4, 9), (5, 5), (6, 5), (8, 5), (33, 1), (Int.max_value(), 1))
  options = "--window 4 --segment {size}"
  with_tool(() => {
    write_file("a", counting)
    expect run_command("compress a a.dmc {options}") == CommandResult {}
    expect segments_of(bytes_of("a.dmc")).size == count
    expect run_command("decompress a.dmc -") == CommandResult { stdout: counting }
    expect run_command("decompress a.dmc b") == CommandResult {} and read_file("b") == counting

    expect run_command("compress - piped {options}", input: counting) == CommandResult {}
    expect bytes_of("piped") == bytes_of("a.dmc")
    totals = run_command("report a {options}").stdout
    expect totals.contains(" {bytes_of("a.dmc").size} bytes out")
    expect totals.ends_with(", {count.with_noun("segment", "segments")}\n")
  })
}

test "a segment of no bytes is refused by name" with scenarios {
  with_tool(() => {
    outcome = run_command("compress in b.dmc --segment 0")
    expect outcome.exit_code == 2 and outcome.stdout == "" and outcome.stderr.contains("segment")
  })
}

test "the options go in the header" with scenarios {
  with_tool(() => {
    expect run_command("compress in packed --states 65536 --route 3 --others 5 --window 7")
      == CommandResult {}
    expect bytes_of("packed")[4..12] == [0, 0, 1, 0, 3, 5, 7, 0]
  })
}

test "options out of range are refused" with scenarios {
  option = each(
    "--states 65279",
    "--states 268435457",
    "--route 0",
    "--others 33",
    "--window 0",
    "--window 65536",
    "--segment 0",
    "--segment -1",
  )
  with_tool(() => {
    expect run_command("compress in packed {option}").exit_code == 2
    expect read_file_bytes("packed") is none
  })
}

test "a run that fails leaves the output as it was" with scenarios {
  with_tool(() => {
    _ = run_command("compress in packed --states 70000 --window 50")
    packed = bytes_of("packed")
    write_file("short", packed[..packed.size - 1])
    expect run_command("decompress short kept") == refusal(1, "the file is cut short")
    expect run_command("decompress in kept") == refusal(1, "not a dmc file")
    expect run_command("compress x kept") == refusal(2, "\"x\": no such file or folder")
    expect run_command("compress kept ./kept")
      == refusal(2, "the output is the same file as the input")
    expect run_command("compress kept kept/")
      == refusal(2, "\"kept/\": the path or the operation is invalid")
    expect read_file("kept") == "precious"
  })
}

test "whatever fails, the output is the old one or the new one" with scenarios {
  command = each(
    "compress in kept --states 65280",
    "decompress packed kept",
    "decompress packed kept --from 60 --length 9",
    "salvage packed new",
  )
  with_tool(() => {
    _ = run_command("compress in packed --states 65280")
    check_all_or_nothing(command)
  })
}

test "two runs with one output act as if one ran after the other" with scenarios {
  with_tool(() => {
    check_concurrent("compress in kept --states 65280", "compress in kept --states 65281")
  })
}

test "a report shows where the machine fills and is reset" with scenarios {
  with_tool(() => {
    sentence = "The quick brown fox jumps over the lazy dog, and then it rests. "
    write_file("a", "ab".repeat(96) + sentence + "z".repeat(100))
    lines = [
      "    up to byte      states growth           bits/byte cost",
      "            64      65,290 ################     1.375 ##.............. filled",
      "           192      65,290 ################     0.875 #...............",
      "           256      65,290 ################     7.875 ###############.",
      "         reset after a window of 7.875 bits/byte",
      "           320      65,290 ################     0.875 #............... filled",
      "           356      65,290 ################     1.556 ###.............",
      "356 bytes in, 172 bytes out (3.865 bits/byte), 20 clones, 1 reset",
    ]
    expect run_command("report a --states 65290 --route 1 --others 1 --window 64 --every 128")
      == CommandResult { stdout: lines.join("\n") + "\n" }
  })
}

test "a report of an empty pipe has just its heading and its totals" with scenarios {
  with_tool(() => {
    lines = [
      "    up to byte      states growth           bits/byte cost",
      "0 bytes in, 25 bytes out, 0 clones, 0 resets",
    ]
    expect run_command("report -") == CommandResult { stdout: lines.join("\n") + "\n" }
  })
}

test "a report has rows by the file's size, by --every, or for each window of a pipe"
    with scenarios {
  with_tool(() => {
    options = "--states 70000 --window 2"
    expect run_command("report in {options}").stdout.lines().size == 2 + 26
    expect run_command("report in {options} --every 102").stdout.lines().size == 2 + 2
    expect run_command("report - {options}", input: verse).stdout.lines().size == 2 + 102
    expect run_command("report in --every 0").exit_code == 2
    expect run_command("report x") == refusal(2, "\"x\": no such file or folder")
  })
}
