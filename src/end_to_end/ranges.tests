import server/scenarios { CommandResult, read_file, run_command }
import ../main { all_names, bytes_of, refusal, with_segments, with_tool }

const pangram = "the quick brown fox jumps over the lazy dog\n"

// Runs the scene with `pangram` in "a.dmc", and with each way to begin a command that restores it.
fn with_pangram(scene: fn(Str)) {
  (options, input) = (each("", " --window 4", " --window 4 --segment 8"), each("a.dmc", "-"))
  with_tool(() => {
    expect run_command("compress - a.dmc --states 65280{options}", input: pangram)
      == CommandResult {}
    scene("decompress {input}")
  })
}

test "a range comes back, with or without segments, through files or streams" with scenarios {
  most = Int.max_value()
  with_pangram(command => {
    for (options, stdout) in [
      ("--from 10 --length 9", "brown fox"),
      ("--from 35", "lazy dog\n"),
      ("--length 9", "the quick"),
      ("--from 40 --length 100", "dog\n"),
      ("--from 40 --length {most}", "dog\n"),
      ("--from 0", pangram),
      ("--from 44", ""),
      ("--from 10 --length 0", ""),
    ] {
      input = bytes_of("a.dmc")
      expect run_command("{command} - {options}", input) == CommandResult { stdout }
      expect run_command("{command} kept {options}", input) == CommandResult {}
      expect read_file("kept") == stdout
    }
  })
}

test "a range that begins beyond the end is refused, whatever its length" with scenarios {
  with_pangram(command => {
    had = all_names()
    for options in ["--from 45", "--from 45 --length 0", "--from {Int.max_value()} --length 9"] {
      for output in ["-", "new", "kept"] {
        expect run_command("{command} {output} {options}", input: bytes_of("a.dmc"))
          == refusal(2, "--from is beyond the end of the original, whose size is 44")
      }
    }

    expect all_names() == had and read_file("kept") == "precious"
  })
}

test "a range can't be negative, and only decompress takes one" with scenarios {
  option = each("--from", "--length")
  with_segments(() => {
    for command in [
      "decompress a.dmc new {option} -1",
      "compress a new {option} 1",
      "salvage a.dmc new {option} 1",
      "report a {option} 1",
    ] {
      outcome = run_command(command)
      expect outcome.exit_code == 2 and outcome.stdout == "" and outcome.stderr.contains(option)
      expect read_file("new") is none
    }
  })
}
