import file_details
import server/scenarios {
  CommandResult, check_concurrent, main_host, read_file, run_command, write_file,
}
import ../main { all_names, bytes_of, counting, refusal, run_interrupted, with_segments, with_tool }
import ./old_files { old_file }

test "a file with no segments is salvaged as far as its damage" with scenarios {
  input = each("old.dmc", "-")
  with_tool(() => {
    for (file, stdout, expected) in [
      (old_file, "harefroggoatowl", CommandResult {}),
      (old_file.replace("goat", "XXXX"), "harefrog", refusal(3, "lost everything from 8")),
      (concat([old_file, "junk"]), "harefroggoatowl", refusal(3, "damaged, but nothing was lost")),
      (old_file.replace("hare", "XXXX"), "", refusal(1, "nothing could be salvaged")),
    ] {
      write_file("old.dmc", file)
      expect run_command("salvage {input} -", input: file) == CommandResult { ..expected, stdout }
    }
  })
}

test "what a killed run left is salvaged elsewhere, and never removed by a run that reads it"
    with scenarios {
  (leftover, start) = (".backup.8f75c61dfd19093f.saving~", old_file[..47])
  with_tool(() => {
    write_file(leftover, start)
    if each(false, true) { write_file("backup", "older") }
    had = all_names()
    outcome = run_command("{each("decompress", "salvage", "compress")} {leftover} backup")
    expect all_names() == had and bytes_of(leftover) == start
    expect outcome.exit_code == 2 and outcome.stdout == ""
    expect outcome.stderr.contains("another name")
    expect run_command("salvage {leftover} -")
      == CommandResult { ..refusal(3, "lost everything from 8"), stdout: "harefrog" }
  })
}

test "a salvage lists its losses in order, and fills them with zeros" with scenarios {
  with_segments(() => {
    expect run_command("salvage a.dmc -") == CommandResult { stdout: counting }
    write_file(
      "holes",
      concat(["ruin", bytes_of("a.dmc")[4..]]).replace("e fo", "XXXX").replace("ur f", "XXXX"),
    )
    losses = "dmc: lost 8 bytes at 0\ndmc: lost 12 bytes at 12\n"
    restored = "{"\0".repeat(8)}thre{"\0".repeat(12)}six seven\n"
    expect run_command("salvage holes b") == CommandResult { exit_code: 3, stderr: losses }
    expect read_file("b") == restored

    expect run_command(
      "salvage - -",
      input: bytes_of("holes").replace("seve", "XXXX").replace("n\n", "XX"),
    )
      == CommandResult {
        exit_code: 3,
        stdout: restored[..28],
        stderr: "{losses}dmc: lost everything from 28\n",
      }
  })
}

test "a salvage that restores no byte saves nothing, unless the original was empty" with scenarios {
  with_tool(() => {
    expect run_command("compress - empty.dmc --segment 9") == CommandResult {}
    write_file("junk.dmc", concat([bytes_of("empty.dmc"), "junk"]))
    had = all_names()
    expect run_command("salvage {each("in", "junk.dmc", "-")} out")
      == refusal(1, "nothing could be salvaged")
    expect run_command("salvage x out") == refusal(2, "\"x\": no such file or folder")
    expect all_names() == had
    expect run_command("salvage empty.dmc out") == CommandResult {} and read_file("out") == ""
  })
}

test "a salvage doesn't replace a file, by its name or by a link" with scenarios {
  output = each("a", "a.dmc", "link")
  with_segments(() => {
    main_host().run_function(() => file_details.make_symlink("a", "link"))
    had = (bytes_of("a"), bytes_of("a.dmc"))
    outcome = run_command("salvage a.dmc {output}")
    expect outcome.exit_code == 2 and outcome.stdout == "" and outcome.stderr.contains("exists")
    expect (bytes_of("a"), bytes_of("a.dmc")) == had
  })
}

test "a salvage doesn't replace a file that appears at any moment of the run" with scenarios {
  with_segments(() => {
    (outcome, _) = run_interrupted("salvage a.dmc new", () => write_file("new", "precious"))
    if outcome == CommandResult {} { return }
    expect outcome.exit_code == 2 and outcome.stderr.contains("exists")
    expect read_file("new") == "precious"
  })
}

test "of two salvages with one output, just one is saved" with scenarios {
  with_segments(() => {
    write_file("old.dmc", old_file)
    check_concurrent("salvage a.dmc new", "salvage old.dmc new", busy: ["busy"])
  })
}
