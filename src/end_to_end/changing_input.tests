import server/scenarios { CommandResult, read_file, run_command, write_file }
import ../helpers { decompressed }
import ../main { bytes_of, refusal, run_interrupted, with_tool }

const changed_size = "the input changed size while it was read"

// Returns an input's bytes before and after a change of size. They all differ, so a run that read
// any of the later ones can't pass for one that had finished.
fn each_resizing() -> (Text, Text) {
  (before, after) = each((5, 6), (0, 5), (5, 0), (64, 65), (65, 64), (5000, 9000), (9000, 5000))
  ("a".repeat(before), "b".repeat(after))
}

test "whenever the input changes size, it's compressed whole or refused" with scenarios {
  (before, after) = each_resizing()
  (output, option) = each(("new", ""), ("kept", ""), ("new", " --segment 64"))
  with_tool(() => {
    write_file("in", before)
    had = read_file(output)
    (outcome, _) = run_interrupted(
      "compress in {output} --states 65280 --window 64{option}",
      () => write_file("in", after),
    )
    if outcome == CommandResult {} {
      restored = decompressed(bytes_of(output))
      expect restored == before.bytes or restored == after.bytes
    } else {
      expect outcome == refusal(2, changed_size)
      expect read_file(output) == had
    }
  })
}

test "whenever the input changes size, a report is of all of it or has no totals" with scenarios {
  (before, after) = each_resizing()
  with_tool(() => {
    write_file("in", before)
    (outcome, _) =
      run_interrupted("report in --states 65280 --window 64", () => write_file("in", after))
    if outcome.exit_code == 0 {
      expect [before, after].any(
        text => outcome.stdout.contains("\n{text.size.with_commas()} bytes in")
      )
    } else {
      expect CommandResult { ..outcome, stdout: "" } == refusal(2, changed_size)
      expect not outcome.stdout.contains("bytes out")
    }
  })
}
