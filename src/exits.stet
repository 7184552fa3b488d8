// The exit code and the message for each way that a command can fail.
import io
import ./canceling { Canceled }
import ./commands
import ./format { Damaged }
import ./input { ChangedSize }
import ./options { Command }
import ./protection { InputIsLeftover, OutputIsInput }
import ./ranges { BeyondTheEnd }
import ./salvage { NothingSalvaged }

pub data Failure { exit_code: u8, message: LogLine? }

// Runs a command, and returns none if all went well.
pub fn failure_of(command: Command) -> Failure? {
  outcome = commands.run(command) catch e {
    return match e {
      Damaged(damage) => bad_file(damage.message)
      NothingSalvaged(_) => bad_file("nothing could be salvaged")
      BeyondTheEnd(end) =>
        trouble("--from is beyond the end of the original, whose size is {end.size}")
      OutputIsInput(_) => trouble("the output is the same file as the input")
      InputIsLeftover(_) =>
        trouble("saving this output would remove the input, so give the output another name")
      ChangedSize(_) => trouble("the input changed size while it was read")
      Canceled(_) => trouble("the work was canceled")
      io.Error(error) => trouble("{error}")
    }
  }

  match outcome {
    :intact => none
    :nothing_lost => salvaged("damaged, but nothing was lost")
    :holes => salvaged(none)  // They've been listed.
    :lost_from(end) => salvaged("lost everything from {end}")
  }
}

fn bad_file(message: LogLine) -> Failure { Failure { exit_code: 1, message } }

fn trouble(message: LogLine) -> Failure { Failure { exit_code: 2, message } }

fn salvaged(message: LogLine?) -> Failure { Failure { exit_code: 3, message } }
