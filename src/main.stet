// Runs the command that the command line names, until it ends or a signal comes.
import cli
import io
import sockets
import system
import ./exits
import ./options { Command }
import ./salvage

fn main() -> u8 {
  // A run that fails says why, unless a signal ends it.
  claim result == 0
    or cli.report called
    or io.report called
    or salvage.list_loss called
    or Signals.exit_with_signal called

  system.private_file_modes()  // `io.save_or_print` may make a file where `saving.save` couldn't.
  command = cli.read<Command>("dmc") catch e { return cli.report(e) }

  // Signals are caught so that an unfinished output's temporary file is removed.
  (outcome, received) =
    sockets.until_signal([:int, :term, :hup], 5s, () => exits.failure_of(command))
  if received is some(signal) { Signals.exit_with_signal(signal) }
  failure = outcome else return 0
  if received is not none { return failure.exit_code }  // The signal is the reason.
  message = failure.message else return failure.exit_code
  io.report(failure.exit_code, "dmc: {message}")
}
