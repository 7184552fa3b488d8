// The command line. The comments on its types are the text of --help.
import cli
import ./compressing { Job, Product }
import ./format { Settings, Window }
import ./machine { Capacity, Threshold, Thresholds }
import ./output { Output }
import ./ranges { Range }

// Compresses any kind of file with a state machine that grows by cloning its busy states.
// An INPUT or OUTPUT of - is standard input or output.
pub type Command =
  | compress(input: cli.FileOrDash, output: cli.FileOrDash, Tuning)  // compress a file
  | decompress(input: cli.FileOrDash, output: cli.FileOrDash, Range)  // restore the original
  | salvage(input: cli.FileOrDash, output: cli.FileOrDash)  // restore what's left of a damaged file
  // show how compressing a file goes, and save nothing
  | report(input: cli.FileOrDash, Tuning, Rows)

pub Command is cli.Cli

pub data Tuning {
  states: Capacity = 4_194_304,  // room in the machine, at 12 bytes a state
  route: Threshold = 2,          // clone only after a route has been used N times
  others: Threshold = 4,         // and its target has had N visits by other routes
  window: Window = 32_768,       // measure recent compression over N bytes
  segment: ByteCount?,           // start afresh every N bytes, rounded up to whole windows
}

Tuning is cli.Cli

pub data Rows {
  every: ByteCount?,  // print a row for every N bytes, rounded up to whole windows
}

pub type ByteCount = Int where it >= 1

Rows is cli.Cli

pub fn Tuning.job(self, product: Product, output: Output) -> Job {
  thresholds = Thresholds { route: @route, others: @others }
  Job {
    settings: Settings { capacity: @states, thresholds, window: @window },
    segment: @segment.map(size => size.ceil_div(@window)),
    product,
    output,
  }
}
