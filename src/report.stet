// Traces the machine's growth, and the cost of coding, through an input.
import io
import ./format { Block, Settings, Version }
import ./machine { Capacity, starting_states }
import ./segments { Length }

const bar_width = 16
const usual_rows = 32

// A run of whole windows.
type Row { size: Int = 0, payload_size: Int = 0, is_filled: Bool = false }

type Trace {
  capacity: Capacity,
  row_size: Int,
  row: Row = Row {},
  states: Capacity = starting_states,
  input_size: Int = 0,
  output_size: Int,
  clones: Int = 0,
  resets: Int = 0,
  segments: Int?,  // how many have begun, if the file has any
  last_payload_size: Size = 0,
}

// Returns how many bytes a row should cover for the table to fit on a screen.
pub fn usual_row_size(input_size: Size) -> Int { input_size.ceil_div(usual_rows) }

// Prints a table of the blocks that `each_block` passes on. A row ends with the window that
// brings it to `row_size` bytes, or sooner where the machine fills or is reset, or a segment ends.
pub fn trace<E>(
  settings: Settings,
  segment: Length?,
  row_size: Int,
  each_block: fn(fn(Block, Capacity) fails io.Error) fails E | io.Error,
  print: fn(Str) fails io.Error,
) {
  print(columns("up to byte", "states", "growth", "bits/byte", "cost", ""))
  var trace = Trace {
    capacity: settings.capacity,
    row_size,
    output_size: Version.current(segment).header_size(),
    segments: segment.map(_ => 1),
  }

  each_block((block, states) => {
    index = trace.input_size / settings.window
    if segment is some(length) and segments.is_cut(length, index, block.size) {
      if trace.end_row() is some(line) { print(line) }
      number = index / length + 1
      trace.start_segment(number)
      print("{"segment".pad_start(14)} {number.with_commas()}")
    }

    if block.is_reset {
      if trace.end_row() is some(line) { print(line) }
      rate = bits_per_byte(trace.last_payload_size, settings.window)
      print("{"reset".pad_start(14)} after a window of {rate} bits/byte")
    }

    trace.add(block, states)
    if trace.is_row_over() and trace.end_row() is some(line) { print(line) }
  })

  if trace.end_row() is some(line) { print(line) }
  print(trace.summary())
}

fn Trace.start_segment(edit self, number: Int) {
  @segments = number
  @states = starting_states
  @output_size += Version.segmented.header_size()
}

fn Trace.add(edit self, block: Block, states: Capacity) {
  claim @output_size == old @output_size + block.bytes().size
  claim @input_size == old @input_size + block.size

  states_before = if block.is_reset { starting_states } else { @states }
  @clones += states - states_before
  @resets += Int(block.is_reset)
  @states = states
  @input_size += block.size
  @output_size += format.block_header_size + block.payload.size
  @last_payload_size = block.payload.size
  @row = Row {
    size: @row.size + block.size,
    payload_size: @row.payload_size + block.payload.size,
    is_filled: states_before < states and states == @capacity,
  }
}

fn Trace.is_row_over(self) -> Bool { @row.is_filled or @row.size >= @row_size }

// Starts a new row, and returns the line for the last one unless it was empty.
fn Trace.end_row(edit self) -> Text? {
  row = replace(edit @row, Row {})
  if row.size == 0 { return none }
  columns(
    @input_size.with_commas(),
    @states.with_commas(),
    bar(@states, @capacity),
    bits_per_byte(row.payload_size, row.size),
    bar(row.payload_size, row.size),
    if row.is_filled { "filled" } else { "" },
  )
}

fn Trace.summary(self) -> Text {
  rate = if @input_size > 0 {
    " ({bits_per_byte(@output_size, @input_size)} bits/byte)"
  } else {
    ""
  }

  sizes = "{counted(@input_size, "byte")} in, {counted(@output_size, "byte")} out{rate}"
  ending = if @segments is some(count) { ", {counted(count, "segment")}" } else { "" }
  "{sizes}, {counted(@clones, "clone")}, {counted(@resets, "reset")}{ending}"
}

fn columns(end: Str, states: Str, growth: Str, rate: Str, cost: Str, note: Str) -> Text {
  left = "{end.pad_start(14)} {states.pad_start(11)} {growth.pad_end(bar_width)}"
  "{left} {rate.pad_start(9)} {cost.pad_end(bar_width)} {note}".trim_end()
}

// This rounds down, so a bar is only full if the part is the whole.
fn bar(part: Int, whole: Int) -> Text {
  require 0 <= part <= whole, whole > 0

  "#".repeat(part * bar_width / whole).pad_end(bar_width, '.')
}

fn bits_per_byte(coded_size: Int, size: Int) -> Text {
  (8.0 * F64(coded_size) / F64(size)).to_fixed(3)
}

fn counted(count: Int, noun: Str) -> Text {
  "{count.with_commas()} {noun}{if count == 1 { "" } else { "s" }}"
}
