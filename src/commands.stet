// What each of the four commands does.
import io
import ./canceling
import ./drafts { Draft, SharedDraft }
import ./input { read_up_to }
import ./options { Command, Rows, Tuning }
import ./output { Output, standard_output }
import ./parts
import ./protection { open_input }
import ./ranges { Range }
import ./report
import ./salvage { Outcome }
import ./saving
import ./stretches

// Returns how a salvage went. To the other commands, damage is a failure.
pub fn run(command: Command) -> Outcome {
  // An output file only ever changes by a save that's all or nothing.
  claim never uses files except [files.read, io.save_or_print, saving.save, Draft.write_at]

  // And it's never the input.
  claim before io.save_or_print(to, _) { protection.is_same_file(output: to) returned false }
  claim before saving.save(to, _, _, _) { protection.is_same_file(output: to) returned false }

  // Nor does saving it clear the input away.
  claim before io.save_or_print(to, _) {
    if to is some(path) { protection.check_is_not_leftover(output: path) returned _ }
  }

  claim before saving.save(to, _, _, _) { protection.check_is_not_leftover(output: to) returned _ }

  // Nothing is printed by a call that would hide a failure to write it.
  claim never uses Console except [io.save_or_print]

  match command {
    :compress(input, output, tuning) => run_compress(input.path(), output.path(), tuning)
    :decompress(input, output, range) => run_decompress(input.path(), output.path(), range)
    :salvage(input, output) => return run_salvage(input.path(), output.path())
    :report(input, tuning, rows) => run_report(input.path(), tuning, rows)
  }

  :intact
}

fn run_compress(from: Path?, to: Path?, tuning: Tuning) {
  output = Output { path: to, if_exists: :replace }
  var (input, reader) = open_input(from, output)
  tuning.job(:file, output).run(input, edit reader)
}

fn run_report(from: Path?, tuning: Tuning, rows: Rows) {
  var (input, reader) = open_input(from, standard_output)

  // A pipe's size isn't known, so it gets a row for each window.
  row_size =
    rows.every else reader.size().map(size => report.usual_row_size(size)) else tuning.window
  tuning.job(:report(row_size), standard_output).run(input, edit reader)
}

fn run_decompress(from: Path?, to: Path?, range: Range) {
  output = Output { path: to, if_exists: :replace }
  var (input, reader) = open_input(from, output)
  if input.at_random() is some(file) {
    is_saved = output.save(input, (edit draft) => {
      with SharedDraft = copy draft {
        parts.decompress(
          parts.Sizes {},
          range,
          (at, size) => file.read(at, size),
          SharedDraft.write_at,
        )
        draft = SharedDraft.give_back()
      }
    })

    if is_saved { return }
  }

  output.write(input, write => {
    if range != ranges.whole and input.at_random() is some(file) {
      stretches.decompress(range, (at, size) => file.read(at, size), write)
    } else {
      ranges.decompress(range, size => read_up_to(edit reader, size), write)
    }
  })
}

fn run_salvage(from: Path?, to: Path?) -> Outcome {
  // A copy with holes never replaces a file.
  claim before saving.save(_, _, if_exists, _) { if_exists is :refuse }
  claim before io.save_or_print(written, _) {
    if written is some(path) { saving.check_is_not_a_file(path) returned _ }
  }

  claim if succeeds and result is :holes { salvage.list_loss called }

  output = Output { path: to, if_exists: :refuse }
  var (input, reader) = open_input(from, output)
  var outcome = Outcome.intact
  output.write(input, write => {
    outcome = salvage.restore(
      size => read_up_to(edit reader, size),
      bytes => {
        canceling.check()  // Nothing is read while a long hole is filled.
        write(bytes)
      },
    )
  })

  outcome
}
