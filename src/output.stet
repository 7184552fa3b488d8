// Writes a command's output, by a save if it's a file, and otherwise as a stream.
import io
import ./drafts { Draft }
import ./input { Input }
import ./saving { IfExists }

pub data Output {
  path: Path?,  // none for standard output
  if_exists: IfExists,
}

pub const standard_output = Output { path: none, if_exists: :replace }

// Saves what `fill` writes to a draft, in any order. Returns false, with nothing done, if the
// output can only be written in order, as a pipe can.
pub fn Output.save<E>(self, input: Input, fill: fn(edit Draft) fails E | io.Error) -> Bool {
  path = @path else return false
  saving.save(path, input.named_regular_file(), @if_exists, fill)
}

// Writes what `fill` gives, in order.
pub fn Output.write<E>(self, input: Input, fill: fn(fn([u8]) fails io.Error) fails E | io.Error) {
  is_saved = @save(input, (edit draft) => fill(bytes => draft.add(bytes)))
  if not is_saved { io.save_or_print(@path, fill) }
}
