// Opens a command's input, unless its output would harm that or a file that it mustn't replace.
import io
import ./input { Input, file_behind }
import ./leftovers
import ./output { Output }
import ./saving

pub type OutputIsInput {}

pub type InputIsLeftover {}

// Every command begins with this. If several checks would fail, their order decides the message.
pub fn open_input(input: Path?, output: Output) -> (Input, io.Reader) {
  if output.path is some(path) {
    check_is_not_leftover(input, path)
    if output.if_exists is :refuse { saving.check_is_not_a_file(path) }
  }

  if is_same_file(input, output.path) { fail OutputIsInput {} }
  Input.open(input)
}

// Saving an output clears away what a killed run left of it, which may be the only copy of its
// data.
fn check_is_not_leftover(input: Path?, output: Path) {
  file = file_behind(input, "/dev/stdin") else return
  if leftovers.may_clear_away(output, file) { fail InputIsLeftover {} }
}

fn is_same_file(input: Path?, output: Path?) -> Bool {
  from = file_behind(input, "/dev/stdin") else return false
  to = file_behind(output, "/dev/stdout") else return false
  from.is_same_file(to)
}
