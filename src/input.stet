// Reads the input, in order or at random, and watches that its size doesn't change.
import io
import system { Stat }
import tasks

pub type ChangedSize {}

// Returns the next bytes, and fewer than `size` only if the input ends first.
pub fn read_up_to(edit reader: io.Reader, size: Size) -> List<u8> {
  _ = tasks.yield_now()  // This lets a signal cancel the work, which makes the next read fail.
  _ = reader.fill(size)
  bytes = copy reader.buffered().first_items(size)
  reader.skip(bytes.size)
  bytes
}

// What's being read. It's opened only once, since its name may come to mean another file.
pub type Input {
  file: io.File?,  // none for a standard input that can only be read in order
  is_named: Bool,
  size: Size?,  // at the start, if it's a regular file
}

pub fn Input.open(path: Path?) -> (Input, io.Reader) {
  file = if path is some(name) { io.open(name) } else { io.open_stdin() }
  reader = if file is some(opened) { opened.reader() } else { io.stdin() }
  size = if file is none { size_of_stdin() } else { reader.size() }
  (Input { file, is_named: path is not none, size }, reader)
}

// A new output gets the permissions of this, and several cores may read it.
pub fn Input.named_regular_file(self) -> read io.File? {
  if @is_named and @size is not none { try @file } else { none }
}

// Standard input may be a regular file, and yet have to be read in order, as after `<> file`.
fn size_of_stdin() -> Size? {
  stat = try file_behind(none, "/dev/stdin")
  if stat.kind is :file { stat.size } else { none }
}

pub fn Input.check_size(self) {
  at_start = @size else return
  now = if @file is some(file) { file.size() } else { size_of_stdin() }
  if now != at_start { fail ChangedSize {} }
}

// A read fails with :busy if the file has shrunk, but it may have other reasons to.
pub fn Input.explain_shrinking(self, read: fn() -> List<u8> fails io.Error) -> List<u8> {
  read() catch error {
    if error.reason is :busy { @check_size() }
    fail error
  }
}

// Like `read_up_to`, but the input only ends if its size is as it was.
pub fn Input.read_window(self, edit reader: io.Reader, size: Size) -> List<u8> {
  claim if succeeds and result.size < size {
    after read_up_to returned _ { Input.check_size returned _ }
  }

  bytes = @explain_shrinking(() => read_up_to(edit reader, size))
  if bytes.size < size { @check_size() }
  bytes
}

// Describes the file that's named, or else the one that a standard stream is redirected to. A
// terminal or a socket doesn't count as that, since one often serves for both streams.
pub fn file_behind(name: Path?, stream: Path) -> Stat? {
  if name is some(path) { return io.stat(path) }
  stat = io.stat(stream) catch _ { return none }  // The stream still works.
  if stat?.kind is some(:char_device | :socket) { none } else { stat }
}

// A file that several cores can read, at any position. Like a Reader, it ignores later growth.
pub type RandomInput { file: read io.File, pub readonly size: Size }

// Returns none if the input is only to be read in order.
pub fn Input.at_random(self) -> RandomInput? {
  size = try @size
  if size > 0 { RandomInput { file: try @named_regular_file(), size } } else { none }
}

pub fn RandomInput.read(self, at: Size, size: Size) -> List<u8> {
  _ = tasks.yield_now()  // This lets a signal cancel the work.
  if tasks.is_canceled() { fail @file.error(:canceled) }
  if at >= @size { return [] }
  @file.read_exact(at, min(size, @size - at)) else fail @file.error(:busy)
}
