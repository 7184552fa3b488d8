// Saves an output file, all or nothing.
import file_details
import io
import system { Disk, OpenFile, Overwrite }
import unix { FileControl, FileInfo }
import ./drafts { Draft }
import ./permissions

// What a save does about a file that has the name, however late that gets there.
pub type IfExists =
  | replace  // unless this user may not write that file
  | refuse

// Saves what `fill` writes. Returns false, with nothing done, if `path` can't have a draft.
// `io.save_or_print` then either writes there in order, as to a pipe, or says what's wrong.
//
// The draft is private until it's complete. It then gets the permissions of the file that it
// replaces, or if there's none by then, those of `like`.
pub fn save<E>(
  path: Path,
  like: read io.File?,
  if_exists: IfExists,
  fill: fn(edit Draft) fails E | io.Error,
) -> Bool fails E | io.Error {
  claim before publish(_) { io.File.sync returned _ }
  claim before permissions.set_for_new_file(_, _) { Disk.publish returned :done }
  claim before permissions.set_for_replacement(_, _) { io.File.sync returned _ }

  // No draft is open to others from the start.
  claim before Disk.draft(_, _, inherits, mode) {
    inherits is :any_file | :nothing and mode == permissions.private
  }

  // It's the disk that refuses a name that's taken, so that no file can slip in before the rename.
  claim before Disk.draft(_, _, overwrite, _) { if_exists is :replace or overwrite is :nothing }

  // These are the steps of `io.save`, which doesn't give out its handle. By name, the permissions
  // might go to another file, and `with_uncommitted_file_in` needs a folder that can be listed.
  target = find_target(path) else return false
  if if_exists is :replace and target.has_file() { target.check_is_writable() }
  file = target.create_hidden_file(if_exists)
  var is_new = true
  {
    var draft = Draft.new(file.handle.id(), target.path)
    fill(edit draft)
    draft.flush()
    file.sync()
    if if_exists is :replace and target.has_file() {
      target.check_is_writable()
      permissions.set_for_replacement(file.handle, target.at())
      is_new = false
    }

    publish(file)
  } catch error {
    _ = Disk.unlink(file.handle)
    fail error
  }

  if is_new { permissions.set_for_new_file(file.handle, like) }
  io.sync_parent(target.path)
  true
}

fn publish(file: io.File) {
  match Disk.publish(file.handle, even_if_canceled: false, stays_open: true) {
    :done => {}
    :failed(reason) => fail file.error(reason)
    :canceled => fail file.error(:canceled)
    :timed_out => fail file.error(:busy)
    :malformed => fail file.error(:other)
  }
}

// Fails if a save to this path would replace a file. /dev/stdout is a stream, wherever it leads.
pub fn check_is_not_a_file(path: Path) {
  if io.stat_no_follow(follow_link(path))?.kind is some(:file) { fail io.error(path, :exists) }
}

// A link that can't be followed here isn't followed by a save either, as /proc/self/fd/1 isn't.
fn follow_link(path: Path) -> Path {
  file_details.resolve_link(path) catch io.Error { reason: :denied, .. } { path }
}

// Where a file is to be saved, after any link has been followed.
type Target { path: Path, folder: OpenFile, name: system.FileName }

fn Target.at(self) -> system.At { :below(@folder.id(), @name.bytes) }

// Whether a regular file has the name now.
fn Target.has_file(self) -> Bool {
  match FileInfo.stat(@at(), false) {
    :ok(found) => found.kind is :file
    :failed(:missing) => false
    :failed(reason) => fail io.error(@path, reason)
  }
}

// `:writable` would copy the old file's permissions now, and not at the end.
fn Target.create_hidden_file(self, if_exists: IfExists) -> io.File {
  overwrite: Overwrite = if if_exists is :replace { :any_file } else { :nothing }
  match Disk.draft(@folder, @name.bytes, overwrite, permissions.private) {
    :ok(handle) => io.File.of(handle, @path.display())
    :failed(reason) => fail io.error(@path, reason)
  }
}

fn Target.check_is_writable(self) {
  match FileControl.check_write_access_in(@folder, @name.bytes, true) {
    :done | :failed(:missing) => {}
    :failed(reason) => fail io.error(@path, reason)
    :unsupported => if Disk.open(@at(), :write, :private) is :failed(:denied) {
      fail io.error(@path, :denied)
    }
  }
}

// Follows any link, and returns none unless that leads to a regular file, or a name that's free.
pub fn resolve(given: Path) -> (Path, system.FileName)? {
  path = follow_link(given)
  if path.display().ends_with("/") { return none }
  if io.stat_no_follow(path) is some(stat) and stat.kind is not :file { return none }
  (path, try path.name())
}

// A mistyped device's name isn't a place for a file.
fn find_target(given: Path) -> Target? {
  (path, name) = try resolve(given)
  folder = match Disk.open_to_change(:path(path)) {
    :ok(opened) => opened
    :failed(reason) => fail io.error(given, reason)
  }

  if FileInfo.real_path_of(folder) is :ok(real) and is_for_devices("{real}/") { return none }
  Target { path, folder, name }
}

fn is_for_devices(path: Str) -> Bool {
  path.starts_with("/sys/") or (path.starts_with("/dev/") and not path.starts_with("/dev/shm/"))
}
