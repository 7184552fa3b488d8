// Saves an output file, all or nothing.
import file_details
import io
import system { Disk, OpenFile, Overwrite }
import unix { FileControl, FileInfo }
import ./drafts { Draft }
import ./permissions

// Saves what `fill` writes. Returns false, with nothing done, if `path` can't have a draft.
// `io.save_or_print` then either writes there in order, as to a pipe, or says what's wrong.
//
// The draft is private until it's complete. It then gets the permissions of the file that it
// replaces, or if there's none by then, those of `like`. With `overwrite: :nothing`, it fails if
// the name is taken, however late that is, and otherwise if this user may not write the file there.
pub fn save<E>(
  path: Path,
  like: read io.File?,
  overwrite: Overwrite,
  fill: fn(edit Draft) fails E | io.Error,
) -> Bool fails E | io.Error {
  claim before publish(_) { io.File.sync returned _ }
  claim before permissions.set_for_new_file(_, _) { Disk.publish returned :done }
  claim before permissions.set_for_replacement(_, _) { io.File.sync returned _ }

  // No draft is open to others from the start.
  claim before Disk.draft(_, _, inherits, mode) {
    inherits is :any_file | :nothing and mode == permissions.private
  }

  // These are the steps of `io.save`, which doesn't give out its handle. By name, the permissions
  // might go to another file, and `with_uncommitted_file_in` needs a folder that can be listed.
  place = find_place(path) else return false
  may_replace = overwrite is not :nothing
  if may_replace and place.has_file() { place.check_is_writable() }
  kind: Overwrite = if may_replace { :any_file } else { :nothing }
  file = match Disk.draft(place.folder, place.name.bytes, kind, permissions.private) {
    :ok(handle) => io.File.of(handle, place.path.display())
    :failed(reason) => fail io.error(place.path, reason)
  }

  var is_new = true
  {
    var draft = Draft.new(file.handle.id(), place.path)
    fill(edit draft)
    draft.flush()
    file.sync()
    if may_replace and place.has_file() {
      place.check_is_writable()
      permissions.set_for_replacement(file.handle, place.at())
      is_new = false
    }

    publish(file)
  } catch error {
    _ = Disk.unlink(file.handle)
    fail error
  }

  if is_new { permissions.set_for_new_file(file.handle, like) }
  io.sync_parent(place.path)
  true
}

fn publish(file: io.File) {
  match Disk.publish(file.handle, even_if_canceled: false, stays_open: true) {
    :done => {}
    :failed(reason) => fail file.error(reason)
    :canceled => fail file.error(:canceled)
    :timed_out => fail file.error(:busy)
    :malformed => fail file.error(:other)
  }
}

// Fails if a save to this path would replace a file. /dev/stdout is a stream, wherever it leads.
pub fn check_is_not_a_file(path: Path) {
  if io.stat_no_follow(follow_link(path))?.kind is some(:file) { fail io.error(path, :exists) }
}

// A link that can't be followed here isn't followed by a save either, as /proc/self/fd/1 isn't.
fn follow_link(path: Path) -> Path {
  file_details.resolve_link(path) catch io.Error { reason: :denied, .. } { path }
}

// Where a file is to be saved, after any link has been followed.
type Place { path: Path, folder: OpenFile, name: system.FileName }

fn Place.at(self) -> system.At { :below(@folder.id(), @name.bytes) }

// Whether a regular file has the name now.
fn Place.has_file(self) -> Bool {
  match FileInfo.stat(@at(), false) {
    :ok(found) => found.kind is :file
    :failed(:missing) => false
    :failed(reason) => fail io.error(@path, reason)
  }
}

fn Place.check_is_writable(self) {
  match FileControl.check_write_access_in(@folder, @name.bytes, true) {
    :done | :failed(:missing) => {}
    :failed(reason) => fail io.error(@path, reason)
    :unsupported => if Disk.open(@at(), :write, :private) is :failed(:denied) {
      fail io.error(@path, :denied)
    }
  }
}

// Follows any link, and returns none unless that leads to a regular file, or a name that's free.
pub fn resolve(given: Path) -> (Path, system.FileName)? {
  path = follow_link(given)
  if path.display().ends_with("/") { return none }
  if io.stat_no_follow(path) is some(stat) and stat.kind is not :file { return none }
  (path, try path.name())
}

// A mistyped device's name isn't a place for a file.
fn find_place(given: Path) -> Place? {
  (path, name) = try resolve(given)
  folder = match Disk.open_to_change(:path(path)) {
    :ok(opened) => opened
    :failed(reason) => fail io.error(given, reason)
  }

  if FileInfo.real_path_of(folder) is :ok(real) and is_for_devices("{real}/") { return none }
  Place { path, folder, name }
}

fn is_for_devices(path: Str) -> Bool {
  path.starts_with("/sys/") or (path.starts_with("/dev/") and not path.starts_with("/dev/shm/"))
}
