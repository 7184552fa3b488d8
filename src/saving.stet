// Saves an output file, all or nothing.
import file_changes { SaveOptions }
import file_details
import io
import system { FileId }
import unix { FileInfo }

const buffer_size = 1 << 16

// A file that's being written under a temporary name. Writes that follow each other are gathered,
// since a window may be a single byte.
pub type Draft { file: FileId, path: Path, buffer: List<u8> = [], buffer_start: Size = 0 }

// Several cores can share a draft through this, which gives it back at the end.
pub locked port Output = Draft { write_at, give_back }

pub fn Draft.give_back(self) -> Draft { self }

pub fn Draft.write_at(edit self, at: Size, bytes: [u8]) fails io.Error {
  if at != @buffer_start + @buffer.size or @buffer.size >= buffer_size {
    @flush()
    @buffer_start = at
  }

  @buffer.extend(bytes)
}

fn Draft.flush(edit self) fails io.Error {
  @file.write_at(@buffer_start, @buffer) catch reason { fail io.error(@path, reason) }
  @buffer_start += @buffer.size
  @buffer.clear()
}

// Saves what `fill` writes. Returns false, with nothing done, if `path` can't have a draft.
// `io.save_or_print` then either writes there in order, as to a pipe, or says what's wrong.
pub fn save<E>(path: Path, fill: fn(edit Draft) fails E | io.Error) -> Bool fails E | io.Error {
  var has_begun = false
  file_details.with_parent(file_details.resolve_link(path), (folder, name) => {
    if not is_ordinary(folder, name) { return }
    file_changes.with_uncommitted_file_in(folder, name, SaveOptions { mode: 0o666 }, pending => {
      has_begun = true
      var draft = Draft { file: pending.file, path }
      fill(edit draft)
      draft.flush()
      pending.commit()
    })
  }) catch io.Error(error) {
    if has_begun { fail error }
  }

  has_begun
}

// Whether a name is that of a regular file, or free for one. A mistyped device's isn't.
fn is_ordinary(folder: io.Folder, name: Str) -> Bool {
  if FileInfo.real_path_of(folder.handle) is :ok(path) and is_for_devices("{path}/") {
    return false
  }

  file_details.metadata_in(folder, name)?.kind is none | some(:file)
}

fn is_for_devices(path: Str) -> Bool {
  path.starts_with("/sys/") or (path.starts_with("/dev/") and not path.starts_with("/dev/shm/"))
}
