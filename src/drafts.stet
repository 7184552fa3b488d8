// Buffers the writes to a file that's being saved.
import io
import system { FileId }

const buffer_size = 1 << 16

// A file that's being written under a temporary name. Writes that follow each other are gathered,
// since a window may be a single byte.
pub type Draft { file: FileId, path: Path, buffer: List<u8> = [], buffer_start: Size = 0 }

// Several cores can share a draft through this, which gives it back at the end.
pub locked port SharedDraft = Draft { write_at, give_back }

pub fn Draft.new(file: FileId, path: Path) -> Draft { Draft { file, path } }

pub fn Draft.give_back(self) -> Draft { self }

pub fn Draft.write_at(edit self, at: Size, bytes: [u8]) fails io.Error {
  if at != @buffer_start + @buffer.size or @buffer.size >= buffer_size {
    @flush()
    @buffer_start = at
  }

  @buffer.extend(bytes)
}

// Writes just after the last write.
pub fn Draft.add(edit self, bytes: [u8]) { @write_at(@buffer_start + @buffer.size, bytes) }

pub fn Draft.flush(edit self) fails io.Error {
  @file.write_at(@buffer_start, @buffer) catch reason { fail io.error(@path, reason) }
  @buffer_start += @buffer.size
  @buffer.clear()
}
