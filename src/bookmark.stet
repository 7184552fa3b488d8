// Reads in order from some position of a file that others are reading too.
//
// `read_at(position, n)` returns n bytes, or fewer if the file ends first.

const min_read_size = 16_384

pub type Bookmark { pub readonly position: Size, buffer: List<u8> = [], used: Size = 0 }

pub fn Bookmark.new(position: Size) -> Bookmark { Bookmark { position } }

// Returns the next bytes, and fewer than `size` only if the file ends first.
pub fn Bookmark.read<E>(
  edit self,
  size: Size,
  read_at: fn(Size, Size) -> List<u8> fails E,
) -> List<u8> {
  if @buffer.size - @used < size {
    @buffer = read_at(@position, max(size, min_read_size))
    @used = 0
  }

  bytes = copy @buffer[@used..].first_items(size)
  @used += bytes.size
  @position += bytes.size
  bytes
}
