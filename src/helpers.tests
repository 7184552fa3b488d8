// Stands in for a file that's being read.
pub data Source { bytes: [u8] }

pub fn Source.read(edit self, size: Size) -> List<u8> {
  piece = copy @bytes.first_items(size)
  @bytes = @bytes[piece.size..]
  piece
}
