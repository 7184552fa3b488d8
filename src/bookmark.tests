import ./helpers { noise, read_at }

const file = noise(70_000)

test "reads follow on from each other" (start: u16, sizes: [u16; 6]) {
  var bookmark = Bookmark.new(start), position: Size = start
  for size in sizes {
    bytes = bookmark.read(size, (at, count) => read_at(file, at, count))
    expect bytes == file[position..].first_items(size)
    position += bytes.size
    expect bookmark.position == position
  }
}
