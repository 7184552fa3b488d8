import file_details
import system { Disk, FakeDisk, OpenFile }
import unix { FileControl }

with Fs, Disk, FileInfo, FileControl = FakeDisk.new()

// These make names whose characters, whole or broken, lie across the point where a long one is cut.
table Piece  | bytes: List<u8> {
  capital    | ['Q']
  dot        | ['.']
  accented   | [0xc3, 0x89]
  emoji      | [0xf0, 0x9f, 0x90, 0x87]
  lone_start | [0xe2]
  lone_rest  | [0x80]
}

test "a draft has the name that's expected, alone or beside others" (
  is_long: Bool,
  pieces: [Piece; 8],
) {
  name = concat(["x".repeat(if is_long { 216 } else { 0 }), pieces.flat_map(piece => piece.bytes)])
  folder = io.Folder.open_to_edit(".")
  var drafts = List<OpenFile>()
  for number in 1..=11 {
    :ok(draft) = Disk.draft(folder.handle, name, :writable, none) else panic("there's room")
    expect FileInfo.stat(:below(folder.handle.id(), draft_name(name, number)), false) is :ok(found)
      and found.is_same_file(file_details.metadata_of(draft))
    drafts.push(draft)
  }
}
