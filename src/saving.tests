import random
import system { FakeDisk }
import ./helpers { noise }

with Fs, Disk, FileInfo, FileControl = FakeDisk.new()

test "pieces of an output may come in any order" {
  expect save("out", none, :writable, (edit draft) => {
    for (at, text) in [(9000, "yz"), (1, "b"), (9002, "!"), (0, "a"), (9003, "")] {
      draft.write_at(at, text)
    }
  })

  expect io.read("out") == concat(["ab", List.filled(8998, u8(0)), "yz!"])
}

test "an output that's cut anywhere and written in any order is whole" (
  seed: u32,
  sizes: [u16; 6],
) {
  whole = noise(sizes.sum(size => Int(size)))
  var pieces =
    List.filled_by(6, index => (sizes[..index].sum(size => Int(size)), Int(sizes[index])))
  var rng = random.new(seed)
  rng.shuffle(edit pieces)
  expect save("out", none, :writable, (edit draft) => {
    for (at, size) in pieces { draft.write_at(at, whole[at..at + size]) }
  })

  expect io.read("out") == whole
}

test "a file isn't saved in place of a device, even one that's missing" {
  for path in ["/dev/sda", "/sys/setting", "/dev/shm/old", "/devices/old"] { Fs.files[path] = [] }
  for path in ["/dev/null", "/dev/sda", "/dev/sdb", "/sys/setting"] {
    expect not save(system.any_path(path), none, :writable, _ => {})
  }

  expect save("/dev/shm/new", none, :writable, _ => {})
    and save("/devices/new", none, :writable, _ => {})
}

test "a save that may replace nothing spares a file that appears while it's writing" {
  expect save("out", none, :nothing, (edit draft) => {
    draft.add("holes")
    Fs.files["out"] = copy "precious".bytes
  }) fails io.Error { reason: :exists, .. }

  expect io.read("out") == "precious".bytes and io.list_names(".") == ["out"]
}

// These make names whose characters, whole or broken, lie across the point where a long one is cut.
table Piece  | bytes: List<u8> {
  capital    | ['Q']
  dot        | ['.']
  accented   | [0xc3, 0x89]
  emoji      | [0xf0, 0x9f, 0x90, 0x87]
  lone_start | [0xe2]
  lone_rest  | [0x80]
}

test "a draft has the name that's expected, alone or beside others" (
  is_long: Bool,
  pieces: [Piece; 8],
) {
  name = concat(["x".repeat(if is_long { 216 } else { 0 }), pieces.flat_map(piece => piece.bytes)])
  folder = io.Folder.open_to_edit(".")
  var drafts = List<OpenFile>()
  for number in 1..=11 {
    :ok(draft) = Disk.draft(folder.handle, name, :writable, none) else panic("there's room")
    expect FileInfo.stat(:below(folder.handle.id(), draft_name(name, number)), false) is :ok(found)
      and found.is_same_file(file_details.metadata_of(draft))
    drafts.push(draft)
  }
}

fn mode_of(name: Str) -> Int? { file_details.metadata("./{name}", false)?.mode }

test "a chmod or a removal of the old file during a save isn't undone, and the draft is private" {
  io.save_private("in", "secret")
  io.save("out", "old")
  expect mode_of("out") == 0o644
  expect save("out", io.open("in"), :writable, (edit draft) => {
    draft.add("secret")
    if each(true, false) { file_details.chmod("out", 0o600) } else { io.remove("out") }
    for name in io.list_names(".") { expect mode_of(name) == 0o600 }
  })

  expect mode_of("out") == 0o600
}

test "whichever call of the disk fails, a file is saved by a draft or not at all, and nobody gets in" {
  io.save("out", "old")
  file_details.chmod("out", 0o604)
  io.save("in", "new")
  Fs.failing_calls = [each(0..=40)]
  is_saved: Bool? = save(
    "out",
    io.open("in"),
    :writable,
    (edit draft) => draft.add("new"),
  ) catch _ {
    none
  }

  Fs.failing_calls = []
  expect is_saved != false
  expect mode_of("out") is some(0o604 | 0o600)
}

test "a file that's made read-only during a save isn't replaced, and a write-only one is" {
  io.save("out", "old")
  expect save("out", none, :writable, _ => file_details.chmod("out", 0o444)) fails io.Error {
    reason: :denied,
    ..,
  }

  expect io.read("out") == "old".bytes and io.list_names(".") == ["out"]
  file_details.chmod("out", 0o220)
  expect save("out", none, :writable, _ => {}) and mode_of("out") == 0o220
}

test "a replacement whose group can't be kept is private where that would let someone in" {
  (mode, expected) = each((0o644, 0o644), (0o640, 0o600), (0o604, 0o600))
  io.save("out", "old")
  file_details.chmod("out", mode)
  file_details.chown("out", 1000, 50)
  (Fs.user, Fs.group) = (1000, 1000)
  expect save("out", none, :writable, _ => {}) and mode_of("out") == expected
}
