import system { FakeDisk }

with Fs, Disk, FileInfo, FileControl = FakeDisk.new()

test "a file isn't saved in place of a device, even one that's missing" {
  for path in ["/dev/sda", "/sys/setting", "/dev/shm/old", "/devices/old"] { Fs.files[path] = [] }
  for path in ["/dev/null", "/dev/sda", "/dev/sdb", "/sys/setting"] {
    expect not save(system.any_path(path), none, :replace, _ => {})
  }

  expect save("/dev/shm/new", none, :replace, _ => {})
    and save("/devices/new", none, :replace, _ => {})
}

test "a save that may replace nothing spares a file that appears while it's writing" {
  expect save("out", none, :refuse, (edit draft) => {
    draft.add("holes")
    Fs.files["out"] = copy "precious".bytes
  }) fails io.Error { reason: :exists, .. }

  expect io.read("out") == "precious".bytes and io.list_names(".") == ["out"]
}

fn mode_of(name: Str) -> Int? { file_details.metadata("./{name}", false)?.mode }

test "a chmod or a removal of the old file during a save isn't undone, and the draft is private" {
  io.save_private("in", "secret")
  io.save("out", "old")
  expect mode_of("out") == 0o644
  expect save("out", io.open("in"), :replace, (edit draft) => {
    draft.add("secret")
    if each(true, false) { file_details.chmod("out", 0o600) } else { io.remove("out") }
    for name in io.list_names(".") { expect mode_of(name) == 0o600 }
  })

  expect mode_of("out") == 0o600
}

test "whichever call of the disk fails, a file is saved by a draft or not at all, and nobody gets in" {
  io.save("out", "old")
  file_details.chmod("out", 0o604)
  io.save("in", "new")
  Fs.failing_calls = [each(0..=40)]
  is_saved: Bool? = save("out", io.open("in"), :replace, (edit draft) => draft.add("new")) catch _ {
    none
  }

  Fs.failing_calls = []
  expect is_saved != false
  expect mode_of("out") is some(0o604 | 0o600)
}

test "a file that's made read-only during a save isn't replaced, and a write-only one is" {
  io.save("out", "old")
  expect save("out", none, :replace, _ => file_details.chmod("out", 0o444)) fails io.Error {
    reason: :denied,
    ..,
  }

  expect io.read("out") == "old".bytes and io.list_names(".") == ["out"]
  file_details.chmod("out", 0o220)
  expect save("out", none, :replace, _ => {}) and mode_of("out") == 0o220
}

test "a replacement whose group can't be kept is private where that would let someone in" {
  (mode, expected) = each((0o644, 0o644), (0o640, 0o600), (0o604, 0o600))
  io.save("out", "old")
  file_details.chmod("out", mode)
  file_details.chown("out", 1000, 50)
  (Fs.user, Fs.group) = (1000, 1000)
  expect save("out", none, :replace, _ => {}) and mode_of("out") == expected
}
