import system { Disk, FakeDisk }
import unix { FileControl, FileInfo }

test "an input that shrinks isn't taken to have ended, and one that grows ends where it did"
    with Fs, Disk, FileInfo, FileControl = FakeDisk.new() {
  io.save("in", "abcdef")
  (opened, _) = Input.open("in")
  input = opened.at_random() else panic("it's a regular file")
  file = io.open_to_write("in")
  file.write_at(6, "gh")
  expect input.read(4, 4) == "ef".bytes and input.read(6, 4) == []

  file.resize(each(0..6))
  expect input.read(4, 4) fails io.Error { reason: :busy, .. }
}
