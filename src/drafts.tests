import random
import system { FakeDisk }
import ./helpers { noise }
import ./saving { save }

with Fs, Disk, FileInfo, FileControl = FakeDisk.new()

test "pieces of an output may come in any order" {
  expect save("out", none, :replace, (edit draft) => {
    for (at, text) in [(9000, "yz"), (1, "b"), (9002, "!"), (0, "a"), (9003, "")] {
      draft.write_at(at, text)
    }
  })

  expect io.read("out") == concat(["ab", List.filled(8998, u8(0)), "yz!"])
}

test "an output that's cut anywhere and written in any order is whole" (
  seed: u32,
  sizes: [u16; 6],
) {
  whole = noise(sizes.sum(size => Int(size)))
  var pieces =
    List.filled_by(6, index => (sizes[..index].sum(size => Int(size)), Int(sizes[index])))
  var rng = random.new(seed)
  rng.shuffle(edit pieces)
  expect save("out", none, :replace, (edit draft) => {
    for (at, size) in pieces { draft.write_at(at, whole[at..at + size]) }
  })

  expect io.read("out") == whole
}
