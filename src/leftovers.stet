// Foresees the names of the hidden files that a save may remove, as the leftovers of killed runs.
import fnv
import io
import system { Stat }
import unix { FileInfo }
import ./saving

// Whether a save to this path might remove that file. A save tries each name for its draft in turn,
// until it finds one that no other run is using, and removes whatever a killed run left there.
pub fn may_clear_away(given: Path, file: Stat) -> Bool {
  (path, name) = saving.resolve(given) else return false
  folder = match FileInfo.open_parent(path, :read) {
    :ok(opened) => opened
    :failed(reason) => fail io.error(given, reason)
  }

  var number = 1, free_names = 0
  while free_names < free_names_checked {
    match FileInfo.stat(:below(folder.id(), draft_name(name.bytes, number)), false) {
      :ok(found) => if (found.device, found.inode) == (file.device, file.inode) { return true }
      :failed(:missing) => free_names += 1
      :failed(reason) => fail io.error(given, reason)
    }

    number += 1
  }

  false
}

// The first free name isn't enough, since runs that start just after the check may take some.
const free_names_checked = 4

// `Disk.draft` chooses these names, and only tells them after it has cleared one. It cuts a long
// name short, but not inside a character.
fn draft_name(name: [u8], number: Int) -> List<u8> {
  var cut = min(name.size, max_stem_size)
  while cut > max_stem_size - 3 and name.get(cut) is some(0x80..=0xbf) { cut -= 1 }
  suffix = if number > 1 { "-{number}" } else { "" }
  concat([".", name[..cut], ".{fnv.hash_64(name.lower_ascii()).hex(16)}{suffix}.saving~"])
}

const max_stem_size = 222
