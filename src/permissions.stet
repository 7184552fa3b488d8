// Gives a complete output, which has been private so far, its permissions. It stays private if they
// can't be set, or would let someone in. There are two cases, which work differently:
//
// - A replacement stands in for the old file, so it takes over all that it can, even the owner and
//   the attributes. That has to be done before it takes the name, while the old file is still
//   there.
// - A new file is this user's own, and only borrows from the input who may use it. So it can't use
//   `file_details.copy_permissions`, which would give it away too. It's opened up only once it has
//   its name, so that a killed run leaves nothing open.
import file_details
import io
import system { At, Disk, OpenFile }
import unix { FileControl, FileInfo }

// Three bits each for the owner, the group and everyone else.
pub type Mode = Int where 0 <= it <= 0o777

pub const private = 0o600

// How a new file differs from the one whose permissions it's to have.
pub data Change { has_other_owner: Bool, has_other_group: Bool }

// Whether the same mode, and any access list, would let in nobody new but the new owner.
pub fn can_copy(mode: Mode, has_access_list: Bool, change: Change) -> Bool {
  claim if result { not lets_someone_in(mode, change) }
  claim if not result and not has_access_list { lets_someone_in(mode, change) }

  (owner, group, others) = (mode >> 6, (mode >> 3) & 7, mode & 7)

  // With an access list, the group's bits are only the most that the list gives.
  if change.has_other_group and (group != others or has_access_list) { return false }
  not change.has_other_owner or (owner | group | others) == owner
}

// Whether anyone who doesn't own the new file may do something with it, and not with the old one.
spec fn lets_someone_in(mode: Mode, change: Change) -> Bool {
  any right in [4, 2, 1], was_owner: Bool, was_member: Bool, is_member: Bool {
    (change.has_other_owner or not was_owner)
      and (change.has_other_group or is_member == was_member)
      and allows(mode, right, false, is_member)
      and not allows(mode, right, was_owner, was_member)
  }
}

spec fn allows(mode: Mode, right: Int, is_owner: Bool, is_member: Bool) -> Bool {
  bits = if is_owner { mode / 64 } else if is_member { mode / 8 % 8 } else { mode % 8 }
  (bits & right) != 0
}

const access_list = "system.posix_acl_access"
const empty_list: [u8; 4] = [2, 0, 0, 0]  // just its version

// Gives a new file the group, mode and access list of `like`. Only the last step lets anyone in, so
// it stays private if any fails.
pub fn set_for_new_file(file: OpenFile, like: read io.File?) {
  // The umask may have shut out the owner.
  :done = FileControl.chmod_in(file, "", private) else return
  source = like else return
  :ok(wanted) = FileInfo.stat_of(source.handle) else return
  list = access_list_of(source.handle) catch _ { return }

  _ = FileControl.chown_in(file, "", none, wanted.group)  // The next line sees if this worked.
  :ok(actual) = FileInfo.stat_of(file) else return
  change = Change {
    has_other_owner: actual.user != wanted.user,
    has_other_group: actual.group != wanted.group,
  }

  mode = wanted.mode & 0o777
  if not can_copy(mode, list is not none, change) { return }
  if list is some(entries) {
    _ = FileControl.set_attribute(file, access_list, entries)  // This sets the mode too.
    return
  }

  // A list that came from the folder lets in those on it as soon as the group has any rights.
  inherited = access_list_of(file) catch _ { return }
  if inherited is not none {
    :done = FileControl.set_attribute(file, access_list, empty_list) else return
  }

  _ = FileControl.chmod_in(file, "", mode)
}

// Gives a file the owner, group, mode, access list and attributes of the one that it's about to
// replace.
pub fn set_for_replacement(file: OpenFile, old_file: At) {
  :done = FileControl.chmod_in(file, "", private) else return
  replaced = open_either_way(old_file) else return

  // The user's attributes can't be set on a read-only file, and the others may let someone in.
  copy_attributes(replaced, file, name => name.starts_with("user."))
  is_copied = file_details.copy_permissions(replaced, file) catch _ { false }
  if is_copied {
    copy_attributes(replaced, file, name => not name.starts_with("user.") and is_passed_on(name))
  }
}

// The file may be one that this user can write but not read.
fn open_either_way(at: At) -> OpenFile? {
  if Disk.open(at, :read, :private) is :ok(opened) { return opened }
  :ok(opened) = Disk.open(at, :write, :private) else return none
  opened
}

// The access list is copied with the mode, and the others here vouch for the old file's bytes.
fn is_passed_on(attribute: Str) -> Bool {
  attribute != access_list
    and attribute is not "security.capability" | "security.ima" | "security.evm"
}

// An attribute that can't be read or set is left out.
fn copy_attributes(from: OpenFile, to: OpenFile, is_wanted: fn(Str) -> Bool) {
  :ok(names) = FileInfo.read_attributes(from) else return
  for bytes in names {
    if bytes.utf8() is some(name)
        and is_wanted(name)
        and FileInfo.get_attribute(from, name) is :ok(value) {
      _ = FileControl.set_attribute(to, name, value)
    }
  }
}

fn access_list_of(file: OpenFile) -> List<u8>? {
  match FileInfo.get_attribute(file, access_list) {
    :ok(entries) => entries
    :failed(:missing | :unsupported) => none
    :failed(reason) => fail reason
  }
}
