// Decides whether a new file may have another's permissions.

// Three bits each for the owner, the group and everyone else.
pub type Mode = Int where 0 <= it <= 0o777

pub const private = 0o600

// How a new file differs from the one whose permissions it's to have.
pub data Change { has_other_owner: Bool, has_other_group: Bool }

// Whether the same mode, and any access list, would let in nobody new but the new owner.
pub fn can_copy(mode: Mode, has_access_list: Bool, change: Change) -> Bool {
  claim if result { not lets_someone_in(mode, change) }
  claim if not result and not has_access_list { lets_someone_in(mode, change) }

  (owner, group, others) = (mode >> 6, (mode >> 3) & 7, mode & 7)

  // With an access list, the group's bits are only the most that the list gives.
  if change.has_other_group and (group != others or has_access_list) { return false }
  not change.has_other_owner or (owner | group | others) == owner
}

// Whether anyone who doesn't own the new file may do something with it, and not with the old one.
spec fn lets_someone_in(mode: Mode, change: Change) -> Bool {
  any right in [4, 2, 1], was_owner: Bool, was_member: Bool, is_member: Bool {
    (change.has_other_owner or not was_owner)
      and (change.has_other_group or is_member == was_member)
      and allows(mode, right, false, is_member)
      and not allows(mode, right, was_owner, was_member)
  }
}

spec fn allows(mode: Mode, right: Int, is_owner: Bool, is_member: Bool) -> Bool {
  bits = if is_owner { mode / 64 } else if is_member { mode / 8 % 8 } else { mode % 8 }
  (bits & right) != 0
}
