const other_group = Change { has_other_owner: false, has_other_group: true }
const other_owner = Change { has_other_owner: true, has_other_group: false }

test "another group will do only if the group has the same rights as everyone else" {
  for mode in [0o600, 0o644, 0o444, 0o755] { expect can_copy(mode, false, other_group) }
  for mode in [0o640, 0o664, 0o604] { expect not can_copy(mode, false, other_group) }
  expect not can_copy(0o644, true, other_group)
}

test "another owner will do unless the old one had fewer rights than others" {
  expect can_copy(each(0o600, 0o640, 0o444), each(false, true), other_owner)
  expect not can_copy(each(0o044, 0o460), each(false, true), other_owner)
}
