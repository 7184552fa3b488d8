const eager = Thresholds { route: 1, others: 1 }

fn counts(zeros: Int, ones: Int) -> Counts { u32(zeros + 65_536 * ones) }

fn counted(before: Counts, bit: Bit) -> Counts {
  var state = State { next: [0, 0], counts: before }
  state.count_visit(bit)
  state.counts
}

fn Machine.feed(edit self, bytes: [u8]) {
  for byte in bytes {
    for shift in reverse 0..8 { @step((byte >> shift) & 1) }
  }
}

test "a new machine has no opinion, and remembers just the previous byte" (first: u8, second: u8) {
  var machine = Machine.new(starting_states, eager)
  expect machine.predict() == 32768
  machine.feed([first, second])
  expect machine.current == u32(second) * 255
}

test "a clone takes its route's share, worked by hand" {
  var original = State { next: [7, 9], counts: counts(1000, 501) }
  expect split(edit original, 500) == State { next: [7, 9], counts: counts(333, 166) }
  expect original == State { next: [7, 9], counts: counts(667, 335) }
}

test "a state is cloned at both thresholds, and not just below either" {
  route_shortfall = each(0, 1)
  others_shortfall = each(0, 1)
  var machine = Machine.new(starting_states + 1, Thresholds { route: 2, others: 4 })
  machine.states[0].counts = counts(100, 512 - route_shortfall)
  machine.states[2].counts = counts(512 - route_shortfall, 1024 - others_shortfall)
  machine.step(1)
  is_due = route_shortfall == 0 and others_shortfall == 0
  expect machine.size == starting_states + Int(is_due)
  expect machine.current == if is_due { starting_states } else { 2 }
}

test "counts are halved only past the limit, and no bit becomes impossible" {
  expect counted(counts(max_count - 256, 9), 0) == counts(max_count, 9)
  expect counted(counts(9, max_count - 254), 1) == counts(4, 8193)
  expect State { next: [0, 0], counts: counts(0, max_count) }.chance_of_zero() == 11
  expect State { next: [0, 0], counts: counts(max_count, 0) }.chance_of_zero() == 65524
}

// In "xa0" and "ya1", the last byte can only be told from the byte before the previous one.
test "cloning tells apart two routes to one state" {
  has_room = each(false, true)
  var machine = Machine.new(starting_states + if has_room { 1000 } else { 0 }, eager)
  machine.feed("xa0ya1".repeat(100))
  machine.feed("xa")
  for shift in reverse 1..8 { machine.step((u8('0') >> shift) & 1) }
  expect if has_room { machine.predict() > 62_000 } else { 30_000 < machine.predict() < 36_000 }
}

test "a full machine goes on learning, and a reset forgets it all" {
  var machine = Machine.new(starting_states + 5, eager)
  machine.feed("xa0ya1".repeat(20))
  expect machine.is_full()
  machine.feed("zzzzzzzzzzzzzzzzzzzz")
  expect machine.size == starting_states + 5 and machine.predict() > 62_000

  machine.reset()
  new = Machine.new(starting_states + 5, eager)
  expect machine.size == new.size and machine.current == new.current
  expect machine.states[..machine.size] == new.states[..new.size]
}

test "a run of zeros does what single steps do" {
  (spare_states, others) = each((0, 1), (40, 1), (5000, 1), (5000, 4), (5000, 20), (5000, 32))
  var stepped = Machine.new(starting_states + spare_states, Thresholds { route: 2, others })

  // With these, the ring's states are halved at different times, and so clones fall due.
  match each(0..3) {
    0 => {}
    1 => stepped.feed(List.filled_by(300, index => if index % 3 == 0 {
      u8(index % 256)
    } else {
      0
    }))
    else => for depth in 0..8 {
      stepped.states[2.pow(depth) - 1].counts = counts(9000 - 300 * depth, 0)
    }
  }

  var fast = copy stepped
  for count in [0, 5, 6000, 3003] {
    var chances = List<Chance>(), expected = List<Chance>()
    fast.step_zeros(count, (_, chance) => chances.push(chance))
    for _ in 0..count {
      expected.push(stepped.predict())
      stepped.step(0)
    }

    expect chances == expected and fast.states == stepped.states
    expect (fast.size, fast.current, fast.thresholds)
      == (stepped.size, stepped.current, stepped.thresholds)
  }

  expect fast.go_round(80, (_, _) => {}) == 80
}
