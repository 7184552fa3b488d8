// Returns the positions of the windows that call for a reset, in a machine that's always full.
fn resets(costs: [Size]) -> List<Int> {
  var watch = Watch.new(6400), positions = List<Int>()
  for position, cost in costs {
    if watch.calls_for_reset(cost, true) { positions.push(position) }
  }

  positions
}

test "steady or improving compression never calls for a reset" {
  expect resets([]) == []
  expect resets([7000, 7000, 7000]) == []
  expect resets([7000, 3000, 1000, 0, 0]) == []
}

test "a quarter worse is allowed, and a byte more isn't" {
  expect resets([1000, 1250]) == []
  expect resets([1000, 1251]) == [1]
}

test "a slow drift is noticed" { expect resets([1200, 1000, 1100, 1200, 1300]) == [4] }

test "jitter on very predictable data is ignored" {
  expect resets([7, 107]) == []
  expect resets([7, 108]) == [1]
}

test "a new machine isn't held to the old one's best" {
  expect resets([1000, 2000, 2000, 2400, 2600]) == [1, 4]
}

test "windows from before the machine filled don't count" {
  var watch = Watch.new(6400)
  expect not watch.calls_for_reset(10, false)
  expect not watch.calls_for_reset(5000, false)
  expect not watch.calls_for_reset(6000, true)
}
