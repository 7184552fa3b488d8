import ./helpers { noise }
import ./machine { Thresholds, starting_states }

test "a guided machine predicts just as one that's stepped, at the edges of a leg" {
  size = each(0, 1, min_scouted_size, leg_size - 1, leg_size, leg_size + 1, 3 * leg_size + 70)
  bytes = noise(size).map(byte => byte % 5 * 60)
  var guided = Machine.new(starting_states + 3000, Thresholds { route: 1, others: 1 })
  var stepped = copy guided, scouts = Scouts.new()

  // The second time, the scouts begin with an old trail.
  for _ in 0..2 {
    var seen = List<(Bit, Chance)>(), expected = List<(Bit, Chance)>()
    scouts.guide(edit guided, bytes, (_, bit, chance) => seen.push((bit, chance)))
    for byte in bytes {
      for shift in reverse 0..8 {
        bit = (byte >> shift) & 1
        expected.push((bit, stepped.predict()))
        stepped.step(bit)
      }
    }

    expect seen == expected
  }
}
