// The model: a state machine that predicts each bit from its current state's counts of zeros and
// ones, and grows by cloning. See Cormack and Horspool, "Data Compression Using Dynamic Markov
// Modelling" (1987).
//
// Every number here is part of the file format, since the decoder has to grow the same machine.

must not panic

import ./model { Model, Node, Route, zeros_add_up }

// The starting machine has a tree of 255 states for the bits of a byte, for each previous byte.
const tree_size = 255
pub const starting_states = 256 * tree_size
pub const max_states = 1 << 28  // This takes 3 GiB.

// Counts are in fixed point, so that a clone can take a fraction of a visit.
const visit = 256
const starting_count = 100
const max_count = 64 * visit  // A state's counts are halved when one would pass this.
const smoothing = 3           // This keeps a bit that's never been seen from being impossible.

pub const chance_bits = 16

// A probability in 65,536ths. No bit is ever certain, or the other one couldn't be coded.
pub type Chance = u32 where 0 < it < 1 << chance_bits
pub type Bit = u8 where it <= 1
pub type Capacity = Int where starting_states <= it <= max_states

// Returns how many machines may be at work side by side. Several never take over 768 MiB.
pub fn most_at_once(capacity: Capacity) -> Int {
  claim 1 <= result <= 8 and fit_together(result, capacity)

  (max_states / 4 / capacity).clamp(1, 8)
}

pub spec fn fit_together(machines: Int, capacity: Int) -> Bool {
  machines <= 1 or machines * capacity * 12 <= 768 * 1024 * 1024
}

// A number of visits. A busy route's count falls to 32 when it's halved, so that's the limit.
pub type Threshold = Int where 1 <= it <= 32

pub data Thresholds {
  route: Threshold,   // uses of the route that's being followed
  others: Threshold,  // visits to its target by other routes
}

// A state's count of zeros, plus its count of ones times `ones_place`. As one word, they're loaded,
// split and stored together.
type Counts = u32 where it % ones_place <= max_count and it / ones_place <= max_count

const ones_place = 1 << 16

// `next` is indexed by a bit. A state takes 12 bytes, as padding it to 16 was slower.
type State { next: [u32; 2], counts: Counts }

inline fn State.count(self, bit: Bit) -> u32 { (@counts >> (16 * bit)) % ones_place }

// The product's upper half is the sum of the two counts.
inline fn State.total(self) -> u32 {
  claim result == @count(0) + @count(1)

  (@counts *% (1 + ones_place)) / ones_place
}

spec fn State.leads_below(self, size: Int) -> Bool { @next[0] < size and @next[1] < size }

spec fn State.node(self) -> Node {
  Node {
    zero: Route { to: @next[0], count: @count(0) },
    one: Route { to: @next[1], count: @count(1) },
  }
}

inline fn State.chance_of_zero(self) -> Chance {
  claim result == @node().chance_of_zero()

  ((@count(0) + smoothing) << chance_bits) / (@total() + 2 * smoothing)
}

spec fn State.is_one_visit_after(self, before: State, bit: Bit) -> Bool {
  if before.count(bit) + visit <= max_count {
    @count(bit) == before.count(bit) + visit and @count(1 - bit) == before.count(1 - bit)
  } else {
    @count(bit) == (before.count(bit) + visit) / 2 and @count(1 - bit) == before.count(1 - bit) / 2
  }
}

// Halving lets old evidence fade.
inline fn State.count_visit(edit self, bit: Bit) {
  claim @is_one_visit_after(old self, bit) and @next == old @next
  claim @node() == (old self).node().visited(bit)

  raised = @counts + (u32(visit) << (16 * bit))
  if @count(bit) <= max_count - visit {
    @counts = raised
  } else {
    @counts = (raised >> 1) & 0x7fff_7fff  // The mask keeps the two counts apart.
  }
}

// Moves the share `route_count / total` of the original's counts to a new state with the same
// exits.
inline fn split(edit original: State, route_count: u32) -> State {
  require 0 < route_count <= original.total()

  claim original.count(0) + result.count(0) == old original.count(0)
  claim original.count(1) + result.count(1) == old original.count(1)
  claim result.next == old original.next and original.next == old original.next
  claim result.node() == (old original).node().clone(route_count)
  claim original.node() == (old original).node().less(result.node())

  total = original.total()
  zeros = original.count(0) * route_count / total
  ones = original.count(1) * route_count / total
  share = zeros + ones * ones_place
  original.counts -= share
  State { next: original.next, counts: share }
}

// Returns how many bits of a byte come before a starting state.
spec fn starting_depth(index: Int) -> Int {
  path = index % tree_size + 1
  Int(path >= 2)
    + Int(path >= 4)
    + Int(path >= 8)
    + Int(path >= 16)
    + Int(path >= 32)
    + Int(path >= 64)
    + Int(path >= 128)
}

spec fn starting_depths() -> List<Int> {
  claim result.size == starting_states
  claim every index in 0..starting_states { result[index] == starting_depth(index) }

  range_list(0, starting_states).map(index => starting_depth(index))
}

// In each tree, the state for the bits seen so far is at the number "1, then those bits", less one.
fn starting_state(index: Int) -> State {
  require 0 <= index < starting_states

  claim result.leads_below(starting_states)
  claim starting_depth(result.next[0]) == (starting_depth(index) + 1) % 8
  claim starting_depth(result.next[1]) == (starting_depth(index) + 1) % 8

  root = index - index % tree_size
  path = 2 * (index % tree_size + 1)
  next = if path < 256 {
    [u32(root + path - 1), u32(root + path)]
  } else {
    [u32((path - 256) * tree_size), u32((path - 255) * tree_size)]
  }

  State { next, counts: starting_count * (1 + ones_place) }
}

pub type Machine {
  states: List<State>,  // This is allocated once, and only the first `size` are in use.
  pub readonly size: Capacity,
  current: u32,
  thresholds: Thresholds,
  depths: ProofOnly<List<Int>>,  // for each state, how many bits of a byte come before it
}
  // The machine fits its array, and no route leads out of it.
  claim @current < @size <= @states.size <= max_states
  claim every index in 0..@size { @states[index].leads_below(@size) }

  // Each route goes one bit further into a byte. So none leads back in fewer than eight steps.
  claim @depths.size == @size
  claim every index in 0..@size { @states[index].follows(@depths, @depths[index]) }

spec fn State.follows(self, depths: [Int], depth: Int) -> Bool {
  0 <= depth < 8
    and @leads_below(depths.size)
    and depths[@next[0]] == (depth + 1) % 8
    and depths[@next[1]] == (depth + 1) % 8
}

pub spec fn Machine.model(self) -> Model {
  // No route leads to its own state, or out of the machine.
  claim result.can_follow(0) and result.can_follow(1)

  Model {
    nodes: @states[..@size].map(state => state.node()),
    current: @current,
    capacity: @states.size,
    route_threshold: @thresholds.route,
    others_threshold: @thresholds.others,
  }
}

spec fn starting_nodes() -> List<Node> {
  opaque

  claim result.size == starting_states
  claim every index in 0..starting_states { result[index] == starting_state(index).node() }

  range_list(0, starting_states).map(index => starting_state(index).node())
}

pub spec fn starting_model(capacity: Int, thresholds: Thresholds) -> Model {
  Model {
    nodes: starting_nodes(),
    current: 0,
    capacity,
    route_threshold: thresholds.route,
    others_threshold: thresholds.others,
  }
}

pub spec fn restarted(model: Model) -> Model {
  Model { ..model, nodes: starting_nodes(), current: 0 }
}

pub fn Machine.new(capacity: Capacity, thresholds: Thresholds) -> Machine {
  claim result.states.size == capacity and result.thresholds == thresholds
  claim result.model() == starting_model(capacity, thresholds)

  var states = List.filled(capacity, State { next: [0, 0], counts: 0 })
  for index in 0..starting_states { states[index] = starting_state(index) }
  Machine {
    states,
    size: starting_states,
    current: 0,
    thresholds,
    depths: proof_only(starting_depths()),
  }
}

pub fn Machine.is_full(self) -> Bool {
  claim result == @model().is_full()

  @size == @states.size
}

// Forgets all that was learned.
pub fn Machine.reset(edit self) {
  claim @size == starting_states and @current == 0 and @states.size == old @states.size
  claim every index in 0..starting_states { @states[index] == starting_state(index) }
  claim @model() == restarted((old self).model())

  for index in 0..starting_states { @states[index] = starting_state(index) }
  @size = starting_states
  @current = 0
  @depths = proof_only(starting_depths())
}

// Returns the chance that the next bit is 0.
pub inline fn Machine.predict(self) -> Chance {
  claim result == @model().predict()

  @states[@current].chance_of_zero()
}

// Counts a bit and follows its route, which first gets a clone of its target if one is due.
pub inline fn Machine.step(edit self, bit: Bit) {
  claim never allocates
  claim @states.size == old @states.size

  // A state is cloned exactly when there's room, and both thresholds are met.
  claim @size == old @size + Int(old @size < @states.size and old @meets_thresholds(bit))

  // Full or not, the bit is counted.
  claim @states[old @current].is_one_visit_after(old @states[@current], bit)

  // Nothing else happens to any state.
  claim @model() == (old self).model().after(bit)

  var target = @states[@current].next[bit]
  if not @is_full() and @is_busy_route(bit) {
    target = u32(@size)
    @clone_target(bit)
  }

  @states[@current].count_visit(bit)
  @current = target
}

spec fn Machine.target(self, bit: Bit) -> Int { @states[@current].next[bit] }

spec fn Machine.meets_thresholds(self, bit: Bit) -> Bool {
  uses = Int(@states[@current].count(bit))
  target = @states[@target(bit)]
  uses / visit >= @thresholds.route
    and (Int(target.count(0)) + target.count(1) - uses) / visit >= @thresholds.others
}

inline fn Machine.is_busy_route(self, bit: Bit) -> Bool {
  claim result == @meets_thresholds(bit)

  by_route = Int(@states[@current].count(bit))
  by_others = Int(@states[@states[@current].next[bit]].total()) - by_route
  neither_is_negative(by_route - @thresholds.route * visit, by_others - @thresholds.others * visit)
}

// One test of both signs leaves one branch to mispredict.
inline fn neither_is_negative(a: Int, b: Int) -> Bool {
  claim result == (a >= 0 and b >= 0)

  (a | b) >= 0
}

inline fn Machine.clone_target(edit self, bit: Bit) {
  proved require @size < @states.size and @meets_thresholds(bit)

  // The target and its clone add up to what the target had, and no other count changes.
  claim every b: Bit {
    @states[old @target(bit)].count(b) + @states[old @size].count(b)
      == old @states[@target(bit)].count(b)
  }

  claim every index in 0..old @size {
    index == old @target(bit) or @states[index].counts == (old @states)[index].counts
  }

  // The route now leads to the clone, which has the target's exits.
  claim @size == old @size + 1 and @target(bit) == old @size
  claim @states[old @size].next == old @states[@target(bit)].next
  claim @model() == (old self).model().cloned(bit)

  target = @states[@current].next[bit]
  route_count = @states[@current].count(bit)
  clone = split(edit @states[target], route_count)
  @states[@size] = clone
  @states[@current].next[bit] = u32(@size)
  @size += 1
  @depths = proof_only(@depths + [@depths[target]])
}

// Does what `count` calls of `step(0)` would. Before each, it passes on how many are done, and the
// prediction.
pub inline fn Machine.step_zeros(edit self, count: Int, on_chance: fn(Int, Chance)) {
  require count >= 0

  claim @model() == (old self).model().after_zeros(count)

  spec start = @model()
  var done = 0
  while done < count {
    invariant 0 <= done <= count and @model() == start.after_zeros(done)

    taken = @go_round(count - done, (more, chance) => {
      proof zeros_add_up(start, done, more)
      on_chance(done + more, chance)
    })

    proof zeros_add_up(start, done, taken)
    done += taken
    plain_steps = min(count - done, 64)
    for steps in 0..plain_steps {
      invariant @model() == start.after_zeros(done + steps)

      on_chance(done + steps, @predict())
      @step(0)
    }

    done += plain_steps
  }
}

// The chances of a 0 in states that have seen no 1.
type ChanceTable { by_zeros: List<Chance> }
  claim @by_zeros.size == max_count + 1
  claim every zeros in 0..=max_count {
    @by_zeros[zeros] == with_no_ones(u32(zeros)).chance_of_zero()
  }

fn with_no_ones(zeros: Count) -> State { State { next: [0, 0], counts: zeros } }

fn ChanceTable.new() -> ChanceTable {
  ChanceTable {
    by_zeros: List.filled_by(max_count + 1, zeros => with_no_ones(u32(zeros)).chance_of_zero()),
  }
}

const chance_table = ChanceTable.new()

// A long run of zeros settles into a ring of eight states, whose counts of ones fade to nothing. If
// the machine is in such a ring, this takes up to `limit` zeros with the counts in registers, and
// returns how many it took. It stops wherever a clone could be due.
inline fn Machine.go_round(edit self, limit: Int, on_chance: fn(Int, Chance)) -> Int {
  proved require limit >= 0

  claim @size == old @size and 0 <= result <= limit
  claim @model() == (old self).model().after_zeros(result)

  spec before = @model()
  var ring = [u32(0); 8], zeros: [Count; 8] = [0; 8], state = @current
  for place in 0..8 {
    invariant state < @size and @depths[state] == (@depths[@current] + place) % 8
    invariant if place == 0 {
      state == @current
    } else {
      ring[0] == @current and state == @states[ring[place - 1]].next[0]
    }

    invariant every at in 0..place {
      ring[at] < @size
        and @depths[ring[at]] == (@depths[@current] + at) % 8
        and zeros[at] == @states[ring[at]].counts
    }

    invariant every at in 1..place { ring[at] == @states[ring[at - 1]].next[0] }

    ring[place] = state
    zeros[place] = Count.of(@states[state].counts) else return 0
    state = @states[state].next[0]
  }

  if state != @current { return 0 }
  others = if @is_full() { max_count + 1 } else { @thresholds.others * visit }
  prove is_ring(before, ring)
  prove is_in_ring(before, before, ring, zeros, 0)
  taken = count_laps(edit zeros, limit / 8, others, on_chance, proof_only(before), proof_only(ring))
  spec end = before.after_zeros(taken)
  spec states = @states
  for place in 0..8 {
    invariant @states.size == states.size
    invariant every at in 0..place { @states[ring[at]].node() == end.nodes[ring[at]] }
    invariant every index in 0..@size {
      @states[index].next == states[index].next
        and (ring.has(u32(index)) or @states[index] == states[index])
    }

    @states[ring[place]].counts = zeros[place]
  }

  @current = ring[taken % 8]
  prove every index in 0..@size { @states[index].node() == end.nodes[index] }
  taken
}

type Count = u32 where it <= max_count

// Whether these are eight different states, each of which leads to the next by a 0.
spec fn is_ring(model: Model, ring: [u32; 8]) -> Bool {
  (every place in 0..8 {
    model.has(ring[place]) and model.nodes[ring[place]].zero.to == ring[(place + 1) % 8]
  })
    and every place in 0..8 {
      every other in 0..place { ring[other] != ring[place] }
    }
}

// Whether `now` is `before`, but at this place in the ring and with these counts there.
spec fn is_in_ring(
  now: Model,
  before: Model,
  ring: [u32; 8],
  zeros: [Count; 8],
  place: Int,
) -> Bool {
  require 0 <= place < 8

  now == Model { ..before, nodes: now.nodes, current: ring[place] }
    and now.nodes.size == before.nodes.size
    and (every at in 0..8 {
      before.has(ring[at])
        and now.nodes[ring[at]] == before.nodes[ring[at]].with_counts(zeros[at], 0)
    })
    and every index in 0..before.nodes.size {
      now.nodes[index] == before.nodes[index] or any at in 0..8 { ring[at] == index }
    }
}

// Returns how many zeros it counted before a target had `others` more than the route to it.
inline fn count_laps(
  edit zeros: [Count; 8],
  laps: Int,
  others: Int,
  on_chance: fn(Int, Chance),
  before: ProofOnly<Model>,
  ring: ProofOnly<[u32; 8]>,
) -> Int {
  proved require 0 <= laps <= Int.max_value() / 8
    and is_ring(before, ring)
    and is_in_ring(before, before, ring, zeros, 0)
  proved require before.is_full() or others <= 256 * before.others_threshold

  claim 0 <= result <= 8 * laps
  claim is_in_ring(before.after_zeros(result), before, ring, zeros, result % 8)

  for lap in 0..laps {
    invariant is_in_ring(before.after_zeros(8 * lap), before, ring, zeros, 0)

    for place in 0..8 {
      invariant is_in_ring(before.after_zeros(8 * lap + place), before, ring, zeros, place % 8)

      if Int(zeros[(place + 1) % 8]) - Int(zeros[place]) >= others { return 8 * lap + place }
      spec now = before.after_zeros(8 * lap + place)
      prove not now.is_clone_due(0)
      prove chance_table.by_zeros[zeros[place]] == now.predict()
      on_chance(8 * lap + place, chance_table.by_zeros[zeros[place]])
      raised = zeros[place] + visit
      zeros[place] = if raised <= max_count { raised } else { raised / 2 }
      prove is_in_ring(now.moved(0), before, ring, zeros, (place + 1) % 8)
    }
  }

  8 * laps
}

// Most of the time goes in waiting for states to come from memory, since each one holds the address
// of the next. The rest of this file loads them early, and changes no result.

const states_per_cache_line = 5

// This is for when `bit` is known, and what follows it isn't. It loads both of the target's exits,
// and the states that were cloned just after the target, since that's where it led then.
pub inline fn Machine.prefetch_beyond(self, bit: Bit) {
  target = Int(@states[@current].next[bit])
  for line in 1..=4 { @states.prefetch(target + 1 + line * states_per_cache_line) }
  @states.prefetch(@states[target].next[0])
  @states.prefetch(@states[target].next[1])
}

pub inline fn Machine.prefetch(self, state: Int) { @states.prefetch(state) }

// Returns where a bit leads from a state, and counts nothing. The state is only a guess, so it may
// be any number.
pub inline fn Machine.exit(self, state: u32, bit: Bit) -> u32 {
  if state < @states.size { @states[state].next[bit] } else { 0 }
}

// Returns the state that a new machine is in after a byte.
pub fn first_state_after(byte: u8) -> u32 { u32(byte) * tree_size }
