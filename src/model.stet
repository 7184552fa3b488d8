// What the machine has to do, in plain numbers. This is never built: machine.stet is proved to
// follow it, and shares none of its code or constants. A count of 256 is one visit.

pub spec data Route { to: Int, count: Int }

pub spec data Node { zero: Route, one: Route }

pub spec fn Node.route(self, bit: Int) -> Route {
  if bit == 0 { @zero } else { @one }
}

pub spec fn Node.total(self) -> Int { @zero.count + @one.count }

spec fn Node.with_route(self, bit: Int, route: Route) -> Node {
  if bit == 0 { Node { zero: route, one: @one } } else { Node { zero: @zero, one: route } }
}

pub spec fn Node.with_counts(self, zeros: Int, ones: Int) -> Node {
  Node { zero: Route { to: @zero.to, count: zeros }, one: Route { to: @one.to, count: ones } }
}

pub spec fn Node.redirected(self, bit: Int, to: Int) -> Node {
  @with_route(bit, Route { to, count: @route(bit).count })
}

// Adds a visit, and halves both counts if that makes over 64.
pub spec fn Node.visited(self, bit: Int) -> Node {
  zeros = @zero.count + if bit == 0 { 256 } else { 0 }
  ones = @one.count + if bit == 0 { 0 } else { 256 }
  if @route(bit).count + 256 > 64 * 256 {
    @with_counts(zeros / 2, ones / 2)
  } else {
    @with_counts(zeros, ones)
  }
}

// The clone for a route with this count gets that route's share, rounded down.
pub spec fn Node.clone(self, uses: Int) -> Node {
  if @total() <= 0 { return self }
  @with_counts(@zero.count * uses / @total(), @one.count * uses / @total())
}

pub spec fn Node.less(self, other: Node) -> Node {
  @with_counts(@zero.count - other.zero.count, @one.count - other.one.count)
}

// In 65,536ths.
pub spec fn Node.chance_of_zero(self) -> Int {
  if @total() < 0 { 0 } else { (@zero.count + 3) * 65_536 / (@total() + 6) }
}

pub spec data Model {
  nodes: List<Node>,
  current: Int,
  capacity: Int,
  route_threshold: Int,
  others_threshold: Int,
}

pub spec fn Model.is_full(self) -> Bool { @nodes.size >= @capacity }

pub spec fn Model.has(self, index: Int) -> Bool { 0 <= index < @nodes.size }

// Whether the bit's route leads from one state to another, as it always does in a real machine.
pub spec fn Model.can_follow(self, bit: Int) -> Bool {
  @has(@current)
    and @has(@nodes[@current].route(bit).to)
    and @nodes[@current].route(bit).to != @current
}

pub spec fn Model.predict(self) -> Int {
  if @has(@current) { @nodes[@current].chance_of_zero() } else { 0 }
}

// There's room, and both thresholds are met.
pub spec fn Model.is_clone_due(self, bit: Int) -> Bool {
  if not @can_follow(bit) or @is_full() { return false }
  route = @nodes[@current].route(bit)
  route.count >= 256 * @route_threshold
    and @nodes[route.to].total() - route.count >= 256 * @others_threshold
}

// Splits the route's target in two, and leads the route to the new one.
pub spec fn Model.cloned(self, bit: Int) -> Model {
  if not @can_follow(bit) { return self }
  route = @nodes[@current].route(bit)
  clone = @nodes[route.to].clone(route.count)
  nodes = @nodes
    .with_item_at(route.to, @nodes[route.to].less(clone))
    .with_item_at(@current, @nodes[@current].redirected(bit, @nodes.size))
  Model { ..self, nodes: nodes + [clone] }
}

// Counts the bit, and follows its route.
pub spec fn Model.moved(self, bit: Int) -> Model {
  if not @has(@current) { return self }
  node = @nodes[@current]
  Model {
    ..self,
    nodes: @nodes.with_item_at(@current, node.visited(bit)),
    current: node.route(bit).to,
  }
}

pub spec fn Model.after(self, bit: Int) -> Model {
  if @is_clone_due(bit) { @cloned(bit).moved(bit) } else { @moved(bit) }
}

pub spec fn Model.after_zeros(self, count: Int) -> Model {
  decreases count

  if count <= 0 { self } else { @after_zeros(count - 1).after(0) }
}

pub proof fn zeros_add_up(model: Model, first: Int, second: Int) {
  require first >= 0 and second >= 0

  claim model.after_zeros(first).after_zeros(second) == model.after_zeros(first + second)
}

// Returns how often the whole machine has seen a bit.
pub spec fn Model.count(self, bit: Int) -> Int { @nodes.sum(node => node.route(bit).count) }

// The harm: cloning never makes or loses a count, anywhere in the machine.
pub proof fn cloning_conserves_counts(model: Model, bit: Int) {
  claim model.cloned(bit).count(0) == model.count(0)
  claim model.cloned(bit).count(1) == model.count(1)
}
