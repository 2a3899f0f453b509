// Why the narrowest cut is the cheapest set. Each set that blocks every back door has a cut whose
// capacity is its cost, and each cut of less than `unlimited` is such a set's.

part of cheapest

spec fn is_kept(dag: Dag, scope: Scope, parent: Int, child: Int) -> Bool {
  dag.has_arrow(parent, child) and parent != scope.cause and is_in(scope.is_relevant, child)
}

spec fn is_tie(dag: Dag, scope: Scope, node: Int, tied: Int) -> Bool {
  is_kept(dag, scope, node, tied)
    or (0 <= node < dag.size() and tied == node)
    or (is_in(scope.is_required, node) and (tied == scope.cause or tied == scope.effect))
}

spec fn are_ties(dag: Dag, scope: Scope, ties: [(Size, Size)]) -> Bool {
  (every tie in ties { is_tie(dag, scope, tie.0, tie.1) }) and every node in 0..dag.size() {
    every tied in 0..dag.size() {
      if is_tie(dag, scope, node, tied) { ties.has((node, tied)) }
    }
  }
}

spec fn is_laid(pipe: Pipe, from: Int, to: Int, capacity: Int) -> Bool {
  pipe.from == from and pipe.to == to and pipe.capacity == capacity
}

// These are the pipes that `pipes_for` returns.
spec fn are_pipes(allowed: [Bool], costs: [Cost], ties: [(Size, Size)], pipes: [Pipe]) -> Bool {
  size = costs.size
  pipes.size == size + 2 * ties.size
    and (every node in 0..size {
      is_laid(
        pipes[node],
        size + node,
        2 * size + node,
        if is_in(allowed, node) { costs[node] } else { unlimited },
      )
    })
    and every at, tie in ties {
      is_laid(pipes[size + at], tie.1, size + tie.0, unlimited)
        and is_laid(pipes[size + ties.size + at], 2 * size + tie.0, tie.1, unlimited)
    }
}

// A problem, and its network.
spec data Layout {
  dag: Dag,
  scope: Scope,
  allowed: List<Bool>,
  costs: List<Cost>,
  ties: List<(Size, Size)>,
  pipes: List<Pipe>,
}

spec fn Layout.is_sound(self) -> Bool {
  @scope.is_for(@dag)
    and @scope.has_within(@allowed)
    and @costs.size == @dag.size()
    and @costs.size <= max_nodes
    and are_ties(@dag, @scope, @ties)
    and are_pipes(@allowed, @costs, @ties, @pipes)
}

// The pipes that enter a side are just those of a set's members.
spec fn Layout.cuts_just(self, side: [Bool], set: [Bool]) -> Bool {
  every at, pipe in @pipes { pipe.enters(side) == is_in(set, at) }
}

// Over the first `count` pipes, a cut's capacity is the cost of its set.
proof fn capacity_is_total(layout: Layout, side: [Bool], set: [Bool], count: Int) {
  spec costs = layout.costs
  spec nodes = min(count, costs.size)

  require layout.is_sound(), is_subset(set, layout.allowed), layout.cuts_just(side, set)
  require 0 <= count <= layout.pipes.size
  decreases count

  claim capacity_into(layout.pipes[..count], side)
    == range_list(0, nodes).sum(node => if is_in(set, node) { costs[node] } else { 0 })
  claim if count == layout.pipes.size { capacity_into(layout.pipes, side) == total_of(costs, set) }

  if count > 0 { capacity_is_total(layout, side, set, count - 1) }
}

// Over the first `count` nodes, a part of a set costs less than the set, unless the rest is free.
pub proof fn part_costs_less(costs: [Cost], part: [Bool], set: [Bool], count: Int) {
  spec saved = range_list(0, count).sum(node => if is_in(set, node) { costs[node] } else { 0 })
    - range_list(0, count).sum(node => if is_in(part, node) { costs[node] } else { 0 })

  require is_subset(part, set), set.size == costs.size, 0 <= count <= costs.size
  decreases count

  claim saved >= 0
    and if saved == 0 {
      every node in 0..count { part[node] == set[node] or costs[node] == 0 }
    }

  if count > 0 { part_costs_less(costs, part, set, count - 1) }
}

// The side of the network that goes with a set, and with sides of the graph that it separates.
spec fn Layout.side_for(self, set: [Bool], sides: [Bool]) -> [Bool] {
  size = @costs.size
  near = is_in(sides, @scope.effect)
  range_list(0, 3 * size).map(node => if node < size {
    is_in(sides, node) == near
  } else if node < 2 * size {
    is_in(sides, node - size) == near and not is_in(set, node - size)
  } else {
    is_in(sides, node - 2 * size) == near or is_in(set, node - 2 * size)
  })
}

// Whether this is the sink's side of a cut that costs what the set does.
spec fn Layout.has_cut(self, set: [Bool], side: [Bool]) -> Bool {
  is_limited(3 * @costs.size, @pipes, @scope.cause, @scope.effect, side)
    and capacity_into(@pipes, side) == total_of(@costs, set)
}

proof fn set_gives_cut(layout: Layout, set: [Bool], sides: [Bool]) {
  require layout.is_sound(),
    is_subset(layout.scope.is_required, set),
    is_subset(set, layout.allowed)
  require layout.scope.separates(layout.dag, set, sides)
  claim layout.has_cut(set, layout.side_for(set, sides))

  Layout { costs, ties, pipes, .. } = layout
  side = layout.side_for(set, sides)

  capacity_is_total(layout, side, set, pipes.size)
}

// The set has the nodes whose own pipes enter the side.
spec fn Layout.is_read_from(self, side: [Bool], set: [Bool]) -> Bool {
  size = @costs.size
  side.size == 3 * size and set.size == size and every node in 0..size {
    set[node] == (not side[size + node] and side[2 * size + node])
  }
}

proof fn cut_gives_set(layout: Layout, side: [Bool], set: [Bool]) {
  spec size = layout.costs.size

  require layout.is_sound(), layout.is_read_from(side, set)
  require is_limited(3 * size, layout.pipes, layout.scope.cause, layout.scope.effect, side)

  claim is_subset(layout.scope.is_required, set) and is_subset(set, layout.allowed)
  claim layout.scope.separates(layout.dag, set, side[..size])
  claim capacity_into(layout.pipes, side) == total_of(layout.costs, set)
  claim every node in 0..size { set[node] or side[node] == side[size + node] }

  Layout { dag, scope, ties, pipes, .. } = layout

  // No unlimited pipe is cut, so a node that isn't a member keeps all that it ties on one side.
  prove every at, tie in ties {
    (side[tie.1] or not side[size + tie.0]) and (side[2 * size + tie.0] or not side[tie.1])
  } by {
    prove not pipes[size + at].enters(side) and not pipes[size + ties.size + at].enters(side)
  }

  prove every node in 0..size {
    every tied in 0..size {
      if is_tie(dag, scope, node, tied) { set[node] or side[tied] == side[size + node] }
    }
  }

  capacity_is_total(layout, side, set, pipes.size)
}

// The side is the one that `narrowest_side` returns, and the cut is read from it.
spec fn Layout.is_narrowest(self, side: [Bool], cut: [Bool]) -> Bool {
  @is_read_from(side, cut) and is_in(side, @scope.effect) and every each: List<Bool> {
    if is_limited(3 * @costs.size, @pipes, @scope.cause, @scope.effect, each) {
      is_as_narrow(@pipes, @scope.cause, side, each)
    }
  }
}

proof fn narrowest_is_choice(layout: Layout, side: [Bool], cut: [Bool]) {
  spec dag = layout.dag
  spec scope = layout.scope
  spec allowed = layout.allowed

  require layout.is_sound(), layout.is_narrowest(side, cut), is_choice(dag, scope, allowed, allowed)

  claim is_choice(dag, scope, allowed, cut)

  blocking_separates(dag, scope, allowed)
  prove every sides: List<Bool> {
    if scope.separates(dag, allowed, sides) { is_choice(dag, scope, allowed, cut) }
  } by {
    set_gives_cut(layout, allowed, sides)
    cut_gives_set(layout, side, cut)
    separating_blocks(dag, scope, cut, side[..layout.costs.size])
  }
}

// This holds of any part of the narrowest cut that still blocks every back door.
proof fn narrowest_is_cheapest(
  layout: Layout,
  side: [Bool],
  cut: [Bool],
  set: [Bool],
  other: [Bool],
) {
  spec dag = layout.dag
  spec scope = layout.scope
  spec costs = layout.costs

  require layout.is_sound(), layout.is_narrowest(side, cut), is_subset(set, cut)
  require is_choice(dag, scope, layout.allowed, set), is_choice(dag, scope, layout.allowed, other)

  claim beats(dag, scope.cause, scope.effect, scope.is_required, costs, set, other)

  part_costs_less(costs, set, cut, costs.size)
  blocking_separates(dag, scope, other)
  prove every sides: List<Bool> {
    if scope.separates(dag, other, sides) {
      beats(dag, scope.cause, scope.effect, scope.is_required, costs, set, other)
    }
  } by {
    set_gives_cut(layout, other, sides)
    cut_gives_set(layout, side, cut)
    if total_of(costs, set) == total_of(costs, other) and scope.is_minimal(dag, other) {
      // The narrowest side has the end of each member's pipe, so the other's side does too.
      prove is_subset(side, layout.side_for(other, sides))
      nearer_than_minimal(dag, scope, set, other, sides)
    }
  }
}
