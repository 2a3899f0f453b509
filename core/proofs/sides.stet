// Why cutting arrows is the same as blocking back doors. These lemmas give the two directions.

part of cuts

// Each arrow that's in scope and isn't cut has both of its ends on the same side.
pub spec fn Scope.respects(self, dag: Dag, cut: [Bool], side: [Bool]) -> Bool {
  side.size == dag.size() and every parent in 0..dag.size() {
    every child in 0..dag.size() {
      if dag.has_arrow(parent, child)
          and parent != @cause
          and is_in(@is_relevant, child)
          and not is_in(cut, parent) {
        side[parent] == side[child]
      }
    }
  }
}

// The sides show that the cut keeps the cause apart from the effect.
pub spec fn Scope.separates(self, dag: Dag, cut: [Bool], side: [Bool]) -> Bool {
  @respects(dag, cut, side) and is_in(side, @cause) != is_in(side, @effect)
}

proof fn ancestors_are_relevant(dag: Dag, scope: Scope, parent: Int, child: Int) {
  require scope.is_for(dag),
    0 <= child < dag.size(),
    scope.is_relevant[child],
    0 <= parent < dag.size()
  require dag.leads(parent, child) or dag.has_arrow(parent, child)
  claim scope.is_relevant[parent]

  // The child leads to the cause, the effect or a required node.
  prove every end in 0..dag.size() {
    if dag.leads(child, end) { dag.leads(parent, end) }
  } by {
    leads_on(dag, parent, child, end)
  }
}

// An open path that uses no cut arrow stays on the side where it starts, until it falls out of
// scope for good.
proof fn stays_on_its_side(
  dag: Dag,
  scope: Scope,
  cut: [Bool],
  fixed: [Bool],
  side: [Bool],
  path: [Size],
  at: Int,
) {
  require scope.is_for(dag), scope.respects(dag, cut, side), is_subset(fixed, scope.is_relevant)
  require is_path(dag, path),
    is_open(dag, path, fixed),
    scope.is_relevant[path[0]],
    0 <= at < path.size
  require every i in 1..path.size {
    min(path[i - 1], path[i]) != scope.cause and not is_in(cut, min(path[i - 1], path[i]))
  }

  decreases at
  claim if scope.is_relevant[path[at]] {
    side[path[at]] == side[path[0]]
  } else {
    at > 0 and path[at - 1] < path[at]
  }

  if at > 0 {
    stays_on_its_side(dag, scope, cut, fixed, side, path, at - 1)
    before = path[at - 1]
    here = path[at]
    parent = min(before, here)
    child = max(before, here)
    if scope.is_relevant[child] { ancestors_are_relevant(dag, scope, parent, child) }
  }
}

pub proof fn separating_blocks(dag: Dag, scope: Scope, cut: [Bool], side: [Bool]) {
  require scope.is_for(dag), scope.has_within(cut), scope.separates(dag, cut, side)
  claim blocks_back_doors(dag, scope.cause, scope.effect, cut)

  prove every path: List<Size> {
    if is_open_back_door(dag, path, scope.cause, scope.effect, cut) {
      side[scope.effect] == side[scope.cause]
    }
  } by {
    stays_on_its_side(dag, scope, cut, cut, side, path, path.size - 1)
  }
}

// Given a cut and the cause, the effect is independent of a relevant node on the cause's side.
pub proof fn far_side_is_apart(dag: Dag, scope: Scope, cut: [Bool], side: [Bool], node: Int) {
  require scope.is_for(dag), scope.has_within(cut), scope.respects(dag, cut, side)
  require is_in(scope.is_relevant, node), node != scope.cause, not cut[node]
  require side[node] != side[scope.effect]
  claim is_shielded(dag, scope.cause, scope.effect, cut, node)

  fixed = cut.with_item_at(scope.cause, true)
  prove every path: List<Size> {
    if is_path(dag, path)
        and path[0] == scope.effect
        and path[path.size - 1] == node
        and is_open(dag, path, fixed) {
      side[node] == side[scope.effect]
    }
  } by {
    stays_on_its_side(dag, scope, cut, fixed, side, path, path.size - 1)
  }
}

// Whether a path that the gates allow gets from the cause to a node, and isn't falling there unless
// `may_fall` is true.
spec fn reaches(dag: Dag, gates: Gates, cause: Int, node: Int, may_fall: Bool) -> Bool {
  opaque

  any path: List<Size> { arrives(dag, gates, path, cause, node, may_fall) }
}

spec fn arrives(
  dag: Dag,
  gates: Gates,
  path: [Size],
  cause: Int,
  node: Int,
  may_fall: Bool,
) -> Bool {
  is_path(dag, path)
    and gates.allows(path)
    and path[0] == cause
    and path[path.size - 1] == node
    and (may_fall or not gates.tip_at(path, path.size - 1).is_falling)
}

proof fn arriving_reaches(
  dag: Dag,
  gates: Gates,
  path: [Size],
  cause: Int,
  node: Int,
  may_fall: Bool,
) {
  require arrives(dag, gates, path, cause, node, may_fall)
  claim reaches(dag, gates, cause, node, may_fall)

  pigeonhole_in_range(path, each => each, 0, dag.size())
}

proof fn keeps_falling(dag: Dag, gates: Gates, path: [Size], earlier: Int, later: Int) {
  require gates.suits(dag),
    is_path(dag, path),
    gates.allows(path),
    0 <= earlier <= later < path.size
  require gates.tip_at(path, earlier).is_falling
  decreases later
  claim gates.tip_at(path, later).is_falling

  if earlier < later { keeps_falling(dag, gates, path, earlier, later - 1) }
}

// A path can take one more step. If it has been to that node already, it's cut short there instead.
proof fn path_goes_on(dag: Dag, gates: Gates, path: [Size], cause: Int, node: Int, next: Size) {
  require gates.suits(dag),
    dag.joins(node, next),
    not gates.is_shut[min(node, next)],
    not gates.is_barred[next]
  require arrives(dag, gates, path, cause, node, node < next)
  claim reaches(dag, gates, cause, next, node < next and not gates.is_opened[next])

  may_fall = node < next and not gates.is_opened[next]
  if path.find(next) is some(at) {
    if gates.tip_at(path, at).is_falling { keeps_falling(dag, gates, path, at, path.size - 1) }
    arriving_reaches(dag, gates, path[..at + 1], cause, next, may_fall)
  } else {
    arriving_reaches(dag, gates, path + [next], cause, next, may_fall)
  }
}

proof fn reaches_next(dag: Dag, gates: Gates, cause: Int, node: Int, next: Size) {
  require gates.suits(dag),
    dag.joins(node, next),
    not gates.is_shut[min(node, next)],
    not gates.is_barred[next]
  require reaches(dag, gates, cause, node, node < next)
  claim reaches(dag, gates, cause, next, true)
  claim if next < node or gates.is_opened[next] { reaches(dag, gates, cause, next, false) }

  may_fall = node < next and not gates.is_opened[next]
  prove every path: List<Size> {
    if arrives(dag, gates, path, cause, node, node < next) {
      reaches(dag, gates, cause, next, may_fall)
    }
  } by {
    path_goes_on(dag, gates, path, cause, node, next)
  }
}

// A path climbs from the cause to any of its ancestors that has no fixed descendant.
proof fn climbs(dag: Dag, gates: Gates, cause: Size, fixed: [Bool], node: Size) {
  require gates.are_behind(dag, cause, fixed), fixed.size == dag.size(), cause < dag.size()
  require node < dag.size(), dag.leads(node, cause), node == cause or not gates.is_opened[node]
  decreases dag.size() - node
  claim reaches(dag, gates, cause, node, false)

  if node == cause {
    arriving_reaches(dag, gates, [cause], cause, cause, false)
  } else {
    prove every child in 0..dag.size() {
      if dag.has_arrow(node, child) and dag.leads(child, cause) {
        reaches(dag, gates, cause, node, false)
      }
    } by {
      climbs(dag, gates, cause, fixed, child)
      reaches_next(dag, gates, cause, child, node)
    }
  }
}

// A path falls to any descendant of a node that has no fixed one, and isn't the cause's ancestor.
proof fn falls(dag: Dag, gates: Gates, cause: Size, fixed: [Bool], node: Size, end: Size) {
  require gates.are_behind(dag, cause, fixed), fixed.size == dag.size(), node < dag.size()
  require dag.leads(node, end), not dag.leads(node, cause), not gates.is_opened[node]
  require reaches(dag, gates, cause, node, true)
  decreases dag.size() - node
  claim reaches(dag, gates, cause, end, true)

  if node != end {
    prove dag.leads(node, node) and not fixed[node]
    prove every child in 0..dag.size() {
      if dag.has_arrow(node, child) and dag.leads(child, end) {
        reaches(dag, gates, cause, end, true)
      }
    } by {
      reaches_next(dag, gates, cause, node, child)
      falls(dag, gates, cause, fixed, child, end)
    }
  }
}

spec fn gates_behind(dag: Dag, cause: Size, fixed: [Bool]) -> Gates {
  Gates {
    is_shut: range_list(0, dag.size()).map(node => node == cause or is_in(fixed, node)),
    is_opened: range_list(0, dag.size()).map(node => dag.leads_into(node, fixed)),
    is_barred: range_list(0, dag.size()).map(_ => false),
  }
}

// If every back door is blocked, the nodes that open paths reach from the cause are one side.
pub proof fn blocking_separates(dag: Dag, scope: Scope, fixed: [Bool]) {
  require scope.is_for(dag), is_subset(scope.is_required, fixed), not fixed[scope.effect]
  require blocks_back_doors(dag, scope.cause, scope.effect, fixed)
  claim any side: List<Bool> { scope.separates(dag, fixed, side) }

  cause = scope.cause
  gates = gates_behind(dag, cause, fixed)
  prove every node in 0..dag.size() {
    every child in 0..dag.size() {
      if dag.has_arrow(node, child) and dag.leads_into(child, fixed) { dag.leads_into(node, fixed) }
    }
  }

  arriving_reaches(dag, gates, [cause], cause, cause, true)
  prove every path: List<Size> { not arrives(dag, gates, path, cause, scope.effect, true) } by {
    allows_open_back_doors(dag, gates, cause, scope.effect, fixed, path)
  }

  prove not reaches(dag, gates, cause, scope.effect, true)

  side = range_list(0, dag.size()).map(node => reaches(dag, gates, cause, node, true))
  prove every parent in 0..dag.size() {
    every child in 0..dag.size() {
      if dag.has_arrow(parent, child)
          and parent != cause
          and scope.is_relevant[child]
          and not fixed[parent] {
        side[parent] == side[child]
      }
    }
  } by {
    if side[parent] { reaches_next(dag, gates, cause, parent, child) }
    if side[child] {
      if gates.is_opened[child] {
        // No path is falling at an opened node.
        prove reaches(dag, gates, cause, child, false)
      } else if dag.leads(child, cause) {
        climbs(dag, gates, cause, fixed, child)
      } else {
        falls(dag, gates, cause, fixed, child, scope.effect)
      }

      reaches_next(dag, gates, cause, child, parent)
    }
  }
}

// A set that blocks every back door still does if it loses irrelevant nodes, or gains relevant
// ones.
pub proof fn wider_blocks(dag: Dag, scope: Scope, fixed: [Bool], wider: [Bool]) {
  require scope.is_for(dag),
    is_subset(scope.is_required, fixed),
    not fixed[scope.effect],
    scope.has_within(wider)
  require every node in 0..dag.size() {
    if fixed[node] and scope.is_relevant[node] { wider[node] }
  }

  require blocks_back_doors(dag, scope.cause, scope.effect, fixed)
  claim blocks_back_doors(dag, scope.cause, scope.effect, wider)

  blocking_separates(dag, scope, fixed)

  prove every side: List<Bool> {
    if scope.separates(dag, fixed, side) {
      blocks_back_doors(dag, scope.cause, scope.effect, wider)
    }
  } by {
    separating_blocks(dag, scope, wider, side)
  }
}

// However the nodes are put on sides, all of `inside` is on the same one as `start`.
spec fn Scope.holds_together(self, dag: Dag, cut: [Bool], start: Size, inside: [Bool]) -> Bool {
  every side: List<Bool> {
    if @respects(dag, cut, side) {
      every node in 0..dag.size() {
        if is_in(inside, node) { side[node] == is_in(side, start) }
      }
    }
  }
}

spec fn Scope.crosses(self, dag: Dag, side: [Bool], parent: Int, child: Int) -> Bool {
  dag.has_arrow(parent, child)
    and parent != @cause
    and is_in(@is_relevant, child)
    and is_in(side, parent) != is_in(side, child)
}

// A node that borders on both regions would join them if its arrows weren't cut.
proof fn is_needed(
  dag: Dag,
  scope: Scope,
  effect_region: [Bool],
  cause_region: [Bool],
  cut: [Bool],
  near_effect: [Bool],
  smaller: [Bool],
  dropped: Int,
) {
  require scope.is_for(dag),
    is_subset(scope.is_required, smaller),
    not smaller[scope.effect],
    not is_in(smaller, dropped)
  require is_subset(smaller, cut), is_subset(smaller, near_effect)
  require scope.holds_together(dag, cut, scope.effect, effect_region)
  require scope.holds_together(dag, near_effect, scope.cause, cause_region)
  require any child in 0..dag.size() { scope.crosses(dag, effect_region, dropped, child) }
  require any child in 0..dag.size() { scope.crosses(dag, cause_region, dropped, child) }
  claim not blocks_back_doors(dag, scope.cause, scope.effect, smaller)

  // The dropped node is on the same side as each region.
  prove every side: List<Bool> {
    if scope.respects(dag, smaller, side) {
      side[scope.cause] == side[dropped] and side[dropped] == side[scope.effect]
    }
  }

  if blocks_back_doors(dag, scope.cause, scope.effect, smaller) {
    blocking_separates(dag, scope, smaller)
  }
}

spec fn lists(nodes: [Size], set: [Bool]) -> Bool {
  (every node in nodes { is_in(set, node) }) and every node in 0..set.size {
    if set[node] { nodes.has(node) }
  }
}
