// Why the set that's nearest the effect says which members a minimal set can have together.

part of cuts

// Whether a node would be in the effect's region, if its own arrows weren't cut.
pub spec fn Scope.is_near(self, dag: Dag, cut: [Bool], node: Int) -> Bool {
  opaque

  every side: List<Bool> {
    if @respects(dag, cut, side) and not @is_split(dag, side, node) {
      is_in(side, node) == is_in(side, @effect)
    }
  }
}

// Whether each member of a set is near, apart from the required ones.
pub spec fn Scope.are_near(self, dag: Dag, cut: [Bool], set: [Bool]) -> Bool {
  every node in 0..set.size {
    if set[node] and not is_in(@is_required, node) { @is_near(dag, cut, node) }
  }
}

// Whether one of a node's arrows crosses from one side to the other.
spec fn Scope.is_split(self, dag: Dag, side: [Bool], node: Int) -> Bool {
  any child in 0..dag.size() { @crosses(dag, side, node, child) }
}

// The effect's region only grows as fewer arrows are cut.
pub proof fn stay_near(
  dag: Dag,
  scope: Scope,
  cut: [Bool],
  set: [Bool],
  smaller_cut: [Bool],
  smaller_set: [Bool],
) {
  require scope.are_near(dag, cut, set), is_subset(smaller_cut, cut), is_subset(smaller_set, set)
  claim scope.are_near(dag, smaller_cut, smaller_set)
}

// If the nearest set lacked a near member of another, joining their sides would show that the other
// doesn't need it.
proof fn joins_sides(
  dag: Dag,
  scope: Scope,
  cut: [Bool],
  nearest: [Bool],
  near_side: [Bool],
  set: [Bool],
  side: [Bool],
  node: Int,
) {
  require scope.is_for(dag), scope.has_within(cut), scope.are_near(dag, cut, nearest)
  require is_subset(nearest, cut), scope.separates(dag, nearest, near_side)
  require is_subset(scope.is_required, set), is_subset(set, cut), scope.separates(dag, set, side)
  require is_in(set, node), not scope.is_required[node], not nearest[node]
  require scope.is_near(dag, cut, node)
  claim blocks_back_doors(dag, scope.cause, scope.effect, set.with_item_at(node, false))

  effect = scope.effect
  prove scope.respects(dag, cut, near_side) and scope.respects(dag, cut, side)
  prove not scope.is_split(dag, near_side, node)
  prove every other in 0..dag.size() {
    if nearest[other] and not set[other] { side[other] == side[effect] }
  } by {
    prove scope.is_near(dag, cut, other) and not scope.is_split(dag, side, other)
  }

  joined = range_list(0, dag.size())
    .map(other => side[other] == side[effect] or near_side[other] == near_side[effect])
  separating_blocks(dag, scope, set.with_item_at(node, false), joined)
}

// The nearest set has each near member of every minimal one.
pub proof fn nearest_has(
  dag: Dag,
  scope: Scope,
  cut: [Bool],
  nearest: [Bool],
  set: [Bool],
  node: Int,
) {
  require scope.is_for(dag), scope.has_within(cut)
  require scope.is_minimal(dag, nearest), is_subset(nearest, cut), scope.are_near(dag, cut, nearest)
  require scope.is_minimal(dag, set), is_subset(set, cut), is_in(set, node)
  require scope.is_required[node] or scope.is_near(dag, cut, node)
  claim nearest[node]

  blocking_separates(dag, scope, nearest)
  blocking_separates(dag, scope, set)
  if not nearest[node] {
    smaller = set.with_item_at(node, false)
    prove every near_side: List<Bool> {
      every side: List<Bool> {
        if scope.separates(dag, nearest, near_side) and scope.separates(dag, set, side) {
          blocks_back_doors(dag, scope.cause, scope.effect, smaller)
        }
      }
    } by {
      joins_sides(dag, scope, cut, nearest, near_side, set, side, node)
    }
  }
}

// A set is nearer the effect than a minimal one, if its other members are on the effect's side of
// that one. If a member of the minimal set were on the effect's side too, it could be dropped.
pub proof fn nearer_than_minimal(
  dag: Dag,
  scope: Scope,
  nearest: [Bool],
  set: [Bool],
  side: [Bool],
) {
  spec effect = scope.effect

  require scope.is_for(dag), scope.has_within(nearest), scope.has_within(set)
  require blocks_back_doors(dag, scope.cause, effect, nearest)
  require scope.is_minimal(dag, set), scope.separates(dag, set, side)
  require every node in 0..dag.size() {
    if nearest[node] and not set[node] { side[node] == side[effect] }
  }

  claim is_nearer(dag, scope.cause, effect, nearest, set)

  blocking_separates(dag, scope, nearest)
  prove every near_side: List<Bool> {
    every node in 0..dag.size() {
      if scope.separates(dag, nearest, near_side) and set[node] and not nearest[node] {
        is_shielded(dag, scope.cause, effect, nearest, node)
      }
    }
  } by {
    if near_side[node] == near_side[effect] {
      joined = range_list(0, dag.size())
        .map(other => side[other] == side[effect] or near_side[other] == near_side[effect])
      separating_blocks(dag, scope, set.with_item_at(node, false), joined)
      prove not scope.is_minimal(dag, set)
    } else {
      far_side_is_apart(dag, scope, nearest, near_side, node)
    }
  }
}

// A member that isn't relevant could be dropped.
pub proof fn minimal_is_relevant(dag: Dag, scope: Scope, set: [Bool]) {
  require scope.is_for(dag), scope.is_minimal(dag, set)
  require not is_in(set, scope.cause), not is_in(set, scope.effect)
  claim scope.has_within(set)

  relevant_part = range_list(0, dag.size()).map(node => set[node] and scope.is_relevant[node])

  wider_blocks(dag, scope, set, relevant_part)
}
