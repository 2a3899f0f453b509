// Finds the cheapest set that blocks every back door, as the narrowest cut in a network of pipes.
//
// A node's arrows tie it and its children together, unless it's a member (see cuts.stet). So each
// node gets a pipe that's as wide as its cost, and unlimited pipes lead into that one and out of
// it, from and to each node that it ties. A required node also ties the cause to the effect, so
// that its pipe has to be cut.

part proofs/cheapest

import ./cuts { Scope, blocking_separates, nearer_than_minimal, separating_blocks }
import ./dag { Dag }
import ./flows { Pipe, capacity_into, is_as_narrow, is_limited, unlimited }
import ./rule { blocks_back_doors, has_no_spare_member, is_in, is_nearer, is_subset }

// No Map holds more names than this, so no total reaches `unlimited`.
pub const max_nodes = 1 << 32

pub const max_cost = 1_000_000_000

pub type Cost = Int where 0 <= it <= max_cost

pub spec fn total_of(costs: [Cost], set: [Bool]) -> Int {
  range_list(0, costs.size).sum(node => if is_in(set, node) { costs[node] } else { 0 })
}

// Whether a set has the required nodes and only allowed ones, and blocks every back door.
pub spec fn is_choice(dag: Dag, scope: Scope, allowed: [Bool], set: [Bool]) -> Bool {
  is_subset(scope.is_required, set)
    and is_subset(set, allowed)
    and blocks_back_doors(dag, scope.cause, scope.effect, set)
}

// Whether `set` costs no more than `other`, and is nearer the effect if `other` costs the same and
// has no spare member.
pub spec fn beats(
  dag: Dag,
  cause: Int,
  effect: Int,
  required: [Bool],
  costs: [Cost],
  set: [Bool],
  other: [Bool],
) -> Bool {
  total_of(costs, set) <= total_of(costs, other)
    and if total_of(costs, set) == total_of(costs, other)
        and has_no_spare_member(dag, cause, effect, required, other) {
          is_nearer(dag, cause, effect, set, other)
        }
}

pub fn add_up(costs: [Cost], set: [Bool]) -> Int {
  proved require set.size == costs.size, costs.size <= max_nodes
  claim result == total_of(costs, set)

  var total = 0
  for node, cost in costs {
    if set[node] { total += cost }
  }

  total
}

// Returns the cheapest part of `allowed` that still blocks every back door, and has the required
// nodes. It's minimal, and of equally cheap minimal sets, it's the one that's nearest the effect.
pub fn within(dag: Dag, scope: Scope, allowed: [Bool], costs: [Cost]) -> List<Bool> {
  proved require scope.is_for(dag),
    scope.has_within(allowed),
    is_choice(dag, scope, allowed, allowed)
  proved require costs.size == dag.size(), costs.size <= max_nodes
  claim is_choice(dag, scope, allowed, result) and scope.is_minimal(dag, result)
  claim every other: List<Bool> {
    if is_choice(dag, scope, allowed, other) {
      beats(dag, scope.cause, scope.effect, scope.is_required, costs, result, other)
    }
  }

  size = dag.size()
  ties = ties_of(dag, scope)
  pipes = pipes_for(allowed, costs, ties)
  side = flows.narrowest_side(3 * size, pipes, scope.cause, scope.effect)
  cut = List.filled_by(size, node => not side[size + node] and side[2 * size + node])
  spec layout = Layout { dag, scope, allowed, costs, ties, pipes }
  proof narrowest_is_choice(layout, side, cut)

  // A pipe of no width can be cut where no back door needs it, so the cut may have spare members.
  set = cuts.shrink(dag, scope, cut)
  prove every other: List<Bool> {
    if is_choice(dag, scope, allowed, other) {
      beats(dag, scope.cause, scope.effect, scope.is_required, costs, set, other)
    }
  } by {
    narrowest_is_cheapest(layout, side, cut, set, other)
  }

  set
}

// Returns each node paired with each node that it ties.
fn ties_of(dag: Dag, scope: Scope) -> List<(Size, Size)> {
  proved require scope.is_for(dag)
  claim are_ties(dag, scope, result)

  var ties = dag.arrows().filter(((parent, child)) => scope.keeps(parent, child))
  for done, is_required in scope.is_required {
    invariant every node: Size {
      every tied: Size {
        ties.has((node, tied))
          == (is_kept(dag, scope, node, tied) or (node < done and is_tie(dag, scope, node, tied)))
      }
    }

    ties.push((done, done))
    if is_required { ties.extend([(done, scope.cause), (done, scope.effect)]) }
  }

  ties
}

// The network has the graph's nodes, then the start of each one's pipe, and then the end of each.
fn pipes_for(allowed: [Bool], costs: [Cost], ties: [(Size, Size)]) -> List<Pipe> {
  proved require allowed.size == costs.size, costs.size <= max_nodes
  proved require every tie in ties { tie.0 < costs.size and tie.1 < costs.size }
  claim are_pipes(allowed, costs, ties, result)
  claim every pipe in result { pipe.from < 3 * costs.size and pipe.to < 3 * costs.size }

  size = costs.size
  own = List.filled_by(size, node => Pipe {
    from: size + node,
    to: 2 * size + node,
    capacity: if allowed[node] { costs[node] } else { unlimited },
  })

  inward = ties.map(((node, tied)) => Pipe { from: tied, to: size + node, capacity: unlimited })
  outward =
    ties.map(((node, tied)) => Pipe { from: 2 * size + node, to: tied, capacity: unlimited })
  own + inward + outward
}
