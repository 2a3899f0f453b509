// Finds the cheapest set that blocks every back door, as the narrowest cut in a network of pipes.
//
// A node's arrows tie it and its children together, unless it's a member (see cuts.stet). So each
// node gets a pipe that's as wide as its cost, and unlimited pipes lead into that one and out of
// it, from and to each node that it ties. A required node also ties the cause to the effect, so
// that its pipe has to be cut.

import ./cuts { Scope }
import ./dag { Dag }
import ./flows { Pipe, unlimited }
import ./rule { is_in }

pub const max_cost = 1_000_000_000

pub type Cost = Int where 1 <= it <= max_cost

pub spec fn total_of(costs: [Cost], set: [Bool]) -> Int {
  range_list(0, costs.size).sum(node => if is_in(set, node) { costs[node] } else { 0 })
}

pub fn add_up(costs: [Cost], set: [Bool]) -> Int {
  var total = 0
  for node, cost in costs {
    if set[node] { total += cost }
  }

  total
}

// Returns the cheapest part of `allowed` that still blocks every back door, and has the required
// nodes. Of equally cheap sets, it's the one that's nearest the effect.
pub fn within(dag: Dag, scope: Scope, allowed: [Bool], costs: [Cost]) -> List<Bool> {
  size = dag.size()
  pipes = pipes_for(allowed, costs, ties_of(dag, scope))
  side = flows.narrowest_side(3 * size, pipes, scope.cause, scope.effect)
  List.filled_by(size, node => not side[size + node] and side[2 * size + node])
}

// Returns each node paired with each node that it ties.
fn ties_of(dag: Dag, scope: Scope) -> List<(Size, Size)> {
  var ties = dag.arrows().filter(((parent, child)) => scope.keeps(parent, child))
  for node, is_required in scope.is_required {
    ties.push((node, node))
    if is_required { ties.extend([(node, scope.cause), (node, scope.effect)]) }
  }

  ties
}

// The network has the graph's nodes, then the start of each one's pipe, and then the end of each.
fn pipes_for(allowed: [Bool], costs: [Cost], ties: [(Size, Size)]) -> List<Pipe> {
  size = costs.size
  own = List.filled_by(size, node => Pipe {
    from: size + node,
    to: 2 * size + node,
    capacity: if allowed[node] { costs[node] } else { unlimited },
  })

  inward = ties.map(((node, tied)) => Pipe { from: tied, to: size + node, capacity: unlimited })
  outward =
    ties.map(((node, tied)) => Pipe { from: 2 * size + node, to: tied, capacity: unlimited })
  own + inward + outward
}
