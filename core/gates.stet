// The rule of d-separation, put in a form that a search can apply one arrow at a time.
//
// A path is open if none of its arrows starts at a fixed node, and wherever two arrowheads meet,
// that node is fixed or leads to one that is. So a path that follows an arrow into any other node
// can only go on along arrows. We say that it's *falling*.

part proofs/gates

import ./dag { Dag }
import ./rule { is_in, is_open, is_open_back_door, is_path }

// Where an open path may go.
pub data Gates {
  // No arrow that starts at one of these nodes may be crossed, in either direction.
  is_shut: List<Bool>,
  // Two arrowheads may meet at these nodes.
  is_opened: List<Bool>,
  // No path may enter these nodes.
  is_barred: List<Bool>,
}

// The end of a path, which is all that decides where it can go next.
pub data Tip { node: Size, is_falling: Bool = false }

pub fn Gates.given(dag: Dag, fixed: [Bool]) -> Gates {
  require fixed.size == dag.size()
  claim result.suits(dag) and result.opens_for(dag, fixed) and result.is_shut == fixed

  Gates {
    is_shut: fixed,
    is_opened: dag.ancestors(fixed),
    is_barred: List.filled(dag.size(), false),
  }
}

// The same, for just the paths that leave `cause` against an arrow. A path never comes back to its
// start, so those are the ones that cross no arrow that starts there.
pub fn Gates.behind(dag: Dag, cause: Size, fixed: [Bool]) -> Gates {
  require cause < dag.size(), fixed.size == dag.size()
  claim result.are_behind(dag, cause, fixed)

  var gates = Gates.given(dag, fixed)
  gates.is_shut[cause] = true
  gates
}

// Returns the tip of a path that goes on to a neighbor, or none if that would block it.
pub fn Gates.step(self, tip: Tip, neighbor: Size) -> Tip? {
  require tip.node < @is_shut.size, neighbor < @is_shut.size
  require @is_opened.size == @is_shut.size, @is_barred.size == @is_shut.size
  claim never panics

  if @is_barred[neighbor] { return none }
  if neighbor > tip.node {
    if @is_shut[tip.node] { return none }
    Tip { node: neighbor, is_falling: not @is_opened[neighbor] }
  } else {
    if tip.is_falling or @is_shut[neighbor] { return none }
    Tip { node: neighbor }
  }
}

// Returns each tip that a path can go on to.
pub fn Gates.steps(self, dag: Dag, tip: Tip) -> List<Tip> {
  require tip.node < dag.size(), @is_shut.size == dag.size()
  require @is_opened.size == dag.size(), @is_barred.size == dag.size()
  claim every next in result {
    dag.joins(tip.node, next.node) and @step(tip, next.node) == next
  }

  claim every node in 0..dag.size() {
    if dag.joins(tip.node, node) and @step(tip, node) is some(next) { result.has(next) }
  }

  dag.neighbors(tip.node).filter_map(neighbor => @step(tip, neighbor))
}
