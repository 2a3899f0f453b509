// Finds open paths, breadth first, in time that's linear in the size of the graph.
//
// A path is open if none of its arrows starts at a fixed node, and wherever two arrowheads meet,
// that node is fixed or leads to one that is. So a path that follows an arrow into any other node
// can only go on along arrows. We say that it's *falling*.

import ./dag { Dag }

// Where an open path may go.
pub data Gates {
  // No arrow that starts at one of these nodes may be crossed, in either direction.
  is_shut: List<Bool>,
  // Two arrowheads may meet at these nodes.
  is_opened: List<Bool>,
  // No path may enter these nodes.
  is_barred: List<Bool>,
}

pub fn Gates.given(dag: Dag, fixed: [Bool]) -> Gates {
  Gates {
    is_shut: fixed,
    is_opened: dag.ancestors(fixed),
    is_barred: List.filled(dag.size(), false),
  }
}

// The same, for just the paths that leave `cause` against an arrow. A path never comes back to its
// start, so those are the ones that cross no arrow that starts there.
pub fn Gates.behind(dag: Dag, cause: Size, fixed: [Bool]) -> Gates {
  var gates = Gates.given(dag, fixed)
  gates.is_shut[cause] = true
  gates
}

// The end of a path, which is all that decides where it can go next.
pub data Tip { node: Size, is_falling: Bool = false }

// Returns the tip of a path that goes on to a neighbor, or none if that would block it.
pub fn Gates.step(self, tip: Tip, neighbor: Size) -> Tip? {
  if @is_barred[neighbor] { return none }
  if neighbor > tip.node {
    if @is_shut[tip.node] { return none }
    Tip { node: neighbor, is_falling: not @is_opened[neighbor] }
  } else {
    if tip.is_falling or @is_shut[neighbor] { return none }
    Tip { node: neighbor }
  }
}

// `previous` is the position of the visit that this one was reached from.
type Visit { tip: Tip, previous: Size? }

// All the tips that open paths reach, nearest first.
pub type Search {
  visits: List<Visit>,
  // The position of each node's latest visit.
  latest: List<Size?>,
}

pub fn Search.run(dag: Dag, gates: Gates, starts: [Tip]) -> Search {
  var search = Search { visits: [], latest: List.filled(dag.size(), none) }
  for tip in starts { search.offer(Visit { tip, previous: none }) }

  var at: Size = 0
  while at < search.visits.size {
    tip = search.visits[at].tip
    for neighbor in dag.neighbors(tip.node) {
      if gates.step(tip, neighbor) is some(next) { search.offer(Visit { tip: next, previous: at }) }
    }

    at += 1
  }

  search
}

// A node is only visited again if it was first reached by a falling path and now isn't. A path
// never stops falling, so the second one can't have come through the first, and no path repeats a
// node.
fn Search.offer(edit self, visit: Visit) {
  if @covers(visit.tip) { return }
  @latest[visit.tip.node] = @visits.size
  @visits.push(visit)
}

// Whether the search has been to this tip, or to one that can go everywhere that it can.
fn Search.covers(self, tip: Tip) -> Bool {
  @latest[tip.node] is some(at) and (tip.is_falling or not @visits[at].tip.is_falling)
}

pub fn Search.has_reached(self, node: Size) -> Bool { @latest[node] is not none }

// Returns a shortest open path from one of the starts to one of the goals.
pub fn Search.path_to(self, goals: [Bool]) -> List<Size>? {
  var at = try @visits.find_where(visit => goals[visit.tip.node])
  var path: List<Size> = [@visits[at].tip.node]
  while @visits[at].previous is some(previous) {
    at = previous
    path.push(@visits[at].tip.node)
  }

  path.reversed()
}

// Returns a tip for each node of a set, for the paths that start there.
pub fn tips_of(set: [Bool]) -> List<Tip> {
  var tips = List<Tip>()
  for node, is_member in set {
    if is_member { tips.push(Tip { node }) }
  }

  tips
}

// Returns a shortest path from `left` to `right` that's open while `fixed` is held fixed.
pub fn open_path(dag: Dag, left: [Bool], right: [Bool], fixed: [Bool]) -> List<Size>? {
  Search.run(dag, Gates.given(dag, fixed), tips_of(left)).path_to(right)
}

// Returns the nodes that aren't fixed, and that no open path from `left` reaches.
pub fn separated(dag: Dag, left: [Bool], fixed: [Bool]) -> List<Bool> {
  search = Search.run(dag, Gates.given(dag, fixed), tips_of(left))
  List.filled_by(dag.size(), node => not fixed[node] and not search.has_reached(node))
}
