// Finds open paths, breadth first, in time that's linear in the size of the graph.

part proofs/search

import ./dag { Dag }
import ./gates { Gates, Tip }
import ./rule { are_disjoint, connects, is_in, is_open, is_path, is_reached }

// Returns a shortest path from `left` to `right` that's open while `fixed` is held fixed.
pub fn open_path(dag: Dag, left: [Bool], right: [Bool], fixed: [Bool]) -> List<Size>? {
  require left.size == dag.size(), right.size == dag.size(), fixed.size == dag.size()
  claim if result is some(path) { connects(dag, path, left, right, fixed) }
  claim if result is none and are_disjoint(left, fixed) and are_disjoint(right, fixed) {
    every path: List<Size> { not connects(dag, path, left, right, fixed) }
  }

  gates = Gates.given(dag, fixed)
  prove every path: List<Size> { gates.matches_rule(dag, fixed, path) }

  shortest_path(dag, gates, tips_of(left), right)
}

// Returns all the nodes that aren't fixed, and that no open path from `left` reaches.
pub fn separated(dag: Dag, left: [Bool], fixed: [Bool]) -> List<Bool> {
  require left.size == dag.size(), fixed.size == dag.size()
  claim result.size == dag.size()
  claim are_disjoint(result, fixed)
  claim if are_disjoint(left, fixed) {
    every path: List<Size> { not connects(dag, path, left, result, fixed) }
  }

  claim every node in 0..dag.size() {
    result[node] or fixed[node] or is_reached(dag, left, node, fixed)
  }

  gates = Gates.given(dag, fixed)
  starts = tips_of(left)
  search = Search.run(dag, gates, starts)
  prove every path: List<Size> {
    if is_path(dag, path) and gates.allows(path) and is_in(left, path[0]) {
      search.covers(gates.tip_at(path, path.size - 1))
    }
  } by {
    follows_path(search, dag, gates, Tip { node: path[0] }, path, path.size - 1)
  }

  prove every node in 0..dag.size() {
    if search.latest[node] is not none { is_reached(dag, left, node, fixed) }
  } by {
    if search.latest[node] is some(at) {
      visit_is_reached(search, dag, gates, starts, left, fixed, at)
    }
  }

  List.filled_by(dag.size(), node => not fixed[node] and search.latest[node] is none)
}

// Returns a shortest path that the gates allow, from one of the starts to one of the goals.
pub fn shortest_path(dag: Dag, gates: Gates, starts: [Tip], goals: [Bool]) -> List<Size>? {
  require goals.size == dag.size()
  proved require gates.suits(dag), every start in starts { gates.admits(start) }
  claim if result is some(path) {
    is_path(dag, path)
      and gates.allows(path)
      and is_in(goals, path[path.size - 1])
      and any start in starts { start.can_begin(path) }
  }

  claim if result is none {
    every path: List<Size> {
      every start in starts {
        if is_path(dag, path) and gates.allows(path) and start.can_begin(path) {
          not is_in(goals, path[path.size - 1])
        }
      }
    }
  }

  search = Search.run(dag, gates, starts)
  prove every path: List<Size> {
    every start in starts {
      if is_path(dag, path) and gates.allows(path) and start.can_begin(path) {
        search.latest[path[path.size - 1]] is not none
      }
    }
  } by {
    follows_path(search, dag, gates, start, path, path.size - 1)
  }

  last = try search.visits.find_where(visit => goals[visit.tip.node])
  route = search.route_to(last)
  path = route.map(at => search.visits[at].tip.node)
  proof route_is_allowed(search, dag, gates, starts, route, path)
  path
}

// Returns a tip for each node of a set, for the paths that start there.
fn tips_of(set: [Bool]) -> List<Tip> {
  claim every tip in result { is_in(set, tip.node) and not tip.is_falling }
  claim every node in 0..set.size {
    if set[node] { result.has(Tip { node }) }
  }

  var tips = List<Tip>()
  for node, is_member in set {
    if is_member { tips.push(Tip { node }) }
  }

  tips
}

// `previous` is the position of the visit that this one was reached from.
type Visit { tip: Tip, previous: Size? }

// All the tips that open paths reach, nearest first.
type Search {
  visits: List<Visit>,
  // The position of each node's latest visit.
  latest: List<Size?>,
}
  claim is_log(@visits, @latest)

fn Search.run(dag: Dag, gates: Gates, starts: [Tip]) -> Search {
  proved require gates.suits(dag), every start in starts { gates.admits(start) }
  claim result.latest.size == dag.size() and result.is_sound(dag, gates, starts)
  claim every start in starts { result.covers(start) }
  claim result.has_explored(dag, gates, result.visits.size)

  var search = Search { visits: [], latest: List.filled(dag.size(), none) }
  for tip in starts { search.offer(Visit { tip, previous: none }) }

  // Each node is visited at most twice.
  for at in 0..2 * dag.size() {
    invariant at <= search.visits.size and search.has_explored(dag, gates, at)

    tip = search.visits.get(at)?.tip else break
    neighbors = dag.neighbors(tip.node)
    for done, neighbor in neighbors {
      invariant search.latest.size == dag.size() and search.is_sound(dag, gates, starts)
      invariant every i in 0..done {
        if gates.step(tip, neighbors[i]) is some(next) { search.covers(next) }
      }

      if gates.step(tip, neighbor) is some(next) { search.offer(Visit { tip: next, previous: at }) }
    }
  }

  proof visits_are_few(search)
  search
}

// A node is only visited again if it was first reached by a falling path and now isn't. A path
// never stops falling, so the second one can't have come through the first, and no path repeats a
// node.
fn Search.offer(edit self, visit: Visit) {
  require visit.tip.node < @latest.size
  proved require if visit.previous is some(previous) { previous < @visits.size }
  claim @latest.size == old @latest.size and @covers(visit.tip)
  claim @visits == old @visits or @visits == old @visits + [visit]
  claim every tip: Tip {
    if (old self).covers(tip) { @covers(tip) }
  }

  if @covers(visit.tip) { return }
  @latest[visit.tip.node] = @visits.size
  @visits.push(visit)
}

// Whether the search has been to this tip, or to one that can go everywhere that it can.
fn Search.covers(self, tip: Tip) -> Bool {
  tip.node < @latest.size
    and @latest[tip.node] is some(at)
    and (tip.is_falling or not @visits[at].tip.is_falling)
}

// Returns the positions of the visits that led to this one, from a start onward.
fn Search.route_to(self, last: Size) -> List<Size> {
  require last < @visits.size
  claim @is_route(result) and result[result.size - 1] == last

  // Each step back is to an earlier visit.
  var at = last, backward: List<Size> = [last]
  for steps in 0..last {
    invariant at <= last - steps
    invariant backward.size >= 1 and backward[0] == last and backward[backward.size - 1] == at
    invariant every i in 1..backward.size { @visits[backward[i - 1]].previous == backward[i] }

    at = @visits[at].previous else break
    backward.push(at)
  }

  backward.reversed()
}
