part of search

// Each node has its latest visit on record, and is only visited again as `offer` says.
spec fn is_log(visits: [Visit], latest: [Size?]) -> Bool {
  (every node, entry in latest {
    if entry is some(at) { at < visits.size and visits[at].tip.node == node }
  })
    and (every at, visit in visits {
      visit.tip.node < latest.size
        and (latest[visit.tip.node] is some(last)
          and last < visits.size
          and (visit.tip.is_falling or not visits[last].tip.is_falling))
        and if visit.previous is some(previous) { previous < at }
    })
    and every later in 0..visits.size {
      every earlier in 0..later {
        if visits[earlier].tip.node == visits[later].tip.node {
          visits[earlier].tip.is_falling and not visits[later].tip.is_falling
        }
      }
    }
}

// Each visit is a start, or one step on from its previous visit.
spec fn Search.is_sound(self, dag: Dag, gates: Gates, starts: [Tip]) -> Bool {
  require gates.suits(dag), @latest.size == dag.size()

  every visit in @visits {
    gates.admits(visit.tip) and match visit.previous {
      none => starts.has(visit.tip)
      some(at) => dag.joins(@visits[at].tip.node, visit.tip.node)
        and gates.step(@visits[at].tip, visit.tip.node) == visit.tip
    }
  }
}

// Every step from the first `count` visits has been offered.
spec fn Search.has_explored(self, dag: Dag, gates: Gates, count: Int) -> Bool {
  require gates.suits(dag), @latest.size == dag.size(), count <= @visits.size

  every at in 0..count {
    every neighbor in 0..dag.size() {
      if dag.joins(@visits[at].tip.node, neighbor)
          and gates.step(@visits[at].tip, neighbor) is some(next) {
        @covers(next)
      }
    }
  }
}

spec fn Search.is_route(self, route: [Size]) -> Bool {
  route.size >= 1
    and (every at in route { at < @visits.size })
    and @visits[route[0]].previous is none
    and every i in 1..route.size { @visits[route[i]].previous == route[i - 1] }
}

// A finished search has been everywhere that an allowed path goes.
proof fn follows_path(search: Search, dag: Dag, gates: Gates, start: Tip, path: [Size], at: Int) {
  require gates.suits(dag), search.latest.size == dag.size()
  require search.has_explored(dag, gates, search.visits.size)
  require is_path(dag, path), gates.allows(path), 0 <= at < path.size
  require search.covers(start), start.can_begin(path)
  decreases at
  claim search.covers(if at == 0 { start } else { gates.tip_at(path, at) })

  if at > 0 { follows_path(search, dag, gates, start, path, at - 1) }
}

// Along a route, positions only grow, and a path that's falling goes on falling.
proof fn route_is_ordered(
  search: Search,
  dag: Dag,
  gates: Gates,
  starts: [Tip],
  route: [Size],
  earlier: Int,
  later: Int,
) {
  require gates.suits(dag), search.latest.size == dag.size(), search.is_sound(dag, gates, starts)
  require search.is_route(route), 0 <= earlier < later < route.size
  decreases later
  claim route[earlier] < route[later]
  claim if search.visits[route[earlier]].tip.is_falling {
    search.visits[route[later]].tip.is_falling
  }

  prove search.visits[route[later]].previous == route[later - 1]

  if earlier < later - 1 {
    route_is_ordered(search, dag, gates, starts, route, earlier, later - 1)
  }
}

proof fn route_is_allowed(
  search: Search,
  dag: Dag,
  gates: Gates,
  starts: [Tip],
  route: [Size],
  path: [Size],
) {
  require gates.suits(dag), search.latest.size == dag.size(), search.is_sound(dag, gates, starts)
  require search.is_route(route), path.size == route.size
  require every i in 0..route.size { path[i] == search.visits[route[i]].tip.node }
  claim is_path(dag, path) and gates.allows(path)
  claim any start in starts { start.can_begin(path) }

  prove every later in 0..path.size {
    every earlier in 0..later { path[earlier] != path[later] }
  } by {
    route_is_ordered(search, dag, gates, starts, route, earlier, later)
  }
}

// The route that `route_to` would return.
spec fn Search.route_of(self, last: Size) -> [Size] {
  require last < @visits.size
  decreases last
  claim @is_route(result) and result[result.size - 1] == last

  match @visits[last].previous {
    none => [last]
    some(previous) => @route_of(previous) + [last]
  }
}

// A search only goes where an open path does.
proof fn visit_is_reached(
  search: Search,
  dag: Dag,
  gates: Gates,
  starts: [Tip],
  left: [Bool],
  fixed: [Bool],
  at: Size,
) {
  require gates.suits(dag), gates.opens_for(dag, fixed), gates.is_shut == fixed
  require search.latest.size == dag.size(), search.is_sound(dag, gates, starts)
  require at < search.visits.size, every start in starts { is_in(left, start.node) }
  claim is_reached(dag, left, search.visits[at].tip.node, fixed)

  route = search.route_of(at)
  path = route.map(each => search.visits[each].tip.node)
  route_is_allowed(search, dag, gates, starts, route, path)
  pigeonhole_in_range(path, each => each, 0, dag.size())
  prove gates.matches_rule(dag, fixed, path)
}

// No node is visited more than twice.
proof fn visits_are_few(search: Search) {
  claim search.visits.size <= 2 * search.latest.size

  pigeonhole_in_range(
    search.visits,
    visit => 2 * visit.tip.node + Int(visit.tip.is_falling),
    0,
    2 * search.latest.size,
  )
}
