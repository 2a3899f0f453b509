// Why the side that's left when nothing more can flow is the narrowest.

part of flows

spec fn Pipe.touches(self, node: Int) -> Bool { @from == node or @to == node }

spec fn Network.can_carry(self, carried: [Amount]) -> Bool {
  carried.size == @pipes.size and every at, pipe in @pipes { carried[at] <= pipe.capacity }
}

// Whether more can leave a node through one of its pipes.
spec fn Network.has_room(self, carried: [Amount], node: Int, at: Int) -> Bool {
  0 <= at < @pipes.size
    and at < carried.size
    and if node == @pipes[at].from {
      carried[at] < @pipes[at].capacity
    } else {
      node == @pipes[at].to and carried[at] > 0
    }
}

// ---- The search

spec fn Ways.distance(self, node: Int) -> Int {
  if 0 <= node < @distances.size and @distances[node] is some(distance) { distance } else { -1 }
}

spec fn Ways.has(self, node: Int) -> Bool { @distance(node) >= 0 }

spec fn Ways.comes_before(self, node: Int, other: Int) -> Bool {
  0 <= @distance(node) < @distance(other)
}

// Whether a pipe has room, and leads from a node to a nearer one.
spec fn Ways.is_step(self, network: Network, carried: [Amount], node: Size, at: Int) -> Bool {
  network.has_room(carried, node, at) and @comes_before(network.pipes[at].other_end(node), node)
}

spec fn Ways.has_step(self, network: Network, carried: [Amount], node: Size) -> Bool {
  any at in 0..carried.size { @is_step(network, carried, node, at) }
}

spec fn Ways.fit(self, network: Network) -> Bool {
  @distances.size == network.touching.size
    and @outlets.size == @distances.size
    and every node in 0..@outlets.size {
      if @has(node) { @outlets[node] > 0 }
    }
}

// The order has each node that has a way, once, nearest first. All but the sink can take a step.
spec fn Ways.are_open(self, network: Network, carried: [Amount], sink: Size) -> Bool {
  @fit(network)
    and @order.size >= 1
    and @order[0] == sink
    and (every at, node in @order { 0 <= @distance(node) <= at })
    and (every node in 0..@distances.size {
      if @has(node) { @order.has(node) }
    })
    and (every later in 0..@order.size {
      every earlier in 0..later {
        @order[earlier] != @order[later] and @distance(@order[earlier]) <= @distance(@order[later])
      }
    })
    and every at in 1..@order.size { @has_step(network, carried, @order[at]) }
}

// Nothing that's been found is more than a step further than this node.
spec fn Ways.end_near(self, node: Int) -> Bool {
  every other in @order { @distance(other) <= @distance(node) + 1 }
}

spec fn Ways.go_on_from(self, before: Ways) -> Bool {
  before.order.size <= @order.size
    and (every at, node in before.order { @order[at] == node })
    and every node in 0..before.distances.size {
      if before.has(node) { @distance(node) == before.distance(node) }
    }
}

spec fn Ways.has_followed(self, network: Network, carried: [Amount], node: Size, at: Int) -> Bool {
  if 0 <= at < network.pipes.size and network.pipes[at].touches(node) {
    other = network.pipes[at].other_end(node)
    @has(other) or not network.has_room(carried, other, at)
  } else {
    true
  }
}

spec fn Ways.has_explored(self, network: Network, carried: [Amount], node: Size) -> Bool {
  every at in 0..network.pipes.size { @has_followed(network, carried, node, at) }
}

// ---- The flow

// What a pipe brings into a side, which is negative if it takes something out.
spec fn brought(pipes: [Pipe], carried: [Amount], side: [Bool], at: Int) -> Int {
  if not (0 <= at < pipes.size and at < carried.size) { return 0 }
  if pipes[at].enters(side) { return carried[at] }
  if is_in(side, pipes[at].from) and not is_in(side, pipes[at].to) { -carried[at] } else { 0 }
}

spec fn net_into(pipes: [Pipe], carried: [Amount], side: [Bool]) -> Int {
  range_list(0, pipes.size).sum(at => brought(pipes, carried, side, at))
}

spec fn share(held: [Amount], side: [Bool], node: Int) -> Int {
  if is_in(side, node) and node < held.size { held[node] } else { 0 }
}

spec fn held_in(held: [Amount], side: [Bool]) -> Int {
  range_list(0, held.size).sum(node => share(held, side, node))
}

// A side holds what it began with, and what has come in since.
spec fn Flow.balances(self, pipes: [Pipe], source: Int, side: [Bool]) -> Bool {
  opaque

  held_in(@held, side)
    == net_into(pipes, @carried, side) + (if is_in(side, source) { unlimited } else { 0 })
}

spec fn Flow.is_sound(self, network: Network, source: Int) -> Bool {
  network.can_carry(@carried)
    and @held.size == network.touching.size
    and 0 <= source < @held.size
    and every side: List<Bool> { @balances(network.pipes, source, side) }
}

// No other node has lost anything, or any room to pass it on.
spec fn Flow.spares_others(self, before: Flow, network: Network, node: Int) -> Bool {
  @held.size == before.held.size and every other in 0..@held.size {
    if other != node {
      @held[other] >= before.held[other] and every at in 0..@carried.size {
        if network.has_room(before.carried, other, at) { network.has_room(@carried, other, at) }
      }
    }
  }
}

spec fn Flow.has_passed_on(self, before: Flow, ways: Ways, node: Int) -> Bool {
  any next in 0..min(@held.size, before.held.size) {
    ways.comes_before(next, node) and @held[next] > before.held[next]
  }
}

proof fn holds_only(held: [Amount], side: [Bool], node: Int) {
  require 0 <= node < held.size
  require every other in 0..held.size { other == node or share(held, side, other) == 0 }
  claim held_in(held, side) == share(held, side, node)

  sum_differs_at(range_list(0, held.size), node, other => share(held, side, other), _ => 0)
}

proof fn holds_changed(before: [Amount], after: [Amount], side: [Bool], node: Int) {
  require before.size == after.size, 0 <= node < after.size
  require every other in 0..after.size { other == node or after[other] == before[other] }
  claim held_in(after, side) - share(after, side, node)
    == held_in(before, side) - share(before, side, node)

  sum_differs_at(
    range_list(0, after.size),
    node,
    other => share(after, side, other),
    other => share(before, side, other),
  )
}

proof fn holds_at_least(held: [Amount], side: [Bool], node: Int) {
  require 0 <= node < held.size
  claim held_in(held, side) >= share(held, side, node)

  holds_changed(held, held.with_item_at(node, 0), side, node)
}

// All the nodes together hold just what the source began with.
proof fn two_hold_little(flow: Flow, network: Network, source: Int, a: Size, b: Size) {
  require flow.is_sound(network, source), a < flow.held.size, b < flow.held.size, a != b
  claim flow.held[a] + flow.held[b] <= unlimited

  all = flow.held.map(_ => true)
  sum_bounds(
    range_list(0, network.pipes.size),
    at => brought(network.pipes, flow.carried, all, at),
    0,
    0,
  )
  holds_changed(flow.held, flow.held.with_item_at(a, 0), all, a)
  holds_at_least(flow.held.with_item_at(a, 0), all, b)
}

proof fn stays_balanced(
  network: Network,
  before: Flow,
  after: Flow,
  source: Int,
  at: Size,
  side: [Bool],
) {
  spec pipes = network.pipes
  spec from = pipes[at].from
  spec to = pipes[at].to
  spec more = after.carried[at] - before.carried[at]

  require at < pipes.size, before.carried.size == pipes.size, after.carried.size == pipes.size
  require before.held.size == network.touching.size, after.held.size == before.held.size
  require before.balances(pipes, source, side), from != to
  require every i in 0..pipes.size { i == at or after.carried[i] == before.carried[i] }
  require after.held[from] == before.held[from] - more, after.held[to] == before.held[to] + more
  require every node in 0..after.held.size {
    pipes[at].touches(node) or after.held[node] == before.held[node]
  }

  claim after.balances(pipes, source, side)

  halfway = before.held.with_item_at(from, after.held[from])
  holds_changed(before.held, halfway, side, from)
  holds_changed(halfway, after.held, side, to)
  sum_differs_at(
    range_list(0, pipes.size),
    at,
    i => brought(pipes, after.carried, side, i),
    i => brought(pipes, before.carried, side, i),
  )
}

// ---- The cut

// Whether a pipe could bring more into a side, or take less out.
spec fn has_slack(pipes: [Pipe], carried: [Amount], side: [Bool], at: Int) -> Bool {
  0 <= at < pipes.size
    and brought(pipes, carried, side, at)
      < (if pipes[at].enters(side) { pipes[at].capacity } else { 0 })
}

// No more comes into a side than its capacity, and that much only does if no pipe has slack.
proof fn capacity_limits(pipes: [Pipe], carried: [Amount], side: [Bool], count: Int) {
  spec net = range_list(0, count).sum(at => brought(pipes, carried, side, at))

  require 0 <= count <= pipes.size, carried.size == pipes.size
  require every at, pipe in pipes { carried[at] <= pipe.capacity }
  decreases count

  claim net <= capacity_into(pipes[..count], side)
  claim (net < capacity_into(pipes[..count], side))
    == any at in 0..count { has_slack(pipes, carried, side, at) }

  if count > 0 { capacity_limits(pipes, carried, side, count - 1) }
}

// A way to the sink can't come from outside a side that has no slack.
proof fn is_inside(
  network: Network,
  carried: [Amount],
  ways: Ways,
  sink: Size,
  side: [Bool],
  node: Size,
) {
  require network.can_carry(carried), ways.are_open(network, carried, sink), ways.has(node)
  require is_in(side, sink)
  require every at in 0..carried.size { not has_slack(network.pipes, carried, side, at) }
  decreases ways.distance(node)
  claim is_in(side, node)

  if node != sink {
    prove every at in 0..carried.size {
      if ways.is_step(network, carried, node, at) { is_in(side, node) }
    } by {
      is_inside(network, carried, ways, sink, side, network.pipes[at].other_end(node))
    }
  }
}

// All that the sink holds has come into any side, and it fills the one that was found.
proof fn none_is_narrower(
  network: Network,
  flow: Flow,
  ways: Ways,
  source: Size,
  sink: Size,
  found: [Bool],
  side: [Bool],
) {
  spec pipes = network.pipes

  require flow.is_sound(network, source), ways.are_open(network, flow.carried, sink)
  require every node in ways.order { ways.has_explored(network, flow.carried, node) }
  require every at in 1..ways.order.size { flow.held[ways.order[at]] == 0 }
  require found.size == flow.held.size,
    every node in 0..found.size { found[node] == ways.has(node) }
  require is_limited(found.size, pipes, source, sink, side)

  claim is_as_narrow(pipes, source, found, side)

  holds_only(flow.held, found, sink)
  holds_at_least(flow.held, side, sink)
  capacity_limits(pipes, flow.carried, found, pipes.size)
  capacity_limits(pipes, flow.carried, side, pipes.size)
  prove every at in 0..pipes.size { not has_slack(pipes, flow.carried, found, at) } by {
    prove if found[pipes[at].from] { ways.has_followed(network, flow.carried, pipes[at].from, at) }
    prove if found[pipes[at].to] { ways.has_followed(network, flow.carried, pipes[at].to, at) }
  }

  // The side that was found is full, so its capacity is all that has come through.
  prove not found[source] and capacity_into(pipes, found) == flow.held[sink]
  if capacity_into(pipes, found) == capacity_into(pipes, side) {
    prove every node in 0..found.size {
      if found[node] { side[node] }
    } by {
      is_inside(network, flow.carried, ways, sink, side, node)
    }
  }
}
