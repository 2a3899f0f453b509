// Finds the narrowest place in a network of pipes, by sending as much as it can through them.
//
// The source starts with more than can get through. Each round finds the nodes that still have a
// way to the sink, and moves what they hold along the shortest ways. When none of them holds
// anything, the pipes that lead into them are full, and no other cut is narrower. A round that
// leaves something behind has filled a step on a shortest way, so large capacities don't make for
// more rounds.
//
// Stet's `graph` library has flows too, but its capacities have 32 bits, and its cuts aren't
// proved.

part proofs/flows

import ./rule { is_in, is_subset }

// The capacity of a pipe that can't be cut. Two amounts can be added without overflow.
pub const unlimited = (1 << 62) - 1

pub type Amount = Int where 0 <= it <= unlimited

pub data Pipe { from: Size, to: Size, capacity: Amount }

pub spec fn Pipe.enters(self, side: [Bool]) -> Bool { not is_in(side, @from) and is_in(side, @to) }

pub spec fn capacity_into(pipes: [Pipe], side: [Bool]) -> Int {
  pipes.sum(pipe => if pipe.enters(side) { pipe.capacity } else { 0 })
}

// Whether this is the sink's side of a cut whose capacity is less than `unlimited`.
pub spec fn is_limited(size: Int, pipes: [Pipe], source: Int, sink: Int, side: [Bool]) -> Bool {
  side.size == size
    and is_in(side, sink)
    and not is_in(side, source)
    and capacity_into(pipes, side) < unlimited
}

// Whether `found` is a cut that's narrower than `side`, or else is as narrow and is inside it.
pub spec fn is_as_narrow(pipes: [Pipe], source: Int, found: [Bool], side: [Bool]) -> Bool {
  not is_in(found, source)
    and capacity_into(pipes, found) <= capacity_into(pipes, side)
    and if capacity_into(pipes, found) == capacity_into(pipes, side) { is_subset(found, side) }
}

// Returns the sink's side of a cut that has the least capacity, if any has less than `unlimited`.
// Of all such sides, it's the smallest.
pub fn narrowest_side(size: Size, pipes: [Pipe], source: Size, sink: Size) -> List<Bool> {
  proved require source < size, sink < size, source != sink
  proved require every pipe in pipes { pipe.from < size and pipe.to < size }
  claim result.size == size and result[sink]
  claim every side: List<Bool> {
    if is_limited(size, pipes, source, sink, side) { is_as_narrow(pipes, source, result, side) }
  }

  network = Network(size, pipes)
  var flow = Flow.new(network, source)

  // This limit is never approached. It lets `stet add` see that the loop ends, without a proof.
  for rounds in 0..unlimited + 1 {
    invariant rounds <= flow.held[sink]

    ways = Ways.find(network, flow.carried, sink)
    if ways.order[1..].all(node => flow.held[node] == 0) {
      found = ways.distances.map(distance => distance is not none)
      prove every side: List<Bool> {
        if is_limited(size, pipes, source, sink, side) { is_as_narrow(pipes, source, found, side) }
      } by {
        none_is_narrower(network, flow, ways, source, sink, found, side)
      }

      return found
    }

    flow.drain(network, ways, source, sink)
  }

  never  // Each round brings the sink more, and it can't hold more than there is.
}

type Network {
  pipes: List<Pipe>,
  // For each node, the positions of the pipes that start or end there.
  touching: List<List<Size>>,
}
  claim every at, pipe in @pipes {
    pipe.from < @touching.size
      and pipe.to < @touching.size
      and @touching[pipe.from].has(at)
      and @touching[pipe.to].has(at)
  }

  claim every node, positions in @touching {
    every at in positions { at < @pipes.size and @pipes[at].touches(node) }
  }

fn Network.new(size: Size, pipes: [Pipe]) -> Network {
  proved require every pipe in pipes { pipe.from < size and pipe.to < size }
  claim result.pipes == pipes and result.touching.size == size

  var touching = List.filled(size, List<Size>())
  for at, pipe in pipes {
    touching[pipe.from].push(at)
    touching[pipe.to].push(at)
  }

  Network { pipes, touching }
}

fn Pipe.other_end(self, node: Size) -> Size {
  if node == @from { @to } else { @from }
}

// Returns how much more can leave one end of a pipe. Going against it takes back what it carries.
fn Pipe.room(self, carried: Amount, node: Size) -> Amount {
  require carried <= @capacity

  if node == @from { @capacity - carried } else { carried }
}

// The shortest ways to the sink, through pipes that have room.
type Ways {
  // The nodes that have a way, nearest first.
  order: List<Size>,
  distances: List<Size?>,
  // The most that each node could pass on. Sending it no more leaves the rest for the other ways.
  outlets: List<Amount>,
}

fn Ways.find(network: Network, carried: [Amount], sink: Size) -> Ways {
  proved require network.can_carry(carried), sink < network.touching.size
  claim result.are_open(network, carried, sink)
  claim every node in result.order { result.has_explored(network, carried, node) }

  size = network.touching.size
  var ways = Ways {
    order: [sink],
    distances: List.filled(size, none),
    outlets: List.filled(size, 0),
  }

  ways.distances[sink] = 0
  ways.outlets[sink] = unlimited

  // Each node is found at most once.
  for done in 0..size {
    invariant if done < ways.order.size { ways.end_near(ways.order[done]) }

    // Every pipe of the nodes so far has been followed.
    invariant every i in 0..done { ways.has_explored(network, carried, ways.order[i]) }

    node = ways.order.get(done) else break
    spec before = ways
    touching = network.touching[node]
    for followed, at in touching {
      invariant ways.are_open(network, carried, sink) and ways.go_on_from(before)
      invariant ways.end_near(node)
      invariant every i in 0..followed { ways.has_followed(network, carried, node, touching[i]) }

      ways.follow(network, carried, sink, node, at)
    }
  }

  proof pigeonhole_in_range(ways.order, node => node, 0, size)
  ways
}

// Gives the other end of a pipe a way through `node`, if the pipe has room.
fn Ways.follow(edit self, network: Network, carried: [Amount], sink: Size, node: Size, at: Size) {
  proved require network.can_carry(carried), @are_open(network, carried, sink)
  proved require @has(node), @end_near(node), at < carried.size, network.pipes[at].touches(node)
  claim @are_open(network, carried, sink) and @go_on_from(old self) and @end_near(node)
  claim @has_followed(network, carried, node, at)

  pipe = network.pipes[at]
  other = pipe.other_end(node)
  room = pipe.room(carried[at], other)
  if room == 0 { return }

  further = (@distances[node] else never) + 1  // Only a node that has a way is followed.
  if @distances[other] is none {
    @distances[other] = further
    @order.push(other)
  }

  if @distances[other] == further {
    @outlets[other] = min(@outlets[other] + min(room, @outlets[node]), unlimited)
  }
}

fn Ways.is_nearer(self, node: Size, other: Size) -> Bool {
  require node < @distances.size, other < @distances.size

  @distances[node] is some(near) and @distances[other] is some(far) and near < far
}

// What each pipe carries, and what each node has received and not passed on.
type Flow { carried: List<Amount>, held: List<Amount> }

fn Flow.new(network: Network, source: Size) -> Flow {
  require source < network.touching.size
  claim result.is_sound(network, source)

  flow = Flow {
    carried: List.filled(network.pipes.size, 0),
    held: List.filled_by(network.touching.size, node => if node == source { unlimited } else { 0 }),
  }

  prove every side: List<Bool> { flow.balances(network.pipes, source, side) } by {
    holds_only(flow.held, side, source)
  }

  flow
}

// Has each node pass on what it can, furthest first. Some of it reaches the sink.
fn Flow.drain(edit self, network: Network, ways: Ways, source: Size, sink: Size) {
  proved require @is_sound(network, source), ways.are_open(network, @carried, sink)
  proved require any i in 1..ways.order.size { @held[ways.order[i]] > 0 }
  claim @is_sound(network, source) and @held[sink] > old @held[sink]

  for position in reverse 1..ways.order.size {
    invariant @is_sound(network, source) and @held[sink] >= old @held[sink]
    invariant every i in 1..position { ways.has_step(network, @carried, ways.order[i]) }
    invariant @held[sink] > old @held[sink] or any i in 1..position { @held[ways.order[i]] > 0 }

    spec before = self
    @pass_on(network, ways, source, ways.order[position])
    prove every next in 0..@held.size {
      if ways.comes_before(next, ways.order[position]) {
        any i in 0..position { ways.order[i] == next }
      }
    }
  }
}

fn Flow.pass_on(edit self, network: Network, ways: Ways, source: Size, node: Size) {
  proved require @is_sound(network, source), ways.fit(network), node < @held.size
  proved require ways.has_step(network, @carried, node)
  claim @is_sound(network, source) and @spares_others(old self, network, node)
  claim if old @held[node] > 0 { @has_passed_on(old self, ways, node) }

  touching = network.touching[node]
  for done, at in touching {
    invariant @has_passed_on(old self, ways, node)
      or (@carried == old @carried
        and @held == old @held
        and every i in 0..done { not ways.is_step(network, @carried, node, touching[i]) })

    if @held[node] == 0 { return }
    pipe = network.pipes[at]
    next = pipe.other_end(node)
    if ways.is_nearer(next, node) {
      amount = min(@held[node], min(pipe.room(@carried[at], node), ways.outlets[next]))
      if amount > 0 { @send(network, source, node, at, amount) }
    }
  }
}

// Moves an amount from a node to the other end of a pipe.
fn Flow.send(edit self, network: Network, source: Size, node: Size, at: Size, amount: Amount) {
  spec end = network.pipes[at].other_end(node)

  proved require @is_sound(network, source), at < @carried.size
  proved require network.pipes[at].touches(node), end != node
  proved require amount <= @held[node], amount <= network.pipes[at].room(@carried[at], node)
  claim @is_sound(network, source) and @spares_others(old self, network, node)
  claim @held[end] == old @held[end] + amount

  pipe = network.pipes[at]
  next = pipe.other_end(node)
  proof two_hold_little(self, network, source, node, next)
  @carried[at] += if node == pipe.from { amount } else { -amount }
  @held[node] -= amount
  @held[next] += amount
  prove every side: List<Bool> { @balances(network.pipes, source, side) } by {
    stays_balanced(network, old self, self, source, at, side)
  }
}
