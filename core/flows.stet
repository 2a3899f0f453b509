// Finds the narrowest place in a network of pipes, by sending as much as it can through them.
//
// The source starts with more than can get through. Each round finds the nodes that still have a
// way to the sink, and moves what they hold along the shortest ways. When none of them holds
// anything, the pipes that lead into them are full, and no other cut is narrower. A round that
// leaves something behind has filled a step on a shortest way, so large capacities don't make for
// more rounds.
//
// The package graph has flows too, but its capacities have 32 bits, and its cuts aren't proved.

import ./rule { is_in, is_subset }

// The capacity of a pipe that can't be cut. Two amounts can be added without overflow.
pub const unlimited = (1 << 62) - 1

pub type Amount = Int where 0 <= it <= unlimited

pub data Pipe { from: Size, to: Size, capacity: Amount }

pub spec fn Pipe.enters(self, side: [Bool]) -> Bool { not is_in(side, @from) and is_in(side, @to) }

pub spec fn capacity_into(pipes: [Pipe], side: [Bool]) -> Int {
  pipes.sum(pipe => if pipe.enters(side) { pipe.capacity } else { 0 })
}

// Returns the sink's side of a cut that has the least capacity, if any has less than `unlimited`.
// Of all such sides, it's the smallest.
pub fn narrowest_side(size: Size, pipes: [Pipe], source: Size, sink: Size) -> List<Bool> {
  proved require source < size, sink < size, source != sink
  proved require every pipe in pipes { pipe.from < size and pipe.to < size }
  claim result.size == size and result[sink]
  claim every side: List<Bool> {
    if side.size == size
        and side[sink]
        and not side[source]
        and capacity_into(pipes, side) < unlimited {
      not result[source]
        and capacity_into(pipes, result) <= capacity_into(pipes, side)
        and if capacity_into(pipes, result) == capacity_into(pipes, side) {
          is_subset(result, side)
        }
    }
  }

  network = Network(size, pipes)
  var flow = Flow { carried: List.filled(pipes.size, 0), held: List.filled(size, 0) }
  flow.held[source] = unlimited
  loop {
    ways = Ways.find(network, flow.carried, sink)
    if ways.order[1..].all(node => flow.held[node] == 0) {
      return ways.distances.map(distance => distance is not none)
    }

    flow.drain(network, ways)
  }
}

type Network {
  pipes: List<Pipe>,
  // For each node, the positions of the pipes that start or end there.
  touching: List<List<Size>>,
}

fn Network.new(size: Size, pipes: [Pipe]) -> Network {
  var touching = List.filled(size, List<Size>())
  for at, pipe in pipes {
    touching[pipe.from].push(at)
    touching[pipe.to].push(at)
  }

  Network { pipes, touching }
}

fn Pipe.other_end(self, node: Size) -> Size {
  if node == @from { @to } else { @from }
}

// Returns how much more can leave one end of a pipe. Going against it takes back what it carries.
fn Pipe.room(self, carried: Amount, node: Size) -> Amount {
  if node == @from { @capacity - carried } else { carried }
}

// The shortest ways to the sink, through pipes that have room.
type Ways {
  // The nodes that have a way, nearest first.
  order: List<Size>,
  distances: List<Size?>,
  // The most that each node could pass on. Sending it no more leaves the rest for the other ways.
  outlets: List<Amount>,
}

fn Ways.find(network: Network, carried: [Amount], sink: Size) -> Ways {
  size = network.touching.size
  var order: List<Size> = [sink]
  var distances: List<Size?> = List.filled(size, none), outlets: List<Amount> = List.filled(size, 0)
  distances[sink] = 0
  outlets[sink] = unlimited

  // Each node is found at most once.
  for done in 0..size {
    node = order.get(done) else break
    further = (distances[node] else never) + 1
    for at in network.touching[node] {
      pipe = network.pipes[at]
      other = pipe.other_end(node)
      room = pipe.room(carried[at], other)
      if room == 0 { continue }
      if distances[other] is none {
        distances[other] = further
        order.push(other)
      }

      if distances[other] == further {
        outlets[other] = min(outlets[other] + min(room, outlets[node]), unlimited)
      }
    }
  }

  Ways { order, distances, outlets }
}

fn Ways.is_nearer(self, node: Size, other: Size) -> Bool {
  @distances[node] is some(near) and @distances[other] is some(far) and near < far
}

// What each pipe carries, and what each node has received and not passed on.
type Flow { carried: List<Amount>, held: List<Amount> }

// Has each node pass on what it can, furthest first.
fn Flow.drain(edit self, network: Network, ways: Ways) {
  for position in reverse 1..ways.order.size { @pass_on(network, ways, ways.order[position]) }
}

fn Flow.pass_on(edit self, network: Network, ways: Ways, node: Size) {
  for at in network.touching[node] {
    if @held[node] == 0 { return }
    pipe = network.pipes[at]
    next = pipe.other_end(node)
    if ways.is_nearer(next, node) {
      amount = min(@held[node], min(pipe.room(@carried[at], node), ways.outlets[next]))
      @carried[at] += if node == pipe.from { amount } else { -amount }
      @held[node] -= amount
      @held[next] += amount
    }
  }
}
