// Sorts nodes so that parents come before their children, by a depth-first search.
//
// Stet's `graph` library does this too, but it can panic, and its cycles aren't proved to be real.

part proofs/node_order

// Each of these nodes is a parent of the next, and the last is a parent of the first.
pub data Cycle { nodes: List<Size> }

pub spec fn is_cycle(size: Int, arrows: [(Size, Size)], nodes: [Size]) -> Bool {
  nodes.size >= 1
    and (every node in nodes { node < size })
    and arrows.has((nodes[nodes.size - 1], nodes[0]))
    and every at in 1..nodes.size { arrows.has((nodes[at - 1], nodes[at])) }
}

// Returns each node below `size` once. The arrows are (parent, child) pairs.
pub fn parents_first(size: Size, arrows: [(Size, Size)]) -> List<Size> fails Cycle {
  proved require every arrow in arrows { arrow.0 < size and arrow.1 < size }
  claim if succeeds {
    result.all_distinct(node => node) and every node in result { node < size }
  }

  claim if succeeds {
    every node in 0..size { result.has(node) }
  }

  claim if succeeds {
    every arrow in arrows {
      any later in 0..result.size {
        result[later] == arrow.1 and any earlier in 0..later { result[earlier] == arrow.0 }
      }
    }
  }

  claim if fails Cycle { nodes } { is_cycle(size, arrows, nodes) }

  parents = parents_of(size, arrows)
  var places = List.filled(size, Place.unseen), order = List<Size>()
  for root in 0..size {
    // Each node that's been sorted comes after its parents.
    invariant places.size == size and is_order(parents, places, order)
    invariant every node in 0..size { places[node] is not :waiting(_) }
    invariant every node in 0..root { places[node] is :sorted(_) }

    if places[root] is :unseen { add_with_ancestors(parents, root, edit places, edit order) }
  }

  prove every arrow in arrows {
    parents[arrow.1].has(arrow.0)
      and places[arrow.1] is :sorted(later)
      and places[arrow.0] is :sorted(earlier)
      and earlier < later < order.size
      and order[later] == arrow.1
      and order[earlier] == arrow.0
  }

  order
}

// Where a node is: on the stack or in the order, at this position.
type Place = unseen | waiting(Size) | sorted(Size)

// A node that's waiting for its parents to be sorted. The first `done` of them have been.
type Frame { node: Size, done: Size = 0 }

fn add_with_ancestors(
  parents: [List<Size>],
  root: Size,
  edit places: List<Place>,
  edit order: List<Size>,
) fails Cycle {
  proved require is_closed(parents), root < parents.size, is_order(parents, places, order)
  proved require places[root] is :unseen, every place in places { place is not :waiting(_) }
  claim if succeeds {
    is_order(parents, places, order) and places[root] is :sorted(_)
  }

  claim if succeeds {
    every node in 0..parents.size {
      places[node] is not :waiting(_)
        and if (old places)[node] is :sorted(_) { places[node] is :sorted(_) }
    }
  }

  claim if fails Cycle { nodes } {
    nodes.size >= 1
      and (every node in nodes { node < parents.size })
      and parents[nodes[0]].has(nodes[nodes.size - 1])
      and every at in 1..nodes.size { parents[nodes[at]].has(nodes[at - 1]) }
  }

  var stack: List<Frame> = [Frame { node: root }]
  places[root] = :waiting(0)

  // Each node is pushed once, and popped once.
  for steps in 0..2 * parents.size {
    invariant is_order(parents, places, order) and is_stack(parents, places, stack)
    invariant places[root] is not :unseen
    invariant steps + stack.size + 2 * places.count(place => place is :unseen) < 2 * parents.size

    Frame { node, done } = stack.last() else break
    skipped = parents[node][done..].find_where(parent => places[parent] is not :sorted(_)) else {
      _ = stack.pop()
      places[node] = :sorted(order.size)
      order.push(node)
      continue
    }

    parent = parents[node][done + skipped]
    if places[parent] is :waiting(at) {
      fail Cycle { nodes: stack[at..].map(frame => frame.node).reversed() }
    }

    stack[stack.size - 1].done = done + skipped
    places[parent] = :waiting(stack.size)
    stack.push(Frame { node: parent })
  }
}

fn parents_of(size: Size, arrows: [(Size, Size)]) -> List<List<Size>> {
  proved require every arrow in arrows { arrow.0 < size and arrow.1 < size }
  claim result.size == size and is_closed(result)
  claim every child in 0..size {
    every parent: Size { result[child].has(parent) == arrows.has((parent, child)) }
  }

  var parents = List.filled(size, List<Size>())
  for (parent, child) in arrows { parents[child].push(parent) }

  parents
}
