part of node_order

spec fn is_closed(parents: [List<Size>]) -> Bool {
  every nodes in parents {
    every node in nodes { node < parents.size }
  }
}

// The places agree with the order, and each node in it comes after its parents.
spec fn is_order(parents: [List<Size>], places: [Place], order: [Size]) -> Bool {
  places.size == parents.size
    and (every node, place in places {
      if place is :sorted(at) { at < order.size and order[at] == node }
    })
    and every at, node in order {
      node < places.size
        and (places[node] is :sorted(found) and found == at)
        and every parent in parents[node] {
          parent < places.size and places[parent] is :sorted(earlier) and earlier < at
        }
    }
}

// The places agree with the stack, and each node on it is a parent of the one below.
spec fn is_stack(parents: [List<Size>], places: [Place], stack: [Frame]) -> Bool {
  require places.size == parents.size

  (every node, place in places {
    if place is :waiting(at) { at < stack.size and stack[at].node == node }
  })
    and (every at, frame in stack {
      frame.node < places.size
        and (places[frame.node] is :waiting(found) and found == at)
        and frame.done <= parents[frame.node].size
        and every i in 0..frame.done {
          parents[frame.node][i] < places.size and places[parents[frame.node][i]] is :sorted(_)
        }
    })
    and every at in 1..stack.size { parents[stack[at - 1].node].has(stack[at].node) }
}
