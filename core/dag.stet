// A directed graph that has no cycles. Its nodes are numbered so that every arrow points from a
// lower number to a higher one, which makes a cycle impossible to write.

part proofs/dag

pub type Dag { links: List<List<Size>> }
  // Each arrow is listed at both of its ends.
  claim every node, others in @links {
    every other in others {
      other < @links.size and other != node and @links[other].has(node)
    }
  }

pub spec fn Dag.has_arrow(self, parent: Int, child: Int) -> Bool {
  0 <= parent < child < @links.size and any other in @links[parent] { other == child }
}

pub spec fn Dag.joins(self, a: Int, b: Int) -> Bool { @has_arrow(a, b) or @has_arrow(b, a) }

// Whether `node` is `source`, or one of its descendants.
pub spec fn Dag.leads(self, source: Int, node: Int) -> Bool {
  decreases max(@links.size - source, 0)
  claim if result { source <= node }

  source == node
    or any child in 0..@links.size { @has_arrow(source, child) and @leads(child, node) }
}

// Whether `node` or one of its descendants is in the set.
pub spec fn Dag.leads_into(self, node: Int, set: [Bool]) -> Bool {
  any member in 0..set.size { set[member] and @leads(node, member) }
}

// Returns a graph that has no arrows.
fn Dag.new(size: Size) -> Dag {
  claim result.size() == size
  claim every parent: Size {
    every child: Size { not result.has_arrow(parent, child) }
  }

  Dag { links: List.filled(size, List<Size>()) }
}

// Returns the graph that has these (parent, child) arrows. One that's repeated counts once.
pub fn Dag.of(size: Size, arrows: [(Size, Size)]) -> Dag {
  proved require every arrow in arrows { arrow.0 < arrow.1 < size }
  claim result.size() == size
  claim every parent: Size {
    every child: Size {
      result.has_arrow(parent, child) == arrows.has((parent, child))
    }
  }

  distinct = Set.of(arrows).keys()
  var dag = Dag.new(size)
  for done, (parent, child) in distinct {
    invariant dag.size() == size
    invariant every a: Size {
      every b: Size { dag.has_arrow(a, b) == distinct[..done].has((a, b)) }
    }

    dag.add_arrow(parent, child)
  }

  dag
}

pub fn Dag.size(self) -> Size { @links.size }

// The caller adds each arrow once.
fn Dag.add_arrow(edit self, parent: Size, child: Size) {
  require parent < child < @size()
  claim @size() == (old self).size()
  claim every a: Size {
    every b: Size {
      @has_arrow(a, b) == ((old self).has_arrow(a, b) or (a == parent and b == child))
    }
  }

  @links[parent].push(child)
  @links[child].push(parent)
}

// Returns a node's parents, which have lower numbers, and its children, which have higher ones.
pub fn Dag.neighbors(self, node: Size) -> [Size] {
  require node < @size()
  claim every other in result { @joins(node, other) }
  claim every other in 0..@size() {
    if @joins(node, other) { result.has(other) }
  }

  @links[node]
}

// Returns the arrows as (parent, child) pairs.
pub fn Dag.arrows(self) -> List<(Size, Size)> {
  claim every parent: Size {
    every child: Size { result.has((parent, child)) == @has_arrow(parent, child) }
  }

  var arrows = List<(Size, Size)>()
  for node in 0..@size() {
    neighbors = @neighbors(node)
    for done, other in neighbors {
      invariant every a: Size {
        every b: Size {
          arrows.has((a, b))
            == (@has_arrow(a, b) and (a < node or (a == node and neighbors[..done].has(b))))
        }
      }

      if other > node { arrows.push((node, other)) }
    }
  }

  arrows
}

// Returns the set of just this node. A set of nodes is a flag for each.
pub fn Dag.only(self, node: Size) -> List<Bool> {
  require node < @size()

  List.filled_by(@size(), other => other == node)
}

// Returns the nodes of a set, and all that lead to one of them.
pub fn Dag.ancestors(self, set: [Bool]) -> List<Bool> {
  require set.size == @size()
  claim result.size == @size()
  claim every node in 0..@size() { result[node] == @leads_into(node, set) }

  var found = copy set
  for node in reverse 0..@size() {
    // Children have higher numbers, so they're settled before their parents.
    invariant every other in node..@size() { found[other] == @leads_into(other, set) }

    if @neighbors(node).any(other => other > node and found[other]) { found[node] = true }
  }

  found
}

// Returns a node, and all that it leads to.
pub fn Dag.descendants(self, source: Size) -> List<Bool> {
  require source < @size()
  claim result.size == @size()
  claim every node in 0..@size() { result[node] == @leads(source, node) }

  var found = @only(source)
  for node in source + 1..@size() {
    // Parents have lower numbers, so they're settled before their children.
    invariant every other in 0..node { found[other] == @leads(source, other) }
    invariant every other in node..@size() { not found[other] }

    proof leads_by_parent(self, source, node)
    if @neighbors(node).any(other => other < node and found[other]) { found[node] = true }
  }

  found
}
