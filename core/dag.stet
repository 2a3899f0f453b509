// A directed graph that has no cycles. Its nodes are numbered so that every arrow points from a
// lower number to a higher one, which makes a cycle impossible to write.

pub type Dag { links: List<List<Size>> }

// Returns a graph that has no arrows.
pub fn Dag.new(size: Size) -> Dag { Dag { links: List.filled(size, List<Size>()) } }

pub fn Dag.size(self) -> Size { @links.size }

// The caller adds each arrow once.
pub fn Dag.add_arrow(edit self, parent: Size, child: Size) {
  require parent < child < @size()

  @links[parent].push(child)
  @links[child].push(parent)
}

// Returns a node's parents, which have lower numbers, and its children, which have higher ones.
pub fn Dag.neighbors(self, node: Size) -> [Size] {
  require node < @size()

  @links[node]
}

// Returns the set of just this node. A set of nodes is a flag for each.
pub fn Dag.only(self, node: Size) -> List<Bool> {
  require node < @size()

  List.filled_by(@size(), other => other == node)
}

// Returns the nodes of a set, and all that lead to one of them.
pub fn Dag.ancestors(self, set: [Bool]) -> List<Bool> {
  require set.size == @size()

  var found = copy set
  for node in reverse 0..@size() {
    if @neighbors(node).any(other => other > node and found[other]) { found[node] = true }
  }

  found
}

// Returns a node, and all that it leads to.
pub fn Dag.descendants(self, source: Size) -> List<Bool> {
  require source < @size()

  var found = @only(source)
  for node in source + 1..@size() {
    if @neighbors(node).any(other => other < node and found[other]) { found[node] = true }
  }

  found
}
