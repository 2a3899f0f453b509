// A directed graph that has no cycles. Its nodes are numbered so that every arrow points from a
// lower number to a higher one, which makes a cycle impossible to write.

pub type Dag { links: List<List<Size>> }

// Returns a graph that has no arrows.
pub fn Dag.new(size: Size) -> Dag { Dag { links: List.filled(size, List<Size>()) } }

pub fn Dag.size(self) -> Size { @links.size }

// The caller adds each arrow once.
pub fn Dag.add_arrow(edit self, parent: Size, child: Size) {
  require parent < child < @size()

  @links[parent].push(child)
  @links[child].push(parent)
}

// Returns a node's parents, which have lower numbers, and its children, which have higher ones.
pub fn Dag.neighbors(self, node: Size) -> [Size] {
  require node < @size()

  @links[node]
}
