part of causal

// Along a chain of arrows, the variables' numbers only grow.
proof fn chain_goes_up(diagram: Diagram, chain: [Text], at: Int) {
  require 0 <= at < chain.size, diagram.has_variable(chain[0])
  require every i in 1..chain.size { diagram.has_arrow(chain[i - 1], chain[i]) }
  decreases at
  claim diagram.has_variable(chain[at]) and diagram.nodes[chain[0]] <= diagram.nodes[chain[at]]

  if at > 0 { chain_goes_up(diagram, chain, at - 1) }
}

// The names are those of these nodes, in order.
spec fn Diagram.spells(self, names: [Text], nodes: [Size]) -> Bool {
  names.size == nodes.size
    and every at in 0..nodes.size { nodes[at] < @names.size and @names[nodes[at]] == names[at] }
}

// The names are all in the diagram, and the set has just their nodes.
spec fn Diagram.marks(self, set: [Bool], names: [Str]) -> Bool {
  set.size == @names.size
    and (every name in names { @has_variable(name) })
    and every node in 0..set.size { set[node] == is_among(names, @names[node]) }
}

spec fn Diagram.numbered(self, names: [Text]) -> [Size] {
  claim if every name in names { @has_variable(name) } { @spells(names, result) }

  names.map(name => @nodes.get(name) else 0)
}

spec fn Diagram.named(self, nodes: [Size]) -> [Text] {
  require every node in nodes { node < @names.size }
  claim @spells(result, nodes)

  nodes.map(node => @names[node])
}

proof fn same_descendants(diagram: Diagram, source: Size, node: Size) {
  require source < diagram.names.size, node < diagram.names.size
  decreases diagram.names.size - source
  claim diagram.leads_to(diagram.names[source], diagram.names[node])
    == diagram.dag.leads(source, node)

  prove every child in 0..diagram.names.size {
    diagram.has_arrow(diagram.names[source], diagram.names[child])
      == diagram.dag.has_arrow(source, child)
  }

  prove every child in source + 1..diagram.names.size {
    diagram.leads_to(diagram.names[child], diagram.names[node]) == diagram.dag.leads(child, node)
  } by {
    same_descendants(diagram, child, node)
  }
}

proof fn same_opening(diagram: Diagram, node: Size, given: [Str], fixed: [Bool]) {
  require node < diagram.names.size, diagram.marks(fixed, given)
  claim diagram.dag.leads_into(node, fixed)
    == any name in given { diagram.leads_to(diagram.names[node], name) }

  prove every member in 0..fixed.size {
    diagram.leads_to(diagram.names[node], diagram.names[member]) == diagram.dag.leads(node, member)
  } by {
    same_descendants(diagram, node, member)
  }
}

// The rule judges a path alike by name and by number.
proof fn same_path(diagram: Diagram, names: [Text], nodes: [Size], given: [Str], fixed: [Bool]) {
  require diagram.spells(names, nodes), diagram.marks(fixed, given)
  claim diagram.is_path(names) == rule.is_path(diagram.dag, nodes)
  claim diagram.is_open(names, given) == rule.is_open(diagram.dag, nodes, fixed)

  prove every at in 0..nodes.size { diagram.nodes.get(names[at]) == nodes[at] }
  prove every at in 0..nodes.size {
    diagram.dag.leads_into(nodes[at], fixed)
      == any name in given { diagram.leads_to(names[at], name) }
  } by {
    same_opening(diagram, nodes[at], given, fixed)
  }
}

proof fn same_connection(
  diagram: Diagram,
  names: [Text],
  nodes: [Size],
  left: [Str],
  right: [Str],
  given: [Str],
  starts: [Bool],
  goals: [Bool],
  fixed: [Bool],
) {
  require diagram.spells(names, nodes)
  require diagram.marks(starts, left), diagram.marks(goals, right), diagram.marks(fixed, given)
  claim diagram.connects(names, left, right, given)
    == rule.connects(diagram.dag, nodes, starts, goals, fixed)

  same_path(diagram, names, nodes, given, fixed)
}

proof fn same_separation(
  diagram: Diagram,
  left: [Str],
  right: [Str],
  given: [Str],
  starts: [Bool],
  goals: [Bool],
  fixed: [Bool],
) {
  require diagram.marks(starts, left), diagram.marks(goals, right), diagram.marks(fixed, given)
  claim diagram.are_separated(left, right, given)
    == every nodes: List<Size> { not rule.connects(diagram.dag, nodes, starts, goals, fixed) }

  prove every names: List<Text> {
    if diagram.connects(names, left, right, given) {
      rule.connects(diagram.dag, diagram.numbered(names), starts, goals, fixed)
    }
  } by {
    same_connection(
      diagram,
      names,
      diagram.numbered(names),
      left,
      right,
      given,
      starts,
      goals,
      fixed,
    )
  }

  prove every nodes: List<Size> {
    if rule.connects(diagram.dag, nodes, starts, goals, fixed) {
      diagram.connects(diagram.named(nodes), left, right, given)
    }
  } by {
    same_connection(diagram, diagram.named(nodes), nodes, left, right, given, starts, goals, fixed)
  }
}

proof fn same_reach(
  diagram: Diagram,
  left: [Str],
  given: [Str],
  starts: [Bool],
  fixed: [Bool],
  node: Size,
) {
  require diagram.marks(starts, left), diagram.marks(fixed, given), node < diagram.names.size
  claim diagram.are_separated(left, [diagram.names[node]], given)
    == not rule.is_reached(diagram.dag, starts, node, fixed)

  goals = range_list(0, diagram.names.size).map(other => other == node)
  same_separation(diagram, left, [diagram.names[node]], given, starts, goals, fixed)
}
