// Why the rule by name and the rule by number agree.

part of causal

// Along a chain of arrows, the variables' numbers only grow.
proof fn chain_goes_up(diagram: Diagram, chain: [Text], at: Int) {
  require 0 <= at < chain.size, diagram.has_variable(chain[0])
  require every i in 1..chain.size { diagram.has_arrow(chain[i - 1], chain[i]) }
  decreases at
  claim diagram.has_variable(chain[at]) and diagram.nodes[chain[0]] <= diagram.nodes[chain[at]]

  if at > 0 { chain_goes_up(diagram, chain, at - 1) }
}

// The names are those of these nodes, in order.
spec fn Diagram.spells(self, names: [Text], nodes: [Size]) -> Bool {
  names.size == nodes.size
    and every at in 0..nodes.size { nodes[at] < @names.size and @names[nodes[at]] == names[at] }
}

// The names are all in the diagram, and the set has just their nodes.
spec fn Diagram.marks(self, set: [Bool], names: [Str]) -> Bool {
  set.size == @names.size
    and (every name in names { @has_variable(name) })
    and every node in 0..set.size { set[node] == is_among(names, @names[node]) }
}

spec fn Diagram.numbered(self, names: [Text]) -> [Size] {
  claim if every name in names { @has_variable(name) } { @spells(names, result) }

  names.map(name => @nodes.get(name) else 0)
}

spec fn Diagram.named(self, nodes: [Size]) -> [Text] {
  require every node in nodes { node < @names.size }
  claim @spells(result, nodes)

  nodes.map(node => @names[node])
}

proof fn same_descendants(diagram: Diagram, source: Size, node: Size) {
  require source < diagram.names.size, node < diagram.names.size
  decreases diagram.names.size - source
  claim diagram.leads_to(diagram.names[source], diagram.names[node])
    == diagram.dag.leads(source, node)

  prove every child in source + 1..diagram.names.size {
    diagram.leads_to(diagram.names[child], diagram.names[node]) == diagram.dag.leads(child, node)
  } by {
    same_descendants(diagram, child, node)
  }
}

proof fn same_opening(diagram: Diagram, node: Size, given: [Str], fixed: [Bool]) {
  require node < diagram.names.size, diagram.marks(fixed, given)
  claim diagram.dag.leads_into(node, fixed)
    == any name in given { diagram.leads_to(diagram.names[node], name) }

  prove every member in 0..fixed.size {
    diagram.leads_to(diagram.names[node], diagram.names[member]) == diagram.dag.leads(node, member)
  } by {
    same_descendants(diagram, node, member)
  }
}

// The rule judges a path alike by name and by number.
proof fn same_path(diagram: Diagram, names: [Text], nodes: [Size], given: [Str], fixed: [Bool]) {
  require diagram.spells(names, nodes), diagram.marks(fixed, given)
  claim diagram.is_path(names) == rule.is_path(diagram.dag, nodes)
  claim diagram.is_open(names, given) == rule.is_open(diagram.dag, nodes, fixed)

  prove every at in 0..nodes.size {
    diagram.dag.leads_into(nodes[at], fixed)
      == any name in given { diagram.leads_to(names[at], name) }
  } by {
    same_opening(diagram, nodes[at], given, fixed)
  }
}

proof fn same_connection(
  diagram: Diagram,
  names: [Text],
  nodes: [Size],
  left: [Str],
  right: [Str],
  given: [Str],
  starts: [Bool],
  goals: [Bool],
  fixed: [Bool],
) {
  require diagram.spells(names, nodes)
  require diagram.marks(starts, left), diagram.marks(goals, right), diagram.marks(fixed, given)
  claim diagram.connects(names, left, right, given)
    == rule.connects(diagram.dag, nodes, starts, goals, fixed)

  same_path(diagram, names, nodes, given, fixed)
}

proof fn same_separation(
  diagram: Diagram,
  left: [Str],
  right: [Str],
  given: [Str],
  starts: [Bool],
  goals: [Bool],
  fixed: [Bool],
) {
  require diagram.marks(starts, left), diagram.marks(goals, right), diagram.marks(fixed, given)
  claim diagram.are_separated(left, right, given)
    == every nodes: List<Size> { not rule.connects(diagram.dag, nodes, starts, goals, fixed) }

  prove every names: List<Text> {
    if diagram.connects(names, left, right, given) {
      rule.connects(diagram.dag, diagram.numbered(names), starts, goals, fixed)
    }
  } by {
    same_connection(
      diagram,
      names,
      diagram.numbered(names),
      left,
      right,
      given,
      starts,
      goals,
      fixed,
    )
  }

  prove every nodes: List<Size> {
    if rule.connects(diagram.dag, nodes, starts, goals, fixed) {
      diagram.connects(diagram.named(nodes), left, right, given)
    }
  } by {
    same_connection(diagram, diagram.named(nodes), nodes, left, right, given, starts, goals, fixed)
  }
}

proof fn same_reach(
  diagram: Diagram,
  left: [Str],
  given: [Str],
  starts: [Bool],
  fixed: [Bool],
  node: Size,
) {
  require diagram.marks(starts, left), diagram.marks(fixed, given), node < diagram.names.size
  claim diagram.are_separated(left, [diagram.names[node]], given)
    == not rule.is_reached(diagram.dag, starts, node, fixed)

  goals = range_list(0, diagram.names.size).map(other => other == node)
  same_separation(diagram, left, [diagram.names[node]], given, starts, goals, fixed)
}

proof fn roles_are_apart(diagram: Diagram, first: [Str], second: [Str], third: [Str]) {
  require diagram.can_answer([first, second, third])
  claim every name in first {
    diagram.has_variable(name) and not is_among(second, name) and not is_among(third, name)
  }

  claim every name in second { diagram.has_variable(name) and not is_among(third, name) }
  claim every name in third { diagram.has_variable(name) }
}

spec fn Diagram.marked(self, names: [Str]) -> [Bool] {
  claim if every name in names { @has_variable(name) } { @marks(result, names) }

  @names.map(name => is_among(names, name))
}

spec fn Diagram.studies(self, study: Study, cause: Text, effect: Text) -> Bool {
  @nodes.get(cause) == study.cause
    and @nodes.get(effect) == study.effect
    and study.is_measured == @is_measured
}

proof fn same_affected(diagram: Diagram, cause: Text, source: Size) {
  require diagram.nodes.get(cause) == source
  claim every node, name in diagram.names {
    diagram.leads_to(cause, name) == diagram.dag.leads(source, node)
  }

  prove every node in 0..diagram.names.size {
    diagram.leads_to(cause, diagram.names[node]) == diagram.dag.leads(source, node)
  } by {
    same_descendants(diagram, source, node)
  }
}

proof fn same_back_door(
  diagram: Diagram,
  names: [Text],
  nodes: [Size],
  cause: Text,
  effect: Text,
  given: [Str],
  study: Study,
  fixed: [Bool],
) {
  require diagram.spells(names, nodes),
    diagram.studies(study, cause, effect),
    diagram.marks(fixed, given)
  claim diagram.is_open_back_door(names, cause, effect, given)
    == rule.is_open_back_door(diagram.dag, nodes, study.cause, study.effect, fixed)

  same_path(diagram, names, nodes, given, fixed)
}

proof fn same_blocking(
  diagram: Diagram,
  cause: Text,
  effect: Text,
  given: [Str],
  study: Study,
  fixed: [Bool],
) {
  require diagram.studies(study, cause, effect), diagram.marks(fixed, given)
  claim diagram.blocks_back_doors(cause, effect, given)
    == rule.blocks_back_doors(diagram.dag, study.cause, study.effect, fixed)

  prove every names: List<Text> {
    if diagram.is_open_back_door(names, cause, effect, given) {
      rule.is_open_back_door(diagram.dag, diagram.numbered(names), study.cause, study.effect, fixed)
    }
  } by {
    same_back_door(diagram, names, diagram.numbered(names), cause, effect, given, study, fixed)
  }

  prove every nodes: List<Size> {
    if rule.is_open_back_door(diagram.dag, nodes, study.cause, study.effect, fixed) {
      diagram.is_open_back_door(diagram.named(nodes), cause, effect, given)
    }
  } by {
    same_back_door(diagram, diagram.named(nodes), nodes, cause, effect, given, study, fixed)
  }
}

proof fn same_adjustment(
  diagram: Diagram,
  cause: Text,
  effect: Text,
  members: [Str],
  study: Study,
  set: [Bool],
) {
  require diagram.studies(study, cause, effect), diagram.marks(set, members)
  claim diagram.blocks_back_doors(cause, effect, members)
    == rule.blocks_back_doors(diagram.dag, study.cause, study.effect, set)
  claim diagram.is_adjustment(cause, effect, members)
    == adjustment.is_valid(diagram.dag, study, set)

  same_affected(diagram, cause, study.cause)
  same_blocking(diagram, cause, effect, members, study, set)
}

// Whether a listing with these gates has this path.
spec fn Diagram.is_wanted(self, gates: Gates, start: Text, end: Text, path: [Text]) -> Bool {
  @nodes.get(start) is some(first)
    and @nodes.get(end) is some(last)
    and (every name in path { @has_variable(name) })
    and is_wanted(@dag, gates, first, last, @numbered(path))
}

proof fn wants_open_paths(
  diagram: Diagram,
  gates: Gates,
  start: Text,
  end: Text,
  given: [Str],
  fixed: [Bool],
  path: [Text],
) {
  require diagram.marks(fixed, given),
    gates.suits(diagram.dag),
    gates.opens_for(diagram.dag, fixed),
    gates.is_shut == fixed
  require diagram.has_variable(start), not is_among(given, start)
  require diagram.has_variable(end), not is_among(given, end)
  claim diagram.connects(path, [start], [end], given) == diagram.is_wanted(gates, start, end, path)

  if every name in path { diagram.has_variable(name) } {
    same_path(diagram, path, diagram.numbered(path), given, fixed)
    prove gates.matches_rule(diagram.dag, fixed, diagram.numbered(path))
  }
}

proof fn wants_back_doors(
  diagram: Diagram,
  gates: Gates,
  cause: Text,
  effect: Text,
  given: [Str],
  fixed: [Bool],
  path: [Text],
) {
  require diagram.has_variable(cause),
    diagram.has_variable(effect),
    cause != effect,
    not is_among(given, effect)
  require diagram.marks(fixed, given), gates.are_behind(diagram.dag, diagram.nodes[cause], fixed)
  claim diagram.is_open_back_door(path, cause, effect, given)
    == diagram.is_wanted(gates, cause, effect, path)

  if every name in path { diagram.has_variable(name) } {
    nodes = diagram.numbered(path)
    same_path(diagram, path, nodes, given, fixed)
    allows_open_back_doors(
      diagram.dag,
      gates,
      diagram.nodes[cause],
      diagram.nodes[effect],
      fixed,
      nodes,
    )
  }
}
