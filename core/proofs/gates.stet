part of gates

// There's a flag for each node, and the parents of an opened node are opened too.
pub spec fn Gates.suits(self, dag: Dag) -> Bool {
  @is_shut.size == dag.size()
    and @is_opened.size == dag.size()
    and @is_barred.size == dag.size()
    and every parent in 0..dag.size() {
      every child in 0..dag.size() {
        if dag.has_arrow(parent, child) and @is_opened[child] { @is_opened[parent] }
      }
    }
}

// Nothing is barred, and the opened nodes are those that the rule says.
pub spec fn Gates.opens_for(self, dag: Dag, fixed: [Bool]) -> Bool {
  every node in 0..dag.size() {
    not is_in(@is_barred, node) and is_in(@is_opened, node) == dag.leads_into(node, fixed)
  }
}

// Whether a path can have this tip. One that's at an opened node isn't falling.
pub spec fn Gates.admits(self, tip: Tip) -> Bool {
  tip.node < @is_opened.size and not (tip.is_falling and @is_opened[tip.node])
}

pub spec fn Gates.allows(self, path: [Size]) -> Bool {
  (every at in 1..path.size {
    not is_in(@is_shut, min(path[at - 1], path[at])) and not is_in(@is_barred, path[at])
  })
    and every at in 1..path.size - 1 {
      if path[at - 1] < path[at] and path[at + 1] < path[at] { is_in(@is_opened, path[at]) }
    }
}

pub spec fn Gates.tip_at(self, path: [Size], at: Int) -> Tip {
  require 0 <= at < path.size

  Tip {
    node: path[at],
    is_falling: at > 0 and path[at - 1] < path[at] and not is_in(@is_opened, path[at]),
  }
}

pub spec fn Tip.can_begin(self, path: [Size]) -> Bool {
  path.size >= 1 and path[0] == @node and if @is_falling and path.size > 1 { path[0] < path[1] }
}

// The gates allow only open paths, and every open path whose ends aren't fixed.
pub spec fn Gates.matches_rule(self, dag: Dag, fixed: [Bool], path: [Size]) -> Bool {
  if is_path(dag, path) {
    if @allows(path) {
      is_open(dag, path, fixed)
    } else {
      not is_open(dag, path, fixed) or is_in(fixed, path[0]) or is_in(fixed, path[path.size - 1])
    }
  }
}

// These are the gates that `Gates.behind` returns.
pub spec fn Gates.are_behind(self, dag: Dag, cause: Int, fixed: [Bool]) -> Bool {
  @suits(dag)
    and @opens_for(dag, fixed)
    and every node in 0..dag.size() { @is_shut[node] == (node == cause or is_in(fixed, node)) }
}

pub proof fn allows_open_back_doors(
  dag: Dag,
  gates: Gates,
  cause: Int,
  effect: Int,
  fixed: [Bool],
  path: [Size],
) {
  require gates.are_behind(dag, cause, fixed), cause != effect, not is_in(fixed, effect)
  claim is_open_back_door(dag, path, cause, effect, fixed)
    == (is_path(dag, path)
      and gates.allows(path)
      and path[0] == cause
      and path[path.size - 1] == effect)
}
