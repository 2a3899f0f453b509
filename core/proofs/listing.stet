part of listing

pub spec fn Listing.has_terms(self, dag: Dag, gates: Gates, start: Int, end: Int) -> Bool {
  @dag == dag and @gates == gates and @start == start and @end == end
}

pub spec fn is_allowed_from(dag: Dag, gates: Gates, start: Int, path: [Size]) -> Bool {
  is_path(dag, path) and gates.allows(path) and path[0] == start
}

// Whether the gates let a path go on to this tip. An empty one can only go to the start.
spec fn can_follow(dag: Dag, gates: Gates, start: Int, prefix: [Size], tip: Tip) -> Bool {
  gates.suits(dag)
    and tip.node < dag.size()
    and if prefix.size == 0 {
      tip.node == start and not tip.is_falling
    } else {
      is_allowed_from(dag, gates, start, prefix)
        and not prefix.has(tip.node)
        and dag.joins(prefix[prefix.size - 1], tip.node)
        and gates.step(gates.tip_at(prefix, prefix.size - 1), tip.node) == tip
    }
}

spec fn Branch.is_allowed(self, dag: Dag, gates: Gates, start: Int) -> Bool {
  @fork <= @trunk.size
    and @tips.size > 0
    and every tip in @tips { can_follow(dag, gates, start, @trunk[..@fork], tip) }
}

spec fn Branch.has(self, dag: Dag, gates: Gates, start: Int, path: [Size]) -> Bool {
  is_allowed_from(dag, gates, start, path)
    and @fork <= @trunk.size
    and @fork <= path.size
    and path[..@fork] == @trunk[..@fork]
}
