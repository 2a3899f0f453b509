part of path_listing

pub spec fn PathListing.has_terms(self, dag: Dag, gates: Gates, start: Int, end: Int) -> Bool {
  @dag == dag and @gates == gates and @start == start and @end == end
}

// The listing is of this graph, and no path will come twice.
pub spec fn PathListing.is_of(self, dag: Dag) -> Bool {
  @dag == dag and every path: List<Size> {
    if is_wanted(@dag, @gates, @start, @end, path) { @times_to_come(path) <= 1 }
  }
}

pub spec fn PathListing.will_list(self, path: [Size]) -> Bool {
  is_wanted(@dag, @gates, @start, @end, path) and @times_to_come(path) > 0
}

pub spec fn is_allowed_from(dag: Dag, gates: Gates, start: Int, path: [Size]) -> Bool {
  is_path(dag, path) and gates.allows(path) and path[0] == start
}

// Whether this is one of the paths to list.
pub spec fn is_wanted(dag: Dag, gates: Gates, start: Int, end: Int, path: [Size]) -> Bool {
  is_allowed_from(dag, gates, start, path) and path[path.size - 1] == end
}

// Whether the gates let a path go on to this tip. An empty one can only go to the start.
spec fn can_follow(dag: Dag, gates: Gates, start: Int, prefix: [Size], tip: Tip) -> Bool {
  gates.suits(dag)
    and tip.node < dag.size()
    and if prefix.size == 0 {
      tip.node == start and not tip.is_falling
    } else {
      is_allowed_from(dag, gates, start, prefix)
        and not prefix.has(tip.node)
        and dag.joins(prefix[prefix.size - 1], tip.node)
        and gates.step(gates.tip_at(prefix, prefix.size - 1), tip.node) == tip
    }
}

spec fn Branch.is_allowed(self, dag: Dag, gates: Gates, start: Int) -> Bool {
  @fork <= @trunk.size
    and @tips.size > 0
    and every tip in @tips { can_follow(dag, gates, start, @trunk[..@fork], tip) }
}

spec fn Branch.has(self, path: [Size]) -> Bool {
  begin_alike(path, @trunk, @fork)
    and @fork < path.size
    and any tip in @tips { tip.node == path[@fork] }
}

spec fn Branch.has_any(self, dag: Dag, gates: Gates, start: Int, end: Int) -> Bool {
  opaque

  any path: List<Size> { is_wanted(dag, gates, start, end, path) and @has(path) }
}

spec fn begin_alike(a: [Size], b: [Size], count: Int) -> Bool {
  count <= a.size and count <= b.size and every at in 0..count { a[at] == b[at] }
}

// Whether a search from this tip could find these nodes.
spec fn is_way_on(dag: Dag, gates: Gates, tip: Tip, end: Int, rest: [Size]) -> Bool {
  is_path(dag, rest) and gates.allows(rest) and tip.can_begin(rest) and rest[rest.size - 1] == end
}

spec fn PathListing.times_queued(self, path: [Size]) -> Int {
  @queue.items().count(queued => queued.branch.has(path))
}

// How many more times a wanted path will be listed, which is once for each branch that has it.
pub spec fn PathListing.times_to_come(self, path: [Size]) -> Int {
  claim result >= 0

  @times_queued(path)
    + Int(@latest is some((listed, branch)) and branch.has(path) and path != listed)
}

spec fn leaves_at(path: [Size], trunk: [Size], fork: Int) -> Bool {
  begin_alike(path, trunk, fork) and not begin_alike(path, trunk, fork + 1)
}

// A branch's path that first leaves the listed one at a smaller branch's fork is in that one.
proof fn leaves_by_a_tip(
  dag: Dag,
  gates: Gates,
  start: Int,
  end: Int,
  branch: Branch,
  steps: [Tip],
  smaller: Branch,
  path: [Size],
) {
  spec listed = smaller.trunk
  spec fork = smaller.fork

  require gates.suits(dag), is_wanted(dag, gates, start, end, listed)
  require is_wanted(dag, gates, start, end, path)
  require branch.has(listed), 1 <= fork < listed.size, branch.fork <= fork
  require if fork == branch.fork {
    steps == branch.tips
  } else {
    every node in 0..dag.size() {
      if dag.joins(listed[fork - 1], node)
          and gates.step(gates.tip_at(listed, fork - 1), node) is not none {
        any step in steps { step.node == node }
      }
    }
  }

  require every step in steps {
    if not listed[..fork + 1].has(step.node) { smaller.tips.has(step) }
  }

  require every tip in smaller.tips { steps.has(tip) and tip.node != listed[fork] }

  claim smaller.has(path) == (branch.has(path) and leaves_at(path, listed, fork))

  if begin_alike(path, listed, fork) {
    prove path[fork - 1] == listed[fork - 1] and fork < path.size
    prove gates.step(gates.tip_at(path, fork - 1), path[fork]) is not none
  }
}
