// The rule of d-separation, for nodes by number. The searches' claims are stated with these
// definitions, which are never compiled and share nothing with the searches. meaning.stet has the
// rule by name, and proofs/meaning.stet shows that the two agree.

import ./dag { Dag }

pub spec fn is_in(set: [Bool], node: Int) -> Bool { 0 <= node < set.size and set[node] }

pub spec fn are_disjoint(a: [Bool], b: [Bool]) -> Bool {
  every node in 0..a.size { not (a[node] and is_in(b, node)) }
}

pub spec fn is_subset(part: [Bool], whole: [Bool]) -> Bool {
  part.size == whole.size and every node in 0..part.size {
    if part[node] { whole[node] }
  }
}

// A path follows arrows, in either direction, and has no node twice.
pub spec fn is_path(dag: Dag, path: [Size]) -> Bool {
  path.size >= 1
    and (every node in path { node < dag.size() })
    and (every at in 1..path.size { dag.joins(path[at - 1], path[at]) })
    and every at in 0..path.size {
      every before in 0..at { path[before] != path[at] }
    }
}

// Where two arrowheads meet, that node or a descendant is fixed. No other node on the way is fixed.
pub spec fn is_open(dag: Dag, path: [Size], fixed: [Bool]) -> Bool {
  every at in 1..path.size - 1 {
    if dag.has_arrow(path[at - 1], path[at]) and dag.has_arrow(path[at + 1], path[at]) {
      dag.leads_into(path[at], fixed)
    } else {
      not is_in(fixed, path[at])
    }
  }
}

pub spec fn connects(dag: Dag, path: [Size], left: [Bool], right: [Bool], fixed: [Bool]) -> Bool {
  is_path(dag, path)
    and is_in(left, path[0])
    and is_in(right, path[path.size - 1])
    and is_open(dag, path, fixed)
}

// Whether an open path goes from one of `left` to this node.
pub spec fn is_reached(dag: Dag, left: [Bool], node: Int, fixed: [Bool]) -> Bool {
  any path: List<Size> {
    is_path(dag, path)
      and is_in(left, path[0])
      and path[path.size - 1] == node
      and is_open(dag, path, fixed)
  }
}

// An open path that enters the cause from behind.
pub spec fn is_open_back_door(
  dag: Dag,
  path: [Size],
  cause: Int,
  effect: Int,
  fixed: [Bool],
) -> Bool {
  is_path(dag, path)
    and path.size >= 2
    and path[0] == cause
    and path[path.size - 1] == effect
    and dag.has_arrow(path[1], cause)
    and is_open(dag, path, fixed)
}

pub spec fn blocks_back_doors(dag: Dag, cause: Int, effect: Int, fixed: [Bool]) -> Bool {
  every path: List<Size> { not is_open_back_door(dag, path, cause, effect, fixed) }
}

// Whichever members are dropped from the set, required ones aside, some back door is then open.
pub spec fn has_no_spare_member(
  dag: Dag,
  cause: Int,
  effect: Int,
  required: [Bool],
  set: [Bool],
) -> Bool {
  every smaller: List<Bool> {
    every dropped in 0..set.size {
      if is_subset(required, smaller)
          and is_subset(smaller, set)
          and set[dropped]
          and not smaller[dropped] {
        not blocks_back_doors(dag, cause, effect, smaller)
      }
    }
  }
}

// Whether the effect is independent of a node, given a set and the cause.
pub spec fn is_shielded(dag: Dag, cause: Int, effect: Int, set: [Bool], node: Int) -> Bool {
  opaque

  0 <= cause < set.size and every path: List<Size> {
    not (is_path(dag, path)
      and path[0] == effect
      and path[path.size - 1] == node
      and is_open(dag, path, set.with_item_at(cause, true)))
  }
}

// Whether the effect is independent of the remaining members of `other`, given a set and the cause.
pub spec fn is_nearer(dag: Dag, cause: Int, effect: Int, set: [Bool], other: [Bool]) -> Bool {
  every node in 0..other.size {
    if other[node] and not is_in(set, node) { is_shielded(dag, cause, effect, set, node) }
  }
}
