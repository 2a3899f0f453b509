// Shrinks a set that blocks every back door to a minimal one, in linear time.
//
// Only the arrows that lead on to the cause, the effect or a required node matter, and not those
// that start at the cause. A set of those arrows' nodes that has the required ones blocks every
// back door exactly when cutting the arrows that start at its members leaves the cause and the
// effect in separate regions, whichever way the remaining arrows point. See Darwiche, "Modeling and
// Reasoning with Bayesian Networks".

part proofs/sides, proofs/nearness

import ./dag { Dag, leads_on }
import ./gates { Gates, allows_open_back_doors }
import ./rule {
  blocks_back_doors, has_no_spare_member, is_in, is_nearer, is_open, is_open_back_door, is_path,
  is_shielded, is_subset,
}

pub data Scope {
  cause: Size,
  effect: Size,
  is_required: List<Bool>,
  // The cause, the effect, the required nodes and their ancestors.
  is_relevant: List<Bool>,
}

pub spec fn Scope.is_for(self, dag: Dag) -> Bool {
  @cause < dag.size()
    and @effect < dag.size()
    and @cause != @effect
    and @is_required.size == dag.size()
    and @is_relevant.size == dag.size()
    and every node in 0..dag.size() {
      @is_relevant[node]
        == (dag.leads(node, @cause)
          or dag.leads(node, @effect)
          or dag.leads_into(node, @is_required))
    }
}

// Whether a set has the required nodes, only relevant ones, and neither the cause nor the effect.
pub spec fn Scope.has_within(self, set: [Bool]) -> Bool {
  is_subset(@is_required, set) and set.size == @is_relevant.size and every node in 0..set.size {
    if set[node] { @is_relevant[node] and node != @cause and node != @effect }
  }
}

pub spec fn Scope.is_minimal(self, dag: Dag, set: [Bool]) -> Bool {
  opaque

  is_subset(@is_required, set)
    and blocks_back_doors(dag, @cause, @effect, set)
    and has_no_spare_member(dag, @cause, @effect, @is_required, set)
}

pub fn Scope.new(dag: Dag, cause: Size, effect: Size, is_required: [Bool]) -> Scope {
  require cause < dag.size(), effect < dag.size(), cause != effect, is_required.size == dag.size()
  claim result.is_for(dag) and result.cause == cause and result.effect == effect
  claim result.is_required == is_required

  ends = List.filled_by(dag.size(), node => node == cause or node == effect or is_required[node])
  Scope { cause, effect, is_required, is_relevant: dag.ancestors(ends) }
}

pub fn Scope.keeps(self, parent: Size, child: Size) -> Bool {
  require child < @is_relevant.size

  parent != @cause and @is_relevant[child]
}

// Whether the arrow between two neighbors is in scope, and isn't cut.
fn Scope.links(self, cut: [Bool], a: Size, b: Size) -> Bool {
  require cut.size == @is_relevant.size, a < cut.size, b < cut.size

  not cut[min(a, b)] and @keeps(min(a, b), max(a, b))
}

pub fn blocks(dag: Dag, scope: Scope, cut: [Bool]) -> Bool {
  proved require scope.is_for(dag), scope.has_within(cut)
  claim result == blocks_back_doors(dag, scope.cause, scope.effect, cut)

  is_inside = region(dag, scope, cut, scope.effect)
  prove if is_inside[scope.cause] {
    not blocks_back_doors(dag, scope.cause, scope.effect, cut)
  } by {
    if blocks_back_doors(dag, scope.cause, scope.effect, cut) {
      blocking_separates(dag, scope, cut)
    }
  }

  prove if not is_inside[scope.cause] {
    blocks_back_doors(dag, scope.cause, scope.effect, cut)
  } by {
    separating_blocks(dag, scope, cut, is_inside)
  }

  not is_inside[scope.cause]
}

// Keeps the members that border on the effect's region, and then those of them that border on the
// cause's. Each that's left touches both, so it can't be dropped. In this order, a member that's
// nearer the effect is preferred, which tends to give a more precise estimate. The required members
// are kept throughout.
pub fn shrink(dag: Dag, scope: Scope, cut: [Bool]) -> List<Bool> {
  proved require scope.is_for(dag), scope.has_within(cut)
  proved require blocks_back_doors(dag, scope.cause, scope.effect, cut)
  claim is_subset(scope.is_required, result) and is_subset(result, cut)
  claim scope.is_minimal(dag, result) and scope.are_near(dag, cut, result)

  proof blocking_separates(dag, scope, cut)
  effect_region = region(dag, scope, cut, scope.effect)
  near_effect = border(dag, scope, effect_region)
  prove scope.separates(dag, near_effect, effect_region) and is_subset(near_effect, cut)
  cause_region = region(dag, scope, near_effect, scope.cause)
  near_both = border(dag, scope, cause_region)
  prove scope.separates(dag, near_both, cause_region) and is_subset(near_both, near_effect)
  proof separating_blocks(dag, scope, near_both, cause_region)
  prove every smaller: List<Bool> {
    every dropped in 0..near_both.size {
      if is_subset(scope.is_required, smaller)
          and is_subset(smaller, near_both)
          and near_both[dropped]
          and not smaller[dropped] {
        not blocks_back_doors(dag, scope.cause, scope.effect, smaller)
      }
    }
  } by {
    is_needed(dag, scope, effect_region, cause_region, cut, near_effect, smaller, dropped)
  }

  near_both
}

// Returns the nodes that are still joined to `start` once the arrows out of `cut` are gone.
fn region(dag: Dag, scope: Scope, cut: [Bool], start: Size) -> List<Bool> {
  require start < dag.size(), cut.size == dag.size(), scope.is_relevant.size == dag.size()
  claim scope.respects(dag, cut, result) and result[start]
  claim scope.holds_together(dag, cut, start, result)

  var is_inside = dag.only(start), found: List<Size> = [start]

  // Each node is found at most once.
  for at in 0..dag.size() {
    invariant is_inside.size == dag.size() and is_inside[start] and at <= found.size
    invariant lists(found, is_inside)
    invariant is_inside.count(flag => not flag) + found.size == dag.size()
    invariant every i in 0..at {
      every other in 0..dag.size() {
        if dag.joins(found[i], other) and scope.links(cut, found[i], other) { is_inside[other] }
      }
    }

    node = found.get(at) else break
    neighbors = dag.neighbors(node)
    for done, other in neighbors {
      invariant is_inside.count(flag => not flag) + found.size == dag.size()
      invariant every i in 0..done {
        if scope.links(cut, node, neighbors[i]) { is_inside[neighbors[i]] }
      }

      if not is_inside[other] and scope.links(cut, node, other) {
        is_inside[other] = true
        found.push(other)
      }
    }
  }

  is_inside
}

// Returns the required nodes, and those where an arrow starts that crosses the edge of a region.
fn border(dag: Dag, scope: Scope, is_inside: [Bool]) -> List<Bool> {
  require is_inside.size == dag.size()
  require scope.is_required.size == dag.size(), scope.is_relevant.size == dag.size()
  claim result.size == dag.size()
  claim every node in 0..dag.size() {
    result[node]
      == (scope.is_required[node]
        or any child in 0..dag.size() { scope.crosses(dag, is_inside, node, child) })
  }

  List.filled_by(dag.size(), node => {
    scope.is_required[node] or dag.neighbors(node).any(other => {
      other > node and scope.keeps(node, other) and is_inside[node] != is_inside[other]
    })
  })
}
