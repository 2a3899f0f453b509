// Sets of nodes to adjust for, by the back-door criterion.

part proofs/adjustment

import ./alternatives { Alternatives, has_every_node }
import ./cheapest { Cost, beats, is_choice, max_nodes, part_costs_less, total_of }
import ./cuts { Scope, minimal_is_relevant, wider_blocks }
import ./dag { Dag }
import ./gates { Gates, Tip }
import ./rule {
  are_disjoint, blocks_back_doors, has_no_spare_member, is_in, is_open_back_door, is_path,
  is_subset,
}
import ./search

// An effect to estimate, what's available to adjust for, and the analyst's conditions.
pub data Study {
  cause: Size,
  effect: Size,
  is_measured: List<Bool>,
  is_required: List<Bool>,
  is_ruled_out: List<Bool>,
} where cause != effect

pub fn Study.is_about(self, dag: Dag) -> Bool {
  @cause < dag.size()
    and @effect < dag.size()
    and @is_measured.size == dag.size()
    and @is_required.size == dag.size()
    and @is_ruled_out.size == dag.size()
}

// The back-door criterion, for a set that has only measured nodes.
pub spec fn is_valid(dag: Dag, study: Study, set: [Bool]) -> Bool {
  set.size == dag.size()
    and (every node in 0..set.size {
      if set[node] {
        is_in(study.is_measured, node) and node != study.effect and not dag.leads(study.cause, node)
      }
    })
    and blocks_back_doors(dag, study.cause, study.effect, set)
}

// Whether a set is valid, and meets the conditions.
pub spec fn works(dag: Dag, study: Study, set: [Bool]) -> Bool {
  is_valid(dag, study, set)
    and is_subset(study.is_required, set)
    and are_disjoint(set, study.is_ruled_out)
}

pub spec fn is_minimal(dag: Dag, study: Study, set: [Bool]) -> Bool {
  works(dag, study, set)
    and has_no_spare_member(dag, study.cause, study.effect, study.is_required, set)
}

// Whether a node could be adjusted for, isn't ruled out, and is the cause's, the effect's or a
// required node's ancestor, or is required itself.
pub spec fn is_candidate(dag: Dag, study: Study, node: Int) -> Bool {
  (dag.leads(node, study.cause)
      or dag.leads(node, study.effect)
      or dag.leads_into(node, study.is_required))
    and is_in(study.is_measured, node)
    and node != study.effect
    and not dag.leads(study.cause, node)
    and not is_in(study.is_ruled_out, node)
}

// Whether each required node could be a member.
pub spec fn Study.is_fair(self, dag: Dag) -> Bool {
  @is_about(dag) and every node in 0..dag.size() {
    if @is_required[node] {
      @is_measured[node]
        and node != @effect
        and not dag.leads(@cause, node)
        and not @is_ruled_out[node]
    }
  }
}

pub type Flaw = affected(Size) | leaves_open(List<Size>) | unmeasured(Size)

// Returns what's wrong with adjusting for a set, or none if it's valid.
pub fn find_flaw(dag: Dag, study: Study, set: [Bool]) -> Flaw? {
  require study.is_about(dag), set.size == dag.size(), not set[study.effect]
  claim (result is none) == is_valid(dag, study, set)
  claim if result is some(flaw) {
    match flaw {
      :affected(node) => is_in(set, node) and dag.leads(study.cause, node)
      :leaves_open(path) => is_open_back_door(dag, path, study.cause, study.effect, set)
      :unmeasured(node) => is_in(set, node) and not is_in(study.is_measured, node)
    }
  }

  // The flaw is the first kind that applies.
  claim if result is some(:leaves_open(_) | :unmeasured(_)) {
    every node in 0..dag.size() { not (set[node] and dag.leads(study.cause, node)) }
  }

  claim if result is some(:unmeasured(_)) { blocks_back_doors(dag, study.cause, study.effect, set) }

  is_affected = dag.descendants(study.cause)
  for node in 0..dag.size() {
    if set[node] and is_affected[node] { return :affected(node) }
  }

  if open_back_door(dag, study, set) is some(path) { return :leaves_open(path) }

  for node in 0..dag.size() {
    if set[node] and not study.is_measured[node] { return :unmeasured(node) }
  }

  none
}

pub type Finding =
  | found(List<Bool>)
  // The set that was tried, and a back door that it leaves open.
  | impossible(List<Bool>, List<Size>)

// Whether this is a true report that no set works.
pub spec fn is_obstacle(dag: Dag, study: Study, tried: [Bool], path: [Size]) -> Bool {
  is_open_back_door(dag, path, study.cause, study.effect, tried)
    and tried.size == dag.size()
    and (every node in 0..dag.size() { tried[node] == is_candidate(dag, study, node) })
    and every set: List<Bool> { not works(dag, study, set) }
}

// Returns a minimal set, if any set works.
pub fn find_minimal(dag: Dag, study: Study) -> Finding {
  proved require study.is_fair(dag)
  claim match result {
    :found(set) => is_minimal(dag, study, set)
    :impossible(tried, path) => is_obstacle(dag, study, tried, path)
  }

  (scope, candidates) = narrow_down(dag, study)
  if open_back_door(dag, study, candidates) is some(path) { return :impossible(candidates, path) }
  :found(cuts.shrink(dag, scope, candidates))
}

// Whether a set is minimal, and beats every set that works.
pub spec fn is_cheapest(dag: Dag, study: Study, costs: [Cost], set: [Bool]) -> Bool {
  is_minimal(dag, study, set) and every other: List<Bool> {
    if works(dag, study, other) {
      beats(dag, study.cause, study.effect, study.is_required, costs, set, other)
    }
  }
}

// Returns the cheapest set that works, if any does. It's minimal, and wins ties with other minimal
// sets by being nearer the effect.
pub fn find_cheapest(dag: Dag, study: Study, costs: [Cost]) -> Finding {
  proved require study.is_fair(dag), costs.size == dag.size(), costs.size <= max_nodes
  claim match result {
    :found(set) => is_cheapest(dag, study, costs, set)
    :impossible(tried, path) => is_obstacle(dag, study, tried, path)
  }

  (scope, candidates) = narrow_down(dag, study)
  if open_back_door(dag, study, candidates) is some(path) { return :impossible(candidates, path) }
  set = cheapest.within(dag, scope, candidates, costs)
  proof candidates_are_enough(dag, study, scope, candidates, costs, set)
  :found(set)
}

// Returns a listing of the minimal sets. `order` has every node, and decides which comes first.
pub fn list_minimal(dag: Dag, study: Study, order: [Size]) -> Alternatives {
  from dag

  proved require study.is_fair(dag), has_every_node(dag, order)
  claim result.size() == dag.size()
  claim every set: List<Bool> { result.will_list(set) == is_minimal(dag, study, set) }

  (scope, candidates) = narrow_down(dag, study)
  prove every set: List<Bool> {
    is_minimal(dag, study, set) == (scope.is_minimal(dag, set) and is_subset(set, candidates))
  } by {
    if is_minimal(dag, study, set) { minimal_is_relevant(dag, scope, set) }
  }

  Alternatives(dag, scope, candidates, order)
}

// These are what `narrow_down` returns.
spec fn Study.narrows_to(self, dag: Dag, scope: Scope, candidates: [Bool]) -> Bool {
  scope.is_for(dag)
    and scope.cause == @cause
    and scope.effect == @effect
    and scope.is_required == @is_required
    and scope.has_within(candidates)
    and every node in 0..dag.size() { candidates[node] == is_candidate(dag, self, node) }
}

// Returns the part of the graph that matters, and the nodes in it that may be members. If any set
// works then the set of all of those does, so there's no need to try others.
fn narrow_down(dag: Dag, study: Study) -> (Scope, List<Bool>) {
  proved require study.is_fair(dag)
  claim study.narrows_to(dag, result.0, result.1)
  claim every set: List<Bool> {
    if works(dag, study, set) { blocks_back_doors(dag, study.cause, study.effect, result.1) }
  }

  scope = Scope(dag, study.cause, study.effect, study.is_required)
  is_affected = dag.descendants(study.cause)
  candidates = List.filled_by(dag.size(), node => {
    scope.is_relevant[node]
      and study.is_measured[node]
      and not is_affected[node]
      and node != study.effect
      and not study.is_ruled_out[node]
  })

  prove every set: List<Bool> {
    if works(dag, study, set) {
      blocks_back_doors(dag, study.cause, study.effect, candidates)
    }
  } by {
    wider_blocks(dag, scope, set, candidates)
  }

  (scope, candidates)
}

// Returns a shortest open path from the cause to the effect that starts against an arrow.
fn open_back_door(dag: Dag, study: Study, fixed: [Bool]) -> List<Size>? {
  require study.is_about(dag), fixed.size == dag.size(), not fixed[study.effect]
  claim (result is none) == blocks_back_doors(dag, study.cause, study.effect, fixed)
  claim if result is some(path) {
    is_open_back_door(dag, path, study.cause, study.effect, fixed)
  }

  gates = Gates.behind(dag, study.cause, fixed)
  prove every path: List<Size> {
    is_open_back_door(dag, path, study.cause, study.effect, fixed)
      == (is_path(dag, path)
        and gates.allows(path)
        and path[0] == study.cause
        and path[path.size - 1] == study.effect)
  }

  search.shortest_path(dag, gates, [Tip { node: study.cause }], dag.only(study.effect))
}
