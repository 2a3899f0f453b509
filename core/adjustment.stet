// Sets of nodes to adjust for, by the back-door criterion.

import ./cuts { Scope, wider_blocks }
import ./dag { Dag }
import ./gates { Gates, Tip }
import ./rule { blocks_back_doors, has_no_spare_member, is_in, is_open_back_door, is_path }
import ./search

// An effect to estimate, and what's available to adjust for.
pub data Study { cause: Size, effect: Size, is_measured: List<Bool> } where cause != effect

pub fn Study.is_about(self, dag: Dag) -> Bool {
  @cause < dag.size() and @effect < dag.size() and @is_measured.size == dag.size()
}

// The back-door criterion, for a set that has only measured nodes.
pub spec fn is_valid(dag: Dag, study: Study, set: [Bool]) -> Bool {
  set.size == dag.size()
    and (every node in 0..set.size {
      if set[node] {
        is_in(study.is_measured, node) and node != study.effect and not dag.leads(study.cause, node)
      }
    })
    and blocks_back_doors(dag, study.cause, study.effect, set)
}

// Whether a node is a measured ancestor of the cause or the effect that could be adjusted for.
pub spec fn is_candidate(dag: Dag, study: Study, node: Int) -> Bool {
  (dag.leads(node, study.cause) or dag.leads(node, study.effect))
    and is_in(study.is_measured, node)
    and node != study.effect
    and not dag.leads(study.cause, node)
}

pub type Flaw = affected(Size) | leaves_open(List<Size>) | unmeasured(Size)

// Returns what's wrong with adjusting for a set, or none if it's valid.
pub fn find_flaw(dag: Dag, study: Study, set: [Bool]) -> Flaw? {
  require study.is_about(dag), set.size == dag.size(), not set[study.effect]
  claim (result is none) == is_valid(dag, study, set)
  claim if result is some(flaw) {
    match flaw {
      :affected(node) => is_in(set, node) and dag.leads(study.cause, node)
      :leaves_open(path) => is_open_back_door(dag, path, study.cause, study.effect, set)
      :unmeasured(node) => is_in(set, node) and not is_in(study.is_measured, node)
    }
  }

  // The flaw is the first kind that applies.
  claim if result is some(:leaves_open(_) | :unmeasured(_)) {
    every node in 0..dag.size() { not (set[node] and dag.leads(study.cause, node)) }
  }

  claim if result is some(:unmeasured(_)) { blocks_back_doors(dag, study.cause, study.effect, set) }

  is_affected = dag.descendants(study.cause)
  for node in 0..dag.size() {
    if set[node] and is_affected[node] { return :affected(node) }
  }

  if open_back_door(dag, study, set) is some(path) { return :leaves_open(path) }

  for node in 0..dag.size() {
    if set[node] and not study.is_measured[node] { return :unmeasured(node) }
  }

  none
}

pub type Finding =
  | minimal(List<Bool>)
  // The set that was tried, and a back door that it leaves open.
  | impossible(List<Bool>, List<Size>)

// Returns a valid set from which nothing can be dropped, if any set is valid.
pub fn find_minimal(dag: Dag, study: Study) -> Finding {
  require study.is_about(dag)
  claim match result {
    :minimal(set) =>
      is_valid(dag, study, set) and has_no_spare_member(dag, study.cause, study.effect, set)
    :impossible(tried, path) => is_open_back_door(dag, path, study.cause, study.effect, tried)
  }

  claim if result is :impossible(_, _) {
    every set: List<Bool> { not is_valid(dag, study, set) }
  }

  claim if result is :impossible(tried, _) {
    tried.size == dag.size()
      and every node in 0..dag.size() { tried[node] == is_candidate(dag, study, node) }
  }

  scope = Scope(dag, study.cause, study.effect)
  is_affected = dag.descendants(study.cause)

  // If any set is valid then this one is, so there's no need to try others.
  candidates = List.filled_by(dag.size(), node => {
    scope.is_relevant[node]
      and study.is_measured[node]
      and not is_affected[node]
      and node != study.effect
  })

  prove every set: List<Bool> {
    if is_valid(dag, study, set) {
      blocks_back_doors(dag, study.cause, study.effect, candidates)
    }
  } by {
    wider_blocks(dag, scope, set, candidates)
  }

  if open_back_door(dag, study, candidates) is some(path) { return :impossible(candidates, path) }
  :minimal(cuts.shrink(dag, scope, candidates))
}

// Returns a shortest open path from the cause to the effect that starts against an arrow.
fn open_back_door(dag: Dag, study: Study, fixed: [Bool]) -> List<Size>? {
  require study.is_about(dag), fixed.size == dag.size(), not fixed[study.effect]
  claim (result is none) == blocks_back_doors(dag, study.cause, study.effect, fixed)
  claim if result is some(path) {
    is_open_back_door(dag, path, study.cause, study.effect, fixed)
  }

  gates = Gates.behind(dag, study.cause, fixed)
  prove every path: List<Size> {
    is_open_back_door(dag, path, study.cause, study.effect, fixed)
      == (is_path(dag, path)
        and gates.allows(path)
        and path[0] == study.cause
        and path[path.size - 1] == study.effect)
  }

  search.shortest_path(dag, gates, [Tip { node: study.cause }], dag.only(study.effect))
}
