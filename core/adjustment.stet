// Sets of nodes to adjust for, by the back-door criterion.

import ./cuts { Scope }
import ./dag { Dag }
import ./gates { Gates, Tip }
import ./search

// An effect to estimate, and what's available to adjust for.
pub data Study { cause: Size, effect: Size, is_measured: List<Bool> }

pub type Flaw = affected(Size) | leaves_open(List<Size>) | unmeasured(Size)

// Returns what's wrong with adjusting for a set, or none if it's valid.
pub fn find_flaw(dag: Dag, study: Study, set: [Bool]) -> Flaw? {
  is_affected = dag.descendants(study.cause)
  for node in 0..dag.size() {
    if set[node] and is_affected[node] { return :affected(node) }
  }

  if open_back_door(dag, study, set) is some(path) { return :leaves_open(path) }

  for node in 0..dag.size() {
    if set[node] and not study.is_measured[node] { return :unmeasured(node) }
  }

  none
}

pub type Finding =
  | minimal(List<Bool>)
  // The set that was tried, and a back door that it leaves open.
  | impossible(List<Bool>, List<Size>)

// Returns a valid set from which nothing can be dropped, if any set is valid.
pub fn find_minimal(dag: Dag, study: Study) -> Finding {
  scope = Scope(dag, study.cause, study.effect)
  is_affected = dag.descendants(study.cause)

  // If any set is valid then this one is, so there's no need to try others.
  candidates = List.filled_by(dag.size(), node => {
    scope.is_relevant[node]
      and study.is_measured[node]
      and not is_affected[node]
      and node != study.effect
  })

  if open_back_door(dag, study, candidates) is some(path) { return :impossible(candidates, path) }
  :minimal(cuts.shrink(dag, scope, candidates))
}

// Returns a shortest open path from the cause to the effect that starts against an arrow.
fn open_back_door(dag: Dag, study: Study, fixed: [Bool]) -> List<Size>? {
  gates = Gates.behind(dag, study.cause, fixed)
  search.shortest_path(dag, gates, [Tip { node: study.cause }], dag.only(study.effect))
}
