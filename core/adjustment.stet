// Sets of nodes to adjust for, by the back-door criterion.

import ./dag { Dag }
import ./search { Gates, Search, Tip }

// An effect to estimate, and what's available to adjust for.
pub data Study { cause: Size, effect: Size, is_measured: List<Bool> }

pub type Flaw = affected(Size) | leaves_open(List<Size>) | unmeasured(Size)

// Returns what's wrong with adjusting for a set, or none if it's valid.
pub fn find_flaw(dag: Dag, study: Study, set: [Bool]) -> Flaw? {
  is_affected = dag.descendants(study.cause)
  for node in 0..dag.size() {
    if set[node] and is_affected[node] { return :affected(node) }
  }

  if open_back_door(dag, study, set) is some(path) { return :leaves_open(path) }

  for node in 0..dag.size() {
    if set[node] and not study.is_measured[node] { return :unmeasured(node) }
  }

  none
}

// Returns a shortest open path from the cause to the effect that starts against an arrow.
fn open_back_door(dag: Dag, study: Study, fixed: [Bool]) -> List<Size>? {
  gates = Gates.behind(dag, study.cause, fixed)
  Search.run(dag, gates, [Tip { node: study.cause }]).path_to(dag.only(study.effect))
}
