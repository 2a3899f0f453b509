// Why the cheapest set of candidates is the cheapest of all, and which sets can tie with it.

part of adjustment

// A set that has other nodes than the candidates works without them, and then costs no more. A
// minimal set has no others to begin with.
proof fn candidates_are_enough(
  dag: Dag,
  study: Study,
  scope: Scope,
  candidates: [Bool],
  costs: [Cost],
  set: [Bool],
) {
  spec cause = study.cause
  spec effect = study.effect
  spec required = study.is_required

  require study.is_fair(dag), study.narrows_to(dag, scope, candidates), costs.size == dag.size()
  require is_choice(dag, scope, candidates, set), scope.is_minimal(dag, set)
  require every other: List<Bool> {
    if is_choice(dag, scope, candidates, other) {
      beats(dag, cause, effect, required, costs, set, other)
    }
  }

  claim is_cheapest(dag, study, costs, set)

  prove every other: List<Bool> {
    if works(dag, study, other) { beats(dag, cause, effect, required, costs, set, other) }
  } by {
    part = range_list(0, dag.size()).map(node => other[node] and candidates[node])
    wider_blocks(dag, scope, other, part)
    part_costs_less(costs, part, other, costs.size)
    prove is_choice(dag, scope, candidates, part)
    if is_minimal(dag, study, other) {
      // Each member of a minimal set is relevant, and so is a candidate.
      minimal_is_relevant(dag, scope, other)
      prove is_choice(dag, scope, candidates, other)
    }
  }
}

// If nothing costs 0, a set that's as cheap as the cheapest is minimal, since dropping a member
// would make it cheaper still.
pub proof fn as_cheap_is_minimal(
  dag: Dag,
  study: Study,
  costs: [Cost],
  set: [Bool],
  other: [Bool],
) {
  require costs.size == dag.size(), every node in 0..costs.size { costs[node] > 0 }
  require is_cheapest(dag, study, costs, set), works(dag, study, other)
  require total_of(costs, set) == total_of(costs, other)
  claim is_minimal(dag, study, other)

  prove every smaller: List<Bool> {
    every dropped in 0..other.size {
      if is_subset(study.is_required, smaller)
          and is_subset(smaller, other)
          and other[dropped]
          and not smaller[dropped] {
        not blocks_back_doors(dag, study.cause, study.effect, smaller)
      }
    }
  } by {
    part_costs_less(costs, smaller, other, costs.size)

    // The smaller set costs less than the cheapest, so it can't work.
    prove not works(dag, study, smaller)
  }
}
