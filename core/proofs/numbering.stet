// Why a question's conditions and costs, and its answer, mean the same by name as by number.

part of causal

spec fn Diagram.asks(self, study: Study, question: Question) -> Bool {
  @studies(study, question.cause, question.effect)
    and @marks(study.is_required, question.required)
    and @marks(study.is_ruled_out, question.ruled_out)
}

proof fn conditions_are_apart(diagram: Diagram, question: Question) {
  require diagram.can_answer([
    [question.cause],
    [question.effect],
    question.required,
    question.ruled_out,
  ])
  claim diagram.has_variable(question.cause) and diagram.has_variable(question.effect)
  claim question.cause != question.effect
  claim every name in question.required { diagram.has_variable(name) and name != question.effect }
  claim every name in question.ruled_out {
    diagram.has_variable(name) and not is_among(question.required, name)
  }
}

proof fn same_working(
  diagram: Diagram,
  question: Question,
  study: Study,
  members: [Str],
  set: [Bool],
) {
  require diagram.asks(study, question), diagram.marks(set, members)
  claim diagram.works(question, members) == adjustment.works(diagram.dag, study, set)

  same_adjustment(diagram, question.cause, question.effect, members, study, set)
}

// The names of a set's nodes.
spec fn Diagram.unmarked(self, set: [Bool]) -> [Text] {
  require set.size == @names.size
  claim @marks(set, result)

  @names.filter(name => @nodes.get(name) is some(node) and set[node])
}

proof fn same_minimal(
  diagram: Diagram,
  question: Question,
  study: Study,
  members: [Str],
  set: [Bool],
) {
  spec cause = question.cause
  spec effect = question.effect

  require diagram.asks(study, question), diagram.marks(set, members)

  claim diagram.is_minimal(question, members) == adjustment.is_minimal(diagram.dag, study, set)

  same_working(diagram, question, study, members, set)
  if adjustment.is_minimal(diagram.dag, study, set) {
    prove every kept: List<Text> {
      every dropped in members {
        if (every name in question.required { is_among(kept, name) })
            and (every name in kept { is_among(members, name) })
            and not is_among(kept, dropped) {
          not diagram.blocks_back_doors(cause, effect, kept)
        }
      }
    } by {
      same_blocking(diagram, cause, effect, kept, study, diagram.marked(kept))
    }
  } else if diagram.is_minimal(question, members) {
    prove every smaller: List<Bool> {
      every dropped in 0..set.size {
        if rule.is_subset(study.is_required, smaller)
            and rule.is_subset(smaller, set)
            and set[dropped]
            and not smaller[dropped] {
          not rule.blocks_back_doors(diagram.dag, study.cause, study.effect, smaller)
        }
      }
    } by {
      kept = diagram.unmarked(smaller)
      same_blocking(diagram, cause, effect, kept, study, smaller)
      prove every name in question.required { is_among(kept, name) }
    }
  }
}

proof fn same_candidates(diagram: Diagram, question: Question, study: Study) {
  require diagram.asks(study, question)
  claim every node in 0..diagram.names.size {
    adjustment.is_candidate(diagram.dag, study, node)
      == diagram.is_candidate(question, diagram.names[node])
  } by {
    same_descendants(diagram, node, study.cause)
    same_descendants(diagram, node, study.effect)
    same_descendants(diagram, study.cause, node)
    same_opening(diagram, node, question.required, study.is_required)
  }
}

proof fn same_obstacle(
  diagram: Diagram,
  question: Question,
  study: Study,
  obstacle: Obstacle,
  tried: [Bool],
  nodes: [Size],
) {
  spec path = obstacle.path.variables

  require diagram.asks(study, question), study.is_fair(diagram.dag)
  require adjustment.is_obstacle(diagram.dag, study, tried, nodes)
  require diagram.marks(tried, obstacle.given)
  require diagram.spells(path, nodes), diagram.agrees_with(obstacle.path)

  claim diagram.is_impossible(question, obstacle)

  same_back_door(
    diagram, path, nodes, question.cause, question.effect, obstacle.given, study, tried,
  )
  same_candidates(diagram, question, study)
  prove every name: Text {
    obstacle.given.has(name) == diagram.is_candidate(question, name)
  } by {
    if diagram.nodes.get(name) is some(node) { prove obstacle.given.has(name) == tried[node] }
  }

  prove every node in 0..tried.size {
    if study.is_required[node] { tried[node] }
  } by {
    prove diagram.dag.leads(node, node)
  }

  prove every name in question.required { obstacle.given.has(name) }
  prove every members: List<Text> { not diagram.works(question, members) } by {
    if diagram.works(question, members) {
      same_working(diagram, question, study, members, diagram.marked(members))
    }
  }
}

// Each node has the cost that its name was given.
spec fn Diagram.prices(self, by_node: [Cost], costs: [(Text, Int)]) -> Bool {
  by_node.size == @names.size
    and every node, name in @names { by_node[node] == cost_of(costs, name) }
}

// The totals agree over the first `count` variables.
proof fn same_total(
  diagram: Diagram,
  costs: [(Text, Int)],
  by_node: [Cost],
  members: [Str],
  set: [Bool],
  count: Int,
) {
  require diagram.prices(by_node, costs), diagram.marks(set, members), 0 <= count <= set.size
  decreases count
  claim diagram.names[..count].sum(name => if is_among(members, name) {
    cost_of(costs, name)
  } else {
    0
  }) == range_list(0, count).sum(node => if rule.is_in(set, node) { by_node[node] } else { 0 })

  claim if count == set.size { diagram.total_cost(costs, members) == total_of(by_node, set) }

  if count > 0 { same_total(diagram, costs, by_node, members, set, count - 1) }
}

proof fn same_nearness(
  diagram: Diagram,
  question: Question,
  study: Study,
  members: [Str],
  set: [Bool],
  other: [Str],
  other_set: [Bool],
) {
  require diagram.asks(study, question),
    diagram.marks(set, members),
    diagram.marks(other_set, other)
  require every node in 0..set.size {
    if other_set[node] and not set[node] {
      rule.is_shielded(diagram.dag, study.cause, study.effect, set, node)
    }
  }

  claim diagram.is_nearer(question, members, other)

  given = members + [question.cause]
  fixed = set.with_item_at(study.cause, true)
  starts = range_list(0, set.size).map(node => node == study.effect)
  prove every node in 0..set.size {
    if other_set[node] and not set[node] {
      diagram.are_separated([question.effect], [diagram.names[node]], given)
    }
  } by {
    same_reach(diagram, [question.effect], given, starts, fixed, node)
  }
}

proof fn same_cheapest(
  diagram: Diagram,
  question: Question,
  study: Study,
  costs: [(Text, Int)],
  by_node: [Cost],
  members: [Str],
  set: [Bool],
) {
  spec total = total_of(by_node, set)

  require diagram.asks(study, question), diagram.prices(by_node, costs), diagram.marks(set, members)
  require diagram.accepts_costs(costs), adjustment.is_cheapest(diagram.dag, study, by_node, set)

  claim diagram.is_cheapest(question, costs, members)
  claim diagram.total_cost(costs, members) == total

  same_total(diagram, costs, by_node, members, set, set.size)
  prove every other: List<Text> {
    if diagram.works(question, other) {
      total <= diagram.total_cost(costs, other)
        and if total == diagram.total_cost(costs, other)
            and diagram.can_tie(question, costs, other) {
              diagram.is_nearer(question, members, other)
            }
    }
  } by {
    other_set = diagram.marked(other)
    same_working(diagram, question, study, other, other_set)
    same_total(diagram, costs, by_node, other, other_set, set.size)
    same_minimal(diagram, question, study, other, other_set)
    if total == diagram.total_cost(costs, other) and diagram.can_tie(question, costs, other) {
      if not diagram.is_minimal(question, other) {
        adjustment.as_cheap_is_minimal(diagram.dag, study, by_node, set, other_set)
      }

      same_nearness(diagram, question, study, members, set, other, other_set)
    }
  }
}
