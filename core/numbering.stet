// The public calls take and return names, and the searches work on numbered nodes. So each call
// checks its question, turns it into numbers, runs a search, and turns the answer back into names.
// This file has all of that but the searches.

part of causal

// ---- Checking a question

// Fails if two of a question's lists share a name. One list may repeat a name.
fn Diagram.check_roles(self, roles: [[Str]]) fails Problem {
  claim succeeds == @can_answer(roles)
  claim if fails problem { problem.is_in_question(self, roles) }

  var taken = Set<Size>()
  for at, names in roles {
    invariant every node in 0..@names.size {
      taken.has(node) == any earlier in 0..at { is_among(roles[earlier], @names[node]) }
    }

    for done, name in names {
      invariant every each in names[..done] {
        @nodes.get(each) is some(node) and not taken.has(node)
      }

      if taken.has(@node_of(name)) { fail :two_roles(name) }
    }

    for done, name in names {
      invariant every node in 0..@names.size {
        taken.has(node)
          == (is_among(names[..done], @names[node])
            or any earlier in 0..at { is_among(roles[earlier], @names[node]) })
      }

      taken.add(@node_of(name))
    }
  }
}

// Fails if a question about adjustment has a bad name, or requires a variable that can't be a
// member.
fn Diagram.check_conditions(self, cause: Str, effect: Str, required: [Str], ruled_out: [Str])
    fails Problem {
  spec question = Question { cause, effect, required, ruled_out }

  claim succeeds == @accepts(question)
  claim if fails problem { problem.is_in_conditions(self, question) }

  @check_roles([[cause], [effect], required, ruled_out])
  proof conditions_are_apart(self, question)

  // The rest is about required variables, so if there are none, this saves a pass over the diagram.
  if required.is_empty() { return }

  source = @node_of(cause)
  is_affected = @dag.descendants(source)
  proof same_affected(self, cause, source)
  for done, name in required {
    invariant every each in required[..done] { not @leads_to(cause, each) }

    if is_affected[@node_of(name)] { fail :required_affected(name) }
  }

  for done, name in required {
    invariant every each in required[..done] { @measures(each) }

    if not @is_measured[@node_of(name)] { fail :required_unmeasured(name) }
  }
}

// ---- From names to numbers

fn Diagram.node_of(self, name: Str) -> Size fails Problem {
  @nodes.get(name) else fail :unknown_variable(name)
}

// Returns a flag for each node, which says whether it has one of these names.
fn Diagram.set_of(self, names: [Str]) -> List<Bool> fails Problem {
  claim succeeds == every name in names { @has_variable(name) }
  claim if succeeds { @marks(result, names) }

  var set = List.filled(@dag.size(), false)
  for name in names { set[@node_of(name)] = true }
  set
}

// Returns a flag for each node, which says whether it's measured. A misspelled name can't be let
// through, or the variable that was meant would count as measured.
fn measured_nodes(names: [Text], nodes: Map<Text, Size>, unmeasured: [Str]) -> List<Bool>
    fails Problem {
  proved require is_index(nodes, names)

  var is_measured = List.filled(names.size, true)
  for done, name in unmeasured {
    // Only the names so far have been marked.
    invariant every node in 0..names.size {
      is_measured[node] == not is_among(unmeasured[..done], names[node])
    }

    node = nodes.get(name) else fail :unknown_variable(name)
    is_measured[node] = false
  }

  is_measured
}

// Returns a question about adjustment, by number. The caller has already checked it.
fn Diagram.study_of(
  self,
  cause: Str,
  effect: Str,
  required: [Str] = [],
  ruled_out: [Str] = [],
) -> Study fails Problem {
  spec question = Question { cause, effect, required, ruled_out }

  proved require @accepts(question)
  claim succeeds and @asks(result, question) and result.is_fair(@dag)

  study = Study {
    cause: @node_of(cause),
    effect: @node_of(effect),
    is_measured: @is_measured,
    is_required: @set_of(required),
    is_ruled_out: @set_of(ruled_out),
  }

  proof same_affected(self, cause, study.cause)
  study
}

// Returns each node's cost, or fails at the first entry that has to be refused.
fn Diagram.costs_by_node(self, costs: [(Text, Int)]) -> List<Cost> fails Problem {
  claim succeeds == @accepts_costs(costs)
  claim if fails problem { problem.is_in_costs(self, costs) }
  claim if succeeds { @prices(result, costs) }

  var given: List<Cost?> = List.filled(@names.size, none)
  for done, (name, amount) in costs {
    invariant every i in 0..done {
      @nodes.get(costs[i].0) is some(node) and given[node] is some(cost) and cost == costs[i].1
    }

    invariant every node in 0..given.size {
      given[node] is none or any i in 0..done { costs[i].0 == @names[node] }
    }

    node = @node_of(name)
    cost = Cost.of(amount) else fail :cost_out_of_range(name)
    if given[node] is some(earlier) and earlier != cost { fail :two_costs(name) }
    given[node] = cost
  }

  given.map(cost => cost else 1)
}

// Returns the nodes in the order of their names. A node's number depends on the order in which the
// arrows and names were given, so this is what keeps the order of the alternatives steady.
fn Diagram.nodes_by_name(self) -> List<Size> {
  claim has_every_node(@dag, result)

  @names.sorted().map(name => @nodes[name])
}

// ---- From numbers to names

// The names are sorted.
fn Diagram.names_in(self, set: [Bool]) -> List<Text> {
  require set.size == @dag.size()
  claim @marks(set, result)
  claim every name: Text {
    result.has(name) == (@nodes.get(name) is some(node) and set[node])
  }

  var names = List<Text>()
  for node, name in @names {
    invariant every each: Text {
      names.has(each) == (@nodes.get(each) is some(at) and at < node and set[at])
    }

    if set[node] { names.push(name) }
  }

  names.sorted()
}

fn Diagram.named_path(self, path: [Size]) -> OpenPath {
  proved require rule.is_path(@dag, path)
  claim @spells(result.variables, path) and @agrees_with(result)

  // A Dag numbers every cause below its effects, so each arrow points to the higher number.
  OpenPath {
    variables: path.map(node => @names[node]),
    directions: List.filled_by(path.size - 1, at => if path[at] < path[at + 1] {
      Direction.forward
    } else {
      Direction.backward
    }),
  }
}

// Takes a search's report that no set works: the set that it tried, and a path that's left open.
fn Diagram.named_obstacle(self, tried: [Bool], path: [Size]) -> Obstacle {
  proved require tried.size == @dag.size(), rule.is_path(@dag, path)
  claim every question: Question {
    every study: Study {
      if @asks(study, question)
          and study.is_fair(@dag)
          and adjustment.is_obstacle(@dag, study, tried, path) {
        @is_impossible(question, result)
      }
    }
  } by {
    same_obstacle(self, question, study, result, tried, path)
  }

  Obstacle { given: @names_in(tried), path: @named_path(path) }
}
