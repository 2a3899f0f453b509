// What a Diagram means, by the names that its user gave. The claims in causal.stet are stated with
// these definitions, which are never compiled.

part of causal

// The rules below rest on these three. `Diagram.new` claims that they say what it was given.

pub spec fn Diagram.has_variable(self, name: Text) -> Bool { @nodes.has(name) }

pub spec fn Diagram.has_arrow(self, cause: Text, effect: Text) -> Bool {
  @nodes.get(cause) is some(parent)
    and @nodes.get(effect) is some(child)
    and @dag.has_arrow(parent, child)
}

pub spec fn Diagram.measures(self, name: Text) -> Bool {
  @nodes.get(name) is some(node) and @is_measured[node]
}

pub spec fn is_among(names: [Str], name: Text) -> Bool {
  any each in names { each == name }
}

// The diagram has these arrows, variables and unmeasured variables, and no others.
pub spec fn Diagram.is_drawn_by(
  self,
  arrows: [(Text, Text)],
  unmeasured: [Str],
  variables: [Str],
) -> Bool {
  (every name: Text { @has_variable(name) == is_named(arrows, variables, name) })
    and (every name: Text {
      @measures(name) == (@has_variable(name) and not is_among(unmeasured, name))
    })
    and (every name in unmeasured { @has_variable(name) })
    and every cause: Text {
      every effect: Text { @has_arrow(cause, effect) == arrows.has((cause, effect)) }
    }
}

// Whether this is a true reason to refuse a drawing.
pub spec fn Problem.is_in_drawing(
  self,
  arrows: [(Text, Text)],
  unmeasured: [Str],
  variables: [Str],
) -> Bool {
  match self {
    :cycle(names) => is_cycle(arrows, names)
    :unknown_variable(name) => is_among(unmeasured, name) and not is_named(arrows, variables, name)
    else => false
  }
}

// ---- The rule of d-separation, as SPEC.md gives it. core/rule.stet has the same by number.

// Whether `name` is `source`, or one of its descendants.
pub spec fn Diagram.leads_to(self, source: Text, name: Text) -> Bool {
  decreases @names.size - (@nodes.get(source) else 0)

  source == name or any child in @names { @has_arrow(source, child) and @leads_to(child, name) }
}

// A path follows arrows, in either direction, and has no variable twice.
pub spec fn Diagram.is_path(self, path: [Text]) -> Bool {
  path.size >= 1
    and (every name in path { @has_variable(name) })
    and (every at in 1..path.size {
      @has_arrow(path[at - 1], path[at]) or @has_arrow(path[at], path[at - 1])
    })
    and path.all_distinct(name => name)
}

// Where two arrowheads meet, that variable or a descendant is given. No other on the way is given.
pub spec fn Diagram.is_open(self, path: [Text], given: [Str]) -> Bool {
  every at in 1..path.size - 1 {
    if @has_arrow(path[at - 1], path[at]) and @has_arrow(path[at + 1], path[at]) {
      any fixed in given { @leads_to(path[at], fixed) }
    } else {
      not is_among(given, path[at])
    }
  }
}

// Whether this is an open path from one of `left` to one of `right`.
pub spec fn Diagram.connects(self, path: [Text], left: [Str], right: [Str], given: [Str]) -> Bool {
  opaque

  @is_path(path)
    and is_among(left, path[0])
    and is_among(right, path[path.size - 1])
    and @is_open(path, given)
}

pub spec fn Diagram.are_separated(self, left: [Str], right: [Str], given: [Str]) -> Bool {
  every path: List<Text> { not @connects(path, left, right, given) }
}

// Whether each of a path's arrows is shown the way that it was drawn.
pub spec fn Diagram.agrees_with(self, path: OpenPath) -> Bool {
  every at, direction in path.directions {
    match direction {
      :forward => @has_arrow(path.variables[at], path.variables[at + 1])
      :backward => @has_arrow(path.variables[at + 1], path.variables[at])
    }
  }
}

// ---- The back-door criterion

// An open path that enters the cause from behind.
pub spec fn Diagram.is_open_back_door(
  self,
  path: [Text],
  cause: Text,
  effect: Text,
  given: [Str],
) -> Bool {
  opaque

  @is_path(path)
    and path.size >= 2
    and path[0] == cause
    and path[path.size - 1] == effect
    and @has_arrow(path[1], cause)
    and @is_open(path, given)
}

pub spec fn Diagram.blocks_back_doors(self, cause: Text, effect: Text, given: [Str]) -> Bool {
  every path: List<Text> { not @is_open_back_door(path, cause, effect, given) }
}

// Whether a variable is measured, and isn't the effect, the cause or anything that it affects.
pub spec fn Diagram.can_adjust_for(self, cause: Text, effect: Text, name: Text) -> Bool {
  @measures(name) and name != effect and not @leads_to(cause, name)
}

pub spec fn Diagram.is_adjustment(self, cause: Text, effect: Text, members: [Str]) -> Bool {
  (every name in members { @can_adjust_for(cause, effect, name) })
    and @blocks_back_doors(cause, effect, members)
}

// Whichever members are dropped, some back door is then open. No claim here uses this, but an
// importer's can: it follows from `is_minimal` when nothing is required.
pub spec fn Diagram.needs_every_member(self, cause: Text, effect: Text, members: [Str]) -> Bool {
  every kept: List<Text> {
    if (every name in kept { is_among(members, name) })
        and any name in members { not is_among(kept, name) } {
      not @blocks_back_doors(cause, effect, kept)
    }
  }
}

// ---- Choosing among adjustments

// What a question about adjustment asks.
pub spec data Question { cause: Text, effect: Text, required: List<Text>, ruled_out: List<Text> }

// Whether a set is a valid adjustment, has all that's required and has nothing that's ruled out.
pub spec fn Diagram.works(self, question: Question, members: [Str]) -> Bool {
  @is_adjustment(question.cause, question.effect, members)
    and (every name in question.required { is_among(members, name) })
    and every name in question.ruled_out { not is_among(members, name) }
}

// The set works, but whichever members are dropped, required ones aside, some back door is open.
pub spec fn Diagram.is_minimal(self, question: Question, members: [Str]) -> Bool {
  @works(question, members) and every kept: List<Text> {
    if (every name in question.required { is_among(kept, name) })
        and (every name in kept { is_among(members, name) })
        and any name in members { not is_among(kept, name) } {
      not @blocks_back_doors(question.cause, question.effect, kept)
    }
  }
}

// Whether a variable could be a member, and leads to the cause, the effect or a required variable.
pub spec fn Diagram.is_candidate(self, question: Question, name: Text) -> Bool {
  @can_adjust_for(question.cause, question.effect, name)
    and not is_among(question.ruled_out, name)
    and (@leads_to(name, question.cause)
      or @leads_to(name, question.effect)
      or any fixed in question.required { @leads_to(name, fixed) })
}

// No set works. The obstacle's set meets the conditions, and its path is an open back door.
pub spec fn Diagram.is_impossible(self, question: Question, obstacle: Obstacle) -> Bool {
  (every members: List<Text> { not @works(question, members) })
    and @is_open_back_door(obstacle.path.variables, question.cause, question.effect, obstacle.given)
    and @agrees_with(obstacle.path)
    and (every name: Text { obstacle.given.has(name) == @is_candidate(question, name) })
    and (every name in question.required { obstacle.given.has(name) })
    and every name in question.ruled_out { not obstacle.given.has(name) }
}

pub spec fn cost_of(costs: [(Text, Int)], name: Text) -> Int {
  if costs.find_where(entry => entry.0 == name) is some(at) { costs[at].1 } else { 1 }
}

// Each member counts once.
pub spec fn Diagram.total_cost(self, costs: [(Text, Int)], members: [Str]) -> Int {
  @names.sum(name => if is_among(members, name) { cost_of(costs, name) } else { 0 })
}

// Given `members` and the cause, the effect is independent of the remaining members of `other`.
pub spec fn Diagram.is_nearer(self, question: Question, members: [Str], other: [Str]) -> Bool {
  every name in other {
    is_among(members, name) or @are_separated([question.effect], [name], members + [question.cause])
  }
}

// Whether a set that works would take part in a tie for the cheapest. An alternative does. If
// nothing costs 0 then every set does, since one that has a spare member can't be as cheap.
pub spec fn Diagram.can_tie(self, question: Question, costs: [(Text, Int)], set: [Str]) -> Bool {
  @is_minimal(question, set) or every entry in costs { entry.1 != 0 }
}

// The set is minimal, no set that works costs less, and it wins any tie by being nearer the effect.
pub spec fn Diagram.is_cheapest(
  self,
  question: Question,
  costs: [(Text, Int)],
  members: [Str],
) -> Bool {
  total = @total_cost(costs, members)
  @is_minimal(question, members) and every other: List<Text> {
    if @works(question, other) {
      total <= @total_cost(costs, other)
        and if total == @total_cost(costs, other) and @can_tie(question, costs, other) {
          @is_nearer(question, members, other)
        }
    }
  }
}

// ---- Which questions are answered. A question has a list of names for each of its roles.

// Every name is in the diagram, and none has two roles.
pub spec fn Diagram.can_answer(self, roles: [[Str]]) -> Bool {
  every at, names in roles {
    every name in names {
      @has_variable(name) and every earlier in 0..at { not is_among(roles[earlier], name) }
    }
  }
}

// Whether this is a true reason to refuse a question.
pub spec fn Problem.is_in_question(self, diagram: Diagram, roles: [[Str]]) -> Bool {
  match self {
    :unknown_variable(name) => not diagram.has_variable(name)
      and any names in roles { is_among(names, name) }
    :two_roles(name) => any at, names in roles {
      is_among(names, name) and any earlier in 0..at { is_among(roles[earlier], name) }
    }
    else => false
  }
}

// The same holds of a question about adjustment, and each required variable can be adjusted for.
pub spec fn Diagram.accepts(self, question: Question) -> Bool {
  @can_answer([[question.cause], [question.effect], question.required, question.ruled_out])
    and every name in question.required { @measures(name) and not @leads_to(question.cause, name) }
}

// Whether this is a true reason to refuse a question about adjustment.
pub spec fn Problem.is_in_conditions(self, diagram: Diagram, question: Question) -> Bool {
  match self {
    :required_affected(name) =>
      is_among(question.required, name) and diagram.leads_to(question.cause, name)
    :required_unmeasured(name) => is_among(question.required, name)
      and not diagram.measures(name)
      and every each in question.required { not diagram.leads_to(question.cause, each) }
    else => @is_in_question(diagram, [
      [question.cause],
      [question.effect],
      question.required,
      question.ruled_out,
    ])
  }
}

pub spec fn Diagram.accepts_costs(self, costs: [(Text, Int)]) -> Bool {
  every entry in costs {
    @has_variable(entry.0)
      and 0 <= entry.1 <= 1_000_000_000
      and every other in costs { other.0 != entry.0 or other.1 == entry.1 }
  }
}

// Whether this is a true reason to refuse some costs.
pub spec fn Problem.is_in_costs(self, diagram: Diagram, costs: [(Text, Int)]) -> Bool {
  any entry in costs {
    match self {
      :unknown_variable(name) => entry.0 == name and not diagram.has_variable(name)
      :cost_out_of_range(name) => entry.0 == name and not (0 <= entry.1 <= 1_000_000_000)
      :two_costs(name) => entry.0 == name
        and any other in costs { other.0 == name and other.1 != entry.1 }
      else => false
    }
  }
}

// ---- Listings. The calls that return them claim what they start with.

// Whether a path is still to come.
pub spec fn OpenPaths.will_list(self, path: [Text]) -> Bool {
  (every name in path { @diagram.has_variable(name) })
    and @listing.will_list(@diagram.numbered(path))
}

pub spec fn OpenPaths.is_of(self, diagram: Diagram) -> Bool { identical(@diagram, diagram) }

// Whether the set of these names is still to come.
pub spec fn Adjustments.will_list(self, members: [Str]) -> Bool {
  (every name in members { @diagram.has_variable(name) })
    and @listing.will_list(@diagram.marked(members))
}

pub spec fn are_same_set(a: [Str], b: [Str]) -> Bool {
  opaque

  (every name in a { is_among(b, name) }) and every name in b { is_among(a, name) }
}
