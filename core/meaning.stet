// What a Diagram means, by the names that its user gave. The claims in causal.stet are stated with
// these definitions, which are never compiled.

part of causal

// Only these three look inside a Diagram. `Diagram.new` claims that they say what it was given.

pub spec fn Diagram.has_variable(self, name: Text) -> Bool { @nodes.has(name) }

pub spec fn Diagram.has_arrow(self, cause: Text, effect: Text) -> Bool {
  @nodes.get(cause) is some(parent)
    and @nodes.get(effect) is some(child)
    and @dag.has_arrow(parent, child)
}

pub spec fn Diagram.measures(self, name: Text) -> Bool {
  @nodes.get(name) is some(node) and @is_measured[node]
}

pub spec fn is_among(names: [Str], name: Text) -> Bool {
  any each in names { each == name }
}

// The diagram has these arrows, variables and unmeasured variables, and no others.
pub spec fn Diagram.is_drawn_by(
  self,
  arrows: [(Text, Text)],
  unmeasured: [Str],
  variables: [Str],
) -> Bool {
  (every name: Text { @has_variable(name) == is_named(arrows, variables, name) })
    and (every name: Text {
      @measures(name) == (@has_variable(name) and not is_among(unmeasured, name))
    })
    and (every name in unmeasured { @has_variable(name) })
    and every cause: Text {
      every effect: Text { @has_arrow(cause, effect) == arrows.has((cause, effect)) }
    }
}

// Whether this is a true reason to refuse a drawing.
pub spec fn Problem.is_in_drawing(
  self,
  arrows: [(Text, Text)],
  unmeasured: [Str],
  variables: [Str],
) -> Bool {
  match self {
    :cycle(names) => is_loop(arrows, names)
    :unknown_variable(name) => is_among(unmeasured, name) and not is_named(arrows, variables, name)
    :two_roles(_) | :syntax(_) => false
  }
}
