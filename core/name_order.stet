// Puts a diagram's names in an order in which every cause comes before its effects. It numbers
// them as they come, has node_order.stet sort those numbers, and turns the answer back into names.

import ./node_order

// Each of these variables causes the next, and the last causes the first.
pub data Cycle { names: List<Text> }

pub spec fn is_cycle(arrows: [(Text, Text)], names: [Text]) -> Bool {
  names.size >= 1
    and arrows.has((names[names.size - 1], names[0]))
    and every at in 1..names.size { arrows.has((names[at - 1], names[at])) }
}

pub spec fn is_named(arrows: [(Text, Text)], variables: [Str], name: Text) -> Bool {
  (any variable in variables { variable == name })
    or any arrow in arrows { arrow.0 == name or arrow.1 == name }
}

pub spec fn comes_before(names: [Text], first: Text, second: Text) -> Bool {
  any later in 0..names.size {
    names[later] == second and any earlier in 0..later { names[earlier] == first }
  }
}

// The map says where each name is in the list, and has no others.
pub spec fn is_index(positions: Map<Text, Size>, names: [Text]) -> Bool {
  (every at, name in names { positions.get(name) is some(found) and found == at })
    and every name, at in positions { at < names.size and names[at] == name }
}

pub fn index_of(names: [Text]) -> Map<Text, Size> {
  proved require names.all_distinct(name => name)
  claim is_index(result, names) and result.size == names.size

  var positions = Map<Text, Size>()
  for at, name in names { positions[name] = at }
  positions
}

// Returns each name once, with every cause before its effects.
pub fn causes_first(arrows: [(Text, Text)], variables: [Str]) -> List<Text> fails Cycle {
  claim if succeeds { result.all_distinct(name => name) }
  claim if succeeds {
    every name: Text { result.has(name) == is_named(arrows, variables, name) }
  }

  claim if succeeds {
    every arrow in arrows { comes_before(result, arrow.0, arrow.1) }
  }

  claim if fails Cycle { names } { is_cycle(arrows, names) }

  names = all_names(arrows, variables)
  positions = index_of(names)
  numbered = arrows.map(((cause, effect)) => (positions[cause], positions[effect]))
  order = node_order.parents_first(names.size, numbered) catch cycle {
    fail Cycle { names: cycle.nodes.map(at => names[at]) }
  }

  order.map(at => names[at])
}

// Returns each name once, in the order that they first appear.
fn all_names(arrows: [(Text, Text)], variables: [Str]) -> List<Text> {
  claim result.all_distinct(name => name)
  claim every name: Text { result.has(name) == is_named(arrows, variables, name) }

  var names = Set<Text>()
  for done, variable in variables {
    invariant every name: Text {
      names.has(name) == is_named(arrows[..0], variables[..done], name)
    }

    names.add(variable)
  }

  for done, (cause, effect) in arrows {
    invariant every name: Text { names.has(name) == is_named(arrows[..done], variables, name) }

    names.add(cause)
    names.add(effect)
  }

  names.keys()
}
