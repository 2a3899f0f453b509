// A slow, plain reading of SPEC.md, which lists every path and judges each one. It shares no code
// with the package, and only calls it to build the same diagram.

import causal { Diagram, OpenPath }
import random

pub data Model { names: List<Text>, arrows: List<(Text, Text)>, unmeasured: List<Text> = [] }

pub fn Model.diagram(self) -> Diagram { Diagram.new(@arrows, @unmeasured, @names) }

pub fn Model.has_arrow(self, cause: Str, effect: Str) -> Bool {
  @arrows.any(((tail, head)) => tail == cause and head == effect)
}

pub fn Model.affects(self, cause: Str, effect: Str) -> Bool {
  @arrows.any(((tail, head)) => tail == cause and (head == effect or @affects(head, effect)))
}

// Returns every path that begins with `start` and ends at `end`, open or not.
pub fn Model.paths(self, start: [Text], end: Str) -> List<List<Text>> {
  last = start[start.size - 1]
  if last == end { return [copy start] }
  @names
    .filter(next => not start.has(next) and (@has_arrow(last, next) or @has_arrow(next, last)))
    .flat_map(next => @paths(start + [next], end))
}

pub fn Model.is_open(self, path: [Text], given: [Text]) -> Bool {
  for at in 1..path.size - 1 {
    name = path[at]
    if @has_arrow(path[at - 1], name) and @has_arrow(path[at + 1], name) {
      if not given.any(fixed => fixed == name or @affects(name, fixed)) { return false }
    } else if given.has(name) {
      return false
    }
  }

  true
}

pub fn Model.open_paths(self, start: Str, end: Str, given: [Text]) -> List<List<Text>> {
  @paths([Text(start)], end).filter(path => @is_open(path, given))
}

pub fn Model.open_back_doors(self, cause: Str, effect: Str, given: [Text]) -> List<List<Text>> {
  @open_paths(cause, effect, given).filter(path => @has_arrow(path[1], cause))
}

pub fn Model.is_adjustment(self, cause: Str, effect: Str, members: [Text]) -> Bool {
  members.all(name => not @unmeasured.has(name) and not @affects(cause, name))
    and @open_back_doors(cause, effect, members).is_empty()
}

// Whether each of a path's arrows is shown the way that it was drawn.
pub fn Model.agrees_with(self, path: OpenPath) -> Bool {
  for at, direction in path.directions {
    if (direction == :forward) != @has_arrow(path.variables[at], path.variables[at + 1]) {
      return false
    }
  }

  true
}

pub fn subsets<T: Copy + Owned>(items: [T]) -> List<List<T>> {
  var all: List<List<T>> = [List<T>()]
  for item in items { all.append(all.map(subset => subset + [item])) }
  all
}

// Returns every diagram of five variables, apart from how they're named.
pub fn small_models() -> List<Model> {
  names: List<Text> = ["a", "b", "c", "d", "e"]
  subsets(forward_pairs(names)).map(arrows => Model { names, arrows })
}

const plain_names: List<Text> = List.filled_by(9, n => "v{n}")

// Returns a diagram of up to nine variables, whose names and arrows are in no particular order.
pub fn random_model(edit rng: random.Rng, choices: [Text] = plain_names) -> Model {
  var names = copy choices[..2 + rng.below(8)]
  rng.shuffle(edit names)
  density = 15 + rng.below(40)
  var arrows = forward_pairs(names).filter(_ => rng.below(100) < density)
  rng.shuffle(edit arrows)
  rng.shuffle(edit names)
  Model { names, arrows, unmeasured: names.filter(_ => rng.below(4) == 0) }
}

fn forward_pairs(names: [Text]) -> List<(Text, Text)> {
  var pairs = List<(Text, Text)>()
  for at, cause in names {
    for effect in names[at + 1..] { pairs.push((cause, effect)) }
  }

  pairs
}

// Calls `check` with each ordered pair of a model's variables, and all the others.
pub fn Model.each_pair<E>(self, check: fn(Text, Text, [Text]) fails E) fails E {
  for first in @names {
    for second in @names {
      if first != second {
        check(first, second, @names.filter(name => name != first and name != second))
      }
    }
  }
}
