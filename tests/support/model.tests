// A slow, plain reading of SPEC.md, which lists every path and judges each one. It shares no code
// with the package, and only calls it to build the same diagram.

import causal { Diagram, Obstacle, OpenPath }

pub data Model { names: List<Text>, arrows: List<(Text, Text)>, unmeasured: List<Text> = [] }

pub fn Model.diagram(self) -> Diagram { Diagram.new(@arrows, @unmeasured, @names) }

pub fn Model.has_arrow(self, cause: Str, effect: Str) -> Bool {
  @arrows.any(((tail, head)) => tail == cause and head == effect)
}

pub fn Model.affects(self, cause: Str, effect: Str) -> Bool {
  @arrows.any(((tail, head)) => tail == cause and (head == effect or @affects(head, effect)))
}

// Returns every path that begins with `start` and ends at `end`, open or not.
pub fn Model.paths(self, start: [Text], end: Str) -> List<List<Text>> {
  last = start[start.size - 1]
  if last == end { return [copy start] }
  @names
    .filter(next => not start.has(next) and (@has_arrow(last, next) or @has_arrow(next, last)))
    .flat_map(next => @paths(start + [next], end))
}

pub fn Model.is_open(self, path: [Text], given: [Text]) -> Bool {
  for at in 1..path.size - 1 {
    name = path[at]
    if @has_arrow(path[at - 1], name) and @has_arrow(path[at + 1], name) {
      if not given.any(fixed => fixed == name or @affects(name, fixed)) { return false }
    } else if given.has(name) {
      return false
    }
  }

  true
}

pub fn Model.open_paths(self, start: Str, end: Str, given: [Text]) -> List<List<Text>> {
  @paths([Text(start)], end).filter(path => @is_open(path, given))
}

pub fn Model.open_back_doors(self, cause: Str, effect: Str, given: [Text]) -> List<List<Text>> {
  @open_paths(cause, effect, given).filter(path => @has_arrow(path[1], cause))
}

pub fn Model.is_adjustment(self, cause: Str, effect: Str, members: [Text]) -> Bool {
  members.all(name => not @unmeasured.has(name) and not @affects(cause, name))
    and @open_back_doors(cause, effect, members).is_empty()
}

pub data Question {
  cause: Text,
  effect: Text,
  required: List<Text> = [],
  ruled_out: List<Text> = [],
}

// Returns every set that's a valid adjustment and meets the conditions. Each is sorted.
pub fn Model.working_sets(self, question: Question) -> List<List<Text>> {
  others = @names.filter(name => name != question.cause and name != question.effect)
  subsets(others.sorted()).filter(set => {
    includes(set, question.required)
      and not set.any(name => question.ruled_out.has(name))
      and @is_adjustment(question.cause, question.effect, set)
  })
}

// Returns the sets that work, and that stop working if any of their members are dropped.
pub fn Model.minimal_sets(self, question: Question) -> List<List<Text>> {
  without_spares(@working_sets(question))
}

// Returns the sets that don't include any of the others.
pub fn without_spares(sets: [List<Text>]) -> List<List<Text>> {
  sets.filter(set => not sets.any(other => other != set and includes(set, other)))
}

fn includes(whole: [Text], part: [Text]) -> Bool { part.all(name => whole.has(name)) }

// Whether the set meets the conditions, and the path is a back door that it leaves open.
pub fn Model.is_obstacle(self, question: Question, obstacle: Obstacle) -> Bool {
  ends = question.required + [question.cause, question.effect]
  candidates = @names.filter(name => {
    ends.any(end => name == end or @affects(name, end))
      and name != question.cause
      and name != question.effect
      and not @unmeasured.has(name)
      and not @affects(question.cause, name)
      and not question.ruled_out.has(name)
  })

  obstacle.given == candidates.sorted()
    and includes(obstacle.given, question.required)
    and @open_back_doors(question.cause, question.effect, obstacle.given)
      .has(obstacle.path.variables)
    and @agrees_with(obstacle.path)
}

// Whether each of a path's arrows is shown the way that it was drawn.
pub fn Model.agrees_with(self, path: OpenPath) -> Bool {
  for at, direction in path.directions {
    if (direction == :forward) != @has_arrow(path.variables[at], path.variables[at + 1]) {
      return false
    }
  }

  true
}

pub fn subsets<T: Copy + Owned>(items: [T]) -> List<List<T>> {
  var all: List<List<T>> = [List<T>()]
  for item in items { all.append(all.map(subset => subset + [item])) }
  all
}
