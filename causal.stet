// Reads a diagram of causes, to decide which variables are independent given others, and which to
// adjust for when estimating an effect.

pub module

must terminate

import ./core/adjustment { Study }
import ./core/dag { Dag }
import ./core/gates { Gates }
import ./core/listing { Listing }
import ./core/notation
import ./core/order
import ./core/search

// Why a diagram or a question was refused.
pub type Problem =
  | cycle(List<Text>)  // Each of these variables causes the next, and the last causes the first.
  | unknown_variable(Text)
  | two_roles(Text)  // A question has this variable on both sides, or on one side and held fixed.
  | syntax(SyntaxError)

// Lines and columns count from 1.
pub data SyntaxError { line: Int, column: Int, message: Text }

Problem is Shown {
  fn text(self) -> Text {
    match self {
      :cycle(names) => "the arrows form a loop: {(names + names.first_items(1)).join(" -> ")}"
      :unknown_variable(name) => "the diagram has no variable named \"{name}\""
      :two_roles(name) => "\"{name}\" can't have two roles in one question"
      :syntax(error) => "line {error.line}, column {error.column}: {error.message}"
    }
  }
}

// Variables, and the arrows that say which of them directly cause which. It never changes.
pub type Diagram { dag: Dag, names: List<Text>, nodes: Map<Text, Size>, is_measured: List<Bool> }

// Builds a diagram from (cause, effect) pairs. Its variables are those that the arrows name, and
// any others in `variables`. They all count as measured, apart from those in `unmeasured`.
pub fn Diagram.new(arrows: [(Text, Text)], unmeasured: [Str] = [], variables: [Str] = []) -> Diagram
    fails Problem {
  names = order.causes_first(arrows, variables) catch found { fail :cycle(found.names) }
  nodes = order.index_of(names)

  var dag = Dag.new(names.size)
  for (cause, effect) in Set.of(arrows.map(((cause, effect)) => (nodes[cause], nodes[effect]))) {
    dag.add_arrow(cause, effect)
  }

  // A misspelled name can't be let through, or the variable that was meant would count as measured.
  var is_measured = List.filled(names.size, true)
  for name in unmeasured {
    node = nodes.get(name) else fail :unknown_variable(name)
    is_measured[node] = false
  }

  Diagram { dag, names, nodes, is_measured }
}

// Reads a diagram from text. Each line is a chain of arrows such as `a <- b -> "c d"`, a variable
// by itself, or a list such as `unmeasured: a, b`. A `;` also ends a line, and `#` starts a
// comment.
pub fn Diagram.parse(text: Str) -> Diagram fails Problem {
  drawing = notation.parse(text) catch error {
    fail :syntax(SyntaxError { line: error.line, column: error.column, message: error.message })
  }

  Diagram.new(drawing.arrows, drawing.unmeasured, drawing.variables)
}

// Returns the names of all the variables, sorted.
pub fn Diagram.variables(self) -> List<Text> { @names.sorted() }

// Returns the names of the variables that can't be adjusted for, sorted.
pub fn Diagram.unmeasured(self) -> List<Text> { @names_where(node => not @is_measured[node]) }

// Returns each arrow once, as a (cause, effect) pair, sorted.
pub fn Diagram.arrows(self) -> List<(Text, Text)> {
  var arrows = List<(Text, Text)>()
  for node, name in @names {
    for other in @dag.neighbors(node) {
      if other > node { arrows.push((name, @names[other])) }
    }
  }

  arrows.sorted()
}

// Whether an arrow points toward the end of its path, or back toward the start.
pub table Direction | arrow: Str {
  forward           | "->"
  backward          | "<-"
}

// A route along arrows, in either direction, that repeats no variable. `directions[i]` is that of
// the arrow between `variables[i]` and `variables[i + 1]`. It prints as `a <- b -> c`.
pub data OpenPath { variables: List<Text>, directions: List<Direction> }
  where variables.size == directions.size + 1

OpenPath is Shown {
  fn text(self) -> Text {
    var text = copy @variables[0]
    for at, direction in @directions { text.add(" {direction.arrow} {@variables[at + 1]}") }
    text
  }
}

pub type Verdict =
  | independent
  | possibly_dependent(OpenPath)  // This path is open, and no open path is shorter.

// Decides whether everything in `left` is independent of everything in `right`, given the others.
pub fn Diagram.independence(self, left: [Str], right: [Str], given: [Str] = []) -> Verdict
    fails Problem {
  @check_roles([left, right, given])
  match search.open_path(@dag, @set_of(left), @set_of(right), @set_of(given)) {
    some(path) => :possibly_dependent(@named_path(path))
    none => :independent
  }
}

// Returns all the other variables that are independent of those in `names`, given some more.
// They're sorted.
pub fn Diagram.independent_of(self, names: [Str], given: [Str] = []) -> List<Text> fails Problem {
  @check_roles([names, given])
  is_independent = search.separated(@dag, @set_of(names), @set_of(given))
  @names_where(node => is_independent[node])
}

// Open paths, shortest first. There can be exponentially many, so each is only found when it's
// asked for. Use `first_items` or a `for` that stops, unless the diagram is small.
pub type OpenPaths { diagram: read Diagram, listing: Listing }

pub OpenPaths is Iterator {
  fn next(edit self) -> OpenPath? { @diagram.named_path(try @listing.next()) }
}

// Returns the shortest `count` paths, or all of them if there are fewer.
pub fn OpenPaths.first_items(take self, count: Size) -> List<OpenPath> {
  var paths = List<OpenPath>()
  while paths.size < count and @next() is some(path) { paths.push(path) }
  paths
}

// Returns each path from `start` to `end` that's open, given some other variables.
pub fn Diagram.open_paths(self, start: Str, end: Str, given: [Str] = []) -> OpenPaths
    fails Problem {
  from self

  @check_roles([[start], [end], given])
  gates = Gates.given(@dag, @set_of(given))
  OpenPaths { diagram: self, listing: Listing(@dag, gates, @node_of(start), @node_of(end)) }
}

// Returns just the open paths that enter `cause` from behind, which bias an estimate of its effect.
pub fn Diagram.open_back_doors(self, cause: Str, effect: Str, given: [Str] = []) -> OpenPaths
    fails Problem {
  from self

  @check_roles([[cause], [effect], given])
  gates = Gates.behind(@dag, @node_of(cause), @set_of(given))
  OpenPaths { diagram: self, listing: Listing(@dag, gates, @node_of(cause), @node_of(effect)) }
}

// What's wrong with an adjustment set, if anything. It's the first of these cases that applies.
pub type Assessment =
  | affected(Text)         // The cause affects this member.
  | leaves_open(OpenPath)  // This path enters the cause from behind, and the set doesn't block it.
  | unmeasured(Text)       // The set would be valid, but this member isn't measured.
  | valid

// Checks whether adjusting for `members` lets you estimate the total effect of `cause` on `effect`,
// by the back-door criterion.
pub fn Diagram.check_adjustment(self, cause: Str, effect: Str, members: [Str]) -> Assessment
    fails Problem {
  @check_roles([[cause], [effect], members])
  match adjustment.find_flaw(@dag, @study(cause, effect), @set_of(members)) {
    some(:affected(node)) => :affected(@names[node])
    some(:leaves_open(path)) => :leaves_open(@named_path(path))
    some(:unmeasured(node)) => :unmeasured(@names[node])
    none => :valid
  }
}

pub type Adjustment =
  | minimal(List<Text>)  // The names are sorted. If there are none, there's no need to adjust.
  | impossible(Obstacle)

// `given` has every measured ancestor of the cause or the effect that could be adjusted for, and
// `path` enters the cause from behind and is open even so. Any other choice of such variables
// leaves some path open too.
pub data Obstacle { given: List<Text>, path: OpenPath }

// Finds measured variables that block every path into `cause` from behind, and that it doesn't
// affect. None of them can be dropped, though a different set may be smaller.
pub fn Diagram.find_adjustment(self, cause: Str, effect: Str) -> Adjustment fails Problem {
  @check_roles([[cause], [effect]])
  match adjustment.find_minimal(@dag, @study(cause, effect)) {
    :minimal(set) => :minimal(@names_where(node => set[node]))
    :impossible(set, path) => {
      :impossible(Obstacle { given: @names_where(node => set[node]), path: @named_path(path) })
    }
  }
}

fn Diagram.study(self, cause: Str, effect: Str) -> Study fails Problem {
  Study { cause: @node_of(cause), effect: @node_of(effect), is_measured: @is_measured }
}

// Fails if two of a question's lists share a name. One list may repeat a name.
fn Diagram.check_roles(self, roles: [[Str]]) fails Problem {
  var taken = Set<Size>()
  for names in roles {
    for name in names {
      if taken.has(@node_of(name)) { fail :two_roles(name) }
    }

    for name in names { taken.add(@node_of(name)) }
  }
}

fn Diagram.node_of(self, name: Str) -> Size fails Problem {
  @nodes.get(name) else fail :unknown_variable(name)
}

fn Diagram.set_of(self, names: [Str]) -> List<Bool> fails Problem {
  var set = List.filled(@dag.size(), false)
  for name in names { set[@node_of(name)] = true }
  set
}

fn Diagram.named_path(self, path: [Size]) -> OpenPath {
  OpenPath {
    variables: path.map(node => @names[node]),
    directions: List.filled_by(path.size - 1, at => if path[at] < path[at + 1] {
      Direction.forward
    } else {
      Direction.backward
    }),
  }
}

fn Diagram.names_where(self, is_wanted: fn(Size) -> Bool) -> List<Text> {
  var names = List<Text>()
  for node, name in @names {
    if is_wanted(node) { names.push(name) }
  }

  names.sorted()
}
