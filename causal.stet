// Reads a diagram of causes, to decide which variables are independent given others, and which to
// adjust for when estimating an effect.

pub module

// Each call claims that it terminates. `must terminate` would have `stet add` warn of a guard.
must not panic

part core/meaning, core/numbering, core/proofs/meaning, core/proofs/numbering

import ./core/adjustment { Study }
import ./core/alternatives { Alternatives, has_every_node }
import ./core/cheapest { Cost, max_cost, max_nodes, total_of }
import ./core/dag { Dag }
import ./core/gates { Gates, allows_open_back_doors }
import ./core/name_order { is_cycle, is_index, is_named }
import ./core/notation
import ./core/path_listing { PathListing, is_wanted }
import ./core/rule
import ./core/search

// Why a diagram or a question was refused.
pub type Problem =
  | cycle(List<Text>)  // Each of these variables causes the next, and the last causes the first.
  | unknown_variable(Text)
  | two_roles(Text)          // Such as on both sides of a question, or both required and ruled out.
  | required_affected(Text)  // This variable is required, but the cause affects it.
  | required_unmeasured(Text)
  | cost_out_of_range(Text)
  | two_costs(Text)  // This variable was given two different costs.
  | syntax(SyntaxError)

// Lines and columns count from 1.
pub data SyntaxError { line: Int, column: Int, message: Text }

Problem is Shown {
  fn text(self) -> Text {
    match self {
      :cycle(names) => {
        around = (names + names.first_items(1)).map(name => notation.write_name(name))
        "the arrows form a loop: {around.join(" -> ")}"
      }
      :unknown_variable(name) => "the diagram has no variable named \"{name}\""
      :two_roles(name) => "\"{name}\" can't have two roles in one question"
      :required_affected(name) => "\"{name}\" can't be required, because the cause affects it"
      :required_unmeasured(name) => "\"{name}\" can't be required, because it's unmeasured"
      :cost_out_of_range(name) =>
        "the cost of \"{name}\" has to be from 0 to {max_cost.with_commas()}"
      :two_costs(name) => "\"{name}\" can't have two different costs"
      :syntax(error) => "line {error.line}, column {error.column}: {error.message}"
    }
  }
}

// Variables, and the arrows that say which of them directly cause which. It never changes.
pub type Diagram { dag: Dag, names: List<Text>, nodes: Map<Text, Size>, is_measured: List<Bool> }
  claim @names.size == @dag.size() and @is_measured.size == @dag.size()
  claim is_index(@nodes, @names) and @names.size <= max_nodes

// Builds a diagram from (cause, effect) pairs. Its variables are those that the arrows name, and
// any others in `variables`. They all count as measured, apart from those in `unmeasured`.
pub fn Diagram.new(arrows: [(Text, Text)], unmeasured: [Str] = [], variables: [Str] = []) -> Diagram
    fails Problem {
  claim terminates
  claim if succeeds { result.is_drawn_by(arrows, unmeasured, variables) }
  claim if fails problem { problem.is_in_drawing(arrows, unmeasured, variables) }

  // A loop is never let through.
  claim if succeeds {
    every names: List<Text> { not is_cycle(arrows, names) }
  }

  names = name_order.causes_first(arrows, variables) catch found { fail :cycle(found.names) }
  nodes = name_order.index_of(names)
  dag = Dag.of(names.size, arrows.map(((cause, effect)) => (nodes[cause], nodes[effect])))
  is_measured = measured_nodes(names, nodes, unmeasured)

  diagram = Diagram { dag, names, nodes, is_measured }
  prove every cause: Text {
    every effect: Text {
      diagram.has_arrow(cause, effect) == arrows.has((cause, effect))
    }
  }

  prove every chain: List<Text> { not is_cycle(arrows, chain) } by {
    if is_cycle(arrows, chain) { chain_goes_up(diagram, chain, chain.size - 1) }
  }

  diagram
}

// Reads a diagram from text. Each line is a chain of arrows such as `a <- b -> "c d"`, a variable
// by itself, or a list such as `unmeasured: a, b`. A `;` also ends a line, and a `#` that
// touches no unquoted name starts a comment. README.md lists the slips that are refused.
pub fn Diagram.parse(text: Str) -> Diagram fails Problem {
  claim terminates

  // Reading the text is only tested. What was read is drawn as `Diagram.new` draws it.
  claim if notation.parse(text) returns drawing {
    (if succeeds {
      result.is_drawn_by(drawing.arrows, drawing.unmeasured, drawing.variables)
    })
      and if fails problem {
        problem.is_in_drawing(drawing.arrows, drawing.unmeasured, drawing.variables)
      }
  }

  claim if notation.parse(text) fails { fails :syntax(_) }

  drawing = notation.parse(text) catch error {
    fail :syntax(SyntaxError { line: error.line, column: error.column, message: error.message })
  }

  Diagram.new(drawing.arrows, drawing.unmeasured, drawing.variables)
}

// Returns the names of all the variables, sorted.
pub fn Diagram.variables(self) -> List<Text> {
  claim terminates
  claim every name: Text { result.has(name) == @has_variable(name) }

  @names.sorted()
}

// Returns the names of the variables that can't be adjusted for, sorted.
pub fn Diagram.unmeasured(self) -> List<Text> {
  claim terminates
  claim every name: Text {
    result.has(name) == (@has_variable(name) and not @measures(name))
  }

  @names_in(@is_measured.map(is_measured => not is_measured))
}

// Returns each arrow once, as a (cause, effect) pair, sorted.
pub fn Diagram.arrows(self) -> List<(Text, Text)> {
  claim terminates
  claim every cause: Text {
    every effect: Text { result.has((cause, effect)) == @has_arrow(cause, effect) }
  }

  @dag.arrows().map(((parent, child)) => (@names[parent], @names[child])).sorted()
}

// Whether an arrow points toward the end of its path, or back toward the start.
pub table Direction | arrow: Str {
  forward           | "->"
  backward          | "<-"
}

// A route along arrows, in either direction, that repeats no variable. `directions[i]` is that of
// the arrow between `variables[i]` and `variables[i + 1]`. It prints as `a <- b -> "c d"`.
pub data OpenPath { variables: List<Text>, directions: List<Direction> }
  where variables.size == directions.size + 1

OpenPath is Shown {
  fn text(self) -> Text {
    var text = notation.write_name(@variables[0])
    for at, direction in @directions {
      text.add(" {direction.arrow} {notation.write_name(@variables[at + 1])}")
    }

    text
  }
}

pub type Verdict =
  | independent
  | possibly_dependent(OpenPath)  // This path is open, and no open path is shorter.

// Decides whether everything in `left` is independent of everything in `right`, given the others.
pub fn Diagram.independence(self, left: [Str], right: [Str], given: [Str] = []) -> Verdict
    fails Problem {
  claim terminates
  claim succeeds == @can_answer([left, right, given])
  claim if fails problem { problem.is_in_question(self, [left, right, given]) }
  claim if succeeds {
    match result {
      :independent => @are_separated(left, right, given)
      :possibly_dependent(path) =>
        @connects(path.variables, left, right, given) and @agrees_with(path)
    }
  }

  @check_roles([left, right, given])
  starts = @set_of(left)
  goals = @set_of(right)
  fixed = @set_of(given)
  proof same_separation(self, left, right, given, starts, goals, fixed)
  nodes = search.open_path(@dag, starts, goals, fixed) else return :independent
  path = @named_path(nodes)
  proof same_connection(self, path.variables, nodes, left, right, given, starts, goals, fixed)
  :possibly_dependent(path)
}

// Returns all the other variables that are independent of those in `names`, given some more.
// They're sorted.
pub fn Diagram.independent_of(self, names: [Str], given: [Str] = []) -> List<Text> fails Problem {
  claim terminates
  claim succeeds == @can_answer([names, given])
  claim if fails problem { problem.is_in_question(self, [names, given]) }
  claim if succeeds {
    every other: Text {
      result.has(other)
        == (@has_variable(other)
          and not is_among(given, other)
          and @are_separated(names, [other], given))
    }
  }

  @check_roles([names, given])
  starts = @set_of(names)
  fixed = @set_of(given)
  is_independent = search.separated(@dag, starts, fixed)
  prove every node in 0..@dag.size() {
    is_independent[node] == (not fixed[node] and @are_separated(names, [@names[node]], given))
  } by {
    same_reach(self, names, given, starts, fixed, node)
  }

  @names_in(is_independent)
}

// Open paths, shortest first. There can be exponentially many, so each is only found when it's
// asked for. Use `first_items` or a `for` that stops, unless the diagram is small.
pub type OpenPaths { diagram: read Diagram, listing: PathListing }
  claim @listing.is_of(@diagram.dag)

pub OpenPaths is Iterator {
  fn next(edit self) -> OpenPath? {
    claim terminates
    claim @is_of(old @diagram)
    claim if result is some(path) {
      (old self).will_list(path.variables) and @diagram.agrees_with(path)
    }

    // Only the path that's returned is used up, and there's none only when all of them are.
    claim every other: List<Text> {
      match result {
        some(path) => @will_list(other) == ((old self).will_list(other) and other != path.variables)
        none => not @will_list(other) and not (old self).will_list(other)
      }
    }

    nodes = try @listing.next()
    path = @diagram.named_path(nodes)
    prove @diagram.numbered(path.variables) == nodes
    path
  }
}

// Returns the shortest `count` paths, or all of them if there are fewer. Only `next` moves the
// listing on, so a second call returns the same ones.
pub fn OpenPaths.first_items(take self, count: Size) -> List<OpenPath> {
  claim terminates
  claim result.size <= count and result.all_distinct(path => path.variables)
  claim every path in result { @will_list(path.variables) and @diagram.agrees_with(path) }
  claim if result.size < count {
    every other: List<Text> {
      if @will_list(other) {
        any path in result { path.variables == other }
      }
    }
  }

  spec all = self
  var paths = List<OpenPath>()
  while paths.size < count and @next() is some(path) {
    invariant every other: List<Text> {
      @will_list(other)
        == (all.will_list(other) and every each in paths { each.variables != other })
    }

    paths.push(path)
  }

  paths
}

// Returns each path from `start` to `end` that's open, given some other variables.
pub fn Diagram.open_paths(self, start: Str, end: Str, given: [Str] = []) -> OpenPaths
    fails Problem {
  from self

  claim terminates
  claim succeeds == @can_answer([[start], [end], given])
  claim if fails problem { problem.is_in_question(self, [[start], [end], given]) }
  claim if succeeds {
    result.is_of(self) and every path: List<Text> {
      result.will_list(path) == @connects(path, [start], [end], given)
    }
  }

  @check_roles([[start], [end], given])
  proof roles_are_apart(self, [start], [end], given)
  fixed = @set_of(given)
  gates = Gates.given(@dag, fixed)
  prove every path: List<Text> {
    @connects(path, [start], [end], given) == @is_wanted(gates, start, end, path)
  } by {
    wants_open_paths(self, gates, start, end, given, fixed, path)
  }

  OpenPaths { diagram: self, listing: PathListing(@dag, gates, @node_of(start), @node_of(end)) }
}

// Returns just the open paths that enter `cause` from behind, which bias an estimate of its effect.
pub fn Diagram.open_back_doors(self, cause: Str, effect: Str, given: [Str] = []) -> OpenPaths
    fails Problem {
  from self

  claim terminates
  claim succeeds == @can_answer([[cause], [effect], given])
  claim if fails problem { problem.is_in_question(self, [[cause], [effect], given]) }
  claim if succeeds {
    result.is_of(self) and every path: List<Text> {
      result.will_list(path) == @is_open_back_door(path, cause, effect, given)
    }
  }

  @check_roles([[cause], [effect], given])
  proof roles_are_apart(self, [cause], [effect], given)
  fixed = @set_of(given)
  gates = Gates.behind(@dag, @node_of(cause), fixed)
  prove every path: List<Text> {
    @is_open_back_door(path, cause, effect, given) == @is_wanted(gates, cause, effect, path)
  } by {
    wants_back_doors(self, gates, cause, effect, given, fixed, path)
  }

  OpenPaths { diagram: self, listing: PathListing(@dag, gates, @node_of(cause), @node_of(effect)) }
}

// What's wrong with an adjustment set, if anything. It's the first of these cases that applies.
pub type Assessment =
  | affected(Text)         // The cause affects this member.
  | leaves_open(OpenPath)  // This path enters the cause from behind, and the set doesn't block it.
  | unmeasured(Text)       // The set would be valid, but this member isn't measured.
  | valid

// Checks whether adjusting for `members` lets you estimate the total effect of `cause` on `effect`,
// by the back-door criterion.
pub fn Diagram.check_adjustment(self, cause: Str, effect: Str, members: [Str]) -> Assessment
    fails Problem {
  claim terminates
  claim succeeds == @can_answer([[cause], [effect], members])
  claim if fails problem { problem.is_in_question(self, [[cause], [effect], members]) }
  claim if succeeds { (result is :valid) == @is_adjustment(cause, effect, members) }
  claim if succeeds and result is :affected(name) {
    is_among(members, name) and @leads_to(cause, name)
  }

  claim if succeeds and result is not :affected(_) {
    every name in members { not @leads_to(cause, name) }
  }

  claim if succeeds and result is :leaves_open(path) {
    @is_open_back_door(path.variables, cause, effect, members) and @agrees_with(path)
  }

  claim if succeeds and result is :unmeasured(name) {
    is_among(members, name) and not @measures(name) and @blocks_back_doors(cause, effect, members)
  }

  @check_roles([[cause], [effect], members])
  study = @study_of(cause, effect)
  set = @set_of(members)
  proof same_adjustment(self, cause, effect, members, study, set)
  prove every name in members {
    @nodes.get(name) is some(node)
      and set[node]
      and @leads_to(cause, name) == @dag.leads(study.cause, node)
  }

  match adjustment.find_flaw(@dag, study, set) {
    some(:affected(node)) => :affected(@names[node])
    some(:leaves_open(nodes)) => {
      path = @named_path(nodes)
      proof same_back_door(self, path.variables, nodes, cause, effect, members, study, set)
      :leaves_open(path)
    }
    some(:unmeasured(node)) => :unmeasured(@names[node])
    none => :valid
  }
}

pub type Adjustment =
  | minimal(List<Text>)  // The names are sorted. If there are none, there's no need to adjust.
  | impossible(Obstacle)

// `given` has the required variables, and every ancestor of those, the cause or the effect that
// could be adjusted for and isn't ruled out. `path` enters the cause from behind and is open even
// so. Any other choice of variables that meets the conditions leaves some path open too.
pub data Obstacle { given: List<Text>, path: OpenPath }

// Finds measured variables that block every path into `cause` from behind, and that it doesn't
// affect. They include all of `required` and none of `ruled_out`. None of the others can be
// dropped, though a different set may be smaller.
pub fn Diagram.find_adjustment(
  self,
  cause: Str,
  effect: Str,
  required: [Str] = [],
  ruled_out: [Str] = [],
) -> Adjustment fails Problem {
  spec question = Question { cause, effect, required, ruled_out }

  claim terminates
  claim succeeds == @accepts(question)
  claim if fails problem { problem.is_in_conditions(self, question) }
  claim if succeeds and result is :minimal(members) { @is_minimal(question, members) }
  claim if succeeds and result is :impossible(obstacle) { @is_impossible(question, obstacle) }

  @check_conditions(cause, effect, required, ruled_out)
  study = @study_of(cause, effect, required, ruled_out)
  match adjustment.find_minimal(@dag, study) {
    :found(set) => {
      members = @names_in(set)
      proof same_minimal(self, question, study, members, set)
      :minimal(members)
    }
    :impossible(tried, nodes) => :impossible(@named_obstacle(tried, nodes))
  }
}

// Minimal sets, each of which is sorted. There can be exponentially many, so each is only found
// when it's asked for. Use `first_items` or a `for` that stops, unless the diagram is small.
pub type Adjustments { diagram: read Diagram, listing: Alternatives }
  claim @listing.size() == @diagram.dag.size()

pub Adjustments is Iterator {
  fn next(edit self) -> List<Text>? {
    claim terminates
    claim if result is some(members) { (old self).will_list(members) }

    // Only the set that's returned is used up, and there's none only when all of them are.
    claim every other: List<Text> {
      match result {
        some(members) =>
          @will_list(other) == ((old self).will_list(other) and not are_same_set(other, members))
        none => not @will_list(other) and not (old self).will_list(other)
      }
    }

    set = try @listing.next()
    members = @diagram.names_in(set)
    prove every other: List<Text> {
      if every name in other { @diagram.has_variable(name) } {
        are_same_set(other, members) == (@diagram.marked(other) == set)
      }
    }

    members
  }
}

// Returns the first `count` sets, or all of them if there are fewer. Only `next` moves the listing
// on, so a second call returns the same ones.
pub fn Adjustments.first_items(take self, count: Size) -> List<List<Text>> {
  claim terminates
  claim result.size <= count
  claim every at, members in result {
    @will_list(members) and every earlier in 0..at { not are_same_set(members, result[earlier]) }
  }

  claim if result.size < count {
    every other: List<Text> {
      if @will_list(other) {
        any members in result { are_same_set(other, members) }
      }
    }
  }

  spec all = self
  var sets = List<List<Text>>()
  while sets.size < count and @next() is some(members) {
    invariant every other: List<Text> {
      @will_list(other)
        == (all.will_list(other) and every each in sets { not are_same_set(other, each) })
    }

    sets.push(members)
  }

  sets
}

// Lists the alternatives: each set that `find_adjustment` could fairly suggest. There are none if
// no set works. Their order doesn't depend on the order in which arrows or names were given.
pub fn Diagram.minimal_adjustments(
  self,
  cause: Str,
  effect: Str,
  required: [Str] = [],
  ruled_out: [Str] = [],
) -> Adjustments fails Problem {
  from self

  spec question = Question { cause, effect, required, ruled_out }

  claim terminates
  claim succeeds == @accepts(question)
  claim if fails problem { problem.is_in_conditions(self, question) }
  claim if succeeds {
    every members: List<Text> { result.will_list(members) == @is_minimal(question, members) }
  }

  @check_conditions(cause, effect, required, ruled_out)
  study = @study_of(cause, effect, required, ruled_out)
  prove every members: List<Text> {
    if every name in members { @has_variable(name) } {
      @is_minimal(question, members) == adjustment.is_minimal(@dag, study, @marked(members))
    }
  } by {
    same_minimal(self, question, study, members, @marked(members))
  }

  Adjustments { diagram: self, listing: adjustment.list_minimal(@dag, study, @nodes_by_name()) }
}

pub type Cheapest =
  | found(List<Text>, Int)  // The members, which are sorted, and their total cost.
  | impossible(Obstacle)

// Finds the set that costs least, of all the valid ones that meet the conditions. `costs` has
// (name, cost) pairs, and a variable that isn't there costs 1. Give 0 for one that's already on
// file. The set is always minimal, and of equally cheap ones it's the nearest to the effect.
pub fn Diagram.cheapest_adjustment(
  self,
  cause: Str,
  effect: Str,
  required: [Str] = [],
  ruled_out: [Str] = [],
  costs: [(Text, Int)] = [],
) -> Cheapest fails Problem {
  spec question = Question { cause, effect, required, ruled_out }

  claim terminates
  claim succeeds == (@accepts(question) and @accepts_costs(costs))
  claim if fails problem {
    problem.is_in_conditions(self, question) or problem.is_in_costs(self, costs)
  }

  claim if succeeds and result is :found(members, total) {
    @is_cheapest(question, costs, members) and total == @total_cost(costs, members)
  }

  claim if succeeds and result is :impossible(obstacle) { @is_impossible(question, obstacle) }

  @check_conditions(cause, effect, required, ruled_out)
  study = @study_of(cause, effect, required, ruled_out)
  by_node = @costs_by_node(costs)
  match adjustment.find_cheapest(@dag, study, by_node) {
    :found(set) => {
      members = @names_in(set)
      proof same_cheapest(self, question, study, costs, by_node, members, set)
      :found(members, cheapest.add_up(by_node, set))
    }
    :impossible(tried, nodes) => :impossible(@named_obstacle(tried, nodes))
  }
}
