// Tests `independence` and `independent_of`.

import causal { Diagram, Problem }
import random
import ./support/generators { each_pair, random_model, small_models }
import ./support/model { Model, subsets }

// Returns the open path that's shown, or "independent".
fn verdict(diagram: Str, left: [Str], right: [Str], given: [Str] = []) -> Text {
  match Diagram.parse(diagram).independence(left, right, given) {
    :independent => "independent"
    :possibly_dependent(path) => "{path}"
  }
}

test "a chain or a common cause carries association until it's held fixed" {
  diagram = each("x -> m -> y", "x <- m <- y", "x <- m -> y")
  expect verdict(diagram, ["x"], ["y"]) == diagram
  expect verdict(diagram, ["x"], ["y"], ["m"]) == "independent"
}

test "two arrowheads block a path until that variable or a descendant is held fixed" {
  diagram = "x -> m <- y; m -> child -> grandchild; parent -> m"
  expect verdict(diagram, ["x"], ["y"]) == "independent"
  expect verdict(diagram, ["x"], ["y"], ["parent"]) == "independent"
  expect verdict(diagram, ["x"], ["y"], [each("m", "child", "grandchild")]) == "x -> m <- y"
}

test "a variable that's first reached along an arrow can still be passed from below" {
  expect verdict("x -> m <- y; w <- a <- m", ["x", "w"], ["y"]) == "w <- a <- m <- y"
}

test "sets are independent only if every pair is" {
  diagram = "a -> b; c -> d -> e; c -> f"
  expect verdict(diagram, ["a", "b"], ["c", "d"]) == "independent"
  expect verdict(diagram, ["a", "e", "f", "f"], ["c"]) == "f <- c"
  expect verdict(diagram, [], ["c"]) == "independent"
  expect verdict(diagram, ["c"], []) == "independent"
}

test "all that's independent of a variable can be listed" {
  diagram = Diagram.parse("rain -> wet <- sprinkler; wet -> slippery; lone")
  expect diagram.independent_of(["rain"]) == ["lone", "sprinkler"]
  expect diagram.independent_of(["rain"], given: ["wet"]) == ["lone", "slippery"]
  expect diagram.independent_of(["slippery"], given: ["rain"]) == ["lone"]
}

test "an unknown name or a variable in two roles is refused" {
  diagram = Diagram.parse("a -> b -> c")
  expect diagram.independence(["A"], ["c"]) fails :unknown_variable("A")
  expect diagram.independence([], ["c"], ["q"]) fails :unknown_variable("q")
  expect diagram.independence(["a", "b"], ["b"]) fails :two_roles("b")
  expect diagram.independence(["a"], ["c"], ["a"]) fails :two_roles("a")
  expect diagram.independence(["a"], ["c"], ["c"]) fails :two_roles("c")
  expect diagram.independent_of(["a"], ["a"]) fails :two_roles("a")
  expect "{Problem.two_roles("a")}" == `"a" can't have two roles in one question`
  expect "{Problem.unknown_variable("q")}" == `the diagram has no variable named "q"`
}

fn compare(model: Model, diagram: Diagram, left: [Text], right: [Text], given: [Text]) {
  open = left.flat_map(start => right.flat_map(end => model.open_paths(start, end, given)))
  match diagram.independence(left, right, given) {
    :independent => expect open.is_empty()
    :possibly_dependent(path) => {
      expect open.has(path.variables) and model.agrees_with(path)
      expect open.all(other => other.size >= path.variables.size)
    }
  }
}

test "every verdict about five variables agrees with the model" {
  set_time_limit(120s)
  for model in small_models() {
    diagram = model.diagram()
    each_pair(model, (start, end, others) => {
      for given in subsets(others) { compare(model, diagram, [start], [end], given) }
    })
  }
}

test "verdicts about sets in larger diagrams agree with the model" (seed: u32) {
  var rng = random.new(seed)
  model = random_model(edit rng)
  diagram = model.diagram()
  for _ in 0..10 {
    left = model.names.filter(_ => rng.below(5) == 0)
    right = model.names.filter(name => not left.has(name) and rng.below(4) == 0)
    given = model.names.filter(name => not (left + right).has(name) and rng.below(3) == 0)
    compare(model, diagram, left, right, given)

    independent = model.names.filter(name => {
      not given.has(name) and left.all(start => model.open_paths(start, name, given).is_empty())
    })

    expect diagram.independent_of(left, given) == independent.sorted()
  }
}
