// Tests `open_paths` and `open_back_doors`.

import causal { Diagram, OpenPath }
import random
import ./support/generators { each_pair, random_model, small_models }
import ./support/model { Model, subsets }

test "open paths are listed shortest first" {
  diagram = Diagram.parse("x <- a -> m <- b -> y; x <- c -> y; x -> y")
  expect diagram.open_paths("x", "y").map(path => "{path}") == ["x -> y", "x <- c -> y"]
  expect diagram.open_paths("x", "y", given: ["m", "c"]).map(path => "{path}")
    == ["x -> y", "x <- a -> m <- b -> y"]
  expect diagram.open_back_doors("x", "y").map(path => "{path}") == ["x <- c -> y"]
  expect diagram.open_back_doors("x", "y", given: ["c"]).count() == 0
  expect diagram.open_paths("x", "y").first_items(0).is_empty()
  expect diagram.open_paths("x", "y").first_items(9).size == 2
}

test "only next moves a listing of paths on" {
  diagram = Diagram.parse("x -> y; x <- c -> y; x <- a -> b -> y")
  var paths = diagram.open_paths("x", "y")
  for _ in 0..2 {
    expect paths.first_items(2).map(path => "{path}") == ["x -> y", "x <- c -> y"]
  }

  expect paths.next() is some(first) and "{first}" == "x -> y"
  expect paths.first_items(10).map(path => "{path}") == ["x <- c -> y", "x <- a -> b -> y"]
}

test "a listing is refused for the same reasons as a verdict" {
  diagram = Diagram.parse("x -> y")
  expect diagram.open_paths("x", "x") fails :two_roles("x")
  expect diagram.open_paths("x", "y", ["z"]) fails :unknown_variable("z")
  expect diagram.open_back_doors("x", "y", ["y"]) fails :two_roles("y")
}

// Returns arrows that make 2^40 paths from n0 to n40.
fn diamonds() -> Text {
  List.filled_by(40, n => "n{n} -> a{n} -> n{n + 1}; n{n} -> b{n} -> n{n + 1}\n").join("")
}

test "the first few of a trillion paths come at once" {
  paths = Diagram.parse(diamonds()).open_paths("n0", "n40").first_items(50)
  expect Set.of(paths.map(path => "{path}")).size == 50
}

test "a trillion dead ends aren't explored" {
  diagram = Diagram.parse(diamonds() + "n0 -> y -> n40")
  expect diagram.open_paths("n0", "y").map(path => "{path}") == ["n0 -> y"]
}

fn expect_same(model: Model, listed: [OpenPath], expected: [List<Text>]) {
  expect listed.map(path => path.variables).sorted() == expected.sorted()
  expect listed.map(path => path.variables.size).is_sorted()
  expect listed.all(path => model.agrees_with(path))
}

fn compare(model: Model, diagram: Diagram, start: Str, end: Str, given: [Text]) {
  expect_same(
    model,
    diagram.open_paths(start, end, given).list(),
    model.open_paths(start, end, given),
  )
  expect_same(
    model,
    diagram.open_back_doors(start, end, given).list(),
    model.open_back_doors(start, end, given),
  )
}

test "every listing in a diagram of five variables is the model's" {
  set_time_limit(120s)
  for model in small_models() {
    diagram = model.diagram()
    each_pair(model, (start, end, others) => {
      for given in subsets(others) { compare(model, diagram, start, end, given) }
    })
  }
}

test "listings in larger diagrams are the model's" (seed: u32) {
  set_time_limit(120s)
  var rng = random.new(seed)
  model = random_model(edit rng)
  diagram = model.diagram()
  each_pair(model, (start, end, others) => {
    compare(model, diagram, start, end, others.filter(_ => rng.below(4) == 0))
  })
}
