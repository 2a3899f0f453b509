// Tests `check_adjustment`.

import causal { Diagram }
import random
import ./support/generators { each_pair, random_model, small_models }
import ./support/model { Model, subsets }

// Assesses a set for the effect of x on y.
fn assess(diagram: Str, members: [Str]) -> Text {
  match Diagram.parse(diagram).check_adjustment("x", "y", members) {
    :affected(name) => "affected {name}"
    :leaves_open(path) => "{path}"
    :unmeasured(name) => "unmeasured {name}"
    :valid => "valid"
  }
}

test "a common cause has to be adjusted for" {
  diagram = "x <- c -> y; x -> y"
  expect assess(diagram, []) == "x <- c -> y"
  expect assess(diagram, ["c"]) == "valid"
}

test "adjusting where two arrowheads meet opens a path that was blocked" {
  diagram = "x <- a -> m <- b -> y; x -> y"
  expect assess(diagram, []) == "valid"
  expect assess(diagram, ["m"]) == "x <- a -> m <- b -> y"
  expect assess(diagram, ["m", each("a", "b")]) == "valid"
}

test "nothing that the cause affects is accepted" {
  name = each("m", "side", "late")
  expect assess("x -> m -> y -> late; x -> side", [name]) == "affected {name}"
}

test "a member is only called unmeasured if measuring it would help" {
  diagram = "x <- u -> y; v -> x; unmeasured: u, v"
  expect assess(diagram, ["u"]) == "unmeasured u"
  expect assess(diagram, ["v"]) == "x <- u -> y"
}

test "an unmeasured variable can be given in other questions, but can't be a member" {
  text = "x <- u -> y; unmeasured: u"
  diagram = Diagram.parse(text)
  expect diagram.independence(["x"], ["y"], given: ["u"]) is :independent
  expect diagram.open_back_doors("x", "y", given: ["u"]).count() == 0
  expect assess(text, ["u"]) == "unmeasured u"
}

test "a set that leaves no back door open is still turned down if the cause affects it" {
  text = "x -> m -> y; x <- u -> m"
  expect Diagram.parse(text).open_back_doors("x", "y", given: ["m"]).count() == 0
  expect assess(text, ["m"]) == "affected m"
}

expect assess("y -> x", []) == "x <- y"

test "the cause and the effect are two variables, and neither is a member" {
  diagram = Diagram.parse("x -> y")
  expect diagram.check_adjustment("x", "x", []) fails :two_roles("x")
  expect diagram.check_adjustment("x", "y", ["x"]) fails :two_roles("x")
  expect diagram.check_adjustment("x", "y", ["y"]) fails :two_roles("y")
  expect diagram.check_adjustment("x", "y", ["z"]) fails :unknown_variable("z")
}

fn compare(model: Model, diagram: Diagram, cause: Str, effect: Str, members: [Text]) {
  open = model.open_back_doors(cause, effect, members)
  has_affected = members.any(name => model.affects(cause, name))
  match diagram.check_adjustment(cause, effect, members) {
    :affected(name) => expect members.has(name) and model.affects(cause, name)
    :leaves_open(path) => {
      expect not has_affected and open.has(path.variables) and model.agrees_with(path)
      expect open.all(other => other.size >= path.variables.size)
    }
    :unmeasured(name) => {
      expect not has_affected and open.is_empty()
      expect members.has(name) and model.unmeasured.has(name)
    }
    :valid => expect model.is_adjustment(cause, effect, members)
  }
}

test "every set in a diagram of five variables is assessed as the model does" {
  set_time_limit(120s)
  for model in small_models() {
    diagram = model.diagram()
    each_pair(model, (cause, effect, others) => {
      for members in subsets(others) { compare(model, diagram, cause, effect, members) }
    })
  }
}

test "sets in larger diagrams are assessed as the model does" (seed: u32) {
  var rng = random.new(seed)
  model = random_model(edit rng)
  diagram = model.diagram()
  each_pair(model, (cause, effect, others) => {
    compare(model, diagram, cause, effect, others.filter(_ => rng.below(4) == 0))
  })
}
