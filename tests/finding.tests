import causal { Diagram }
import random
import ./support/generators { each_pair, random_model, small_models }
import ./support/model { Model, subsets }

// Finds a set for the effect of x on y.
fn find(diagram: Str) -> Text {
  match Diagram.parse(diagram).find_adjustment("x", "y") {
    :minimal(names) => names.join(" ")
    :impossible(obstacle) => "{obstacle.path} given [{obstacle.given.join(" ")}]"
  }
}

test "nothing is suggested if no back door is open" {
  expect find("x; y") == ""
  expect find("instrument -> x -> m -> y <- other") == ""
  expect find("x <- a -> m <- b -> y; x -> y") == ""
}

test "a measured variable stands in for an unmeasured one on the same path" {
  expect find("x <- u -> c -> y; x -> y; unmeasured: u") == "c"
  expect find("x <- c <- u -> y; x -> y; unmeasured: u") == "c"
}

test "the variable that's nearest the effect is preferred" {
  expect find("x <- a <- b -> c -> y; x -> y") == "c"
}

test "a member that opens a path brings in another that blocks it" {
  expect find("x <- a -> m <- b -> y; x <- m -> y; x -> y; unmeasured: b") == "a m"
}

test "if no set works, a path shows why" {
  expect find("x <- u -> y; x <- c -> y; unmeasured: u") == "x <- u -> y given [c]"
  expect find("x <- a -> m <- b -> y; x <- m -> y; unmeasured: a, b")
    == "x <- a -> m <- b -> y given [m]"
  expect find("y -> x") == "x <- y given []"
}

test "the set that was tried has the measured ancestors that the cause doesn't affect" {
  diagram = "x <- u -> y; far -> near -> x; other -> y; x -> m -> y; u -> side; lone; unmeasured: u"
  expect find(diagram) == "x <- u -> y given [far near other]"
}

test "a mediator is never suggested, even though it would block the back door" {
  expect find("x <- u -> m -> y; x -> m; unmeasured: u") == "x <- u -> m -> y given []"
}

test "the cause and the effect are two variables of the diagram" {
  diagram = Diagram.parse("x -> y")
  expect diagram.find_adjustment("x", "x") fails :two_roles("x")
  expect diagram.find_adjustment("x", "z") fails :unknown_variable("z")
}

fn compare(model: Model) {
  diagram = model.diagram()
  each_pair(model, (cause, effect, others) => match diagram.find_adjustment(cause, effect) {
    :minimal(members) => {
      expect members == others.filter(name => members.has(name)).sorted()
      expect subsets(members).filter(set => model.is_adjustment(cause, effect, set)) == [members]
    }
    :impossible(obstacle) => {
      expect not subsets(others).any(set => model.is_adjustment(cause, effect, set))
      candidates = others.filter(name => {
        (model.affects(name, cause) or model.affects(name, effect))
          and not model.unmeasured.has(name)
          and not model.affects(cause, name)
      })

      expect obstacle.given == candidates.sorted()
      expect model.open_back_doors(cause, effect, obstacle.given).has(obstacle.path.variables)
      expect model.agrees_with(obstacle.path)
    }
  })
}

test "every diagram of five variables gets a minimal set, if the model finds any" {
  set_time_limit(120s)
  for model in small_models() {
    for unmeasured in subsets(model.names[..3]) { compare(Model { ..model, unmeasured }) }
  }
}

test "larger diagrams get a minimal set, if the model finds any" (seed: u32) {
  set_time_limit(120s)
  var rng = random.new(seed)
  compare(random_model(edit rng))
}
