// Tests `find_adjustment`.

import causal { Diagram, Problem }
import random
import ./support/answers { describe }
import ./support/diagrams { warmup_study }
import ./support/generators {
  all_questions, plain_questions, random_model, random_questions, small_models,
}
import ./support/model { Model, Question, subsets }

// ---- With no conditions

fn suggest(diagram: Str) -> Text { describe(Diagram.parse(diagram).find_adjustment("x", "y")) }

test "nothing is suggested if no back door is open" {
  expect suggest("x; y") == "adjust for []"
  expect suggest("instrument -> x -> m -> y <- other") == "adjust for []"
  expect suggest("x <- a -> m <- b -> y; x -> y") == "adjust for []"
}

test "a measured variable stands in for an unmeasured one on the same path" {
  expect suggest("x <- u -> c -> y; x -> y; unmeasured: u") == "adjust for [c]"
  expect suggest("x <- c <- u -> y; x -> y; unmeasured: u") == "adjust for [c]"
}

test "the variable that's nearest the effect is preferred" {
  expect suggest("x <- a <- b -> c -> y; x -> y") == "adjust for [c]"
}

test "a member that opens a path brings in another that blocks it" {
  expect suggest("x <- a -> m <- b -> y; x <- m -> y; x -> y; unmeasured: b") == "adjust for [a, m]"
}

test "if no set works, a path shows why" {
  expect suggest("x <- u -> y; x <- c -> y; unmeasured: u") == "impossible: x <- u -> y given [c]"
  expect suggest("x <- a -> m <- b -> y; x <- m -> y; unmeasured: a, b")
    == "impossible: x <- a -> m <- b -> y given [m]"
  expect suggest("y -> x") == "impossible: x <- y given []"
}

test "the set that was tried has the measured ancestors that the cause doesn't affect" {
  diagram = "x <- u -> y; far -> near -> x; other -> y; x -> m -> y; u -> side; lone; unmeasured: u"
  expect suggest(diagram) == "impossible: x <- u -> y given [far, near, other]"
}

test "a mediator is never suggested, even though it would block the back door" {
  expect suggest("x <- u -> m -> y; x -> m; unmeasured: u")
    == "impossible: x <- u -> m -> y given []"
}

test "the members are sorted by their bytes" {
  expect suggest("x <- b -> y; x <- é -> y; x <- Z -> y; x <- 9 -> y; x <- 10 -> y")
    == "adjust for [10, 9, Z, b, é]"
}

test "the cause and the effect can be unmeasured" {
  expect suggest("x <- c -> y; unmeasured: x, y") == "adjust for [c]"
}

// ---- With variables that are required or ruled out

fn suggest_for_warmup(required: [Str] = [], ruled_out: [Str] = []) -> Text {
  describe(warmup_study().find_adjustment("Warmup", "Injury", required, ruled_out))
}

test "a suggestion has nothing that's ruled out" {
  expect suggest_for_warmup() == "adjust for [Fatigue, Weakness]"
  expect suggest_for_warmup(ruled_out: ["Fatigue", "Fitness"]) == "adjust for [Balance, Coach]"
}

test "a required variable is a member, even if it isn't needed" {
  expect Diagram.parse("x <- c -> y; lone").find_adjustment("x", "y", required: ["lone", "lone"])
    == :minimal(["c", "lone"])
}

test "a required variable can open a path that the others have to block" {
  expect suggest_for_warmup(required: ["Past"]) == "adjust for [Contact, Fatigue, Past, Weakness]"
  required = each("m", "below")
  expect Diagram.parse("x <- a -> m <- b -> y; m -> below").find_adjustment("x", "y", [required])
    == :minimal(["b", required])
}

test "if no set meets the conditions, a path shows why" {
  expect suggest_for_warmup(required: ["Past"], ruled_out: ["Contact", "Motivation"])
    == "impossible: Warmup <- Motivation -> Past <- Contact -> Control -> Injury"
      + " given [Balance, Coach, Disorder, Fatigue, Fitness, Genes, Past, Weakness]"
}

// ---- Refusals

test "the cause and the effect are two variables of the diagram" {
  diagram = Diagram.parse("x -> y")
  expect diagram.find_adjustment("x", "x") fails :two_roles("x")
  expect diagram.find_adjustment("x", "z") fails :unknown_variable("z")
}

test "conditions that make no sense are refused, with the variable's name" {
  diagram = Diagram.parse("x <- u -> a -> y; x -> m -> y; unmeasured: u")
  expect diagram.find_adjustment("x", "y", required: ["m"]) fails :required_affected("m")
  expect diagram.find_adjustment("x", "y", required: ["u"]) fails :required_unmeasured("u")
  expect diagram.find_adjustment("x", "y", ["a"], ruled_out: ["a"]) fails :two_roles("a")
  expect diagram.find_adjustment("x", "y", required: ["q"]) fails :unknown_variable("q")
  expect diagram.find_adjustment("x", "y", ruled_out: ["q"]) fails :unknown_variable("q")
  expect diagram.find_adjustment("x", "y", ruled_out: ["m", "u"]) == :minimal(["a"])

  end = each("x", "y")
  expect diagram.find_adjustment("x", "y", required: [end]) fails :two_roles(name) and name == end
  expect diagram.find_adjustment("x", "y", ruled_out: [end]) fails :two_roles(name) and name == end
}

test "being affected is reported before being unmeasured" {
  diagram = Diagram.parse("u -> x -> m -> y; unmeasured: u, m")
  expect diagram.find_adjustment("x", "y", required: ["u", "m"]) fails :required_affected("m")
}

test "a refusal says why a variable can't be required" {
  expect "{Problem.required_affected("m")}" == `"m" can't be required, because the cause affects it`
  expect "{Problem.required_unmeasured("u")}" == `"u" can't be required, because it's unmeasured`
}

// ---- Against the model

fn compare(model: Model, questions: [Question]) {
  diagram = model.diagram()
  for question in questions {
    Question { cause, effect, required, ruled_out } = question
    expected = model.minimal_sets(question)
    match diagram.find_adjustment(cause, effect, required, ruled_out) {
      :minimal(members) => expect expected.has(members)
      :impossible(obstacle) => expect expected.is_empty() and model.is_obstacle(question, obstacle)
    }
  }
}

test "every diagram of five variables gets a minimal set, if the model finds any" {
  set_time_limit(120s)
  for model in small_models() {
    for unmeasured in subsets(model.names[..3]) {
      compare(Model { ..model, unmeasured }, plain_questions(model))
    }
  }
}

test "larger diagrams get a minimal set, if the model finds any" (seed: u32) {
  set_time_limit(120s)
  var rng = random.new(seed)
  model = random_model(edit rng)
  compare(model, plain_questions(model))
}

test "under any conditions, a diagram of five variables gets one of the model's sets" {
  set_time_limit(120s)
  for model in small_models() { compare(model, all_questions(model)) }
}

test "under conditions, larger diagrams get one of the model's sets" (seed: u32) {
  set_time_limit(120s)
  var rng = random.new(seed)
  model = random_model(edit rng)
  compare(model, random_questions(model, edit rng))
}
