import causal { Diagram, Problem }
import random
import ./support/diagrams { warmup_study }
import ./support/generators { all_questions, random_model, random_questions, small_models }
import ./support/model { Model, Question }

fn suggest(required: [Str] = [], ruled_out: [Str] = []) -> Text {
  match warmup_study().find_adjustment("Warmup", "Injury", required, ruled_out) {
    :minimal(names) => names.join(" ")
    :impossible(obstacle) => "{obstacle.path} given [{obstacle.given.join(" ")}]"
  }
}

test "a suggestion has nothing that's ruled out" {
  expect suggest() == "Fatigue Weakness"
  expect suggest(ruled_out: ["Fatigue", "Fitness"]) == "Balance Coach"
}

test "a required variable is a member, even if it isn't needed" {
  expect Diagram.parse("x <- c -> y; lone").find_adjustment("x", "y", required: ["lone", "lone"])
    == :minimal(["c", "lone"])
}

test "a required variable can open a path that the others have to block" {
  expect suggest(required: ["Past"]) == "Contact Fatigue Past Weakness"
  required = each("m", "below")
  expect Diagram.parse("x <- a -> m <- b -> y; m -> below").find_adjustment("x", "y", [required])
    == :minimal(["b", required])
}

test "if no set meets the conditions, a path shows why" {
  expect suggest(required: ["Past"], ruled_out: ["Contact", "Motivation"])
    == "Warmup <- Motivation -> Past <- Contact -> Control -> Injury"
      + " given [Balance Coach Disorder Fatigue Fitness Genes Past Weakness]"
}

test "conditions that make no sense are refused, with the variable's name" {
  diagram = Diagram.parse("x <- u -> a -> y; x -> m -> y; unmeasured: u")
  expect diagram.find_adjustment("x", "y", required: ["m"]) fails :required_affected("m")
  expect diagram.find_adjustment("x", "y", required: ["u"]) fails :required_unmeasured("u")
  expect diagram.find_adjustment("x", "y", ["a"], ruled_out: ["a"]) fails :two_roles("a")
  expect diagram.find_adjustment("x", "y", required: ["q"]) fails :unknown_variable("q")
  expect diagram.find_adjustment("x", "y", ruled_out: ["q"]) fails :unknown_variable("q")
  expect diagram.find_adjustment("x", "y", ruled_out: ["m", "u"]) == :minimal(["a"])

  end = each("x", "y")
  expect diagram.find_adjustment("x", "y", required: [end]) fails :two_roles(name) and name == end
  expect diagram.find_adjustment("x", "y", ruled_out: [end]) fails :two_roles(name) and name == end
}

test "being affected is reported before being unmeasured" {
  diagram = Diagram.parse("u -> x -> m -> y; unmeasured: u, m")
  expect diagram.find_adjustment("x", "y", required: ["u", "m"]) fails :required_affected("m")
}

test "a refusal says why a variable can't be required" {
  expect "{Problem.required_affected("m")}" == `"m" can't be required, because the cause affects it`
  expect "{Problem.required_unmeasured("u")}" == `"u" can't be required, because it's unmeasured`
}

fn compare(model: Model, questions: [Question]) {
  diagram = model.diagram()
  for question in questions {
    Question { cause, effect, required, ruled_out } = question
    expected = model.minimal_sets(question)
    match diagram.find_adjustment(cause, effect, required, ruled_out) {
      :minimal(members) => expect expected.has(members)
      :impossible(obstacle) => expect expected.is_empty() and model.is_obstacle(question, obstacle)
    }
  }
}

test "under any conditions, a diagram of five variables gets one of the model's sets" {
  set_time_limit(120s)
  for model in small_models() { compare(model, all_questions(model)) }
}

test "under conditions, larger diagrams get one of the model's sets" (seed: u32) {
  set_time_limit(120s)
  var rng = random.new(seed)
  model = random_model(edit rng)
  compare(model, random_questions(model, edit rng))
}
