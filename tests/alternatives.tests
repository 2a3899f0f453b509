// Tests `minimal_adjustments`.

import causal { Diagram }
import random
import ./support/diagrams { forty_pairs, warmup_study }
import ./support/generators {
  all_questions, layered_model, questions_on_x, random_model, random_questions, small_models,
}
import ./support/model { Model, Question }

fn alternatives(required: [Str] = [], ruled_out: [Str] = []) -> List<Text> {
  sets = warmup_study().minimal_adjustments("Warmup", "Injury", required, ruled_out).list()
  sets.map(members => members.join(" ")).sorted()
}

test "every minimal set is listed" {
  expect alternatives() == [
    "Balance Coach", "Balance Motivation", "Coach Fitness", "Disorder Fatigue", "Fatigue Weakness",
    "Fitness Genes", "Fitness Motivation",
  ]
}

test "no alternative has a variable that's ruled out" {
  expect alternatives(ruled_out: ["Fatigue", "Fitness"]) == ["Balance Coach", "Balance Motivation"]
}

test "each alternative has the required variables, and blocks the paths that they open" {
  expect alternatives(required: ["Past"]) == [
    "Balance Coach Contact Past",
    "Balance Motivation Past",
    "Coach Contact Fitness Past",
    "Contact Disorder Fatigue Past",
    "Contact Fatigue Past Weakness",
    "Contact Fitness Genes Past",
    "Disorder Fatigue Motivation Past",
    "Fatigue Motivation Past Weakness",
    "Fitness Motivation Past",
  ]
}

test "there are no alternatives if no set works" {
  expect alternatives(required: ["Past"], ruled_out: ["Contact", "Motivation"]).is_empty()
}

test "the empty set is the one alternative if nothing needs adjusting" {
  diagram = Diagram.parse("x <- a -> m <- b -> y; x -> y")
  expect diagram.minimal_adjustments("x", "y").list() == [List<Text>()]
  expect diagram.minimal_adjustments("x", "y", ["m"]).list().sorted() == [["a", "m"], ["b", "m"]]
}

test "a listing gives as many as are asked for, and stays finished" {
  diagram = Diagram.parse("x <- a <- b <- c -> y")
  count = each(0..5)
  expect diagram.minimal_adjustments("x", "y").first_items(count).size == min(count, 3)

  var sets = diagram.minimal_adjustments("x", "y")
  for _ in 0..3 { expect sets.next() is not none }
  expect sets.next() is none and sets.next() is none
}

test "only next moves a listing of alternatives on" {
  diagram = Diagram.parse("x <- a <- b <- c -> y")
  var sets = diagram.minimal_adjustments("x", "y")
  for _ in 0..2 { expect sets.first_items(2) == [["c"], ["b"]] }
  expect sets.next() is some(first) and first == ["c"]
  expect sets.first_items(10) == [["b"], ["a"]]
}

test "alternatives are refused for the same reasons as a suggestion" {
  diagram = Diagram.parse("x <- u -> a -> y; x -> m -> y; unmeasured: u")
  expect diagram.minimal_adjustments("x", "y", required: ["m"]) fails :required_affected("m")
  expect diagram.minimal_adjustments("x", "y", required: ["u"]) fails :required_unmeasured("u")
  expect diagram.minimal_adjustments("x", "y", ["a"], ruled_out: ["a"]) fails :two_roles("a")
  expect diagram.minimal_adjustments("x", "y", ruled_out: ["y"]) fails :two_roles("y")
  expect diagram.minimal_adjustments("x", "y", ruled_out: ["q"]) fails :unknown_variable("q")
}

test "the first few of a trillion alternatives come at once" {
  sets = forty_pairs().minimal_adjustments("x", "y").first_items(10)
  expect Set.of(sets).size == 10
  for members in sets {
    expect members.size == 40
    for n in 1..=40 { expect members.has("a{n}") != members.has("b{n}") }
  }
}

fn listed(diagram: Diagram, question: Question) -> List<List<Text>> {
  Question { cause, effect, required, ruled_out } = question
  diagram.minimal_adjustments(cause, effect, required, ruled_out).list()
}

fn compare(model: Model, questions: [Question]) {
  diagram = model.diagram()
  for question in questions {
    expect listed(diagram, question).sorted() == model.minimal_sets(question).sorted()
  }
}

test "under any conditions, a diagram of five variables has the model's alternatives" {
  set_time_limit(120s)
  for model in small_models() { compare(model, all_questions(model)) }
}

test "larger diagrams have the model's alternatives" (seed: u32) {
  set_time_limit(120s)
  var rng = random.new(seed)
  model = random_model(edit rng)
  compare(model, random_questions(model, edit rng))
  layered = layered_model(edit rng)
  compare(layered, questions_on_x(layered, edit rng))
}

test "the alternatives' order doesn't depend on the order of arrows or names" (seed: u32) {
  var rng = random.new(seed)
  model = layered_model(edit rng)
  var shuffled = copy model
  rng.shuffle(edit shuffled.names)
  rng.shuffle(edit shuffled.arrows)
  for question in questions_on_x(model, edit rng) {
    reversed = Question {
      ..question,
      required: question.required.reversed(),
      ruled_out: question.ruled_out.reversed(),
    }

    expect listed(shuffled.diagram(), reversed) == listed(model.diagram(), question)
  }
}
