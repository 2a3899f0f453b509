// Tests `cheapest_adjustment`.

import causal { Cheapest, Diagram, Problem }
import random
import ./support/diagrams { forty_pairs, warmup_study }
import ./support/generators {
  all_questions, layered_model, questions_on_x, random_model, random_questions, small_models,
}
import ./support/model { Model, Question, subsets, without_spares }

fn cheapest(required: [Str] = [], ruled_out: [Str] = [], costs: [(Text, Int)] = []) -> Cheapest {
  warmup_study().cheapest_adjustment("Warmup", "Injury", required, ruled_out, costs)
}

test "with no costs, it's the smallest set that's nearest the effect" {
  expect cheapest() == :found(["Fatigue", "Weakness"], 2)
  expect cheapest(ruled_out: ["Fatigue", "Fitness"]) == :found(["Balance", "Coach"], 2)
}

test "costs can make another set cheapest, and may name a variable that can't be a member" {
  expect cheapest(costs: [
    ("Fatigue", 5),
    ("Fitness", 3),
    ("Balance", 4),
    ("Coach", 2),
    ("Warmup", 9),
  ]) == :found(["Fitness", "Genes"], 4)
}

test "the total counts the required members" {
  expect cheapest(required: ["Past"]) == :found(["Fitness", "Motivation", "Past"], 3)

  diagram = Diagram.parse("x <- a -> m <- b -> y; x -> y; lone")
  expect diagram.cheapest_adjustment("x", "y") == :found([], 0)
  expect diagram.cheapest_adjustment("x", "y", required: ["m"]) == :found(["b", "m"], 2)
  expect diagram.cheapest_adjustment("x", "y", ["lone", "lone"], costs: [("lone", 7)])
    == :found(["lone"], 7)
}

test "if no set works, a path shows why" {
  expect cheapest(required: ["Past"], ruled_out: ["Contact", "Motivation"]) is :impossible(obstacle)
    and obstacle.given.has("Past")
    and "{obstacle.path}" == "Warmup <- Motivation -> Past <- Contact -> Control -> Injury"
}

test "the cheapest set can be smaller than the suggestion, and a total can pass the largest cost" {
  diagram = Diagram.parse("x <- a -> b -> y; a -> c -> y; x -> y")
  expect diagram.find_adjustment("x", "y") == :minimal(["b", "c"])
  expect diagram.cheapest_adjustment("x", "y") == :found(["a"], 1)
  expect diagram.cheapest_adjustment("x", "y", costs: [("a", 2)]) == :found(["b", "c"], 2)

  most = 1_000_000_000
  costs: List<(Text, Int)> = [("a", most), ("b", most), ("c", most)]
  expect diagram.cheapest_adjustment("x", "y", ruled_out: ["a"], costs: costs)
    == :found(["b", "c"], 2_000_000_000)
}

test "the cheapest of a trillion sets is found at once" {
  expect forty_pairs().cheapest_adjustment("x", "y")
    == :found(List.filled_by(40, n => "b{n + 1}").sorted(), 40)
}

test "variables that are on file cost nothing, however many there are" {
  diagram = Diagram.parse("x <- a -> b -> y; a -> c -> y; a -> d -> y; x -> y")
  expect diagram.cheapest_adjustment("x", "y", costs: [("a", 2), ("b", 0), ("c", 0), ("d", 0)])
    == :found(["b", "c", "d"], 0)
  expect diagram.cheapest_adjustment("x", "y", costs: [("a", 2), ("b", 1), ("c", 1), ("d", 1)])
    == :found(["a"], 2)
  expect diagram.cheapest_adjustment("x", "y", costs: [("a", 0)]) == :found(["a"], 0)
}

test "with costs of 0, a tie still goes to the alternative that's nearest the effect" {
  expect cheapest(costs: [("Balance", 0), ("Coach", 0)]) == :found(["Balance", "Coach"], 0)
  expect cheapest(costs: [("Fitness", 0)]) == :found(["Fitness", "Genes"], 1)
}

test "a required member can cost nothing" {
  diagram = Diagram.parse("x <- a -> m <- b -> y; x -> y")
  expect diagram.cheapest_adjustment("x", "y", ["m"], costs: [("m", 0)]) == :found(["b", "m"], 1)
  expect diagram.cheapest_adjustment("x", "y", ["m"], costs: [("m", 0), ("a", 0)])
    == :found(["a", "m"], 0)
}

test "a variable that isn't needed is left out, even if it costs nothing" {
  diagram = Diagram.parse("x -> y <- age")
  expect diagram.cheapest_adjustment("x", "y", costs: [("age", 0)]) == :found([], 0)
  expect diagram.cheapest_adjustment("x", "y", ["age"], costs: [("age", 0)]) == :found(["age"], 0)

  // Here b is on a back door, but a blocks that one as well as the other.
  forked = Diagram.parse("x <- a -> b -> y; a -> y; x -> y")
  expect forked.cheapest_adjustment("x", "y", costs: [("b", 0)]) == :found(["a"], 1)
}

fn ask(required: [Str] = [], ruled_out: [Str] = [], costs: [(Text, Int)] = []) -> Cheapest {
  diagram = Diagram.parse("x <- u -> a -> y; x -> m -> y; unmeasured: u")
  diagram.cheapest_adjustment("x", "y", required, ruled_out, costs)
}

test "the conditions are refused for the same reasons as a suggestion's" {
  expect ask(required: ["m"]) fails :required_affected("m")
  expect ask(required: ["u"]) fails :required_unmeasured("u")
  expect ask(required: ["a"], ruled_out: ["a"]) fails :two_roles("a")
  expect ask(ruled_out: ["y"]) fails :two_roles("y")
  expect ask(ruled_out: ["q"]) fails :unknown_variable("q")
}

test "costing nothing doesn't make a variable usable" {
  expect ask(costs: [("u", 0), ("m", 0), ("a", 5)]) == :found(["a"], 5)
  expect ask(ruled_out: ["a"], costs: [("a", 0)]) is :impossible(obstacle)
    and obstacle.given.is_empty()
    and "{obstacle.path}" == "x <- u -> a -> y"
}

test "a bad cost is refused, with the variable's name" {
  expect ask(costs: [("q", 1)]) fails :unknown_variable("q")
  expect ask(costs: [("a", 2), ("m", 1), ("a", 3)]) fails :two_costs("a")
  expect ask(costs: [("a", 1), ("a", 2)]) fails :two_costs("a")
  expect ask(costs: [("a", 0), ("a", 1)]) fails :two_costs("a")
  expect ask(costs: [("a", 1), ("a", 0)]) fails :two_costs("a")
  expect ask(ruled_out: ["m", "u"], costs: [("a", 2), ("a", 2)]) == :found(["a"], 2)
  expect ask(costs: [("a", 0), ("a", 0)]) == :found(["a"], 0)

  bad = each(Int.min_value(), -1, 1_000_000_001, Int.max_value())
  expect ask(costs: [("a", bad)]) fails :cost_out_of_range("a")
  expect ask(ruled_out: ["a"], costs: [("m", bad)]) fails :cost_out_of_range("m")
}

test "of two mistakes, a name comes before a condition, and the costs come last, in order" {
  expect ask(required: ["m"], ruled_out: ["q"]) fails :unknown_variable("q")
  expect ask(required: ["u"], costs: [("a", -1)]) fails :required_unmeasured("u")
  expect ask(costs: [("a", -1), ("q", 1)]) fails :cost_out_of_range("a")
  expect ask(costs: [("q", 1), ("a", -1)]) fails :unknown_variable("q")
  expect ask(costs: [("a", 1), ("a", 2), ("m", -1)]) fails :two_costs("a")
}

test "a refusal says what's wrong with a cost" {
  expect "{Problem.cost_out_of_range("a")}" == `the cost of "a" has to be from 0 to 1,000,000,000`
  expect "{Problem.two_costs("a")}" == `"a" can't have two different costs`
}

fn total_cost(costs: [(Text, Int)], members: [Text]) -> Int {
  members.sum(member => costs.first_where(((name, _)) => name == member)?.1 else 1)
}

fn compare(model: Model, questions: [Question], costs: [(Text, Int)]) {
  diagram = model.diagram()
  for question in questions {
    Question { cause, effect, required, ruled_out } = question
    sets = model.working_sets(question)
    match diagram.cheapest_adjustment(cause, effect, required, ruled_out, costs) {
      :found(members, total) => {
        alternatives = without_spares(sets)
        expect alternatives.has(members) and total == total_cost(costs, members)
        expect sets.all(other => total_cost(costs, other) >= total)
        for other in alternatives.filter(set => total_cost(costs, set) == total) {
          for name in other.filter(name => not members.has(name)) {
            expect model.open_paths(effect, name, members + [cause]).is_empty()
          }
        }
      }
      :impossible(obstacle) => expect sets.is_empty() and model.is_obstacle(question, obstacle)
    }
  }
}

test "under any conditions, a diagram of five variables gets the model's smallest set" {
  set_time_limit(120s)
  for model in small_models() { compare(model, all_questions(model), []) }
}

test "whichever variables are on file, a diagram of five gets the model's cheapest set" {
  set_time_limit(120s)
  for model in small_models() {
    for question in all_questions(model).filter(question => question.ruled_out.is_empty()) {
      others = model.names.filter(name => name != question.cause and name != question.effect)
      for on_file in subsets(others) { compare(model, [question], on_file.map(name => (name, 0))) }
    }
  }
}

// Small costs often tie.
fn random_costs(model: Model, edit rng: random.Rng) -> List<(Text, Int)> {
  most = [2, 4, 1_000_000_000][rng.below(3)]
  model.names.filter(_ => rng.below(4) > 0).map(name => (name, 1 + rng.below(most)))
}

// Some of the variables are on file, or most of them, or all.
fn costs_with_zeros(model: Model, edit rng: random.Rng) -> List<(Text, Int)> {
  share = 1 + rng.below(4)
  on_file = model.names.filter(_ => rng.below(4) < share)
  to_collect = random_costs(model, edit rng).filter(((name, _)) => not on_file.has(name))
  to_collect + on_file.map(name => (name, 0))
}

fn compare_larger(seed: u32, price_list: fn(Model, edit random.Rng) -> List<(Text, Int)>) {
  var rng = random.new(seed)
  model = random_model(edit rng)
  compare(model, random_questions(model, edit rng), price_list(model, edit rng))
  layered = layered_model(edit rng)
  compare(layered, questions_on_x(layered, edit rng), price_list(layered, edit rng))
}

test "larger diagrams get the model's cheapest set" (seed: u32) {
  set_time_limit(120s)
  compare_larger(seed, random_costs)
}

test "larger diagrams with variables on file get the model's cheapest set" (seed: u32) {
  set_time_limit(120s)
  compare_larger(seed, costs_with_zeros)
}
