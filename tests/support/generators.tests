// Makes up diagrams and questions, to put to both the package and the model.

import random
import ./model { Model, Question, subsets }

// ---- Diagrams

// Returns every diagram of five variables, apart from how they're named.
pub fn small_models() -> List<Model> {
  names: List<Text> = ["a", "b", "c", "d", "e"]
  subsets(forward_pairs(names)).map(arrows => Model { names, arrows })
}

const plain_names: List<Text> = List.filled_by(9, n => "v{n}")

// Returns a diagram of up to nine variables, whose names and arrows are in no particular order.
pub fn random_model(edit rng: random.Rng, choices: [Text] = plain_names) -> Model {
  var names = copy choices[..2 + rng.below(8)]
  rng.shuffle(edit names)
  density = 15 + rng.below(40)
  var arrows = forward_pairs(names).filter(_ => rng.below(100) < density)
  rng.shuffle(edit arrows)
  rng.shuffle(edit names)
  Model { names, arrows, unmeasured: names.filter(_ => rng.below(4) == 0) }
}

// Returns a diagram of ten variables whose arrows mostly go from one layer to the next. The effect
// of x on y tends to have several minimal sets there, as it seldom does in `random_model`.
pub fn layered_model(edit rng: random.Rng) -> Model {
  var others = copy plain_names[..8]
  rng.shuffle(edit others)
  var arrows: List<(Text, Text)> = [("x", "y")]
  for at, name in others {
    if at / 2 == 0 { arrows.push((name, "x")) }
    if at / 2 == 3 { arrows.push((name, "y")) }
    for before, other in others[..at] {
      gap = at / 2 - before / 2
      if rng.below(100) < (if gap == 1 { 55 } else { 6 }) {
        // Arrows lead away from the third layer, so they can't form a loop.
        arrows.push(if at / 2 <= 2 { (name, other) } else { (other, name) })
      }
    }
  }

  rng.shuffle(edit arrows)
  Model { names: others + ["x", "y"], arrows, unmeasured: others.filter(_ => rng.below(12) == 0) }
}

fn forward_pairs(names: [Text]) -> List<(Text, Text)> {
  var pairs = List<(Text, Text)>()
  for at, cause in names {
    for effect in names[at + 1..] { pairs.push((cause, effect)) }
  }

  pairs
}

// ---- Questions

// Calls `check` with each ordered pair of a model's variables, and all the others.
pub fn each_pair<E>(model: Model, check: fn(Text, Text, [Text]) fails E) fails E {
  for first in model.names {
    for second in model.names {
      if first != second {
        check(first, second, model.names.filter(name => name != first and name != second))
      }
    }
  }
}

// Returns a question for each ordered pair of variables, with no conditions.
pub fn plain_questions(model: Model) -> List<Question> {
  var questions = List<Question>()
  each_pair(model, (cause, effect, _) => questions.push(Question { cause, effect }))
  questions
}

// Returns the variables that a question may require.
fn requirable(model: Model, cause: Str, others: [Text]) -> List<Text> {
  others.filter(name => not model.unmeasured.has(name) and not model.affects(cause, name))
}

// Returns every question that isn't refused, and in which the effect doesn't come before the cause.
pub fn all_questions(model: Model) -> List<Question> {
  var questions = List<Question>()
  for (cause, effect) in forward_pairs(model.names) {
    others = model.names.filter(name => name != cause and name != effect)
    for required in subsets(requirable(model, cause, others)) {
      for ruled_out in subsets(others.filter(name => not required.has(name))) {
        questions.push(Question { cause, effect, required, ruled_out })
      }
    }
  }

  questions
}

// Returns a question for each ordered pair of variables, with a few conditions.
pub fn random_questions(model: Model, edit rng: random.Rng) -> List<Question> {
  var questions = List<Question>()
  each_pair(model, (cause, effect, others) => {
    required = requirable(model, cause, others).filter(_ => rng.below(5) == 0)
    ruled_out = others.filter(name => not required.has(name) and rng.below(7) == 0)
    questions.push(Question { cause, effect, required, ruled_out })
  })

  questions
}

// Returns some questions about the effect of x on y.
pub fn questions_on_x(model: Model, edit rng: random.Rng) -> List<Question> {
  questions = random_questions(model, edit rng)
  questions.filter(question => question.cause == "x" and question.effect == "y")
    + [Question { cause: "x", effect: "y" }]
}
