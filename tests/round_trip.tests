// Gives the package random diagrams, as pairs and as text that's written in all the ways that
// README.md allows, and expects the same ones back. Cases of particular texts go in reading.tests.

import causal { Diagram }
import random
import ./support/generators { random_model }
import ./support/model { Model }

// Some of these differ only slightly, or look like a part of the notation.
const bare_names: List<Text> = ["age", "Age", "x.1", "_", "7", "Größe", "आयु", "Unmeasured"]

const odd_names: List<Text> = [
  "a ge", "a -> b", "<-", "x; y", "#1", "a, b", "unmeasured", "unmeasured: age", "\\", "a\tb",
]

const blanks: List<Text> = ["", "", " ", "\t", "  "]

const endings: List<Text> = [
  ";",
  ";;",
  "\n",
  "\r",
  "\r\n",
  "\n\n",
  " #\n",
  ";# age -> _; unmeasured: age\n",
  "\t# \"open\r\n",
]

type Writer { rng: random.Rng, text: Text = "" }

fn Writer.pick(edit self, choices: [Text]) -> Text { choices[@rng.below(choices.size)] }

fn Writer.add(edit self, token: Str) { @text.add("{@pick(blanks)}{token}{@pick(blanks)}") }

fn Writer.add_name(edit self, name: Text) {
  @add(if bare_names.has(name) and @rng.below(4) > 0 { name } else { "\"{name}\"" })
}

// Wanders from `start` along some of the model's arrows, whichever way they point, and returns
// them.
fn Writer.add_chain(edit self, model: Model, start: Text) -> List<(Text, Text)> {
  var written = List<(Text, Text)>(), name = start
  @add_name(name)
  for _ in 0..@rng.below(5) {
    near = model.arrows.filter(((cause, effect)) => cause == name or effect == name)
    (cause, effect) = @rng.choice(near) else break
    @add(if cause == name { "->" } else { "<-" })
    name = if cause == name { effect } else { cause }
    @add_name(name)
    written.push((cause, effect))
  }

  written
}

fn Writer.add_unmeasured(edit self, names: [Text]) {
  @add("unmeasured")
  for at, name in names {
    @add(if at == 0 { ":" } else { "," })
    @add_name(name)
  }
}

// Adds statements at random, until all of the model has been written.
fn Writer.add_model(edit self, model: Model) {
  var arrows = Set.of(model.arrows), names = Set.of(model.names), hidden = model.unmeasured
  var follows_list = false
  while arrows.size + names.size + hidden.size > 0 {
    @add(@pick(endings))
    if hidden.size > 0 and @rng.below(4) == 0 {
      @add_unmeasured(hidden.split_off(@rng.below(hidden.size)))
      follows_list = true
      continue
    }

    (start, size_before) = (@pick(model.names), @text.size)
    written = @add_chain(model, start)

    // A variable can't be by itself straight after a list, so it goes at the top instead.
    if written.is_empty() and follows_list {
      @text = "{@text[size_before..]}\n{@text[..size_before]}"
    } else {
      follows_list = false
    }

    _ = names.swap_remove(start)
    for (cause, effect) in written {
      _ = arrows.swap_remove((cause, effect))
      names.retain(name => name != cause and name != effect)
    }
  }

  if @rng.below(2) == 0 { @add(@pick(endings)) }
}

fn expect_same(diagram: Diagram, model: Model) {
  expect diagram.variables() == model.names.sorted()
  expect diagram.arrows() == model.arrows.sorted()
  expect diagram.unmeasured() == model.unmeasured.sorted()
}

test "a text keeps every variable, arrow, direction and unmeasured name" (seed: u32) {
  var rng = random.new(seed), names = bare_names + odd_names
  for _ in 0..10 {
    rng.shuffle(edit names)
    model = random_model(edit rng, names)
    var writer = Writer { rng: random.new(rng.below(1 << 32)) }
    writer.add_model(model)
    expect_same(Diagram.parse(writer.text), model)
    expect_same(model.diagram(), model)
  }
}

test "a diagram that's built from pairs keeps names that a text can't have" (seed: u32) {
  var rng = random.new(seed)
  names: List<Text> = ["age", "age ", " age", " ", "\t", "\u{200b}", "\u{feff}age", "", "\"\n"]
  model = random_model(edit rng, names)
  expect_same(model.diagram(), model)
}

test "a name in quotes is kept exactly" (middle: Text) {
  // NOTES.md says that a quoted name can't hold these.
  name = "({middle.replace("\"", "").replace("\r", "").replace("\n", "")})"
  model = Model { names: ["x", name], arrows: [(name, "x")], unmeasured: [name] }
  expect_same(Diagram.parse("x <- \"{name}\"\nunmeasured: \"{name}\""), model)
}
