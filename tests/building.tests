// Tests `Diagram.new`, and the calls that return what a diagram holds.

import causal { Diagram, Problem }

test "a diagram has the variables that its arrows name, and any others that are listed" {
  diagram = Diagram.new([("b", "c"), ("a", "b")], unmeasured: ["b"], variables: ["z", "a"])
  expect diagram.variables() == ["a", "b", "c", "z"]
  expect diagram.unmeasured() == ["b"]
  expect diagram.arrows() == [("a", "b"), ("b", "c")]
}

expect Diagram.new([]).variables().is_empty()

test "an arrow that's drawn twice counts once" {
  expect Diagram.new([("a", "b"), ("a", "b")]).arrows() == [("a", "b")]
}

test "a loop is refused, and shown in the direction of its arrows" {
  expect Diagram.new([("a", "a")]) fails :cycle(["a"])
  expect Diagram.new([("x", "a"), ("a", "b"), ("b", "c"), ("c", "a")]) fails :cycle(["b", "c", "a"])
  expect "{Problem.cycle(["b", "c", "a"])}" == "the arrows form a loop: b -> c -> a -> b"
}

test "a misspelled unmeasured variable is refused" {
  expect Diagram.new([("genes", "b")], unmeasured: ["gense"]) fails :unknown_variable("gense")
}

type Letter = a | b | c | d | e

test "a diagram keeps exactly its arrows, unless they have a loop" (pairs: List<(Letter, Letter)>) {
  arrows = pairs.map(((cause, effect)) => (Text(cause.name), Text(effect.name)))
  diagram = Diagram.new(arrows) catch problem {
    :cycle(names) = problem else panic("only a loop can be wrong here")
    expect not names.is_empty()
    for at, name in names { expect arrows.has((name, names[(at + 1) % names.size])) }
    return
  }

  expect diagram.arrows() == Set.of(arrows).keys().sorted()
}
