// A printed path or loop has to show the variables and arrows that it really has.

import causal { Diagram }

test "an arrow in a name isn't printed as one of the diagram's" {
  diagram = Diagram.parse(`x <- "a -> b" -> y; x <- a -> b -> y`)
  expect diagram.open_paths("x", "y", given: ["a"]).map(path => "{path}") == [`x <- "a -> b" -> y`]
  expect Diagram.parse(`"a -> b" -> "a -> b"`) fails problem
    and "{problem}" == `the arrows form a loop: "a -> b" -> "a -> b"`
}
