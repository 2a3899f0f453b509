// A printed path or loop has to show the variables and arrows that it really has.

import causal { Diagram, Direction, OpenPath, Problem }

test "an arrow in a name isn't printed as one of the diagram's" {
  diagram = Diagram.parse(`x <- "a -> b" -> y; x <- a -> b -> y`)
  expect diagram.open_paths("x", "y", given: ["a"]).map(path => "{path}") == [`x <- "a -> b" -> y`]
  expect Diagram.parse(`"a -> b" -> "a -> b"`) fails problem
    and "{problem}" == `the arrows form a loop: "a -> b" -> "a -> b"`
}

test "only a name that needs quotes is printed in them" {
  variables: List<Text> = ["Größe_2.b", "Heart disease", `5" nail`, ""]
  path = OpenPath { variables, directions: [:forward, :backward, :forward] }
  expect "{path}" == `Größe_2.b -> "Heart disease" <- "5"" nail" -> ""`
}

table Piece  | text: Str {
  letter     | "é"
  keyword    | "unmeasured"
  forward    | " -> "
  backward   | "<-"
  quote      | "\""
  backslash  | "\\"
  semicolon  | ";"
  comment    | "#"
  space      | " "
  no_break   | "\u{a0}"
  no_width   | "\u{200b}"
  order_mark | "\u{feff}"
  newline    | "\n"
}

fn name_of(pieces: [Piece]) -> Text { pieces.map(piece => piece.text).join("") }

// NOTES.md and README.md say which names a diagram's text can hold.
fn can_be_written(name: Str) -> Bool {
  chars = name.char_list()
  edges = chars.first_items(1) + chars.last_items(1)
  not name.is_empty()
    and not chars.any(c => c is '"' | '\r' | '\n')
    and not edges.any(c => c.is_space() or c is '\u{200b}' | '\u{feff}')
}

test "a printed path reads back as itself" (a: List<Piece>, b: Text, direction: Direction) {
  names: List<Text> = [name_of(a), "middle", b]
  if Set.of(names).size < 3 { return }  // A path repeats no variable.
  path = OpenPath { variables: names, directions: [:forward, direction] }
  last = if direction == :forward { (names[1], b) } else { (b, names[1]) }
  if names.all(name => can_be_written(name)) {
    expect Diagram.parse("{path}").arrows() == [(names[0], names[1]), last].sorted()
  } else {
    // It mustn't pass for some other path.
    expect Diagram.parse("{path}") fails :syntax(_)
  }
}

test "a printed loop reads back as itself" (pieces: List<Piece>) {
  name = name_of(pieces)
  text = "{Problem.cycle([name, "x"])}".trim_prefix("the arrows form a loop: ")
  if can_be_written(name) {
    expect Diagram.parse(text) fails :cycle(names) and names.sorted() == [name, "x"].sorted()
  } else {
    expect Diagram.parse(text) fails :syntax(_)
  }
}
