fn refusal(text: Str) -> Text {
  _ = parse(text) catch error { return "{error.line}:{error.column} {error.message}" }
  "accepted"
}

test "a chain of arrows can point both ways" {
  expect parse("a -> b <- c->d").arrows == [("a", "b"), ("c", "b"), ("c", "d")]
}

test "statements end at a line break, a semicolon or a comment" {
  drawing =
    parse("\u{feff}# x -> y\r\n  a -> b ; c -> d # e; f\r\n\r\n\tlone \nunmeasured : a , c;")
  expect drawing.arrows == [("a", "b"), ("c", "d")]
  expect drawing.variables == ["a", "c", "lone"]
  expect drawing.unmeasured == ["a", "c"]
}

expect parse("") == Drawing {}
expect parse("  \n ") == Drawing {}

test "a name is a word in any script, or anything in quotes" {
  expect parse("Größe_2.b -> आयु").arrows == [("Größe_2.b", "आयु")]
  expect parse(`"x-ray; #1" -> "a -> b"`).arrows == [("x-ray; #1", "a -> b")]
  expect parse("unmeasured -> b").arrows == [("unmeasured", "b")]
}

test "a mistyped arrow is never read as something else" {
  arrow =
    each("=>", "-->", "- >", "-", ">", "<", "--", "→", "<->", "->>", ",", " ", "\u{a0}", "\u{200b}")
  expect parse("a{arrow}b") fails ParseError { .. }
}

test "a refusal says where and why" {
  expect refusal("a -> b\nb ->\nc") == "2:5 expected a variable's name"
  expect refusal("a -> \"b\nc\"") == "1:8 expected a closing quote"
  expect refusal(`a -> ""`) == "1:7 expected a variable's name"
  expect refusal("unmeasured: a b") == "1:15 expected a comma"
  expect refusal("unmeasured: a,") == "1:15 expected a variable's name"
  expect refusal("a <-> b")
    == "1:3 in place of a <-> b, write a <- u -> b, and list u as unmeasured"
  expect refusal("heart disease")
    == "1:7 expected -> or <-, or quotes around a name that has spaces or symbols"
}

table Piece | text: Str {
  name      | "é"
  keyword   | "unmeasured:"
  forward   | "->"
  backward  | "<-"
  quote     | "\""
  comma     | ","
  comment   | "#"
  space     | " "
  newline   | "\n"
}

test "any text is either read or refused" (pieces: List<Piece>, rest: Text) {
  text = pieces.map(piece => piece.text).join("") + rest
  _ = parse(text) catch error {
    expect error.offset <= text.size
    return
  }
}
