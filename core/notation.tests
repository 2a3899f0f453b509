fn refusal(text: Str) -> Text {
  _ = parse(text) catch error { return "{error.line}:{error.column} {error.message}" }
  "accepted"
}

test "a chain of arrows can point both ways" {
  expect parse("a -> b <- c->d").arrows == [("a", "b"), ("c", "b"), ("c", "d")]
}

test "statements end at a line break, a semicolon or a comment" {
  drawing =
    parse("\u{feff}# x -> y\r\n  a -> b ; c -> d # e; f\r\n\r\n\tlone \nunmeasured : a , c;")
  expect drawing.arrows == [("a", "b"), ("c", "d")]
  expect drawing.variables == ["a", "c", "lone"]
  expect drawing.unmeasured == ["a", "c"]
}

test "a comment can touch a quote or a symbol" {
  text = each("a -> b #", "a -> b;#\n", `a -> "b"# note`, "a -> b ##1 -> c", `a -> "b"#-> c`)
  expect parse(text).arrows == [("a", "b")]
}

expect parse("") == Drawing {}
expect parse("  \n ") == Drawing {}

test "a name is a word in any script, or anything in quotes" {
  expect parse("Größe_2.b -> आयु").arrows == [("Größe_2.b", "आयु")]
  expect parse(`"x-ray; #1" -> "a -> b"`).arrows == [("x-ray; #1", "a -> b")]
  expect parse(`"unmeasured" -> b`).arrows == [("unmeasured", "b")]
}

test "a mistyped arrow is never read as something else" {
  arrow =
    each("=>", "-->", "- >", "-", ">", "<", "--", "→", "<->", "->>", ",", " ", "\u{a0}", "\u{200b}")
  expect parse("a{arrow}b") fails ParseError { .. }
}

// Calls `check` with every character, apart from those in `except`.
fn each_char<E>(except: Str, check: fn(Char) fails E) fails E {
  for code in 0..=0x10ffff {
    if Char.of(u32(code)) is some(c) and not except.chars.has(c) { check(c) }
  }
}

fn expect_read_or_refused(text: Str, meant: Drawing) {
  drawing = parse(text) catch _ { return }
  expect drawing == meant
}

test "a name that's missing its quotes is read whole or refused" {
  set_time_limit(120s)

  // These are written between names, so they can't be told from a part of one.
  each_char(except: " \t\r\n;,", c => {
    for name in ["a{c}b", "a{c}"] {
      chain = Drawing { arrows: [(name, "x"), (name, "y")], variables: ["x"] }
      expect_read_or_refused("x <- {name} -> y", chain)
      expect_read_or_refused("{name} <- x", Drawing { arrows: [("x", name)], variables: [name] })
      expect_read_or_refused("{name}; x", Drawing { variables: [name, "x"] })
      expect_read_or_refused("unmeasured: {name}, u", Drawing { unmeasured: [name, "u"] })
    }
  })
}

test "a name that's missing its quotes is read whole or refused, at either end of a line" {
  set_time_limit(120s)
  each_char(except: " \t\r\n;", c => {
    (first, last) = ("{c}a", "a{c}")
    expect_read_or_refused("x\n{first}", Drawing { variables: ["x", first] })
    expect_read_or_refused("x <- {last}", Drawing { arrows: [(last, "x")], variables: ["x"] })
    expect_read_or_refused("unmeasured: {last}\n", Drawing { unmeasured: [last] })
  })
}

fn can_be_in_a_name(c: Char) -> Bool {
  drawing = parse("a{c}b") catch _ { return false }
  drawing.variables == ["a{c}b"]
}

test "a # is refused just if a character beside it could be in an unquoted name" {
  set_time_limit(120s)
  each_char(except: other_line_breaks, c => {
    if can_be_in_a_name(c) {
      expect refusal("{c}# note").starts_with("1:2 ")
      expect refusal("x #{c}").starts_with("1:3 ")
    } else {
      expect parse("x #{c}") == Drawing { variables: ["x"] }
    }
  })
}

test "a # that touches a name is refused where it stands, in any part of a statement" {
  name = each("#a", "a#", "a#b", "a #1", "a# b", "a##", "é#", "#.", "unmeasured#")
  before = each("", "x; ", "x <- ", `"#"->`, "unmeasured:", "unmeasured: u, ", "unmeasured: u; ")
  after = each("", " ", "\n", "; x", " -> y", ", v", ": v", " # note")
  column = before.size + name.cut('#').0.char_count() + 1
  expect refusal("# Visit#1\n{before}{name}{after}")
    == "2:{column} expected spaces around a comment's #, or quotes around a name that has a #"
}

// Unicode requires a new line after each of these too.
const other_line_breaks = "\u{b}\u{c}\u{85}\u{2028}\u{2029}"

test "a comment hides the rest of its line, and never a line after it" {
  set_time_limit(120s)
  each_char(except: "", c => {
    text = "# note{c}a -> b"
    if c is '\n' | '\r' {
      expect parse(text).arrows == [("a", "b")]
    } else if other_line_breaks.chars.has(c) {
      expect parse(text) fails ParseError { .. }
    } else {
      expect parse(text) == Drawing {}
    }
  })
}

test "a refusal says where and why" {
  expect refusal("a -> b\nb ->\nc") == "2:5 expected a variable's name"
  expect refusal("a -> \"b\nc\"") == "1:8 expected a closing quote"
  expect refusal(`a -> ""`) == "1:7 expected a variable's name"
  expect refusal("unmeasured: a b") == "1:15 expected a comma"
  expect refusal("unmeasured: a,") == "1:15 expected a variable's name"
  expect refusal("a <-> b")
    == "1:3 in place of a <-> b, write a <- u -> b, and list u as unmeasured"
  expect refusal("Visit#1 -> y")
    == "1:6 expected spaces around a comment's #, or quotes around a name that has a #"
  expect refusal("# note\u{2028}a") == "1:7 expected an ordinary line break"
  expect refusal("heart disease")
    == "1:7 expected -> or <-, or quotes around a name that has spaces or symbols"
}

expect refusal("a -> b\rc -> d\re ->\r") == "3:5 expected a variable's name"

table Line | text: Str {
  lf       | "é -> b\n"
  cr       | "é -> b\r"
  cr_lf    | "é -> b\r\n"
  comment  | "# note\r"
  empty    | "\r"
}

test "a refusal counts lines and characters, however the lines end" (lines: List<Line>) {
  text = each("", "\u{feff}") + lines.map(line => line.text).join("") + "é -> ?"
  expect refusal(text) == "{lines.size + 1}:6 expected a variable's name"
}

table Statement | text: Str               | is_lone: Bool | is_list: Bool {
  lone          | "v"                     | true          | false
  quoted        | `"v w"`                 | true          | false
  chain         | "v <- u"                | false         | false
  short_list    | "unmeasured: u"         | false         | true
  long_list     | `unmeasured : u, "v w"` | false         | true
}

table Gap     | text: Str {
  semicolon   | ";"
  line        | "\n"
  spaced      | " ;\t; "
  blank_lines | "\r\r\n  \n"
  comments    | " # u -> v\n# unmeasured: v\n"
}

test "a variable by itself is refused just if it could be more of a list" (
  parts: List<(Statement, Gap)>,
  has_last_gap: Bool,
) {
  var text = "", first_slip: scan.Position? = none
  for at, (statement, gap) in parts {
    if statement.is_lone and at > 0 and parts[at - 1].0.is_list and first_slip is none {
      lines = text.replace("\r\n", "\n").replace("\r", "\n")
      first_slip = scan.position(lines, lines.size)
    }

    text.add(statement.text)
    if has_last_gap or at < parts.size - 1 { text.add(gap.text) }
  }

  advice = "write unmeasured: before this variable, or if it's measured, move it to the top"
  expect refusal(text) == (first_slip.map(at => "{at.line}:{at.column} {advice}") else "accepted")
}

// Each place where a name can stand, which is marked with a %.
const places: List<Text> = [
  "%",
  "%\nu",
  "% # note",
  "%; u",
  "% -> y",
  "%<-y",
  "x; %",
  "x -> %",
  "x <- % -> y",
  "unmeasured:%",
  "unmeasured: u, %",
  "unmeasured: %, u",
  "unmeasured: u; % -> y",
]

// Returns what a place's text says if its name is an ordinary one.
fn drawing_with(place: Str, name: Str) -> Drawing {
  drawing = parse(place.replace("%", "NAME"))
  Drawing {
    arrows: drawing.arrows.map(((a, b)) => (a.replace("NAME", name), b.replace("NAME", name))),
    variables: drawing.variables.map(each => each.replace("NAME", name)),
    unmeasured: drawing.unmeasured.map(each => each.replace("NAME", name)),
  }
}

test "unmeasured is never a name without quotes, and always is with them" {
  place = each(places)
  column = place.cut('%').0.size + 1
  expect refusal(place.replace("%", "unmeasured"))
    == "1:{column} write a list like unmeasured: a, b, or if this is a variable, put it in quotes"
  expect parse(place.replace("%", `"unmeasured"`)) == drawing_with(place, "unmeasured")
}

test "only the exact word, without quotes, begins a list" {
  name = each("Unmeasured", "UNMEASURED", "unmeasured_2", "unmeasured.", "unmeasuredé", "unmeasure")
  colon = each(":", " \t: ")
  for place in places {
    expect parse(place.replace("%", name)) == drawing_with(place, name)
  }

  expect parse("{name}{colon}u") fails ParseError { .. }
  expect parse("unmeasured{colon}u") == Drawing { unmeasured: ["u"] }
  expect refusal("\"unmeasured\"{colon}u")
    == "1:1 to begin a list, write unmeasured: without quotes"
}

// Unicode's white space, the zero-width space and the byte order mark.
fn is_any_space(c: Char) -> Bool {
  c is '\t'..='\r' | ' ' | '\u{85}' | '\u{a0}' | '\u{1680}' | '\u{2000}'..='\u{200b}'
    or c is '\u{2028}' | '\u{2029}' | '\u{202f}' | '\u{205f}' | '\u{3000}' | '\u{feff}'
}

const padding_advice = "remove the space, which may be invisible, from this end of the name"

test "a quoted name can have any character inside it, and any but a space at its edge" {
  set_time_limit(120s)
  each_char(except: "\"\r\n", c => {
    expect parse("\"é{c}b\"").variables == ["é{c}b"]
    for (name, column) in [("{c}é", 2), ("é{c}", 3)] {
      if is_any_space(c) {
        expect refusal("\"{name}\"") == "1:{column} {padding_advice}"
      } else {
        expect parse("\"{name}\"").variables == [name]
      }
    }
  })
}

test "a space at the edge of a quoted name is refused, wherever the name stands" {
  place = each(places)
  (name, at) = each((" ", 0), (" a ", 0), ("\u{feff}\ta", 0), ("a b \u{200b}", 3))
  expect refusal(place.replace("%", "\"{name}\""))
    == "1:{place.cut('%').0.size + 2 + at} {padding_advice}"
}

table Piece | text: Str {
  name      | "é"
  keyword   | "unmeasured:"
  forward   | "->"
  backward  | "<-"
  quote     | "\""
  comma     | ","
  comment   | "#"
  space     | " "
  newline   | "\n"
}

test "any text is either read or refused" (pieces: List<Piece>, rest: Text) {
  text = pieces.map(piece => piece.text).join("") + rest
  _ = parse(text) catch error {
    expect error.offset <= text.size
    return
  }
}
