// Every case of how a text is read or refused belongs here, under the rule that it's about.

import causal { Diagram, Problem, SyntaxError }
import scan { ParseError }
import ../core/notation { Drawing, parse }
import ./support/answers { describe }

const hash_advice = "expected spaces around a comment's #, or quotes around a name that has a #"

const keyword_advice =
  "write a list like unmeasured: a, b, or if this is a variable, put it in quotes"

const padding_advice = "remove the space, which may be invisible, from this end of the name"

// Returns the line, the column and the words of a refusal.
fn refusal(text: Str) -> Text {
  _ = parse(text) catch error { return "{error.line}:{error.column} {error.message}" }
  "accepted"
}

// Returns the suggestion for the effect of x on y, or the line and column of a refusal.
fn outcome(text: Str) -> Text {
  diagram = Diagram.parse(text) catch :syntax(error) {
    return "refused at {error.line}:{error.column}"
  }

  describe(diagram.find_adjustment("x", "y"))
}

// Calls `check` with every character, apart from those in `except`.
fn each_char<E>(except: Str, check: fn(Char) fails E) fails E {
  for code in 0..=0x10ffff {
    if Char.of(u32(code)) is some(c) and not except.chars.has(c) { check(c) }
  }
}

// Unicode requires a new line after each of these too.
const other_line_breaks = "\u{b}\u{c}\u{85}\u{2028}\u{2029}"

// Each place where a name can stand, which is marked with a %.
const places: List<Text> = [
  "%",
  "%\nu",
  "% # note",
  "%; u",
  "% -> y",
  "%<-y",
  "x; %",
  "x -> %",
  "x <- % -> y",
  "unmeasured:%",
  "unmeasured: u, %",
  "unmeasured: %, u",
  "unmeasured: u; % -> y",
]

// ---- Statements and names

test "a diagram can be read from text" {
  diagram = Diagram.parse("unmeasured: u\nx <- u -> y\nlone")
  expect diagram.variables() == ["lone", "u", "x", "y"]
  expect diagram.unmeasured() == ["u"]
  expect diagram.arrows() == [("u", "x"), ("u", "y")]
}

test "a chain of arrows can point both ways" {
  expect parse("a -> b <- c->d").arrows == [("a", "b"), ("c", "b"), ("c", "d")]
}

test "statements end at a line break, a semicolon or a comment" {
  drawing =
    parse("\u{feff}# x -> y\r\n  a -> b ; c -> d # e; f\r\n\r\n\tlone \nunmeasured : a , c;")
  expect drawing.arrows == [("a", "b"), ("c", "d")]
  expect drawing.variables == ["a", "c", "lone"]
  expect drawing.unmeasured == ["a", "c"]
}

expect parse("") == Drawing {}
expect parse("  \n ") == Drawing {}

test "a name is a word in any script, or anything in quotes" {
  expect parse("Größe_2.b -> आयु").arrows == [("Größe_2.b", "आयु")]
  expect parse(`"x-ray; #1" -> "a -> b"`).arrows == [("x-ray; #1", "a -> b")]
  expect parse(`"unmeasured" -> b`).arrows == [("unmeasured", "b")]
}

test "a mistyped arrow is never read as something else" {
  arrow =
    each("=>", "-->", "- >", "-", ">", "<", "--", "→", "<->", "->>", ",", " ", "\u{a0}", "\u{200b}")
  expect parse("a{arrow}b") fails ParseError { .. }
}

fn expect_read_or_refused(text: Str, meant: Drawing) {
  drawing = parse(text) catch _ { return }
  expect drawing == meant
}

test "a name that's missing its quotes is read whole or refused" {
  set_time_limit(120s)

  // These are written between names, so they can't be told from a part of one.
  each_char(except: " \t\r\n;,", c => {
    for name in ["a{c}b", "a{c}"] {
      chain = Drawing { arrows: [(name, "x"), (name, "y")], variables: ["x"] }
      expect_read_or_refused("x <- {name} -> y", chain)
      expect_read_or_refused("{name} <- x", Drawing { arrows: [("x", name)], variables: [name] })
      expect_read_or_refused("{name}; x", Drawing { variables: [name, "x"] })
      expect_read_or_refused("unmeasured: {name}, u", Drawing { unmeasured: [name, "u"] })
    }
  })
}

test "a name that's missing its quotes is read whole or refused, at either end of a line" {
  set_time_limit(120s)
  each_char(except: " \t\r\n;", c => {
    (first, last) = ("{c}a", "a{c}")
    expect_read_or_refused("x\n{first}", Drawing { variables: ["x", first] })
    expect_read_or_refused("x <- {last}", Drawing { arrows: [(last, "x")], variables: ["x"] })
    expect_read_or_refused("unmeasured: {last}\n", Drawing { unmeasured: [last] })
  })
}

// ---- Comments

test "a comment can touch a quote or a symbol" {
  text = each("a -> b #", "a -> b;#\n", `a -> "b"# note`, "a -> b ##1 -> c", `a -> "b"#-> c`)
  expect parse(text).arrows == [("a", "b")]
}

test "any other # starts a comment" {
  diagram = Diagram.parse("""
    ## Causes
    #-----
    #
    # of visits -> a
    a -> "b"# see Visit#1
    b -> c # unmeasured
    """)

  expect diagram.variables() == ["a", "b", "c"]
  expect diagram.arrows() == [("a", "b"), ("b", "c")]
  expect diagram.unmeasured().is_empty()
}

test "a comment hides the rest of its line, and never a line after it" {
  set_time_limit(120s)
  each_char(except: "", c => {
    text = "# note{c}a -> b"
    if c is '\n' | '\r' {
      expect parse(text).arrows == [("a", "b")]
    } else if other_line_breaks.chars.has(c) {
      expect parse(text) fails ParseError { .. }
    } else {
      expect parse(text) == Drawing {}
    }
  })
}

test "a comment doesn't hide what an editor shows as the next line" {
  expect Diagram.parse("x -> y\n# common causes\u{2028}x <- c -> y") fails :syntax(_)
}

// ---- What a refusal says

test "a text is refused for the same reasons, and for its syntax" {
  expect Diagram.parse("a -> b -> a") fails :cycle(_)
  expect Diagram.parse("genes -> b; unmeasured: gense") fails :unknown_variable("gense")

  error = SyntaxError { line: 2, column: 5, message: "expected a variable's name" }
  expect Diagram.parse("a\nb ->") fails :syntax(found) and found == error
  expect "{Problem.syntax(error)}" == "line 2, column 5: expected a variable's name"
}

test "a refusal says where and why" {
  expect refusal("a -> b\nb ->\nc") == "2:5 expected a variable's name"
  expect refusal("a -> \"b\nc\"") == "1:8 expected a closing quote"
  expect refusal(`a -> ""`) == "1:7 expected a variable's name"
  expect refusal("unmeasured: a b") == "1:15 expected a comma"
  expect refusal("unmeasured: a,") == "1:15 expected a variable's name"
  expect refusal("a <-> b")
    == "1:3 in place of a <-> b, write a <- u -> b, and list u as unmeasured"
  expect refusal("Visit#1 -> y") == "1:6 {hash_advice}"
  expect refusal("# note\u{2028}a") == "1:7 expected an ordinary line break"
  expect refusal("heart disease")
    == "1:7 expected -> or <-, or quotes around a name that has spaces or symbols"
}

expect refusal("a -> b\rc -> d\re ->\r") == "3:5 expected a variable's name"

table Line | text: Str {
  lf       | "é -> b\n"
  cr       | "é -> b\r"
  cr_lf    | "é -> b\r\n"
  comment  | "# note\r"
  empty    | "\r"
}

test "a refusal counts lines and characters, however the lines end" (lines: List<Line>) {
  text = each("", "\u{feff}") + lines.map(line => line.text).join("") + "é -> ?"
  expect refusal(text) == "{lines.size + 1}:6 expected a variable's name"
}

test "a text with two mistakes gets one refusal" {
  expect Diagram.parse("a -> b -> a\nc ->") fails problem
    and "{problem}" == "line 2, column 5: expected a variable's name"
  expect Diagram.parse("a -> b -> a; unmeasured: q") fails :cycle(_)
  expect refusal(`x <- "Age "#1`) == "1:10 {padding_advice}"
  expect refusal("unmeasured: u; v#") == "1:17 {hash_advice}"
  expect refusal("unmeasured: u; unmeasured") == "1:16 {keyword_advice}"
}

table Piece | text: Str {
  name      | "é"
  keyword   | "unmeasured:"
  forward   | "->"
  backward  | "<-"
  quote     | "\""
  comma     | ","
  comment   | "#"
  space     | " "
  newline   | "\n"
}

test "any text is either read or refused" (pieces: List<Piece>, rest: Text) {
  text = pieces.map(piece => piece.text).join("") + rest
  _ = parse(text) catch error {
    expect error.offset <= text.size
    return
  }
}

// ---- A slip: a # that touches a name

test "a name doesn't lose its final #" {
  rest = each("", "  ", " # note")
  expect outcome("x <- Site#{rest}\n\"Site#\" -> y\nx -> y") == "refused at 1:10"
  expect outcome("x <- \"Site#\"{rest}\n\"Site#\" -> y\nx -> y") == "adjust for [Site#]"
}

test "a # after a name doesn't start a comment" {
  expect outcome("a -> b#") == "refused at 1:7"
  expect outcome("a -> b# note") == "refused at 1:7"
  expect outcome("x <- Visit# 1 -> y") == "refused at 1:11"
  expect outcome("x <- Order# of visits -> y") == "refused at 1:11"
}

test "a final # doesn't get the wrong variable marked as unmeasured" {
  arrows = `x <- Bed -> z; x <- "Bed#" -> y; x -> y`
  expect outcome("{arrows}; unmeasured: Bed#") == "refused at 1:57"
  expect outcome("{arrows}; unmeasured: \"Bed#\"") == `impossible: x <- "Bed#" -> y given [Bed]`
}

test "a # before a name doesn't start a comment" {
  expect outcome("#children -> x\n#children -> y\nx -> y") == "refused at 1:1"
  expect outcome("\"#children\" -> x\n\"#children\" -> y\nx -> y") == "adjust for [#children]"
  expect outcome("x <- Visit #1 -> y") == "refused at 1:12"
  expect outcome(`a -> "b"#1 -> c`) == "refused at 1:9"
}

test "a # in a name doesn't hide the rest of its line" {
  text = each("x <- Visit#1 -> y; x -> y", "x <- Visit# -> y; x -> y", "a; b; unmeasured: a#1, b")
  expect Diagram.parse(text) fails :syntax(_)
}

fn can_be_in_a_name(c: Char) -> Bool {
  drawing = parse("a{c}b") catch _ { return false }
  drawing.variables == ["a{c}b"]
}

test "a # is refused just if a character beside it could be in an unquoted name" {
  set_time_limit(120s)
  each_char(except: other_line_breaks, c => {
    if can_be_in_a_name(c) {
      expect refusal("{c}# note").starts_with("1:2 ")
      expect refusal("x #{c}").starts_with("1:3 ")
    } else {
      expect parse("x #{c}") == Drawing { variables: ["x"] }
    }
  })
}

test "a # that touches a name is refused where it stands, in any part of a statement" {
  name = each("#a", "a#", "a#b", "a #1", "a# b", "a##", "é#", "#.", "unmeasured#")
  before = each("", "x; ", "x <- ", `"#"->`, "unmeasured:", "unmeasured: u, ", "unmeasured: u; ")
  after = each("", " ", "\n", "; x", " -> y", ", v", ": v", " # note")
  column = before.size + name.cut('#').0.char_count() + 1
  expect refusal("# Visit#1\n{before}{name}{after}") == "2:{column} {hash_advice}"
}

// ---- A slip: a variable by itself straight after a list

test "half of an unmeasured list doesn't stay measured" {
  arrows = "x <- u -> a -> y; x <- v -> y"
  expect outcome("{arrows}; unmeasured: u; v") == "refused at 1:47"
  expect outcome("{arrows}\nunmeasured: u\nv") == "refused at 3:1"
  expect outcome("{arrows}\nunmeasured: u # hidden\n# also\n\"v\"") == "refused at 4:1"

  list = each("unmeasured: u, v", "unmeasured: u; unmeasured: v")
  expect outcome("{arrows}; {list}") == "impossible: x <- v -> y given [a]"
}

test "a variable can be by itself anywhere else" {
  text = "w; unmeasured: u; x <- u -> a -> y; v"
  expect Diagram.parse(text).unmeasured() == ["u"]
  expect outcome(text) == "adjust for [a]"
}

table Statement | text: Str               | is_lone: Bool | is_list: Bool {
  lone          | "v"                     | true          | false
  quoted        | `"v w"`                 | true          | false
  chain         | "v <- u"                | false         | false
  short_list    | "unmeasured: u"         | false         | true
  long_list     | `unmeasured : u, "v w"` | false         | true
}

table Gap     | text: Str {
  semicolon   | ";"
  line        | "\n"
  spaced      | " ;\t; "
  blank_lines | "\r\r\n  \n"
  comments    | " # u -> v\n# unmeasured: v\n"
}

test "a variable by itself is refused just if it could be more of a list" (
  parts: List<(Statement, Gap)>,
  has_last_gap: Bool,
) {
  var text = "", first_slip: scan.Position? = none
  for at, (statement, gap) in parts {
    if statement.is_lone and at > 0 and parts[at - 1].0.is_list and first_slip is none {
      lines = text.replace("\r\n", "\n").replace("\r", "\n")
      first_slip = scan.position(lines, lines.size)
    }

    text.add(statement.text)
    if has_last_gap or at < parts.size - 1 { text.add(gap.text) }
  }

  advice = "write unmeasured: before this variable, or if it's measured, move it to the top"
  expect refusal(text) == (first_slip.map(at => "{at.line}:{at.column} {advice}") else "accepted")
}

// ---- A slip: the word unmeasured where it doesn't begin a list

test "a heading doesn't become a variable" {
  heading = each("unmeasured\nu", "unmeasured -> u", `"unmeasured": u`)
  expect outcome("x <- u -> y; x -> y\n{heading}") == "refused at 2:1"
  expect outcome("x <- unmeasured -> y") == "refused at 1:6"
}

test "in quotes, unmeasured is an ordinary name" {
  expect outcome(`x <- "unmeasured" -> y; unmeasured: "unmeasured"`)
    == `impossible: x <- "unmeasured" -> y given []`
  expect Diagram.parse(`"unmeasured" -> "unmeasured"`) fails problem
    and "{problem}" == `the arrows form a loop: "unmeasured" -> "unmeasured"`
}

// Returns what a place's text says if its name is an ordinary one.
fn drawing_with(place: Str, name: Str) -> Drawing {
  drawing = parse(place.replace("%", "NAME"))
  Drawing {
    arrows: drawing.arrows.map(((a, b)) => (a.replace("NAME", name), b.replace("NAME", name))),
    variables: drawing.variables.map(each => each.replace("NAME", name)),
    unmeasured: drawing.unmeasured.map(each => each.replace("NAME", name)),
  }
}

test "unmeasured is never a name without quotes, and always is with them" {
  place = each(places)
  column = place.cut('%').0.size + 1
  expect refusal(place.replace("%", "unmeasured")) == "1:{column} {keyword_advice}"
  expect parse(place.replace("%", `"unmeasured"`)) == drawing_with(place, "unmeasured")
}

test "only the exact word, without quotes, begins a list" {
  name = each("Unmeasured", "UNMEASURED", "unmeasured_2", "unmeasured.", "unmeasuredé", "unmeasure")
  colon = each(":", " \t: ")
  for place in places {
    expect parse(place.replace("%", name)) == drawing_with(place, name)
  }

  expect parse("{name}{colon}u") fails ParseError { .. }
  expect parse("unmeasured{colon}u") == Drawing { unmeasured: ["u"] }
  expect refusal("\"unmeasured\"{colon}u")
    == "1:1 to begin a list, write unmeasured: without quotes"
}

// ---- A slip: a space at either end of a quoted name

test "a pasted space doesn't split a variable in two" {
  space = each(" ", "\t", "\u{a0}", "\u{200b}", "\u{feff}")
  expect outcome("x <- \"Age{space}\"; Age -> y; x -> y") == "refused at 1:10"
  expect outcome("x <- \"{space}Age\"; Age -> y; x -> y") == "refused at 1:7"
}

expect outcome(`x <- "Age at entry" -> y`) == "adjust for [Age at entry]"

test "a name from pairs keeps its space, and is refused if it's printed and read back" {
  diagram = Diagram.new([("Age ", "x"), ("Age ", "y")])
  expect diagram.find_adjustment("x", "y") == :minimal(["Age "])
  expect diagram.open_paths("x", "y").map(path => "{path}") == [`x <- "Age " -> y`]
  expect outcome(`x <- "Age " -> y`) == "refused at 1:10"
}

// Unicode's white space, the zero-width space and the byte order mark.
fn is_any_space(c: Char) -> Bool {
  c is '\t'..='\r' | ' ' | '\u{85}' | '\u{a0}' | '\u{1680}' | '\u{2000}'..='\u{200b}'
    or c is '\u{2028}' | '\u{2029}' | '\u{202f}' | '\u{205f}' | '\u{3000}' | '\u{feff}'
}

test "a quoted name can have any character inside it, and any but a space at its edge" {
  set_time_limit(120s)
  each_char(except: "\"\r\n", c => {
    expect parse("\"é{c}b\"").variables == ["é{c}b"]
    for (name, column) in [("{c}é", 2), ("é{c}", 3)] {
      if is_any_space(c) {
        expect refusal("\"{name}\"") == "1:{column} {padding_advice}"
      } else {
        expect parse("\"{name}\"").variables == [name]
      }
    }
  })
}

test "a space at the edge of a quoted name is refused, wherever the name stands" {
  place = each(places)
  (name, at) = each((" ", 0), (" a ", 0), ("\u{feff}\ta", 0), ("a b \u{200b}", 3))
  expect refusal(place.replace("%", "\"{name}\""))
    == "1:{place.cut('%').0.size + 2 + at} {padding_advice}"
}

// ---- Slips that can't be caught

test "a name can end with a period, or be much like unmeasured" {
  expect outcome("x <- Weight..kg. -> y; x <- Unmeasured -> y; x <- unmeasured_2 -> y")
    == "adjust for [Unmeasured, Weight..kg., unmeasured_2]"
}

test "a # that touches no name hides the rest of its line, even if it was meant as a part of one" {
  expect Diagram.parse("##children -> x\nx <- Visit # 1 -> y\nx -> y").arrows()
    == [("Visit", "x"), ("x", "y")]
}

test "a final period makes another variable" {
  text = "Age -> x -> y; Age -> y."
  expect Diagram.parse(text).variables() == ["Age", "x", "y", "y."]
  expect outcome(text) == "adjust for []"
}

test "a heading with a capital leaves the names under it measured" {
  text = "x <- u -> y\nUnmeasured\nu"
  expect Diagram.parse(text).unmeasured().is_empty()
  expect outcome(text) == "adjust for [u]"
}

test "two encodings of a name are two variables" {
  text = "x <- Gr\u{f6}ße; Gro\u{308}ße -> y"
  expect Diagram.parse(text).variables().size == 4
  expect outcome(text) == "adjust for []"
}
