// Slips in a text that would change the answer if they were let through, and the texts that were
// meant.

import causal { Diagram }
import ./support/answers { describe }

// Returns the suggestion for the effect of x on y, or the line and column of a refusal.
fn outcome(text: Str) -> Text {
  diagram = Diagram.parse(text) catch :syntax(error) {
    return "refused at {error.line}:{error.column}"
  }

  describe(diagram.find_adjustment("x", "y"))
}

test "a name doesn't lose its final #" {
  rest = each("", "  ", " # note")
  expect outcome("x <- Site#{rest}\n\"Site#\" -> y\nx -> y") == "refused at 1:10"
  expect outcome("x <- \"Site#\"{rest}\n\"Site#\" -> y\nx -> y") == "adjust for [Site#]"
}

test "a # after a name doesn't start a comment" {
  expect outcome("a -> b#") == "refused at 1:7"
  expect outcome("a -> b# note") == "refused at 1:7"
  expect outcome("x <- Visit# 1 -> y") == "refused at 1:11"
  expect outcome("x <- Order# of visits -> y") == "refused at 1:11"
}

test "a final # doesn't get the wrong variable marked as unmeasured" {
  arrows = `x <- Bed -> z; x <- "Bed#" -> y; x -> y`
  expect outcome("{arrows}; unmeasured: Bed#") == "refused at 1:57"
  expect outcome("{arrows}; unmeasured: \"Bed#\"") == `impossible: x <- "Bed#" -> y given [Bed]`
}

test "a # before a name doesn't start a comment" {
  expect outcome("#children -> x\n#children -> y\nx -> y") == "refused at 1:1"
  expect outcome("\"#children\" -> x\n\"#children\" -> y\nx -> y") == "adjust for [#children]"
  expect outcome("x <- Visit #1 -> y") == "refused at 1:12"
  expect outcome(`a -> "b"#1 -> c`) == "refused at 1:9"
}

test "any other # starts a comment" {
  diagram = Diagram.parse("""
    ## Causes
    #-----
    #
    # of visits -> a
    a -> "b"# see Visit#1
    b -> c # unmeasured
    """)

  expect diagram.variables() == ["a", "b", "c"]
  expect diagram.arrows() == [("a", "b"), ("b", "c")]
  expect diagram.unmeasured().is_empty()
}

test "half of an unmeasured list doesn't stay measured" {
  arrows = "x <- u -> a -> y; x <- v -> y"
  expect outcome("{arrows}; unmeasured: u; v") == "refused at 1:47"
  expect outcome("{arrows}\nunmeasured: u\nv") == "refused at 3:1"
  expect outcome("{arrows}\nunmeasured: u # hidden\n# also\n\"v\"") == "refused at 4:1"

  list = each("unmeasured: u, v", "unmeasured: u; unmeasured: v")
  expect outcome("{arrows}; {list}") == "impossible: x <- v -> y given [a]"
}

test "a variable can be by itself anywhere else" {
  text = "w; unmeasured: u; x <- u -> a -> y; v"
  expect Diagram.parse(text).unmeasured() == ["u"]
  expect outcome(text) == "adjust for [a]"
}

test "a heading doesn't become a variable" {
  heading = each("unmeasured\nu", "unmeasured -> u", `"unmeasured": u`)
  expect outcome("x <- u -> y; x -> y\n{heading}") == "refused at 2:1"
  expect outcome("x <- unmeasured -> y") == "refused at 1:6"
}

test "in quotes, unmeasured is an ordinary name" {
  expect outcome(`x <- "unmeasured" -> y; unmeasured: "unmeasured"`)
    == `impossible: x <- "unmeasured" -> y given []`
  expect Diagram.parse(`"unmeasured" -> "unmeasured"`) fails problem
    and "{problem}" == `the arrows form a loop: "unmeasured" -> "unmeasured"`
}

test "a name can end with a period, or be much like unmeasured" {
  expect outcome("x <- Weight..kg. -> y; x <- Unmeasured -> y; x <- unmeasured_2 -> y")
    == "adjust for [Unmeasured, Weight..kg., unmeasured_2]"
}

test "a pasted space doesn't split a variable in two" {
  space = each(" ", "\t", "\u{a0}", "\u{200b}", "\u{feff}")
  expect outcome("x <- \"Age{space}\"; Age -> y; x -> y") == "refused at 1:10"
  expect outcome("x <- \"{space}Age\"; Age -> y; x -> y") == "refused at 1:7"
}

expect outcome(`x <- "Age at entry" -> y`) == "adjust for [Age at entry]"

test "a name from pairs keeps its space, and is refused if it's printed and read back" {
  diagram = Diagram.new([("Age ", "x"), ("Age ", "y")])
  expect diagram.find_adjustment("x", "y") == :minimal(["Age "])
  expect diagram.open_paths("x", "y").map(path => "{path}") == [`x <- "Age " -> y`]
  expect outcome(`x <- "Age " -> y`) == "refused at 1:10"
}
