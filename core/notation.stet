// Reads the text of a diagram, and writes names for one:
//
//     # A comment runs to the end of its line.
//     Exercise <- Age -> "Heart disease"
//     Exercise -> Weight; Eye_color
//     unmeasured: Age, Weight
//
// The grammar comes first. After it, each of the slips that README.md lists has one function that
// refuses it. A text gets just one refusal, so the order in which those are called matters.

import scan { ParseError, Scanner }
import unicode

// What a text says, before anything has checked that it makes sense.
pub data Drawing {
  arrows: List<(Text, Text)> = [],
  variables: List<Text> = [],
  unmeasured: List<Text> = [],
}

const blank = ascii_set(" \t")
const quote_or_line_end = ascii_set("\"\n")
const byte_order_mark = "\u{feff}"
const keyword = "unmeasured"
const missing_name = "expected a variable's name"

// Returns a name as a diagram's text would have it. No text can hold a name that has a quote, so
// that's doubled, which keeps it from looking like the name's end.
pub fn write_name(name: Str) -> Text {
  if not name.is_empty() and name != keyword and name.chars.all(is_name_char) { return name }
  "\"{name.replace("\"", "\"\"")}\""
}

// ---- The grammar

pub fn parse(text: Str) -> Drawing fails ParseError {
  // A scanner only counts LF when it says which line an error is on.
  lines = text.trim_prefix(byte_order_mark).replace("\r\n", "\n").replace("\r", "\n")
  var drawing = Drawing {}, scanner = scan.new(lines), follows_list = false
  while not scanner.is_at_end() {
    decreases scanner.remaining()

    scanner.skip_while(blank)
    if scanner.rest.starts_with("#") {
      refuse_touching_hash(scanner)
      _ = scanner.eat("#")
      skip_comment(edit scanner)
    } else if is_at_statement_end(scanner) {
      _ = scanner.next()
    } else if eat_list_start(edit scanner) {
      read_unmeasured(edit scanner, edit drawing)
      follows_list = true
    } else {
      read_chain(edit scanner, edit drawing, follows_list)
      follows_list = false
    }
  }

  drawing
}

// Editors disagree on whether Unicode's rarer line breaks end a line, so what follows one could be
// meant as arrows or as more of the comment.
fn skip_comment(edit scanner: Scanner) fails ParseError {
  claim scanner.remaining() <= old scanner.remaining()

  _ = scanner.eat_chars_while(c => c is not '\n'..='\u{c}' | '\u{85}' | '\u{2028}' | '\u{2029}')
  if not is_at_statement_end(scanner) { fail scanner.error("expected an ordinary line break") }
}

// Reads a chain of arrows, or a variable by itself.
fn read_chain(edit scanner: Scanner, edit drawing: Drawing, follows_list: Bool) fails ParseError {
  claim if succeeds { scanner.remaining() < old scanner.remaining() }

  start = scanner.offset()
  var name = read_name(edit scanner, begins_statement: true)
  drawing.variables.push(name)
  if follows_list { refuse_lone_variable(scanner, start) }

  while not is_at_statement_end(scanner) {
    // Other tools write a hidden common cause this way.
    if scanner.rest.starts_with("<->") {
      fail scanner.error("in place of a <-> b, write a <- u -> b, and list u as unmeasured")
    }

    is_forward = scanner.eat("->")
    if not is_forward and not scanner.eat("<-") {
      fail scanner.error("expected -> or <-, or quotes around a name that has spaces or symbols")
    }

    next = read_name(edit scanner)
    drawing.arrows.push(if is_forward { (name, next) } else { (next, name) })
    name = next
  }
}

// Consumes `unmeasured:` if it comes next.
fn eat_list_start(edit scanner: Scanner) -> Bool {
  claim scanner.remaining() <= old scanner.remaining()

  var ahead = scanner
  if not ahead.eat(keyword) { return false }
  ahead.skip_while(blank)
  if not ahead.eat(":") { return false }
  scanner = ahead
  true
}

fn read_unmeasured(edit scanner: Scanner, edit drawing: Drawing) fails ParseError {
  claim scanner.remaining() <= old scanner.remaining()
  claim if succeeds { scanner.remaining() < old scanner.remaining() }

  drawing.unmeasured.push(read_name(edit scanner))
  while scanner.eat(",") { drawing.unmeasured.push(read_name(edit scanner)) }
  if not is_at_statement_end(scanner) { fail scanner.error("expected a comma") }
}

// Reads a name, and the blanks on either side of it.
fn read_name(edit scanner: Scanner, begins_statement: Bool = false) -> Text fails ParseError {
  claim scanner.remaining() <= old scanner.remaining()
  claim if succeeds { scanner.remaining() < old scanner.remaining() }

  scanner.skip_while(blank)
  refuse_touching_hash(scanner)

  start = scanner.offset()
  is_quoted = scanner.eat("\"")
  name = if is_quoted { read_quoted_name(edit scanner) } else { read_bare_name(edit scanner) }

  scanner.skip_while(blank)
  refuse_touching_hash(scanner)
  if name == keyword {
    refuse_misplaced_keyword(scanner, start, is_quoted, begins_statement)
  }

  name
}

// Reads from just after the opening quote, to just after the closing one.
fn read_quoted_name(edit scanner: Scanner) -> Text fails ParseError {
  claim scanner.remaining() <= old scanner.remaining()

  start = scanner.offset()
  name = scanner.eat_until_one_of(quote_or_line_end)
  if name.is_empty() { fail scanner.error(missing_name) }
  if not scanner.eat("\"") { fail scanner.error("expected a closing quote") }
  refuse_padding(scanner, start, name)
  name
}

fn read_bare_name(edit scanner: Scanner) -> Text fails ParseError {
  claim scanner.remaining() <= old scanner.remaining()
  claim if succeeds { scanner.remaining() < old scanner.remaining() }

  name = scanner.eat_chars_while(is_name_char)
  if name.is_empty() { fail scanner.error(missing_name) }
  name
}

// Symbols need quotes, so that a mistyped arrow can't pass as part of a name.
fn is_name_char(c: Char) -> Bool {
  if c is '_' | '.' { return true }
  unicode.is_printable(c)
    and not (c.is_space() or unicode.is_punctuation_or_symbol(c) or unicode.is_default_ignorable(c))
}

fn is_at_statement_end(scanner: Scanner) -> Bool {
  next = scanner.peek_byte() else return true
  next is '\n' | ';' | '#'
}

// ---- The slips that are refused

// Fails if a `#` comes next and touches a name. To read it as a comment would lose a part of the
// name, and the rest of the line, without a word.
fn refuse_touching_hash(scanner: Scanner) fails ParseError {
  var after = scanner.rest.strip_prefix("#") else return
  var before = scanner.text_since(0)
  if [before.next_back(), after.next_char()].any(side => side is some(c) and is_name_char(c)) {
    fail scanner.error("expected spaces around a comment's #, or quotes around a name that has a #")
  }
}

// Fails if the name that was just read, from `start`, is the whole of its statement. Straight after
// a list it may have been meant as more of that list, and it would stay measured.
fn refuse_lone_variable(scanner: Scanner, start: Size) fails ParseError {
  if is_at_statement_end(scanner) {
    advice = "write unmeasured: before this variable, or if it's measured, move it to the top"
    fail scanner.error_at(start, advice)
  }
}

// The word `unmeasured` was just read as a name, from `start`. That fails unless it's in quotes and
// isn't trying to begin a list. If it was meant as a heading, the names under it would stay
// measured.
fn refuse_misplaced_keyword(scanner: Scanner, start: Size, is_quoted: Bool, begins_statement: Bool)
    fails ParseError {
  if not is_quoted {
    advice = "write a list like unmeasured: a, b, or if this is a variable, put it in quotes"
    fail scanner.error_at(start, advice)
  }

  if begins_statement and scanner.rest.starts_with(":") {
    fail scanner.error_at(start, "to begin a list, write unmeasured: without quotes")
  }
}

// Fails if a quoted name, which begins at `start`, has a space at either end. With a space that was
// pasted along with it, a name would be a second variable.
fn refuse_padding(scanner: Scanner, start: Size, name: Str) fails ParseError {
  proved require start + name.size <= scanner.offset()

  if find_padding(name) is some(at) {
    advice = "remove the space, which may be invisible, from this end of the name"
    fail scanner.error_at(start + at, advice)
  }
}

// Returns the offset of any spaces that begin a name, or else of any that end it.
fn find_padding(name: Str) -> Size? {
  if not unicode.split_prefix_where(name, is_padding).0.is_empty() { return 0 }
  (rest, padding) = unicode.split_suffix_where(name, is_padding)
  if padding.is_empty() { none } else { rest.size }
}

fn is_padding(c: Char) -> Bool { c.is_space() or c is '\u{200b}' | '\u{feff}' }
