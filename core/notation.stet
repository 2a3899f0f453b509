// Reads the text of a diagram, and writes names for one:
//
//     # A comment runs to the end of its line.
//     Exercise <- Age -> "Heart disease"
//     Exercise -> Weight; Eye_color
//     unmeasured: Age, Weight

import scan { ParseError, Scanner }
import unicode

// What a text says, before anything has checked that it makes sense.
pub data Drawing {
  arrows: List<(Text, Text)> = [],
  variables: List<Text> = [],
  unmeasured: List<Text> = [],
}

const blank = ascii_set(" \t")
const quote_or_line_end = ascii_set("\"\n")
const byte_order_mark = "\u{feff}"
const keyword = "unmeasured"

pub fn parse(text: Str) -> Drawing fails ParseError {
  // A scanner only counts LF when it says which line an error is on.
  lines = text.trim_prefix(byte_order_mark).replace("\r\n", "\n").replace("\r", "\n")
  var drawing = Drawing {}, scanner = scan.new(lines), follows_list = false
  while not scanner.is_at_end() {
    decreases scanner.remaining()

    if eat(edit scanner, "#") {
      skip_comment(edit scanner)
    } else if is_at_statement_end(scanner) {
      _ = scanner.next()
    } else if eat_list_start(edit scanner) {
      read_unmeasured(edit scanner, edit drawing)
      follows_list = true
    } else {
      read_chain(edit scanner, edit drawing, follows_list)
      follows_list = false
    }
  }

  drawing
}

// Editors disagree on whether Unicode's rarer line breaks end a line, so what follows one could be
// meant as arrows or as more of the comment.
fn skip_comment(edit scanner: Scanner) fails ParseError {
  claim scanner.remaining() <= old scanner.remaining()

  _ = scanner.eat_chars_while(c => c is not '\n'..='\u{c}' | '\u{85}' | '\u{2028}' | '\u{2029}')
  if not is_at_statement_end(scanner) { fail scanner.error("expected an ordinary line break") }
}

// Reads a chain of arrows, or a variable by itself.
fn read_chain(edit scanner: Scanner, edit drawing: Drawing, follows_list: Bool) fails ParseError {
  claim if succeeds { scanner.remaining() < old scanner.remaining() }

  start = scanner.offset()
  var name = read_name(edit scanner)
  drawing.variables.push(name)
  if name == keyword and scanner.rest.starts_with(":") {
    fail scanner.error_at(start, "to begin a list, write unmeasured: without quotes")
  }

  // If this was meant as more of the list, it would stay measured.
  if follows_list and is_at_statement_end(scanner) {
    advice = "write unmeasured: before this variable, or if it's measured, move it to the top"
    fail scanner.error_at(start, advice)
  }

  while not is_at_statement_end(scanner) {
    // Other tools write a hidden common cause this way.
    if scanner.rest.starts_with("<->") {
      fail scanner.error("in place of a <-> b, write a <- u -> b, and list u as unmeasured")
    }

    is_forward = scanner.eat("->")
    if not is_forward and not scanner.eat("<-") {
      fail scanner.error("expected -> or <-, or quotes around a name that has spaces or symbols")
    }

    next = read_name(edit scanner)
    drawing.arrows.push(if is_forward { (name, next) } else { (next, name) })
    name = next
  }
}

// Consumes `unmeasured:` if it comes next.
fn eat_list_start(edit scanner: Scanner) -> Bool fails ParseError {
  claim scanner.remaining() <= old scanner.remaining()

  var ahead = scanner
  if not (ahead.eat(keyword) and eat(edit ahead, ":")) { return false }
  scanner = ahead
  true
}

fn read_unmeasured(edit scanner: Scanner, edit drawing: Drawing) fails ParseError {
  claim scanner.remaining() <= old scanner.remaining()
  claim if succeeds { scanner.remaining() < old scanner.remaining() }

  drawing.unmeasured.push(read_name(edit scanner))
  while eat(edit scanner, ",") { drawing.unmeasured.push(read_name(edit scanner)) }
  if not is_at_statement_end(scanner) { fail scanner.error("expected a comma") }
}

// Reads a name, and the blanks on either side of it.
fn read_name(edit scanner: Scanner) -> Text fails ParseError {
  claim scanner.remaining() <= old scanner.remaining()
  claim if succeeds { scanner.remaining() < old scanner.remaining() }

  is_quoted = eat(edit scanner, "\"")
  start = scanner.offset()
  name = if is_quoted {
    scanner.eat_until_one_of(quote_or_line_end)
  } else {
    scanner.eat_chars_while(is_name_char)
  }

  if name.is_empty() { fail scanner.error("expected a variable's name") }
  if is_quoted and not scanner.eat("\"") { fail scanner.error("expected a closing quote") }

  // With a space that was pasted along with it, a name would be a second variable.
  if is_quoted and find_padding(name) is some(at) {
    advice = "remove the space, which may be invisible, from this end of the name"
    fail scanner.error_at(start + at, advice)
  }

  skip_blanks(edit scanner)

  // If this was meant as a heading, the names under it would stay measured.
  if not is_quoted and name == keyword {
    advice = "write a list like unmeasured: a, b, or if this is a variable, put it in quotes"
    fail scanner.error_at(start, advice)
  }

  name
}

// Returns the offset of any spaces that begin a name, or else of any that end it.
fn find_padding(name: Str) -> Size? {
  if not unicode.split_prefix_where(name, is_padding).0.is_empty() { return 0 }
  (rest, padding) = unicode.split_suffix_where(name, is_padding)
  if padding.is_empty() { none } else { rest.size }
}

fn is_padding(c: Char) -> Bool { c.is_space() or c is '\u{200b}' | '\u{feff}' }

// Returns a name as a diagram's text would have it. No text can hold a name that has a quote, so
// that's doubled, which keeps it from looking like the name's end.
pub fn write_name(name: Str) -> Text {
  if not name.is_empty() and name != keyword and name.chars.all(is_name_char) { return name }
  "\"{name.replace("\"", "\"\"")}\""
}

// Symbols need quotes, so that a mistyped arrow can't pass as part of a name.
fn is_name_char(c: Char) -> Bool {
  if c is '_' | '.' { return true }
  unicode.is_printable(c)
    and not (c.is_space() or unicode.is_punctuation_or_symbol(c) or unicode.is_default_ignorable(c))
}

// Skips any blanks, and then `token` if it comes next. It never goes on to another line.
fn eat(edit scanner: Scanner, token: Str) -> Bool fails ParseError {
  claim scanner.remaining() <= old scanner.remaining()
  claim if succeeds and result { scanner.remaining() <= old scanner.remaining() - token.size }

  skip_blanks(edit scanner)
  scanner.eat(token)
}

// Moves to the next token, and fails if that's a `#` that touches a name. To read it as a comment
// would lose a part of the name, and the rest of the line, without a word.
fn skip_blanks(edit scanner: Scanner) fails ParseError {
  claim scanner.remaining() <= old scanner.remaining()

  scanner.skip_while(blank)
  var after = scanner.rest.strip_prefix("#") else return
  var before = scanner.text_since(0)
  if [before.next_back(), after.next_char()].any(side => side is some(c) and is_name_char(c)) {
    fail scanner.error("expected spaces around a comment's #, or quotes around a name that has a #")
  }
}

fn is_at_statement_end(scanner: Scanner) -> Bool {
  next = scanner.peek_byte() else return true
  next is '\n' | ';' | '#'
}
