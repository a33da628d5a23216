// What questionnaires and scripts share: one statement on each line, made of words, numbers and
// quoted text, with comments after a #. Words and text are returned in one spelling, whichever way
// their accents were typed, so that the rest of the program can compare them with ==.
import scan { Scanner }
import unicode
import ./questionnaire { Gap, gap_spellings }

// A mistake in a file, or a line of a script that a tablet refused.
pub data BadLine { number: Int, message: Text }

// The line that a statement is on.
pub data Line { number: Int, has_comment: Bool }

const number_bytes = ascii_set("-0123456789")
const any_gap: Text = gap_spellings.join(" or ")

// Calls `read_statement` on each line that has one. It has to read the whole line.
pub fn each_statement(text: Str, read_statement: fn(Line, edit Scanner) fails scan.ParseError) {
  for index, line in text.trim_prefix("\u{feff}").lines() {
    statement = statement_in(line.trim(), index + 1)
    var input = scan.new(statement)
    if input.skip_to_token() is none { continue }
    {
      read_statement(Line { number: index + 1, has_comment: statement != line.trim() }, edit input)
      expect_end(edit input)
    } catch e {
      fail BadLine { number: index + 1, message: e.message }
    }
  }
}

pub fn expect_end(edit input: Scanner) {
  if input.skip_to_token() is not none { fail input.error("unexpected `{input.rest}`") }
}

// Returns the line without its comment. After a statement the # has to stand alone, or `Flat #4`
// would quietly be read as `Flat`.
fn statement_in(line: Str, number: Int) -> Str {
  if line.has('\r') {
    fail BadLine { number, message: "a line has to end in LF or CR LF" }
  }

  var is_quoted = false
  for at, byte in line.bytes {
    if byte == '"' { is_quoted = not is_quoted }
    if byte != '#' or is_quoted { continue }
    if at == 0 or (line[at - 1].is_space() and (at + 1 == line.size or line[at + 1].is_space())) {
      return line[..at]
    }

    fail BadLine {
      number,
      message: "a comment needs a space on each side of its #, and text with a # needs quotes",
    }
  }

  line
}

// A word may be in any alphabet.
fn is_in_word(c: Char) -> Bool {
  if Int(c) < 128 { return c is 'a'..='z' | 'A'..='Z' | '0'..='9' | '_' | '-' }
  not c.is_space() and not c.is_unsafe_to_print()
}

pub fn eat_keyword(edit input: Scanner, keyword: Str) -> Bool {
  _ = input.skip_to_token()
  var ahead = copy input
  ahead.eat_chars_while(is_in_word) == keyword and input.eat(keyword)
}

// `expected` says what the word stands for, for the message if there's none.
pub fn read_word(edit input: Scanner, expected: Str) -> Text {
  _ = input.skip_to_token()
  word = input.eat_chars_while(is_in_word)
  if word.is_empty() { fail input.error("expected {expected}") }
  unicode.nfc(word)
}

pub fn read_number(edit input: Scanner) -> Int {
  input.eat_word(number_bytes).to_int() else fail input.error("expected a whole number")
}

// Reads (refused) or (unknown). Returns none, and reads nothing, unless a parenthesis comes next.
pub fn read_gap(edit input: Scanner) -> Gap? {
  if not input.eat_token("(") { return none }
  gap = Gap.from_name(read_word(edit input, any_gap)) else fail input.error("expected {any_gap}")
  input.expect_token(")")
  gap
}

// Reads text in double quotes, in which a quote is written twice.
pub fn read_quoted(edit input: Scanner, expected: Str) -> Text {
  if not input.eat_token("\"") { fail input.error("expected {expected}, in quotes") }
  var text = ""
  loop {
    text.add(input.eat_until('"'))
    if not input.eat("\"") { fail input.error("a quote isn't closed") }
    if not input.eat("\"") { break }
    text.add("\"")
  }

  if text.is_blank() { fail input.error("expected {expected} between the quotes") }
  if text.chars.any(c => c.is_unsafe_to_print()) {
    fail input.error("quoted text can't have control characters")
  }

  unicode.nfc(unicode.trim(text))
}

// Reads a word, or quoted text if it needs spaces or punctuation.
pub fn read_text(edit input: Scanner, expected: Str) -> Text {
  if input.skip_to_token() == '"' {
    read_quoted(edit input, expected)
  } else {
    read_word(edit input, expected)
  }
}

// Returns what `read_text` reads as this text.
pub fn write_text(text: Str) -> Text {
  if text.chars.all(is_in_word) { text } else { "\"{text.replace(`"`, `""`)}\"" }
}
