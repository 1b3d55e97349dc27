// The names, keywords and numbers that a layout is written in.
import scan { Scanner }

const digits = ascii_set("0123456789")
const name_letters = ascii_set_where(c => c is 'a'..='z' | 'A'..='Z' | '0'..='9' | '_' | '-')

pub fn scanner(text: Str) -> Scanner { scan.new(text, scan.Comments { line: "#" }) }

// Skips to the next token and returns its offset, so that an error can point at it.
pub fn next_offset(edit input: Scanner) -> Size {
  _ = input.skip_to_token()
  input.offset()
}

pub fn eat_keyword(edit input: Scanner, keyword: Str) -> Bool {
  input.eat_keyword(keyword, name_letters)
}

pub data Word { text: Text, offset: Size }

// `expected` says what belongs here, for the error if there's no word.
pub fn read_word(edit input: Scanner, expected: Str) -> Word {
  offset = next_offset(edit input)
  text: Text = input.eat_word(name_letters)
  if text.is_empty() { fail input.error("expected {expected}") }

  Word { text, offset }
}

pub fn read_number(edit input: Scanner, low: Int, high: Int) -> Int {
  claim if succeeds { low <= result <= high }

  offset = next_offset(edit input)
  _ = input.eat("-")
  input.skip_while(digits)
  if input.text_since(offset).to_int() is some(number) and low <= number <= high { return number }

  fail input.error_at(offset, "expected a whole number from {low} to {high}")
}
