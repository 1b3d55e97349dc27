// Reads a formula such as `signed_in and not (kids or offline)`.
import scan { Scanner }
import ./conditions { Formula }
import ./words { eat_keyword }

// The words that can't name a condition.
pub const keywords: List<Text> = ["not", "and", "or", "implies", "one_of"]

// This is far more than a person would write, and far less than would use up the stack.
const max_nesting = 1000

// From the tightest binding to the loosest, the operators are not, and, or and implies. `names` are
// the conditions that have been declared.
pub fn read_formula(edit input: Scanner, names: [Text]) -> Formula {
  read_implication(edit input, names) catch TooDeep {} {
    offset = words.next_offset(edit input)
    fail input.error_at(offset, "a formula may only nest {max_nesting.with_commas()} deep")
  }
}

// `a implies b implies c` means `not a or not b or c`.
fn read_implication(edit input: Scanner, names: [Text]) -> Formula {
  var escapes = List<Formula>(), last = read_any(edit input, names)
  while eat_keyword(edit input, "implies") {
    escapes.push(:negation(last))
    last = read_any(edit input, names)
  }

  if escapes.is_empty() { last } else { :any_of(escapes + [last]) }
}

fn read_any(edit input: Scanner, names: [Text]) -> Formula {
  var parts: List<Formula> = [read_all(edit input, names)]
  while eat_keyword(edit input, "or") { parts.push(read_all(edit input, names)) }
  if parts.size == 1 { parts.remove(0) } else { :any_of(parts) }
}

fn read_all(edit input: Scanner, names: [Text]) -> Formula {
  var parts: List<Formula> = [read_term(edit input, names)]
  while eat_keyword(edit input, "and") { parts.push(read_term(edit input, names)) }
  if parts.size == 1 { parts.remove(0) } else { :all_of(parts) }
}

fn read_term(edit input: Scanner, names: [Text]) -> Formula {
  max_depth max_nesting + 1  // The innermost name is a term too.

  if input.eat_token("(") {
    inner = read_implication(edit input, names)
    input.expect_token(")")
    return inner
  }

  if eat_keyword(edit input, "not") { return :negation(read_term(edit input, names)) }

  if eat_keyword(edit input, "one_of") {
    input.expect_token("(")
    var choices: List<Formula> = [read_implication(edit input, names)]
    while input.eat_token(",") { choices.push(read_implication(edit input, names)) }
    input.expect_token(")")
    return :one_of(choices)
  }

  name = words.read_word(edit input, "a condition")
  index = names.find(name.text)
    else fail input.error_at(name.offset, "no condition named {name.text} has been declared")

  :condition(index)
}

// Reads a text that holds one formula and nothing else.
pub fn parse(text: Str, names: [Text]) -> Formula {
  var input = words.scanner(text)
  formula = read_formula(edit input, names)
  input.expect_end()
  formula
}
