// Reads a formula such as `signed_in and not (kids or offline)`.
import scan { Scanner }
import ./conditions { Formula }
import ./words { eat_keyword }

// The words that can't name a condition.
pub const keywords: List<Text> = ["not", "and", "or", "implies", "one_of"]

// From the tightest binding to the loosest, the operators are not, and, or and implies. `names` are
// the conditions that have been declared.
pub fn read_formula(edit input: Scanner, names: [Text]) -> Formula {
  premise = read_either(edit input, names)
  if not eat_keyword(edit input, "implies") { return premise }

  :either(:negation(premise), read_formula(edit input, names))
}

fn read_either(edit input: Scanner, names: [Text]) -> Formula {
  var formula = read_both(edit input, names)
  while eat_keyword(edit input, "or") { formula = :either(formula, read_both(edit input, names)) }
  formula
}

fn read_both(edit input: Scanner, names: [Text]) -> Formula {
  var formula = read_term(edit input, names)
  while eat_keyword(edit input, "and") { formula = :both(formula, read_term(edit input, names)) }
  formula
}

fn read_term(edit input: Scanner, names: [Text]) -> Formula {
  if input.eat_token("(") {
    inner = read_formula(edit input, names)
    input.expect_token(")")
    return inner
  }

  if eat_keyword(edit input, "not") { return :negation(read_term(edit input, names)) }

  if eat_keyword(edit input, "one_of") {
    input.expect_token("(")
    var choices: List<Formula> = [read_formula(edit input, names)]
    while input.eat_token(",") { choices.push(read_formula(edit input, names)) }
    input.expect_token(")")
    return :one_of(choices)
  }

  name = words.read_word(edit input, "a condition")
  index = names.find(name.text)
    else fail input.error_at(name.offset, "no condition named {name.text} has been declared")

  :condition(index)
}

// Reads a text that holds one formula and nothing else.
pub fn parse(text: Str, names: [Text]) -> Formula {
  var input = words.scanner(text)
  formula = read_formula(edit input, names)
  input.expect_end()
  formula
}
