import ./combination_search

const names: List<Text> = ["a", "b", "c", "notice"]

fn refusal(text: Str) -> Text {
  _ = parse(text, names) catch e { return "{e.column}: {e.message}" }
  "accepted"
}

test "operators bind in the usual order" (a: Bool, b: Bool, c: Bool) {
  expect parse("not a and b or c", names).holds([a, b, c]) == (((not a) and b) or c)
  expect parse("a or b and c", names).holds([a, b, c]) == (a or (b and c))
  expect parse("not (a or b) and c", names).holds([a, b, c]) == (not a and not b and c)
  expect parse("a or b implies c", names).holds([a, b, c]) == (not (a or b) or c)
  expect parse("a implies b implies c", names).holds([a, b, c]) == (not a or not b or c)
  expect parse("one_of(a, b and c)", names).holds([a, b, c]) == (a != (b and c))
}

test "a name may begin like a keyword" { expect parse("notice", names) == :condition(3) }

test "a mistake is pointed out" {
  expect refusal("a and") == "6: expected a condition"
  expect refusal("a or  d") == "7: no condition named d has been declared"
  expect refusal("one_of()") == "8: expected a condition"
  expect refusal("(a") == "3: expected `)`"
  expect refusal("a b") == "3: expected the end"
}

// A formula as a person might write it. An operator has at least two operands.
type Written =
  | name(Name)
  | negated(Written)
  | joined(Operator, first: Written, second: Written, more: List<Written>)

type Name = a | b | c
type Operator = conjunction | disjunction | implication | choice

fn Written.text(self) -> Text {
  match self {
    :name(name) => "{name}"
    :negated(inner) => "not {inner.text()}"
    :joined(operator, first, second, more) => {
      operands = [first.text(), second.text()] + more.map(operand => operand.text())
      match operator {
        :conjunction => "({operands.join(" and ")})"
        :disjunction => "({operands.join(" or ")})"
        :implication => "({operands.join(" implies ")})"
        :choice => "one_of({operands.join(", ")})"
      }
    }
  }
}

fn Written.value(self, values: [Bool]) -> Bool {
  match self {
    :name(name) => values[Int(name)]
    :negated(inner) => not inner.value(values)
    :joined(operator, first, second, more) => {
      operands =
        [first.value(values), second.value(values)] + more.map(operand => operand.value(values))
      match operator {
        :conjunction => not operands.has(false)
        :disjunction => operands.has(true)
        :implication => operands[..operands.size - 1].has(false) or operands.last() == true
        :choice => operands.count(is_on => is_on) == 1
      }
    }
  }
}

test "any formula means what it says" (written: Written, a: Bool, b: Bool, c: Bool) {
  expect parse(written.text(), names).holds([a, b, c]) == written.value([a, b, c])
}

// A name of one letter is printed as "condition(0)", so a formula prints longer than its text.
test "any formula takes room in proportion to its text" (written: Written) {
  expect "{parse(written.text(), names)}".size <= 12 * written.text().size
}

table Wrapper | before: Str              | after: Str {
  negation    | "not "                   | ""
  parentheses | "("                      | ")"
  choice      | "one_of(b,"              | ")"
  operators   | "(b implies c or b and " | ")"
}

fn nested(wrappers: [Wrapper], depth: Size) -> Text {
  layers = List.filled_by(depth, level => wrappers[level % wrappers.size])
  layers.map(layer => layer.before).join("") + "a" + layers.map(layer => layer.after).join("")
}

test "any formula may nest 1,000 deep, and no deeper" (first: Wrapper, more: List<Wrapper>) {
  wrappers = [first] + more
  expect combination_search.allowed(parse(nested(wrappers, 1000), names), 3).size > 0
  expect refusal(nested(wrappers, 1001)).ends_with(": a formula may only nest 1,000 deep")
}
