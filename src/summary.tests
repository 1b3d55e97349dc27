import ./formula_parser
import ./parser

fn summary_of(requirement: Str, formula_text: Str) -> Text {
  layout = parser.parse("screen s \{ condition a condition b condition c {requirement} }")
  allowed = conditions.allowed(layout.rule, layout.conditions.size)
  formula = formula_parser.parse(formula_text, layout.condition_names())
  indexes: List<Size> = List.filled_by(allowed.size, index => index)
  summarize(layout, allowed, indexes.filter(index => formula.holds(allowed[index]))).text
}

test "a summary names only the conditions that matter" {
  expect summary_of("", "a or not a") == "always"
  expect summary_of("", "a and not c") == "a and not c (2 of 8 combinations)"
  expect summary_of("require one_of(a, b, c)", "a") == "a (1 of 3 combinations)"
  expect summary_of("require b implies a", "b") == "b (2 of 6 combinations)"
}

test "a summary that covers too much says so" {
  expect summary_of("", "a or b") == "sometimes (6 of 8 combinations)"
  expect summary_of("", "c and (a or b)") == "sometimes, if c (3 of 8 combinations)"
}
