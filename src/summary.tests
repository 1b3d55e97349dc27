import ./combination_search
import ./formula_parser
import ./parser

fn summary_of(requirement: Str, formula_text: Str) -> Text {
  layout = parser.parse("screen s \{ condition a condition b condition c {requirement} }")
  allowed = combination_search.allowed(layout.rule, layout.conditions.size)
  formula = formula_parser.parse(formula_text, layout.condition_names())
  indexes: List<Size> = List.filled_by(allowed.size, index => index)
  summarize(layout, allowed, indexes.filter(index => formula.holds(allowed[index]))).text
}

test "a summary names only the conditions that matter" {
  expect summary_of("", "a or not a") == "always"
  expect summary_of("", "a and not c") == "a and not c (2 of 8 combinations)"
  expect summary_of("require one_of(a, b, c)", "a") == "a (1 of 3 combinations)"
  expect summary_of("require b implies a", "b") == "b (2 of 6 combinations)"
}

test "a summary that covers too much says so" {
  expect summary_of("", "a or b") == "sometimes (6 of 8 combinations)"
  expect summary_of("", "c and (a or b)") == "sometimes, if c (3 of 8 combinations)"
}

// Bit n of `mask` says whether the nth allowed combination is chosen.
test "a summary covers all of its combinations, and is exact if it covers no more" {
  requirement = each("", "require a implies b", "require one_of(a, b, c)")
  layout = parser.parse("screen s \{ condition a condition b condition c {requirement} }")
  allowed = combination_search.allowed(layout.rule, 3)
  indexes: List<Size> = List.filled_by(allowed.size, index => index)
  for mask in 1..2.pow(allowed.size) - 1 {
    chosen = indexes.filter(index => mask / 2.pow(index) % 2 == 1)
    found = summarize(layout, allowed, chosen)
    words = found.text.strip_suffix(" ({chosen.size} of {allowed.size} combinations)")
      else panic("the share is wrong in {found.text}")
    written = if words == "sometimes" { "a or not a" } else { words.trim_prefix("sometimes, if ") }
    formula = formula_parser.parse(written, layout.condition_names())
    covered = indexes.filter(index => formula.holds(allowed[index]))

    // It covers just the combinations whose every setting is in one that was chosen.
    expect covered == indexes.filter(
      index => [0, 1, 2].all(n => chosen.any(other => allowed[other][n] == allowed[index][n]))
    )
    expect found.is_exact == (covered == chosen)
    expect found.is_exact != words.starts_with("sometimes")
  }
}
