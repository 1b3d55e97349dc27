const names: List<Text> = ["a", "b", "c", "notice"]

fn refusal(text: Str) -> Text {
  _ = parse(text, names) catch e { return "{e.column}: {e.message}" }
  "accepted"
}

test "operators bind in the usual order" (a: Bool, b: Bool, c: Bool) {
  expect parse("not a and b or c", names).holds([a, b, c]) == (((not a) and b) or c)
  expect parse("a or b and c", names).holds([a, b, c]) == (a or (b and c))
  expect parse("not (a or b) and c", names).holds([a, b, c]) == (not a and not b and c)
  expect parse("a or b implies c", names).holds([a, b, c]) == (not (a or b) or c)
  expect parse("a implies b implies c", names).holds([a, b, c]) == (not a or not b or c)
  expect parse("one_of(a, b and c)", names).holds([a, b, c]) == (a != (b and c))
}

test "a name may begin like a keyword" { expect parse("notice", names) == :condition(3) }

test "a mistake is pointed out" {
  expect refusal("a and") == "6: expected a condition"
  expect refusal("a or  d") == "7: no condition named d has been declared"
  expect refusal("one_of()") == "8: expected a condition"
  expect refusal("(a") == "3: expected `)`"
  expect refusal("a b") == "3: expected the end"
}
