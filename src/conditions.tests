fn first_conditions(count: Size) -> List<Formula> {
  List.filled_by(count, index => Formula.condition(index))
}

test "with no conditions there's one combination, unless the rule is false" {
  expect allowed(:constant(true), 0) == [[]]
  expect allowed(:constant(false), 0).is_empty()
}

test "combinations come once each, with off before on" {
  expect allowed(:any_of(first_conditions(2)), 2) == [[false, true], [true, false], [true, true]]
}

test "a contradiction allows nothing" {
  expect allowed(:all_of([:condition(1), :negation(:condition(1))]), 3).is_empty()
}

test "one_of holds when exactly one choice does" {
  count = each(0..6)
  for combination in allowed(:constant(true), count) {
    expect Formula.one_of(first_conditions(count)).holds(combination)
      == (combination.count(on => on) == 1)
  }
}

test "a choice of one in forty is listed without trying every combination" {
  expect allowed(:one_of(first_conditions(40)), 40).size == 40
}
