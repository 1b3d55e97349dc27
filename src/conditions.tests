import random { Rng }
import ./formula_parser

fn first_conditions(count: Size) -> List<Formula> {
  List.filled_by(count, index => Formula.condition(index))
}

test "with no conditions there's one combination, unless the rule is false" {
  expect allowed(:constant(true), 0) == [[]]
  expect allowed(:constant(false), 0).is_empty()
}

test "combinations come once each, with off before on" {
  expect allowed(:any_of(first_conditions(2)), 2) == [[false, true], [true, false], [true, true]]
}

test "a contradiction allows nothing" {
  expect allowed(:all_of([:condition(1), :negation(:condition(1))]), 3).is_empty()
}

test "one_of holds when exactly one choice does" {
  count = each(0..6)
  for combination in allowed(:constant(true), count) {
    expect Formula.one_of(first_conditions(count)).holds(combination)
      == (combination.count(on => on) == 1)
  }
}

test "a choice of one in forty is listed without trying every combination" {
  expect allowed(:one_of(first_conditions(40)), 40).size == 40
}

// One of the ways to say that `feature` is on just when `cause` holds.
fn tie(edit rng: Rng, feature: Str, cause: Str) -> Text {
  match rng.below(3) {
    0 => "({feature} implies {cause}) and ({cause} implies {feature})"
    1 => "({feature} and {cause} or not {feature} and not {cause})"
    else => "one_of(not {feature}, {cause})"
  }
}

// Each feature follows from the plans, or from the features before it.
test "conditions that follow from others cost little, in whatever order they come" (seed: u64) {
  var rng = random.new(seed), names: List<Text> = ["free", "basic", "gold"]
  var rules: List<Text> = ["one_of(free, basic, gold)"]
  for number in 0..40 {
    among = if seed % 2 == 0 { 3 } else { names.size }
    (one, other) = (names[rng.below(among)], names[rng.below(among)])
    operator = ["and", "or", "and not"][rng.below(3)]
    rules.push(tie(edit rng, "feature{number}", "({one} {operator} {other})"))
    names.push("feature{number}")
  }

  rng.shuffle(edit rules)
  if rng.below(2) == 0 { names.reverse() } else { rng.shuffle(edit names) }
  found = allowed(formula_parser.parse(rules.join(" and "), names), names.size)
  expect found.size == 3 and found.is_sorted()
}
