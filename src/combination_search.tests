import random { Rng }
import ./feature_tables { FeatureTable, Viewer, numbered, viewers_by }
import ./formula_parser
import ./settings { write_all_of }

fn first_conditions(count: Size) -> List<Formula> {
  List.filled_by(count, index => Formula.condition(index))
}

test "with no conditions there's one combination, unless the rule is false" {
  expect allowed(:constant(true), 0) == [[]]
  expect allowed(:constant(false), 0).is_empty()
}

test "combinations come once each, with off before on" {
  expect allowed(:any_of(first_conditions(2)), 2) == [[false, true], [true, false], [true, true]]
}

test "a contradiction allows nothing" {
  expect allowed(:all_of([:condition(1), :negation(:condition(1))]), 3).is_empty()
}

test "one_of holds when exactly one choice does" {
  count = each(0..6)
  for combination in allowed(:constant(true), count) {
    expect Formula.one_of(first_conditions(count)).holds(combination)
      == (combination.count(on => on) == 1)
  }
}

test "a choice of one in forty is listed without trying every combination" {
  expect allowed(:one_of(first_conditions(40)), 40).size == 40
}

// One of the ways to say that `feature` is on just when `cause` holds.
fn tie(edit rng: Rng, feature: Str, cause: Str) -> Text {
  match rng.below(3) {
    0 => "({feature} implies {cause}) and ({cause} implies {feature})"
    1 => "({feature} and {cause} or not {feature} and not {cause})"
    else => "one_of(not {feature}, {cause})"
  }
}

// Each feature follows from the plans, or from the features before it.
test "conditions that follow from others cost little, in whatever order they come" (seed: u64) {
  var rng = random.new(seed), names: List<Text> = ["free", "basic", "gold"]
  var rules: List<Text> = ["one_of(free, basic, gold)"]
  for number in 0..40 {
    among = if seed % 2 == 0 { 3 } else { names.size }
    (one, other) = (names[rng.below(among)], names[rng.below(among)])
    operator = ["and", "or", "and not"][rng.below(3)]
    rules.push(tie(edit rng, "feature{number}", "({one} {operator} {other})"))
    names.push("feature{number}")
  }

  rng.shuffle(edit rules)
  if rng.below(2) == 0 { names.reverse() } else { rng.shuffle(edit names) }
  found = allowed(formula_parser.parse(rules.join(" and "), names), names.size)
  expect found.size == 3 and found.is_sorted()
}

// Each feature is on for about `percent` of the viewers.
fn random_table(
  edit rng: Rng,
  viewers: [Viewer],
  features: [Text],
  percent: Int = 50,
) -> FeatureTable {
  FeatureTable(viewers, features, (_, _) => rng.below(100) < percent)
}

// Features may be on for half the viewers, for a few or for none. Some have rules of their own too.
test "a table of features gives just its rows, at once, in whatever order it's declared" (
  seed: u64,
) {
  var rng = random.new(seed), questions = List<List<Text>>(), rules = List<Text>()
  for question in 0..=rng.below(3) {
    choices = numbered("decider{question}_", [1, 1, 2, 3][rng.below(4)])
    if choices.size > 1 { rules.push("one_of({choices.join(", ")})") }
    questions.push(choices)
  }

  (count, percent) = ([3, 30, 60, 200][rng.below(4)], each(0, 5, 50, 95))
  plans = random_table(edit rng, viewers_by(questions), numbered("feature", count), percent)
  rows = plans.rows
  rules += plans.rules
  for _ in 0..rng.below(2) * count {
    (one, other) = (rng.below(count), rng.below(count))
    if rows.all(row => not row[one].1 or row[other].1) {
      rules.push("(feature{one} implies feature{other})")
    }
  }

  var order: List<Size> = List.filled_by(rows[0].size, index => index)
  if rng.below(2) == 0 { rng.shuffle(edit order) }
  rng.shuffle(edit rules)
  rule = formula_parser.parse(rules.join(" and "), order.map(index => rows[0][index].0))
  expect allowed(rule, order.size) == rows.map(row => order.map(index => row[index].1)).sorted()
}

test "a table is quick if its lines go by names for the kinds of viewer" (seed: u64) {
  var rng = random.new(seed)
  (features, kinds) = (numbered("feature", 60), numbered("kind", 4))
  var rules = random_table(edit rng, viewers_by([kinds]), features).rules
  for index, viewer in viewers_by([["a"], ["b"]]) {
    rules.push(tie(edit rng, kinds[index], "({write_all_of(viewer.named)})"))
  }

  names = features + kinds + ["a", "b"]
  expect allowed(formula_parser.parse(rules.join(" and "), names), names.size).size == 4
}

test "a table is quick if each feature decides more conditions than its own deciders do" {
  var rng = random.new(1), names = numbered("feature", 24)
  var rules = random_table(edit rng, viewers_by([["a"], ["b"]]), names).rules
  for index in 0..24 {
    options = numbered("option{index}_", 30)
    rules += random_table(edit rng, viewers_by([["feature{index}"]]), options).rules
    names += options
  }

  names += ["a", "b"]
  expect allowed(formula_parser.parse(rules.join(" and "), names), names.size).size == 4
}
