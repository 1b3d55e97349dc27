import random { Rng }
import ./formula_parser

fn first_conditions(count: Size) -> List<Formula> {
  List.filled_by(count, index => Formula.condition(index))
}

test "with no conditions there's one combination, unless the rule is false" {
  expect allowed(:constant(true), 0) == [[]]
  expect allowed(:constant(false), 0).is_empty()
}

test "combinations come once each, with off before on" {
  expect allowed(:any_of(first_conditions(2)), 2) == [[false, true], [true, false], [true, true]]
}

test "a contradiction allows nothing" {
  expect allowed(:all_of([:condition(1), :negation(:condition(1))]), 3).is_empty()
}

test "one_of holds when exactly one choice does" {
  count = each(0..6)
  for combination in allowed(:constant(true), count) {
    expect Formula.one_of(first_conditions(count)).holds(combination)
      == (combination.count(on => on) == 1)
  }
}

test "a choice of one in forty is listed without trying every combination" {
  expect allowed(:one_of(first_conditions(40)), 40).size == 40
}

// One of the ways to say that `feature` is on just when `cause` holds.
fn tie(edit rng: Rng, feature: Str, cause: Str) -> Text {
  match rng.below(3) {
    0 => "({feature} implies {cause}) and ({cause} implies {feature})"
    1 => "({feature} and {cause} or not {feature} and not {cause})"
    else => "one_of(not {feature}, {cause})"
  }
}

// Each feature follows from the plans, or from the features before it.
test "conditions that follow from others cost little, in whatever order they come" (seed: u64) {
  var rng = random.new(seed), names: List<Text> = ["free", "basic", "gold"]
  var rules: List<Text> = ["one_of(free, basic, gold)"]
  for number in 0..40 {
    among = if seed % 2 == 0 { 3 } else { names.size }
    (one, other) = (names[rng.below(among)], names[rng.below(among)])
    operator = ["and", "or", "and not"][rng.below(3)]
    rules.push(tie(edit rng, "feature{number}", "({one} {operator} {other})"))
    names.push("feature{number}")
  }

  rng.shuffle(edit rules)
  if rng.below(2) == 0 { names.reverse() } else { rng.shuffle(edit names) }
  found = allowed(formula_parser.parse(rules.join(" and "), names), names.size)
  expect found.size == 3 and found.is_sorted()
}

// Conditions, each with its value.
type Settings = List<(Text, Bool)>

fn write_all_of(settings: Settings) -> Text {
  settings.map(((name, is_on)) => if is_on { name } else { "not {name}" }).join(" and ")
}

// A kind of viewer has a value for every decider. `named` has those that its line mentions.
data Kind { deciders: Settings = [], named: Settings = [] }

// Splits each kind of viewer by one condition, or by a choice of one among several.
fn split_kinds(kinds: [Kind], choices: [Text]) -> List<Kind> {
  answers: List<Kind> = if choices is [only] {
    [false, true].map(is_on => Kind { deciders: [(only, is_on)], named: [(only, is_on)] })
  } else {
    choices.map(chosen => Kind {
      deciders: choices.map(name => (name, name == chosen)),
      named: [(chosen, true)],
    })
  }

  kinds.flat_map(kind => answers.map(answer => Kind {
    deciders: kind.deciders + answer.deciders,
    named: kind.named + answer.named,
  }))
}

// Features may be on for half the viewers, for a few or for none. Some have rules of their own too.
test "a table of features gives just its rows, at once, in whatever order it's declared" (
  seed: u64,
) {
  var rng = random.new(seed), kinds: List<Kind> = [Kind {}], rules = List<Text>()
  for question in 0..=rng.below(3) {
    choices = List.filled_by([1, 1, 2, 3][rng.below(4)], choice => "decider{question}_{choice}")
    if choices.size > 1 { rules.push("one_of({choices.join(", ")})") }
    kinds = split_kinds(kinds, choices)
  }

  (count, percent) = ([3, 30, 60, 200][rng.below(4)], each(0, 5, 50, 95))
  var rows = List<Settings>()
  for kind in kinds {
    features: Settings =
      List.filled_by(count, index => ("feature{index}", rng.below(100) < percent))
    rules.push("({write_all_of(kind.named)} implies {write_all_of(features)})")
    rows.push(features + kind.deciders)
  }

  for _ in 0..rng.below(2) * count {
    (one, other) = (rng.below(count), rng.below(count))
    if rows.all(row => not row[one].1 or row[other].1) {
      rules.push("(feature{one} implies feature{other})")
    }
  }

  var order: List<Size> = List.filled_by(rows[0].size, index => index)
  if rng.below(2) == 0 { rng.shuffle(edit order) }
  rng.shuffle(edit rules)
  rule = formula_parser.parse(rules.join(" and "), order.map(index => rows[0][index].0))
  expect allowed(rule, order.size) == rows.map(row => order.map(index => row[index].1)).sorted()
}

// The lines that give `features` the values in each row, for the viewer that its formula describes.
fn table_lines(kinds: [Text], features: [Text], edit rng: Rng) -> List<Text> {
  kinds.map(
    viewer => "({viewer} implies {write_all_of(features.map(name => (name, rng.below(2) == 0)))})"
  )
}

const viewers: List<Text> = ["a and b", "a and not b", "not a and b", "not a and not b"]

fn numbered(prefix: Str, count: Size) -> List<Text> { List.filled_by(count, n => "{prefix}{n}") }

test "a table is quick if its lines go by names for the kinds of viewer" (seed: u64) {
  var rng = random.new(seed)
  (features, kinds) = (numbered("feature", 60), numbered("kind", 4))
  var rules = table_lines(kinds, features, edit rng)
  for index, kind in kinds { rules.push(tie(edit rng, kind, "({viewers[index]})")) }

  names = features + kinds + ["a", "b"]
  expect allowed(formula_parser.parse(rules.join(" and "), names), names.size).size == 4
}

test "a table is quick if each feature decides more conditions than its own deciders do" {
  var rng = random.new(1), names = numbered("feature", 24)
  var rules = table_lines(viewers, names, edit rng)
  for index in 0..24 {
    options = numbered("option{index}_", 30)
    rules += table_lines(["feature{index}", "not feature{index}"], options, edit rng)
    names += options
  }

  names += ["a", "b"]
  expect allowed(formula_parser.parse(rules.join(" and "), names), names.size).size == 4
}
