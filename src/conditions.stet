// Formulas over a screen's conditions, and the combinations that they allow.

// Whether each condition is on, in the order that they were declared.
pub type Combination = List<Bool>

pub type Formula =
  | constant(Bool)
  | condition(Size)
  | negation(Formula)
  | all_of(List<Formula>)
  | any_of(List<Formula>)
  | one_of(List<Formula>)

pub spec fn is_true(formula: Formula, combination: [Bool]) -> Bool {
  match formula {
    :constant(value) => value
    :condition(index) => index < combination.size and combination[index]
    :negation(inner) => not is_true(inner, combination)
    :all_of(parts) => parts.all(part => is_true(part, combination))
    :any_of(parts) => parts.any(part => is_true(part, combination))
    :one_of(choices) => choices.count(choice => is_true(choice, combination)) == 1
  }
}

pub fn Formula.holds(self, combination: [Bool]) -> Bool {
  claim result == is_true(self, combination)

  match self {
    :constant(value) => value
    :condition(index) => combination[index]
    :negation(inner) => not inner.holds(combination)
    :all_of(parts) => parts.all(part => part.holds(combination))
    :any_of(parts) => parts.any(part => part.holds(combination))
    :one_of(choices) => choices.count(choice => choice.holds(combination)) == 1
  }
}

// The combination has each value that's been decided. A none is a condition that's still open.
spec fn agrees(decided: [Bool?], whole: [Bool]) -> Bool {
  decided.size == whole.size and every index, value in decided {
    if value is some(is_on) { whole[index] == is_on }
  }
}

// The verdict on parts of which one with the `decisive` value settles the whole.
fn joint_verdict(parts: [Formula], decisive: Bool, decided: [Bool?]) -> Bool? {
  claim every whole: Combination {
    if agrees(decided, whole) and result is some(value) {
      (value == decisive) == parts.any(part => is_true(part, whole) == decisive)
    }
  }

  var is_open = false
  for part in parts {
    verdict = part.verdict(decided)
    if verdict == decisive { return decisive }
    if verdict is none { is_open = true }
  }

  if is_open { none } else { not decisive }
}

fn choice_verdict(choices: [Formula], decided: [Bool?]) -> Bool? {
  claim every whole: Combination {
    if agrees(decided, whole) and result is some(value) {
      value == (choices.count(choice => is_true(choice, whole)) == 1)
    }
  }

  var chosen = 0, open = 0
  for done, choice in choices {
    invariant every whole: Combination {
      if agrees(decided, whole) {
        chosen <= choices[..done].count(earlier => is_true(earlier, whole)) <= chosen + open
      }
    }

    verdict = choice.verdict(decided)
    if verdict == true { chosen += 1 }
    if verdict is none { open += 1 }
  }

  if chosen > 1 or open == 0 { chosen == 1 } else { none }
}

// The formula's value, or none if the conditions decided so far seem to leave it open.
fn Formula.verdict(self, decided: [Bool?]) -> Bool? {
  claim every whole: Combination {
    if agrees(decided, whole) and result is some(value) { is_true(self, whole) == value }
  }

  match self {
    :constant(value) => value
    :condition(index) => decided[index]
    :negation(inner) => not try inner.verdict(decided)
    :all_of(parts) => joint_verdict(parts, false, decided)
    :any_of(parts) => joint_verdict(parts, true, decided)
    :one_of(choices) => choice_verdict(choices, decided)
  }
}

fn Formula.count_mentions(self, edit mentions: [Int]) {
  match self {
    :constant(_) => {}
    :condition(index) => mentions[index] += 1
    :negation(inner) => inner.count_mentions(edit mentions)
    :all_of(parts) | :any_of(parts) | :one_of(parts) => for part in parts {
      part.count_mentions(edit mentions)
    }
  }
}

fn with_value(decided: [Bool?], condition: Size, is_on: Bool) -> List<Bool?> {
  var next = copy decided
  next[condition] = is_on
  next
}

// Whether the rule leaves an open condition at most one value.
fn is_forced(rule: Formula, decided: [Bool?], condition: Size) -> Bool {
  [false, true].any(is_on => rule.verdict(with_value(decided, condition, is_on)) == false)
}

// Chooses a condition that's forced, or else the one that the rule mentions most. Any open one
// would give the same combinations, but these lead into few dead ends.
fn next_to_decide(rule: Formula, mentions: [Int], decided: [Bool?]) -> Size? {
  claim if result is none { not decided.has(none) }

  var best: Size? = none
  for condition, value in decided {
    if value is not none { continue }
    if is_forced(rule, decided, condition) { return condition }
    if best is some(other) and mentions[other] >= mentions[condition] { continue }
    best = condition
  }

  best
}

// It has each combination of `count` conditions that meets the rule, once, and no other.
pub spec fn lists_allowed(combinations: [Combination], rule: Formula, count: Size) -> Bool {
  combinations.all_distinct(combination => combination)
    and (every found in combinations { found.size == count and is_true(rule, found) })
    and every whole: Combination {
      if whole.size == count and is_true(rule, whole) { combinations.has(whole) }
    }
}

// Lists the combinations of `count` conditions that meet the rule, with off before on. Since it
// prunes as it goes, a choice of one in forty doesn't take 2^40 tries.
pub fn allowed(rule: Formula, count: Size) -> List<Combination> {
  claim lists_allowed(result, rule, count)

  var mentions = List.filled(count, 0)
  rule.count_mentions(edit mentions)

  var found = Set<Combination>(), waiting: List<List<Bool?>> = [List.filled(count, none)]
  while waiting.pop() is some(decided) {
    invariant every start in waiting { start.size == count }
    invariant every whole in found { whole.size == count and is_true(rule, whole) }
    invariant every whole: Combination {
      if whole.size == count and is_true(rule, whole) {
        found.has(whole) or any start in waiting { agrees(start, whole) }
      }
    }

    if rule.verdict(decided) == false { continue }

    if next_to_decide(rule, mentions, decided) is some(condition) {
      waiting.push(with_value(decided, condition, false))
      waiting.push(with_value(decided, condition, true))
    } else {
      complete = decided.map(value => value == true)
      if rule.holds(complete) { found.add(complete) }
    }
  }

  found.keys().sorted()
}
