// Formulas over a screen's conditions, and the combinations that they allow.

// Whether each condition is on, in the order that they were declared.
pub type Combination = List<Bool>

pub type Formula =
  | constant(Bool)
  | condition(Size)
  | negation(Formula)
  | all_of(List<Formula>)
  | any_of(List<Formula>)
  | one_of(List<Formula>)

pub spec fn is_true(formula: Formula, combination: [Bool]) -> Bool {
  match formula {
    :constant(value) => value
    :condition(index) => index < combination.size and combination[index]
    :negation(inner) => not is_true(inner, combination)
    :all_of(parts) => parts.all(part => is_true(part, combination))
    :any_of(parts) => parts.any(part => is_true(part, combination))
    :one_of(choices) => choices.count(choice => is_true(choice, combination)) == 1
  }
}

pub fn Formula.holds(self, combination: [Bool]) -> Bool {
  claim result == is_true(self, combination)

  match self {
    :constant(value) => value
    :condition(index) => combination[index]
    :negation(inner) => not inner.holds(combination)
    :all_of(parts) => parts.all(part => part.holds(combination))
    :any_of(parts) => parts.any(part => part.holds(combination))
    :one_of(choices) => choices.count(choice => choice.holds(combination)) == 1
  }
}

// The verdict on parts of which one with the `decisive` value settles the whole.
fn joint_verdict(parts: [Formula], decisive: Bool, decided: [Bool]) -> Bool? {
  claim every whole: Combination {
    if decided.is_prefix_of(whole) and result is some(value) {
      (value == decisive) == parts.any(part => is_true(part, whole) == decisive)
    }
  }

  var is_open = false
  for part in parts {
    verdict = part.verdict(decided)
    if verdict == decisive { return decisive }
    if verdict is none { is_open = true }
  }

  if is_open { none } else { not decisive }
}

fn choice_verdict(choices: [Formula], decided: [Bool]) -> Bool? {
  claim every whole: Combination {
    if decided.is_prefix_of(whole) and result is some(value) {
      value == (choices.count(choice => is_true(choice, whole)) == 1)
    }
  }

  var chosen = 0, open = 0
  for done, choice in choices {
    invariant every whole: Combination {
      if decided.is_prefix_of(whole) {
        chosen <= choices[..done].count(earlier => is_true(earlier, whole)) <= chosen + open
      }
    }

    verdict = choice.verdict(decided)
    if verdict == true { chosen += 1 }
    if verdict is none { open += 1 }
  }

  if chosen > 1 or open == 0 { chosen == 1 } else { none }
}

// The formula's value, or none if the conditions decided so far seem to leave it open.
fn Formula.verdict(self, decided: [Bool]) -> Bool? {
  claim every whole: Combination {
    if decided.is_prefix_of(whole) and result is some(value) { is_true(self, whole) == value }
  }

  match self {
    :constant(value) => value
    :condition(index) => decided.get(index)
    :negation(inner) => not try inner.verdict(decided)
    :all_of(parts) => joint_verdict(parts, false, decided)
    :any_of(parts) => joint_verdict(parts, true, decided)
    :one_of(choices) => choice_verdict(choices, decided)
  }
}

spec fn are_distinct(combinations: [Combination]) -> Bool {
  combinations.all_distinct(combination => combination)
}

// Decides one more condition each way, and drops the starts that can no longer meet the rule.
fn decide_next(rule: Formula, starts: [Combination]) -> List<Combination> {
  claim every next in result {
    any start in starts { next.size == start.size + 1 }
  }

  claim every whole: Combination {
    every start in starts {
      if is_true(rule, whole) and start.size < whole.size and start.is_prefix_of(whole) {
        result.has(whole[..start.size + 1])
      }
    }
  }

  claim if are_distinct(starts) { are_distinct(result) }

  var longer = List<Combination>()
  for done, start in starts {
    invariant every next in longer {
      any earlier in starts[..done] {
        next.size == earlier.size + 1 and next[..earlier.size] == earlier
      }
    }

    off = start + [false]
    on = start + [true]
    if rule.verdict(off) != false { longer.push(off) }
    if rule.verdict(on) != false { longer.push(on) }
  }

  longer
}

// It has each combination of `count` conditions that meets the rule, once, and no other.
pub spec fn lists_allowed(combinations: [Combination], rule: Formula, count: Size) -> Bool {
  are_distinct(combinations)
    and (every found in combinations { found.size == count and is_true(rule, found) })
    and every whole: Combination {
      if whole.size == count and is_true(rule, whole) { combinations.has(whole) }
    }
}

// Lists the combinations of `count` conditions that meet the rule, with off before on. Since it
// prunes as it goes, a choice of one in forty doesn't take 2^40 tries.
pub fn allowed(rule: Formula, count: Size) -> List<Combination> {
  claim lists_allowed(result, rule, count)

  var starts: List<Combination> = [[]]
  for decided in 0..count {
    invariant every start in starts { start.size == decided }
    invariant every whole: Combination {
      if whole.size == count and is_true(rule, whole) { starts.has(whole[..decided]) }
    }

    starts = decide_next(rule, starts)
  }

  starts.filter(start => rule.holds(start))
}
