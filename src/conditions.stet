// Formulas over a screen's conditions, and the combinations that they allow.

// Whether each condition is on, in the order that they were declared.
pub type Combination = List<Bool>

pub type Formula =
  | constant(Bool)
  | condition(Size)
  | negation(Formula)
  | both(Formula, Formula)
  | either(Formula, Formula)
  | one_of(List<Formula>)

pub spec fn is_true(formula: Formula, combination: [Bool]) -> Bool {
  match formula {
    :constant(value) => value
    :condition(index) => index < combination.size and combination[index]
    :negation(inner) => not is_true(inner, combination)
    :both(left, right) => is_true(left, combination) and is_true(right, combination)
    :either(left, right) => is_true(left, combination) or is_true(right, combination)
    :one_of(choices) => choices.count(choice => is_true(choice, combination)) == 1
  }
}

pub fn Formula.holds(self, combination: [Bool]) -> Bool {
  claim result == is_true(self, combination)

  match self {
    :constant(value) => value
    :condition(index) => combination[index]
    :negation(inner) => not inner.holds(combination)
    :both(left, right) => left.holds(combination) and right.holds(combination)
    :either(left, right) => left.holds(combination) or right.holds(combination)
    :one_of(choices) => choices.count(choice => choice.holds(combination)) == 1
  }
}

// How many of some formulas are sure to hold, and how many still might.
data Tally { sure: Size, possible: Size }

fn tally(formulas: [Formula], decided: [Bool]) -> Tally {
  claim every whole: Combination {
    if decided.is_prefix_of(whole) {
      result.sure <= formulas.count(formula => is_true(formula, whole)) <= result.possible
    }
  }

  var sure: Size = 0, possible: Size = 0
  for formula in formulas {
    verdict = formula.verdict(decided)
    if verdict == true { sure += 1 }
    if verdict != false { possible += 1 }
  }

  Tally { sure, possible }
}

fn verdict_from(is_sure: Bool, is_possible: Bool) -> Bool? {
  if is_sure { true } else if is_possible { none } else { false }
}

// The formula's value, or none if the conditions decided so far seem to leave it open.
fn Formula.verdict(self, decided: [Bool]) -> Bool? {
  claim every whole: Combination {
    if decided.is_prefix_of(whole) and result is some(value) { is_true(self, whole) == value }
  }

  match self {
    :constant(value) => value
    :condition(index) => decided.get(index)
    :negation(inner) => not try inner.verdict(decided)
    :both(left, right) => {
      (one, other) = (left.verdict(decided), right.verdict(decided))
      verdict_from(one == true and other == true, one != false and other != false)
    }
    :either(left, right) => {
      (one, other) = (left.verdict(decided), right.verdict(decided))
      verdict_from(one == true or other == true, one != false or other != false)
    }
    :one_of(choices) => {
      Tally { sure, possible } = tally(choices, decided)
      verdict_from(sure == 1 and possible == 1, sure <= 1 <= possible)
    }
  }
}

spec fn are_distinct(combinations: [Combination]) -> Bool {
  combinations.all_distinct(combination => combination)
}

// Decides one more condition each way, and drops the starts that can no longer meet the rule.
fn decide_next(rule: Formula, starts: [Combination]) -> List<Combination> {
  claim every next in result {
    any start in starts { next.size == start.size + 1 }
  }

  claim every whole: Combination {
    every start in starts {
      if is_true(rule, whole) and start.size < whole.size and start.is_prefix_of(whole) {
        result.has(whole[..start.size + 1])
      }
    }
  }

  claim if are_distinct(starts) { are_distinct(result) }

  var longer = List<Combination>()
  for done, start in starts {
    invariant every next in longer {
      any earlier in starts[..done] {
        next.size == earlier.size + 1 and next[..earlier.size] == earlier
      }
    }

    off = start + [false]
    on = start + [true]
    if rule.verdict(off) != false { longer.push(off) }
    if rule.verdict(on) != false { longer.push(on) }
  }

  longer
}

// It has each combination of `count` conditions that meets the rule, once, and no other.
pub spec fn lists_allowed(combinations: [Combination], rule: Formula, count: Size) -> Bool {
  are_distinct(combinations)
    and (every found in combinations { found.size == count and is_true(rule, found) })
    and every whole: Combination {
      if whole.size == count and is_true(rule, whole) { combinations.has(whole) }
    }
}

// Lists the combinations of `count` conditions that meet the rule, with off before on. Since it
// prunes as it goes, a choice of one in forty doesn't take 2^40 tries.
pub fn allowed(rule: Formula, count: Size) -> List<Combination> {
  claim lists_allowed(result, rule, count)

  var starts: List<Combination> = [[]]
  for decided in 0..count {
    invariant every start in starts { start.size == decided }
    invariant every whole: Combination {
      if whole.size == count and is_true(rule, whole) { starts.has(whole[..decided]) }
    }

    starts = decide_next(rule, starts)
  }

  starts.filter(start => rule.holds(start))
}
