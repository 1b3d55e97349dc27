// Formulas over a screen's conditions, and the combinations that they allow.

// Whether each condition is on, in the order that they were declared.
pub type Combination = List<Bool>

pub type Formula =
  | constant(Bool)
  | condition(Size)
  | negation(Formula)
  | both(Formula, Formula)
  | either(Formula, Formula)

pub spec fn is_true(formula: Formula, combination: [Bool]) -> Bool {
  match formula {
    :constant(value) => value
    :condition(index) => index < combination.size and combination[index]
    :negation(inner) => not is_true(inner, combination)
    :both(left, right) => is_true(left, combination) and is_true(right, combination)
    :either(left, right) => is_true(left, combination) or is_true(right, combination)
  }
}

pub fn Formula.holds(self, combination: [Bool]) -> Bool {
  claim result == is_true(self, combination)

  match self {
    :constant(value) => value
    :condition(index) => combination[index]
    :negation(inner) => not inner.holds(combination)
    :both(left, right) => left.holds(combination) and right.holds(combination)
    :either(left, right) => left.holds(combination) or right.holds(combination)
  }
}

spec fn count_true(choices: [Formula], combination: [Bool]) -> Int {
  choices.count(choice => is_true(choice, combination))
}

// Returns a formula that holds when exactly one of the choices does.
pub fn one_of(choices: [Formula]) -> Formula {
  claim every combination: Combination {
    is_true(result, combination) == (count_true(choices, combination) == 1)
  }

  var no_choice: Formula = :constant(true), one_choice: Formula = :constant(false)
  for done, choice in choices {
    invariant every combination: Combination {
      is_true(no_choice, combination) == (count_true(choices[..done], combination) == 0)
        and is_true(one_choice, combination) == (count_true(choices[..done], combination) == 1)
    }

    one_choice = :either(:both(:negation(choice), one_choice), :both(choice, no_choice))
    no_choice = :both(:negation(choice), no_choice)
  }

  one_choice
}

// Returns false only if the conditions decided so far rule out the wanted value.
fn Formula.could_be(self, wanted: Bool, decided: [Bool]) -> Bool {
  claim every whole: Combination {
    if decided.is_prefix_of(whole) and is_true(self, whole) == wanted { result }
  }

  match self {
    :constant(value) => value == wanted
    :condition(index) => index >= decided.size or decided[index] == wanted
    :negation(inner) => inner.could_be(not wanted, decided)
    :both(left, right) if wanted => left.could_be(true, decided) and right.could_be(true, decided)
    :both(left, right) => left.could_be(false, decided) or right.could_be(false, decided)
    :either(left, right) if wanted => left.could_be(true, decided) or right.could_be(true, decided)
    :either(left, right) => left.could_be(false, decided) and right.could_be(false, decided)
  }
}

spec fn are_distinct(combinations: [Combination]) -> Bool {
  combinations.all_distinct(combination => combination)
}

// Decides one more condition each way, and drops the starts that can no longer meet the rule.
fn decide_next(rule: Formula, starts: [Combination]) -> List<Combination> {
  claim every next in result {
    any start in starts { next.size == start.size + 1 }
  }

  claim every whole: Combination {
    every start in starts {
      if is_true(rule, whole) and start.size < whole.size and start.is_prefix_of(whole) {
        result.has(whole[..start.size + 1])
      }
    }
  }

  claim if are_distinct(starts) { are_distinct(result) }

  var longer = List<Combination>()
  for done, start in starts {
    invariant every next in longer {
      any earlier in starts[..done] {
        next.size == earlier.size + 1 and next[..earlier.size] == earlier
      }
    }

    off = start + [false]
    on = start + [true]
    if rule.could_be(true, off) { longer.push(off) }
    if rule.could_be(true, on) { longer.push(on) }
  }

  longer
}

// It has each combination of `count` conditions that meets the rule, once, and no other.
pub spec fn lists_allowed(combinations: [Combination], rule: Formula, count: Size) -> Bool {
  are_distinct(combinations)
    and (every found in combinations { found.size == count and is_true(rule, found) })
    and every whole: Combination {
      if whole.size == count and is_true(rule, whole) { combinations.has(whole) }
    }
}

// Lists the combinations of `count` conditions that meet the rule, with off before on. Since it
// prunes as it goes, a choice of one in forty doesn't take 2^40 tries.
pub fn allowed(rule: Formula, count: Size) -> List<Combination> {
  claim lists_allowed(result, rule, count)

  var starts: List<Combination> = [[]]
  for decided in 0..count {
    invariant every start in starts { start.size == decided }
    invariant every whole: Combination {
      if whole.size == count and is_true(rule, whole) { starts.has(whole[..decided]) }
    }

    starts = decide_next(rule, starts)
  }

  starts.filter(start => rule.holds(start))
}
