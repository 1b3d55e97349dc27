// Formulas over a screen's conditions, and the combinations that they allow.

// Whether each condition is on, in the order that they were declared.
pub type Combination = List<Bool>

pub type Formula =
  | constant(Bool)
  | condition(Size)
  | negation(Formula)
  | all_of(List<Formula>)
  | any_of(List<Formula>)
  | one_of(List<Formula>)

pub spec fn is_true(formula: Formula, combination: [Bool]) -> Bool {
  match formula {
    :constant(value) => value
    :condition(index) => index < combination.size and combination[index]
    :negation(inner) => not is_true(inner, combination)
    :all_of(parts) => parts.all(part => is_true(part, combination))
    :any_of(parts) => parts.any(part => is_true(part, combination))
    :one_of(choices) => choices.count(choice => is_true(choice, combination)) == 1
  }
}

pub fn Formula.holds(self, combination: [Bool]) -> Bool {
  claim result == is_true(self, combination)

  match self {
    :constant(value) => value
    :condition(index) => combination[index]
    :negation(inner) => not inner.holds(combination)
    :all_of(parts) => parts.all(part => part.holds(combination))
    :any_of(parts) => parts.any(part => part.holds(combination))
    :one_of(choices) => choices.count(choice => choice.holds(combination)) == 1
  }
}

// The combination has each value that's been decided. A none is a condition that's still open.
spec fn agrees(decided: [Bool?], whole: [Bool]) -> Bool {
  decided.size == whole.size and every index, value in decided {
    if value is some(is_on) { whole[index] == is_on }
  }
}

// The verdict on parts of which one with the `decisive` value settles the whole.
fn joint_verdict(parts: [Formula], decisive: Bool, decided: [Bool?]) -> Bool? {
  claim every whole: Combination {
    if agrees(decided, whole) and result is some(value) {
      (value == decisive) == parts.any(part => is_true(part, whole) == decisive)
    }
  }

  var is_open = false
  for part in parts {
    verdict = part.verdict(decided)
    if verdict == decisive { return decisive }
    if verdict is none { is_open = true }
  }

  if is_open { none } else { not decisive }
}

fn choice_verdict(choices: [Formula], decided: [Bool?]) -> Bool? {
  claim every whole: Combination {
    if agrees(decided, whole) and result is some(value) {
      value == (choices.count(choice => is_true(choice, whole)) == 1)
    }
  }

  var chosen = 0, open = 0
  for done, choice in choices {
    invariant every whole: Combination {
      if agrees(decided, whole) {
        chosen <= choices[..done].count(earlier => is_true(earlier, whole)) <= chosen + open
      }
    }

    verdict = choice.verdict(decided)
    if verdict == true { chosen += 1 }
    if verdict is none { open += 1 }
  }

  if chosen > 1 or open == 0 { chosen == 1 } else { none }
}

// The formula's value, or none if the conditions decided so far seem to leave it open.
fn Formula.verdict(self, decided: [Bool?]) -> Bool? {
  claim every whole: Combination {
    if agrees(decided, whole) and result is some(value) { is_true(self, whole) == value }
  }

  match self {
    :constant(value) => value
    :condition(index) => decided[index]
    :negation(inner) => not try inner.verdict(decided)
    :all_of(parts) => joint_verdict(parts, false, decided)
    :any_of(parts) => joint_verdict(parts, true, decided)
    :one_of(choices) => choice_verdict(choices, decided)
  }
}

// For an `all_of` or an `any_of`, whether one part with the `wanted` value gives it that value.
fn Formula.is_met_by_one_part(self, wanted: Bool) -> Bool { (self is :any_of(_)) == wanted }

// Whether the verdict goes against `wanted`. This is quicker than working the verdict out, since it
// skips the right of an `implies` while the left is open.
fn Formula.rules_out(self, wanted: Bool, decided: [Bool?]) -> Bool {
  claim every whole: Combination {
    if agrees(decided, whole) and result { is_true(self, whole) != wanted }
  }

  match self {
    :condition(index) => decided[index] == some(not wanted)
    :negation(inner) => inner.rules_out(not wanted, decided)
    :all_of(parts) | :any_of(parts) => if @is_met_by_one_part(wanted) {
      parts.all(part => part.rules_out(wanted, decided))
    } else {
      parts.any(part => part.rules_out(wanted, decided))
    }
    :constant(_) | :one_of(_) => @verdict(decided) == some(not wanted)
  }
}

// How many things all have to be so, at most, for the formula to have the `wanted` value.
fn Formula.demands(self, wanted: Bool) -> Int {
  match self {
    :constant(_) | :condition(_) | :one_of(_) => 1
    :negation(inner) => inner.demands(not wanted)
    :all_of(parts) | :any_of(parts) => if @is_met_by_one_part(wanted) {
      parts.map(part => part.demands(wanted)).max() else 1
    } else {
      max(parts.sum(part => part.demands(wanted)), 1)
    }
  }
}

// Adds `weight` for each mention of a condition. A mention counts for more if it can waive many
// demands at once, as those on the left of `gold and kids implies f1 and f2 and f3` can.
fn Formula.weigh_mentions(self, wanted: Bool, weight: Int, edit weights: [Int]) {
  match self {
    :constant(_) => {}
    :condition(index) => weights[index] += weight
    :negation(inner) => inner.weigh_mentions(not wanted, weight, edit weights)
    :all_of(parts) | :any_of(parts) if @is_met_by_one_part(wanted) => {
      most = @demands(wanted)
      for part in parts {
        part.weigh_mentions(wanted, weight * (most / part.demands(wanted)), edit weights)
      }
    }
    :all_of(parts) | :any_of(parts) | :one_of(parts) => for part in parts {
      part.weigh_mentions(wanted, weight, edit weights)
    }
  }
}

fn with_value(decided: [Bool?], condition: Size, is_on: Bool) -> List<Bool?> {
  var next = copy decided
  next[condition] = is_on
  next
}

// Whether the rule leaves an open condition at most one value.
fn is_forced(rule: Formula, decided: [Bool?], condition: Size) -> Bool {
  [false, true].any(is_on => rule.rules_out(true, with_value(decided, condition, is_on)))
}

// Chooses a condition that's forced, or else the one whose mentions weigh most. Any open one
// would give the same combinations, but these lead into few dead ends.
fn next_to_decide(rule: Formula, weights: [Int], decided: [Bool?]) -> Size? {
  claim if result is none { not decided.has(none) }

  var best: Size? = none
  for condition, value in decided {
    if value is not none { continue }
    if is_forced(rule, decided, condition) { return condition }
    if best is some(other) and weights[other] >= weights[condition] { continue }
    best = condition
  }

  best
}

// It has each combination of `count` conditions that meets the rule, once, and no other.
pub spec fn lists_allowed(combinations: [Combination], rule: Formula, count: Size) -> Bool {
  combinations.all_distinct(combination => combination)
    and (every found in combinations { found.size == count and is_true(rule, found) })
    and every whole: Combination {
      if whole.size == count and is_true(rule, whole) { combinations.has(whole) }
    }
}

// Lists the combinations of `count` conditions that meet the rule, with off before on. Since it
// prunes as it goes, a choice of one in forty doesn't take 2^40 tries.
pub fn allowed(rule: Formula, count: Size) -> List<Combination> {
  claim lists_allowed(result, rule, count)

  var weights = List.filled(count, 0)
  rule.weigh_mentions(true, 1, edit weights)

  var found = Set<Combination>(), waiting: List<List<Bool?>> = [List.filled(count, none)]
  while waiting.pop() is some(decided) {
    invariant every start in waiting { start.size == count }
    invariant every whole in found { whole.size == count and is_true(rule, whole) }
    invariant every whole: Combination {
      if whole.size == count and is_true(rule, whole) {
        found.has(whole) or any start in waiting { agrees(start, whole) }
      }
    }

    if next_to_decide(rule, weights, decided) is some(condition) {
      before = waiting.size
      for is_on in [false, true] {
        next = with_value(decided, condition, is_on)
        if not rule.rules_out(true, next) { waiting.push(next) }
      }

      // A condition that has no value left is decided sooner from now on, so that the same dead
      // end isn't met under every setting of the others. It gains about what a mention can weigh.
      if waiting.size == before { weights[condition] += count }
    } else {
      complete = decided.map(value => value == true)
      if rule.holds(complete) { found.add(complete) }
    }
  }

  found.keys().sorted()
}
