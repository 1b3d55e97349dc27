// Which condition the search decides next. This affects its speed, and never its answer.
part of combination_search

// For an `all_of` or an `any_of`, whether one part with the `wanted` value gives it that value.
fn is_met_by_one_part(formula: Formula, wanted: Bool) -> Bool { (formula is :any_of(_)) == wanted }

// How many things all have to be so, at most, for the formula to have the `wanted` value.
fn demands(formula: Formula, wanted: Bool) -> Int {
  match formula {
    :constant(_) | :condition(_) | :one_of(_) => 1
    :negation(inner) => demands(inner, not wanted)
    :all_of(parts) | :any_of(parts) => if is_met_by_one_part(formula, wanted) {
      parts.map(part => demands(part, wanted)).max() else 1
    } else {
      max(parts.sum(part => demands(part, wanted)), 1)
    }
  }
}

// Adds `weight` for each mention of a condition. A mention counts for more if it can waive many
// demands at once, as those on the left of `gold and kids implies f1 and f2 and f3` can.
fn weigh_mentions(formula: Formula, wanted: Bool, weight: Int, edit weights: [Int]) {
  match formula {
    :constant(_) => {}
    :condition(index) => weights[index] += weight
    :negation(inner) => weigh_mentions(inner, not wanted, weight, edit weights)
    :all_of(parts) | :any_of(parts) if is_met_by_one_part(formula, wanted) => {
      most = demands(formula, wanted)
      for part in parts {
        weigh_mentions(part, wanted, weight * (most / demands(part, wanted)), edit weights)
      }
    }
    :all_of(parts) | :any_of(parts) | :one_of(parts) => for part in parts {
      weigh_mentions(part, wanted, weight, edit weights)
    }
  }
}

// Whether the rule leaves an open condition at most one value.
fn is_forced(rule: Formula, decided: [Bool?], condition: Size) -> Bool {
  [false, true].any(is_on => rules_out(rule, with_value(decided, condition, is_on)))
}

// Chooses a condition that's forced, or else the one whose mentions weigh most. Any open one
// would give the same combinations, but these lead into few dead ends.
fn next_to_decide(rule: Formula, weights: [Int], decided: [Bool?]) -> Size? {
  claim if result is none { not decided.has(none) }

  var best: Size? = none
  for condition, value in decided {
    if value is not none { continue }
    if is_forced(rule, decided, condition) { return condition }
    if best is some(other) and weights[other] >= weights[condition] { continue }
    best = condition
  }

  best
}
