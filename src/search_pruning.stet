// Whether the conditions decided so far already break the rule.
part of combination_search

// Most parts are plain conditions, and a call would cost more than looking one up.
inline fn part_verdict(part: Formula, decided: [Bool?], sought: Bool?) -> Bool? {
  if part is :condition(index) { decided[index] } else { verdict(part, decided, sought) }
}

// The verdict on parts of which one with the `decisive` value settles the whole.
fn joint_verdict(parts: [Formula], decisive: Bool, decided: [Bool?], sought: Bool?) -> Bool? {
  claim every whole: Combination {
    if agrees(decided, whole) and result is some(value) {
      (value == decisive) == parts.any(part => is_true(part, whole) == decisive)
    }
  }

  var is_open = false
  for part in parts {
    found = part_verdict(part, decided, sought)
    if found == decisive { return decisive }
    if found is not none { continue }

    // The other value takes every part, so one that's open puts it out of the question.
    if sought == some(not decisive) { return none }

    is_open = true
  }

  if is_open { none } else { not decisive }
}

fn choice_verdict(choices: [Formula], decided: [Bool?]) -> Bool? {
  claim every whole: Combination {
    if agrees(decided, whole) and result is some(value) {
      value == (choices.count(choice => is_true(choice, whole)) == 1)
    }
  }

  var chosen = 0, open = 0
  for done, choice in choices {
    invariant every whole: Combination {
      if agrees(decided, whole) {
        chosen <= choices[..done].count(earlier => is_true(earlier, whole)) <= chosen + open
      }
    }

    found = part_verdict(choice, decided, sought: none)
    if found == true { chosen += 1 }
    if found is none { open += 1 }
  }

  if chosen > 1 or open == 0 { chosen == 1 } else { none }
}

// The formula's value, or none if the conditions decided so far seem to leave it open. A caller
// that only cares about one value passes it as `sought`, and may then get none in place of the
// other. That saves looking at the right of an `implies` while its left is open.
fn verdict(formula: Formula, decided: [Bool?], sought: Bool?) -> Bool? {
  claim every whole: Combination {
    if agrees(decided, whole) and result is some(value) { is_true(formula, whole) == value }
  }

  match formula {
    :constant(value) => value
    :condition(index) => decided[index]
    :negation(inner) => not try part_verdict(inner, decided, sought.map(value => not value))
    :all_of(parts) => joint_verdict(parts, false, decided, sought)
    :any_of(parts) => joint_verdict(parts, true, decided, sought)
    :one_of(choices) => choice_verdict(choices, decided)
  }
}

fn rules_out(rule: Formula, decided: [Bool?]) -> Bool {
  claim every whole: Combination {
    if agrees(decided, whole) and result { not is_true(rule, whole) }
  }

  verdict(rule, decided, sought: false) == false
}
