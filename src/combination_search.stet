// Finds the combinations that a screen's `require` lines allow.
//
// The answer is right because of this file: the search tries both values of every condition, and
// tests each whole combination by the rule. Its two parts only make it quick. search_pruning drops
// a branch early, and is proved never to drop an allowed combination. search_order chooses which
// condition to decide next, and any choice gives the same answer.
import ./conditions { Combination, Formula, is_true }

part search_order, search_pruning

// The combination has each value that's been decided. A none is a condition that's still open.
spec fn agrees(decided: [Bool?], whole: [Bool]) -> Bool {
  decided.size == whole.size and every index, value in decided {
    if value is some(is_on) { whole[index] == is_on }
  }
}

fn with_value(decided: [Bool?], condition: Size, is_on: Bool) -> List<Bool?> {
  var next = copy decided
  next[condition] = is_on
  next
}

// It has each combination of `count` conditions that meets the rule, once, and no other.
pub spec fn lists_allowed(combinations: [Combination], rule: Formula, count: Size) -> Bool {
  combinations.all_distinct(combination => combination)
    and (every found in combinations { found.size == count and is_true(rule, found) })
    and every whole: Combination {
      if whole.size == count and is_true(rule, whole) { combinations.has(whole) }
    }
}

// Lists the combinations of `count` conditions that meet the rule, with off before on. Since it
// prunes as it goes, a choice of one in forty doesn't take 2^40 tries.
pub fn allowed(rule: Formula, count: Size) -> List<Combination> {
  claim lists_allowed(result, rule, count)

  var weights = List.filled(count, 0)
  weigh_mentions(rule, true, 1, edit weights)

  var found = Set<Combination>(), waiting: List<List<Bool?>> = [List.filled(count, none)]
  while waiting.pop() is some(decided) {
    invariant every start in waiting { start.size == count }
    invariant every whole in found { whole.size == count and is_true(rule, whole) }
    invariant every whole: Combination {
      if whole.size == count and is_true(rule, whole) {
        found.has(whole) or any start in waiting { agrees(start, whole) }
      }
    }

    if next_to_decide(rule, weights, decided) is some(condition) {
      before = waiting.size
      for is_on in [false, true] {
        next = with_value(decided, condition, is_on)
        if not rules_out(rule, next) { waiting.push(next) }
      }

      // A condition that has no value left is decided sooner from now on, so that the same dead
      // end isn't met under every setting of the others. It gains about what a mention can weigh.
      if waiting.size == before { weights[condition] += count }
    } else {
      complete = decided.map(value => value == true)
      if rule.holds(complete) { found.add(complete) }
    }
  }

  found.keys().sorted()
}
