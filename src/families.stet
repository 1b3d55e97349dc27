// A family is the combinations that agree on every fixed condition. Any one of a family can turn
// into any other, since conditions that exclude each other have to change together.
import ./conditions { Combination }
import ./screen { Screen }

pub spec fn agree_on_fixed(screen: Screen, one: [Bool], other: [Bool]) -> Bool {
  every index, condition in screen.conditions {
    if condition.is_fixed { one.get(index) == other.get(index) }
  }
}

pub spec fn are_families(families: [Size], screen: Screen, combinations: [Combination]) -> Bool {
  families.size == combinations.size and every one in 0..families.size {
    every other in 0..families.size {
      (families[one] == families[other])
        == agree_on_fixed(screen, combinations[one], combinations[other])
    }
  }
}

// `fixed` is the combination with every condition that can change turned off.
spec fn is_fixed_part(screen: Screen, fixed: [Bool], combination: [Bool]) -> Bool {
  fixed.size == screen.conditions.size
    and fixed.size <= combination.size
    and every index in 0..fixed.size {
      fixed[index] == (combination[index] and screen.conditions[index].is_fixed)
    }
}

// Gives the same number to the combinations of a family, counting up from 0.
pub fn number_families(screen: Screen, combinations: [Combination]) -> List<Size> {
  claim are_families(result, screen, combinations)

  var numbers = Map<List<Bool>, Size>(), families = List<Size>()
  spec var keys: List<List<Bool>> = []
  for done, combination in combinations {
    invariant every _, number in numbers { number < numbers.size }
    invariant every one, number in numbers {
      every other, same in numbers {
        if number == same { one == other }
      }
    }

    invariant families.size == keys.size == done and every index, key in keys {
      numbers.get(key) == families[index] and is_fixed_part(screen, key, combinations[index])
    }

    fixed = List.filled_by(
      screen.conditions.size,
      index => combination[index] and screen.conditions[index].is_fixed,
    )
    spec keys = keys + [fixed]
    families.push(numbers.get_or_insert(fixed, numbers.size))
  }

  families
}
