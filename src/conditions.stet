// Formulas over a screen's conditions, and what they mean.

// Whether each condition is on, in the order that they were declared.
pub type Combination = List<Bool>

pub type Formula =
  | constant(Bool)
  | condition(Size)
  | negation(Formula)
  | all_of(List<Formula>)
  | any_of(List<Formula>)
  | one_of(List<Formula>)

pub spec fn is_true(formula: Formula, combination: [Bool]) -> Bool {
  match formula {
    :constant(value) => value
    :condition(index) => index < combination.size and combination[index]
    :negation(inner) => not is_true(inner, combination)
    :all_of(parts) => parts.all(part => is_true(part, combination))
    :any_of(parts) => parts.any(part => is_true(part, combination))
    :one_of(choices) => choices.count(choice => is_true(choice, combination)) == 1
  }
}

pub fn Formula.holds(self, combination: [Bool]) -> Bool {
  claim result == is_true(self, combination)

  match self {
    :constant(value) => value
    :condition(index) => combination[index]
    :negation(inner) => not inner.holds(combination)
    :all_of(parts) => parts.all(part => part.holds(combination))
    :any_of(parts) => parts.any(part => part.holds(combination))
    :one_of(choices) => choices.count(choice => choice.holds(combination)) == 1
  }
}
