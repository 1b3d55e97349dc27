// How many presses an important button takes, across the combinations.
import ./findings { Route, Sighting }
import ./inspect
import ./routes { Routes }

// `longest` is the shortest route in `worst_combination`, the first where it takes the most
// presses.
pub data Spread { fewest: Size, longest: Route, worst_combination: Size }

pub data PressCount {
  button: Size,
  budget: Int?,
  reached_in: List<Size> = [],
  spread: Spread? = none,  // This is none if no combination reaches the button.
}

// Counts one more combination, and returns a sighting if the button is over its budget there.
pub fn PressCount.measure(edit self, routes: Routes, combination: Size) -> Sighting? {
  count = try routes.count_to(@button)
  route = inspect.route_to(routes, @button)
  @reached_in.push(combination)

  var spread = @spread else Spread { fewest: count, longest: route, worst_combination: combination }
  spread.fewest = min(spread.fewest, count)
  if count > spread.longest.presses.size {
    spread.longest = route
    spread.worst_combination = combination
  }

  @spread = spread

  budget = try @budget
  if count > budget { Sighting { problem: :too_far(@button, budget), route } } else { none }
}
