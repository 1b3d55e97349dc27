// How many presses an important button takes, across the combinations.
import ./findings { Route, Sighting }
import ./inspect
import ./movement { Movement }
import ./routes { Routes }

// `longest` is the shortest route in `worst_combination`, the first where it takes the most
// presses.
pub data Spread { fewest: Size, longest: Route, worst_combination: Size }

// Both ends of the range occur, and no combination falls outside it.
pub spec fn Spread.is_exact(self, button: Size, graphs: [Movement]) -> Bool {
  graphs.get(@worst_combination) is some(worst)
    and @longest.is_shortest_to(button, worst)
    and (any graph in graphs { graph.takes(@fewest, button) })
    and every graph in graphs {
      if graph.reaches(button) {
        any count in @fewest..@longest.presses.size + 1 { graph.takes(count, button) }
      }
    }
}

pub type PressCount {
  pub readonly button: Size,
  pub readonly budget: Int?,
  pub readonly reached_in: List<Size>,
  pub readonly spread: Spread?,  // This is none if no combination reaches the button.
  pub readonly graphs: ProofOnly<List<Movement>>,  // Those that have been measured.
}
  claim @reached_in.all_distinct(index => index)
  claim every index in @reached_in { index < @graphs.size }
  claim every index, graph in @graphs {
    graph.reaches(@button) == any listed in @reached_in { listed == index }
  }
  claim if @spread is some(spread) {
    spread.is_exact(@button, @graphs)
  } else {
    every graph in @graphs { not graph.reaches(@button) }
  }

pub fn PressCount.new(button: Size, budget: Int?) -> PressCount {
  claim result.button == button and result.budget == budget and result.graphs.size == 0

  PressCount { button, budget, reached_in: [], spread: none, graphs: proof_only([]) }
}

pub spec fn is_over_budget(graph: Movement, button: Size, budget: Int) -> Bool {
  any count: Size { count > budget and graph.takes(count, button) }
}

// Counts the next combination, and returns a sighting if the button is over its budget there.
pub fn PressCount.measure(edit self, routes: Routes, combination: Size) -> Sighting? {
  proved require combination == @graphs.size
  claim @button == old @button and @budget == old @budget
  claim @graphs == old @graphs + [routes.searched()]
  claim (result is not none)
    == (@budget is some(budget) and is_over_budget(routes.searched(), @button, budget))
  claim if result is some(sighting) {
    sighting.problem is :too_far(button, budget)
      and button == @button
      and budget == @budget
      and sighting.is_met(routes.searched(), [])
  }

  @graphs = proof_only(@graphs + [routes.searched()])
  count = try routes.count_to(@button)
  route = inspect.route_to(routes, @button)
  @reached_in.push(combination)

  var spread = @spread else Spread { fewest: count, longest: route, worst_combination: combination }
  spread.fewest = min(spread.fewest, count)
  if count > spread.longest.presses.size {
    spread.longest = route
    spread.worst_combination = combination
  }

  @spread = spread

  budget = try @budget
  if count > budget { Sighting { problem: :too_far(@button, budget), route } } else { none }
}
