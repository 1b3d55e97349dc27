// The first pass of a survey, which inspects each combination from its start.
part of survey

fn important_buttons(screen: Screen) -> List<PressCount> {
  claim counts_all(screen, result, [])

  var counts = List<PressCount>()
  for index, button in screen.buttons {
    if button.importance is :important(budget) { counts.push(PressCount(index, budget)) }
  }

  counts
}

fn add_statuses(edit histories: List<History>, statuses: [Status]) {
  proved require histories.size == statuses.size
  claim histories.size == statuses.size
  claim every button, history in histories {
    history == (old histories)[button] + [statuses[button]]
  }

  for button, status in statuses { histories[button].push(status) }
}

// The count has taken in one more graph, and there's a sighting if that puts it over its budget.
spec fn is_measured(
  before: PressCount,
  after: PressCount,
  graph: Movement,
  sightings: [Sighting],
) -> Bool {
  after.button == before.button
    and after.budget == before.budget
    and after.graphs == before.graphs + [graph]
    and if after.budget is some(budget) and is_over_budget(graph, after.button, budget) {
      any sighting in sightings { sighting.problem == :too_far(after.button, budget) }
    }
}

// Adds a combination to every count, and returns a sighting for each that's over its budget.
fn measure_all(edit counts: List<PressCount>, routes: Routes, combination: Size) -> List<Sighting> {
  proved require every count in counts { count.graphs.size == combination }
  claim counts.size == (old counts).size
  claim every at, count in counts {
    is_measured((old counts)[at], count, routes.searched(), result)
  }

  claim every sighting in result { sighting.is_met(routes.searched(), []) }

  var sightings = List<Sighting>()
  for edit count in counts {
    if count.measure(routes, combination) is some(sighting) { sightings.push(sighting) }
  }

  sightings
}

// What a survey has learned, before that's turned into findings.
data Tally {
  histories: List<History>,
  seen: Gathering,
  counts: List<PressCount>,
  graphs: ProofOnly<List<Movement>>,
}

fn inspect_all(screen: Screen, combinations: [Combination]) -> Tally {
  claim result.graphs.size == combinations.size
  claim every index, combination in combinations {
    result.graphs[index] == movement.derive(Scene(screen, combination))
  }

  claim counts_all(screen, result.counts, result.graphs)
  claim are_histories(result.histories, screen, combinations, result.graphs, [])
  claim logs_only_real_problems(result.seen.log, result.graphs, [])
  claim logs_every_trap(result.seen.log, result.graphs)
  claim logs_every_excess(result.seen.log, result.counts, result.graphs)

  var seen = Gathering(), counts = important_buttons(screen)
  var histories = List.filled(screen.buttons.size, List<Status>())
  spec var graphs: List<Movement> = []
  for index, combination in combinations {
    invariant graphs.size == index and counts_all(screen, counts, graphs)
    invariant every earlier in 0..index {
      graphs[earlier] == movement.derive(Scene(screen, combinations[earlier]))
    }

    invariant are_histories(histories, screen, combinations, graphs, [])
    invariant logs_only_real_problems(seen.log, graphs, [])
    invariant logs_every_trap(seen.log, graphs)
    invariant logs_every_excess(seen.log, counts, graphs)

    scene = Scene(screen, combination)
    graph = movement.derive(scene)
    routes = Routes(graph)
    inspection = inspect.inspect(scene, routes)
    add_statuses(edit histories, inspection.statuses)
    seen.record_all(inspection.sightings + measure_all(edit counts, routes, index), index)
    spec graphs = graphs + [graph]
  }

  Tally { histories, seen, counts, graphs: proof_only(graphs) }
}
