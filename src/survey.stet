// Inspects every combination, and sums up what it finds.
import ./conditions { Combination }
import ./findings { Finding, Problem, Sighting }
import ./gathering { Entry, Gathering, are_alike }
import ./inspect { History, Status }
import ./movement { Movement }
import ./outlook { is_part_of }
import ./press_counts { PressCount, is_over_budget }
import ./routes { Routes }
import ./scene { Scene }
import ./screen { Screen }
import ./traps
import ./vanishing

part survey_lemmas

pub data Survey {
  findings: List<Finding>,
  press_counts: List<PressCount>,
  graphs: ProofOnly<List<Movement>>,  // There's one for each combination.
}

// The example's presses show the problem in the first combination, and it occurs in all the others.
pub spec fn is_witnessed(finding: Finding, graphs: [Movement]) -> Bool {
  finding.combinations.first() is some(first)
    and graphs.get(first) is some(graph)
    and finding.example.is_borne_out(graph)
    and every index in finding.combinations {
      index < graphs.size and any other: Sighting {
        are_alike(other.problem, finding.example.problem) and other.is_borne_out(graphs[index])
      }
    }
}

pub spec fn reports_trap(found: [Finding], combination: Int, region: [Size]) -> Bool {
  any finding in found {
    finding.example.problem is :trap(buttons)
      and buttons.first() is some(first)
      and region.has(first)
      and finding.occurs_in(combination)
  }
}

pub spec fn reports_too_far(found: [Finding], combination: Int, button: Size, budget: Int) -> Bool {
  any finding in found {
    finding.example.problem == :too_far(button, budget) and finding.occurs_in(combination)
  }
}

// Buttons of one group that are out of reach in the same combinations share a finding.
fn out_of_reach(screen: Screen, histories: [History]) -> List<Finding> {
  claim every finding in result {
    finding.example.problem is :unreachable(_) | :never_in_front(_)
  }

  var alike = Map<(Size, List<Size>), List<Size>>()
  for button, history in histories {
    combinations = inspect.combinations_where(history, :unreachable)
    if combinations.is_empty() and history.has(:reached) { continue }

    alike.get_or_insert((screen.buttons[button].group, combinations), []).push(button)
  }

  alike.map(((_, combinations), buttons) => {
    problem: Problem = if combinations.is_empty() {
      :never_in_front(buttons)
    } else {
      :unreachable(buttons)
    }

    Finding { example: Sighting { problem }, combinations }
  })
}

// Every important button is counted against its own budget, in all of these graphs.
pub spec fn counts_all(screen: Screen, counts: [PressCount], graphs: [Movement]) -> Bool {
  (every count in counts {
    count.graphs == graphs
      and screen.buttons.get(count.button) is some(button)
      and button.importance == :important(count.budget)
  })
    and every index, button in screen.buttons {
      if button.importance is :important(_) {
        any count in counts { count.button == index }
      }
    }
}

fn important_buttons(screen: Screen) -> List<PressCount> {
  claim counts_all(screen, result, [])

  var counts = List<PressCount>()
  for index, button in screen.buttons {
    invariant every earlier in 0..index {
      if screen.buttons[earlier].importance is :important(_) {
        any count in counts { count.button == earlier }
      }
    }

    if button.importance is :important(budget) { counts.push(PressCount(index, budget)) }
  }

  counts
}

// Adds a combination to every count, and returns a sighting for each that's over its budget.
fn measure_all(edit counts: List<PressCount>, routes: Routes, combination: Size) -> List<Sighting> {
  proved require every count in counts { count.graphs.size == combination }
  claim counts.size == (old counts).size
  claim every at, count in counts {
    is_measured((old counts)[at], count, routes.movement, result)
  }

  claim every sighting in result { sighting.is_borne_out(routes.movement) }

  var sightings = List<Sighting>()
  for done in 0..counts.size {
    invariant counts.size == (old counts).size
    invariant every at, count in counts {
      if at < done {
        is_measured((old counts)[at], count, routes.movement, sightings)
      } else {
        identical(count, (old counts)[at])
      }
    }

    if counts[done].measure(routes, combination) is some(sighting) { sightings.push(sighting) }
  }

  sightings
}

pub fn survey(screen: Screen, combinations: [Combination]) -> Survey {
  claim result.graphs.size == combinations.size
  claim every index, combination in combinations {
    result.graphs[index] == movement.derive(Scene(screen, combination))
  }

  claim counts_all(screen, result.press_counts, result.graphs)
  claim every finding in result.findings {
    finding.example.problem is :unreachable(_) | :never_in_front(_) | :vanishes(_, _)
      or is_witnessed(finding, result.graphs)
  }

  // No trap is missed, and no button that's over its budget.
  claim every index, graph in result.graphs {
    every region: List<Size> {
      if traps.strands(graph, region) { reports_trap(result.findings, index, region) }
    }
  }

  claim every index, graph in result.graphs {
    every count in result.press_counts {
      if count.budget is some(budget) and is_over_budget(graph, count.button, budget) {
        reports_too_far(result.findings, index, count.button, budget)
      }
    }
  }

  var seen = Gathering(), counts = important_buttons(screen)
  var histories = List.filled(screen.buttons.size, List<Status>())
  spec var graphs: List<Movement> = []
  for index, combination in combinations {
    invariant graphs.size == index and counts_all(screen, counts, graphs)
    invariant every earlier in 0..index {
      graphs[earlier] == movement.derive(Scene(screen, combinations[earlier]))
    }

    invariant is_sound(seen.log, graphs)
    invariant every earlier, graph in graphs { has_traps(seen.log, earlier, graph) }
    invariant every earlier, graph in graphs {
      every count in counts {
        has_excess(seen.log, earlier, graph, count.button, count.budget)
      }
    }

    scene = Scene(screen, combination)
    graph = movement.derive(scene)
    routes = Routes(graph)
    inspection = inspect.inspect(scene, routes)
    for button, status in inspection.statuses { histories[button].push(status) }
    seen.record_all(inspection.sightings + measure_all(edit counts, routes, index), index)
    spec graphs = graphs + [graph]
  }

  var found = out_of_reach(screen, histories) + seen.findings()
  found += vanishing.find(screen, combinations, histories)
  found.sort_by(finding => finding.example.problem.line(screen))
  Survey { findings: found, press_counts: counts, graphs: proof_only(graphs) }
}
