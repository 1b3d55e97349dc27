// Inspects every combination, and sums up what it finds.
import ./conditions { Combination }
import ./findings { Finding, Problem, Sighting }
import ./gathering { Gathering }
import ./inspect { History, Status }
import ./movement
import ./press_counts { PressCount }
import ./routes { Routes }
import ./scene { Scene }
import ./screen { Screen }
import ./vanishing

pub data Survey { findings: List<Finding>, press_counts: List<PressCount> }

// Buttons of one group that are out of reach in the same combinations share a finding.
fn out_of_reach(screen: Screen, histories: [History]) -> List<Finding> {
  var alike = Map<(Size, List<Size>), List<Size>>()
  for button, history in histories {
    combinations = inspect.combinations_where(history, :unreachable)
    if combinations.is_empty() and history.has(:reached) { continue }

    alike.get_or_insert((screen.buttons[button].group, combinations), []).push(button)
  }

  alike.map(((_, combinations), buttons) => {
    problem: Problem = if combinations.is_empty() {
      :never_in_front(buttons)
    } else {
      :unreachable(buttons)
    }

    Finding { example: Sighting { problem }, combinations }
  })
}

fn important_buttons(screen: Screen) -> List<PressCount> {
  var counts = List<PressCount>()
  for index, button in screen.buttons {
    if button.importance is :important(budget) { counts.push(PressCount(index, budget)) }
  }

  counts
}

pub fn survey(screen: Screen, combinations: [Combination]) -> Survey {
  var seen = Gathering(), counts = important_buttons(screen)
  var histories = List.filled(screen.buttons.size, List<Status>())
  for index, combination in combinations {
    invariant every count in counts { count.graphs.size == index }

    scene = Scene(screen, combination)
    graph = movement.derive(scene)
    routes = Routes(graph)
    inspection = inspect.inspect(scene, routes)
    for button, status in inspection.statuses { histories[button].push(status) }
    for sighting in inspection.sightings { seen.record(sighting, index) }
    for edit count in counts {
      if count.measure(routes, index) is some(sighting) { seen.record(sighting, index) }
    }
  }

  var found = out_of_reach(screen, histories) + seen.findings()
  found += vanishing.find(screen, combinations, histories)
  found.sort_by(finding => finding.example.problem.line(screen))
  Survey { findings: found, press_counts: counts }
}
