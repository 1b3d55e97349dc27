// Inspects every combination, and sums up what it finds.
import ./conditions { Combination }
import ./dialog_exits
import ./families { number_families }
import ./findings { Finding, Problem, Sighting }
import ./gathering { Entry, Gathering, are_alike }
import ./inspect { shows_trap, strands_in }
import ./left_open as left_open_dialogs
import ./movement { Movement }
import ./outlook { is_part_of }
import ./press_counts { PressCount, is_over_budget }
import ./routes { Routes }
import ./scene { Scene, is_shown }
import ./screen { Screen }
import ./statuses {
  History, Status, are_histories, comes_to_front, is_cut_off, is_cut_off_inside, is_reached_inside,
  is_shown_left_open, lists_unreachable, unreachable_in,
}
import ./traps
import ./vanishing

part survey_claims, survey_left_open, survey_lemmas

pub data Survey {
  findings: List<Finding>,
  press_counts: List<PressCount>,
  graphs: ProofOnly<List<Movement>>,       // There's one for each combination.
  left_open: ProofOnly<List<List<Size>>>,  // The dialogs that are left open in each.
}

// Buttons of one group that are out of reach in the same combinations share a finding.
fn out_of_reach(screen: Screen, histories: [History]) -> List<Finding> {
  claim every finding in result { agrees_with(finding, histories) }
  claim accounts_for(result, histories)

  var alike = Map<(Size, List<Size>), List<Size>>()
  for button, history in histories {
    invariant every key, buttons in alike {
      buttons.size > 0 and every member in buttons { belongs(histories, member, key.1) }
    }

    invariant every earlier in 0..button {
      (is_ever_reached(histories[earlier]) and lists_unreachable([], histories[earlier]))
        or any _, buttons in alike { buttons.has(earlier) }
    }

    combinations = unreachable_in(history)
    is_reached = history.any(status => status is :reached | :reached_left_open)
    if combinations.is_empty() and is_reached { continue }

    alike.get_or_insert((screen.buttons[button].group, combinations), []).push(button)
  }

  alike.map(((_, combinations), buttons) => {
    example = if combinations.first() is some(first) {
      left_open = histories[buttons[0]][first].left_open_dialog(screen, buttons[0])
      Sighting { problem: :unreachable(buttons), left_open }
    } else {
      Sighting { problem: :never_in_front(buttons) }
    }

    Finding { example, combinations }
  })
}

fn important_buttons(screen: Screen) -> List<PressCount> {
  claim counts_all(screen, result, [])

  var counts = List<PressCount>()
  for index, button in screen.buttons {
    if button.importance is :important(budget) { counts.push(PressCount(index, budget)) }
  }

  counts
}

fn add_statuses(edit histories: List<History>, statuses: [Status]) {
  proved require histories.size == statuses.size
  claim histories.size == statuses.size
  claim every button, history in histories {
    history == (old histories)[button] + [statuses[button]]
  }

  for button, status in statuses { histories[button].push(status) }
}

// Adds a combination to every count, and returns a sighting for each that's over its budget.
fn measure_all(edit counts: List<PressCount>, routes: Routes, combination: Size) -> List<Sighting> {
  proved require every count in counts { count.graphs.size == combination }
  claim counts.size == (old counts).size
  claim every at, count in counts {
    is_measured((old counts)[at], count, routes.searched(), result)
  }

  claim every sighting in result { sighting.is_met(routes.searched(), []) }

  var sightings = List<Sighting>()
  for edit count in counts {
    if count.measure(routes, combination) is some(sighting) { sightings.push(sighting) }
  }

  sightings
}

fn merge_by_line(
  screen: Screen,
  first: [Finding],
  second: [Finding],
  third: [Finding],
) -> List<Finding> {
  claim includes(result, first) and includes(result, second) and includes(result, third)
  claim every finding in result {
    first.has(finding) or second.has(finding) or third.has(finding)
  }

  (first + second + third).sorted_by(finding => finding.example.problem.line(screen))
}

pub fn survey(screen: Screen, combinations: [Combination]) -> Survey {
  claim result.graphs.size == combinations.size
  claim every index, combination in combinations {
    result.graphs[index] == movement.derive(Scene(screen, combination))
  }

  claim left_open_dialogs.lists_left_open(
    result.left_open, screen, combinations, result.graphs, screen.layers.size,
  )
  claim counts_all(screen, result.press_counts, result.graphs)
  claim every finding in result.findings {
    is_true(finding, screen, combinations, result.graphs, result.left_open)
  }

  // Nothing of these kinds is missed, so a clean report rules them out.
  claim reports_every_unreachable(
    result.findings, screen, combinations, result.graphs, result.left_open,
  )
  claim reports_every_trap(result.findings, result.graphs)
  claim reports_every_trap_left_open(result.findings, screen, result.graphs, result.left_open)
  claim reports_every_excess(result.findings, result.press_counts, result.graphs)

  var seen = Gathering(), counts = important_buttons(screen)
  var histories = List.filled(screen.buttons.size, List<Status>())
  spec var graphs: List<Movement> = []
  for index, combination in combinations {
    invariant graphs.size == index and counts_all(screen, counts, graphs)
    invariant every earlier in 0..index {
      graphs[earlier] == movement.derive(Scene(screen, combinations[earlier]))
    }

    invariant are_histories(histories, screen, combinations, graphs, [])
    invariant is_sound(seen.log, graphs, [])
    invariant has_every_trap(seen.log, graphs)
    invariant has_every_excess(seen.log, counts, graphs)

    scene = Scene(screen, combination)
    graph = movement.derive(scene)
    routes = Routes(graph)
    inspection = inspect.inspect(scene, routes)
    add_statuses(edit histories, inspection.statuses)
    seen.record_all(inspection.sightings + measure_all(edit counts, routes, index), index)
    spec graphs = graphs + [graph]
  }

  // Which dialogs are left open depends on the other combinations, so they take a second pass.
  families = number_families(screen, combinations)
  left_open = left_open_dialogs.find(screen, combinations, families, histories, proof_only(graphs))
  spec first_log = seen.log
  check_all_left_open(
    screen,
    combinations,
    left_open,
    edit histories,
    edit seen,
    proof_only(graphs),
  )

  cut_off = out_of_reach(screen, histories)
  sighted = seen.findings()
  lost = vanishing.find(screen, combinations, families, histories)
  found = merge_by_line(screen, cut_off, sighted, lost)

  proof log_carries_over(first_log, seen.log, counts, graphs)
  proof histories_carry_over(found, cut_off, histories, screen, combinations, graphs, left_open)
  proof sightings_carry_over(found, sighted, seen.log, screen, combinations, graphs, left_open)
  proof traps_left_open_carry_over(found, sighted, seen.log, screen, graphs, left_open)
  proof excesses_carry_over(found, sighted, seen.log, counts, graphs)

  // Without this step, the claim that every finding is true takes a long search.
  proof truth_carries_over(found, cut_off, sighted, lost, screen, combinations, graphs, left_open)
  Survey {
    findings: found,
    press_counts: counts,
    graphs: proof_only(graphs),
    left_open: proof_only(left_open),
  }
}
