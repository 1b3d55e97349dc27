// Inspects every combination, and sums up what it finds.
import ./conditions { Combination }
import ./dialog_exits
import ./findings { Finding, Problem, Sighting }
import ./gathering { Entry, Gathering, are_alike }
import ./inspect { History, LeftOpenHistory, Status, is_cut_off }
import ./left_open
import ./movement { Movement }
import ./outlook { is_part_of }
import ./press_counts { PressCount, is_over_budget }
import ./routes { Routes }
import ./scene { Scene }
import ./screen { Screen }
import ./traps
import ./vanishing

part survey_claims, survey_lemmas

pub data Survey {
  findings: List<Finding>,
  press_counts: List<PressCount>,
  graphs: ProofOnly<List<Movement>>,  // There's one for each combination.
}

// Buttons of one group that are out of reach in the same combinations share a finding.
fn out_of_reach(screen: Screen, histories: [History], later: [LeftOpenHistory]) -> List<Finding> {
  claim every finding in result { agrees_with(finding, histories) }
  claim accounts_for(result, histories)

  var alike = Map<(Size, List<Size>), List<Size>>()
  for button, history in histories {
    invariant every key, buttons in alike {
      buttons.size > 0 and every member in buttons { belongs(histories, member, key.1) }
    }

    invariant every earlier in 0..button {
      (histories[earlier].has(:reached) and not histories[earlier].has(:unreachable))
        or any _, buttons in alike { buttons.has(earlier) }
    }

    combinations = inspect.combinations_where(history, :unreachable) + later[button].cut_off_in
    is_reached = history.has(:reached) or not later[button].reached_in.is_empty()
    if combinations.is_empty() and is_reached { continue }

    alike.get_or_insert((screen.buttons[button].group, combinations), []).push(button)
  }

  alike.map(((_, combinations), buttons) => {
    example = if combinations.first() is some(first) {
      Sighting {
        problem: :unreachable(buttons),
        left_open: inspect.left_open_at(screen, histories, buttons[0], first),
      }
    } else {
      Sighting { problem: :never_in_front(buttons) }
    }

    Finding { example, combinations }
  })
}

fn important_buttons(screen: Screen) -> List<PressCount> {
  claim counts_all(screen, result, [])

  var counts = List<PressCount>()
  for index, button in screen.buttons {
    if button.importance is :important(budget) { counts.push(PressCount(index, budget)) }
  }

  counts
}

fn add_statuses(edit histories: List<History>, statuses: [Status]) {
  proved require histories.size == statuses.size
  claim histories.size == statuses.size
  claim every button, history in histories {
    history == (old histories)[button] + [statuses[button]]
  }

  for button, status in statuses { histories[button].push(status) }
}

// Adds a combination to every count, and returns a sighting for each that's over its budget.
fn measure_all(edit counts: List<PressCount>, routes: Routes, combination: Size) -> List<Sighting> {
  proved require every count in counts { count.graphs.size == combination }
  claim counts.size == (old counts).size
  claim every at, count in counts {
    is_measured((old counts)[at], count, routes.movement, result)
  }

  claim every sighting in result { sighting.is_borne_out(routes.movement) }

  var sightings = List<Sighting>()
  for edit count in counts {
    if count.measure(routes, combination) is some(sighting) { sightings.push(sighting) }
  }

  sightings
}

// Checks the dialogs that are left open in one combination, each as if it had just been opened.
fn check_left_open(
  scene: Scene,
  combination: Size,
  dialogs: [Size],
  edit later: List<LeftOpenHistory>,
) -> List<Sighting> {
  var graph = movement.derive(scene), sightings = List<Sighting>()
  inherited = dialog_exits.find(graph)
  for dialog in dialogs {
    graph.start = graph.starts[dialog]
    inspection = inspect.inspect_left_open(scene, Routes(graph), inherited, dialog)
    for button in inspection.reached { later[button].reached_in.push(combination) }
    for button in inspection.cut_off { later[button].cut_off_in.push(combination) }
    sightings += inspection.sightings
  }

  sightings
}

fn merge_by_line(
  screen: Screen,
  first: [Finding],
  second: [Finding],
  third: [Finding],
) -> List<Finding> {
  claim includes(result, first) and includes(result, second) and includes(result, third)
  claim every finding in result {
    first.has(finding) or second.has(finding) or third.has(finding)
  }

  (first + second + third).sorted_by(finding => finding.example.problem.line(screen))
}

pub fn survey(screen: Screen, combinations: [Combination]) -> Survey {
  claim result.graphs.size == combinations.size
  claim every index, combination in combinations {
    result.graphs[index] == movement.derive(Scene(screen, combination))
  }

  claim counts_all(screen, result.press_counts, result.graphs)
  claim every finding in result.findings { is_true(finding, screen, combinations, result.graphs) }

  // Nothing of these kinds is missed, so a clean report rules them out.
  claim reports_every_unreachable(result.findings, screen, combinations, result.graphs)
  claim reports_every_trap(result.findings, result.graphs)
  claim reports_every_excess(result.findings, result.press_counts, result.graphs)

  var seen = Gathering(), counts = important_buttons(screen)
  var histories = List.filled(screen.buttons.size, List<Status>())
  spec var graphs: List<Movement> = []
  for index, combination in combinations {
    invariant graphs.size == index and counts_all(screen, counts, graphs)
    invariant every earlier in 0..index {
      graphs[earlier] == movement.derive(Scene(screen, combinations[earlier]))
    }

    invariant are_histories(histories, screen, combinations, graphs)
    invariant is_sound(seen.log, graphs)
    invariant has_every_trap(seen.log, graphs)
    invariant has_every_excess(seen.log, counts, graphs)

    scene = Scene(screen, combination)
    graph = movement.derive(scene)
    routes = Routes(graph)
    inspection = inspect.inspect(scene, routes)
    add_statuses(edit histories, inspection.statuses)
    seen.record_all(inspection.sightings + measure_all(edit counts, routes, index), index)
    spec graphs = graphs + [graph]
  }

  // Which dialogs are left open depends on the other combinations, so they take a second pass. That
  // also makes one the example of a finding only if the finding has no other.
  families = screen.number_families(combinations)
  var later = List.filled(screen.buttons.size, LeftOpenHistory {})
  for index, dialogs in left_open.find(screen, combinations, families, histories) {
    if dialogs.is_empty() { continue }

    scene = Scene(screen, combinations[index])
    seen.record_all(check_left_open(scene, index, dialogs, edit later), index)
  }

  cut_off = out_of_reach(screen, histories, later)
  sighted = seen.findings()
  lost = vanishing.find(screen, combinations, families, histories, later)
  found = merge_by_line(screen, cut_off, sighted, lost)

  proof histories_carry_over(found, cut_off, histories, screen, combinations, graphs)
  proof sightings_carry_over(found, sighted, seen.log, screen, combinations, graphs)
  proof excesses_carry_over(found, sighted, seen.log, counts, graphs)

  // Without this step, the claim that every finding is true takes a long search.
  proof truth_carries_over(found, cut_off, sighted, lost, screen, combinations, graphs)
  Survey { findings: found, press_counts: counts, graphs: proof_only(graphs) }
}
