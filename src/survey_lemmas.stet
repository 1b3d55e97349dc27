// What a survey knows partway through the combinations.
part of survey

spec fn is_measured(
  before: PressCount,
  after: PressCount,
  graph: Movement,
  sightings: [Sighting],
) -> Bool {
  after.button == before.button
    and after.budget == before.budget
    and after.graphs == before.graphs + [graph]
    and if after.budget is some(budget) and is_over_budget(graph, after.button, budget) {
      any sighting in sightings { sighting.problem == :too_far(after.button, budget) }
    }
}

// `left_open` is empty until it's known.
spec fn is_sound(log: [Entry], graphs: [Movement], left_open: [List<Size>]) -> Bool {
  every entry in log {
    entry.combination < graphs.size
      and entry.sighting.is_met(graphs[entry.combination], left_open.get(entry.combination) else [])
  }
}

spec fn keeps_entries(before: [Entry], log: [Entry]) -> Bool {
  every entry in before { log.has(entry) }
}

spec fn has_trap(log: [Entry], combination: Int, region: [Size]) -> Bool {
  any entry in log {
    entry.combination == combination
      and entry.sighting.problem is :trap(buttons)
      and is_part_of(buttons, region)
  }
}

spec fn has_traps(log: [Entry], combination: Int, graph: Movement) -> Bool {
  every region: List<Size> {
    if traps.strands(graph, region) { has_trap(log, combination, region) }
  }
}

spec fn shows_every_trap(
  sightings: [Sighting],
  screen: Screen,
  graph: Movement,
  dialogs: [Size],
) -> Bool {
  every dialog in dialogs {
    every region: List<Size> {
      if strands_in(screen, graph.inside(dialog), dialog, region) { shows_trap(sightings, region) }
    }
  }
}

spec fn has_traps_left_open(
  log: [Entry],
  screen: Screen,
  graphs: [Movement],
  left_open: [List<Size>],
  done: Int,
) -> Bool {
  done <= graphs.size and done <= left_open.size and every index in 0..done {
    every dialog in left_open[index] {
      every region: List<Size> {
        if strands_in(screen, graphs[index].inside(dialog), dialog, region) {
          has_trap(log, index, region)
        }
      }
    }
  }
}

spec fn has_excess(
  log: [Entry],
  combination: Int,
  graph: Movement,
  button: Size,
  budget: Int?,
) -> Bool {
  if budget is some(limit) and is_over_budget(graph, button, limit) {
    any entry in log {
      entry.combination == combination and entry.sighting.problem == :too_far(button, limit)
    }
  }
}

spec fn differ_only_at(before: [History], after: [History], combination: Size) -> Bool {
  after.size == before.size and every button, history in after {
    history.size == before[button].size and every index, status in history {
      if index != combination { status == before[button][index] }
    }
  }
}

// Each history has the right status for the scene, whose combination has this index.
spec fn are_statuses_at(
  histories: [History],
  index: Size,
  scene: Scene,
  graph: Movement,
  left_open: [Size],
) -> Bool {
  every button, history in histories {
    history.get(index) is some(status)
      and status.describes(button, scene.screen, scene.combination, graph, left_open)
  }
}

spec fn is_ever_reached(history: History) -> Bool {
  any status in history { status is :reached | :reached_left_open }
}

// The button is unreachable in just these combinations. If there are none, it's never reached.
spec fn belongs(histories: [History], button: Size, combinations: [Size]) -> Bool {
  histories.get(button) is some(history)
    and lists_unreachable(combinations, history)
    and (combinations.size > 0 or not is_ever_reached(history))
}

spec fn agrees_with(finding: Finding, histories: [History]) -> Bool {
  finding.example.problem is :unreachable(buttons) | :never_in_front(buttons)
    and (finding.example.problem is :unreachable(_)) == (finding.combinations.size > 0)
    and buttons.size > 0
    and every button in buttons { belongs(histories, button, finding.combinations) }
}

spec fn has_every_trap(log: [Entry], graphs: [Movement]) -> Bool {
  every index, graph in graphs { has_traps(log, index, graph) }
}

spec fn has_every_excess(log: [Entry], counts: [PressCount], graphs: [Movement]) -> Bool {
  every index, graph in graphs {
    every count in counts { has_excess(log, index, graph, count.button, count.budget) }
  }
}

spec fn accounts_for(found: [Finding], histories: [History]) -> Bool {
  every button in 0..histories.size {
    (is_ever_reached(histories[button]) or reports_out_of_reach(found, button))
      and every index, status in histories[button] {
        if status is :unreachable | :unreachable_left_open {
          reports_unreachable(found, index, button)
        }
      }
  }
}

spec fn includes(found: [Finding], others: [Finding]) -> Bool {
  every finding in others { found.has(finding) }
}

proof fn histories_carry_over(
  found: [Finding],
  cut_off: [Finding],
  histories: [History],
  screen: Screen,
  combinations: [Combination],
  graphs: [Movement],
  left_open: [List<Size>],
) {
  require includes(found, cut_off) and graphs.size == left_open.size == combinations.size
  require are_histories(histories, screen, combinations, graphs, left_open)
    and accounts_for(cut_off, histories)
  require every finding in cut_off { agrees_with(finding, histories) }
  claim every finding in cut_off { is_true(finding, screen, combinations, graphs, left_open) }
  claim reports_every_unreachable(found, screen, combinations, graphs, left_open)
}

proof fn sightings_carry_over(
  found: [Finding],
  sighted: [Finding],
  log: [Entry],
  screen: Screen,
  combinations: [Combination],
  graphs: [Movement],
  left_open: [List<Size>],
) {
  require includes(found, sighted)
    and is_sound(log, graphs, left_open)
    and has_every_trap(log, graphs)
  require left_open.size == graphs.size
  require gathering.sums_up(sighted, log)
  claim every finding in sighted { is_true(finding, screen, combinations, graphs, left_open) }
  claim reports_every_trap(found, graphs)
}

proof fn log_carries_over(before: [Entry], log: [Entry], counts: [PressCount], graphs: [Movement]) {
  require keeps_entries(before, log)
  require has_every_trap(before, graphs) and has_every_excess(before, counts, graphs)
  claim has_every_trap(log, graphs) and has_every_excess(log, counts, graphs)
}

proof fn traps_left_open_carry_over(
  found: [Finding],
  sighted: [Finding],
  log: [Entry],
  screen: Screen,
  graphs: [Movement],
  left_open: [List<Size>],
) {
  require includes(found, sighted) and gathering.sums_up(sighted, log)
  require left_open.size == graphs.size
    and has_traps_left_open(log, screen, graphs, left_open, graphs.size)
  claim reports_every_trap_left_open(found, screen, graphs, left_open)
}

proof fn excesses_carry_over(
  found: [Finding],
  sighted: [Finding],
  log: [Entry],
  counts: [PressCount],
  graphs: [Movement],
) {
  require includes(found, sighted) and has_every_excess(log, counts, graphs)
  require gathering.sums_up(sighted, log)
  claim reports_every_excess(found, counts, graphs)
}

proof fn truth_carries_over(
  found: [Finding],
  cut_off: [Finding],
  sighted: [Finding],
  lost: [Finding],
  screen: Screen,
  combinations: [Combination],
  graphs: [Movement],
  left_open: [List<Size>],
) {
  require every finding in found {
    cut_off.has(finding) or sighted.has(finding) or lost.has(finding)
  }

  require every finding in cut_off { is_true(finding, screen, combinations, graphs, left_open) }
  require every finding in sighted { is_true(finding, screen, combinations, graphs, left_open) }
  require left_open.size == graphs.size
  require every finding in lost { finding.example.problem is :vanishes(_, _) }
  claim every finding in found { is_true(finding, screen, combinations, graphs, left_open) }
}
