// What a survey knows partway through the combinations.
part of survey

spec fn is_measured(
  before: PressCount,
  after: PressCount,
  graph: Movement,
  sightings: [Sighting],
) -> Bool {
  after.button == before.button
    and after.budget == before.budget
    and after.graphs == before.graphs + [graph]
    and if after.budget is some(budget) and is_over_budget(graph, after.button, budget) {
      any sighting in sightings { sighting.problem == :too_far(after.button, budget) }
    }
}

spec fn is_sound(log: [Entry], graphs: [Movement]) -> Bool {
  every entry in log {
    entry.combination < graphs.size and entry.sighting.is_borne_out(graphs[entry.combination])
  }
}

spec fn has_traps(log: [Entry], combination: Int, graph: Movement) -> Bool {
  every region: List<Size> {
    if traps.strands(graph, region) {
      any entry in log {
        entry.combination == combination
          and entry.sighting.problem is :trap(buttons)
          and is_part_of(buttons, region)
      }
    }
  }
}

spec fn has_excess(
  log: [Entry],
  combination: Int,
  graph: Movement,
  button: Size,
  budget: Int?,
) -> Bool {
  if budget is some(limit) and is_over_budget(graph, button, limit) {
    any entry in log {
      entry.combination == combination and entry.sighting.problem == :too_far(button, limit)
    }
  }
}

spec fn are_histories(
  histories: [History],
  screen: Screen,
  combinations: [Combination],
  graphs: [Movement],
) -> Bool {
  histories.size == screen.buttons.size
    and graphs.size <= combinations.size
    and every button in 0..screen.buttons.size {
      histories[button].size == graphs.size and every index, status in histories[button] {
        (status == :reached) == graphs[index].reaches(button)
          and (status == :unreachable)
            == is_cut_off(screen, combinations[index], graphs[index], button)
      }
    }
}

// The button is unreachable in just these combinations. If there are none, it's never reached.
spec fn belongs(histories: [History], button: Size, combinations: [Size]) -> Bool {
  histories.get(button) is some(history)
    and (every index in combinations { history.get(index) == :unreachable })
    and (every index, status in history {
      if status == :unreachable {
        any listed in combinations { listed == index }
      }
    })
    and (combinations.size > 0 or not history.has(:reached))
}

spec fn agrees_with(finding: Finding, histories: [History]) -> Bool {
  finding.example.problem is :unreachable(buttons) | :never_in_front(buttons)
    and (finding.example.problem is :unreachable(_)) == (finding.combinations.size > 0)
    and buttons.size > 0
    and every button in buttons { belongs(histories, button, finding.combinations) }
}

spec fn has_every_trap(log: [Entry], graphs: [Movement]) -> Bool {
  every index, graph in graphs { has_traps(log, index, graph) }
}

spec fn has_every_excess(log: [Entry], counts: [PressCount], graphs: [Movement]) -> Bool {
  every index, graph in graphs {
    every count in counts { has_excess(log, index, graph, count.button, count.budget) }
  }
}

spec fn accounts_for(found: [Finding], histories: [History]) -> Bool {
  every button in 0..histories.size {
    (histories[button].has(:reached) or reports_out_of_reach(found, button))
      and every index, status in histories[button] {
        if status == :unreachable { reports_unreachable(found, index, button) }
      }
  }
}

spec fn includes(found: [Finding], others: [Finding]) -> Bool {
  every finding in others { found.has(finding) }
}

proof fn histories_carry_over(
  found: [Finding],
  cut_off: [Finding],
  histories: [History],
  screen: Screen,
  combinations: [Combination],
  graphs: [Movement],
) {
  require includes(found, cut_off) and graphs.size == combinations.size
  require are_histories(histories, screen, combinations, graphs)
    and accounts_for(cut_off, histories)
  require every finding in cut_off { agrees_with(finding, histories) }
  claim every finding in cut_off { is_true(finding, screen, combinations, graphs) }
  claim reports_every_unreachable(found, screen, combinations, graphs)
}

proof fn sightings_carry_over(
  found: [Finding],
  sighted: [Finding],
  log: [Entry],
  screen: Screen,
  combinations: [Combination],
  graphs: [Movement],
) {
  require includes(found, sighted) and is_sound(log, graphs) and has_every_trap(log, graphs)
  require gathering.sums_up(sighted, log)
  claim every finding in sighted { is_true(finding, screen, combinations, graphs) }
  claim reports_every_trap(found, graphs)
}

proof fn excesses_carry_over(
  found: [Finding],
  sighted: [Finding],
  log: [Entry],
  counts: [PressCount],
  graphs: [Movement],
) {
  require includes(found, sighted) and has_every_excess(log, counts, graphs)
  require gathering.sums_up(sighted, log)
  claim reports_every_excess(found, counts, graphs)
}

proof fn truth_carries_over(
  found: [Finding],
  cut_off: [Finding],
  sighted: [Finding],
  lost: [Finding],
  screen: Screen,
  combinations: [Combination],
  graphs: [Movement],
) {
  require every finding in found {
    cut_off.has(finding) or sighted.has(finding) or lost.has(finding)
  }

  require every finding in cut_off { is_true(finding, screen, combinations, graphs) }
  require every finding in sighted { is_true(finding, screen, combinations, graphs) }
  require every finding in lost { finding.example.problem is :vanishes(_, _) }
  claim every finding in found { is_true(finding, screen, combinations, graphs) }
}
