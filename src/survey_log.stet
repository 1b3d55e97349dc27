// What the two passes prove of the log, which has every sighting and its combination.
part of survey

// Nothing in the log is made up. `left_open` is empty during the first pass.
spec fn logs_only_real_problems(log: [Entry], graphs: [Movement], left_open: [List<Size>]) -> Bool {
  every entry in log {
    entry.combination < graphs.size
      and entry.sighting.is_met(graphs[entry.combination], left_open.get(entry.combination) else [])
  }
}

spec fn logs_trap_within(log: [Entry], combination: Int, region: [Size]) -> Bool {
  any entry in log {
    entry.combination == combination
      and entry.sighting.problem is :trap(buttons)
      and is_part_of(buttons, region)
  }
}

// The next three say that nothing is missing from it: no trap from a combination's start, no trap
// in a dialog that's left open, and no broken budget.
spec fn logs_every_trap(log: [Entry], graphs: [Movement]) -> Bool {
  every index, graph in graphs {
    every region: List<Size> {
      if traps.strands(graph, region) { logs_trap_within(log, index, region) }
    }
  }
}

// `left_open` only goes as far as the second pass has got.
spec fn logs_every_trap_left_open(
  log: [Entry],
  screen: Screen,
  graphs: [Movement],
  left_open: [List<Size>],
) -> Bool {
  left_open.size <= graphs.size and every index, dialogs in left_open {
    every dialog in dialogs {
      every region: List<Size> {
        if strands_in(screen, graphs[index].inside(dialog), dialog, region) {
          logs_trap_within(log, index, region)
        }
      }
    }
  }
}

spec fn logs_every_excess(log: [Entry], counts: [PressCount], graphs: [Movement]) -> Bool {
  every index, graph in graphs {
    every count in counts {
      if count.budget is some(budget) and is_over_budget(graph, count.button, budget) {
        any entry in log {
          entry.combination == index and entry.sighting.problem == :too_far(count.button, budget)
        }
      }
    }
  }
}

spec fn keeps_entries(before: [Entry], log: [Entry]) -> Bool {
  every entry in before { log.has(entry) }
}

// The second pass only adds to the log, so what the first pass found is still there.
proof fn first_pass_is_kept(first: Tally, log: [Entry]) {
  require keeps_entries(first.seen.log, log)
  require logs_every_trap(first.seen.log, first.graphs)
  require logs_every_excess(first.seen.log, first.counts, first.graphs)
  claim logs_every_trap(log, first.graphs) and logs_every_excess(log, first.counts, first.graphs)
}

// If the log is right, so are the findings that sum it up. `found` is the whole report.
proof fn logged_findings_hold(
  sighted: [Finding],
  found: [Finding],
  tally: Tally,
  behavior: Behavior,
) {
  spec log = tally.seen.log

  require gathering.sums_up(sighted, log) and includes(found, sighted)
  require logs_only_real_problems(log, behavior.graphs, behavior.left_open)
  require logs_every_trap(log, behavior.graphs)
  require logs_every_trap_left_open(log, behavior.screen, behavior.graphs, behavior.left_open)
  require logs_every_excess(log, tally.counts, behavior.graphs)

  claim every finding in sighted { is_true(finding, behavior) }
  claim reports_every_trap(found, behavior.graphs)
  claim reports_every_trap_left_open(found, behavior)
  claim reports_every_excess(found, tally.counts, behavior.graphs)
}
