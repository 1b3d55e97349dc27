// The terms of the claims on `survey`.
part of survey

// How a screen really behaves, which is what its findings are judged against. Each combination has
// a movement graph, and a list of the dialogs that are left open in it.
pub spec data Behavior {
  screen: Screen,
  combinations: List<Combination>,
  graphs: List<Movement>,
  left_open: List<List<Size>>,
} where graphs.size == left_open.size == combinations.size

// The example's presses show the problem in the first combination, and it occurs in all the others.
pub spec fn is_witnessed(finding: Finding, graphs: [Movement], left_open: [List<Size>]) -> Bool {
  left_open.size == graphs.size
    and finding.combinations.first() is some(first)
    and graphs.get(first) is some(graph)
    and finding.example.is_met(graph, left_open[first])
    and every index in finding.combinations {
      index < graphs.size and any other: Sighting {
        are_alike(other.problem, finding.example.problem)
          and other.is_met(graphs[index], left_open[index])
      }
    }
}

// Nothing is reported that a viewer wouldn't meet. This says nothing of a button that vanishes.
pub spec fn is_true(finding: Finding, behavior: Behavior) -> Bool {
  opaque

  Behavior { screen, combinations, graphs, left_open } = behavior
  match finding.example.problem {
    :unreachable(buttons) => finding.combinations.size > 0 and every index in finding.combinations {
      index < graphs.size and every button in buttons {
        is_cut_off(screen, combinations[index], graphs[index], button)
          or is_cut_off_inside(screen, combinations[index], graphs[index], left_open[index], button)
      }
    }
    :never_in_front(buttons) => every button in buttons {
      every index, graph in graphs {
        not graph.reaches(button)
          and not is_cut_off(screen, combinations[index], graph, button)
          and not is_shown_left_open(screen, combinations[index], left_open[index], button)
      }
    }
    :vanishes(_, _) => true
    :trap(_) | :too_far(_, _) | :nothing_to_highlight(_) | :misaimed(_) | :misaimed_start(_) =>
      is_witnessed(finding, graphs, left_open)
  }
}

pub spec fn is_never_reached(behavior: Behavior, button: Size) -> Bool {
  Behavior { screen, combinations, graphs, left_open } = behavior
  every index, graph in graphs {
    not graph.reaches(button)
      and not is_reached_inside(screen, combinations[index], graph, left_open[index], button)
  }
}

pub spec fn reports_unreachable(found: [Finding], combination: Int, button: Size) -> Bool {
  any finding in found {
    finding.example.problem is :unreachable(buttons)
      and buttons.has(button)
      and finding.occurs_in(combination)
  }
}

pub spec fn reports_out_of_reach(found: [Finding], button: Size) -> Bool {
  any finding in found {
    finding.example.problem is :unreachable(buttons) | :never_in_front(buttons)
      and buttons.has(button)
  }
}

pub spec fn reports_trap(found: [Finding], combination: Int, region: [Size]) -> Bool {
  any finding in found {
    finding.example.problem is :trap(buttons)
      and buttons.first() is some(first)
      and region.has(first)
      and finding.occurs_in(combination)
  }
}

pub spec fn reports_too_far(found: [Finding], combination: Int, button: Size, budget: Int) -> Bool {
  any finding in found {
    finding.example.problem == :too_far(button, budget) and finding.occurs_in(combination)
  }
}

// A button is reported in each combination where it's cut off, and if it's never reached at all.
pub spec fn reports_every_unreachable(found: [Finding], behavior: Behavior) -> Bool {
  opaque

  Behavior { screen, combinations, graphs, left_open } = behavior
  every button in 0..screen.buttons.size {
    (if is_never_reached(behavior, button) { reports_out_of_reach(found, button) })
      and every index, graph in graphs {
        if is_cut_off(screen, combinations[index], graph, button)
            or is_cut_off_inside(screen, combinations[index], graph, left_open[index], button) {
          reports_unreachable(found, index, button)
        }
      }
  }
}

pub spec fn reports_every_trap(found: [Finding], graphs: [Movement]) -> Bool {
  opaque

  every index, graph in graphs {
    every region: List<Size> {
      if traps.strands(graph, region) { reports_trap(found, index, region) }
    }
  }
}

pub spec fn reports_every_trap_left_open(found: [Finding], behavior: Behavior) -> Bool {
  opaque

  Behavior { screen, graphs, left_open, .. } = behavior
  every index, graph in graphs {
    every dialog in left_open[index] {
      every region: List<Size> {
        if strands_in(screen, graph.inside(dialog), dialog, region) {
          reports_trap(found, index, region)
        }
      }
    }
  }
}

pub spec fn reports_every_excess(
  found: [Finding],
  counts: [PressCount],
  graphs: [Movement],
) -> Bool {
  opaque

  every index, graph in graphs {
    every count in counts {
      if count.budget is some(budget) and is_over_budget(graph, count.button, budget) {
        reports_too_far(found, index, count.button, budget)
      }
    }
  }
}

// Every important button is counted against its own budget, in all of these graphs.
pub spec fn counts_all(screen: Screen, counts: [PressCount], graphs: [Movement]) -> Bool {
  (every count in counts {
    count.graphs == graphs
      and screen.buttons.get(count.button) is some(button)
      and button.importance == :important(count.budget)
  })
    and every index, button in screen.buttons {
      if button.importance is :important(_) {
        any count in counts { count.button == index }
      }
    }
}
