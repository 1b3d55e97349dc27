// The terms of the claims on `survey`. `graphs` has the movement graph of each combination.
part of survey

// The example's presses show the problem in the first combination, and it occurs in all the others.
pub spec fn is_witnessed(finding: Finding, graphs: [Movement]) -> Bool {
  finding.combinations.first() is some(first)
    and graphs.get(first) is some(graph)
    and finding.example.is_borne_out(graph)
    and every index in finding.combinations {
      index < graphs.size and any other: Sighting {
        are_alike(other.problem, finding.example.problem) and other.is_borne_out(graphs[index])
      }
    }
}

// Nothing is reported that a viewer wouldn't meet. This says nothing of a button that vanishes.
pub spec fn is_true(
  finding: Finding,
  screen: Screen,
  combinations: [Combination],
  graphs: [Movement],
) -> Bool {
  opaque

  match finding.example.problem {
    :unreachable(buttons) => finding.combinations.size > 0 and every index in finding.combinations {
      index < combinations.size and index < graphs.size and every button in buttons {
        is_cut_off(screen, combinations[index], graphs[index], button)
      }
    }
    :never_in_front(buttons) => every button in buttons {
      every index, graph in graphs {
        index < combinations.size
          and not graph.reaches(button)
          and not is_cut_off(screen, combinations[index], graph, button)
      }
    }
    :vanishes(_, _) => true
    :trap(_) | :too_far(_, _) | :nothing_to_highlight(_) | :misaimed(_) | :misaimed_start(_) =>
      is_witnessed(finding, graphs)
  }
}

pub spec fn is_never_reached(graphs: [Movement], button: Size) -> Bool {
  every graph in graphs { not graph.reaches(button) }
}

pub spec fn reports_unreachable(found: [Finding], combination: Int, button: Size) -> Bool {
  any finding in found {
    finding.example.problem is :unreachable(buttons)
      and buttons.has(button)
      and finding.occurs_in(combination)
  }
}

pub spec fn reports_out_of_reach(found: [Finding], button: Size) -> Bool {
  any finding in found {
    finding.example.problem is :unreachable(buttons) | :never_in_front(buttons)
      and buttons.has(button)
  }
}

pub spec fn reports_trap(found: [Finding], combination: Int, region: [Size]) -> Bool {
  any finding in found {
    finding.example.problem is :trap(buttons)
      and buttons.first() is some(first)
      and region.has(first)
      and finding.occurs_in(combination)
  }
}

pub spec fn reports_too_far(found: [Finding], combination: Int, button: Size, budget: Int) -> Bool {
  any finding in found {
    finding.example.problem == :too_far(button, budget) and finding.occurs_in(combination)
  }
}

// A button is reported in each combination where it's cut off, and if it's never reached at all.
pub spec fn reports_every_unreachable(
  found: [Finding],
  screen: Screen,
  combinations: [Combination],
  graphs: [Movement],
) -> Bool {
  opaque

  graphs.size == combinations.size and every button in 0..screen.buttons.size {
    (if is_never_reached(graphs, button) { reports_out_of_reach(found, button) })
      and every index, graph in graphs {
        if is_cut_off(screen, combinations[index], graph, button) {
          reports_unreachable(found, index, button)
        }
      }
  }
}

pub spec fn reports_every_trap(found: [Finding], graphs: [Movement]) -> Bool {
  opaque

  every index, graph in graphs {
    every region: List<Size> {
      if traps.strands(graph, region) { reports_trap(found, index, region) }
    }
  }
}

pub spec fn reports_every_excess(
  found: [Finding],
  counts: [PressCount],
  graphs: [Movement],
) -> Bool {
  opaque

  every index, graph in graphs {
    every count in counts {
      if count.budget is some(budget) and is_over_budget(graph, count.button, budget) {
        reports_too_far(found, index, count.button, budget)
      }
    }
  }
}

// Every important button is counted against its own budget, in all of these graphs.
pub spec fn counts_all(screen: Screen, counts: [PressCount], graphs: [Movement]) -> Bool {
  (every count in counts {
    count.graphs == graphs
      and screen.buttons.get(count.button) is some(button)
      and button.importance == :important(count.budget)
  })
    and every index, button in screen.buttons {
      if button.importance is :important(_) {
        any count in counts { count.button == index }
      }
    }
}
