// What a survey knows partway through the combinations.
part of survey

spec fn is_measured(
  before: PressCount,
  after: PressCount,
  graph: Movement,
  sightings: [Sighting],
) -> Bool {
  after.button == before.button
    and after.budget == before.budget
    and after.graphs == before.graphs + [graph]
    and if after.budget is some(budget) and is_over_budget(graph, after.button, budget) {
      any sighting in sightings { sighting.problem == :too_far(after.button, budget) }
    }
}

spec fn is_sound(log: [Entry], graphs: [Movement]) -> Bool {
  every entry in log {
    entry.combination < graphs.size and entry.sighting.is_borne_out(graphs[entry.combination])
  }
}

spec fn has_traps(log: [Entry], combination: Int, graph: Movement) -> Bool {
  every region: List<Size> {
    if traps.strands(graph, region) {
      any entry in log {
        entry.combination == combination
          and entry.sighting.problem is :trap(buttons)
          and is_part_of(buttons, region)
      }
    }
  }
}

spec fn has_excess(
  log: [Entry],
  combination: Int,
  graph: Movement,
  button: Size,
  budget: Int?,
) -> Bool {
  if budget is some(limit) and is_over_budget(graph, button, limit) {
    any entry in log {
      entry.combination == combination and entry.sighting.problem == :too_far(button, limit)
    }
  }
}
