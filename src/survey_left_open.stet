// The second pass of a survey, which checks the dialogs that are left open.
part of survey

// Adds the combination to the lists of the buttons that the dialog shows.
fn add_outcomes(
  edit histories: List<LeftOpenHistory>,
  inspection: DialogInspection,
  combination: Size,
) {
  claim gain_all(old histories, histories, combination, inspection.reached, inspection.cut_off)

  for done, button in inspection.reached {
    invariant gain_all(old histories, histories, combination, inspection.reached[..done], [])

    histories[button].reached_in.push(combination)
  }

  for button in inspection.cut_off { histories[button].cut_off_in.push(combination) }
}

// Checks the dialogs that are left open in one combination, each as if it had just been opened.
fn check_left_open(
  scene: Scene,
  graph: Movement,
  combination: Size,
  dialogs: [Size],
  edit histories: List<LeftOpenHistory>,
) -> List<Sighting> {
  proved require histories.size == scene.screen.buttons.size
  claim is_added(
    old histories,
    histories,
    scene.screen,
    scene.combination,
    combination,
    graph,
    dialogs,
  )
  claim every sighting in result { sighting.is_met(graph, dialogs) }
  claim shows_every_trap(result, scene.screen, graph, dialogs)

  var inside = copy graph, sightings = List<Sighting>()
  inherited = dialog_exits.find(graph)
  for done, dialog in dialogs {
    invariant inside == Movement { ..graph, start: inside.start }
    invariant is_added(
      old histories,
      histories,
      scene.screen,
      scene.combination,
      combination,
      graph,
      dialogs[..done],
    )
    invariant every sighting in sightings { sighting.is_met(graph, dialogs) }
    invariant shows_every_trap(sightings, scene.screen, graph, dialogs[..done])

    inside.start = graph.starts[dialog]
    inspection = inspect.inspect_left_open(scene, Routes(inside), inherited, dialog)
    add_outcomes(edit histories, inspection, combination)
    sightings += inspection.sightings
  }

  sightings
}

// `seen` has all the other sightings already, so one of these is only a finding's example if that
// finding has no other.
fn check_all_left_open(
  screen: Screen,
  combinations: [Combination],
  left_open: [List<Size>],
  edit seen: Gathering,
  graphs: ProofOnly<List<Movement>>,
) -> List<LeftOpenHistory> {
  proved require graphs.size == left_open.size == combinations.size
  proved require every index, combination in combinations {
    graphs[index] == movement.derive(Scene(screen, combination))
  }

  proved require is_sound(seen.log, graphs, [])
  claim is_sound(seen.log, graphs, left_open) and keeps_entries(old seen.log, seen.log)
  claim has_traps_left_open(seen.log, screen, graphs, left_open, left_open.size)
  claim are_left_open_histories(result, screen, combinations, graphs, left_open, left_open.size)

  var histories = List.filled(screen.buttons.size, LeftOpenHistory {})
  for index, dialogs in left_open {
    invariant is_sound(seen.log, graphs, left_open) and keeps_entries(old seen.log, seen.log)
    invariant has_traps_left_open(seen.log, screen, graphs, left_open, index)
    invariant are_left_open_histories(histories, screen, combinations, graphs, left_open, index)

    if dialogs.is_empty() { continue }

    scene = Scene(screen, combinations[index])
    seen.record_all(
      check_left_open(scene, movement.derive(scene), index, dialogs, edit histories),
      index,
    )
  }

  histories
}
