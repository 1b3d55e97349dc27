// The second pass of a survey, which checks the dialogs that are left open.
part of survey

spec fn differ_only_at(before: [History], after: [History], combination: Size) -> Bool {
  after.size == before.size and every button, history in after {
    history.size == before[button].size and every index, status in history {
      if index != combination { status == before[button][index] }
    }
  }
}

fn left_open_status(is_reached: Bool) -> Status {
  if is_reached { :reached_left_open } else { :unreachable_left_open }
}

// Gives the buttons that the dialog shows their statuses in one combination. The routes are from
// its start.
fn mark_left_open(
  edit histories: List<History>,
  combination: Size,
  scene: Scene,
  routes: Routes,
  dialog: Size,
) {
  proved require histories.size == scene.screen.buttons.size
  claim differ_only_at(old histories, histories, combination)
  claim every button, history in histories {
    if is_shown_left_open(scene.screen, scene.combination, [dialog], button) {
      history.get(combination) is some(status)
        and status is :reached_left_open | :unreachable_left_open
        and (status == :reached_left_open) == routes.searched().reaches(button)
    } else {
      history.get(combination) == (old histories)[button].get(combination)
    }
  }

  for button in 0..histories.size {
    if not scene.can_focus(button, dialog) { continue }

    histories[button][combination] = left_open_status(routes.count_to(button) is not none)
  }
}

// Each history has the right status for the scene, whose combination has this index.
spec fn are_statuses_at(
  histories: [History],
  index: Size,
  scene: Scene,
  graph: Movement,
  left_open: [Size],
) -> Bool {
  every button, history in histories {
    history.get(index) is some(status)
      and status.describes(button, scene.screen, scene.combination, graph, left_open)
  }
}

// Wherever a viewer can be stranded in one of these dialogs, there's a sighting of a trap.
spec fn shows_every_trap(
  sightings: [Sighting],
  screen: Screen,
  graph: Movement,
  dialogs: [Size],
) -> Bool {
  every dialog in dialogs {
    every region: List<Size> {
      if strands_in(screen, graph.inside(dialog), dialog, region) { shows_trap(sightings, region) }
    }
  }
}

// Checks the dialogs that are left open in one combination, each as if it had just been opened.
fn check_left_open(
  scene: Scene,
  graph: Movement,
  combination: Size,
  dialogs: [Size],
  edit histories: List<History>,
) -> List<Sighting> {
  proved require histories.size == scene.screen.buttons.size
  proved require are_statuses_at(histories, combination, scene, graph, [])
  proved require every dialog in dialogs { not comes_to_front(scene.screen, graph, dialog) }
  claim differ_only_at(old histories, histories, combination)
  claim are_statuses_at(histories, combination, scene, graph, dialogs)
  claim every sighting in result { sighting.is_met(graph, dialogs) }
  claim shows_every_trap(result, scene.screen, graph, dialogs)

  var sightings = List<Sighting>()
  inherited = dialog_exits.find(graph)
  for done, dialog in dialogs {
    invariant differ_only_at(old histories, histories, combination)
    invariant are_statuses_at(histories, combination, scene, graph, dialogs[..done])
    invariant every sighting in sightings { sighting.is_met(graph, dialogs) }
    invariant shows_every_trap(sightings, scene.screen, graph, dialogs[..done])

    routes = Routes.inside(graph, dialog)
    mark_left_open(edit histories, combination, scene, routes, dialog)
    sightings += inspect.inspect_left_open(scene, routes, inherited, dialog)
  }

  sightings
}

// `seen` has all the other sightings already, so one of these is only a finding's example if that
// finding has no other.
fn check_all_left_open(
  screen: Screen,
  combinations: [Combination],
  left_open: [List<Size>],
  edit histories: List<History>,
  edit seen: Gathering,
  graphs: ProofOnly<List<Movement>>,
) {
  proved require graphs.size == left_open.size == combinations.size
  proved require every index, combination in combinations {
    graphs[index] == movement.derive(Scene(screen, combination))
  }

  proved require every index, dialogs in left_open {
    every dialog in dialogs { not comes_to_front(screen, graphs[index], dialog) }
  }

  proved require are_histories(histories, screen, combinations, graphs, [])
  proved require logs_only_real_problems(seen.log, graphs, [])
  claim logs_only_real_problems(seen.log, graphs, left_open)
    and keeps_entries(old seen.log, seen.log)
  claim logs_every_trap_left_open(seen.log, screen, graphs, left_open)
  claim are_histories(histories, screen, combinations, graphs, left_open)

  for index, dialogs in left_open {
    invariant logs_only_real_problems(seen.log, graphs, left_open)
      and keeps_entries(old seen.log, seen.log)
    invariant logs_every_trap_left_open(seen.log, screen, graphs, left_open[..index])
    invariant are_histories(histories, screen, combinations, graphs, left_open[..index])

    if dialogs.is_empty() { continue }

    scene = Scene(screen, combinations[index])
    seen.record_all(
      check_left_open(scene, movement.derive(scene), index, dialogs, edit histories),
      index,
    )
  }
}
