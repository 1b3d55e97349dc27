// The second pass of a survey, which checks the dialogs that are left open.
part of survey

// Gives the buttons that the dialog shows their statuses in one combination. The routes are from
// its start.
fn mark_left_open(
  edit histories: List<History>,
  combination: Size,
  scene: Scene,
  routes: Routes,
  dialog: Size,
) {
  proved require histories.size == scene.screen.buttons.size
  claim differ_only_at(old histories, histories, combination)
  claim every button, history in histories {
    history.get(combination)
      == if scene.can_focus(button, dialog) {
        some(
          if routes.searched().reaches(button) {
            Status.reached_left_open
          } else {
            :unreachable_left_open
          }
        )
      } else {
        (old histories)[button].get(combination)
      }
  }

  for button in 0..histories.size {
    if not scene.can_focus(button, dialog) { continue }

    is_reached = routes.count_to(button) is not none
    histories[button][combination] = if is_reached {
      :reached_left_open
    } else {
      :unreachable_left_open
    }
  }
}

// Checks the dialogs that are left open in one combination, each as if it had just been opened.
fn check_left_open(
  scene: Scene,
  graph: Movement,
  combination: Size,
  dialogs: [Size],
  edit histories: List<History>,
) -> List<Sighting> {
  proved require histories.size == scene.screen.buttons.size
  proved require are_statuses_at(histories, combination, scene, graph, [])
  proved require every dialog in dialogs { not comes_to_front(scene.screen, graph, dialog) }
  claim differ_only_at(old histories, histories, combination)
  claim are_statuses_at(histories, combination, scene, graph, dialogs)
  claim every sighting in result { sighting.is_met(graph, dialogs) }
  claim shows_every_trap(result, scene.screen, graph, dialogs)

  var sightings = List<Sighting>()
  inherited = dialog_exits.find(graph)
  for done, dialog in dialogs {
    invariant differ_only_at(old histories, histories, combination)
    invariant are_statuses_at(histories, combination, scene, graph, dialogs[..done])
    invariant every sighting in sightings { sighting.is_met(graph, dialogs) }
    invariant shows_every_trap(sightings, scene.screen, graph, dialogs[..done])

    routes = Routes.inside(graph, dialog)
    mark_left_open(edit histories, combination, scene, routes, dialog)
    sightings += inspect.inspect_left_open(scene, routes, inherited, dialog)
  }

  sightings
}

// `seen` has all the other sightings already, so one of these is only a finding's example if that
// finding has no other.
fn check_all_left_open(
  screen: Screen,
  combinations: [Combination],
  left_open: [List<Size>],
  edit histories: List<History>,
  edit seen: Gathering,
  graphs: ProofOnly<List<Movement>>,
) {
  proved require graphs.size == left_open.size == combinations.size
  proved require every index, combination in combinations {
    graphs[index] == movement.derive(Scene(screen, combination))
  }

  proved require every index, dialogs in left_open {
    every dialog in dialogs { not comes_to_front(screen, graphs[index], dialog) }
  }

  proved require are_histories(histories, screen, combinations, graphs, [])
  proved require is_sound(seen.log, graphs, [])
  claim is_sound(seen.log, graphs, left_open) and keeps_entries(old seen.log, seen.log)
  claim has_traps_left_open(seen.log, screen, graphs, left_open, left_open.size)
  claim are_histories(histories, screen, combinations, graphs, left_open)

  for index, dialogs in left_open {
    invariant is_sound(seen.log, graphs, left_open) and keeps_entries(old seen.log, seen.log)
    invariant has_traps_left_open(seen.log, screen, graphs, left_open, index)
    invariant are_histories(histories, screen, combinations, graphs, left_open[..index])

    if dialogs.is_empty() { continue }

    scene = Scene(screen, combinations[index])
    seen.record_all(
      check_left_open(scene, movement.derive(scene), index, dialogs, edit histories),
      index,
    )
  }
}
