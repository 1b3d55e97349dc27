// Looks for problems in one combination of conditions.
import ./conditions { Combination }
import ./dialog_exits { lists_exits }
import ./findings { Route, Sighting }
import ./misses
import ./movement { Movement }
import ./outlook { is_part_of }
import ./routes { Routes }
import ./scene { Scene, is_shown }
import ./screen { Press, Screen }
import ./traps { Trap }

// A button is covered if it's behind a dialog that the viewer can't get rid of.
pub type Status = hidden | hidden_without_fallback | covered | unreachable | reached

// A button's status in each combination.
pub type History = List<Status>

// The combinations in which a button is shown in a dialog that's left open, by whether presses from
// that dialog's start lead to it. Its History has it as covered there.
pub data LeftOpenHistory { reached_in: List<Size> = [], cut_off_in: List<Size> = [] }

// For a combination in which the button was checked, its dialog if that was left open.
pub fn left_open_at(
  screen: Screen,
  histories: [History],
  button: Size,
  combination: Size,
) -> Size? {
  if histories[button][combination] == :covered { screen.layer_of(button) } else { none }
}

pub fn combinations_where(history: History, wanted: Status) -> List<Size> {
  claim every combination in result { history.get(combination) == wanted }
  claim every combination, status in history {
    if status == wanted { result.has(combination) }
  }

  var found = List<Size>()
  for combination, status in history {
    if status == wanted { found.push(combination) }
  }

  found
}

pub data Inspection { statuses: List<Status>, sightings: List<Sighting> }

pub spec fn comes_to_front(screen: Screen, movement: Movement, layer: Size) -> Bool {
  any button in 0..screen.buttons.size {
    screen.layer_of(button) == layer and movement.reaches(button)
  }
}

// A viewer can see the button, and can get to others of its screen or dialog, but not to it.
pub spec fn is_cut_off(
  screen: Screen,
  combination: [Bool],
  movement: Movement,
  button: Size,
) -> Bool {
  opaque

  is_shown(screen, combination, button)
    and comes_to_front(screen, movement, screen.layer_of(button))
    and not movement.reaches(button)
}

// The button is shown, but a viewer can't get to any of its screen or dialog.
pub spec fn is_covered(
  screen: Screen,
  combination: [Bool],
  movement: Movement,
  button: Size,
) -> Bool {
  opaque

  is_shown(screen, combination, button)
    and not comes_to_front(screen, movement, screen.layer_of(button))
}

// A history has a status for each of these graphs.
pub spec fn are_histories(
  histories: [History],
  screen: Screen,
  combinations: [Combination],
  graphs: [Movement],
) -> Bool {
  histories.size == screen.buttons.size
    and graphs.size <= combinations.size
    and every button in 0..screen.buttons.size {
      histories[button].size == graphs.size and every index, status in histories[button] {
        (status == :reached) == graphs[index].reaches(button)
          and (status == :unreachable)
            == is_cut_off(screen, combinations[index], graphs[index], button)
          and (status == :covered) == is_covered(screen, combinations[index], graphs[index], button)
      }
    }
}

pub fn layers_in_front(screen: Screen, routes: Routes) -> List<Bool> {
  claim result.size == screen.layers.size
  claim every layer, is_in_front in result {
    is_in_front == comes_to_front(screen, routes.movement, layer)
  }

  var in_front = List.filled(screen.layers.size, false)
  for button in 0..screen.buttons.size {
    own_layer = screen.layer_of(button)
    if routes.count_to(button) is not none { in_front[own_layer] = true }
  }

  in_front
}

// A button that's gone with its whole dialog needs no fallback, since the next layer takes over.
fn hidden_status(scene: Scene, index: Size) -> Status {
  button = scene.screen.buttons[index]
  group = scene.screen.groups[button.group]
  layer = scene.screen.layers[group.layer]
  if not layer.item.when.holds(scene.combination) { return :hidden }

  fallbacks = button.item.fallback + group.item.fallback + layer.item.fallback
  if scene.first_focusable(fallbacks, group.layer) is none {
    :hidden_without_fallback
  } else {
    :hidden
  }
}

fn status_of(scene: Scene, routes: Routes, button: Size, is_in_front: Bool) -> Status {
  if routes.count_to(button) is not none { return :reached }
  if scene.rects[button] is none { return hidden_status(scene, button) }

  if is_in_front { :unreachable } else { :covered }
}

fn from_start(routes: Routes, presses: [Press]) -> Route {
  Route { start: routes.movement.start else panic("presses only lead from a start"), presses }
}

pub fn route_to(routes: Routes, button: Size) -> Route {
  claim result.is_shortest_to(button, routes.movement)

  from_start(routes, routes.presses_to(button) else panic("the caller saw that it's reached"))
}

fn trap_sightings(routes: Routes, found: [Trap]) -> List<Sighting> {
  proved require every trap in found { traps.is_real(trap, routes.movement) }
  claim every sighting in result { sighting.is_met(routes.movement, []) }
  claim every trap in found {
    any sighting in result { sighting.problem == :trap(trap.buttons) }
  }

  found.map(trap => Sighting {
    problem: :trap(trap.buttons),
    route: from_start(routes, trap.presses),
  })
}

fn is_start_misaimed(scene: Scene, layer: Size) -> Bool {
  start = scene.screen.layers[layer].start
  not start.is_empty() and scene.first_focusable(start, layer) is none
}

// Finds the keys on a button that are aimed at nothing available.
fn misaimed_keys(scene: Scene, movement: Movement, button: Size) -> List<Sighting> {
  claim every sighting in result { sighting.is_met(movement, []) }

  Press.all.filter_map(press => if movement.move(button, press) is :misaimed(override) {
    key = misses.of_override(scene, scene.screen.layer_of(button), override)
    some(Sighting { problem: :misaimed(key) })
  } else {
    none
  })
}

fn key_that_loses_highlight(movement: Movement, button: Size) -> Press? {
  claim if result is some(press) {
    movement.loses_highlight(button, press)
  } else {
    every press: Press { not movement.loses_highlight(button, press) }
  }

  Press.all.first_where(press => movement.move(button, press) is :close(none))
}

// Finds the shortest way to close a dialog over an empty layer. Since a viewer can't get past such
// a layer, there's at most one to meet.
fn lost_highlight(scene: Scene, routes: Routes) -> Sighting? {
  claim if result is some(sighting) { sighting.is_met(routes.movement, []) }

  movement = routes.movement
  var closers = List<Size>()
  for button in 0..movement.moves.size {
    invariant every earlier in 0..button {
      every press: Press {
        if movement.loses_highlight(earlier, press) { closers.has(earlier) }
      }
    }

    if key_that_loses_highlight(movement, button) is not none { closers.push(button) }
  }

  way = try routes.way_to_any(closers)
  last = key_that_loses_highlight(movement, way.to) else panic("the way leads to a closer")
  Sighting {
    problem: :nothing_to_highlight(scene.layer_behind(scene.screen.layer_of(way.to))),
    route: from_start(routes, way.presses + [last]),
  }
}

pub fn inspect(scene: Scene, routes: Routes) -> Inspection {
  // No presses lead to a button that's called unreachable, or covered, or hidden.
  claim every button, status in result.statuses {
    if status != :reached {
      every presses: List<Press> { routes.movement.follow(presses) != button }
    }
  }

  // Nor is a button with no route let off.
  claim result.statuses.size == scene.screen.buttons.size
  claim every button, status in result.statuses {
    (status == :reached) == routes.movement.reaches(button)
      and (status == :unreachable)
        == is_cut_off(scene.screen, scene.combination, routes.movement, button)
      and (status == :covered)
        == is_covered(scene.screen, scene.combination, routes.movement, button)
  }

  // Every trap that's reported has presses that enter it, and no way out. And none is missed.
  claim every sighting in result.sightings { sighting.is_met(routes.movement, []) }
  claim every region: List<Size> {
    if traps.strands(routes.movement, region) { shows_trap(result.sightings, region) }
  }

  screen = scene.screen
  in_front = layers_in_front(screen, routes)
  statuses = List.filled_by(
    screen.buttons.size,
    button => status_of(scene, routes, button, in_front[screen.layer_of(button)]),
  )

  var sightings = List<Sighting>()
  if routes.movement.start is none {
    sightings.push(Sighting { problem: :nothing_to_highlight(scene.front_layer()) })
  }

  for layer, is_in_front in in_front {
    if is_in_front and is_start_misaimed(scene, layer) {
      sightings.push(Sighting { problem: :misaimed_start(layer) })
    }
  }

  for button, status in statuses {
    if status is :reached | :unreachable {
      sightings.append(misaimed_keys(scene, routes.movement, button))
    }
  }

  if lost_highlight(scene, routes) is some(sighting) { sightings.push(sighting) }

  sightings.append(trap_sightings(routes, traps.find(routes)))

  Inspection { statuses, sightings }
}

// A viewer can be stranded among these buttons, which are all the dialog's own.
pub spec fn strands_in(screen: Screen, movement: Movement, dialog: Size, region: [Size]) -> Bool {
  traps.strands(movement, region) and every button in region {
    button < screen.buttons.size and screen.layer_of(button) == dialog
  }
}

pub spec fn shows_trap(sightings: [Sighting], region: [Size]) -> Bool {
  any sighting in sightings {
    sighting.problem is :trap(buttons) and is_part_of(buttons, region)
  }
}

// The buttons that a dialog shows, by whether presses from its start lead to them.
pub data DialogInspection { reached: List<Size>, cut_off: List<Size>, sightings: List<Sighting> }

// Looks at one dialog that's left open, and not at those that it opens. The routes are from its
// start.
pub fn inspect_left_open(
  scene: Scene,
  routes: Routes,
  inherited: [List<Press>],
  dialog: Size,
) -> DialogInspection {
  proved require lists_exits(inherited, routes.movement)
  claim every button: Size {
    if is_shown(scene.screen, scene.combination, button)
        and scene.screen.layer_of(button) == dialog {
      result.reached.has(button) == routes.movement.reaches(button)
        and result.cut_off.has(button) != routes.movement.reaches(button)
    } else {
      not result.reached.has(button) and not result.cut_off.has(button)
    }
  }

  claim every sighting in result.sightings {
    sighting.left_open == dialog and sighting.is_borne_out(routes.movement)
  }

  claim every region: List<Size> {
    if strands_in(scene.screen, routes.movement, dialog, region) {
      shows_trap(result.sightings, region)
    }
  }

  var reached = List<Size>(), cut_off = List<Size>(), sightings = List<Sighting>()
  if is_start_misaimed(scene, dialog) {
    sightings.push(Sighting { problem: :misaimed_start(dialog) })
  }

  for button in 0..scene.rects.size {
    invariant every sighting in sightings { sighting.is_borne_out(routes.movement) }

    if not scene.can_focus(button, dialog) { continue }

    if routes.count_to(button) is none { cut_off.push(button) } else { reached.push(button) }
    sightings.append(misaimed_keys(scene, routes.movement, button))
  }

  found = traps.find_among(routes, inherited, button => scene.screen.layer_of(button) == dialog)
  sightings.append(trap_sightings(routes, found))
  prove every sighting in sightings { sighting.is_borne_out(routes.movement) }
  DialogInspection { reached, cut_off, sightings: as_left_open(sightings, dialog) }
}

fn as_left_open(sightings: [Sighting], dialog: Size) -> List<Sighting> {
  claim every movement: Movement {
    if (every sighting in sightings { sighting.is_borne_out(movement) }) {
      every sighting in result {
        sighting.left_open == dialog and sighting.is_borne_out(movement)
      }
    }
  }

  claim every sighting in sightings {
    any marked in result { marked.problem == sighting.problem }
  }

  sightings.map(sighting => Sighting { ..sighting, left_open: dialog })
}
