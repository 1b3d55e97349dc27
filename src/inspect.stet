// Looks for problems in one combination of conditions.
import ./dialog_exits { lists_exits }
import ./findings { Route, Sighting }
import ./misses
import ./movement { Movement }
import ./outlook { is_part_of }
import ./routes { Routes }
import ./scene { Scene }
import ./screen { Press, Screen }
import ./statuses { Status, comes_to_front }
import ./traps { Trap }

pub data Inspection { statuses: List<Status>, sightings: List<Sighting> }

pub fn layers_in_front(screen: Screen, routes: Routes) -> List<Bool> {
  claim result.size == screen.layers.size
  claim every layer, is_in_front in result {
    is_in_front == comes_to_front(screen, routes.searched(), layer)
  }

  var in_front = List.filled(screen.layers.size, false)
  for button in 0..screen.buttons.size {
    own_layer = screen.layer_of(button)
    if routes.count_to(button) is not none { in_front[own_layer] = true }
  }

  in_front
}

// A button that's gone with its whole dialog needs no fallback, since the next layer takes over.
fn hidden_status(scene: Scene, index: Size) -> Status {
  button = scene.screen.buttons[index]
  group = scene.screen.groups[button.group]
  layer = scene.screen.layers[group.layer]
  if not layer.item.when.holds(scene.combination) { return :hidden }

  fallbacks = button.item.fallback + group.item.fallback + layer.item.fallback
  if scene.first_focusable(fallbacks, group.layer) is none {
    :hidden_without_fallback
  } else {
    :hidden
  }
}

fn status_of(scene: Scene, routes: Routes, button: Size, is_in_front: Bool) -> Status {
  if routes.count_to(button) is not none { return :reached }
  if scene.rects[button] is none { return hidden_status(scene, button) }

  if is_in_front { :unreachable } else { :covered }
}

fn from_start(routes: Routes, presses: [Press]) -> Route {
  Route { start: routes.start else panic("presses only lead from a start"), presses }
}

pub fn route_to(routes: Routes, button: Size) -> Route {
  claim result.is_shortest_to(button, routes.searched())

  from_start(routes, routes.presses_to(button) else panic("the caller saw that it's reached"))
}

fn trap_sightings(routes: Routes, found: [Trap]) -> List<Sighting> {
  proved require every trap in found { traps.is_real(trap, routes.searched()) }
  claim every sighting in result { sighting.is_met(routes.searched(), []) }
  claim every trap in found {
    any sighting in result { sighting.problem == :trap(trap.buttons) }
  }

  found.map(trap => Sighting {
    problem: :trap(trap.buttons),
    route: from_start(routes, trap.presses),
  })
}

fn is_start_misaimed(scene: Scene, layer: Size) -> Bool {
  start = scene.screen.layers[layer].start
  not start.is_empty() and scene.first_focusable(start, layer) is none
}

// Finds the keys on a button that are aimed at nothing available.
fn misaimed_keys(scene: Scene, movement: Movement, button: Size) -> List<Sighting> {
  claim every sighting in result { sighting.is_hidden_target() }

  Press.all.filter_map(press => if movement.move(button, press) is :misaimed(override) {
    key = misses.of_override(scene, scene.screen.layer_of(button), override)
    some(Sighting { problem: :misaimed(key) })
  } else {
    none
  })
}

// Finds the starts and the keys that are aimed at nothing available, in the layers that are
// checked.
fn hidden_targets(
  scene: Scene,
  movement: Movement,
  is_checked: fn(Size) -> Bool,
) -> List<Sighting> {
  claim every sighting in result { sighting.is_hidden_target() }

  var sightings = List<Sighting>()
  for layer in 0..scene.screen.layers.size {
    if is_checked(layer) and is_start_misaimed(scene, layer) {
      sightings.push(Sighting { problem: :misaimed_start(layer) })
    }
  }

  for button, rect in scene.rects {
    if rect is not none and is_checked(movement.layers[button]) {
      sightings.append(misaimed_keys(scene, movement, button))
    }
  }

  sightings
}

fn key_that_loses_highlight(movement: Movement, button: Size) -> Press? {
  claim if result is some(press) {
    movement.loses_highlight(button, press)
  } else {
    every press: Press { not movement.loses_highlight(button, press) }
  }

  Press.all.first_where(press => movement.move(button, press) is :close(none))
}

// Finds the shortest way to close a dialog over an empty layer. Since a viewer can't get past such
// a layer, there's at most one to meet.
fn lost_highlight(scene: Scene, routes: Routes) -> Sighting? {
  claim if result is some(sighting) { sighting.is_met(routes.searched(), []) }

  movement = routes.movement
  var closers = List<Size>()
  for button in 0..movement.moves.size {
    invariant every earlier in 0..button {
      every press: Press {
        if movement.loses_highlight(earlier, press) { closers.has(earlier) }
      }
    }

    if key_that_loses_highlight(movement, button) is not none { closers.push(button) }
  }

  way = try routes.way_to_any(closers)
  last = key_that_loses_highlight(movement, way.to) else panic("the way leads to a closer")
  Sighting {
    problem: :nothing_to_highlight(scene.layer_behind(scene.screen.layer_of(way.to))),
    route: from_start(routes, way.presses + [last]),
  }
}

pub fn inspect(scene: Scene, routes: Routes) -> Inspection {
  // Presses lead to just the buttons that are called reached, and none with no route is let off.
  claim result.statuses.size == scene.screen.buttons.size
  claim every button, status in result.statuses {
    status.describes(button, scene.screen, scene.combination, routes.searched(), [])
  }

  // Every trap that's reported has presses that enter it, and no way out. And none is missed.
  claim every sighting in result.sightings { sighting.is_met(routes.searched(), []) }
  claim every region: List<Size> {
    if traps.strands(routes.searched(), region) { shows_trap(result.sightings, region) }
  }

  screen = scene.screen
  in_front = layers_in_front(screen, routes)
  statuses = List.filled_by(
    screen.buttons.size,
    button => status_of(scene, routes, button, in_front[screen.layer_of(button)]),
  )

  var sightings = List<Sighting>()
  if routes.start is none {
    sightings.push(Sighting { problem: :nothing_to_highlight(scene.front_layer()) })
  }

  sightings.append(hidden_targets(scene, routes.movement, layer => in_front[layer]))
  if lost_highlight(scene, routes) is some(sighting) { sightings.push(sighting) }
  sightings.append(trap_sightings(routes, traps.find(routes)))

  Inspection { statuses, sightings }
}

// A viewer can be stranded among these buttons, which are all the dialog's own.
pub spec fn strands_in(screen: Screen, movement: Movement, dialog: Size, region: [Size]) -> Bool {
  traps.strands(movement, region) and every button in region {
    button < screen.buttons.size and screen.layer_of(button) == dialog
  }
}

pub spec fn shows_trap(sightings: [Sighting], region: [Size]) -> Bool {
  any sighting in sightings {
    sighting.problem is :trap(buttons) and is_part_of(buttons, region)
  }
}

// Looks at one dialog that's left open, and not at those that it opens. The routes are from its
// start. It can't lose the highlight, since it shows a button and closes to its opener.
pub fn inspect_left_open(
  scene: Scene,
  routes: Routes,
  inherited: [List<Press>],
  dialog: Size,
) -> List<Sighting> {
  proved require lists_exits(inherited, routes.movement)
  claim every sighting in result {
    sighting.left_open == dialog and sighting.is_borne_out(routes.searched())
  }

  claim every region: List<Size> {
    if strands_in(scene.screen, routes.searched(), dialog, region) { shows_trap(result, region) }
  }

  found = traps.find_among(routes, inherited, button => scene.screen.layer_of(button) == dialog)
  sightings =
    hidden_targets(scene, routes.movement, layer => layer == dialog) + trap_sightings(routes, found)
  prove every sighting in sightings { sighting.is_borne_out(routes.searched()) }
  as_left_open(sightings, dialog)
}

fn as_left_open(sightings: [Sighting], dialog: Size) -> List<Sighting> {
  claim every movement: Movement {
    if (every sighting in sightings { sighting.is_borne_out(movement) }) {
      every sighting in result {
        sighting.left_open == dialog and sighting.is_borne_out(movement)
      }
    }
  }

  claim every sighting in sightings {
    any marked in result { marked.problem == sighting.problem }
  }

  sightings.map(sighting => Sighting { ..sighting, left_open: dialog })
}
