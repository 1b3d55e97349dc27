// Looks for problems in one combination of conditions.
import ./findings { Route, Sighting }
import ./movement
import ./routes { Routes }
import ./scene { Scene }
import ./screen { Press }
import ./traps { Trap }

// A button is covered if it's behind a dialog that the viewer can't get rid of.
pub type Status = hidden | hidden_without_fallback | covered | unreachable | reached

// A button's status in each combination.
pub type History = List<Status>

pub fn combinations_where(history: History, wanted: Status) -> List<Size> {
  var found = List<Size>()
  for combination, status in history {
    if status == wanted { found.push(combination) }
  }

  found
}

pub data Inspection { statuses: List<Status>, sightings: List<Sighting> }

fn comes_to_front(scene: Scene, routes: Routes, layer: Size) -> Bool {
  movement.entry(scene, layer) is some(button) and routes.count_to(button) is not none
}

// A button that's gone with its whole dialog needs no fallback, since the next layer takes over.
fn hidden_status(scene: Scene, index: Size) -> Status {
  button = scene.screen.buttons[index]
  group = scene.screen.groups[button.group]
  layer = scene.screen.layers[group.layer]
  if not layer.item.when.holds(scene.combination) { return :hidden }

  fallbacks = button.item.fallback + group.item.fallback + layer.item.fallback
  if scene.first_focusable(fallbacks, group.layer) is none {
    :hidden_without_fallback
  } else {
    :hidden
  }
}

fn status_of(scene: Scene, routes: Routes, button: Size, is_in_front: Bool) -> Status {
  if routes.count_to(button) is not none { return :reached }
  if scene.rects[button] is none { return hidden_status(scene, button) }

  if is_in_front { :unreachable } else { :covered }
}

fn from_start(routes: Routes, presses: [Press]) -> Route {
  Route { start: routes.movement.start else panic("presses only lead from a start"), presses }
}

pub fn route_to(routes: Routes, button: Size) -> Route {
  claim routes.movement.start == result.start and routes.movement.follow(result.presses) == button

  from_start(routes, routes.presses_to(button) else panic("the caller saw that it's reached"))
}

// Finds the keys on a button that are aimed at nothing available, or that lose the highlight.
fn faulty_keys(scene: Scene, routes: Routes, button: Size, status: Status) -> List<Sighting> {
  if status is not :reached | :unreachable { return [] }

  layer = scene.screen.layer_of(button)
  Press.all.filter_map(press => match routes.movement.move(button, press) {
    :misaimed(override) => some(Sighting { problem: :misaimed(layer, override) })
    :close(none) if status == :reached => {
      var route = route_to(routes, button)
      route.presses.push(press)
      some(Sighting { problem: :nothing_to_highlight(scene.layer_behind(layer)), route })
    }
    :stay | :focus(_) | :close(_) | :leave => none
  })
}

pub fn inspect(scene: Scene, routes: Routes) -> Inspection {
  // No presses lead to a button that's called unreachable.
  claim every button, status in result.statuses {
    if status == :unreachable {
      every presses: List<Press> { routes.movement.follow(presses) != button }
    }
  }

  // Every trap that's reported has presses that enter it, and no way out.
  claim every sighting in result.sightings {
    if sighting.problem is :trap(buttons) {
      sighting.route is some(route)
        and routes.movement.start == route.start
        and traps.is_real(Trap { buttons, presses: route.presses }, routes.movement)
    }
  }

  screen = scene.screen
  in_front = List.filled_by(screen.layers.size, layer => comes_to_front(scene, routes, layer))
  statuses = List.filled_by(
    screen.buttons.size,
    button => status_of(scene, routes, button, in_front[screen.layer_of(button)]),
  )

  var sightings = List<Sighting>()
  if routes.movement.start is none {
    sightings.push(Sighting { problem: :nothing_to_highlight(scene.front_layer()) })
  }

  for index, layer in screen.layers {
    if not in_front[index] or layer.start.is_empty() { continue }
    if scene.first_focusable(layer.start, index) is none {
      sightings.push(Sighting { problem: :misaimed_start(index) })
    }
  }

  for button, status in statuses { sightings.append(faulty_keys(scene, routes, button, status)) }

  for trap in traps.find(routes, movement.entry(scene, 0)) {
    sightings.push(Sighting {
      problem: :trap(trap.buttons),
      route: from_start(routes, trap.presses),
    })
  }

  Inspection { statuses, sightings }
}
