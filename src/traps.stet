// Regions that a viewer can get into, but not out of.
import graph { Graph }
import ./movement { Movement }
import ./routes { Routes }
import ./screen { Press }

// `presses` are the fewest that lead from the start to one of the buttons.
pub data Trap { buttons: List<Size>, presses: List<Press> }

// Every key on every one of these buttons leaves the highlight among them.
pub spec fn has_no_exit(movement: Movement, buttons: [Size]) -> Bool {
  every from in buttons {
    every press: Press { movement.step(from, press) is some(to) and buttons.has(to) }
  }
}

pub spec fn is_real(trap: Trap, movement: Movement) -> Bool {
  movement.follow(trap.presses) is some(entrance)
    and trap.buttons.has(entrance)
    and has_no_exit(movement, trap.buttons)
}

fn is_sealed(movement: Movement, buttons: [Size]) -> Bool {
  claim if result { has_no_exit(movement, buttons) }

  inside = Set.of(buttons)
  buttons.all(
    from => Press.all.all(press => movement.after(from, press) is some(to) and inside.has(to))
  )
}

fn as_trap(routes: Routes, buttons: [Size]) -> Trap? {
  claim if result is some(trap) { is_real(trap, routes.movement) }

  if not is_sealed(routes.movement, buttons) { return none }

  fewest = try buttons.filter_map(button => routes.count_to(button)).min()
  entrances = buttons.filter(button => routes.count_to(button) == fewest)
  ways_in = entrances.filter_map(button => routes.presses_to(button))
  Trap { buttons, presses: try ways_in.min_by(presses => presses.map(press => Int(press))) }
}

// A trap is a set of buttons that all lead to each other and nowhere else. The one that has `home`,
// the button where the screen itself starts, is where a viewer belongs, and isn't a trap.
pub fn find(routes: Routes, home: Size?) -> List<Trap> {
  claim every trap in result { is_real(trap, routes.movement) }

  movement = routes.movement
  links = Graph.filled_by(movement.moves.size, (edges, from) => {
    for press in Press.all {
      if movement.after(from, press) is some(to) { edges.add(to) }
    }
  })

  var traps = List<Trap>()
  for members in links.strongly_connected_components().to_lists() {
    buttons = members.map(member => Size(member)).sorted()
    if home is some(button) and buttons.has(button) { continue }
    if as_trap(routes, buttons) is some(trap) { traps.push(trap) }
  }

  traps
}
