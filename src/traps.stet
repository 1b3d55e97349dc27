// Regions that a viewer can get into, but not out of.
import graph { Graph }
import ./dialog_exits { inherits_exit, lists_exits }
import ./movement { Movement }
import ./outlook { Outlook, has_no_exit, is_part_of }
import ./routes { Routes }
import ./screen { Press }

// `presses` are the fewest that lead from the start to one of the buttons.
pub data Trap { buttons: List<Size>, presses: List<Press> }

spec fn has_home(movement: Movement, buttons: [Size]) -> Bool {
  movement.home is some(button) and buttons.has(button)
}

// Back or an arrow goes to another screen, from a dialog that this button opens.
spec fn opens_way_out(movement: Movement, from: Size) -> Bool {
  any key: Press { key != :ok and inherits_exit(movement, from, key) }
}

// OK goes to another screen, on one of these buttons or in a dialog that it opens, and that
// button's own screen or dialog starts among them. That's the only time when it's a way out.
spec fn has_ok_exit(movement: Movement, buttons: [Size]) -> Bool {
  any from in buttons {
    (movement.move_at(from, :ok) is some(:leave) or inherits_exit(movement, from, :ok))
      and movement.start_around(from) is some(entry)
      and buttons.has(entry)
  }
}

// These buttons have neither a way out nor a way home.
pub spec fn is_sealed(movement: Movement, buttons: [Size]) -> Bool {
  opaque

  has_no_exit(movement, buttons)
    and not has_home(movement, buttons)
    and not has_ok_exit(movement, buttons)
    and every button in buttons { not opens_way_out(movement, button) }
}

// A search's start decides which buttons it gets to, but not whether they have a way out.
proof fn sealed_from_any_start(movement: Movement, start: Size?, buttons: [Size]) {
  claim is_sealed(movement.starting_on(start), buttons) == is_sealed(movement, buttons)
}

pub spec fn is_real(trap: Trap, movement: Movement) -> Bool {
  movement.follow(trap.presses) is some(entrance)
    and trap.buttons.has(entrance)
    and movement.needs(trap.presses.size, trap.buttons)
    and is_sealed(movement, trap.buttons)
}

// Whatever a viewer presses in a trap, they're only ever on one of its buttons, or in dialogs that
// they opened from one.
pub proof fn no_dialog_is_an_escape(trap: Trap, movement: Movement, more: [Press]) {
  require is_real(trap, movement)

  spec depth = movement.trail(trap.presses).size - 1
  spec trail = movement.trail(trap.presses + more)
  claim trail.size == 0 or (trail.get(depth) is some(button) and trap.buttons.has(button))

  if more.size > 0 {
    no_dialog_is_an_escape(trap, movement, more[..more.size - 1])
  }
}

// A viewer can get in among these buttons, and then can't get out.
pub spec fn strands(movement: Movement, buttons: [Size]) -> Bool {
  is_sealed(movement, buttons) and any button in buttons { movement.reaches(button) }
}

// The button isn't home, and isn't a way out for whichever region it's in.
spec fn is_confined(movement: Movement, from: Size) -> Bool {
  from != movement.home
    and not opens_way_out(movement, from)
    and every press: Press { movement.step(from, press) is not none }
}

// Settles the buttons that lead home, back to an opener or off the screen. OK to another screen
// doesn't count here.
fn settle_ways_out(movement: Movement, inherited: [List<Press>]) -> Outlook {
  proved require lists_exits(inherited, movement)
  claim result.movement == movement
  claim every from, is_settled in result.is_settled { is_settled or is_confined(movement, from) }

  claim every region: List<Size> {
    if is_sealed(movement, region) {
      every button in region { not result.is_settled[button] }
    }
  }

  var outlook = Outlook(movement)
  for from in 0..movement.moves.size {
    if outlook.is_settled[from] { continue }

    if from == movement.home
        or Press.all.any(press => movement.next_skipping_dialogs(from, press) is none)
        or inherited[from].any(key => key != :ok) {
      outlook.settle(from)
    }
  }

  outlook
}

// Puts each button after those that it leads to, unless they lead back to it.
fn deepest_first(movement: Movement, buttons: [Size]) -> List<Size> {
  claim is_permutation(result, buttons)

  links = Graph.filled_by(movement.moves.size, (edges, from) => {
    for press in Press.all {
      if movement.next_skipping_dialogs(from, press) is some(to) { edges.add(to) }
    }
  })

  depths = links.strongly_connected_components().labels
  buttons.sorted_by(button => depths[button])
}

fn unsettled_in_reach(routes: Routes, settled: [Bool], is_wanted: fn(Size) -> Bool) -> List<Size> {
  claim every button in result { button < settled.size and routes.searched().reaches(button) }
  claim every button, is_settled in settled {
    if not is_settled and is_wanted(button) and routes.searched().reaches(button) {
      result.has(button)
    }
  }

  var found = List<Size>()
  for button, is_settled in settled {
    if not is_settled and is_wanted(button) and routes.count_to(button) is not none {
      found.push(button)
    }
  }

  found
}

fn can_leave_by_ok(movement: Movement, inherited: [List<Press>], buttons: [Size]) -> Bool {
  proved require lists_exits(inherited, movement)
  claim result == has_ok_exit(movement, buttons)

  inside = Set.of(buttons)
  buttons.any(
    from => (movement.move(from, :ok) is :leave or inherited[from].has(:ok))
      and movement.starts[movement.layers[from]] is some(entry)
      and inside.has(entry)
  )
}

// A trap is a set of buttons that all lead to each other and nowhere else. The one that has the
// home button is where a viewer belongs, and isn't a trap. Nor is one where a dialog starts, if OK
// leads from it to another screen. Opening a dialog leads nowhere, since the viewer comes back.
pub fn find(routes: Routes) -> List<Trap> {
  claim every trap in result { is_real(trap, routes.searched()) }

  // Wherever a viewer can be stranded, a trap is found.
  claim every region: List<Size> {
    if strands(routes.searched(), region) {
      any trap in result { is_part_of(trap.buttons, region) }
    }
  }

  find_among(routes, dialog_exits.find(routes.movement), _ => true)
}

// Finds just the traps that have a button that's wanted. `inherited` is from `dialog_exits.find`.
pub fn find_among(
  routes: Routes,
  inherited: [List<Press>],
  is_wanted: fn(Size) -> Bool,
) -> List<Trap> {
  proved require lists_exits(inherited, routes.movement)
  claim every trap in result { is_real(trap, routes.searched()) }
  claim every region: List<Size> {
    if strands(routes.searched(), region) and region.all(button => is_wanted(button)) {
      any trap in result { is_part_of(trap.buttons, region) }
    }
  }

  movement = routes.movement
  spec searched = routes.searched()
  prove every region: List<Size> { is_sealed(searched, region) == is_sealed(movement, region) } by {
    sealed_from_any_start(movement, routes.start, region)
  }

  var outlook = settle_ways_out(movement, inherited)
  suspects = unsettled_in_reach(routes, outlook.is_settled, is_wanted)
  if suspects.is_empty() { return [] }

  // The claims hold in any order. This one keeps the buttons on the way to a trap out of it.
  var traps = List<Trap>()
  order = deepest_first(movement, suspects)
  for done, suspect in order {
    invariant every button in order { searched.reaches(button) }
    invariant every button, is_settled in outlook.is_settled {
      if searched.reaches(button) and is_wanted(button) { is_settled or order[done..].has(button) }
    }

    invariant every from, is_settled in outlook.is_settled {
      is_settled or is_confined(movement, from)
    }

    invariant every region: List<Size> {
      if is_sealed(movement, region) {
        (every button in region { not outlook.is_settled[button] })
          or any trap in traps { is_part_of(trap.buttons, region) }
      }
    }

    if outlook.is_settled[suspect] { continue }

    buttons = outlook.region_from(suspect)
    outlook.settle(suspect)
    if can_leave_by_ok(movement, inherited, buttons) { continue }

    prove is_sealed(movement, buttons)
    way_in = routes.way_to_any(buttons)
    prove way_in is not none  // So the claims don't lean on the panic below.
    traps.push(Trap { buttons, presses: way_in?.presses else panic("a suspect is reached") })
  }

  // A region that strands a viewer has a reached button, and only a trap inside it can settle that.
  prove every button, is_settled in outlook.is_settled {
    if searched.reaches(button) and is_wanted(button) { is_settled }
  }

  traps
}
