// The shortest route from a start to each button, by breadth-first search. It needn't know which
// button opened a dialog, since going back to that one is never part of a shortest route.
import ./movement { Movement, Walk }
import ./screen { Press }

part route_lemmas

// How a button was first reached. `last` is the button before it and the key that was pressed
// there, which the start doesn't have.
data Arrival { count: Size, last: (Size, Press)? }

spec fn count_at(arrivals: [Arrival?], button: Int) -> Int? { (try try arrivals.get(button)).count }

// Each arrival is the start, or one real press on from another.
spec fn are_real(movement: Movement, start: Size?, arrivals: [Arrival?]) -> Bool {
  every button, found in arrivals {
    if found is some(arrival) {
      if arrival.last is some((from, press)) {
        movement.step_into(from, press) == button and count_at(arrivals, from) == arrival.count - 1
      } else {
        start == button and arrival.count == 0
      }
    }
  }
}

spec fn is_within(arrivals: [Arrival?], button: Size?, limit: Int) -> Bool {
  if button is some(index) { count_at(arrivals, index) is some(count) and count <= limit }
}

// No press on this button is a shortcut.
spec fn is_explored(movement: Movement, arrivals: [Arrival?], from: Size) -> Bool {
  if count_at(arrivals, from) is some(count) {
    every press: Press {
      is_within(arrivals, movement.step_into(from, press), count + 1)
    }
  }
}

// `start` is where the search began, which needn't be where the movement starts.
pub type Routes {
  pub readonly movement: read Movement,
  pub readonly start: Size?,
  arrivals: List<Arrival?>,
}
  claim @arrivals.size == @movement.moves.size
  claim are_real(@movement, @start, @arrivals)
  claim is_within(@arrivals, @start, 0)
  claim every from in 0..@arrivals.size { is_explored(@movement, @arrivals, from) }

// The movement as the search saw it, from its own start.
pub spec fn Routes.searched(self) -> Movement { @movement.starting_on(@start) }

// Searches from where the highlight starts in this combination.
pub fn Routes.new(movement: Movement) -> Routes {
  claim result.movement == movement and result.searched() == movement

  Routes.starting_on(movement, movement.start)
}

// Searches a dialog as if it had just been opened. The search stays in that dialog and those that
// it opens, since no move says which opener a `closed` dialog goes back to.
pub fn Routes.inside(movement: Movement, dialog: Size) -> Routes {
  claim result.movement == movement and result.searched() == movement.inside(dialog)

  Routes.starting_on(movement, movement.starts[dialog])
}

pub fn Routes.starting_on(movement: Movement, start: Size?) -> Routes {
  claim result.movement == movement and result.start == start

  var arrivals: List<Arrival?> = List.filled(movement.moves.size, none)
  first = start else return Routes { movement, start, arrivals }
  arrivals[first] = Arrival { count: 0, last: none }

  var frontier: List<Size> = [first], count: Size = 0
  while not frontier.is_empty() {
    // The search goes out in rings, and only the outermost still has keys to try.
    invariant every button in 0..arrivals.size {
      is_explored(movement, arrivals, button) or frontier.has(button)
    }

    var next = List<Size>()
    for done, from in frontier {
      // The buttons of a ring are all equally far from the start.
      invariant every button in frontier { count_at(arrivals, button) == count }
      invariant every button in 0..arrivals.size {
        is_explored(movement, arrivals, button) or frontier[done..].has(button) or next.has(button)
      }

      explore(movement, proof_only(start), edit arrivals, edit next, from, count + 1)
    }

    frontier = next
    count += 1
  }

  Routes { movement, start, arrivals }
}

// Tries every key on `from`, and adds the buttons that are new to `next`, as `count` presses away.
fn explore(
  movement: Movement,
  start: ProofOnly<Size?>,
  edit arrivals: List<Arrival?>,
  edit next: List<Size>,
  from: Size,
  count: Size,
) {
  proved require are_real(movement, start, arrivals) and count_at(arrivals, from) == count - 1
  proved require every found in arrivals {
    if found is some(arrival) { arrival.count <= count }
  }

  proved require every button in next { count_at(arrivals, button) == count }
  claim are_real(movement, start, arrivals) and is_explored(movement, arrivals, from)
  claim only_adds(old arrivals, arrivals, old next, next, count)

  for tried, press in Press.all {
    invariant only_adds(old arrivals, arrivals, old next, next, count)
    invariant every earlier: Press {
      if Int(earlier) < tried {
        is_within(arrivals, movement.step_into(from, earlier), count)
      }
    }

    to = movement.next_entering_dialogs(from, press) else continue
    if arrivals[to] is none {
      arrivals[to] = Arrival { count, last: (from, press) }
      next.push(to)
    }
  }
}

// The last `count` presses of the route to a button.
spec fn route(arrivals: [Arrival?], button: Size, count: Int) -> [Press] {
  decreases count

  if count > 0
      and arrivals.get(button) is some(some(arrival))
      and arrival.last is some((from, press)) {
    route(arrivals, from, count - 1) + [press]
  } else {
    []
  }
}

// The fewest presses that reach a button, or none if it can't be reached.
pub fn Routes.count_to(self, button: Size) -> Size? {
  claim if result is some(count) {
    @searched().follow(route(@arrivals, button, count)) == button
      and route(@arrivals, button, count).size == count
  } by {
    if result is some(count) { route_arrives(self, button, count) }
  }

  // If a viewer can get there at all, there's a count, and they can't beat it.
  claim every theirs: List<Press> {
    if @searched().follow(theirs) == button { result is some(count) and count <= theirs.size }
  } by {
    // This is an induction on their presses.
    nothing_is_shorter(self, theirs)
  }

  claim (result is not none) == @searched().reaches(button)

  claim every count: Size { @searched().takes(count, button) == (result == count) }

  // The last two claims are about walks of any length, and a search seldom finds this step itself.
  prove every walk: Walk {
    is_within(@arrivals, @searched().follow(walk.presses), walk.presses.size)
  } by {
    nothing_is_shorter(self, walk.presses)
  }

  (try @arrivals[button]).count
}

pub fn Routes.presses_to(self, button: Size) -> List<Press>? {
  claim result?.size == @count_to(button)
  claim if result is some(presses) { @searched().follow(presses) == button }

  // If a viewer can get there at all, there's a route, and theirs is no shorter.
  claim every theirs: List<Press> {
    if @searched().follow(theirs) == button {
      result is some(presses) and presses.size <= theirs.size
    }
  }

  var arrival = try @arrivals[button], presses = List<Press>()
  spec whole = route(@arrivals, button, arrival.count)
  spec var at = button
  proof route_arrives(self, button, arrival.count)
  while arrival.last is some((from, press)) {
    invariant at < @arrivals.size and @arrivals[at] == arrival
    invariant route(@arrivals, at, arrival.count) + presses.reversed() == whole

    spec at = from
    presses.push(press)
    arrival = @arrivals[from] else panic("a route only passes through buttons that were reached")
  }

  presses.reversed()
}

pub data Way { to: Size, presses: List<Press> }

// The fewest presses that lead to any of the buttons, and of those the ones with the earliest keys.
pub fn Routes.way_to_any(self, buttons: [Size]) -> Way? {
  claim (result is not none) == any button in buttons { @searched().reaches(button) }
  claim if result is some(way) {
    buttons.has(way.to)
      and @searched().follow(way.presses) == way.to
      and @searched().needs(way.presses.size, buttons)
  }

  fewest = try buttons.filter_map(button => @count_to(button)).min()
  nearest = buttons.filter(button => @count_to(button) == fewest)
  ways = nearest.filter_map(to => some(Way { to, presses: try @presses_to(to) }))
  ways.min_by(way => way.presses.map(press => Int(press)))
}
