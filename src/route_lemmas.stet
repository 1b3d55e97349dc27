// Steps in the proof that routes are real, and shortest.
part of routes

// No arrival is changed, and each new one has this count and joins the queue.
spec fn only_adds(
  before: [Arrival?],
  arrivals: [Arrival?],
  queued: [Size],
  next: [Size],
  count: Int,
) -> Bool {
  arrivals.size == before.size
    and every button in queued { next.has(button) }
    and every button in next { count_at(arrivals, button) == count }
    and every button in 0..arrivals.size {
      arrivals[button] == before[button] or (before[button] is none and next.has(button))
    }
}

proof fn route_arrives(routes: Routes, button: Size, count: Int) {
  require count_at(routes.arrivals, button) == count
  claim route(routes.arrivals, button, count).size == count
  claim routes.movement.follow(route(routes.arrivals, button, count)) == button
  decreases count

  if routes.arrivals[button] is some(arrival) and arrival.last is some((from, _)) {
    route_arrives(routes, from, count - 1)
  }
}

proof fn nothing_is_shorter(routes: Routes, presses: [Press]) {
  claim is_within(routes.arrivals, routes.movement.follow(presses), presses.size)

  if presses.size > 0 { nothing_is_shorter(routes, presses[..presses.size - 1]) }
}

proof fn reached_if_counted(routes: Routes, button: Size) {
  claim (count_at(routes.arrivals, button) is not none) == routes.movement.reaches(button)

  if count_at(routes.arrivals, button) is some(count) {
    route_arrives(routes, button, count)
    walk_reaches(routes.movement, Walk { presses: route(routes.arrivals, button, count) }, button)
  }

  prove every walk: Walk {
    is_within(routes.arrivals, routes.movement.follow(walk.presses), walk.presses.size)
  } by {
    nothing_is_shorter(routes, walk.presses)
  }
}

proof fn walk_reaches(movement: Movement, walk: Walk, button: Size) {
  require movement.follow(walk.presses) == button
  claim movement.reaches(button)
}

proof fn counts_are_fewest(routes: Routes, button: Size, count: Size) {
  claim routes.movement.takes(count, button) == (count_at(routes.arrivals, button) == count)

  prove every walk: Walk {
    is_within(routes.arrivals, routes.movement.follow(walk.presses), walk.presses.size)
  } by {
    nothing_is_shorter(routes, walk.presses)
  }

  if count_at(routes.arrivals, button) is some(found) {
    route_arrives(routes, button, found)
    walk_takes(routes.movement, Walk { presses: route(routes.arrivals, button, found) }, button)
  }
}

proof fn walk_takes(movement: Movement, walk: Walk, button: Size) {
  require movement.follow(walk.presses) == button
  claim any other: Walk {
    movement.follow(other.presses) == button and other.presses.size == walk.presses.size
  }
}
