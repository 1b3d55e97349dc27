// Steps in the proof that routes are real, and shortest.
part of routes

// No arrival is changed, and each new one has this count and joins the queue.
spec fn only_adds(
  before: [Arrival?],
  arrivals: [Arrival?],
  queued: [Size],
  next: [Size],
  count: Int,
) -> Bool {
  arrivals.size == before.size
    and every button in queued { next.has(button) }
    and every button in next { count_at(arrivals, button) == count }
    and every button in 0..arrivals.size {
      arrivals[button] == before[button] or (before[button] is none and next.has(button))
    }
}

proof fn route_arrives(routes: Routes, button: Size, count: Int) {
  require count_at(routes.arrivals, button) == count
  claim route(routes.arrivals, button, count).size == count
  claim routes.searched().follow(route(routes.arrivals, button, count)) == button
  decreases count

  if routes.arrivals[button] is some(arrival) and arrival.last is some((from, _)) {
    route_arrives(routes, from, count - 1)
  }
}

proof fn nothing_is_shorter(routes: Routes, presses: [Press]) {
  claim is_within(routes.arrivals, routes.searched().follow(presses), presses.size)

  // Closing a dialog is no shortcut, since its opener had been reached already.
  claim every button in routes.searched().trail(presses) {
    is_within(routes.arrivals, button, presses.size)
  }

  if presses.size > 0 { nothing_is_shorter(routes, presses[..presses.size - 1]) }
}
