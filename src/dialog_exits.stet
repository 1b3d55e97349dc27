// The keys to another screen that a button counts as having, because of the dialogs that it opens.
import ./movement { Move, Movement }
import ./routes { Routes }
import ./screen { Press }

// A viewer can get to a button on which this key goes to another screen.
pub spec fn reaches_exit(movement: Movement, key: Press) -> Bool {
  opaque

  any button in 0..movement.moves.size {
    movement.reaches(button) and movement.move_at(button, key) is some(:leave)
  }
}

// The button opens a dialog, in which a viewer can get to such a key without closing it.
pub spec fn inherits_exit(movement: Movement, from: Size, key: Press) -> Bool {
  movement.moves.get(from) is some(moves) and any move in moves {
    move is :open(start) and reaches_exit(movement.starting_on(start), key)
  }
}

pub spec fn lists_exits(exits: [List<Press>], movement: Movement) -> Bool {
  exits.size == movement.moves.size and every from, keys in exits {
    every key: Press { keys.has(key) == inherits_exit(movement, from, key) }
  }
}

fn can_leave_by(routes: Routes, key: Press) -> Bool {
  claim result == reaches_exit(routes.searched(), key)

  for button in 0..routes.movement.moves.size {
    if routes.count_to(button) is not none and routes.movement.move(button, key) is :leave {
      return true
    }
  }

  false
}

fn exits_in_reach(movement: Movement, start: Size) -> List<Press> {
  claim every key: Press {
    result.has(key) == reaches_exit(movement.starting_on(start), key)
  }

  routes = Routes.starting_on(movement, start)
  Press.all.filter(key => can_leave_by(routes, key))
}

// Where the dialogs start that these moves open.
fn opened_by(moves: [Move]) -> List<Size> {
  claim every start: Size {
    result.has(start) == any move in moves { move == :open(start) }
  }

  moves.filter_map(move => if move is :open(start) { some(start) } else { none })
}

// Searches each dialog once, however many buttons share it.
fn exits_by_start(movement: Movement, starts: [Size]) -> Map<Size, List<Press>> {
  claim every start in starts { result.has(start) }
  claim every start, keys in result {
    every key: Press {
      keys.has(key) == reaches_exit(movement.starting_on(start), key)
    }
  }

  var found = Map<Size, List<Press>>()
  for start in starts {
    if not found.has(start) { found[start] = exits_in_reach(movement, start) }
  }

  found
}

fn exits_through(moves: [Move], exits: Map<Size, List<Press>>) -> List<Press> {
  claim every key: Press {
    result.has(key) == any move in moves {
      move is :open(start) and exits.get(start) is some(keys) and keys.has(key)
    }
  }

  Press.all.filter(key => moves.any(move => move is :open(start) and exits[start].has(key)))
}

// Lists the keys for each button.
pub fn find(movement: Movement) -> List<List<Press>> {
  claim lists_exits(result, movement)

  starts = movement.moves.flat_map(moves => opened_by(moves))
  if starts.is_empty() { return List.filled(movement.moves.size, []) }

  exits = exits_by_start(movement, starts)
  movement.moves.map(moves => exits_through(moves, exits))
}
