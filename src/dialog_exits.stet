// The keys to another screen that a button counts as having, because of the dialogs that it opens.
import ./movement { Move, Movement }
import ./routes { Routes }
import ./screen { Press }

// A viewer can get to a button on which this key goes to another screen.
pub spec fn reaches_exit(movement: Movement, key: Press) -> Bool {
  any button in 0..movement.moves.size {
    movement.reaches(button) and movement.move_at(button, key) is some(:leave)
  }
}

// The button opens a dialog, in which a viewer can get to such a key without closing it.
pub spec fn inherits_exit(movement: Movement, from: Size, key: Press) -> Bool {
  movement.moves.get(from) is some(moves) and any move in moves {
    move is :open(start) and reaches_exit(Movement { ..movement, start }, key)
  }
}

pub spec fn lists_exits(exits: [List<Press>], movement: Movement) -> Bool {
  exits.size == movement.moves.size and every from, keys in exits {
    every key: Press { keys.has(key) == inherits_exit(movement, from, key) }
  }
}

fn exits_in_reach(movement: Movement) -> List<Press> {
  claim every key: Press { result.has(key) == reaches_exit(movement, key) }

  routes = Routes(movement)
  var keys = List<Press>()
  for button in 0..movement.moves.size {
    if routes.count_to(button) is none { continue }

    for key in Press.all {
      if movement.move(button, key) is :leave { keys.push_unique(key) }
    }
  }

  keys
}

// Where the dialogs start that these moves open.
fn opened_by(moves: [Move]) -> List<Size> {
  moves.filter_map(move => if move is :open(start) { some(start) } else { none })
}

// Lists the keys for each button. A dialog is searched once, however many buttons share it.
pub fn find(movement: Movement) -> List<List<Press>> {
  claim lists_exits(result, movement)

  opened = movement.moves.map(moves => opened_by(moves))
  if opened.all(starts => starts.is_empty()) { return List.filled(opened.size, []) }

  var inside = copy movement, by_start = Map<Size, List<Press>>()
  for starts in opened {
    for start in starts {
      if by_start.has(start) { continue }

      inside.start = start
      by_start[start] = exits_in_reach(inside)
    }
  }

  opened.map(starts => starts.flat_map(start => by_start[start]))
}
