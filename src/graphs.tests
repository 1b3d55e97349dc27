// Movement graphs that tests write by hand.
import ./movement { Move, Movement }
import ./screen { Press }

// Starts on button 0, which is home. Any key that isn't listed does nothing.
pub fn movement_of(button_count: Size, edges: [(Size, Press, Move)]) -> Movement {
  var moves = List.filled(button_count, Press.all.map(_ => Move.stay))
  for (from, press, move) in edges { moves[from][Int(press)] = move }
  Movement { start: 0, home: 0, starts: [0], entries: List.filled(button_count, some(0)), moves }
}
