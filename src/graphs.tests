// Movement graphs that tests write by hand.
import ./movement { Move, Movement }
import ./screen { Press }

// Any key that isn't listed does nothing.
pub type Edges = List<(Size, Press, Move)>

// `layers` says which layer each button is in, and each layer starts on its first button. The
// highlight starts on button 0.
pub fn layered_movement(layers: [Size], edges: Edges) -> Movement {
  var moves = List.filled(layers.size, Press.all.map(_ => Move.stay))
  for (from, press, move) in edges { moves[from][Int(press)] = move }
  last = layers.max() else panic("there's a button to start on")
  starts: List<Size?> = List.filled_by(last + 1, layer => layers.find(layer))
  Movement { start: 0, home: starts[0], starts, layers, moves }
}

// All the buttons are the screen's own, so button 0 is home.
pub fn movement_of(button_count: Size, edges: Edges) -> Movement {
  layered_movement(List.filled(button_count, 0), edges)
}
