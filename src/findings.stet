// What a check can find. Buttons, layers and combinations are given by their indexes.
import ./misses { MisaimedKey }
import ./movement { Movement, Walk }
import ./screen { Press, Screen }
import ./traps { Trap }

pub type Problem =
  | unreachable(buttons: List<Size>)
  | never_in_front(buttons: List<Size>)
  | trap(buttons: List<Size>)
  | misaimed(MisaimedKey)
  | misaimed_start(layer: Size)
  | too_far(button: Size, budget: Int)
  | nothing_to_highlight(layer: Size)
  | vanishes(buttons: List<Size>, after: Size)  // `after` is the combination that hides them.

pub data Route { start: Size, presses: List<Press> }

// A problem in one combination, and the presses that show it, if it takes any. If it's in a dialog
// that's left open there, `left_open` has that dialog, and the presses are from its start.
pub data Sighting { problem: Problem, route: Route? = none, left_open: Size? = none }

// `example` was seen in the first of the combinations. Those where its dialog is left open come
// last.
pub data Finding { example: Sighting, combinations: List<Size> }

pub spec fn Finding.occurs_in(self, combination: Int) -> Bool {
  any listed in @combinations { listed == combination }
}

pub spec fn Route.is_shortest_to(self, button: Int, movement: Movement) -> Bool {
  movement.start == @start
    and movement.follow(@presses) == button
    and movement.takes(@presses.size, button)
}

// Its last key loses the highlight, and no fewer presses can.
spec fn Route.is_shortest_loss(self, movement: Movement) -> Bool {
  movement.start == @start
    and @presses.last() is some(last)
    and movement.follow(@presses[..@presses.size - 1]) is some(from)
    and movement.loses_highlight(from, last)
    and every walk: Walk {
      every press: Press {
        if movement.follow(walk.presses) is some(other) and movement.loses_highlight(other, press) {
          walk.presses.size + 1 >= @presses.size
        }
      }
    }
}

// Whether a viewer who makes the sighting's presses meets its problem, by a shortest way.
pub spec fn Sighting.is_borne_out(self, movement: Movement) -> Bool {
  opaque

  match @problem {
    :trap(buttons) => @route is some(route)
      and movement.start == route.start
      and traps.is_real(Trap { buttons, presses: route.presses }, movement)
    :nothing_to_highlight(_) => if @route is some(route) {
      route.is_shortest_loss(movement)
    } else {
      movement.start is none
    }
    :misaimed(_) | :misaimed_start(_) => @route is none
    :too_far(button, budget) => @route is some(route)
      and route.is_shortest_to(button, movement)
      and route.presses.size > budget
    :unreachable(_) | :never_in_front(_) | :vanishes(_, _) => false
  }
}

// It's borne out from the start, or from that of a dialog which it names and which is left open.
pub spec fn Sighting.is_met(self, graph: Movement, left_open: [Size]) -> Bool {
  if @left_open is some(dialog) {
    left_open.has(dialog) and @is_borne_out(graph.inside(dialog))
  } else {
    @is_borne_out(graph)
  }
}

// It takes no presses to show, so it's borne out from any start.
pub spec fn Sighting.is_hidden_target(self) -> Bool {
  @problem is :misaimed(_) | :misaimed_start(_) and @route is none and @left_open is none
}

pub fn Problem.line(self, screen: Screen) -> Int {
  match self {
    :unreachable(buttons) | :never_in_front(buttons) | :trap(buttons) =>
      screen.buttons[buttons[0]].item.line
    :vanishes(buttons, _) => screen.buttons[buttons[0]].item.line
    :too_far(button, _) => screen.buttons[button].item.line
    :misaimed(key) => key.line
    :misaimed_start(layer) | :nothing_to_highlight(layer) => screen.layers[layer].item.line
  }
}
