// What a check can find. Buttons, layers and combinations are given by their indexes.
import ./screen { Override, Press, Screen }

pub type Problem =
  | unreachable(buttons: List<Size>)
  | never_in_front(buttons: List<Size>)
  | trap(buttons: List<Size>)
  | misaimed(layer: Size, override: Override)
  | misaimed_start(layer: Size)
  | too_far(button: Size, budget: Int)
  | nothing_to_highlight(layer: Size)
  | vanishes(buttons: List<Size>, after: Size)  // `after` is the combination that hides them.

pub data Route { start: Size, presses: List<Press> }

// A problem in one combination, and the presses that show it, if it takes any.
pub data Sighting { problem: Problem, route: Route? = none }

// `example` was seen in the first of the combinations.
pub data Finding { example: Sighting, combinations: List<Size> }

pub fn Problem.line(self, screen: Screen) -> Int {
  match self {
    :unreachable(buttons) | :never_in_front(buttons) | :trap(buttons) =>
      screen.buttons[buttons[0]].item.line
    :vanishes(buttons, _) => screen.buttons[buttons[0]].item.line
    :too_far(button, _) => screen.buttons[button].item.line
    :misaimed(_, override) => override.line
    :misaimed_start(layer) | :nothing_to_highlight(layer) => screen.layers[layer].item.line
  }
}
