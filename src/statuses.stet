// Whether a viewer can see each button and get to it, in each combination.
import ./conditions { Combination }
import ./movement { Movement }
import ./scene { is_shown }
import ./screen { Screen }

// The last two are for a dialog that's left open, and go by presses from its start. Its buttons
// count as covered until the survey's second pass finds that it's left open.
pub type Status =
  | hidden
  | hidden_without_fallback
  | covered  // No presses lead to its screen or dialog, which is behind another or isn't opened.
  | reached
  | unreachable
  | reached_left_open
  | unreachable_left_open

// A button's status in each combination.
pub type History = List<Status>

pub fn combinations_where(history: History, wanted: Status) -> List<Size> {
  claim every combination in result { history.get(combination) == wanted }
  claim every combination, status in history {
    if status == wanted { result.has(combination) }
  }

  var found = List<Size>()
  for combination, status in history {
    if status == wanted { found.push(combination) }
  }

  found
}

// These two list the combinations where the button's dialog is left open last, so that one of those
// is only a finding's example if there's no other.
pub fn reached_in(history: History) -> List<Size> {
  combinations_where(history, :reached) + combinations_where(history, :reached_left_open)
}

pub fn unreachable_in(history: History) -> List<Size> {
  claim lists_unreachable(result, history)

  combinations_where(history, :unreachable) + combinations_where(history, :unreachable_left_open)
}

pub spec fn lists_unreachable(combinations: [Size], history: History) -> Bool {
  (every index in combinations {
    history.get(index) is some(:unreachable | :unreachable_left_open)
  })
    and every index, status in history {
      if status is :unreachable | :unreachable_left_open {
        any listed in combinations { listed == index }
      }
    }
}

// The button's dialog, if its status says that's left open.
pub fn Status.left_open_dialog(self, screen: Screen, button: Size) -> Size? {
  if self is :reached_left_open | :unreachable_left_open { screen.layer_of(button) } else { none }
}

pub spec fn comes_to_front(screen: Screen, movement: Movement, layer: Size) -> Bool {
  any button in 0..screen.buttons.size {
    screen.layer_of(button) == layer and movement.reaches(button)
  }
}

// A viewer can see the button, and can get to others of its screen or dialog, but not to it.
pub spec fn is_cut_off(
  screen: Screen,
  combination: [Bool],
  movement: Movement,
  button: Size,
) -> Bool {
  opaque

  is_shown(screen, combination, button)
    and comes_to_front(screen, movement, screen.layer_of(button))
    and not movement.reaches(button)
}

// The button is shown, but a viewer can't get to any of its screen or dialog.
pub spec fn is_covered(
  screen: Screen,
  combination: [Bool],
  movement: Movement,
  button: Size,
) -> Bool {
  opaque

  is_shown(screen, combination, button)
    and not comes_to_front(screen, movement, screen.layer_of(button))
}

pub spec fn is_shown_left_open(
  screen: Screen,
  combination: [Bool],
  dialogs: [Size],
  button: Size,
) -> Bool {
  is_shown(screen, combination, button) and dialogs.has(screen.layer_of(button))
}

pub spec fn is_reached_inside(
  screen: Screen,
  combination: [Bool],
  graph: Movement,
  dialogs: [Size],
  button: Size,
) -> Bool {
  is_shown_left_open(screen, combination, dialogs, button)
    and graph.inside(screen.layer_of(button)).reaches(button)
}

// The button is shown in one of these dialogs, and no presses from its start lead to it.
pub spec fn is_cut_off_inside(
  screen: Screen,
  combination: [Bool],
  graph: Movement,
  dialogs: [Size],
  button: Size,
) -> Bool {
  is_shown_left_open(screen, combination, dialogs, button)
    and not graph.inside(screen.layer_of(button)).reaches(button)
}

// What each status means. `left_open` has the dialogs that are known to be left open.
pub spec fn Status.describes(
  self,
  button: Size,
  screen: Screen,
  combination: [Bool],
  graph: Movement,
  left_open: [Size],
) -> Bool {
  (self == :reached) == graph.reaches(button)
    and (self == :unreachable) == is_cut_off(screen, combination, graph, button)
    and (self == :covered)
      == (is_covered(screen, combination, graph, button)
        and not left_open.has(screen.layer_of(button)))
    and (self == :reached_left_open)
      == is_reached_inside(screen, combination, graph, left_open, button)
    and (self == :unreachable_left_open)
      == is_cut_off_inside(screen, combination, graph, left_open, button)
}

// Each button has the right status for each of these graphs. `left_open` only goes as far as the
// second pass has got.
pub spec fn are_histories(
  histories: [History],
  screen: Screen,
  combinations: [Combination],
  graphs: [Movement],
  left_open: [List<Size>],
) -> Bool {
  histories.size == screen.buttons.size
    and graphs.size <= combinations.size
    and every button in 0..screen.buttons.size {
      histories[button].size == graphs.size and every index, status in histories[button] {
        status.describes(
          button,
          screen,
          combinations[index],
          graphs[index],
          left_open.get(index) else [],
        )
      }
    }
}
