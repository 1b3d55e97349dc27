// Finds the `closed` dialogs that a viewer can still be in after the conditions change, though no
// presses would open them any more.
import ./conditions { Combination }
import ./families { agree_on_fixed, are_families }
import ./inspect
import ./movement { Movement, starts_closed }
import ./routes { Routes }
import ./scene { Scene }
import ./screen { Screen }
import ./statuses { History, Status, are_histories, comes_to_front, is_covered }

part left_open_lemmas

// It shows a button, but no presses from the start open it.
pub spec fn is_unopened(
  screen: Screen,
  combination: [Bool],
  graph: Movement,
  dialog: Size,
) -> Bool {
  any button in 0..screen.buttons.size {
    is_covered(screen, combination, graph, button) and screen.layer_of(button) == dialog
  }
}

// Presses open it from the start, or from the start of one of the dialogs that are left open.
pub spec fn can_be_opened(
  screen: Screen,
  graph: Movement,
  left_open: [Size],
  dialog: Size,
) -> Bool {
  comes_to_front(screen, graph, dialog) or any other in left_open {
    other < dialog and comes_to_front(screen, graph.inside(other), dialog)
  }
}

pub spec fn is_left_open(
  found: [List<Size>],
  screen: Screen,
  combinations: [Combination],
  graphs: [Movement],
  index: Size,
  dialog: Size,
) -> Bool {
  index < found.size
    and found.size == combinations.size == graphs.size
    and starts_closed(screen, dialog)
    and is_unopened(screen, combinations[index], graphs[index], dialog)
    and any other in 0..found.size {
      agree_on_fixed(screen, combinations[index], combinations[other])
        and can_be_opened(screen, graphs[other], found[other], dialog)
    }
}

// For each combination, `found` has just the dialogs before `end` that are left open there.
pub spec fn lists_left_open(
  found: [List<Size>],
  screen: Screen,
  combinations: [Combination],
  graphs: [Movement],
  end: Int,
) -> Bool {
  opaque

  found.size == combinations.size and every index in 0..found.size {
    every dialog: Size {
      found[index].has(dialog)
        == (dialog < end and is_left_open(found, screen, combinations, graphs, index, dialog))
    }
  }
}

// No presses from the start lead into a dialog that's left open, so its buttons were covered.
pub proof fn none_is_in_front(
  found: [List<Size>],
  screen: Screen,
  combinations: [Combination],
  graphs: [Movement],
) {
  require found.size == graphs.size
  require lists_left_open(found, screen, combinations, graphs, screen.layers.size)
  claim every index, dialogs in found {
    every dialog in dialogs { not comes_to_front(screen, graphs[index], dialog) }
  }
}

// For each layer and each of `count` combinations, whether one of its buttons has the status there.
fn layers_where(
  screen: Screen,
  histories: [History],
  count: Size,
  wanted: Status,
) -> List<List<Bool>> {
  proved require every history in histories { history.size == count }
  claim result.size == screen.layers.size
  claim every layer, row in result {
    row.size == count and every index in 0..count {
      row[index] == has_status(screen, histories, histories.size, layer, index, wanted)
    }
  }

  var found = List.filled(screen.layers.size, List.filled(count, false))
  for button, history in histories {
    invariant found.size == screen.layers.size and every layer, row in found {
      row.size == count and every index in 0..count {
        row[index] == has_status(screen, histories, button, layer, index, wanted)
      }
    }

    mark(edit found[screen.layer_of(button)], history, wanted)
  }

  found
}

// Adds the combinations in which the history has the status.
fn mark(edit row: List<Bool>, history: History, wanted: Status) {
  proved require row.size == history.size
  claim row.size == history.size
  claim every index in 0..row.size { row[index] == ((old row)[index] or history[index] == wanted) }

  for index, status in history {
    if status == wanted { row[index] = true }
  }
}

// The later layers that these routes lead into.
fn opened_from(screen: Screen, routes: Routes, layer: Size) -> List<Size> {
  claim every later in 0..screen.layers.size {
    result.has(later) == (layer < later and comes_to_front(screen, routes.searched(), later))
  }

  var opened = List<Size>()
  for later, is_in_front in inspect.layers_in_front(screen, routes) {
    if is_in_front and later > layer { opened.push(later) }
  }

  opened
}

// For each layer, the later ones that presses from its own start can open.
fn find_links(screen: Screen, graph: Movement) -> List<List<Size>> {
  claim are_links(result, screen, graph)

  var links = List<List<Size>>()
  for layer in 0..screen.layers.size {
    invariant links.size == layer
    invariant every done in 0..layer {
      every later in 0..screen.layers.size {
        links[done].has(later)
          == (done < later and comes_to_front(screen, graph.inside(done), later))
      }
    }

    links.push(opened_from(screen, Routes.inside(graph, layer), layer))
  }

  links
}

// The combinations where a dialog is unopened, but is opened in another of the same family.
fn left_open_in(families: [Size], is_unopened_in: [Bool], is_opened_in: [Bool]) -> List<Size> {
  proved require families.size == is_unopened_in.size == is_opened_in.size
  claim every index: Size {
    result.has(index)
      == (index < families.size and is_unopened_in[index] and any other in 0..families.size {
        families[other] == families[index] and is_opened_in[other]
      })
  }

  var can_open = List.filled(families.size, false), found = List<Size>()
  for index, family in families {
    invariant can_open.size == families.size and every number in 0..can_open.size {
      can_open[number]
        == any other in 0..index { families[other] == number and is_opened_in[other] }
    }

    if is_opened_in[index] { can_open[family] = true }
  }

  for index, family in families {
    invariant every other: Size {
      found.has(other) == (other < index and is_unopened_in[other] and can_open[families[other]])
    }

    if is_unopened_in[index] and can_open[family] { found.push(index) }
  }

  found
}

fn mark_opened(edit is_opened: List<List<Bool>>, dialogs: [Size], combination: Size) {
  claim is_marked(old is_opened, is_opened, dialogs, combination)

  for dialog in dialogs { is_opened[dialog][combination] = true }
}

// Lists the dialogs that are left open in each combination. A dialog only opens later ones, so
// going through them in order finds all the ways to open each before it has its turn.
pub fn find(
  screen: Screen,
  combinations: [Combination],
  families: [Size],
  histories: [History],
  graphs: ProofOnly<List<Movement>>,
) -> List<List<Size>> {
  proved require graphs.size == combinations.size and are_families(families, screen, combinations)
  proved require are_histories(histories, screen, combinations, graphs, [])
  proved require every index, combination in combinations {
    graphs[index] == movement.derive(Scene(screen, combination))
  }

  claim result.size == combinations.size
  claim lists_left_open(result, screen, combinations, graphs, screen.layers.size)

  count = combinations.size
  unopened = layers_where(screen, histories, count, :covered)
  prove every layer, row in unopened {
    every index in 0..count {
      row[index] == is_unopened(screen, combinations[index], graphs[index], layer)
    }
  }

  var is_opened = layers_where(screen, histories, count, :reached)

  // A combination's links are only worked out once a dialog turns out to be left open there.
  var found = List.filled(count, List<Size>()), links = Map<Size, List<List<Size>>>()
  for dialog, layer in screen.layers {
    invariant lists_left_open(found, screen, combinations, graphs, dialog)
    invariant are_openings(is_opened, screen, graphs, found)
    invariant every index, known in links {
      index < count and are_links(known, screen, graphs[index])
    }

    if not layer.starts_closed { continue }

    spec before = found
    chosen = left_open_in(families, unopened[dialog], is_opened[dialog])
    prove every index in 0..count {
      chosen.has(index) == is_left_open(found, screen, combinations, graphs, index, dialog)
    }

    for done, index in chosen {
      invariant adds_dialog(before, found, dialog, chosen[..done])
      invariant are_openings(is_opened, screen, graphs, found)
      invariant every other, known in links {
        other < count and are_links(known, screen, graphs[other])
      }

      if not links.has(index) {
        links[index] = find_links(screen, movement.derive(Scene(screen, combinations[index])))
      }

      found[index].push(dialog)
      mark_opened(edit is_opened, links[index][dialog], index)
    }

    proof one_more_dialog(before, found, screen, combinations, graphs, dialog, chosen)
  }

  found
}
