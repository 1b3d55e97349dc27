// Finds the `closed` dialogs that a viewer can still be in after the conditions change, though no
// presses would open them any more.
import ./conditions { Combination }
import ./inspect { History, Status }
import ./movement
import ./routes { Routes }
import ./scene { Scene }
import ./screen { Screen }

// For each layer and each of `count` combinations, whether one of its buttons has the status there.
fn layers_where(
  screen: Screen,
  histories: [History],
  count: Size,
  wanted: Status,
) -> List<List<Bool>> {
  var found = List.filled(screen.layers.size, List.filled(count, false))
  for button, history in histories {
    layer = screen.layer_of(button)
    for index, status in history {
      if status == wanted { found[layer][index] = true }
    }
  }

  found
}

// For each layer, the later ones that presses from its own start can open.
fn find_links(screen: Screen, combination: [Bool]) -> List<List<Size>> {
  var graph = movement.derive(Scene(screen, combination)), links = List<List<Size>>()
  for layer in 0..screen.layers.size {
    graph.start = graph.starts[layer]
    in_front = inspect.layers_in_front(screen, Routes(graph))
    var opened = List<Size>()
    for later in layer + 1..screen.layers.size {
      if in_front[later] { opened.push(later) }
    }

    links.push(opened)
  }

  links
}

// Lists the dialogs that are left open in each combination. A dialog only opens later ones, so
// going through them in order finds all the ways to open each before it has its turn.
pub fn find(
  screen: Screen,
  combinations: [Combination],
  families: [Size],
  histories: [History],
) -> List<List<Size>> {
  claim result.size == combinations.size

  count = combinations.size
  is_covered = layers_where(screen, histories, count, :covered)
  var is_opened = layers_where(screen, histories, count, :reached)
  var found = List.filled(count, List<Size>()), links = Map<Size, List<List<Size>>>()
  for dialog, layer in screen.layers {
    if not layer.starts_closed { continue }

    var can_open = List.filled(count, false)
    for index, family in families {
      if is_opened[dialog][index] { can_open[family] = true }
    }

    for index, family in families {
      if not (is_covered[dialog][index] and can_open[family]) { continue }

      found[index].push(dialog)
      if not links.has(index) { links[index] = find_links(screen, combinations[index]) }
      for later in links[index][dialog] { is_opened[later][index] = true }
    }
  }

  found
}
