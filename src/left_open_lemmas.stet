// Steps in the proof that just the right dialogs are found to be left open.
part of left_open

spec fn has_status(
  screen: Screen,
  histories: [History],
  end: Int,
  layer: Size,
  index: Size,
  wanted: Status,
) -> Bool {
  any button in 0..end {
    histories.get(button) is some(history)
      and history.get(index) == wanted
      and screen.layer_of(button) == layer
  }
}

spec fn are_links(links: [List<Size>], screen: Screen, graph: Movement) -> Bool {
  links.size == screen.layers.size and every layer in 0..links.size {
    every later in 0..links.size {
      links[layer].has(later)
        == (layer < later and comes_to_front(screen, graph.inside(layer), later))
    }
  }
}

spec fn are_openings(
  is_opened: [List<Bool>],
  screen: Screen,
  graphs: [Movement],
  found: [List<Size>],
) -> Bool {
  is_opened.size == screen.layers.size
    and found.size == graphs.size
    and every layer, row in is_opened {
      row.size == graphs.size and every index in 0..graphs.size {
        row[index] == can_be_opened(screen, graphs[index], found[index], layer)
      }
    }
}

spec fn is_marked(
  before: [List<Bool>],
  after: [List<Bool>],
  dialogs: [Size],
  combination: Size,
) -> Bool {
  after.size == before.size and every layer, row in after {
    row.size == before[layer].size and every index in 0..row.size {
      row[index] == (before[layer][index] or (index == combination and dialogs.has(layer)))
    }
  }
}

spec fn adds_dialog(
  before: [List<Size>],
  found: [List<Size>],
  dialog: Size,
  chosen: [Size],
) -> Bool {
  found.size == before.size and every index in 0..found.size {
    every other: Size {
      found[index].has(other)
        == (before[index].has(other) or (other == dialog and chosen.has(index)))
    }
  }
}

proof fn one_more_dialog(
  before: [List<Size>],
  found: [List<Size>],
  screen: Screen,
  combinations: [Combination],
  graphs: [Movement],
  dialog: Size,
  chosen: [Size],
) {
  require lists_left_open(before, screen, combinations, graphs, dialog)
    and adds_dialog(before, found, dialog, chosen)
  require graphs.size == found.size
  require every index in 0..found.size {
    chosen.has(index) == is_left_open(before, screen, combinations, graphs, index, dialog)
  }

  claim lists_left_open(found, screen, combinations, graphs, dialog + 1)

  prove every index in 0..found.size {
    every earlier in 0..dialog + 1 {
      can_be_opened(screen, graphs[index], found[index], earlier)
        == can_be_opened(screen, graphs[index], before[index], earlier)
    }
  }
}
