// Buttons that can be hidden while they're highlighted, with nowhere for the highlight to go.
import ./conditions { Combination }
import ./findings { Finding, Sighting }
import ./inspect
import ./movement
import ./routes { Routes }
import ./scene { Scene }
import ./screen { Screen }
import ./statuses { History, combinations_where, reached_in }

fn count_changes(before: [Bool], after: [Bool]) -> Int {
  var changes = 0
  for condition, was_on in before {
    if after[condition] != was_on { changes += 1 }
  }

  changes
}

// A button can be highlighted and then lost in each of the combinations. From the first of them,
// the smallest change that loses it is to `after`. Buttons with equal risks share a finding.
data Risk { group: Size, combinations: List<Size>, after: Size }

fn risk_of(group: Size, history: History, combinations: [Combination], families: [Size]) -> Risk? {
  lost_in = combinations_where(history, :hidden_without_fallback)
  risky_families = Set.of(lost_in.map(index => families[index]))
  exposed_in = reached_in(history).filter(index => risky_families.has(families[index]))

  before = try exposed_in.first()
  related = lost_in.filter(index => families[index] == families[before])
  after = related.min_by(index => count_changes(combinations[before], combinations[index]))
    else panic("a family is risky because the button is lost in it")

  Risk { group, combinations: exposed_in, after }
}

pub fn find(
  screen: Screen,
  combinations: [Combination],
  families: [Size],
  histories: [History],
) -> List<Finding> {
  claim every finding in result { finding.example.problem is :vanishes(_, _) }

  var alike = Map<Risk, List<Size>>()
  for button, history in histories {
    risk = risk_of(screen.buttons[button].group, history, combinations, families) else continue
    alike.get_or_insert(risk, []).push(button)
  }

  // Keeping every combination's graph would take too much memory, so the examples' are made again.
  var found = List<Finding>()
  for before, entries in alike.entry_list().group_by(entry => entry.key.combinations[0]) {
    graph = movement.derive(Scene(screen, combinations[before]))
    by_dialog = entries.group_by(entry => {
      button = entry.value[0]
      histories[button][before].left_open_dialog(screen, button)
    })

    for left_open, members in by_dialog {
      routes = if left_open is some(dialog) { Routes.inside(graph, dialog) } else { Routes(graph) }
      for entry in members {
        route = inspect.route_to(routes, entry.value[0])
        example = Sighting { problem: :vanishes(entry.value, entry.key.after), route, left_open }
        found.push(Finding { example, combinations: entry.key.combinations })
      }
    }
  }

  found
}
