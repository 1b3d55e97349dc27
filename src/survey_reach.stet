// Turns the buttons' histories into findings about those that are out of reach.
part of survey

// Buttons of one group that are out of reach in the same combinations share a finding.
fn out_of_reach(screen: Screen, histories: [History]) -> List<Finding> {
  claim every finding in result { is_backed_by_histories(finding, histories) }
  claim reports_all_in_histories(result, histories)

  var alike = Map<(Size, List<Size>), List<Size>>()
  for button, history in histories {
    invariant every key, buttons in alike {
      buttons.size > 0 and every member in buttons { is_out_of_reach_in(histories, member, key.1) }
    }

    invariant every earlier in 0..button {
      (is_ever_reached(histories[earlier]) and lists_unreachable([], histories[earlier]))
        or any _, buttons in alike { buttons.has(earlier) }
    }

    combinations = unreachable_in(history)
    is_reached = history.any(status => status is :reached | :reached_left_open)
    if combinations.is_empty() and is_reached { continue }

    alike.get_or_insert((screen.buttons[button].group, combinations), []).push(button)
  }

  alike.map(((_, combinations), buttons) => {
    example = if combinations.first() is some(first) {
      left_open = histories[buttons[0]][first].left_open_dialog(screen, buttons[0])
      Sighting { problem: :unreachable(buttons), left_open }
    } else {
      Sighting { problem: :never_in_front(buttons) }
    }

    Finding { example, combinations }
  })
}

spec fn is_ever_reached(history: History) -> Bool {
  any status in history { status is :reached | :reached_left_open }
}

// The button is unreachable in just these combinations. If there are none, it's never reached.
spec fn is_out_of_reach_in(histories: [History], button: Size, combinations: [Size]) -> Bool {
  histories.get(button) is some(history)
    and lists_unreachable(combinations, history)
    and (combinations.size > 0 or not is_ever_reached(history))
}

// The finding names buttons that are out of reach in just its combinations.
spec fn is_backed_by_histories(finding: Finding, histories: [History]) -> Bool {
  finding.example.problem is :unreachable(buttons) | :never_in_front(buttons)
    and (finding.example.problem is :unreachable(_)) == (finding.combinations.size > 0)
    and buttons.size > 0
    and every button in buttons { is_out_of_reach_in(histories, button, finding.combinations) }
}

// Each button is reported wherever its history says unreachable, and if that never says reached.
spec fn reports_all_in_histories(found: [Finding], histories: [History]) -> Bool {
  every button in 0..histories.size {
    (is_ever_reached(histories[button]) or reports_out_of_reach(found, button))
      and every index, status in histories[button] {
        if status is :unreachable | :unreachable_left_open {
          reports_unreachable(found, index, button)
        }
      }
  }
}

// If the histories are right, so are the findings that come from them. `found` is the whole report.
proof fn reach_findings_hold(
  cut_off: [Finding],
  found: [Finding],
  histories: [History],
  behavior: Behavior,
) {
  require are_histories(
    histories, behavior.screen, behavior.combinations, behavior.graphs, behavior.left_open,
  )
  require every finding in cut_off { is_backed_by_histories(finding, histories) }
  require reports_all_in_histories(cut_off, histories) and includes(found, cut_off)
  claim every finding in cut_off { is_true(finding, behavior) }
  claim reports_every_unreachable(found, behavior)
}
