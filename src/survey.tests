import ./combination_search
import ./model
import ./parser
import ./sketches { Sketch }

pub data Surveyed { layout: Screen, allowed: List<Combination>, found: Survey }

pub fn survey_text(text: Str) -> Surveyed {
  layout = parser.parse(text)
  allowed = combination_search.allowed(layout.rule, layout.conditions.size)
  Surveyed { layout, allowed, found: survey(layout, allowed) }
}

fn problems(text: Str) -> List<(Problem, List<Size>)> {
  survey_text(text).found.findings.map(finding => (finding.example.problem, finding.combinations))
}

test "a row that's cut off is one finding, in just the combinations where it is" {
  expect problems(`
    screen s {
      condition bridged fixed
      button a at 0,0 size 9x9
      button bridge at 20,0 size 9x9 when bridged left b
      row r at 5,5 size 1x1 left a { button b repeat 2 }
    }
    `)
    == [(:unreachable([2, 3]), [0])]
}

test "two rows that are cut off are two findings, each on its own line" {
  expect problems(`
    screen s {
      button a at 0,0 size 9x9
      row upper at 1,1 size 1x1 { button b repeat 2 }
      row lower at 5,5 size 1x1 { button c repeat 2 }
    }
    `)
    == [(:unreachable([1, 2]), [0]), (:unreachable([3, 4]), [0])]
}

test "a button that no allowed combination shows is reported" {
  expect problems(
    `screen s { condition on require not on row r at 0,0 size 9x9 { button a button b when on } }`
  ) == [(:never_in_front([1]), [])]
}

test "a trap is one finding, though its buttons vary" {
  expect problems(`
    screen s {
      condition on fixed
      row r at 0,0 size 9x9 { button a button b left @stay button c when on }
    }
    `)
    == [(:trap([1]), [0, 1])]
}

test "OK to another screen hides no trap, wherever it's written and whatever comes before it" {
  var on: List<Text> = ["", "", ""]
  on[each(0..3)] = each("ok @leave", "ok extra or @leave")
  row = "row r at 0,0 size 9x9 {on[1]} \{ button a button b left @stay {on[2]} }"
  expect problems("screen s {on[0]} \{ {row} row extra at 0,0 \{} }") == [(:trap([1]), [0])]
}

test "an override that several buttons inherit is one finding" {
  expect problems(`
    screen s {
      condition on fixed
      row r at 0,0 size 9x9 back b { button a repeat 3 button b when on }
    }
    `)
      is [(:misaimed(key), [0])]
    and key.layer == 0
}

// Words a problem as the model does.
fn facts_of(layout: Screen, problem: Problem) -> List<Text> {
  match problem {
    :unreachable(buttons) | :never_in_front(buttons) =>
      buttons.map(button => "unreachable {layout.name_of(button)}")
    :trap(buttons) => ["trap {layout.name_of(buttons[0])}"]
    :misaimed(key) => ["misaimed {key.press} on line {key.line}"]
    :misaimed_start(layer) => ["misaimed start {layout.layers[layer].item.name}"]
    :too_far(button, _) => ["too far {layout.name_of(button)}"]
    :nothing_to_highlight(layer) => ["empty {layout.layers[layer].item.name}"]
    :vanishes(buttons, _) => buttons.map(button => "vanishes {layout.name_of(button)}")
  }
}

test "findings and press counts match the model's on random layouts" (seed: u64) {
  set_time_limit(120s)
  sketch = Sketch(seed, has_openers: each(false, true), has_closers: each(false, true))
  Surveyed { layout, allowed, found } = survey_text(sketch.text())

  var facts = Set<Text>(), counts = List.filled(layout.buttons.size, List<Size>())
  for finding in found.findings {
    for fact in facts_of(layout, finding.example.problem) {
      for index in finding.combinations { facts.add("{allowed[index]} {fact}") }
    }
  }

  for combination in allowed {
    graph = movement.derive(Scene(layout, combination))
    routes = Routes(graph)
    for button in 0..layout.buttons.size {
      presses = routes.count_to(button) else continue
      facts.add("{combination} {layout.name_of(button)} takes {presses}")
      counts[button].push(presses)
    }
  }

  expected = model.expected_facts(sketch)
  expect facts.difference(expected).keys() == []
  expect expected.difference(facts).keys() == []

  worlds = model.worlds_of(sketch)
  left_open = model.left_open_in(worlds)
  for button, presses in counts {
    spread = found.press_counts[button].spread
    expect spread?.fewest == presses.min() and spread?.longest.presses.size == presses.max()

    is_never_in_front = presses.is_empty()
      and not model.is_shown_left_open(worlds, left_open, worlds[0].buttons()[button])
      and not expected.any(fact => fact.ends_with("unreachable {layout.name_of(button)}"))
    expect is_never_in_front == found.findings.any(
      finding => finding.example.problem is :never_in_front(buttons) and buttons.has(button)
    )
  }
}
