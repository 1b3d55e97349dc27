import ./findings { Route }
import ./survey { survey_text }

fn examples(text: Str) -> List<Sighting> {
  survey_text(text).found.findings.map(finding => finding.example)
}

fn examples_in_row(declarations: Str, buttons: Str) -> List<Sighting> {
  examples("screen s \{ {declarations} row r at 0,0 size 9x9 \{ button a {buttons} } }")
}

test "buttons that vanish together are one finding, with the presses to the first" {
  expect examples_in_row("condition on", "button b when on repeat 2")
    == [Sighting { problem: :vanishes([1, 2], 0), route: Route { start: 0, presses: [:right] } }]
}

test "buttons of different groups that vanish together are separate findings" {
  found = examples(`
    screen s {
      condition on
      row top at 0,0 size 9x9 { button a button b when on }
      row bottom at 0,20 size 9x9 when on { button c }
    }
    `)
  expect found.map(example => example.problem) == [:vanishes([1], 0), :vanishes([2], 0)]
}

test "a fixed condition can't take a button away, nor can one that it holds in place" {
  expect examples_in_row("condition on fixed", "button b when on").is_empty()
  expect examples_in_row(
    "condition on condition off fixed require one_of(on, off)",
    "button b when on",
  ).is_empty()
}

test "conditions that exclude each other change together" {
  found = examples_in_row("condition x condition y require one_of(x, y)", "button b when y")
  expect found.map(example => example.problem) == [:vanishes([1], 1)]
}

test "a fallback only helps if it's shown after the change" {
  expect examples_in_row(
    "condition on",
    "button b when on fallback c button c when not on fallback b",
  ).is_empty()

  found =
    examples_in_row("condition on", "button b when on fallback c button c when on fallback b or a")
  expect found.map(example => example.problem) == [:vanishes([1], 0)]
}

test "a button inherits the fallbacks of its group and its screen" {
  expect examples(
    each(
      `screen s fallback a { condition on row r at 0,0 size 9x9 { button a button b when on } }`,
      `screen s { condition on row r at 0,0 size 9x9 fallback r { button a button b when on } }`,
    )
  ).is_empty()
}

test "a dialog may close by itself, but its buttons can't fall back behind it" {
  found = examples(`
    screen s fallback page {
      condition asking
      condition on
      button page at 0,0 size 9x9
      dialog d when asking { row r at 0,0 size 9x9 { button yes button no when on fallback page } }
    }
    `)
  expect found.map(example => example.problem) == [:vanishes([2], 2)]
}

test "the change that hides a button leaves the fixed conditions alone, though they'd be quicker" {
  found = examples_in_row(
    "condition member fixed condition x condition y",
    "button b when member and not (x and y)",
  )
  expect found.map(example => example.problem) == [:vanishes([1], 7)]
}

test "the smallest change that hides a button is given" {
  found = examples_in_row("condition x condition y", "button b when x and y")
  expect found.map(example => example.problem) == [:vanishes([1], 1)]
}
