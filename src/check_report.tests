import ./model
import ./model_report { Paragraph }
import ./parser
import ./sketches { Sketch }
import ./survey { Surveyed, survey_text }

fn report_for(text: Str) -> Text {
  Surveyed { layout, allowed, found } = survey_text(text)
  render("f", layout, allowed, found)
}

test "a target in another layer is explained" {
  layout = `
    screen s {
      button page at 0,0 size 9x9 right yes
      dialog d start page {
        button yes at 20,0 size 9x9
          left page or empty
      }
      row empty at 0,0 {}
    }
    `
  expect report_for(layout) == `
    f:2: hidden target: right is aimed at yes (in the closed dialog d)
    f:3: hidden target: start is aimed at page (behind the dialog d)
    f:5: hidden target: left is aimed at page (behind the dialog d) or empty (hidden)
    f: 3 problems in 2 buttons and 1 combination
    `
}

test "a button that a dialog can't close to has its reason in each combination" {
  layout = `
    screen s {
      condition shown fixed condition asking fixed
      row r at 0,0 size 9x9 { button a ok @open menu button b when shown }
      dialog form when asking { button field at 0,0 size 9x9 }
      dialog menu closed { button item at 0,0 size 9x9 }
      dialog tip {
        button go at 0,0 size 9x9
          ok @close to b
          up @close to field or a
          down @close to item
      }
    }
    `
  expect report_for(layout) == `
    f:8: hidden target: ok is aimed at b (hidden)
      when: not shown (2 of 4 combinations)
    f:8: hidden target: ok is aimed at b (behind the dialog form)
      when: shown and asking (1 of 4 combinations)
    f:9: hidden target: up is aimed at field (hidden) or a (behind the dialog tip)
      when: not asking (2 of 4 combinations)
    f:10: hidden target: down is aimed at item (in the closed dialog menu)
      when: always
    f: 4 problems in 5 buttons and 4 combinations
    `
}

test "a dialog that never closes is a trap, and covers the screen for good" {
  layout = `
    screen s {
      button page at 0,0 size 9x9
      dialog d back @stay { button yes at 0,0 size 9x9 }
    }
    `
  expect report_for(layout) == `
    f:2: unreachable: every combination hides or covers page
    f:3: trap: the region around yes has no exit
      presses: none, since the highlight starts on yes
      region: yes
    f: 2 problems in 2 buttons and 1 combination
    `
}

test "a finding with no exact summary has an example" {
  layout = `screen s { condition a fixed condition b fixed button x at 0,0 size 9x9 when a and b }`
  expect report_for(layout) == `
    f:1: vanishing selection: s has no button to highlight
      when: sometimes (3 of 4 combinations)
      example: not a and not b
    f: 1 problem in 1 button and 4 combinations
    `
}

test "the presses to an empty screen are the fewest, wherever the dialog starts" {
  layout = `screen s { dialog d start star5 { row r at 0,0 size 9x9 { button star repeat 5 } } }`
  expect report_for(layout) == `
    f:1: vanishing selection: s has no button to highlight
      presses: back, starting on star5
    f: 1 problem in 5 buttons and 1 combination
    `
}

test "a press count gives its range and its worst case, and is a problem only over its budget" {
  layout = `
    screen s {
      condition extras fixed
      row r at 0,0 size 9x9 {
        button first
        button extra repeat 2 when extras
        button goal important within 1
      }
    }
    `
  expect report_for(layout) == `
    f:6: too far: goal takes more than 1 press
      when: extras (1 of 2 combinations)
      example: extras
      presses: right right right, starting on first
    f:6: press count: goal takes 1 to 3 presses
      reached: always
      worst case: extras
      presses: right right right, starting on first
    f: 1 problem in 4 buttons and 2 combinations
    `
  expect report_for(layout.replace("within 1", each("within 3", ""))).contains("f: 0 problems")
}

test "a button that's never reached has no count" {
  layout = `screen s { button a at 0,0 size 9x9 important button b at 0,0 size 9x9 important }`
  expect report_for(layout) == `
    f:1: unreachable: no presses lead to b
    f:1: press count: a takes 0 presses
      presses: none, since the highlight starts on a
    f:1: press count: b is never reached
    f: 1 problem in 2 buttons and 1 combination
    `
}

// The model leaves the summaries of combinations to the real code, which summary.tests checks.
fn write_out(sketch: Sketch, expected: Paragraph) -> Text {
  var lines: List<Text> = ["{expected.part + 1}: {expected.headline}"]
  if not expected.combinations.is_empty() {
    worlds = model.worlds_of(sketch)
    allowed = worlds.map(world => world.values)
    when = summary.summarize(parser.parse(sketch.text()), allowed, expected.combinations)
    if expected.headline.starts_with("press count") {
      lines.push("reached: {when.text}")
    } else {
      lines.push("when: {when.text}")
      if not when.is_exact or not expected.details.is_empty() {
        lines.push("example: {model_report.formula_for(worlds[expected.example])}")
      }
    }
  }

  if expected.left_open is some(dialog) { lines.push("left open: layer{dialog}") }
  (lines + expected.details).join("\n  ")
}

fn expect_models_report(sketch: Sketch) {
  expected = model_report.report_for(sketch)
  problems = expected.problems.map(problem => write_out(sketch, problem))
  counts = expected.press_counts.map(count => write_out(sketch, count))
  totals = " {problems.size.with_noun("problem")} in {counts.size.with_noun("button")}"
    + " and {model.worlds_of(sketch).size.with_noun("combination")}"

  report = "\n{report_for(sketch.text())}"
  printed = report.split_text("\nf:").map(text => "{text}")[1..]
  printed_problems = printed.filter(text => not text.contains(": press count: ") and text != totals)
  expect printed_problems.sorted() == problems.sorted()
  expect printed_problems.map(text => text.cut(':').0.to_int() else panic("no line")).is_sorted()
  expect printed == printed_problems + counts + [totals]
}

// Some slips show in only one layout of a hundred, so each seed makes several.
test "the whole report matches the model's on random layouts" (seed: u64) {
  set_time_limit(120s)
  expect_models_report(Sketch(seed *% 8 +% u64(each(0..8))))
}

test "the whole report matches the model's where keys open dialogs" (seed: u64) {
  set_time_limit(120s)
  expect_models_report(Sketch(seed *% 8 +% u64(each(0..8)), has_openers: true))
}

test "the whole report matches the model's where dialogs are left open" (seed: u64) {
  set_time_limit(120s)
  expect_models_report(
    Sketch(seed *% 8 +% u64(each(0..8)), has_openers: true).with_passing_openers(seed)
  )
}

test "the whole report matches the model's where keys close dialogs to buttons" (seed: u64) {
  set_time_limit(120s)
  variant = each(0..8)
  expect_models_report(
    Sketch(seed *% 8 +% u64(variant), has_openers: variant % 2 == 1, has_closers: true)
  )
}

test "a dialog is left open where one that can't be closed is in the way, but the screen isn't checked" {
  layout = `
    screen s {
      condition due
      button buy at 0,0 size 9x9 ok @open shop up gift
      button gift at 0,20 size 9x9 when not due fallback buy
      dialog shop closed back @stay {
        row r at 0,0 size 9x9 fallback info { button info button cancel when not due ok @close }
      }
      dialog billing when due back @stay { button pay at 0,0 size 9x9 ok @leave }
    }
    `
  expect report_for(layout) == `
    f:6: trap: the region around info has no exit
      when: due (1 of 2 combinations)
      example: due
      left open: shop
      presses: none, since the highlight starts on info
      region: info
    f: 1 problem in 5 buttons and 2 combinations
    `
}

test "a dialog isn't left open by a button that no presses lead to in another that is" {
  layout = `
    screen s {
      condition online
      row r at 0,0 size 9x9 fallback play { button play button buy when online ok @open shop }
      dialog shop closed fallback cancel {
        button cancel at 0,0 size 9x9
        button why at 5,5 size 9x9 when not online ok @open network important
      }
      dialog network closed back @stay { button advice at 0,0 size 9x9 }
    }
    `
  expect report_for(layout) == `
    f:6: unreachable: no presses lead to why
      when: not online (1 of 2 combinations)
      left open: shop
    f:8: unreachable: every combination hides or covers advice
    f:6: press count: why is never reached
    f: 2 problems in 5 buttons and 2 combinations
    `
}
