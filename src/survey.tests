import ./parser

fn problems(text: Str) -> List<(Problem, List<Size>)> {
  layout = parser.parse(text)
  survey(layout, conditions.allowed(layout.rule, layout.conditions.size)).findings
    .map(finding => (finding.example.problem, finding.combinations))
}

test "a row that's cut off is one finding, in just the combinations where it is" {
  expect problems(`
    screen s {
      condition bridged fixed
      button a at 0,0 size 9x9
      button bridge at 20,0 size 9x9 when bridged left b
      row r at 5,5 size 1x1 left a { button b repeat 2 }
    }
    `)
    == [(:unreachable([2, 3]), [0])]
}

test "a button that no allowed combination shows is reported" {
  expect problems(
    `screen s { condition on require not on row r at 0,0 size 9x9 { button a button b when on } }`
  ) == [(:never_in_front([1]), [])]
}

test "a trap is one finding, though its buttons vary" {
  expect problems(`
    screen s {
      condition on fixed
      row r at 0,0 size 9x9 { button a button b left @stay button c when on }
    }
    `)
    == [(:trap([1]), [0, 1])]
}

test "an override that several buttons inherit is one finding" {
  expect problems(`
    screen s {
      condition on fixed
      row r at 0,0 size 9x9 back b { button a repeat 3 button b when on }
    }
    `)
    is [(:misaimed(0, _), [0])]
}
