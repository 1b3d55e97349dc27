const sample = `
  # A comment.
  screen home {
    condition member fixed
    condition asking
    require asking implies member
    row menu at -5,10 size 100x40 gap 8 {
      button search size 40x40
      button account when member
    }
    dialog ask when asking { button yes at 0,0 size 9x9 }
    grid films at 0,100 size 50x70 columns 2 { button film repeat 3 }
    column side at 900,0 {}
  }
  `

fn refusal(body: Str) -> Text {
  _ = parse("screen s \{\n{body}\n}") catch e { return "{e.line}:{e.column}: {e.message}" }
  "accepted"
}

test "a layout is read into layers, groups and buttons" {
  home = parse(sample)
  expect home.conditions.map(c => (c.name, c.is_fixed)) == [("member", true), ("asking", false)]
  expect home.rule.holds([true, true]) and not home.rule.holds([false, true])
  expect home.layers[1].item.when == :condition(1)
  expect home.groups.map(group => group.columns) == [none, none, 2, 1]
  expect home.groups[0].origin == Point { x: -5, y: 10 } and home.groups[0].gap == 8
  expect home.buttons.map(b => "{b.item.name}:{b.item.line}:{b.extent.width}").join(" ")
    == "search:7:40 account:8:100 yes:10:9 film1:11:50 film2:11:50 film3:11:50"
  expect List.filled_by(6, button => home.layer_of(button)) == [0, 0, 1, 0, 0, 0]
}

test "a button may be named like a keyword" {
  expect refusal(`row row at 0,0 size 1x1 { button back button size button button }`) == "accepted"
}

test "an option that's missing, misplaced or repeated is refused" {
  expect refusal(`row r {}`) == "2:5: row r needs `at X,Y`"
  expect refusal(`grid g at 0,0 {}`) == "2:6: grid g needs `columns N`"
  expect refusal(`button b size 1x1`) == "2:8: button b needs `at X,Y`"
  expect refusal(`row r at 0,0 { button b }`) == "2:23: button b needs `size WxH`"
  expect refusal(`row r columns 2 {}`) == "2:7: a row can't have `columns`"
  expect refusal(`row r at 0,0 { button b at 1,1 }`) == "2:23: a button in a row can't have `at`"
  expect refusal(`button b at 0,0 at 1,1`) == "2:17: `at` is given twice"
  expect refusal(`button b at 0,0 repeat 2`)
    == "2:8: only a button in a row, a column or a grid can have `repeat`"
}

test "a number out of range is refused" {
  expect refusal(`button b size 0x1`) == "2:15: expected a whole number from 1 to 2147483647"
  expect refusal(`row r gap -1`) == "2:11: expected a whole number from 0 to 2147483647"
  expect refusal(`grid g columns 99999999999999999999`)
    == "2:16: expected a whole number from 1 to 65535"
}

test "a name means one thing" {
  expect refusal(`button s`) == "2:8: the name s is used twice"
  expect refusal(`row r at 0,0 size 1x1 { button b2 button b repeat 2 }`)
    == "2:42: the name b2 is used twice"
  expect refusal(`condition a condition a`) == "2:23: the condition a is declared twice"
  expect refusal(`condition not`) == "2:11: `not` can't name a condition"
}

test "a file holds one screen, and dialogs don't nest" {
  expect parse("") fails ParseError { message: "expected `screen`", .. }
  expect refusal(`row r at 0,0 { row inner {} }`) == "2:16: expected button or `}`"
  expect refusal(`} screen t {`) == "2:3: expected the end"
  expect refusal(`dialog d { dialog e {} }`)
    == "2:12: expected row, column, grid, button or `}`, but found dialog"
}

test "a target may name a button, its copies or a group, even further down" {
  layout = parse(`
    screen s start tile2 or r {
      button close at 0,0 size 1x1
        down tile or close or @nearest
      row r at 0,9 size 1x1 { button first button tile repeat 2 }
    }
    `)
  expect layout.layers[0].start.map(name => layout.buttons_named(name)) == [[3], [1, 2, 3]]
  expect layout.buttons[0].item.overrides is [Override { line: 3, press: :down, targets }]
    and targets is [:buttons(tiles), :buttons(close), :nearest]
    and layout.buttons_named(tiles) == [2, 3]
    and layout.buttons_named(close) == [0]
}

test "a target that could never work is refused" {
  expect refusal(`row r at 0,0 up typo {}`) == "2:17: nothing is named typo"
  expect refusal(`row r at 0,0 ok d {} dialog d {}`)
    == "2:17: d isn't a button, a row, a column or a grid"
  expect refusal(`row r back @close`) == "2:13: there's no dialog to close here"
  expect refusal(`row r back @quit`)
    == "2:13: expected open, nearest, stay, close or leave after `@`"
  expect refusal(`row r up @stay or r`)
    == "2:18: except for `@open` and `@close to`, a target with `@` is always available, so it has to come last"
  expect refusal(`row r up r up r`) == "2:12: `up` is given twice"
}

// How deeply a formula's parts nest, going by the parentheses that it's printed with.
fn depth_of(formula: Formula) -> Int {
  var depth = 0, deepest = 0
  for byte in "{formula}".bytes {
    if byte == '(' { depth += 1 }
    if byte == ')' { depth -= 1 }
    deepest = max(deepest, depth)
  }

  deepest
}

test "a longer chain makes a formula no deeper, so it can't use up the stack" {
  link = each(" and a", " or a", " implies a", " require a", " or not a and a implies a require a")
  [short, long] = [2, 2000].map(
    count => depth_of(parse("screen s \{ condition a require a{link.repeat(count)} }").rule)
  ) else panic("there are two")
  expect long == short
}

test "each copy has all the options of the button that's written" {
  options = "size 20x30 when on fallback r important within 2 up r or @stay ok @leave"
  row = "screen s \{ condition on row r at 0,0 {each("", "size 9x9")}"
  repeated = parse("{row} \{ button b repeat 2 {options} } }")
  written_out = parse("{row} \{ button b1 {options} button b2 {options} } }")
  expect repeated.buttons == written_out.buttons
}

test "only a dialog can be closed" {
  layout = parse(`screen s { dialog closed {} dialog d closed {} }`)
  expect layout.layers.map(layer => layer.starts_closed) == [false, false, true]
  expect refusal(`row r closed at 0,0 size 100x50 { button a }`) == "2:7: a row can't have `closed`"
  expect refusal(`button b closed`) == "2:10: a button can't have `closed`"
  expect refusal(`dialog d closed closed {}`) == "2:17: `closed` is given twice"
  expect parse(`screen s closed {}`) fails ParseError {
    message: "a screen can't have `closed`",
    ..,
  }
}

test "only a later dialog that starts closed can be opened" {
  expect refusal(`row r at 0,0 ok @open d {} dialog d {}`) == "2:23: d isn't a `closed` dialog"
  expect refusal(`row r at 0,0 ok @open s {}`) == "2:23: s isn't a `closed` dialog"
  expect refusal(`button a at 0,0 size 9x9 ok @open a`) == "2:35: a isn't a `closed` dialog"
  expect refusal(`row r at 0,0 ok @open nowhere {}`) == "2:23: nothing is named nowhere"
  expect refusal(`row r at 0,0 ok @open {}`) == "2:23: expected a dialog's name"
  expect refusal(`dialog d ok @open d closed {}`)
    == "2:19: a dialog can only open those written after it"
  expect refusal(`dialog d closed {} dialog e ok @open d {}`)
    == "2:38: a dialog can only open those written after it"
  expect refusal(`dialog d closed {} row r at 0,0 ok @open d or d {}`)
    == "2:47: d isn't a button, a row, a column or a grid"
  expect refusal(`dialog d closed {} row r at 0,0 ok @open d or r or @open d {}`) == "accepted"
}

test "anything may still be named closed or open" {
  expect refusal(
    each(
      `condition closed dialog open when closed start closed { button closed at 0,0 size 9x9 }`,
      `row closed at 0,0 size 9x9 { button open ok open or closed fallback closed }`,
      `row open at 0,0 ok @open closed or open {} dialog closed closed {}`,
    )
  ) == "accepted"
}

// The override is in a dialog that has others before and after it.
fn closing_refusal(targets: Str) -> Text {
  before = `dialog early { row r at 0,0 size 9x9 { button tile repeat 2 } row bare at 0,0 {} }`
  own = `{ row own at 0,0 size 9x9 { button here repeat 2 } row vacant at 0,0 {} }`
  after = `dialog late { button b at 0,0 size 9x9 row empty at 0,0 {} } button a at 0,0 size 9x9`
  refusal("{before} dialog d\nok {targets}\n{own} {after}")
}

test "a dialog closes to buttons of the screen or of an earlier dialog, anywhere in the list" {
  name = each("a", "r", "tile", "tile2", "bare")
  expect closing_refusal("@close to {name}") == "accepted"
  expect closing_refusal("here or @close to {name} or @close to a or own or @close") == "accepted"
  expect closing_refusal("@close or @close to {name}")
    .starts_with("3:13: except for `@open` and `@close to`")
}

test "a dialog can't close to itself or a later one, even to a group with no buttons" {
  name = each("own", "here", "here2", "vacant", "b", "empty")
  expect closing_refusal("@close to {name}")
    == "3:14: {name} isn't on the screen or in an earlier dialog"
}

test "a dialog can't close to a screen or a dialog by its name" {
  name = each("s", "early", "d", "late")
  expect closing_refusal("@close to {name}")
    == "3:14: {name} isn't a button, a row, a column or a grid"
}

test "@close to needs a dialog, and a name that exists" {
  expect closing_refusal("@close to nowhere") == "3:14: nothing is named nowhere"
  expect closing_refusal("@close to @stay")
    == "3:14: expected the name of a button, a row, a column or a grid"
  expect refusal(`row r at 0,0 ok @close to r {}`) == "2:18: there's no dialog to close here"
}

test "anything may still be named to" {
  expect refusal(
    each(
      `button to at 0,0 size 9x9 dialog d ok @close to to or to or @close {}`,
      `row top at 0,0 {} dialog to ok @close to top {}`,
      `condition to dialog d ok @close when to start to { row to at 0,0 ok @close {} }`,
    )
  ) == "accepted"
}

test "@close to is refused anywhere in a closed dialog, and nowhere in another" {
  var on: List<Text> = ["", "", "", "", ""]
  on[each(0..5)] =
    "{each("ok", "back", "up")} {each("", "b or ")}@close to a{each("", " or @stay")}"
  mark = each("closed", "")
  inside = "row r at 0,0 size 9x9 {on[2]} \{ button b {on[3]} } button c at 0,0 size 9x9 {on[4]}"
  answer = refusal(
    "button a at 0,0 size 9x9 dialog early closed \{} dialog d {on[0]} {mark} {on[1]} \{ {inside} }"
  )
  if mark == "closed" {
    expect answer.ends_with("always goes back to its opener, so it can't have `@close to`")
  } else {
    expect answer == "accepted"
  }
}

test "of several wrong names, an @open's comes first, then a @close to's, and then any other" {
  plain = `row a at 0,0 up typo {}`
  closing = `dialog d ok @close to b { row b at 0,0 {} }`
  opening = `row c at 0,0 ok @open a {}`
  expect refusal("{plain}\n{closing}\n{opening}") == "4:23: a isn't a `closed` dialog"
  expect refusal("{plain}\n{closing}") == "3:23: b isn't on the screen or in an earlier dialog"
  expect refusal(`row r at 0,0 up @open r down @open s {}`) == "2:23: r isn't a `closed` dialog"
}

test "of names that aren't of buttons, the first to appear anywhere is refused at its first use" {
  expect refusal(`row r at 0,0 up typo down s left s {}`)
    == "2:27: s isn't a button, a row, a column or a grid"
  expect refusal(`row r at 0,0 ok @open d up typo down d {} dialog d closed {}`)
    == "2:38: d isn't a button, a row, a column or a grid"
  expect refusal(`row r at 0,0 up typo {} dialog d ok @close to nowhere {}`)
    == "2:17: nothing is named typo"
}
