import ./parser

// Lists the top left corner of each button, or a dash for one that's hidden.
fn corners(body: Str, is_on: Bool) -> Text {
  layout = parser.parse("screen s \{ condition on {body} }")
  Scene(layout, [is_on]).rects.map(rect => rect.map(r => "{r.left},{r.top}") else "-").join(" ")
}

test "a row closes up around a hidden button" {
  row = `row r at 5,7 size 10x10 gap 2 { button a button b size 30x10 when on button c }`
  expect corners(row, true) == "5,7 17,7 49,7"
  expect corners(row, false) == "5,7 - 17,7"
}

test "a column runs downward" {
  expect corners(`column c at 5,7 size 10x20 gap 2 { button a repeat 3 }`, true) == "5,7 5,29 5,51"
}

test "a grid wraps below the tallest button of each line" {
  grid = `grid g at 0,0 size 10x10 columns 2 { button a size 10x30 when on button b repeat 4 }`
  expect corners(grid, true) == "0,0 10,0 0,30 10,30 0,40"
  expect corners(grid, false) == "- 0,0 10,0 0,10 10,10"
}

test "a button is hidden with its group or its dialog" {
  body = `row r when on at 1,1 size 9x9 { button a } dialog d when on { button b at 2,2 size 9x9 }`
  expect corners(body, true) == "1,1 2,2"
  expect corners(body, false) == "- -"
}

test "the last open dialog is in front" {
  layout =
    parser.parse(`screen s { condition a condition b dialog x when a {} dialog y when b {} }`)
  expect Scene(layout, [false, false]).front_layer() == 0
  expect Scene(layout, [true, false]).front_layer() == 1
  expect Scene(layout, [true, true]).front_layer() == 2
  expect Scene(layout, [true, true]).layer_behind(2) == 1
  expect Scene(layout, [false, true]).layer_behind(2) == 0
}
