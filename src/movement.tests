import ./parser

// Presses the keys in turn, and lists where the highlight is at the start and after each. The
// layout has one condition, `on`.
fn play(layout_text: Str, is_on: Bool, keys: Str) -> Text {
  layout = parser.parse(layout_text)
  movement = derive(Scene(layout, [is_on]))
  var at = movement.start else return "nothing"
  var trail: Text = layout.name_of(at)
  for key in keys.words() {
    match movement.move(at, Press.from_name(key) else panic("a test names real keys")) {
      :stay => {}
      :focus(to) | :close(some(to)) => at = to
      :close(none) => return "{trail} nothing"
    }

    trail += " {layout.name_of(at)}"
  }

  trail
}

test "arrows follow the geometry, and skip what's hidden" {
  layout = `
    screen s {
      condition on
      grid g at 0,0 size 10x10 columns 2 { button a when on button b button c button d }
    }
    `
  expect play(layout, true, "right right down left up back ok") == "a b b d c a a a"
  expect play(layout, false, "right left left down") == "b c b b d"
}

test "arrows stay inside a dialog, and back closes one dialog at a time" {
  layout = `
    screen s {
      condition on
      button page at 0,0 size 10x10
      dialog lower when on { button middle at 20,0 size 10x10 }
      dialog upper { row r at 40,0 size 10x10 { button yes button no } }
    }
    `
  expect play(layout, true, "left right back left right back right")
    == "yes yes no middle middle middle page page"
  expect play(layout, false, "back") == "yes page"
}

test "a dialog with no buttons doesn't let the highlight fall through it" {
  layout = `
    screen s {
      condition on
      button page at 0,0 size 10x10
      dialog empty {}
      dialog upper when on { button yes at 0,0 size 10x10 }
    }
    `
  expect play(layout, false, "") == "nothing"
  expect play(layout, true, "back") == "yes nothing"
}
