import ./parser

// Presses the keys in turn, and lists where the highlight is at the start and after each. The
// layout has one condition, `on`.
fn play(layout_text: Str, is_on: Bool, keys: Str) -> Text {
  layout = parser.parse(layout_text)
  movement = derive(Scene(layout, [is_on]))
  var at = movement.start else return "nothing"
  var trail: Text = layout.name_of(at), openers = List<Size>()
  for key in keys.words() {
    match movement.move(at, Press.from_name(key) else panic("a test names real keys")) {
      :stay => {}
      :focus(to) | :close(some(to)) => at = to
      :open(to) => openers.push(replace(edit at, to))
      :close_to_opener => at = openers.pop() else panic("nothing opened this dialog")
      :close(none) => return "{trail} nothing"
      :leave => return "{trail} gone"
      :misaimed(override) => return "{trail} misaimed:{override.line}"
    }

    trail += " {layout.name_of(at)}"
  }

  trail
}

test "arrows follow the geometry, and skip what's hidden" {
  layout = `
    screen s {
      condition on
      grid g at 0,0 size 10x10 columns 2 { button a when on button b button c button d }
    }
    `
  expect play(layout, true, "right right down left up back ok") == "a b b d c a a a"
  expect play(layout, false, "right left left down") == "b c b b d"
}

test "arrows stay inside a dialog, and back closes one dialog at a time" {
  layout = `
    screen s {
      condition on
      button page at 0,0 size 10x10
      dialog lower when on { button middle at 20,0 size 10x10 }
      dialog upper { row r at 40,0 size 10x10 { button yes button no } }
    }
    `
  expect play(layout, true, "left right back left right back right")
    == "yes yes no middle middle middle page page"
  expect play(layout, false, "back") == "yes page"
}

test "a dialog with no buttons doesn't let the highlight fall through it" {
  layout = `
    screen s {
      condition on
      button page at 0,0 size 10x10
      dialog empty {}
      dialog upper when on { button yes at 0,0 size 10x10 }
    }
    `
  expect play(layout, false, "") == "nothing"
  expect play(layout, true, "back") == "yes nothing"
}

test "a button's override beats its group's, which beats the screen's" {
  layout = `
    screen s right c left d back a {
      condition on
      row r at 0,0 size 10x10 right a { button a button b back @leave button c left @stay }
      button d at 90,0 size 10x10
    }
    `
  expect play(layout, true, "right right right left left left back") == "a b c a d c c a"
  expect play(layout, true, "left right") == "a d c"
  expect play(layout, true, "right back") == "a b gone"
}

test "an override takes its first available target, and never a hidden one" {
  layout = `
    screen s {
      condition on
      button a at 0,0 size 10x10 up extra down extra or c right extra or @nearest ok r
      row r at 20,0 size 10x10 { button extra when on button b button c }
    }
    `
  expect play(layout, true, each("up", "down", "right", "ok")) == "a extra"
  expect play(layout, false, "up") == "a misaimed:3"
  expect play(layout, false, "down") == "a c"
  expect play(layout, false, "right") == "a b"
  expect play(layout, false, "ok") == "a b"
}

test "no override or start leads behind a dialog, or into one that has closed" {
  layout = `
    screen s {
      condition on
      button page at 0,0 size 10x10 right yes
      dialog d start page back @stay { button yes at 20,0 size 10x10 left page ok @close }
    }
    `
  expect play(layout, true, "back left") == "yes yes misaimed:4"
  expect play(layout, true, "ok right") == "yes page misaimed:3"
}

test "the highlight starts on the first start that's shown" {
  layout = `screen s start c or b { condition on row r at 0,0 size 9x9 { button a button b button c when on } }`
  expect play(layout, true, "") == "c"
  expect play(layout, false, "") == "b"
}

test "each button has the start of its own screen or dialog, in this combination" {
  layout = parser.parse(`
    screen s start last {
      condition on
      button first at 0,0 size 9x9
      dialog lower start b { row r at 0,0 size 9x9 { button a button b when on } }
      dialog upper when on { button c at 0,0 size 9x9 }
      button last at 20,0 size 9x9
    }
    `)
  (on, off) = (derive(Scene(layout, [true])), derive(Scene(layout, [false])))
  expect on.layers.map(layer => on.starts[layer]) == [4, 2, 2, 3, 4]
  expect off.layers.map(layer => off.starts[layer]) == [4, 1, 1, none, 4]
}

test "the highlight doesn't start in a closed dialog, or fall into one when another closes" {
  layout = `
    screen s {
      condition on
      button page at 0,0 size 9x9
      dialog lower closed { button low at 0,0 size 9x9 }
      dialog notice when on { button got_it at 0,0 size 9x9 }
      dialog upper closed { button high at 0,0 size 9x9 }
      dialog empty closed {}
    }
    `
  expect play(layout, false, "back") == "page page"
  expect play(layout, true, "back") == "got_it page"
}

test "opened dialogs close one at a time, each to its opener, and open on their start again" {
  layout = `
    screen s down @open inner {
      condition on
      row tiles at 0,0 size 9x9 ok @open outer { button a button b }
      dialog outer closed { row r at 0,0 size 9x9 { button x button y ok @open inner } }
      dialog inner closed { button z at 0,0 size 9x9 left @close }
    }
    `
  expect play(layout, true, "right ok right ok left back ok") == "a b x y z y b x"
  expect play(layout, true, "ok back right down back") == "a x a b z b"
}

test "a dialog that's hidden, or shows no button, gives way to the next target" {
  layout = `
    screen s {
      condition on
      button a at 0,0 size 9x9 ok @open hidden or @open bare or @leave up b or @open bare
      dialog hidden closed when on { button b at 0,0 size 9x9 }
      dialog bare closed { button c at 0,0 size 9x9 when on }
    }
    `
  expect play(layout, true, "ok back up") == "a b a c"
  expect play(layout, false, "ok") == "a gone"
  expect play(layout, false, "up") == "a misaimed:3"
}

test "a dialog closes to the first named button that's shown, or else the next target is tried" {
  layout = `
    screen s {
      condition on
      button first at 0,0 size 9x9
      row r at 0,20 size 9x9 { button extra when on button tile repeat 2 }
      dialog d ok @close to r up @close to tile down @close to extra or @close {
        button go at 0,0 size 9x9 left @close to extra right @close to extra or @close to tile2
      }
    }
    `
  expect play(layout, true, each("ok", "down", "left", "right")) == "go extra"
  expect play(layout, each(false, true), "up") == "go tile1"
  expect play(layout, each(false, true), "back") == "go first"
  expect play(layout, false, "ok") == "go tile1"
  expect play(layout, false, "down") == "go first"
  expect play(layout, false, "right") == "go tile2"
  expect play(layout, false, "left") == "go misaimed:6"
}

test "closing to a button never passes a dialog that's open, or opens one" {
  layout = `
    screen s {
      condition on
      row r at 0,0 size 9x9 { button a button b }
      dialog lower when on { row q at 0,0 size 9x9 { button x button y } }
      dialog menu closed { button item at 0,0 size 9x9 }
      dialog upper ok @close to b up @close to b or @close down @close to y left @close to item {
        button go at 0,0 size 9x9
      }
    }
    `
  expect play(layout, true, "ok") == "go misaimed:6"
  expect play(layout, true, "up") == "go x"
  expect play(layout, true, "down back") == "go y a"
  expect play(layout, false, each("ok", "up")) == "go b"
  expect play(layout, false, "down") == "go misaimed:6"
  expect play(layout, each(false, true), "left") == "go misaimed:6"
}
