// Files and options that the real command refuses.
import server/scenarios
import ../main { refusal, run_check, run_check_all, run_graph, run_tool }

test "bad input is refused with its place" with scenarios {
  expect run_tool("graph gone.tv") == refusal("gone.tv: no such file or folder")
  expect run_graph("typo.tv", "screen s \{\n  button b at 1 2\n}")
    == refusal("typo.tv:2:17: expected `,`")
  expect run_graph("never.tv", `screen s { condition a require a require not a }`)
    == refusal("never.tv: no combination of conditions meets every `require`")
  expect run_tool("graph player.tv --when asleep")
    == refusal("--when: column 1: no condition named asleep has been declared")
  expect run_tool("graph player.tv --when 'idle and not idle'")
    == refusal("--when: no allowed combination matches")
}

test "a wrong use of closed or @open is refused with its place" with scenarios {
  unmarked = `
    screen s {
      button a at 0,0 size 100x50 ok @open options
      dialog options { button b at 0,0 size 100x50 }
    }
    `
  itself = `
    screen s {
      button a at 0,0 size 100x50 ok @open options
      dialog options closed { button b at 0,0 size 100x50 ok @open options }
    }
    `
  earlier = `
    screen s {
      button a at 0,0 size 100x50 ok @open second
      dialog first closed { button b at 0,0 size 100x50 }
      dialog second closed { button c at 0,0 size 100x50 ok @open first }
    }
    `
  button = `
    screen s {
      button a at 0,0 size 100x50 ok @open a
    }
    `
  unknown = `
    screen s {
      button a at 0,0 size 100x50 ok @open nowhere
    }
    `
  row = `
    screen s {
      row r closed at 0,0 size 100x50 { button a }
    }
    `
  expected = """
    unmarked.tv:2:40: options isn't a `closed` dialog
    itself.tv:3:64: a dialog can only open those written after it
    earlier.tv:4:63: a dialog can only open those written after it
    button.tv:2:40: a isn't a `closed` dialog
    unknown.tv:2:40: nothing is named nowhere
    row.tv:2:9: a row can't have `closed`
    """
  expect run_check_all([
    ("unmarked.tv", unmarked),
    ("itself.tv", itself),
    ("earlier.tv", earlier),
    ("button.tv", button),
    ("unknown.tv", unknown),
    ("row.tv", row),
  ]) == refusal(expected)
}

fn closing_to(name: Str) -> Text {
  """
    screen s \{
      button a at 0,0 size 100x50
      dialog first \{ button b at 0,0 size 100x50 ok @close to {name} }
      dialog second \{ button c at 0,0 size 100x50 }
    }
    """
}

test "a wrong use of @close to is refused with its place" with scenarios {
  outside = `
    screen s {
      button a at 0,0 size 100x50 ok @close to a
    }
    `
  expected = `
    own.tv:3:59: b isn't on the screen or in an earlier dialog
    later.tv:3:59: c isn't on the screen or in an earlier dialog
    unknown.tv:3:59: nothing is named nowhere
    screen.tv:3:59: s isn't a button, a row, a column or a grid
    missing.tv:3:60: expected the name of a button, a row, a column or a grid
    outside.tv:2:35: there's no dialog to close here
    `
  expect run_check_all([
    ("own.tv", closing_to("b")),
    ("later.tv", closing_to("c")),
    ("unknown.tv", closing_to("nowhere")),
    ("screen.tv", closing_to("s")),
    ("missing.tv", closing_to("")),
    ("outside.tv", outside),
  ]) == refusal(expected)
}

test "a closed dialog can't jump to a button, and is refused with the reason" with scenarios {
  layout = `
    screen player {
      row controls at 0,0 size 100x50 gap 10 {
        button play ok @open help button forward button audio button subtitles important within 2
      }
      dialog help closed { button show_me at 0,200 size 100x50 ok @close to subtitles or @close }
    }
    `
  reason = "a `closed` dialog always goes back to its opener, so it can't have `@close to`"
  expect run_tool("{each("check", "graph")} jump.tv", [("jump.tv", layout)])
    == refusal("jump.tv:5:73: {reason}")
}

test "a file with several mistakes is refused for one of them" with scenarios {
  layout = `
    screen s {
      button play at 0,0 size 100x50 up typo
      dialog tip { button got_it at 0,200 size 100x50 ok @close to got_it }
      button more at 110,0 size 100x50 ok @open tip
    }
    `
  expect run_check("mistakes.tv", layout)
    == refusal("mistakes.tv:4:45: tip isn't a `closed` dialog")
}
