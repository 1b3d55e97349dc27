// Traps and what counts as a way out of them, through the real command.
import server/scenarios
import ../main { problems, run_check, run_check_all, run_graph, success }

// Up doesn't lead from the films back to the menu. Their grid also has the given options.
fn films_with(options: Str) -> Text {
  """
    screen films \{
      row menu at 60,40 size 200x60 gap 20 \{ button search button settings }
      grid all at 60,200 size 300x170 gap 20 columns 3 up @stay {options} \{ button film repeat 6 }
    }
    """
}

test "opening a film is no way out of a trap" with scenarios {
  expected = `
    films.tv:3: trap: the region around film1 has no exit
      presses: down, starting on search
      region: film1, film2, film3, film4, film5, film6
    films.tv: 1 problem in 8 buttons and 1 combination
    `
  expect run_check("films.tv", films_with("ok @leave")) == problems(expected)
  expect run_graph("films.tv", films_with("ok @leave")).stdout.count("@leave\n") == 6
}

test "back or an arrow is a way out of the films" with scenarios {
  expected = `
    menu.tv: 0 problems in 8 buttons and 1 combination
    back.tv: 0 problems in 8 buttons and 1 combination
    left.tv: 0 problems in 8 buttons and 1 combination
    `
  expect run_check_all([
    ("menu.tv", films_with("ok @leave back menu")),
    ("back.tv", films_with("ok @leave back @leave")),
    ("left.tv", films_with("ok @leave left @leave")),
  ]) == success(expected)
}

test "in a dialog, OK is only a way out of the region where it starts" with scenarios {
  layout = `
    screen home {
      condition due fixed
      button play at 60,300 size 200x80 ok @leave
      dialog billing when due back @stay ok @leave {
        row choices at 650,500 size 300x80 gap 20 { button pay button quit }
        row small_print at 650,620 size 300x40 gap 20 up @stay { button terms button privacy }
      }
    }
    `
  expected = `
    billing.tv:6: trap: the region around terms has no exit
      when: due (1 of 2 combinations)
      example: due
      presses: down, starting on pay
      region: terms, privacy
    billing.tv: 1 problem in 5 buttons and 2 combinations
    `
  expect run_check("billing.tv", layout) == problems(expected)
}

test "whether OK is a way out goes by the dialog's start in each combination" with scenarios {
  layout = `
    screen home {
      condition has_code fixed
      condition offering
      button play at 60,300 size 200x80
      dialog offer when offering back @stay {
        column steps at 650,400 size 300x80 gap 20 {
          button code when has_code
          button pay up @stay ok @leave
        }
      }
    }
    `
  expected = `
    offer.tv:8: trap: the region around pay has no exit
      when: has_code and offering (1 of 4 combinations)
      example: has_code and offering
      presses: down, starting on code
      region: pay
    offer.tv: 1 problem in 3 buttons and 4 combinations
    `
  expect run_check("offer.tv", layout) == problems(expected)
}

test "a dialog behind another has a start of its own" with scenarios {
  layout = `
    screen home {
      condition expired fixed
      condition notice
      button play at 60,300 size 200x80
      dialog renew when expired start pay back @stay {
        row choices at 650,500 size 300x80 gap 20 { button quit ok @leave button pay }
      }
      dialog news when notice back @stay {
        column links at 650,400 size 300x80 gap 20 {
          button more ok @leave
          button dismiss up @stay ok @close
        }
      }
    }
    `
  expect run_check("stack.tv", layout)
    == success("stack.tv: 0 problems in 5 buttons and 4 combinations")
}

test "closing to a button doesn't move its dialog's start, so OK is no way out there"
    with scenarios {
  layout = `
    screen home {
      button play at 0,0 size 100x50
      dialog billing back @stay {
        column steps at 0,100 size 100x50 { button cancel ok @close button pay up @stay ok @leave }
      }
      dialog tip back @stay { button go at 0,300 size 100x50 ok @close to pay }
    }
    `
  expected = `
    pay.tv:2: unreachable: every combination hides or covers play
    pay.tv:4: unreachable: no presses lead to cancel
    pay.tv:4: trap: the region around pay has no exit
      presses: ok, starting on go
      region: pay
    pay.tv: 3 problems in 4 buttons and 1 combination
    `
  expect run_check("pay.tv", layout) == problems(expected)
}
