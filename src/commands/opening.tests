// Dialogs that a key opens, through the real command.
import server/scenarios
import ../main { problems, run_check, run_check_all, run_graph, success }

test "graph shows the keys that open a dialog, and those that go back to its opener"
    with scenarios {
  layout = `
    screen player down @open tracks {
      row controls at 760,900 size 120x80 gap 20 { button pause button more ok @open menu }
      dialog menu closed {
        column choices at 1400,600 size 300x80 { button restart ok @close button audio ok @open tracks }
      }
      dialog tracks closed start french left @close {
        column languages at 1400,600 size 300x80 { button english button french }
      }
      dialog notice { button got_it at 800,500 size 300x80 ok @close }
    }
    `
  expected = `
    player starts on got_it
    button   presses  up       down          left             right  back             ok
    pause    1        .        @open:french  .                more   .                .
    more     2        .        @open:french  pause            .      .                @open:restart
    restart  3        .        audio         .                .      @close:(opener)  @close:(opener)
    audio    4        restart  .             .                .      @close:(opener)  @open:french
    english  3        .        french        @close:(opener)  .      @close:(opener)  .
    french   2        english  .             @close:(opener)  .      @close:(opener)  .
    got_it   0        .        .             .                .      @close:pause     @close:pause
    `
  expect run_graph("player.tv", layout) == success(expected)
}

test "a closed dialog is checked where it can be opened, and reported if it never can"
    with scenarios {
  layout = `
    screen title {
      condition signed_in fixed
      condition rated
      row actions at 60,300 size 200x80 gap 20 {
        button buy ok @open sign_in or @leave
        button rate ok @open rating
      }
      dialog sign_in closed when not signed_in { button code at 700,400 size 300x80 }
      dialog rating closed when signed_in {
        row thumbs at 700,400 size 100x80 { button like button clear when rated }
      }
      dialog forgotten closed { button lost at 700,400 size 300x80 }
    }
    `
  expected = `
    title.tv:6: hidden target: ok is aimed at rating (hidden)
      when: not signed_in (2 of 4 combinations)
    title.tv:10: vanishing selection: clear can be hidden with no fallback in view
      when: signed_in and rated (1 of 4 combinations)
      example: signed_in and rated
      presses: right ok right, starting on buy
      then: rated turns off
    title.tv:12: unreachable: every combination hides or covers lost
    title.tv: 3 problems in 6 buttons and 4 combinations
    `
  expect run_check("title.tv", layout) == problems(expected)
}

// The films can't get back to the hero row, but open its dialog too. `send` has the given options.
fn sharing_with(options: Str) -> Text {
  """
    screen films \{
      row hero at 60,40 size 200x60 gap 20 \{ button play button info ok @open details }
      row all at 60,200 size 200x170 gap 20 up @stay ok @open details \{ button film repeat 3 }
      dialog details closed \{
        row actions at 650,540 size 300x80 gap 20 \{ button watch ok @leave button share ok @open sharing }
      }
      dialog sharing closed \{ button send at 650,540 size 300x80 {options} }
    }
    """
}

test "a shared dialog is no way out, unless back or an arrow leaves from it" with scenarios {
  expected = `
    films.tv:3: trap: the region around film1 has no exit
      presses: down, starting on play
      region: film1, film2, film3
    films.tv: 1 problem in 8 buttons and 1 combination
    away.tv: 0 problems in 8 buttons and 1 combination
    `
  expect run_check_all([("films.tv", sharing_with("")), ("away.tv", sharing_with("right @leave"))])
    == problems(expected)
}

test "a shared dialog is neither a shortcut nor an escape" with scenarios {
  layout = `
    screen s {
      row top at 0,0 size 100x50 { button play ok @open menu button rate button info button subtitles }
      button film at 0,100 size 100x50 up @stay right @stay ok @open menu
      dialog menu closed { button show_me at 0,200 size 100x50 ok @close }
    }
    `
  graph = `
    s starts on play
    button     presses  up  down  left  right      back             ok
    play       0        .   film  .     rate       .                @open:show_me
    rate       1        .   film  play  info       .                .
    info       2        .   .     rate  subtitles  .                .
    subtitles  3        .   .     info  .          .                .
    film       1        .   .     .     .          .                @open:show_me
    show_me    1        .   .     .     .          @close:(opener)  @close:(opener)
    `
  report = `
    menu.tv:3: trap: the region around film has no exit
      presses: down, starting on play
      region: film
    menu.tv: 1 problem in 6 buttons and 1 combination
    `
  expect run_graph("menu.tv", layout) == success(graph)
  expect run_check("menu.tv", layout) == problems(report)
}

test "a trap among the openers and one in their dialog are both reported" with scenarios {
  layout = `
    screen store {
      button home at 60,40 size 200x60
      row offers at 60,200 size 200x80 gap 20 up @stay { button trailer button rent ok @open pin }
      dialog pin closed back @stay {
        button cancel at 700,300 size 100x80 ok @close
        row digits at 700,400 size 100x80 up @stay { button digit repeat 3 }
      }
    }
    `
  expected = `
    store.tv:3: trap: the region around trailer has no exit
      presses: down, starting on home
      region: trailer, rent
    store.tv:6: trap: the region around digit1 has no exit
      presses: down right ok down, starting on home
      region: digit1, digit2, digit3
    store.tv: 2 problems in 7 buttons and 1 combination
    `
  expect run_check("store.tv", layout) == problems(expected)
}

// A dialog that can't be closed opens another, where OK on `yes` has the given target.
fn billing_where_yes_does(target: Str) -> Text {
  """
    screen home \{
      condition due fixed
      button play at 60,300 size 200x80
      dialog billing when due back @stay \{
        row choices at 650,500 size 300x80 gap 20 \{ button why button pay ok @open sure }
      }
      dialog sure closed \{
        row answers at 650,500 size 300x80 gap 20 \{ button no ok @close button yes ok {target} }
      }
    }
    """
}

test "OK in an opened dialog is a way out where its opener's dialog starts" with scenarios {
  expected = `
    paid.tv: 0 problems in 5 buttons and 2 combinations
    stuck.tv:5: trap: the region around why has no exit
      when: due (1 of 2 combinations)
      example: due
      presses: none, since the highlight starts on why
      region: why, pay
    stuck.tv: 1 problem in 5 buttons and 2 combinations
    `
  expect run_check_all([
    ("paid.tv", billing_where_yes_does("@leave")),
    ("stuck.tv", billing_where_yes_does("@close")),
  ]) == problems(expected)
}
