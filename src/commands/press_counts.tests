// Press counts and budgets, through the real command.
import server/scenarios
import ../main { problems, run_check, success }

test "each copy of a button has its budget" with scenarios {
  layout = `
    screen tiles {
      row top at 0,0 size 100x50 { button tile repeat 3 important within 1 }
    }
    `
  expected = `
    tiles.tv:2: too far: tile3 takes more than 1 press
      presses: right right, starting on tile1
    tiles.tv:2: press count: tile1 takes 0 presses
      presses: none, since the highlight starts on tile1
    tiles.tv:2: press count: tile2 takes 1 press
      presses: right, starting on tile1
    tiles.tv:2: press count: tile3 takes 2 presses
      presses: right right, starting on tile1
    tiles.tv: 1 problem in 3 buttons and 1 combination
    `
  expect run_check("tiles.tv", layout) == problems(expected)
}

test "a press count includes the presses that open a dialog" with scenarios {
  layout = `
    screen account {
      column items at 100,200 size 600x80 gap 10 {
        button profile button plan button devices button help
        button cancel_plan ok @open confirm
      }
      dialog confirm closed {
        row answers at 650,540 size 300x80 gap 20 {
          button keep ok @close
          button really_cancel important within 2 ok @leave
        }
      }
    }
    `
  expected = `
    account.tv:9: too far: really_cancel takes more than 2 presses
      presses: down down down down ok right, starting on profile
    account.tv:9: press count: really_cancel takes 6 presses
      presses: down down down down ok right, starting on profile
    account.tv: 1 problem in 7 buttons and 1 combination
    `
  expect run_check("account.tv", layout) == problems(expected)
}

test "counts and budgets go on from the button that a dialog closes to" with scenarios {
  layout = `
    screen details {
      row actions at 0,0 size 100x50 gap 10 {
        button play button trailer button episodes
        button rate important within 1
        button subtitles important within 1
      }
      dialog tip { button show_me at 0,200 size 100x50 ok @close to subtitles }
    }
    `
  expected = `
    counts.tv:4: too far: rate takes more than 1 press
      presses: ok left, starting on show_me
    counts.tv:4: press count: rate takes 2 presses
      presses: ok left, starting on show_me
    counts.tv:5: press count: subtitles takes 1 press
      presses: ok, starting on show_me
    counts.tv: 1 problem in 6 buttons and 1 combination
    `
  expect run_check("counts.tv", layout) == problems(expected)
}

test "a budget passes where nothing opens its button's dialog" with scenarios {
  layout = `
    screen store {
      condition online
      row hero at 0,0 size 100x50 gap 10 { button play button buy when online fallback play ok @open shop }
      dialog shop closed fallback cancel {
        row choices at 0,200 size 100x50 gap 10 {
          button cancel important within 2 ok @close
          button retry when not online important within 1
        }
      }
    }
    `
  expected = `
    budget.tv:6: press count: cancel takes 2 presses
      reached: online (1 of 2 combinations)
      worst case: online
      presses: right ok, starting on play
    budget.tv:7: press count: retry is never reached
    budget.tv: 0 problems in 4 buttons and 2 combinations
    `
  expect run_check("budget.tv", layout) == success(expected)
}
