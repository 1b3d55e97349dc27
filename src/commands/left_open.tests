// Dialogs that are left open as the conditions change, through the real command.
import server/scenarios
import ../main { problems, run_check, run_check_all, success }

// Only `cancel` closes the shop, and it's hidden offline, as is the button that opens the shop.
fn store_with(condition_options: Str = "", shop_options: Str = "") -> Text {
  """
    screen store \{
      condition online {condition_options}
      row hero at 0,0 size 100x50 gap 10 \{ button play button buy when online fallback play ok @open shop }
      dialog shop closed {shop_options} back @stay \{
        button info at 0,200 size 100x50
        button cancel at 110,200 size 100x50 when online fallback info ok @close
      }
    }
    """
}

test "a trap is reported in a dialog that's left open as the conditions change" with scenarios {
  expected = `
    stuck.tv:5: trap: the region around info has no exit
      when: not online (1 of 2 combinations)
      example: not online
      left open: shop
      presses: none, since the highlight starts on info
      region: info
    stuck.tv: 1 problem in 4 buttons and 2 combinations
    `
  expect run_check("stuck.tv", store_with()) == problems(expected)
}

test "a dialog isn't left open if its own `when` closes it, or if only a fixed condition would"
    with scenarios {
  closes = store_with(shop_options: "when online")
  fixed = store_with(condition_options: "fixed")
  expected = `
    closes.tv: 0 problems in 4 buttons and 2 combinations
    fixed.tv: 0 problems in 4 buttons and 2 combinations
    `
  expect run_check_all([("closes.tv", closes), ("fixed.tv", fixed)]) == success(expected)
}

test "a selection that can vanish is reported in a dialog that's left open" with scenarios {
  layout = `
    screen store {
      condition online
      row hero at 0,0 size 100x50 gap 10 { button play button buy when online fallback play ok @open shop }
      condition member fixed
      dialog shop closed {
        row choices at 0,200 size 100x50 gap 10 {
          button cancel ok @close
          button downloads when member or not online
        }
      }
    }
    `
  expected = `
    lost.tv:8: vanishing selection: downloads can be hidden with no fallback in view
      when: not online and not member (1 of 4 combinations)
      example: not online and not member
      left open: shop
      presses: right, starting on cancel
      then: online turns on
    lost.tv: 1 problem in 4 buttons and 4 combinations
    `
  expect run_check("lost.tv", layout) == problems(expected)
}

test "a button that only a dialog that's left open shows isn't reported, and counts are as before"
    with scenarios {
  layout = `
    screen store {
      condition online
      row hero at 0,0 size 100x50 gap 10 { button play button buy when online fallback play ok @open shop }
      dialog shop closed {
        row choices at 0,200 size 100x50 gap 10 {
          button pay when online fallback retry
          button retry when not online fallback pay
          button cancel important within 3 ok @close
        }
      }
    }
    `
  expected = `
    retry.tv:8: press count: cancel takes 3 presses
      reached: online (1 of 2 combinations)
      worst case: online
      presses: right ok right, starting on play
    retry.tv: 0 problems in 5 buttons and 2 combinations
    `
  expect run_check("retry.tv", layout) == success(expected)
}

test "a finding's example is one where its dialog isn't left open, if it has any" with scenarios {
  layout = `
    screen store {
      condition online
      row hero at 0,0 size 100x50 gap 10 { button play button buy when online fallback play ok @open shop }
      dialog shop closed back @stay {
        row choices at 0,200 size 100x50 gap 10 fallback cancel {
          button cancel right pay ok @close
          button pay when online
          button gift
        }
        button terms at 0,300 size 100x50 up @stay right @stay
      }
    }
    `
  expected = `
    both.tv:6: hidden target: right is aimed at pay (hidden)
      when: not online (1 of 2 combinations)
      left open: shop
    both.tv:8: unreachable: no presses lead to gift
      when: not online (1 of 2 combinations)
      left open: shop
    both.tv:10: trap: the region around terms has no exit
      when: always
      example: online
      presses: right ok down, starting on play
      region: terms
    both.tv: 3 problems in 6 buttons and 2 combinations
    `
  expect run_check("both.tv", layout) == problems(expected)
}

test "a dialog is left open too if it's opened from one that's left open" with scenarios {
  layout = `
    screen store {
      condition online
      row hero at 0,0 size 100x50 gap 10 { button play button buy when online fallback play ok @open shop }
      dialog shop closed {
        row choices at 0,200 size 100x50 gap 10 fallback cancel {
          button cancel ok @close
          button why when not online ok @open network
        }
      }
      dialog network closed back @stay {
        button done at 0,400 size 100x50 ok @close
        button advice at 0,500 size 100x50 up @stay
      }
    }
    `
  expected = `
    chain.tv:12: trap: the region around advice has no exit
      when: always
      example: not online
      left open: network
      presses: down, starting on done
      region: advice
    chain.tv: 1 problem in 6 buttons and 2 combinations
    `
  expect run_check("chain.tv", layout) == problems(expected)
}

test "a dialog is left open even where one that can't be closed is in the way of its opener"
    with scenarios {
  layout = `
    screen store {
      condition due
      row hero at 0,0 size 100x50 gap 10 { button play button buy ok @open shop }
      dialog shop closed back @stay {
        button info at 0,200 size 100x50
        button cancel at 110,200 size 100x50 when not due fallback info ok @close
      }
      dialog billing when due back @stay { button pay at 0,400 size 100x50 ok @leave }
    }
    `
  expected = `
    due.tv:5: trap: the region around info has no exit
      when: due (1 of 2 combinations)
      example: due
      left open: shop
      presses: none, since the highlight starts on info
      region: info
    due.tv: 1 problem in 5 buttons and 2 combinations
    `
  expect run_check("due.tv", layout) == problems(expected)
}
