import ./graphs { movement_of }
import ./movement { Move }

// 0 leads one way to 1, and 1 to a pair of buttons. Back on the far one makes the given move.
fn corridor(way_out: Move) -> Movement {
  movement_of(5, [
    (0, :down, :focus(1)),
    (1, :right, :focus(3)),
    (3, :up, :focus(2)),
    (2, :down, :focus(3)),
    (2, :back, way_out),
  ])
}

test "a trap comes with the presses to its nearest button, and one that can't be entered isn't reported" {
  movement = corridor(:stay)
  expect find(Routes(movement)) == [Trap { buttons: [2, 3], presses: [:down, :right] }]
}

test "of two equally near entrances, the one with the earlier key is given" {
  movement = movement_of(3, [
    (0, :down, :focus(1)),
    (0, :up, :focus(2)),
    (1, :right, :focus(2)),
    (2, :left, :focus(1)),
  ])
  expect find(Routes(movement)) == [Trap { buttons: [1, 2], presses: [:up] }]
}

test "a way out that doesn't lead home only makes the trap larger" {
  movement = corridor(:focus(1))
  expect find(Routes(movement)) == [Trap { buttons: [1, 2, 3], presses: [:down] }]
}

test "a button that leads to two traps is in neither, wherever it comes in the file" {
  [fork, one, other] = each([1, 2, 3], [2, 1, 3], [3, 1, 2])
  movement = movement_of(4, [
    (0, :down, :focus(fork)),
    (fork, :left, :focus(one)),
    (fork, :right, :focus(other)),
  ])
  expect find(Routes(movement)) == [
    Trap { buttons: [one], presses: [:down, :left] },
    Trap { buttons: [other], presses: [:down, :right] },
  ]
}

test "going home, or off the screen, is a way out" {
  movement = corridor(each(Move.focus(0), Move.close(0), Move.leave))
  expect find(Routes(movement)).is_empty()
}

test "a dialog that can't be closed is a trap that takes no presses" {
  movement = Movement { ..movement_of(2, []), home: 1 }
  expect find(Routes(movement)) == [Trap { buttons: [0], presses: [] }]
}
