import ./graphs { Edges, layered_movement, movement_of }
import ./movement { Move }

// 0 leads one way to 1, and 1 to a pair of buttons. Back on the far one makes the given move.
fn corridor(way_out: Move) -> Movement {
  movement_of(5, [
    (0, :down, :focus(1)),
    (1, :right, :focus(3)),
    (3, :up, :focus(2)),
    (2, :down, :focus(3)),
    (2, :back, way_out),
  ])
}

test "a trap comes with the presses to its nearest button, and one that can't be entered isn't reported" {
  movement = corridor(:stay)
  expect find(Routes(movement)) == [Trap { buttons: [2, 3], presses: [:down, :right] }]
}

test "of two equally near entrances, the one with the earlier key is given" {
  movement = movement_of(3, [
    (0, :down, :focus(1)),
    (0, :up, :focus(2)),
    (1, :right, :focus(2)),
    (2, :left, :focus(1)),
  ])
  expect find(Routes(movement)) == [Trap { buttons: [1, 2], presses: [:up] }]
}

test "a way out that doesn't lead home only makes the trap larger" {
  movement = corridor(:focus(1))
  expect find(Routes(movement)) == [Trap { buttons: [1, 2, 3], presses: [:down] }]
}

test "a button that leads to two traps is in neither, wherever it comes in the file" {
  [fork, one, other] = each([1, 2, 3], [2, 1, 3], [3, 1, 2])
  movement = movement_of(4, [
    (0, :down, :focus(fork)),
    (fork, :left, :focus(one)),
    (fork, :right, :focus(other)),
  ])
  expect find(Routes(movement)) == [
    Trap { buttons: [one], presses: [:down, :left] },
    Trap { buttons: [other], presses: [:down, :right] },
  ]
}

test "going home, or off the screen, is a way out" {
  movement = corridor(each(Move.focus(0), Move.close(0), Move.leave))
  expect find(Routes(movement)).is_empty()
}

test "a dialog that can't be closed is a trap that takes no presses" {
  movement = layered_movement([1, 0], [])
  expect find(Routes(movement)) == [Trap { buttons: [0], presses: [] }]
}

test "going to another screen is a way out by any key but OK" {
  press = each(Press.all)
  movement = movement_of(2, [(0, :down, :focus(1)), (1, press, :leave)])
  expected: List<Trap> = if press == :ok { [Trap { buttons: [1], presses: [:down] }] } else { [] }
  expect find(Routes(movement)) == expected
}

// Buttons 0 to 2 are in a dialog that starts on 0, and 3 is on the screen behind it.
fn dialog(edges: Edges) -> Movement { layered_movement([1, 1, 1, 0], edges) }

test "closing a dialog is a way out by any key, even over an empty screen" {
  close = each(Move.close(3), Move.close(none))
  movement = dialog([(0, :down, :focus(1)), (1, each(Press.all), close)])
  expect find(Routes(movement)).is_empty()
}

test "OK to another screen is a way out of a dialog only if keys lead back to its start" {
  edges: Edges = [(0, :down, :focus(1)), (1, :ok, :leave)]
  one_way = dialog(edges)
  expect find(Routes(one_way)) == [Trap { buttons: [1], presses: [:down] }]

  both_ways = dialog(edges + [(1, :up, :focus(0))])
  expect find(Routes(both_ways)).is_empty()
}

test "a way out at a dialog's start doesn't hide the traps beyond it" {
  movement =
    dialog([(0, :ok, :leave), (0, :up, :focus(1)), (0, :down, :focus(2)), (2, :ok, :leave)])
  expect find(Routes(movement))
    == [Trap { buttons: [1], presses: [:up] }, Trap { buttons: [2], presses: [:down] }]
}

// Home leads one way to 1, whose right key opens a dialog that starts on 2. Buttons 3 and 4
// are in the given layers.
fn opener(layers: [Size], edges: Edges) -> Movement {
  layered_movement(
    [0, 0, 1] + layers,
    edges + [(0, :down, :focus(1)), (1, :right, :open(2)), (2, :back, :close_to_opener)],
  )
}

test "an opener has the keys to another screen from each dialog below it, and OK is no way out" {
  press = each(Press.all)
  movement = opener([2, 2], [(2, :up, :open(3)), (3, press, :leave)])
  expected: List<Trap> = if press == :ok { [Trap { buttons: [1], presses: [:down] }] } else { [] }
  expect find(Routes(movement)) == expected
}

test "a key in a dialog only counts for its opener if presses there lead to it" {
  movement =
    opener([1, 2], [(3, :left, :leave), (0, :up, :open(4)), (4, :left, :leave), (4, :ok, :open(2))])
  expect find(Routes(movement)) == [Trap { buttons: [1], presses: [:down] }]
}
