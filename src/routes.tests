import ./graphs { layered_movement, movement_of }

test "a shortcut by the back key beats the arrows" {
  movement = movement_of(5, [
    (0, :right, :focus(1)),
    (1, :right, :focus(2)),
    (2, :down, :focus(3)),
    (0, :back, :close(2)),
    (4, :up, :focus(0)),
  ])
  routes = Routes(movement)
  expect routes.presses_to(0) == []
  expect routes.presses_to(3) == [:back, :down] and routes.count_to(3) == 2
  expect routes.presses_to(4) is none
}

test "of two equal routes, the one with the earlier keys is given" {
  movement = movement_of(4, [
    (0, :right, :focus(1)),
    (0, :down, :focus(2)),
    (1, :down, :focus(3)),
    (2, :right, :focus(3)),
  ])
  expect Routes(movement).presses_to(3) == [:down, :right]
}

test "with no start, nothing is reached" {
  movement = Movement { ..movement_of(1, []), start: none }
  expect Routes(movement).presses_to(0) is none
}

test "a search from a dialog's start doesn't go back to its opener" {
  movement = layered_movement(
    [0, 1, 1],
    [(0, :ok, :open(1)), (1, :right, :focus(2)), (2, :back, :close_to_opener)],
  )
  routes = Routes.inside(movement, 1)
  expect routes.presses_to(2) == [:right] and routes.presses_to(0) is none
}
