fn square(left: Int, top: Int) -> Rect { Rect { left, top, right: left + 10, bottom: top + 10 } }

fn from_origin(direction: Direction, corners: [(Int, Int)]) -> Size? {
  nearest(square(0, 0), direction, corners.map(((left, top)) => some(square(left, top))))
}

test "each arrow finds its own neighbor" {
  cross = [(0, 0), (0, -10), (0, 10), (-10, 0), (10, 0)]
  expect Direction.all.filter_map(direction => from_origin(direction, cross)) == [1, 2, 3, 4]
}

test "a button in line beats a nearer one that's off to the side" {
  expect from_origin(:right, [(20, 10), (900, 9)]) == 1
}

test "the smaller gap wins, and then the better centered" {
  expect from_origin(:right, [(21, 0), (20, 9)]) == 1
  expect from_origin(:right, [(20, -5), (20, 4)]) == 1
  expect from_origin(:right, [(30, 25), (40, 12)]) == 1
}

test "buttons of different sizes are centered by their middles, and not by an edge" {
  tall = Rect { left: 0, top: 0, right: 10, bottom: 50 }
  expect nearest(tall, :right, [square(20, 0), square(20, 20), square(20, 40)]) == 1

  wide = Rect { left: -20, top: -30, right: 30, bottom: -20 }
  expect nearest(square(0, 0), :up, [square(-1, -30), wide, square(1, -30)]) == 1
}

test "an arrow sees 45 degrees to each side, and nothing that overlaps its button" {
  expect from_origin(:down, [(30, 30)]) == 0
  expect from_origin(:down, [(31, 30), (-31, 30), (0, 9)]) is none
  expect from_origin(:down, []) is none
}

test "a tie goes to the upper, then the left, then the first" {
  expect from_origin(:right, [(20, 5), (20, -5)]) == 1
  expect from_origin(:left, [(-20, 5), (-20, -5)]) == 1
  expect from_origin(:down, [(5, 20), (-5, 20)]) == 1
  expect from_origin(:up, [(5, -20), (-5, -20)]) == 1
  expect from_origin(:up, [(0, -20), (0, -20)]) == 0
}

test "a hidden button is passed over" {
  expect nearest(square(0, 0), :right, [none, square(90, 0)]) == 1
}

type Step = Int where -4 <= it <= 4

test "the order of the buttons doesn't change where an arrow lands" (
  steps: List<(Step, Step)>,
  direction: Direction,
) {
  corners = steps.map(((across, down)) => (across * 5, down * 5))
  reversed = corners.reversed()
  expect from_origin(direction, corners).map(index => corners[index])
    == from_origin(direction, reversed).map(index => reversed[index])
}
