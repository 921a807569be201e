fn at(x: Int, y: Int) -> Place { Place { x, y } }

// Drives a lone robot from the middle of a floor of 21 by 21 tiles.
fn driven(heading: Direction, left: Int, right: Int, ticks: Int) -> Body {
  floor = Floor.parse("{".".repeat(21)}\n".repeat(21))
  var body = Body { place: at(10, 10), heading }
  for _ in 0..ticks {
    move = body.drive(Wheels.asked_for(left, right))
    body.settle(floor, [move], 0)
  }

  body
}

test "wheels that agree drive straight, and diagonal steps take longer" {
  expect driven(:east, 7, 7, 20).place == at(17, 10)
  expect driven(:east, 99, 99, 20).place == at(17, 10)
  expect driven(:east, -1, -1, 20).place == at(9, 10)
  expect driven(:south_east, 7, 7, 20).place == at(15, 15)
}

test "wheels that are opposed turn on the spot, toward the slower one" {
  expect driven(:north, 7, -7, 4) == Body { place: at(10, 10), heading: :east }
  expect driven(:north, -7, 7, 2) == Body { place: at(10, 10), heading: :north_west }
}

test "the bumper stays pressed until the robot turns or moves" {
  var body = driven(:east, 7, 7, 40)
  expect body.place == at(20, 10) and body.is_bumped
  _ = body.drive(Wheels { left: 7, right: -7 })
  expect body.is_bumped
  _ = body.drive(Wheels { left: 7, right: -7 })
  expect not body.is_bumped
}

test "faster motors are louder, and a rug muffles them" {
  expect Wheels { left: 0, right: 0 }.noise(false) == 44
  expect Wheels { left: 7, right: -7 }.noise(false) == 72
  expect Wheels { left: 7, right: -7 }.noise(true) == 62
}

// Which of some moves are blocked, on a floor whose only wall is at the bottom right.
fn blocked(steps: [(Int, Int, Int, Int)]) -> List<Bool> {
  floor = Floor.parse("...\n...\n..#")
  moves = steps.map(((x, y, to_x, to_y)) => Move { from: at(x, y), to: at(to_x, to_y) })
  List.filled_by(moves.size, robot => is_blocked(floor, moves, robot))
}

test "a wall or its corner stops a robot" {
  expect blocked([(1, 1, 2, 2)]) == [true] and blocked([(2, 1, 1, 2)]) == [true]
}

test "robots that want the same tile, swap or cross are both stopped" {
  expect blocked([(0, 0, 1, 0), (2, 0, 1, 0)]) == [true, true]
  expect blocked([(0, 0, 1, 0), (1, 0, 0, 0)]) == [true, true]
  expect blocked([(0, 0, 1, 1), (1, 0, 0, 1)]) == [true, true]
  expect blocked([(0, 0, 1, 0), (0, 1, 1, 1)]) == [false, false]
}

test "a tile that's being left is still taken, whichever robot is listed first" {
  expect blocked([(0, 0, 1, 0), (1, 0, 2, 0)]) == [true, false]
  expect blocked([(1, 0, 2, 0), (0, 0, 1, 0)]) == [false, true]
}
