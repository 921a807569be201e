import ../tests/helpers { at }
import ../tests/yard { Yard }

fn Yard.drive(edit self, left: i16, right: i16) {
  @pages[0].drive(0, speed_for(left), speed_for(right))
  @traffic.settle(proof_only(@floor), @squares, edit @pages)
}

// The first robot's place and heading, and how far it is toward its next turn and step.
fn Yard.state(self) -> (Place, Direction, i16, i16, Bool) {
  bodies = @pages[0]
  (@place(), Direction.all[bodies.headings[0]], bodies.spins[0], bodies.travels[0], @is_bumped())
}

// Drives a lone robot from the middle of a floor of 21 by 21 tiles.
fn driven(heading: Direction, left: i16, right: i16, ticks: Int) -> Yard {
  var yard = Yard.new("{".".repeat(21)}\n".repeat(21), [(at(10, 10), heading)])
  for _ in 0..ticks { yard.drive(left, right) }
  yard
}

test "wheels that agree drive straight, and diagonal steps take longer" {
  expect driven(:east, 7, 7, 20).place() == at(17, 10)
  expect driven(:east, 99, 99, 20).place() == at(17, 10)
  expect driven(:east, -1, -1, 20).place() == at(9, 10)
  expect driven(:south_east, 7, 7, 20).place() == at(15, 15)
}

test "wheels that are opposed turn on the spot, toward the slower one" {
  expect driven(:north, 7, -7, 4).state() == (at(10, 10), :east, 0, 0, false)
  expect driven(:north, -7, 7, 2).state() == (at(10, 10), :north_west, 0, 0, false)
}

test "the bumper stays pressed until the robot turns or moves" {
  var yard = driven(:east, 7, 7, 40)
  expect yard.place() == at(20, 10) and yard.is_bumped()
  yard.drive(7, -7)
  expect yard.is_bumped()
  yard.drive(7, -7)
  expect not yard.is_bumped()
}

test "faster motors are louder, and a rug muffles them" {
  expect motor_noise(0, 0, false) == 44
  expect motor_noise(7, -7, false) == 72
  expect motor_noise(7, -7, true) == 62
}
