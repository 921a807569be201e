import random
import ../tests/helpers { at }
import ../tests/yard { Yard }

// Makes some moves at once. Each is a step or none.
fn after(drawing: Str, moves: [Move]) -> Yard {
  var yard = Yard.new(drawing, moves.map(move => (move.from, Direction.north)))
  for lane, move in moves {
    direction = Direction.all.find_where(direction => move.from.step(direction) == move.to)
    yard.pages[0].step_directions[lane] = u16(direction else staying)
  }

  yard.traffic.settle(proof_only(yard.floor), yard.squares, edit yard.pages)
  yard
}

// Which of some moves are blocked, on a floor whose only wall is at the bottom right.
fn blocked(steps: [(Int, Int, Int, Int)]) -> List<Bool> {
  moves = steps.map(((x, y, to_x, to_y)) => Move { from: at(x, y), to: at(to_x, to_y) })
  yard = after("...\n...\n..#", moves)
  List.filled_by(moves.size, robot => yard.is_bumped(robot))
}

test "a wall or its corner stops a robot" {
  expect blocked([(1, 1, 2, 2)]) == [true] and blocked([(2, 1, 1, 2)]) == [true]
}

test "robots that want the same tile, swap or cross are both stopped" {
  expect blocked([(0, 0, 1, 0), (2, 0, 1, 0)]) == [true, true]
  expect blocked([(0, 0, 1, 0), (1, 0, 0, 0)]) == [true, true]
  expect blocked([(0, 0, 1, 1), (1, 0, 0, 1)]) == [true, true]
  expect blocked([(0, 0, 1, 0), (0, 1, 1, 1)]) == [false, false]
}

test "a tile that's being left is still taken, whichever robot is listed first" {
  expect blocked([(0, 0, 1, 0), (1, 0, 2, 0)]) == [true, false]
  expect blocked([(1, 0, 2, 0), (0, 0, 1, 0)]) == [false, true]
}

// A robot goes unless a wall is in the way, or another robot is on the tile, wants it, or would
// meet it halfway. One that a wall stops only has the tile that it's on.
fn can_go(floor: Floor, moves: [Move], robot: Int) -> Bool {
  Move { from, to } = moves[robot]
  floor.is_clear(from, to) and (moves[..robot] + moves[robot + 1..]).all(other => {
    if not floor.is_clear(other.from, other.to) { return to != other.from }
    to != other.from
      and to != other.to
      and (from.x + to.x != other.from.x + other.to.x or from.y + to.y != other.from.y + other.to.y)
  })
}

// A small drawing, and the moves of up to 20 robots on it.
fn any_crowd(seed: Int) -> (Text, List<Move>) {
  var rng = random.new(seed), drawing = "", open = List<Place>()
  (width, height) = (rng.between(1, 6), rng.between(1, 6))
  for y in 0..height {
    for x in 0..width {
      is_wall = rng.below(6) == 0
      drawing.add(if is_wall { "#" } else { "." })
      if not is_wall { open.push(at(x, y)) }
    }

    drawing.add("\n")
  }

  count = rng.between(1, 20)
  var moves = List<Move>()
  for from in rng.sample(open, count) {
    direction = Direction.all.get(rng.below(10))
    moves.push(Move { from, to: if direction is some(step) { from.step(step) } else { from } })
  }

  (drawing, moves)
}

test "a robot steps just when nothing blocks it, and never into a wall or a robot" (seed: Int) {
  (drawing, moves) = any_crowd(seed)
  floor = Floor.parse(drawing)
  yard = after(drawing, moves)
  ends = List.filled_by(moves.size, robot => yard.place(robot))
  expect Set.of(ends).size == ends.size and ends.all(place => floor.is_open(place))
  for robot, move in moves {
    own = ends[robot]
    expect own == if can_go(floor, moves, robot) { move.to } else { move.from }
    expect yard.is_bumped(robot) == (own != move.to)
    expect yard.traffic.has_neighbor(proof_only(floor), proof_only(ends), robot)
      == ends.any(other => max((other.x - own.x).abs(), (other.y - own.y).abs()) == 1)
  }
}

test "to the others, a robot that a wall stops might as well have stood still" (seed: Int) {
  (drawing, moves) = any_crowd(seed)
  yard = after(drawing, moves)
  for stopped, move in moves {
    if yard.floor.is_clear(move.from, move.to) { continue }
    expect yard.place(stopped) == move.from and yard.is_bumped(stopped)

    var calmer_moves = copy moves
    calmer_moves[stopped].to = move.from
    calmer = after(drawing, calmer_moves)
    for robot in 0..moves.size {
      expect yard.place(robot) == calmer.place(robot)
      expect robot == stopped or yard.is_bumped(robot) == calmer.is_bumped(robot)
    }
  }
}

// A crowd seldom has this, so it's tried with every way to put walls round a tile.
test "of two robots that drive at a tile, one gets it just when a wall stops only the other" {
  (walls, goal) = (each(0..256), at(1, 1))
  var symbols = List.filled_by(8, bit => if (walls >> bit) & 1 == 1 { "#" } else { "." })
  symbols.insert(4, ".")
  drawing = symbols.chunks(3).map(row => row.join("")).join("\n")
  floor = Floor.parse(drawing)
  starts =
    Direction.all.map(direction => goal.step(direction)).filter(place => floor.is_open(place))
  for index, first in starts {
    for second in starts[..index] {
      yard = after(drawing, [Move { from: first, to: goal }, Move { from: second, to: goal }])
      (first_can, second_can) = (floor.is_clear(first, goal), floor.is_clear(second, goal))
      expect yard.place(0) == if first_can and not second_can { goal } else { first }
      expect yard.place(1) == if second_can and not first_can { goal } else { second }
    }
  }
}
