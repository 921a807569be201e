// The rules of moving, in terms of places. None of this is built. Claims hold traffic.stet to it.
import ./floor { Floor, Place }
import ./seats { Seat }

// Where a robot stands as a tick begins, and where it's trying to go, which may be the same place.
pub data Move { from: Place, to: Place }

// The move as other robots find it. One that a wall stops wants no tile, and is standing still.
pub spec fn Move.within_walls(self, floor: Floor) -> Move {
  if floor.has_no_wall(@from, @to) { self } else { Move { from: @from, to: @from } }
}

// The other robot is on the tile that this one wants, wants it too, or would meet it halfway.
pub spec fn Move.is_blocked_by(self, other: Move) -> Bool {
  @to == other.from
    or @to == other.to
    or (@from.x + @to.x == other.from.x + other.to.x
      and @from.y + @to.y == other.from.y + other.to.y)
}

// A robot goes unless a wall is in the way, or another robot in its game.
pub spec fn can_go(floor: Floor, seats: [Seat], moves: [Move], robot: Int) -> Bool {
  require 0 <= robot < moves.size and moves.size == seats.size

  own = moves[robot]
  floor.has_no_wall(own.from, own.to) and every other in 0..moves.size {
    other == robot
      or seats[other].game != seats[robot].game
      or not own.is_blocked_by(moves[other].within_walls(floor))
  }
}

// Each robot has made its move if it could, and has stayed where it was if not. All of them were
// judged by the same moves, so it makes no difference which comes first.
pub spec fn lead_to(floor: Floor, seats: [Seat], moves: [Move], ends: [Place]) -> Bool {
  moves.size == seats.size and ends.size == seats.size and every robot, move in moves {
    ends[robot] == if can_go(floor, seats, moves, robot) { move.to } else { move.from }
  }
}

// No robot is in a wall, and no two in one game share a tile.
pub spec fn are_apart(floor: Floor, seats: [Seat], places: [Place]) -> Bool {
  places.size == seats.size and every robot, place in places {
    floor.is_floor(place.x, place.y) and every other in 0..places.size {
      other == robot or seats[other].game != seats[robot].game or places[other] != place
    }
  }
}

// No robot has gone more than one tile, or through a wall or its corner.
pub spec fn are_steps(floor: Floor, starts: [Place], ends: [Place]) -> Bool {
  ends.size == starts.size and every robot, start in starts {
    start.is_near(ends[robot]) and floor.has_no_wall(start, ends[robot])
  }
}

// A step that no wall stops is taken, unless another robot in the game is on that tile or has a
// clear step to it. So a robot that's walled off from a tile keeps nobody off it.
pub spec fn get_through(floor: Floor, seats: [Seat], moves: [Move], ends: [Place]) -> Bool {
  moves.size == seats.size and ends.size == seats.size and every robot, move in moves {
    ends[robot] == move.to
      or not floor.has_no_wall(move.from, move.to)
      or any other, rival in moves {
        other != robot
          and seats[other].game == seats[robot].game
          and rival.from.is_near(move.to)
          and floor.has_no_wall(rival.from, move.to)
      }
  }
}

// Whatever steps the robots try, following the rules does none of them any harm.
pub proof fn do_no_harm(
  floor: Floor,
  seats: [Seat],
  starts: [Place],
  moves: [Move],
  ends: [Place],
) {
  require are_apart(floor, seats, starts), lead_to(floor, seats, moves, ends)
  require every robot, move in moves { move.from == starts[robot] and move.from.is_near(move.to) }
  claim are_apart(floor, seats, ends) and are_steps(floor, starts, ends)
  claim get_through(floor, seats, moves, ends)
}
