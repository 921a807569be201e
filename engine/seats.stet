// A heat's robots are numbered straight through its games. A robot's seat says which game it's in.

// The game's robots are those from `first` up to `end`.
pub data Seat { game: Size, first: Size, end: Size }

pub spec fn are_in_order(seats: [Seat]) -> Bool {
  every robot, own in seats {
    own.first <= robot < own.end <= seats.size and every other in 0..seats.size {
      (seats[other].game == own.game) == (own.first <= other < own.end)
    }
  }
}

// Seats a game's robots after the others.
pub fn add_game(edit seats: List<Seat>, game: Size, robots: Size) {
  proved require are_in_order(seats) and every seat in seats { seat.game < game }
  claim are_in_order(seats) and seats.size == old seats.size + robots
  claim every robot, seat in seats {
    if robot < old seats.size {
      seat == (old seats)[robot]
    } else {
      seat == Seat { game, first: old seats.size, end: seats.size }
    }
  }

  seats.grow_by(robots, Seat { game, first: seats.size, end: seats.size + robots })
}

pub proof fn share_a_game(seats: [Seat], a: Int, b: Int) {
  require are_in_order(seats), 0 <= a < seats.size, 0 <= b < seats.size
  claim if seats[a].game == seats[b].game { seats[a] == seats[b] }
}
