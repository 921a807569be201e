// Why comparing cells gives the same answers as the rules of moving do.
part of traffic

spec fn cell_of(floor: Floor, game: Int, place: Place) -> Int {
  (game * (floor.height + 2) + place.y) * (2 * (floor.width + 2)) + place.x
}

// What never changes: each game's robots are within reach of its first, and the spare cells are far
// from them all.
spec fn Traffic.is_laid_out(self, floor: Floor) -> Bool {
  seating.are_in_order(@seats)
    and @stride == 2 * (floor.width + 2)
    and (every at, direction in Direction.all {
      @steps[at] == direction.dy * @stride + direction.dx
    })
    and @steps[staying] == 0
    and @from.size == @seats.size + @chunks * chunk_size
    and @to.size == @from.size
    and @firsts.size == @seats.size
    and (every robot, seat in @seats {
      @firsts[robot] == seat.first and seat.end <= seat.first + @chunks * chunk_size
    })
    and every spare in @seats.size..@from.size { @from[spare] == nowhere and @to[spare] == nowhere }
}

// How far the cell that a robot wants is from its own.
spec fn Traffic.offset(self, squares: [Square], spot: Spot, direction: StepDirection) -> Int {
  is_open =
    direction != staying and spot < squares.size and squares[spot].neighbors[direction] != spot
  if is_open { @steps[direction] } else { 0 }
}

// The cells are those of these moves, as far as walls let them go. Each starts on the floor, and is
// a step or none.
spec fn Traffic.holds(self, floor: Floor, moves: [Move]) -> Bool {
  @is_laid_out(floor) and moves.size == @seats.size and every robot, move in moves {
    is_step(floor, move)
      and @from[robot] == cell_of(floor, @seats[robot].game, move.from)
      and @to[robot] == cell_of(floor, @seats[robot].game, move.within_walls(floor).to)
  }
}

spec fn is_step(floor: Floor, move: Move) -> Bool {
  floor.is_floor(move.from.x, move.from.y) and move.from.is_near(move.to)
}

spec fn cells_clash(from: Int, to: Int, other_from: Int, other_to: Int) -> Bool {
  to == other_from or to == other_to or from + to == other_from + other_to
}

spec fn Traffic.clash(self, robot: Int, other: Int) -> Bool {
  0 <= robot < min(@from.size, @to.size)
    and 0 <= other < min(@from.size, @to.size)
    and cells_clash(@from[robot], @to[robot], @from[other], @to[other])
}

// The robot clashes with another that's from `start` up to `end`.
spec fn Traffic.has_clash(self, robot: Int, start: Int, end: Int) -> Bool {
  any other in start..end { other != robot and @clash(robot, other) }
}

// A number that's written with a high and a low digit can only be written one way.
proof fn digits_agree(base: Int, high: Int, low: Int, other_high: Int, other_low: Int) {
  require -base < low - other_low < base
  claim (high * base + low == other_high * base + other_low)
    == (high == other_high and low == other_low)
}

// The same goes for a cell, and for the sum of two that are a step apart.
proof fn cells_agree(floor: Floor, game: Int, a: Place, other_game: Int, b: Place) {
  require -2 * (floor.width + 2) < a.x - b.x < 2 * (floor.width + 2)
  require -(floor.height + 2) < a.y - b.y < floor.height + 2
  claim (cell_of(floor, game, a) == cell_of(floor, other_game, b))
    == (game == other_game and a == b)
}

proof fn clash_is_blocking(floor: Floor, game: Int, own: Move, other_game: Int, other: Move) {
  require is_step(floor, own), is_step(floor, other)
  claim cells_clash(
    cell_of(floor, game, own.from),
    cell_of(floor, game, own.to),
    cell_of(floor, other_game, other.from),
    cell_of(floor, other_game, other.to),
  ) == (game == other_game and own.is_blocked_by(other))

  cells_agree(floor, game, own.to, other_game, other.to)
  (rows, y, other_y) = (2 * (floor.height + 2), own.from.y + own.to.y, other.from.y + other.to.y)
  (x, other_x) = (own.from.x + own.to.x, other.from.x + other.to.x)
  digits_agree(2 * (floor.width + 2), game * rows + y, x, other_game * rows + other_y, other_x)
}

proof fn clashes_follow_rules(traffic: Traffic, floor: Floor, moves: [Move], robot: Int) {
  require traffic.holds(floor, moves), 0 <= robot < moves.size

  spec seat = traffic.seats[robot]
  claim rules.can_go(floor, traffic.seats, moves, robot)
    == (floor.has_no_wall(moves[robot].from, moves[robot].to)
      and not traffic.has_clash(robot, seat.first, seat.first + traffic.chunks * chunk_size))

  spec own = moves[robot].within_walls(floor)
  prove every other, move in moves {
    traffic.clash(robot, other)
      == (traffic.seats[other].game == seat.game and own.is_blocked_by(move.within_walls(floor)))
  } by {
    clash_is_blocking(floor, seat.game, own, traffic.seats[other].game, move.within_walls(floor))
  }
}

// The lanes that are trying to step are all listed, once each.
spec fn lists_tries(bodies: Bodies) -> Bool {
  lanes.is_rising(bodies.trying.all())
    and (every lane in bodies.trying.all() {
      lane < bodies.count and bodies.step_directions[lane] != staying
    })
    and every lane in 0..bodies.count {
      bodies.step_directions[lane] == staying or bodies.trying.all().has(u8(lane))
    }
}

// One lane's body has been moved or stopped, and its bumper says which.
spec fn is_judged(
  bodies: Bodies,
  before: Bodies,
  squares: [Square],
  lane: Int,
  can_go: Bool,
) -> Bool {
  require 0 <= lane < page_size

  (spot, direction) = (before.spots[lane], before.step_directions[lane])
  if direction == staying { return bodies.spots[lane] == spot }
  spot < squares.size
    and (bodies.is_bumped[lane] == 0) == can_go
    and bodies.spots[lane] == if can_go { squares[spot].neighbors[direction] } else { spot }
}

spec fn Traffic.has_judged(
  self,
  floor: Floor,
  squares: [Square],
  moves: [Move],
  first: Int,
  before: Bodies,
  after: Bodies,
) -> Bool {
  0 <= first
    and first + before.count <= moves.size
    and moves.size == @seats.size
    and after == Bodies { ..before, spots: after.spots, is_bumped: after.is_bumped }
    and every lane in 0..before.count {
      is_judged(after, before, squares, lane, rules.can_go(floor, @seats, moves, first + lane))
    }
}

spec fn has_listed_steps(bodies: Bodies, before: Bodies) -> Bool {
  bodies == Bodies { ..before, is_on_rug: bodies.is_on_rug, stepped: bodies.stepped }
    and every lane in 0..bodies.count {
      bodies.step_directions[lane] == staying
        or bodies.is_bumped[lane] == 1
        or bodies.stepped.all().has(u8(lane))
    }
}

spec fn Traffic.has_followed(
  self,
  before: Traffic,
  robot: Int,
  is_trying: Bool,
  is_bumped: Bool,
) -> Bool {
  require 0 <= robot < min(min(@from.size, @to.size), min(before.from.size, before.to.size))

  (from, to) = (before.from[robot], before.to[robot])
  @from[robot] == (if is_trying and not is_bumped { to } else { from })
    and @to[robot] == if is_trying and is_bumped { from } else { to }
}

spec fn Traffic.are_next(self, robot: Int, other: Int) -> Bool {
  if not 0 <= robot < @from.size or not 0 <= other < @from.size { return false }
  gap = max(@from[other] - @from[robot], @from[robot] - @from[other])
  gap == 1 or -1 <= gap - @stride <= 1
}

proof fn neighbors_are_next(traffic: Traffic, floor: Floor, places: [Place], robot: Int) {
  require traffic.tracks(floor, places), 0 <= robot < places.size
  claim every other in traffic.seats[robot].first..traffic.seats[robot].end {
    if places[other] != places[robot] and places[other].is_near(places[robot]) {
      traffic.are_next(robot, other)
    }
  }
}
