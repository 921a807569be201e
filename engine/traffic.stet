// Judges all the steps that a heat's robots try in a tick, by the rules in moves.stet.

part proofs/traffic

import ./floor { Direction, Floor, Place }
import ./lanes { page_size }
import ./motion {
  Bodies, Square, StepDirection, follow_floor, has_bumped, have_robots, move_from, moves_of,
  place_at, places_of, spot_of, staying, step_direction_of,
}
import ./moves as rules { Move }
import ./paths { Spot }
import ./seats as seating { Seat }

// A place as one number. Each game has a floor of its own, with a margin, and the rows are so far
// apart that two cells add up to a different number for each midpoint.
type Cell = i32 where -(1 << 29) < it < 1 << 29

// Cells are compared this many at a time.
const chunk_size = 8

// No robot is near this.
const nowhere = -(1 << 28)

// Where each robot of a heat stands as a tick begins, and the cell that it wants. That's its own if
// it's staying, or a wall stops it. `firsts` has the first robot of each one's game, and no game is
// longer than `chunks`. The lists of cells have that much to spare at their ends.
pub type Traffic {
  from: List<Cell>,
  to: List<Cell>,
  firsts: List<u16>,
  chunks: Size,
  stride: Cell,
  steps: [Cell; staying + 1],
  pub readonly seats: ProofOnly<List<Seat>>,
}

// Between ticks, each robot's cells are those of its place.
pub spec fn Traffic.tracks(self, floor: Floor, places: [Place]) -> Bool {
  @is_laid_out(floor) and places.size == @seats.size and every robot, place in places {
    floor.is_floor(place.x, place.y)
      and @from[robot] == cell_of(floor, @seats[robot].game, place)
      and @to[robot] == @from[robot]
  }
}

// Takes the place that each robot starts on.
pub fn Traffic.new(floor: Floor, seats: [Seat], starts: [Place]) -> Traffic {
  proved require seating.are_in_order(seats) and starts.size == seats.size
  claim result.seats == seats
  claim if every place in starts { floor.is_floor(place.x, place.y) } {
    result.tracks(floor, starts)
  }

  stride = 2 * (floor.width + 2)
  var cells = List<Cell>(), firsts = List<u16>(), steps = [Cell(0); staying + 1], chunks: Size = 0
  for robot, seat in seats {
    invariant cells.size == robot and firsts.size == robot

    place = starts[robot]
    cells.push(i32((seat.game * (floor.height + 2) + place.y) * stride + place.x))
    firsts.push(u16(seat.first))
    chunks = max(chunks, (seat.end - seat.first).ceil_div(chunk_size))
  }

  for at, direction in Direction.all { steps[at] = i32(direction.dy * stride + direction.dx) }
  cells.grow_by(chunks * chunk_size, nowhere)
  Traffic {
    from: cells,
    to: cells,
    firsts,
    chunks,
    stride: i32(stride),
    steps,
    seats: proof_only(seats),
  }
}

// Takes each robot's step, or presses its bumper. Every move is judged before any is made, so it
// makes no difference which robot comes first.
pub inline fn Traffic.settle(
  edit self,
  floor: ProofOnly<Floor>,
  squares: [Square],
  edit pages: [Bodies],
) {
  spec robots = old @seats.size
  spec moves = moves_of(squares, old pages, old pages, robots)
  proved require follow_floor(squares, floor) and have_robots(pages, robots)
  proved require @tracks(floor, places_of(squares, pages, robots))
  claim @seats == old @seats and @tracks(floor, places_of(squares, pages, robots))
  claim rules.lead_to(floor, @seats, moves, places_of(squares, pages, robots))
  claim every robot, move in moves {
    move.to == move.from or has_bumped(pages, robot) != rules.can_go(floor, @seats, moves, robot)
  }

  claim every page, bodies in pages {
    before = (old pages)[page]
    bodies.count == before.count
      and bodies.step_directions == before.step_directions
      and bodies.lists_steps(before.spots)
  }

  @aim(floor, squares, edit pages)
  @judge(floor, squares, proof_only(moves), edit pages)
  prove every robot, move in moves {
    can_go = rules.can_go(floor, @seats, moves, robot)
    place_at(squares, spot_of(pages, robot)) == if can_go { move.to } else { move.from }
  }

  @follow(squares, edit pages)
}

// Works out the cell that each robot wants.
inline fn Traffic.aim(edit self, floor: ProofOnly<Floor>, squares: [Square], edit pages: [Bodies]) {
  spec robots = old @seats.size
  proved require follow_floor(squares, floor) and have_robots(pages, robots)
  proved require @tracks(floor, places_of(squares, pages, robots))
  claim @holds(floor, moves_of(squares, old pages, old pages, robots))
  claim every page, bodies in pages {
    lists_tries(bodies)
      and bodies == Bodies { ..(old pages)[page], moved: bodies.moved, trying: bodies.trying }
  }

  for page, edit bodies in pages {
    invariant @to.size == old @to.size and every robot in 0..@to.size {
      is_done = robot < min(page * page_size, robots)
      (spot, direction) = (spot_of(old pages, robot), step_direction_of(old pages, robot))
      @to[robot] == @from[robot] + if is_done { @offset(squares, spot, direction) } else { 0 }
    }

    bodies.moved = lanes.mark(bodies.count, lane => bodies.has_moved[lane] == 1)
    bodies.trying.pick(
      bodies.count,
      lanes.mark(bodies.count, lane => bodies.step_directions[lane] != staying),
    )
    @aim_page(squares, page * page_size, bodies)
  }
}

inline fn Traffic.aim_page(edit self, squares: [Square], first: Size, bodies: Bodies) {
  proved require lists_tries(bodies) and first + bodies.count <= @to.size and @from.size == @to.size
  claim @to.size == old @to.size and every robot in 0..@to.size {
    is_trying =
      0 <= robot - first < bodies.count and bodies.step_directions[robot - first] != staying
    @to[robot]
      == if is_trying {
        @from[robot]
          + @offset(squares, bodies.spots[robot - first], bodies.step_directions[robot - first])
      } else {
        (old @to)[robot]
      }
  }

  for at, lane in bodies.trying.all() {
    invariant @to.size == old @to.size and every robot in 0..@to.size {
      is_done =
        0 <= robot - first < bodies.count and bodies.trying.all()[..at].has(u8(robot - first))
      @to[robot]
        == if is_done {
          @from[robot]
            + @offset(squares, bodies.spots[robot - first], bodies.step_directions[robot - first])
        } else {
          (old @to)[robot]
        }
    }

    (spot, direction) = (bodies.spots[lane], bodies.step_directions[lane])
    is_walled = squares[spot].neighbors[direction] == spot
    @to[first + lane] = @from[first + lane] + [@steps[direction], 0][Int(is_walled)]
  }
}

// Moves the bodies that can go, and presses the bumpers of those that can't.
inline fn Traffic.judge(
  self,
  floor: ProofOnly<Floor>,
  squares: [Square],
  moves: ProofOnly<List<Move>>,
  edit pages: [Bodies],
) {
  proved require follow_floor(squares, floor) and have_robots(pages, @seats.size)
  proved require @holds(floor, moves) and every bodies in pages { lists_tries(bodies) }
  proved require every robot, move in moves {
    move == move_from(squares, spot_of(pages, robot), step_direction_of(pages, robot))
  }

  claim every page, bodies in pages {
    @has_judged(floor, squares, moves, page * page_size, (old pages)[page], bodies)
  }

  for page, edit bodies in pages {
    @judge_page(floor, squares, moves, page * page_size, edit bodies)
  }
}

inline fn Traffic.judge_page(
  self,
  floor: ProofOnly<Floor>,
  squares: [Square],
  moves: ProofOnly<List<Move>>,
  first: Size,
  edit bodies: Bodies,
) {
  proved require follow_floor(squares, floor) and @holds(floor, moves) and lists_tries(bodies)
  proved require first + bodies.count <= moves.size and every lane in 0..bodies.count {
    moves[first + lane] == move_from(squares, bodies.spots[lane], bodies.step_directions[lane])
  }

  claim @has_judged(floor, squares, moves, first, old bodies, bodies)

  for at, lane in bodies.trying.all() {
    invariant every each in 0..bodies.count {
      if bodies.trying.all()[..at].has(u8(each)) {
        is_judged(
          bodies,
          old bodies,
          squares,
          each,
          rules.can_go(floor, @seats, moves, first + each),
        )
      } else {
        bodies.spots[each] == (old bodies).spots[each]
      }
    }

    proof clashes_follow_rules(self, floor, moves, first + lane)
    spot = bodies.spots[lane]
    next = squares[spot].neighbors[bodies.step_directions[lane]]
    is_blocked = (next == spot) | @is_in_the_way(first + lane)
    prove is_blocked != rules.can_go(floor, @seats, moves, first + lane)
    bodies.is_bumped[lane] = u16(is_blocked)
    bodies.spots[lane] = [next, spot][Int(is_blocked)]
  }
}

// Brings the cells up to date with the bodies.
inline fn Traffic.follow(edit self, squares: [Square], edit pages: [Bodies]) {
  proved require have_robots(pages, @seats.size) and every bodies in pages { lists_tries(bodies) }
  proved require @seats.size <= @from.size and @to.size == @from.size
  claim @from.size == old @from.size and @to.size == old @to.size
  claim every robot in 0..@from.size {
    is_trying = robot < @seats.size and step_direction_of(old pages, robot) != staying
    @has_followed(old self, robot, is_trying, has_bumped(old pages, robot))
  }

  claim every page, bodies in pages { has_listed_steps(bodies, (old pages)[page]) }

  for page, edit bodies in pages { @follow_page(squares, page * page_size, edit bodies) }
}

inline fn Traffic.follow_page(edit self, squares: [Square], first: Size, edit bodies: Bodies) {
  proved require lists_tries(bodies)
    and first + bodies.count <= @from.size
    and @to.size == @from.size
  claim @from.size == old @from.size
    and @to.size == old @to.size
    and has_listed_steps(bodies, old bodies)
  claim every robot in 0..@from.size {
    is_trying =
      0 <= robot - first < bodies.count and bodies.step_directions[robot - first] != staying
    @has_followed(old self, robot, is_trying, is_trying and bodies.is_bumped[robot - first] == 1)
  }

  var count = 0
  for at, lane in bodies.trying.all() {
    invariant every robot in 0..@from.size {
      is_done =
        0 <= robot - first < bodies.count and bodies.trying.all()[..at].has(u8(robot - first))
      @has_followed(old self, robot, is_done, is_done and bodies.is_bumped[robot - first] == 1)
    }

    robot = first + lane
    cell = [@to[robot], @from[robot]][bodies.is_bumped[lane]]
    (@from[robot], @to[robot]) = (cell, cell)
    bodies.is_on_rug[lane] = u16(squares[bodies.spots[lane]].is_rug)
    bodies.stepped.lanes[count] = lane
    count += 1 - bodies.is_bumped[lane]
  }

  bodies.stepped.count = count
}

// Whether another robot is on the tile that this one wants, wants it too, or would meet it halfway.
// Two moves meet if they have the same midpoint, as the two diagonals of a square do.
inline fn Traffic.is_in_the_way(self, robot: Size) -> Bool {
  proved require robot < @firsts.size
    and @firsts[robot] <= robot < @firsts[robot] + @chunks * chunk_size
  claim result == @has_clash(robot, @firsts[robot], @firsts[robot] + @chunks * chunk_size)

  (from, to) = (@from[robot], @to[robot])
  var clashes = 0
  for chunk in 0..@chunks {
    spec end = @firsts[robot] + chunk * chunk_size

    invariant clashes >= Int(robot < end)
    invariant (clashes > Int(robot < end)) == @has_clash(robot, @firsts[robot], end)

    start = @firsts[robot] + chunk * chunk_size
    (froms, tos) = (@from[start..start + chunk_size], @to[start..start + chunk_size])
    var mask: u8 = 0
    for k in 0..chunk_size {
      spec own = Int(start <= robot < start + k)

      invariant Int(mask) >> k == 0 and mask.count_ones() >= own
      invariant (mask.count_ones() > own) == @has_clash(robot, start, start + k)

      does_clash = (to == froms[k]) | (to == tos[k]) | (from + to == froms[k] + tos[k])
      mask |= if does_clash { u8(1) << k } else { 0 }
    }

    clashes += mask.count_ones()
  }

  clashes > 1  // A move clashes with itself.
}

// Whether there's a robot on any of the eight tiles around this one, whatever walls there are.
pub inline fn Traffic.has_neighbor(
  self,
  floor: ProofOnly<Floor>,
  places: ProofOnly<List<Place>>,
  robot: Size,
) -> Bool {
  proved require @tracks(floor, places) and robot < places.size
  claim every other in @seats[robot].first..@seats[robot].end {
    if places[other] != places[robot] and places[other].is_near(places[robot]) { result }
  }

  proof neighbors_are_next(self, floor, places, robot)
  own = @from[robot]
  var mask: u8 = 0
  for chunk in 0..@chunks {
    invariant (mask != 0) == any other in @firsts[robot]..@firsts[robot] + chunk * chunk_size {
      @are_next(robot, other)
    }

    start = @firsts[robot] + chunk * chunk_size
    cells = @from[start..start + chunk_size]
    for k in 0..chunk_size {
      invariant (mask != 0) == any other in @firsts[robot]..start + k { @are_next(robot, other) }

      gap = i32((cells[k] - own).abs())
      mask |= if (gap == 1) | ((gap - @stride).abs() <= 1) { u8(1) << k } else { 0 }
    }
  }

  mask != 0
}
