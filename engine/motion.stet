// How wheels move robots. What stops them is in traffic.stet.
import ./floor { Direction, Floor, Place }
import ./lanes { Lane, LaneCount, Marks, Picks, Row, page_size }
import ./moves { Move }
import ./paths { Paths, Spot }
import ./survey { diagonal_step, straight_step }

const top_speed = 7

pub type Speed = i16 where -top_speed <= it <= top_speed

// A motor that's asked for more than its top speed does its best.
pub inline fn speed_for(asked: i16) -> Speed { asked.clamp(-top_speed, top_speed) }

// Motors hum even when they're still, so no robot can be silent.
const idle_noise = 44
const noise_per_speed = 2
const rug_muffling = 10

pub inline fn motor_noise(left: Speed, right: Speed, is_on_rug: Bool) -> u16 {
  claim 34 <= result <= 72

  on_bare_floor = idle_noise + noise_per_speed * u16(left.abs() + right.abs())
  if is_on_rug { on_bare_floor - rug_muffling } else { on_bare_floor }
}

// At top speed, a turn of 45 degrees takes 2 ticks, a straight step almost 3, and a diagonal one 4.
const spin_per_turn = 28
const travel_per_step = 8 * straight_step * diagonal_step

// How far the wheels have got toward the next turn, and the next step.
type Spin = i16 where -spin_per_turn < it < spin_per_turn
type Travel = i16 where -travel_per_step < it < travel_per_step

// A position in `Direction.all`.
pub type Heading = u16 where it < 8

// 1 for yes and 0 for no, as wide as the lanes around it.
pub type Flag = u16 where it <= 1

// The heading that a robot is trying to step toward, or else `staying`.
pub type StepDirection = u16 where it <= staying

pub const staying = 8

// A page of robots. `has_moved` is set if one turned or tried to step in this tick, `trying` has
// those that tried, and `stepped` those that did.
pub data Bodies {
  count: LaneCount,
  spots: Row<Spot> = [0; page_size],
  headings: Row<Heading> = [0; page_size],
  spins: Row<Spin> = [0; page_size],
  travels: Row<Travel> = [0; page_size],
  step_directions: Row<StepDirection> = [staying; page_size],
  has_moved: Row<Flag> = [0; page_size],
  is_bumped: Row<Flag> = [0; page_size],
  is_on_rug: Row<Flag> = [0; page_size],
  moved: Marks = [0; 8],
  trying: Picks = Picks {},
  stepped: Picks = Picks {},
}

// Turns a robot's wheels for a tick. That may turn the body, but its step is left for `Traffic`.
pub inline fn Bodies.drive(edit self, lane: Int, left: Speed, right: Speed) {
  spin = @spins[lane] + (left - right)
  turn: i16 = if spin >= spin_per_turn { 1 } else if spin <= -spin_per_turn { -1 } else { 0 }
  heading = u16((i16(@headings[lane]) + turn) & 7)
  @spins[lane] = spin - turn * spin_per_turn
  @headings[lane] = heading
  @is_bumped[lane] = if turn == 0 { @is_bumped[lane] } else { 0 }

  // A diagonal step is 7/5 as long, so the same wheels cover 5/7 as much of it.
  rate: i16 = if heading & 1 == 1 { straight_step } else { diagonal_step }
  travel = @travels[lane] + rate * (left + right)
  step: i16 = if travel >= travel_per_step {
    1
  } else if travel <= -travel_per_step {
    -1
  } else {
    0
  }

  @travels[lane] = travel - step * travel_per_step
  @step_directions[lane] = if step == 0 {
    staying
  } else if step > 0 {
    heading
  } else {
    heading ^ 4
  }

  @has_moved[lane] = if turn | step == 0 { 0 } else { 1 }
}

// An open tile as a robot finds it. A step that a wall blocks leads back to the same spot.
pub data Square { neighbors: [Spot; 8], x: u16, y: u16, is_rug: Bool }

// Each square is on an open tile, and its neighbors are where the floor's steps lead.
pub spec fn follow_floor(squares: [Square], floor: Floor) -> Bool {
  every spot, square in squares { square.follows_floor(spot, squares, floor) }
}

spec fn Square.follows_floor(self, spot: Int, squares: [Square], floor: Floor) -> Bool {
  floor.is_floor(@x, @y) and every at, next in @neighbors {
    goal = Place { x: @x + Direction.all[at].dx, y: @y + Direction.all[at].dy }
    next < squares.size
      and if floor.has_no_wall(@place(), goal) {
        squares[next].place() == goal
      } else {
        next == spot
      }
  }
}

// Returns a square for each spot.
pub fn squares_of(floor: Floor, paths: Paths) -> List<Square> {
  proved require paths.numbers(floor)
  claim follow_floor(result, floor) and result.size == paths.tiles.size
  claim every spot, square in result { square.place() == floor.place(paths.tiles[spot]) }

  var squares = List<Square>()
  for spot in 0..paths.tiles.size {
    invariant squares.size == spot

    squares.push(square_at(spot, floor, paths))
  }

  squares
}

// The same as following the floor, but by the table's numbers and not by the other squares.
spec fn Square.is_at(self, spot: Int, floor: Floor, paths: Paths) -> Bool {
  0 <= spot < paths.tiles.size
    and @place() == floor.place(paths.tiles[spot])
    and floor.is_floor(@x, @y)
    and every at, next in @neighbors {
      goal = Place { x: @x + Direction.all[at].dx, y: @y + Direction.all[at].dy }
      next < paths.tiles.size
        and if floor.has_no_wall(@place(), goal) {
          floor.place(paths.tiles[next]) == goal
        } else {
          next == spot
        }
    }
}

fn square_at(spot: Size, floor: Floor, paths: Paths) -> Square {
  proved require paths.numbers(floor) and spot < paths.tiles.size
  claim result.is_at(spot, floor, paths)

  tile = paths.tiles[spot]
  place = floor.place(tile)
  var neighbors = floor.neighbors(tile)
  for edit neighbor in neighbors { neighbor = paths.spot(neighbor) }
  Square { neighbors, x: u16(place.x), y: u16(place.y), is_rug: floor.tiles[tile] is :rug }
}

pub fn Square.place(self) -> Place { Place { x: @x, y: @y } }

pub fn Bodies.put(edit self, lane: Lane, squares: [Square], spot: Spot, heading: Direction) {
  claim @spots == (old @spots).with_item_at(lane, spot)

  @spots[lane] = spot
  @headings[lane] = u16(Int(heading))
  @is_on_rug[lane] = u16(squares[spot].is_rug)
}

// The pages have this many robots, and only the last page may have room for more.
pub spec fn have_robots(pages: [Bodies], robots: Int) -> Bool {
  0 <= robots <= pages.size * page_size
    and every page, bodies in pages { bodies.count == min(robots - page * page_size, page_size) }
}

pub spec fn spot_of(pages: [Bodies], robot: Int) -> Spot {
  if 0 <= robot < pages.size * page_size {
    pages[robot / page_size].spots[robot % page_size]
  } else {
    0
  }
}

pub spec fn step_direction_of(pages: [Bodies], robot: Int) -> StepDirection {
  if 0 <= robot < pages.size * page_size {
    pages[robot / page_size].step_directions[robot % page_size]
  } else {
    staying
  }
}

pub spec fn has_bumped(pages: [Bodies], robot: Int) -> Bool {
  0 <= robot < pages.size * page_size and pages[robot / page_size].is_bumped[robot % page_size] == 1
}

pub spec fn place_at(squares: [Square], spot: Spot) -> Place {
  if spot < squares.size { squares[spot].place() } else { Place { x: -1, y: -1 } }
}

// Where each robot stands.
pub spec fn places_of(squares: [Square], pages: [Bodies], robots: Int) -> [Place] {
  opaque

  claim result.size == max(robots, 0)
  claim every robot in 0..robots { result[robot] == place_at(squares, spot_of(pages, robot)) }

  range_list(0, robots).map(robot => place_at(squares, spot_of(pages, robot)))
}

pub spec fn move_from(squares: [Square], spot: Spot, direction: StepDirection) -> Move {
  claim result.from.is_near(result.to)

  from = place_at(squares, spot)
  if direction == staying { return Move { from, to: from } }
  Move {
    from,
    to: Place { x: from.x + Direction.all[direction].dx, y: from.y + Direction.all[direction].dy },
  }
}

// The moves that the robots have tried in a tick, by their bodies before and after it.
pub spec fn moves_of(squares: [Square], before: [Bodies], after: [Bodies], robots: Int) -> [Move] {
  opaque

  claim result.size == max(robots, 0)
  claim every robot in 0..robots {
    result[robot] == move_from(squares, spot_of(before, robot), step_direction_of(after, robot))
  }

  range_list(0, robots)
    .map(robot => move_from(squares, spot_of(before, robot), step_direction_of(after, robot)))
}

// Each robot that has changed its spot is among those that have stepped.
pub spec fn Bodies.lists_steps(self, before: Row<Spot>) -> Bool {
  every lane in 0..@count { @spots[lane] == before[lane] or @stepped.all().has(u8(lane)) }
}
