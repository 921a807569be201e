// How wheels move robots, and what stops them.
import ./floor { Direction, Floor, Place }
import ./lanes { Lane, LaneCount, Marks, Picks, Row, page_size }
import ./paths { Paths, Spot }
import ./survey { diagonal_step, straight_step }

const top_speed = 7

pub type Speed = i16 where -top_speed <= it <= top_speed

// A motor that's asked for more than its top speed does its best.
pub inline fn speed_for(asked: i16) -> Speed { asked.clamp(-top_speed, top_speed) }

// Motors hum even when they're still, so no robot can be silent.
const idle_noise = 44
const noise_per_speed = 2
const rug_muffling = 10

pub inline fn motor_noise(left: Speed, right: Speed, is_on_rug: Bool) -> u16 {
  claim 34 <= result <= 72

  on_bare_floor = idle_noise + noise_per_speed * u16(left.abs() + right.abs())
  if is_on_rug { on_bare_floor - rug_muffling } else { on_bare_floor }
}

// At top speed, a turn of 45 degrees takes 2 ticks, a straight step almost 3, and a diagonal one 4.
const spin_per_turn = 28
const travel_per_step = 8 * straight_step * diagonal_step

// How far the wheels have got toward the next turn, and the next step.
type Spin = i16 where -spin_per_turn < it < spin_per_turn
type Travel = i16 where -travel_per_step < it < travel_per_step

// A position in `Direction.all`.
pub type Heading = u16 where it < 8

// 1 for yes and 0 for no, as wide as the lanes around it.
pub type Flag = u16 where it <= 1

// The way that a robot is trying to step, if it's a heading.
type Way = u16 where it <= staying

const staying = 8

// A page of robots. `has_moved` is set if one turned or tried to step in this tick, `trying` has
// those that tried, and `stepped` those that did.
pub data Bodies {
  count: LaneCount,
  spots: Row<Spot> = [0; page_size],
  headings: Row<Heading> = [0; page_size],
  spins: Row<Spin> = [0; page_size],
  travels: Row<Travel> = [0; page_size],
  ways: Row<Way> = [staying; page_size],
  has_moved: Row<Flag> = [0; page_size],
  is_bumped: Row<Flag> = [0; page_size],
  is_on_rug: Row<Flag> = [0; page_size],
  moved: Marks = [0; 8],
  trying: Picks = Picks {},
  stepped: Picks = Picks {},
}

// Turns a robot's wheels for a tick. That may turn the body, but its step is left for `Traffic`.
pub inline fn Bodies.drive(edit self, lane: Int, left: Speed, right: Speed) {
  spin = @spins[lane] + (left - right)
  turn: i16 = if spin >= spin_per_turn { 1 } else if spin <= -spin_per_turn { -1 } else { 0 }
  heading = u16((i16(@headings[lane]) + turn) & 7)
  @spins[lane] = spin - turn * spin_per_turn
  @headings[lane] = heading
  @is_bumped[lane] = if turn == 0 { @is_bumped[lane] } else { 0 }

  // A diagonal step is 7/5 as long, so the same wheels cover 5/7 as much of it.
  rate: i16 = if heading & 1 == 1 { straight_step } else { diagonal_step }
  travel = @travels[lane] + rate * (left + right)
  step: i16 = if travel >= travel_per_step {
    1
  } else if travel <= -travel_per_step {
    -1
  } else {
    0
  }

  @travels[lane] = travel - step * travel_per_step
  @ways[lane] = if step == 0 { staying } else if step > 0 { heading } else { heading ^ 4 }
  @has_moved[lane] = if turn | step == 0 { 0 } else { 1 }
}

// An open tile as a robot finds it. A step that a wall blocks leads back to the same spot.
pub data Square { neighbors: [Spot; 8], x: u16, y: u16, is_rug: Bool }

// Each square is on an open tile, and its neighbors are where the floor's steps lead.
pub spec fn follow_floor(squares: [Square], floor: Floor) -> Bool {
  every spot, square in squares { square.follows_floor(spot, squares, floor) }
}

spec fn Square.follows_floor(self, spot: Int, squares: [Square], floor: Floor) -> Bool {
  floor.is_floor(@x, @y) and every at, next in @neighbors {
    goal = Place { x: @x + Direction.all[at].dx, y: @y + Direction.all[at].dy }
    next < squares.size
      and if floor.has_no_wall(@place(), goal) {
        squares[next].place() == goal
      } else {
        next == spot
      }
  }
}

// Returns a square for each spot.
pub fn squares_of(floor: Floor, paths: Paths) -> List<Square> {
  proved require paths.numbers(floor)
  claim follow_floor(result, floor) and result.size == paths.tiles.size
  claim every spot, square in result { square.place() == floor.place(paths.tiles[spot]) }

  var squares = List<Square>()
  for spot in 0..paths.tiles.size {
    invariant squares.size == spot
    invariant every done, square in squares { square.is_at(done, floor, paths) }

    squares.push(square_at(spot, floor, paths))
  }

  squares
}

// The same as following the floor, but by the table's numbers and not by the other squares.
spec fn Square.is_at(self, spot: Int, floor: Floor, paths: Paths) -> Bool {
  0 <= spot < paths.tiles.size
    and @place() == floor.place(paths.tiles[spot])
    and floor.is_floor(@x, @y)
    and every at, next in @neighbors {
      goal = Place { x: @x + Direction.all[at].dx, y: @y + Direction.all[at].dy }
      next < paths.tiles.size
        and if floor.has_no_wall(@place(), goal) {
          floor.place(paths.tiles[next]) == goal
        } else {
          next == spot
        }
    }
}

fn square_at(spot: Size, floor: Floor, paths: Paths) -> Square {
  proved require paths.numbers(floor) and spot < paths.tiles.size
  claim result.is_at(spot, floor, paths)

  tile = paths.tiles[spot]
  place = floor.place(tile)
  var neighbors = floor.neighbors(tile)
  for edit neighbor in neighbors { neighbor = paths.spot(neighbor) }
  Square { neighbors, x: u16(place.x), y: u16(place.y), is_rug: floor.tiles[tile] is :rug }
}

pub fn Square.place(self) -> Place { Place { x: @x, y: @y } }

pub fn Bodies.put(edit self, lane: Lane, squares: [Square], spot: Spot, heading: Direction) {
  @spots[lane] = spot
  @headings[lane] = u16(Int(heading))
  @is_on_rug[lane] = u16(squares[spot].is_rug)
}

// A place as one number. Each game has a floor of its own, with a margin, and the rows are so far
// apart that two cells add up to a different number for each midpoint.
type Cell = i32 where -(1 << 29) < it < 1 << 29

// Cells are compared this many at a time.
const chunk_size = 8

// No robot is near this.
const nowhere = -(1 << 28)

// Where each robot of a heat stands as a tick begins, and where it's trying to go, which may be the
// same cell. `firsts` has the first robot of each one's game, and no game is longer than `chunks`.
// The lists of cells have that much to spare at their ends.
pub type Traffic {
  from: List<Cell>,
  to: List<Cell>,
  firsts: List<u16>,
  chunks: Size,
  stride: Cell,
  steps: [Cell; staying + 1],
}

// Takes the places that the robots start on, by game.
pub fn Traffic.new(floor: Floor, starts: [List<Place>]) -> Traffic {
  stride = 2 * (floor.width + 2)
  var cells = List<Cell>(), firsts = List<u16>(), steps = [Cell(0); staying + 1]
  for game, places in starts {
    firsts.grow_by(places.size, u16(cells.size))
    for place in places {
      cells.push(i32((game * (floor.height + 2) + place.y) * stride + place.x))
    }
  }

  for at, way in Direction.all { steps[at] = i32(way.dy * stride + way.dx) }
  chunks = (starts.map(places => places.size).max() else 0).ceil_div(chunk_size)
  cells.grow_by(chunks * chunk_size, nowhere)
  Traffic { from: cells, to: cells, firsts, chunks, stride: i32(stride), steps }
}

// Takes each robot's step, or presses its bumper. Every move is judged before any is made, so it
// makes no difference which robot comes first.
pub inline fn Traffic.settle(edit self, squares: [Square], edit pages: [Bodies]) {
  for page, edit bodies in pages {
    bodies.moved = lanes.mark(bodies.count, lane => bodies.has_moved[lane] == 1)
    bodies.trying.pick(bodies.count, lanes.mark(bodies.count, lane => bodies.ways[lane] != staying))
    for lane in bodies.trying.all() {
      robot = page * page_size + lane
      @to[robot] = @from[robot] + @steps[bodies.ways[lane]]
    }
  }

  for page, edit bodies in pages {
    for lane in bodies.trying.all() {
      spot = bodies.spots[lane]
      next = squares[spot].neighbors[bodies.ways[lane]]
      is_blocked = (next == spot) | @is_in_the_way(page * page_size + lane)
      bodies.is_bumped[lane] = u16(is_blocked)
      bodies.spots[lane] = [next, spot][Int(is_blocked)]
    }
  }

  for page, edit bodies in pages {
    var count = 0
    for lane in bodies.trying.all() {
      robot = page * page_size + lane
      cell = [@to[robot], @from[robot]][bodies.is_bumped[lane]]
      (@from[robot], @to[robot]) = (cell, cell)
      bodies.is_on_rug[lane] = u16(squares[bodies.spots[lane]].is_rug)
      bodies.stepped.lanes[count] = lane
      count += 1 - bodies.is_bumped[lane]
    }

    bodies.stepped.count = count
  }
}

// Whether another robot is on the tile that this one wants, wants it too, or would meet it halfway.
// Two moves meet if they have the same midpoint, as the two diagonals of a square do.
inline fn Traffic.is_in_the_way(self, robot: Size) -> Bool {
  (from, to) = (@from[robot], @to[robot])
  var clashes = 0
  for chunk in 0..@chunks {
    start = @firsts[robot] + chunk * chunk_size
    (froms, tos) = (@from[start..start + chunk_size], @to[start..start + chunk_size])
    var mask: u8 = 0
    for k in 0..chunk_size {
      does_clash = (to == froms[k]) | (to == tos[k]) | (from + to == froms[k] + tos[k])
      mask |= if does_clash { u8(1) << k } else { 0 }
    }

    clashes += mask.count_ones()
  }

  clashes > 1  // A move clashes with itself.
}

// Whether there's a robot on any of the eight tiles around this one, whatever walls there are.
pub inline fn Traffic.has_neighbor(self, robot: Size) -> Bool {
  own = @from[robot]
  var mask: u8 = 0
  for chunk in 0..@chunks {
    start = @firsts[robot] + chunk * chunk_size
    cells = @from[start..start + chunk_size]
    for k in 0..chunk_size {
      gap = i32((cells[k] - own).abs())
      mask |= if (gap == 1) | ((gap - @stride).abs() <= 1) { u8(1) << k } else { 0 }
    }
  }

  mask != 0
}
