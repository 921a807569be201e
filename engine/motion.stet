// How wheels move robots, and what stops them.
import ./decibels { Decibels }
import ./floor { Direction, Floor, Place }
import ./survey { diagonal_step, straight_step }

const top_speed = 7

pub type Speed = Int where -top_speed <= it <= top_speed

pub data Wheels { left: Speed, right: Speed }

// A motor that's asked for more than its top speed does its best.
pub fn Wheels.asked_for(left: Int, right: Int) -> Wheels {
  Wheels { left: left.clamp(-top_speed, top_speed), right: right.clamp(-top_speed, top_speed) }
}

// Motors hum even when they're still, so no robot can be silent.
const idle_noise = 44
const noise_per_speed = 2
const rug_muffling = 10

pub fn Wheels.noise(self, is_on_rug: Bool) -> Decibels {
  claim 34 <= result <= 72

  on_bare_floor = idle_noise + noise_per_speed * (@left.abs() + @right.abs())
  u8(if is_on_rug { on_bare_floor - rug_muffling } else { on_bare_floor })
}

// At top speed, a turn of 45 degrees takes 2 ticks, a straight step almost 3, and a diagonal one 4.
const spin_per_turn = 28
const travel_per_step = 8 * straight_step * diagonal_step

// `spin` and `travel` are how far the wheels have got toward the next turn and the next step.
pub data Body {
  place: Place,
  heading: Direction,
  spin: Int = 0,
  travel: Int = 0,
  is_bumped: Bool = false,
}

// Where a robot stands as a tick begins, and where it's trying to go, which may be the same place.
pub data Move { from: Place, to: Place }

// Turns the wheels for a tick. That may turn the body, but its place is left for `settle`.
pub inline fn Body.drive(edit self, wheels: Wheels) -> Move {
  claim @place == old @place and result.from == @place
  claim (result.to.x - @place.x).abs() <= 1 and (result.to.y - @place.y).abs() <= 1

  @spin += wheels.left - wheels.right
  if @spin.abs() >= spin_per_turn {
    @heading = @heading.turned(@spin.sign())
    @spin -= @spin.sign() * spin_per_turn
    @is_bumped = false
  }

  // A diagonal step is 7/5 as long, so the same wheels cover 5/7 as much of it.
  rate = if @heading.is_diagonal() { straight_step } else { diagonal_step }
  @travel += rate * (wheels.left + wheels.right)
  if @travel.abs() < travel_per_step { return Move { from: @place, to: @place } }
  way = if @travel > 0 { @heading } else { @heading.turned(4) }
  @travel -= @travel.sign() * travel_per_step
  Move { from: @place, to: @place.step(way) }
}

// Takes the robot's step, or presses its bumper. It only looks at the moves, and not at where other
// robots have ended up, so it makes no difference which of them settles first.
pub inline fn Body.settle(edit self, floor: Floor, moves: [Move], robot: Size) {
  require robot < moves.size
  claim if (old self).place == moves[robot].from { @place == destination(floor, moves, robot) }

  move = moves[robot]
  if move.to == move.from { return }
  @is_bumped = is_blocked(floor, moves, robot)
  if not @is_bumped { @place = move.to }
}

fn is_blocked(floor: Floor, moves: [Move], robot: Size) -> Bool {
  require robot < moves.size
  claim result == not can_go(floor, moves, robot)

  move = moves[robot]
  if not floor.is_clear(move.from, move.to) { return true }
  for index, other in moves {
    if index != robot and (move.to == other.from or move.to == other.to or crosses(move, other)) {
      return true
    }
  }

  false
}

// Two moves cross if they have the same midpoint, as the two diagonals of a square do.
fn crosses(a: Move, b: Move) -> Bool {
  a.from.x + a.to.x == b.from.x + b.to.x and a.from.y + a.to.y == b.from.y + b.to.y
}

// A robot goes unless a wall is in the way, or another robot is on the tile, wants it, or would
// meet it halfway.
spec fn can_go(floor: Floor, moves: [Move], robot: Int) -> Bool {
  if not 0 <= robot < moves.size { return false }
  Move { from, to } = moves[robot]
  floor.is_clear(from, to) and every index, other in moves {
    index == robot
      or (to != other.from
        and to != other.to
        and (from.x + to.x != other.from.x + other.to.x
          or from.y + to.y != other.from.y + other.to.y))
  }
}

spec fn destination(floor: Floor, moves: [Move], robot: Int) -> Place? {
  move = try moves.get(robot)
  if can_go(floor, moves, robot) { move.to } else { move.from }
}

pub proof fn robots_never_share_a_tile(floor: Floor, moves: [Move], a: Size, b: Size) {
  require a < b < moves.size, moves[a].from != moves[b].from
  claim destination(floor, moves, a) != destination(floor, moves, b)
}

pub proof fn robots_never_enter_a_wall(floor: Floor, moves: [Move], robot: Size) {
  require robot < moves.size, floor.is_open(moves[robot].from)
  claim destination(floor, moves, robot) is some(place) and floor.is_open(place)
}
