// Explains a game's sounds, one question at a time.
//
// A study keeps little more than the replay, and works out each answer from that and the arena. To
// keep the answers would take memory for each pair of robots in each tick.
import ./arena { Arena }
import ./game { Game }
import ./heat
import ./paths { Spot }
import ./reception { Reception, Threshold }
import ./replay { Activity, Frame, Replay }

// It borrows its arena, which is too large to copy. There's an activity for each frame.
pub type Study {
  pub readonly replay: Replay,
  arena: read Arena,
  activities: List<Activity>,
  robots: Size,
  ticks: Size,
}

pub type QuestionError = no_such_robot(Int) | no_such_tick(Int)

QuestionError is Shown {
  fn text(self) -> Text {
    match self {
      :no_such_robot(robot) => "the game has no robot {robot}"
      :no_such_tick(tick) => "the game has no tick {tick}"
    }
  }
}

internal fn Study.new(arena: read Arena, game: Game) -> Study {
  from arena
  proved require game.can_start(arena)

  (replay, activities) = heat.run_closely(arena, game)
  Study { replay, arena, activities, robots: game.robots.size, ticks: game.ticks }
}

// What reached a robot in a tick.
pub fn Study.reception(self, robot: Int, tick: Int) -> Reception fails QuestionError {
  @check_robot(robot)
  @check_tick(tick)
  listener = @listener(robot, tick)
  Reception { is_asleep: listener.is_asleep, left: listener.left, right: listener.right }
}

fn Study.check_robot(self, robot: Int) {
  if not 0 <= robot < @robots { fail QuestionError.no_such_robot(robot) }
}

fn Study.check_tick(self, tick: Int) {
  if not 0 <= tick < @ticks { fail QuestionError.no_such_tick(tick) }
}

fn Study.frame(self, robot: Int, tick: Int) -> Frame { @replay.frames[tick * @robots + robot] }

fn Study.activity(self, robot: Int, tick: Int) -> Activity { @activities[tick * @robots + robot] }

fn Study.spot(self, robot: Int, tick: Int) -> Spot { @arena.spot(@frame(robot, tick).place()) }

// A robot in one tick, with all that decides what becomes of a sound there.
data Listener { is_asleep: Bool, left: Threshold, right: Threshold }

fn Study.listener(self, robot: Int, tick: Int) -> Listener {
  (frame, spot) = (@frame(robot, tick), @spot(robot, tick))
  hum = @arena.hum.at(spot, u16(Int(frame.heading)), tick)
  Listener {
    is_asleep: @activity(robot, tick).is_asleep,
    left: Threshold.of(hum.left, frame.noise),
    right: Threshold.of(hum.right, frame.noise),
  }
}
