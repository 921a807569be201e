// What a game returns.
import ./decibels { Decibels }
import ./ears { Hearing }
import ./floor { Direction, Place }
import ./question { QuestionError, check_robot, check_tick }

// The place is where the tagged robot stood.
pub data Tag { tick: Size, tagger: Size, tagged: Size, place: Place }

// `ticks_as_it` has a score for each robot, and the lowest wins.
pub data Outcome { tags: List<Tag>, ticks_as_it: List<Size> }

// One robot at the end of one tick, with the noise that it made and what reached each of its ears.
pub data Frame {
  x: u16,
  y: u16,
  heading: Direction,
  is_it: Bool,
  noise: Decibels,
  left: Hearing,
  right: Hearing,
}

pub fn Frame.place(self) -> Place { Place { x: @x, y: @y } }

// The frames are in order of tick, and then of robot.
pub data Replay { outcome: Outcome, frames: List<Frame> }

// Every robot's frame for one of the game's ticks.
pub fn Replay.at(self, tick: Int) -> [Frame] fails QuestionError {
  claim never panics
  claim succeeds == (0 <= tick < @tick_count())
  claim if succeeds {
    result.size == @robot_count()
      and every robot, frame in result { frame == @frames[tick * @robot_count() + robot] }
  }

  check_tick(tick, @tick_count())
  @frames.chunk(tick, @robot_count())
}

// One robot's frame for every tick.
pub fn Replay.of(self, robot: Int) -> List<Frame> fails QuestionError {
  claim never panics
  claim succeeds == (0 <= robot < @robot_count())
  claim if succeeds {
    result.size == @tick_count()
      and every tick, frame in result { frame == @frames[tick * @robot_count() + robot] }
  }

  check_robot(robot, @robot_count())
  List.filled_by(@tick_count(), tick => @frames[tick * @robot_count() + robot])
}

fn Replay.robot_count(self) -> Size { @outcome.ticks_as_it.size }

// Every game has a robot, but a caller can build a replay that has none.
fn Replay.tick_count(self) -> Size {
  if @robot_count() == 0 { 0 } else { @frames.size / @robot_count() }
}
