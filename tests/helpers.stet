// What the tests share with the scripts in test/ and the benchmarks. Those are built as programs,
// and can't import a .tests file.
import earshot { Direction, Place, Program, Robot, Study }

pub const forward = "set left_wheel 7\nset right_wheel 7"

pub fn at(x: Int, y: Int) -> Place { Place { x, y } }

// With no source, it stands still. It faces north by default, as any `Robot` does.
pub fn robot(x: Int, y: Int, source: Str = "", heading: Direction = :north) -> Robot {
  Robot { program: Program.load(earshot.assemble(source)), place: at(x, y), heading }
}

pub fn ticks_asleep(study: Study, robot: Int) -> List<Int> {
  ticks = List.filled_by(study.replay.of(robot).size, tick => tick)
  ticks.filter(tick => study.reception(robot, tick).is_asleep)
}
