// What a study says of some small games.
import earshot { Arena, Direction, Game, Place, Program, Robot, Study, Threshold }

const forward = "set left_wheel 7\nset right_wheel 7"

// All of these games are on one row.
fn robot(x: Int, source: Str = "", heading: Direction = :north) -> Robot {
  Robot { program: Program.load(earshot.assemble(source)), place: at(x), heading }
}

fn at(x: Int) -> Place { Place { x, y: 0 } }

fn ticks_asleep(study: Study, robot: Int) -> List<Int> {
  ticks = List.filled_by(study.replay.of(robot).size, tick => tick)
  ticks.filter(tick => study.reception(robot, tick).is_asleep)
}

test "a chirp drowns a robot's motors" {
  arena = Arena.parse(".........")
  robots = [robot(4), robot(0, "set chirp 80\nwait 100"), robot(8)]
  study = earshot.study(arena, Game { robots, ticks: 6 })

  quiet = study.reception(0, 1)
  expect quiet.left == Threshold { room: 20, fans: 0, own_noise: 19 } and quiet.right == quiet.left
  expect quiet.left.masker() == :room
}

test "a sleeping program misses chirps" {
  arena = Arena.parse(".....")
  robots = [robot(0, "wait 3", :east), robot(4, "set chirp 80")]
  study = earshot.study(arena, Game { robots, ticks: 9 })
  expect ticks_asleep(study, 0) == [1, 2, 5, 6]
}

// The engine lets most of these doze, which isn't sleep.
test "a program with no long wait is never asleep" {
  arena = Arena.parse("..")
  source =
    each("", "wait 1", "wait 0", "wait -5", "wait a", "top: jump top", "top: wait 1\njump top")
  study = earshot.study(arena, Game { robots: [robot(0, source)], ticks: 9 })
  expect ticks_asleep(study, 0).is_empty()
}

test "a robot's own chirp masks what it would hear" {
  arena = Arena.parse(".....")
  source = "wait 1\nset chirp 55\nwait 1\nset chirp 56\nwait 1\nset chirp 45\nwait 100"
  study = earshot.study(arena, Game { robots: [robot(0, source, :east), robot(4)], ticks: 5 })
  thresholds = [2, 3, 4].map(tick => study.reception(0, tick).left)
  expect thresholds.map(threshold => threshold.own_noise) == [30, 31, 20]
  expect thresholds.map(threshold => threshold.masker()) == [:own_noise, :own_noise, :room]
}

fn masker_of(fans: u8, own_noise: u8) -> earshot.Masker {
  Threshold { room: 20, fans, own_noise }.masker()
}

test masker_of {
  20, 20 => :room
  20, 19 => :room
  21, 21 => :fans
  30, 29 => :fans
  30, 31 => :own_noise
}

test "a study fails on the same bad starts as recording" {
  arena = Arena.parse("..#")
  expect earshot.study(arena, Game { robots: [], ticks: 1 }) fails :first_it_is_missing
  expect earshot.study(arena, Game { robots: [robot(2)], ticks: 1 }) fails :not_on_floor(0)
  twins = [robot(0), robot(0)]
  expect earshot.study(arena, Game { robots: twins, ticks: 1 }) fails :tile_is_taken(1)
}

test "a question about a robot or a tick that isn't in the game is refused" {
  arena = Arena.parse("...")
  study = earshot.study(arena, Game { robots: [robot(0), robot(2)], ticks: 2 })
  bad = each(2, 3, -1, Int.max_value(), Int.min_value())
  expect study.reception(bad, 0) fails :no_such_robot(bad)
  expect study.reception(0, bad) fails :no_such_tick(bad)
  expect study.reception(bad, bad) fails :no_such_robot(bad)
}

test "a study can be of an arena that has just been parsed" {
  study = earshot.study(Arena.parse("."), Game { robots: [robot(0)], ticks: 0 })
  expect study.reception(0, 0) fails :no_such_tick(0)
}
