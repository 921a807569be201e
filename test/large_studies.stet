// Asks every question of studies that are too large for the ordinary tests, checks the rules that
// must hold, and logs how long each took.
import earshot { Arena, Direction, EarTally, Game, Hearing, Place, Program, Robot, Study }
import ../demo/classroom { Player }
import ./checks { check }

fn main() {
  programs = Player.all.map(player => Program.load(earshot.assemble(player.source)))
  ask_everything(
    "a class",
    classroom.drawing,
    crowd(programs, 30, 1000, at => (1 + at % 10, 1 + at / 10)),
  )

  fans = "{"9".repeat(64)}\n".repeat(64)
  ask_everything("4,096 fans", fans, crowd(programs, 30, 1000, at => (at % 6 * 12, at / 6 * 15)))

  // Some of these delays need a second byte, and some outlast the game.
  corridor = "{".".repeat(2047)}9\n".repeat(2)
  ask_everything("a corridor", corridor, crowd(programs, 30, 1000, at => (70 * at, 0)))

  ask_everything("4,096 robots", fans, crowd(programs, 4096, 2, at => (at % 64, at / 64)))
  ask_everything(
    "70,000 ticks",
    classroom.drawing,
    crowd(programs, 3, 70_000, at => (1 + 3 * at, 1)),
  )
  way_winds_through_the_largest_floor()
}

fn crowd(programs: [Program], count: Size, ticks: Size, start: fn(Int) -> (Int, Int)) -> Game {
  robots = List.filled_by(count, at => {
    (x, y) = start(at)
    Robot { program: programs[at % 4], place: Place { x, y }, heading: Direction.all[at % 8] }
  })

  Game { robots, ticks }
}

fn ask_everything(job: Str, drawing: Str, game: Game) {
  arena = Arena.parse(drawing)
  replay = earshot.record(arena, game)
  start = Clock.monotonic()
  study = earshot.study(arena, game)
  check(study.replay == replay, "the replays differ")

  var listed = 0, delivered = 0
  for tick in 0..game.ticks {
    for robot in 0..game.robots.size {
      listed += checked_arrivals(study, robot, tick)
      delivered += study.deliveries(robot, tick).count(each => each.journey is :arrived(_, _))
    }
  }

  var tallied = 0
  for robot in 0..game.robots.size {
    for source in 0..game.robots.size {
      if source == robot { continue }
      tally = study.tally(robot, source)
      tallied += arrivals_in(tally.left)
      for ear in [tally.left, tally.right] {
        check(arrivals_in(ear) + ear.on_their_way + ear.no_path == game.ticks, "a tally is wrong")
      }
    }
  }

  check(listed > 0 and listed == delivered and listed == tallied, "the three questions disagree")
  Log.line("{job}: {(Clock.monotonic() - start).ms()} ms")
}

// Checks what reached a robot against its frame, and returns how many noises first arrived.
fn checked_arrivals(study: Study, robot: Int, tick: Size) -> Int {
  (got, frame) = (study.reception(robot, tick), study.replay.at(tick)[robot])
  left = got.noises.map(each => each.left.level).max() else 0
  right = got.noises.map(each => each.right.level).max() else 0
  check(frame.left == Hearing { arrived: left, threshold: got.left.level() }, "a left ear differs")
  check(
    frame.right == Hearing { arrived: right, threshold: got.right.level() },
    "a right ear differs",
  )
  check(got.noises.all(each => each.noise.tick + each.delay <= tick), "a noise is early")
  got.noises.count(each => not each.is_drawn_out)
}

fn arrivals_in(tally: EarTally) -> Int {
  masked = tally.masked_by_room + tally.masked_by_fans + tally.masked_by_own_noise
  tally.faded + masked + tally.drowned + tally.missed + tally.heard
}

// The way is 2,078 tiles long, all on rugs, between ends that are 62 apart.
fn way_winds_through_the_largest_floor() {
  (row, wall) = ("~".repeat(64), "#".repeat(63))
  arena = Arena.parse("{row}\n{wall}~\n{row}\n~{wall}\n".repeat(16))
  way = arena.sound_way(Place { x: 0, y: 0 }, Place { x: 0, y: 62 }) else panic("there's a way")
  check(way.places.size == 2079, "the long way is wrong")
  check((way.distance_loss, way.wall_loss, way.rug_loss) == (66, 40, 2079), "its losses are wrong")
}
