// Times inputs that are unlike the league's: tiny ones, single games, and extreme shapes.
import earshot { Arena, Game, Place, Program, Robot }
import ../demo/classroom { Player }
import ../tests/helpers { robot }

fn timed<E>(job: Str, repeats: Int, work: fn() -> Int fails E) fails E {
  start = Clock.monotonic()
  var answer = 0
  for _ in 0..repeats { answer = work() }
  Console.print("{job}: {answer}")
  Log.line("  {(Clock.monotonic() - start) / repeats}")
}

fn score(arena: Arena, game: Game) -> Int { earshot.play(arena, game).ticks_as_it[0] }

fn main() {
  timed("prepare 3 by 2 tiles", 2000, () => Arena.parse("..5\n.~.").width())
  bytes = earshot.assemble(Player.stalker.source)
  timed("load the stalker", 2000, () => Int(Program.load(bytes) == Program.load(bytes)))

  room = Arena.parse(classroom.drawing)
  game = classroom.tournament(10, 1000)[9]
  pair = Game { ..game, robots: game.robots[..2], first_it: 0 }
  timed("play 2 robots for 10 ticks", 20_000, () => score(room, Game { ..pair, ticks: 10 }))
  timed("play one game of 2", 1000, () => score(room, pair))
  timed("play one game of 4", 1000, () => score(room, game))
  timed("record one game of 4", 1000, () => earshot.record(room, game).frames.size)

  spinner = "top: add a a 1\nmul b a a\nif_less b 99 top\nset left_wheel b\njump top"
  spinners = Game { robots: List.filled_by(4, at => robot(2 + at, 1, spinner)), ticks: 1000 }
  busy = List.filled(512, spinners)
  timed("play 512 games that never wait", 1, () => earshot.play_all(room, busy).size)

  corridor = ".".repeat(4096)
  timed("prepare a corridor", 1, () => Arena.parse(corridor).width())
  gaps = ".#..".repeat(16)
  maze = "{gaps}\n" + "{".#".repeat(32)}\n".repeat(62) + "...#".repeat(16)
  timed("prepare a winding maze", 1, () => Arena.parse(maze).width())
  fans = "{"9".repeat(64)}\n".repeat(64)
  timed("prepare 4,096 fans", 1, () => Arena.parse(fans).width())

  hall = Arena.parse(fans)
  crowd = List.filled_by(1000, at => Robot {
    ..game.robots[at % 4],
    place: Place { x: at % 32 * 2, y: at / 32 * 2 },
  })

  timed("play 1,000 robots for 100 ticks", 1, () => score(hall, Game { robots: crowd, ticks: 100 }))
}
