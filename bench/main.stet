// Times the package on a large tournament, a crowd, and the largest arena that it takes by default.
import earshot { Arena, Game, Place, Robot }
import ../demo/classroom

fn timed<T: Owned, E>(job: Str, work: fn() -> T fails E) -> T fails E {
  start = Clock.monotonic()
  result = work()
  Log.line("{job}: {(Clock.monotonic() - start).ms()} ms")
  result
}

fn main() {
  arena = Arena.parse(classroom.drawing)
  games = classroom.tournament(20_000, 1000)
  outcomes = timed("play 20,000 games", () => earshot.play_all(arena, games))
  Console.print("{outcomes.sum(outcome => outcome.tags.size)} tags")
  replays = timed("record 2,000 games", () => earshot.record_all(arena, games[..2000]))
  Console.print(
    "{replays.sum(replay => replay.frames.count(frame => frame.left.is_masked()))} masked"
  )

  rows = "{".......#".repeat(8)}\n".repeat(3) + "{"~~..5...........".repeat(4)}\n"
  hall = timed("prepare 64 by 64 tiles", () => Arena.parse(rows.repeat(16)))
  robots = List.filled_by(64, index => {
    Robot { ..games[0].robots[index % 4], place: Place { x: index % 8 * 8, y: index / 8 * 8 } }
  })

  crowds = List.filled_by(100, seed => Game { robots, ticks: 1000, seed })
  crowded = timed("play 100 games of 64 robots", () => earshot.play_all(hall, crowds))
  Console.print("{crowded.sum(outcome => outcome.tags.size)} tags")
}
