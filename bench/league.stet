// Plays a city's school league as a caller would, and prints totals that any build has to agree on.
import earshot { Arena, Game, Outcome, Replay }
import random
import ./schools

const arena_count = 24
const program_count = 120

data Totals { tags: Int = 0, masked: Int = 0, digest: u64 = 0 }

data Times {
  preparing: Duration = 0s,
  small_games: Duration = 0s,
  class_games: Duration = 0s,
  recording: Duration = 0s,
}

fn timed<T: Owned, E>(edit total: Duration, work: fn() -> T fails E) -> T fails E {
  start = Clock.monotonic()
  result = work()
  total += Clock.monotonic() - start
  result
}

fn main() {
  var rng = random.new(2027), totals = Totals {}, times = Times {}
  programs = List.filled_by(program_count, _ => schools.any_program(edit rng))
  for number in 0..arena_count {
    width = 30 + 34 * number / (arena_count - 1)
    height = 10 + 54 * number / (arena_count - 1)
    drawing = schools.any_drawing(edit rng, width, height)
    arena = timed(edit times.preparing, () => Arena.parse(drawing))
    small = List.filled_by(4000, _ => schools.any_game(edit rng, arena, programs, 2, 6))
    classes = List.filled_by(40, _ => schools.any_game(edit rng, arena, programs, 24, 32))
    totals.score(timed(edit times.small_games, () => earshot.play_all(arena, small)))
    totals.score(timed(edit times.class_games, () => earshot.play_all(arena, classes)))
    chosen = one_in_twenty(small) + one_in_twenty(classes)
    for replay in timed(edit times.recording, () => earshot.record_all(arena, chosen)) {
      totals.watch(replay)
    }
  }

  Console.print("{totals}")
  Log.line("{times}")
}

fn one_in_twenty(games: [Game]) -> List<Game> {
  List.filled_by(games.size / 20, index => games[20 * index])
}

fn Totals.mix(edit self, number: Int) { @digest = @digest *% 1_000_003 +% u64(number) }

fn Totals.score(edit self, outcomes: [Outcome]) {
  for outcome in outcomes {
    @tags += outcome.tags.size
    for tag in outcome.tags {
      @mix(tag.tick + 1000 * tag.tagged + 99 * tag.place.x + tag.place.y)
    }

    for ticks in outcome.ticks_as_it { @mix(ticks) }
  }
}

fn Totals.watch(edit self, replay: Replay) {
  for frame in replay.frames {
    @masked += Int(frame.left.is_masked())
    body = 512 * Int(frame.x) + 8 * Int(frame.y) + Int(frame.heading) + 3 * Int(frame.is_it)
    left = 256 * Int(frame.left.arrived) + frame.left.threshold
    right = 256 * Int(frame.right.arrived) + frame.right.threshold
    @mix(body + 5 * Int(frame.noise) + 7 * left + 11 * right)
  }
}
