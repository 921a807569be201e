// Asking a replay for ticks and robots, in the game and out of it.
import earshot { Arena, Game, Outcome, Place, Program, Replay, Robot }

type Maker = record | batch | study

// The robots stand still, four tiles apart.
fn replay_made_by(maker: Maker, robots: Size, ticks: Size) -> Replay {
  arena = Arena.parse(".".repeat(4 * robots - 3))
  starts = List.filled_by(robots, at => Place { x: 4 * at, y: 0 })
  game = Game { robots: starts.map(place => Robot { program: Program.load([]), place }), ticks }
  match maker {
    :record => earshot.record(arena, game)
    :batch => earshot.record_all(arena, [game, Game { ..game, ticks: ticks + 1 }])[0]
    :study => earshot.study(arena, game).replay
  }
}

// What a viewer would show.
fn shown<E: Shown>(count_frames: fn() -> Size fails E) -> Text {
  count = count_frames() catch error { return "{error}" }
  "{count} frames"
}

test "a replay refuses a tick or a robot that isn't in its game" {
  replay = replay_made_by(each(Maker.all), robots: 2, ticks: 12)
  expect replay.at(11).size == 2 and replay.of(1).size == 12
  expect shown(() => replay.at(12).size) == "the game has no tick 12"
  expect shown(() => replay.of(2).size) == "the game has no robot 2"

  bad = each(-1, Int.min_value(), Int.max_value())
  expect shown(() => replay.at(bad).size) == "the game has no tick {bad}"
  expect shown(() => replay.of(bad).size) == "the game has no robot {bad}"
}

test "a game of no ticks has no tick 0, but has its robots" {
  replay = replay_made_by(each(Maker.all), robots: 2, ticks: 0)
  expect shown(() => replay.at(0).size) == "the game has no tick 0"
  expect replay.of(1).is_empty()
}

test "a replay that was built with no robots refuses everything" {
  replay = Replay { outcome: Outcome { tags: [], ticks_as_it: [] }, frames: [] }
  expect replay.at(0) fails :no_such_tick(0)
  expect replay.of(0) fails :no_such_robot(0)
}
