// What a game is, and the ways to play one or many.
import parallel
import ./arena { Arena }
import ./floor { Direction, Place }
import ./heat
import ./batches { Workload }
import ./loader { Program }
import ./replay { Outcome, Replay }
import ./study as studies { Study }

pub data Robot { program: Program, place: Place, heading: Direction = :north }

// Robots are known by their positions in `robots`. Whoever becomes "it" is frozen for
// `freeze_ticks`, which gives the others a head start.
pub data Game {
  robots: List<Robot>,
  ticks: Size,
  first_it: Size = 0,
  seed: Int = 0,
  freeze_ticks: u8 = 40,
}

pub type GameError = first_it_is_missing | not_on_floor(Size) | tile_is_taken(Size)

GameError is Shown {
  fn text(self) -> Text {
    match self {
      :first_it_is_missing => "first_it isn't one of the robots"
      :not_on_floor(robot) => "robot {robot} starts in a wall, or outside the arena"
      :tile_is_taken(robot) => "robot {robot} starts on another robot's tile"
    }
  }
}

// The first game in a batch that couldn't be played, by its position.
pub data BatchError { game: Size, error: GameError }

BatchError is Shown {
  fn text(self) -> Text { "game {@game}: {@error}" }
}

pub fn play(arena: Arena, game: Game) -> Outcome fails GameError {
  run_one(arena, game, is_recorded: false).outcome
}

pub fn record(arena: Arena, game: Game) -> Replay fails GameError {
  run_one(arena, game, is_recorded: true)
}

pub fn study(arena: read Arena, game: Game) -> Study fails GameError {
  from arena

  check_starts(arena, game)
  Study.new(arena, game)
}

pub fn play_all(arena: Arena, batch: [Game]) -> List<Outcome> fails BatchError {
  var outcomes = List<Outcome>()
  for played in take run_all(arena, batch, is_recorded: false) { outcomes.push(played.outcome) }
  outcomes
}

pub fn record_all(arena: Arena, batch: [Game]) -> List<Replay> fails BatchError {
  run_all(arena, batch, is_recorded: true)
}

fn run_one(arena: Arena, game: Game, is_recorded: Bool) -> Replay fails GameError {
  check_starts(arena, game)
  var replays = heat.run(arena, [game], is_recorded)
  replays.remove(0)
}

fn run_all(arena: Arena, batch: [Game], is_recorded: Bool) -> List<Replay> fails BatchError {
  for index, game in batch {
    invariant every checked in batch[..index] { checked.can_start(arena) }

    check_starts(arena, game) catch error { fail BatchError { game: index, error } }
  }

  heats =
    batches.divide(batch.map(game => Workload { robots: game.robots.size, ticks: game.ticks }))
  var results = parallel.map(heats, members => {
    heat.run(arena, members.map(index => batch[index]), is_recorded)
  })

  unplayed = Replay { outcome: Outcome { tags: [], ticks_as_it: [] }, frames: [] }
  var replays = List.filled(batch.size, unplayed)
  for number, members in heats {
    for at, index in members { swap(edit replays[index], edit results[number][at]) }
  }

  replays
}

// One of the robots is "it", and each starts on an open tile of its own.
pub spec fn Game.can_start(self, arena: Arena) -> Bool {
  @first_it < @robots.size and every index, robot in @robots {
    arena.floor.is_floor(robot.place.x, robot.place.y)
      and every earlier in 0..index { @robots[earlier].place != robot.place }
  }
}

fn check_starts(arena: Arena, game: Game) {
  claim succeeds == game.can_start(arena)

  if game.first_it >= game.robots.size { fail GameError.first_it_is_missing }
  for index, robot in game.robots {
    if not arena.floor.is_open(robot.place) { fail GameError.not_on_floor(index) }
    if game.robots[..index].any(other => other.place == robot.place) {
      fail GameError.tile_is_taken(index)
    }
  }
}
