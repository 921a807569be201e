import ./tests/helpers { at, forward, robot }

fn tags_in(drawing: Str, robots: [Robot], ticks: Size) -> List<Tag> {
  play(Arena.parse(drawing), Game { robots, ticks, freeze_ticks: 10 }).tags
}

test "the robot that's it waits, and then drives into another and tags it" {
  robots = [robot(0, 0, forward, :east), robot(8, 0, heading: :east)]
  outcome = play(Arena.parse("........."), Game { robots, ticks: 70 })

  // It's frozen for ticks 0 to 39, and seven steps take 20 more.
  expect outcome.tags == [Tag { tick: 59, tagger: 0, tagged: 1, place: Place { x: 8, y: 0 } }]
  expect outcome.ticks_as_it == [59, 11]
}

test "a tagged robot can't tag back until it has thawed" {
  tags = tags_in("..", [robot(0, 0, heading: :east), robot(1, 0, heading: :east)], 40)
  expect tags.map(tag => (tag.tick, tag.tagged)) == [(10, 1), (21, 0), (32, 1)]
}

test "there's no tag through a wall" {
  expect tags_in(".#.", [robot(0, 0, forward, :east), robot(2, 0, forward, :west)], 50).is_empty()
  expect tags_in(".#\n#.", [robot(0, 0, forward, :south_east), robot(1, 1, heading: :east)], 50)
    .is_empty()
}

test "a program acts on a sound, unless a fan masks it" {
  listener = robot(1, 0, "wait 10\nif_equal left_ear 0 end\n{forward}\nend:", :east)
  robots = [listener, robot(5, 0, heading: :east)]
  expect tags_in("......", robots, 50).size > 0
  expect tags_in("6.....", robots, 50).is_empty()
}

test "a game with a bad start is refused" {
  arena = Arena.parse("..#")
  first = robot(0, 0, heading: :east)
  expect play(arena, Game { robots: [], ticks: 1 }) fails :first_it_is_missing
  expect play(arena, Game { robots: [first], ticks: 1, first_it: 1 }) fails :first_it_is_missing
  expect play(arena, Game { robots: [first, first], ticks: 1 }) fails :tile_is_taken(1)
  outside = robot(each(2, 3, -1, Int.max_value(), Int.min_value()), 0, heading: :east)
  expect play(arena, Game { robots: [first, outside], ticks: 1 }) fails :not_on_floor(1)
}

test "an arena tells what a sound's path does to it" {
  arena = Arena.parse(".....#.")
  from = Place { x: 0, y: 0 }
  expect arena.sound_path(from, Place { x: 4, y: 0 }) == SoundPath { delay: 2, loss: 12 }
  expect arena.sound_path(from, Place { x: each(5, 6, 7, -1), y: 0 }) is none
}

fn replay_of(drawing: Str, robots: [Robot], ticks: Size) -> Replay {
  record(Arena.parse(drawing), Game { robots, ticks, freeze_ticks: 10 })
}

test "a replay has the game's outcome, and each robot's frame for each tick" {
  arena = Arena.parse(".....")
  game = Game { robots: [robot(0, 0, forward, :east), robot(4, 0, heading: :east)], ticks: 60 }
  played = record(arena, game)
  expect played.outcome == play(arena, game) and played.frames.size == 120
  [tag] = played.outcome.tags else panic("there's one tag")
  expect played.at(tag.tick).map(frame => (frame.x, frame.is_it)) == [(3, false), (4, true)]
  expect played.of(0)[39..41].map(frame => frame.noise) == [44, 72]
  expect record(arena, Game { ..game, ticks: 0 }).of(1).is_empty()
}

// It asks in tick 0, so the chirp sounds in tick 1.
const chirp_once = "set chirp 90\nrest: wait 127\njump rest"

test "a chirp takes time to round a corner" {
  robots = [robot(0, 0, chirp_once, :east), robot(2, 0, heading: :south)]
  open = replay_of("...\n".repeat(6), robots, 20).of(1)
  expect open.find_where(frame => frame.right.heard() > 44) == 1 + 1

  // The way round is 12 tiles, and loses 21 dB by distance, 17 by the detour and 2 by the shadow.
  walled = replay_of(".#.\n".repeat(5) + "...", robots, 20).of(1)
  expect walled.map(frame => frame.right.heard()) == List.filled_by(20, tick => {
    u8(if tick == 1 + 6 { 50 } else { 0 })
  })
}

test "a robot's own motors mask what it would hear at rest" {
  other = robot(4, 0, heading: :east)
  resting = replay_of(".....", [other, robot(0, 0, heading: :east)], 5).at(4)[1].left
  expect resting == Hearing { arrived: 30, threshold: 20 } and resting.heard() == 30
  driving = replay_of(".....", [other, robot(0, 0, forward, :east)], 5).at(4)[1].left
  expect driving.is_masked() and driving.threshold == 47 and driving.heard() == 0
}

// Chirps out all that its ears tell it, so any leak would show in its noise.
const echo = "add chirp left_ear right_ear\nadd chirp chirp 45"

test "a masked chirp changes nothing that the listener does" {
  drawing = "7" + ".".repeat(20)
  listener = robot(0, 0, echo, :east)
  noises = ["", chirp_once, "set chirp 100"].map(source => {
    replay_of(drawing, [listener, robot(20, 0, source, :east)], 30).of(0).map(frame => frame.noise)
  })

  // These arrive at 16, 62 and 72 dB, against the fan's 70.
  expect noises[1] == noises[0] and noises[2] != noises[0]
}

test "a sleeping program misses a chirp for good, though the replay shows it" {
  // The chirp arrives in tick 2, and the listener sleeps from tick 0 until it wakes.
  wakes_at = each(2, 3)
  listener = robot(0, 0, "wait {wakes_at}\ntop: set chirp left_ear\nwait 1\njump top", :south_east)
  frames = replay_of("...", [listener, robot(2, 0, chirp_once, :east)], 10).of(0)
  expect frames[2].left.heard() == 84
  expect frames.map(frame => frame.noise).max() == u8(if wakes_at == 2 { 84 } else { 44 })
}

test "a fan that's below the threshold still shows in it" {
  levels = ["4..", "4.3"].map(drawing => {
    replay_of(drawing, [robot(1, 0)], 5).at(4)[0].right.threshold
  })

  expect levels == [32, 33]
}

// A lone robot's frames, in a game with the default settings.
fn frames_alone(drawing: Str, alone: Robot, ticks: Size) -> List<Frame> {
  record(Arena.parse(drawing), Game { robots: [alone], ticks }).of(0)
}

fn thresholds(frame: Frame) -> (Int, Int) { (frame.left.threshold, frame.right.threshold) }

// The fan is to the east, and its hum arrives in tick 1.
fn thresholds_facing(heading: Direction) -> List<(Int, Int)> {
  frames_alone("..6", robot(0, 0, heading: heading), 2).map(frame => thresholds(frame))
}

test thresholds_facing {
  :north      => [(20, 20), (46, 52)]
  :north_east => [(20, 20), (49, 54)]
  :east       => [(20, 20), (52, 52)]
  :south_east => [(20, 20), (54, 49)]
  :south      => [(20, 20), (52, 46)]
  :south_west => [(20, 20), (49, 44)]
  :west       => [(20, 20), (46, 46)]
  :north_west => [(20, 20), (44, 49)]
}

test "a robot's thresholds follow the hum as it drives over a fan" {
  robots = [robot(4, 0), robot(0, 0, forward, :east)]
  frames = record(Arena.parse("..6.."), Game { robots, ticks: 10 }).of(1)
  expect frames.map(frame => frame.x) == [0, 0, 0, 1, 1, 1, 2, 2, 2, 3]
  expect frames.map(frame => thresholds(frame))
    == [20, 52, 52, 58, 58, 58, 60, 60, 60, 52].map(level => (level, level))
}

test "a chirp is at most 100 dB, and one below 0 leaves just the motors" {
  expect frames_alone(".", robot(0, 0, "set chirp 127"), 2).map(frame => frame.noise) == [44, 100]
  expect frames_alone(".", robot(0, 0, "set chirp -5"), 2).map(frame => frame.noise) == [44, 44]
}

test "a frozen robot chirps, and its motors sound as they do at rest" {
  robots = [robot(0, 0, "{forward}\nmul chirp frozen 30", :east)]
  frames = record(Arena.parse("....."), Game { robots, ticks: 8, freeze_ticks: 4 }).of(0)
  expect frames.map(frame => frame.noise) == [44, 90, 60, 44, 72, 72, 72, 72]
  expect frames.find_where(frame => frame.place() == at(1, 0)) == 6
}

test "a batch gives each game's own result, in order" {
  arena = Arena.parse("......\n......")
  restless = "random left_wheel 8\nrandom right_wheel 8\nwait 5"
  robots = [robot(0, 0, restless, :east), robot(3, 1, restless, :east)]
  batch = List.filled_by(6, seed => Game { robots, ticks: 200, seed })
  replays = record_all(arena, batch)
  expect replays == batch.map(game => record(arena, game)) and replays[0] != replays[1]
  expect play_all(arena, batch) == replays.map(played => played.outcome)
  expect play_all(arena, []).is_empty()
}

test "a batch names its first bad game" {
  arena = Arena.parse(".#")
  batch = [0, 1, 1].map(x => Game { robots: [robot(x, 0, heading: :east)], ticks: 1 })
  expect play_all(arena, batch) fails BatchError { game: 1, error: :not_on_floor(0) }
  _ = record_all(arena, batch) catch error {
    expect "{error}" == "game 1: robot 0 starts in a wall, or outside the arena"
    return
  }

  expect false
}

// What a player is told about a bad arena, program or game.
fn complaint(drawing: Str, bytes: [u8], first_it: Size) -> Text {
  arena = Arena.parse(drawing, max_tiles: 4) catch error { return "{error}" }
  program = Program.load(bytes) catch error { return "{error}" }
  robots = [0, 0].map(x => Robot { program, place: Place { x, y: 0 } })
  _ = play(arena, Game { robots, ticks: 1, first_it }) catch error { return "{error}" }
  "none"
}

test complaint {
  "", [], 0                         => "the drawing has no tiles"
  "..\n.", [], 0                    => "row 1 isn't as long as row 0"
  ".x", [], 0                       => "the symbol at x 1, y 0 isn't . ~ # or 1 to 9"
  ".....", [], 0                    => "the drawing has more tiles than max_tiles, which is 4"
  ".", [0], 0                       => "the instruction at byte 0 has fewer than 4 bytes"
  ".", [0, 0, 0, 0, 99, 0, 0, 0], 0 => "the instruction at byte 4 has an unknown opcode"
  ".", [], 2                        => "first_it isn't one of the robots"
  ".", [], 0                        => "robot 1 starts on another robot's tile"
}

test "an arena that's all wall has no path, and no room for a robot" {
  (arena, place) = (Arena.parse("#"), Place { x: 0, y: 0 })
  expect arena.sound_path(place, place) is none
  game = Game { robots: [Robot { program: Program.load([]), place }], ticks: 1 }
  expect play(arena, game) fails :not_on_floor(0)
}
