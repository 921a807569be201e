import earshot { Arena, Frame, Game, Place, Program, Robot }
import random
import ./plain_game
import ./samples { Sample }

fn expect_plain_result(sample: Sample) {
  arena = Arena.parse(sample.drawing)
  expected = plain_game.record(sample)
  replay = earshot.record(arena, sample.game())
  for tick in 0..sample.ticks { expect (tick, replay.at(tick)) == (tick, expected.at(tick)) }
  expect replay.outcome == expected.outcome
  expect earshot.play(arena, sample.game()) == expected.outcome
}

test "a game plays out just as the plain version does" (seed: Int) {
  expect_plain_result(samples.any_sample(seed))
}

test "so does a class's game, which fills more than one vector" {
  set_time_limit(120s)
  var rng = random.new(1)
  drawing = samples.drawing_of(edit rng, 14, 9, walls: 2)
  expect_plain_result(samples.sample_on(edit rng, drawing, 35, seed: 1, ticks: 60))
}

test "so does a game whose robots fill more than one page" {
  set_time_limit(120s)
  var rng = random.new(2)
  sample = samples.sample_on(edit rng, samples.pens, 270, seed: 2, ticks: 20)
  expect_plain_result(Sample { ..sample, first_it: each(0, 269) })
}

test "a robot's place in the list makes no difference" (seed: Int) {
  sample = samples.any_sample(seed)
  arena = Arena.parse(sample.drawing)
  game = sample.game()
  var order = List.filled_by(game.robots.size, index => index), rng = random.new(seed)
  rng.shuffle(edit order)
  first_it = order.find(game.first_it) else panic("the order has every robot")
  shuffled = Game { ..game, robots: order.map(index => game.robots[index]), first_it }

  before = earshot.record(arena, game)
  after = earshot.record(arena, shuffled)
  for position, index in order { expect after.of(position) == before.of(index) }
}

// This goes by the replay and straight lines alone, so it doesn't depend on any table of paths.
test "nothing is heard faster than sound, or louder than it was made" (seed: Int) {
  sample = samples.any_sample(seed)
  replay = earshot.record(Arena.parse(sample.drawing), sample.game())
  for tick in 0..sample.ticks {
    for listener, frame in replay.at(tick) {
      var loudest_possible: u8 = 0
      for made_at in 0..tick {
        for source, made in replay.at(made_at) {
          if source != listener and tiles_apart(made, frame) <= 2 * (tick - made_at) {
            loudest_possible = max(loudest_possible, made.noise)
          }
        }
      }

      expect max(frame.left.arrived, frame.right.arrived) <= loudest_possible
    }
  }
}

test "robots stay out of walls and each other, and only tag a neighbor" (seed: Int) {
  sample = samples.any_sample(seed)
  arena = Arena.parse(sample.drawing)
  replay = earshot.record(arena, sample.game())
  for tick in 1..sample.ticks {
    frames = replay.at(tick)
    expect Set.of(frames.map(frame => frame.place())).size == frames.size
    expect frames.count(frame => frame.is_it) == 1
    for robot, frame in frames {
      before = replay.at(tick - 1)[robot]
      expect tiles_apart(before, frame) <= 1 and has_no_wall(arena, before, frame)
    }
  }

  for tag in replay.outcome.tags {
    frames = replay.at(tag.tick)
    expect tiles_apart(frames[tag.tagger], frames[tag.tagged]) == 1
    expect has_no_wall(arena, frames[tag.tagger], frames[tag.tagged])
  }
}

fn tiles_apart(a: Frame, b: Frame) -> Int { max((Int(a.x) - b.x).abs(), (Int(a.y) - b.y).abs()) }

fn has_no_wall(arena: Arena, a: Frame, b: Frame) -> Bool {
  [a.x, b.x].all(x => [a.y, b.y].all(y => arena.tile(Place { x, y }) is not :wall))
}

test "any bytes that load can be played" (words: List<(u8, u8, u8, u8)>) {
  // Most instructions would be refused, so this keeps the ones that aren't.
  var bytes = List<u8>()
  for (opcode, x, y, z) in words {
    longer = bytes + [opcode % 15, x, y, z]
    _ = Program.load(longer) catch _ { continue }
    bytes = longer
  }

  program = Program.load(bytes)
  robots = [0, 3].map(x => Robot { program, place: Place { x, y: 0 } })
  outcome = earshot.play(Arena.parse(".~.5\n.#.."), Game { robots, ticks: 100 })
  expect outcome.ticks_as_it.sum() == 100
}

test "games of different sizes and lengths don't affect each other in a batch" (seed: Int) {
  sample = samples.any_sample(seed)
  arena = Arena.parse(sample.drawing)
  whole = sample.game()
  var rng = random.new(seed), batch = List<Game>()
  for _ in 0..12 {
    count = max(whole.robots.size - rng.below(2), 1)
    robots = rng.sample(whole.robots, count)
    ticks = rng.between(40, 60)
    batch.push(Game { ..whole, robots, ticks, first_it: rng.below(count), seed: rng.below(99) })
  }

  replays = batch.map(game => earshot.record(arena, game))
  expect earshot.record_all(arena, batch) == replays
  expect earshot.play_all(arena, batch) == replays.map(replay => replay.outcome)
}
