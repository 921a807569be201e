const still = ""
const forward = "set left_wheel 7\nset right_wheel 7"

fn robot(source: Str, x: Int, y: Int, heading: Direction = :east) -> Robot {
  Robot { program: Program.load(assemble(source)), place: Place { x, y }, heading }
}

fn tags_in(drawing: Str, robots: [Robot], ticks: Size) -> List<Tag> {
  play(Arena.parse(drawing), Game { robots, ticks, freeze_ticks: 10 }).tags
}

test "the robot that's it waits, and then drives into another and tags it" {
  robots = [robot(forward, 0, 0), robot(still, 8, 0)]
  outcome = play(Arena.parse("........."), Game { robots, ticks: 70 })

  // It's frozen for ticks 0 to 39, and seven steps take 20 more.
  expect outcome.tags == [Tag { tick: 59, tagger: 0, tagged: 1, place: Place { x: 8, y: 0 } }]
  expect outcome.ticks_as_it == [59, 11]
}

test "a tagged robot can't tag back until it has thawed" {
  tags = tags_in("..", [robot(still, 0, 0), robot(still, 1, 0)], 40)
  expect tags.map(tag => (tag.tick, tag.tagged)) == [(10, 1), (21, 0), (32, 1)]
}

test "there's no tag through a wall" {
  expect tags_in(".#.", [robot(forward, 0, 0), robot(forward, 2, 0, :west)], 50).is_empty()
  expect tags_in(".#\n#.", [robot(forward, 0, 0, :south_east), robot(still, 1, 1)], 50).is_empty()
}

test "a program acts on a sound, unless a fan masks it" {
  listener = robot("wait 10\nif_equal left_ear 0 end\n{forward}\nend:", 1, 0)
  robots = [listener, robot(still, 5, 0)]
  expect tags_in("......", robots, 50).size > 0
  expect tags_in("6.....", robots, 50).is_empty()
}

test "a game with a bad start is refused" {
  arena = Arena.parse("..#")
  first = robot(still, 0, 0)
  expect play(arena, Game { robots: [], ticks: 1 }) fails :first_it_is_missing
  expect play(arena, Game { robots: [first], ticks: 1, first_it: 1 }) fails :first_it_is_missing
  expect play(arena, Game { robots: [first, first], ticks: 1 }) fails :tile_is_taken(1)
  outside = robot(still, each(2, 3, -1, Int.max_value(), Int.min_value()), 0)
  expect play(arena, Game { robots: [first, outside], ticks: 1 }) fails :not_on_floor(1)
}

test "an arena tells what a sound's path does to it" {
  arena = Arena.parse(".....#.")
  from = Place { x: 0, y: 0 }
  expect arena.sound_path(from, Place { x: 4, y: 0 }) == SoundPath { delay: 2, loss: 12 }
  expect arena.sound_path(from, Place { x: each(5, 6, 7, -1), y: 0 }) is none
}
