// Who bumps and who gets through, where robots meet beside walls.
import earshot { Arena, Direction, Game, Place, Replay, Robot, Tag }
import ./helpers { at, robot }

// At 7 diagonally or 5 straight, it tries a step at ticks 4, 8, 12 and so on.
fn driver(x: Int, y: Int, heading: Direction, speed: Int, then: Str = "") -> Robot {
  robot(x, y, "set left_wheel {speed}\nset right_wheel {speed}\n{then}", heading)
}

// These two both drive at the tile (1, 1).
fn rivals(then: Str = "") -> List<Robot> {
  [driver(0, 0, :south_east, 7, then), driver(2, 1, :west, 5, then)]
}

// Also checks that two or three robots do the same in every order, alone and in a batch.
fn replay_in_any_order(drawing: Str, robots: [Robot], ticks: Size, first_it: Size = 0) -> Replay {
  arena = Arena.parse(drawing)
  game = Game { robots, ticks, first_it, freeze_ticks: 0 }
  replay = earshot.record(arena, game)

  var orders = List<List<Int>>()
  for shift in 0..robots.size {
    order = List.filled_by(robots.size, index => (index + shift) % robots.size)
    orders.append([order, order.reversed()])
  }

  batch = orders.map(order => Game {
    ..game,
    robots: order.map(index => robots[index]),
    first_it: order.find(first_it) else panic("the order has every robot"),
  })

  for number, batched in earshot.record_all(arena, batch) {
    expect batched == earshot.record(arena, batch[number])
    for position, index in orders[number] { expect batched.of(position) == replay.of(index) }
  }

  replay
}

// The tick at which a robot came to each place, beginning with its start.
fn trail(replay: Replay, robot: Size) -> List<(Int, Place)> {
  var stops = List<(Int, Place)>()
  for tick, frame in replay.of(robot) { stops.push((tick, frame.place())) }
  stops.dedup_by(stop => stop.1)
  stops
}

fn expect_nobody_to_move(drawing: Str, robots: [Robot]) {
  replay = replay_in_any_order(drawing, robots, 60)
  for index, robot in robots { expect trail(replay, index) == [(0, robot.place)] }
}

test "a robot in a sealed room keeps nobody off a tile" {
  replay = replay_in_any_order(".##\n#..", rivals(), 60)
  expect trail(replay, 0) == [(0, at(0, 0))]
  expect trail(replay, 1) == [(0, at(2, 1)), (4, at(1, 1))]
  expect replay.outcome.tags.is_empty()
}

test "a robot that a wall's corner stops feels a bump, and the one that gets the tile doesn't" {
  replay = replay_in_any_order(".#.\n...", rivals("mul chirp bumped 90"), 8, first_it: 1)
  expect trail(replay, 0) == [(0, at(0, 0))]
  expect replay.of(0).find_where(frame => frame.noise == 90) == 5
  expect trail(replay, 1) == [(0, at(2, 1)), (4, at(1, 1))]
  expect replay.of(1).map(frame => frame.noise) == [44, 64, 64, 64, 64, 64, 64, 64]
}

test "a robot that backs into a wall's corner keeps nobody off a tile" {
  robots = [driver(0, 0, :north_west, -7), driver(1, 2, :north, 5)]
  replay = replay_in_any_order("..\n#.\n..", robots, 8)
  expect trail(replay, 0) == [(0, at(0, 0))]
  expect trail(replay, 1) == [(0, at(1, 2)), (4, at(1, 1))]
}

test "a robot behind a wall can't hold off the one that's it" {
  outcome = replay_in_any_order(".#.\n...", rivals() + [robot(0, 1)], 5, first_it: 1).outcome
  expect outcome.tags == [Tag { tick: 4, tagger: 1, tagged: 2, place: at(0, 1) }]
  expect outcome.ticks_as_it == [0, 4, 1]
}

test "a robot that a wall stops still has its own tile" {
  expect_nobody_to_move(".#\n..", [driver(0, 0, :south_east, 7), driver(0, 1, :north, 5)])
}

test "two robots that want a tile both bump, though a wall stops a third" {
  expect_nobody_to_move(".#.\n...\n#.#", rivals() + [driver(1, 2, :north, 5)])
}

test "a robot that another robot stops still wants its tile" {
  expect_nobody_to_move("...\n...", rivals() + [driver(1, 0, :south_west, 7)])
}
