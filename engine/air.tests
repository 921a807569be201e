import ./floor { Direction, Floor }

// The air for one game.
fn air_for(paths: Paths, starts: [Spot], ticks: Size) -> Air {
  Air.new(
    paths,
    List.filled(starts.size, Seat { game: 0, first: 0, end: starts.size }),
    starts,
    ticks,
  )
}

// Tests keep no history.
fn unknown() -> ProofOnly<History> { proof_only(History { seats: [], starts: [], length: 0 }) }

// Has robots make their noises, each a spot and a loudness, and returns what reaches their ears.
fn Air.sound(
  edit self,
  paths: Paths,
  tick: Size,
  noises: [(Int, Int)],
  heading: Direction,
) -> StereoRows {
  var bodies = Bodies { count: noises.size }, loudnesses: Row<Level> = [0; page_size]
  for lane, (spot, loudness) in noises {
    (bodies.spots[lane], bodies.headings[lane]) = (u16(spot), u16(Int(heading)))
    loudnesses[lane] = u16(loudness)
  }

  var loudest = StereoRows {}
  bodies.stepped.pick(bodies.count, lanes.every_lane)
  @emit(0, tick, bodies.spots[..bodies.count], loudnesses, proof_only(paths), unknown())
  @listen(paths, 0, tick, bodies, edit loudest, unknown())
  loudest
}

// Two robots in a corridor. The source chirps once, and this returns the ticks at which it's heard.
fn ticks_heard(
  source_at: fn(Int) -> Int,
  listener_at: fn(Int) -> Int,
  chirp_tick: Int,
) -> List<Int> {
  paths = Paths.new(Floor.parse(".".repeat(100)))
  var air = air_for(paths, [u16(source_at(0)), u16(listener_at(0))], 150), heard = List<Int>()
  for tick in 0..150 {
    noises = [(source_at(tick), if tick == chirp_tick { 90 } else { 0 }), (listener_at(tick), 90)]
    if air.sound(paths, tick, noises, :east).left[1] > 0 { heard.push(tick) }
  }

  heard
}

test "a chirp arrives exactly when its delay has passed, even after the ring has wrapped" {
  distance = each(1, 2, 3, 20, 99)
  chirp_tick = each(0, 63, 64, 90)
  expect ticks_heard(_ => 0, _ => distance, chirp_tick) == [chirp_tick + (distance + 1) / 2]
}

test "a listener that runs away hears a chirp later" {
  // After 20 ticks, the sound and the listener have both got to tile 40.
  expect ticks_heard(_ => 0, tick => min(20 + tick, 99), 0).first() == 20
}

test "a chirp comes from where it was made, and not from where its maker has gone" {
  expect ticks_heard(tick => min(tick, 39), _ => 40, 0) == [20]
}

test "no chirp is skipped as two robots close in" {
  chirp_tick = each(0..50)
  heard = ticks_heard(tick => min(tick, 49), tick => max(99 - tick, 50), chirp_tick)
  expect heard.size == 1 and heard[0] > chirp_tick
}

test "a steady noise has no gaps as two robots part" {
  paths = Paths.new(Floor.parse(".".repeat(100)))
  var air = air_for(paths, [49, 50], 49)
  for tick in 0..49 {
    loudest = air.sound(paths, tick, [(49 - tick, 90), (50 + tick, 0)], :east)
    expect (loudest.left[1] > 0) == (tick > 0)
  }
}

test "the loudest noise drowns the others, and none comes from a sealed room" {
  paths = Paths.new(Floor.parse("...#."))
  var air = air_for(paths, [0, 1, 2, 3], 10)
  for tick in 0..10 {
    loudest = air.sound(paths, tick, [(0, 100), (1, 40), (2, 60), (3, 100)], :north_east)
    expect loudest.right[0] == if tick == 0 { 0 } else { 60 - 6 }
  }
}

test "a delay that needs two bytes is kept to as a listener walks across the first byte's limit" {
  paths = Paths.new(Floor.parse(".".repeat(530)))
  (start, pace) = each((500, 1), (529, -1))
  var air = air_for(paths, [0, u16(start)], 280), heard = List<Int>(), due = List<Int>()
  for tick in 0..280 {
    listener = start + pace * (tick - 240).clamp(0, 29)
    noises = [(0, if tick == 0 { 100 } else { 0 }), (listener, 0)]
    if air.sound(paths, tick, noises, :west).left[1] > 0 { heard.push(tick) }
    if 2 * tick >= listener { due.push(tick) }
  }

  expect heard.first() == due.first() and heard.size > 0
}
