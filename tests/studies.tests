// What a study says of some small games.
import earshot {
  Arena, Arrival, Delivery, Direction, EarTally, FanAtEar, FanSound, Fate, Game, Masker, Noise,
  NoiseAtEar, QuestionError, Study, Tally, Threshold,
}
import ./helpers { at, forward, robot, ticks_asleep }

// The one noise that's at robot 0 in a tick.
fn only_noise(study: Study, tick: Int) -> Arrival {
  noises = study.reception(0, tick).noises
  expect noises.size == 1
  noises[0]
}

fn levels(arrival: Arrival) -> (Int, Int) { (arrival.left.level, arrival.right.level) }

fn at_both(arrival: Arrival, fate: Fate) -> Bool {
  arrival.left.fate == fate and arrival.right.fate == fate
}

fn both_ears(tally: EarTally) -> Tally { Tally { left: tally, right: tally } }

test "a chirp drowns a robot's motors" {
  arena = Arena.parse(".........")
  robots = [robot(4, 0), robot(0, 0, "set chirp 80\nwait 100"), robot(8, 0)]
  study = earshot.study(arena, Game { robots, ticks: 6 })

  quiet = study.reception(0, 1)
  expect quiet.left == Threshold { room: 20, fans: 0, own_noise: 19 } and quiet.right == quiet.left
  expect quiet.left.masker() == :room and quiet.noises.is_empty() and quiet.fans.is_empty()

  [chirp, motors] = study.reception(0, 3).noises else panic("there are two noises")
  expect chirp == Arrival {
    noise: Noise { robot: 1, tick: 1, place: at(0, 0), loudness: 80, is_chirp: true },
    is_drawn_out: false,
    delay: 2,
    loss: 12,
    left: NoiseAtEar { shadow: 2, level: 66, fate: :heard },
    right: NoiseAtEar { shadow: 8, level: 60, fate: :heard },
  }

  expect motors.noise == Noise { robot: 2, tick: 1, place: at(8, 0), loudness: 44, is_chirp: false }
  expect levels(motors) == (24, 30) and at_both(motors, :drowned)

  [near, far] = study.deliveries(1, 1) else panic("there are two other robots")
  expect near == Delivery { robot: 0, journey: :arrived(3, chirp) }
  expect far.robot == 2
    and far.journey is :arrived(5, there)
    and levels(there) == (60, 54)
    and at_both(there, :heard)
  expect study.deliveries(1, 4) == [0, 2].map(robot => Delivery { robot, journey: :on_its_way })

  expect study.tally(0, 2).left == EarTally { drowned: 4, on_their_way: 2 }
  expect study.tally(0, 2).right == EarTally { heard: 3, drowned: 1, on_their_way: 2 }
}

test "a sleeping program misses chirps" {
  arena = Arena.parse(".....")
  robots = [robot(0, 0, "wait 3", :east), robot(4, 0, "set chirp 80")]
  study = earshot.study(arena, Game { robots, ticks: 9 })
  expect ticks_asleep(study, 0) == [1, 2, 5, 6]
  for tick in 3..9 {
    chirp = only_noise(study, tick)
    expect chirp.noise.is_chirp and levels(chirp) == (66, 66)
    expect at_both(chirp, if tick is 5 | 6 { :missed } else { :heard })
  }

  expect study.tally(0, 1) == both_ears(EarTally { heard: 4, missed: 3, on_their_way: 2 })
}

// The engine lets most of these doze, which isn't sleep.
test "a program with no long wait is never asleep" {
  arena = Arena.parse("..")
  source =
    each("", "wait 1", "wait 0", "wait -5", "wait a", "top: jump top", "top: wait 1\njump top")
  study = earshot.study(arena, Game { robots: [robot(0, 0, source)], ticks: 9 })
  expect ticks_asleep(study, 0).is_empty()
}

test "a fan masks a robot's motors once its own sound has come" {
  arena = Arena.parse("..........6")
  study = earshot.study(arena, Game { robots: [robot(4, 0), robot(0, 0)], ticks: 6 })
  expect study.reception(0, 2).fans.is_empty()
  expect levels(only_noise(study, 2)) == (30, 24) and at_both(only_noise(study, 2), :heard)

  (left, right) = (FanAtEar { shadow: 8, level: 37 }, FanAtEar { shadow: 2, level: 43 })
  expect study.reception(0, 3).fans
    == [FanSound { place: at(10, 0), loudness: 60, delay: 3, loss: 15, left, right }]
  expect at_both(only_noise(study, 3), :masked(:fans))
  expect study.tally(0, 1) == both_ears(EarTally { heard: 1, masked_by_fans: 3, on_their_way: 2 })
}

test "fans are listed in reading order, even a faded one, but none that has no path" {
  arena = Arena.parse("5...1#9\n7....##")
  study = earshot.study(arena, Game { robots: [robot(0, 0)], ticks: 3 })
  expect study.reception(0, 0).fans.map(fan => (fan.delay, fan.left.level)) == [(0, 50)]
  expect study.reception(0, 2).fans.map(fan => (fan.loudness, fan.left.level))
    == [(50, 50), (10, 0), (70, 62)]
}

test "a robot's own chirp masks what it would hear" {
  arena = Arena.parse(".....")
  source = "wait 1\nset chirp 55\nwait 1\nset chirp 56\nwait 1\nset chirp 45\nwait 100"
  study = earshot.study(arena, Game { robots: [robot(0, 0, source, :east), robot(4, 0)], ticks: 5 })
  thresholds = [2, 3, 4].map(tick => study.reception(0, tick).left)
  expect thresholds.map(threshold => threshold.own_noise) == [30, 31, 20]
  expect thresholds.map(threshold => threshold.masker()) == [:own_noise, :own_noise, :room]
  for (tick, fate) in [(2, Fate.heard), (3, :masked(:own_noise)), (4, :missed)] {
    expect levels(only_noise(study, tick)) == (30, 30) and at_both(only_noise(study, tick), fate)
  }
}

test "as a robot closes in, one of its noises drowns another" {
  arena = Arena.parse("............")
  robots = [robot(0, 0, heading: :east), robot(7, 0, forward, :west)]
  study = earshot.study(arena, Game { robots, ticks: 12 })
  [older, newer] = study.reception(0, 6).noises else panic("there are two noises")
  expect older.noise == Noise { robot: 1, tick: 2, place: at(7, 0), loudness: 72, is_chirp: false }
  expect older.delay == 4 and levels(older) == (54, 54) and at_both(older, :drowned)
  expect newer.noise == Noise { robot: 1, tick: 3, place: at(6, 0), loudness: 72, is_chirp: false }
  expect newer.delay == 3 and levels(newer) == (55, 55) and at_both(newer, :heard)
  expect study.tally(0, 1) == both_ears(EarTally { heard: 8, drowned: 2, on_their_way: 2 })
}

test "as a robot drives away, its noise is drawn out" {
  arena = Arena.parse("............")
  robots = [robot(0, 0, heading: :east), robot(4, 0, forward, :east)]
  study = earshot.study(arena, Game { robots, ticks: 8 })
  first = only_noise(study, 4)
  expect first.noise.tick == 2 and not first.is_drawn_out
  expect levels(first) == (58, 58) and at_both(first, :heard)
  expect only_noise(study, 5) == Arrival { ..first, is_drawn_out: true }
  expect study.deliveries(1, 2) == [Delivery { robot: 0, journey: :arrived(4, first) }]
  expect study.tally(0, 1) == both_ears(EarTally { heard: 5, on_their_way: 3 })
}

test "a noise that's slept through is tallied as missed, though it's then heard drawn out" {
  arena = Arena.parse("............")
  robots = [robot(0, 0, "wait 5", :east), robot(4, 0, forward, :east)]
  study = earshot.study(arena, Game { robots, ticks: 6 })
  expect at_both(only_noise(study, 4), :missed)
  expect only_noise(study, 5).is_drawn_out and at_both(only_noise(study, 5), :heard)
  expect study.tally(0, 1) == both_ears(EarTally { missed: 3, on_their_way: 3 })
}

test "rugs fade a robot's motors but not its chirp, and a wall stops both" {
  arena = Arena.parse(".{"~".repeat(20)}.#.")
  robots = [robot(0, 0, heading: :east), robot(21, 0, "set chirp 100\nwait 100"), robot(23, 0)]
  study = earshot.study(arena, Game { robots, ticks: 13 })
  (motors, chirp) = (only_noise(study, 11), only_noise(study, 12))
  expect motors.noise.tick == 0 and motors.loss == 46 and at_both(motors, :faded)
  expect chirp.noise.is_chirp and levels(chirp) == (52, 52) and at_both(chirp, :heard)
  for (tick, arrival) in [(0, motors), (1, chirp)] {
    expect study.deliveries(1, tick).map(each => each.journey)
      == [:arrived(tick + 11, arrival), :no_path]
  }

  expect study.tally(0, 1) == both_ears(EarTally { faded: 1, heard: 1, on_their_way: 11 })
  expect study.tally(0, 2) == both_ears(EarTally { no_path: 13 })
  expect study.reception(0, 13) fails :no_such_tick(13)
  expect study.reception(3, 0) fails :no_such_robot(3)
}

test "the room masks a far robot's motors, but not its chirp" {
  arena = Arena.parse(".".repeat(21))
  robots = [robot(0, 0, heading: :east), robot(20, 0, "set chirp 60\nwait 100")]
  expect earshot.study(arena, Game { robots, ticks: 14 }).tally(0, 1)
    == both_ears(EarTally { masked_by_room: 3, heard: 1, on_their_way: 10 })
}

test "a robot that keeps chirping masks all of another's motors" {
  arena = Arena.parse(".....")
  robots = [robot(0, 0, "set chirp 60", :east), robot(4, 0)]
  expect earshot.study(arena, Game { robots, ticks: 6 }).tally(0, 1)
    == both_ears(EarTally { masked_by_own_noise: 4, on_their_way: 2 })
}

test "a noise and a fan that have faded are listed on time, with a loss of at most 255" {
  arena = Arena.parse("{"~".repeat(299)}9")
  robots = [robot(0, 0, heading: :east), robot(299, 0)]
  study = earshot.study(arena, Game { robots, ticks: 151 })
  expect study.reception(0, 149).noises.is_empty() and study.reception(0, 149).fans.is_empty()

  motors = only_noise(study, 150)
  expect (motors.noise.robot, motors.noise.tick) == (1, 0) and at_both(motors, :faded)
  expect motors.delay == 150 and motors.loss == 255 and levels(motors) == (0, 0)

  [fan] = study.reception(0, 150).fans else panic("there's one fan")
  expect fan.place == at(299, 0) and fan.delay == 150 and fan.loss == 255
  expect fan.left.level == 0 and fan.right.level == 0
}

test "equal noises don't drown each other" {
  arena = Arena.parse("...")
  robots = [robot(1, 0), robot(0, 0, "set chirp 80"), robot(2, 0, "set chirp 86")]
  study = earshot.study(arena, Game { robots, ticks: 3 })
  noises = study.reception(0, 2).noises
  expect noises.map(each => (each.left.level, each.left.fate)) == [(78, :heard), (78, :heard)]
  expect noises.map(each => each.right.fate) == [:drowned, :heard]
}

// Whether robot 1's noise of tick 1 is a chirp. If it's "it", it's frozen.
fn is_chirp(drawing: Str, source: Str, first_it: Size) -> Bool {
  arena = Arena.parse(drawing)
  study =
    earshot.study(arena, Game { robots: [robot(0, 0), robot(1, 0, source)], ticks: 3, first_it })
  only_noise(study, 2).noise.is_chirp
}

test is_chirp {
  "..", "set chirp 44", 0                    => false
  "..", "set chirp 45", 0                    => true
  ".~", "set chirp 34", 0                    => false
  ".~", "set chirp 35", 0                    => true
  "..", "set left_wheel -7\nset chirp 58", 0 => false
  "..", "set left_wheel -7\nset chirp 59", 0 => true
  "..", "set left_wheel -7\nset chirp 45", 1 => true
}

fn masker_of(fans: u8, own_noise: u8) -> Masker { Threshold { room: 20, fans, own_noise }.masker() }

test masker_of {
  20, 20 => :room
  20, 19 => :room
  21, 21 => :fans
  30, 29 => :fans
  30, 31 => :own_noise
}

test "a study fails on the same bad starts as recording" {
  arena = Arena.parse("..#")
  expect earshot.study(arena, Game { robots: [], ticks: 1 }) fails :first_it_is_missing
  expect earshot.study(arena, Game { robots: [robot(2, 0)], ticks: 1 }) fails :not_on_floor(0)
  twins = [robot(0, 0), robot(0, 0)]
  expect earshot.study(arena, Game { robots: twins, ticks: 1 }) fails :tile_is_taken(1)
}

test "a question about a robot or a tick that isn't in the game is refused" {
  arena = Arena.parse("...")
  study = earshot.study(arena, Game { robots: [robot(0, 0), robot(2, 0)], ticks: 2 })
  bad = each(2, 3, -1, Int.max_value(), Int.min_value())
  expect study.reception(bad, 0) fails :no_such_robot(bad)
  expect study.reception(0, bad) fails :no_such_tick(bad)
  expect study.deliveries(bad, 0) fails :no_such_robot(bad)
  expect study.deliveries(0, bad) fails :no_such_tick(bad)
  expect study.tally(bad, 0) fails :no_such_robot(bad)
  expect study.tally(0, bad) fails :no_such_robot(bad)
  expect study.tally(bad, bad) fails :no_such_robot(bad)
  expect study.reception(bad, bad) fails :no_such_robot(bad)
}

test "a robot can't be tallied with itself" {
  study = earshot.study(Arena.parse(".."), Game { robots: [robot(0, 0), robot(1, 0)], ticks: 2 })
  expect study.tally(1, 1) fails :same_robot(1)
}

fn refusal_text(error: QuestionError) -> Text { "{error}" }

test refusal_text {
  :no_such_robot(3) => "the game has no robot 3"
  :no_such_tick(-1) => "the game has no tick -1"
  :same_robot(2)    => "robot 2 can't be tallied with itself"
}

test "a game of no ticks has empty tallies, and no tick to ask about" {
  study = earshot.study(Arena.parse(".."), Game { robots: [robot(0, 0), robot(1, 0)], ticks: 0 })
  expect study.tally(0, 1) == Tally {}
  expect study.reception(0, 0) fails :no_such_tick(0)
}
