// Explains a game's sounds, one question at a time.
//
// A study keeps little more than the replay, and works out each answer from that and the arena. To
// keep the answers would take memory for each pair of robots in each tick.
//
// A step changes a delay by one tick at most. So a robot's noises arrive in the order that they
// were made, and one that has arrived stays arrived, which lets arrivals be found by bisection.
import ./arena { Arena }
import ./decibels { Decibels }
import ./delivery { Delivery, Journey, Tally }
import ./ears { Stereo }
import ./fans { Fan, fans_on }
import ./game { Game }
import ./heat { Activity }
import ./motion { Heading }
import ./paths { Paths, Route, Spot }
import ./question { QuestionError, check_robot, check_tick }
import ./reception { Arrival, FanAtEar, FanSound, Noise, NoiseAtEar, Reception, Threshold, fate_of }
import ./replay { Frame, Replay }

// It borrows its arena, which is too large to copy. There's an activity for each frame.
pub type Study {
  pub readonly replay: Replay,
  arena: read Arena,
  activities: List<Activity>,
  fans: List<Fan>,
  robots: Size,
  ticks: Size,
}

internal fn Study.new(arena: read Arena, game: Game) -> Study {
  from arena
  proved require game.can_start(arena)
  claim result.robots == game.robots.size and result.ticks == game.ticks

  (replay, activities) = heat.run_for_study(arena, game)
  Study {
    replay,
    arena,
    activities,
    fans: fans_on(arena.floor, arena.paths),
    robots: game.robots.size,
    ticks: game.ticks,
  }
}

// What reached a robot in a tick.
pub fn Study.reception(self, robot: Int, tick: Int) -> Reception fails QuestionError {
  claim succeeds == (0 <= robot < @robots and 0 <= tick < @ticks)

  // No noise is listed before its own delay has passed, and nor is a fan.
  claim if succeeds {
    every arrival in result.noises { @is_in_time(arrival, robot, tick) }
  }

  claim if succeeds {
    every fan in result.fans { fan.delay <= tick }
  }

  check_robot(robot, @robots)
  check_tick(tick, @ticks)
  listener = @listener(robot, tick)
  var noises = List<Arrival>()
  for source in 0..@robots {
    if source != robot and @connects(robot, source) { @add_noises(edit noises, listener, source) }
  }

  fans = @fans.filter_map(fan => listener.sound_of(fan, @arena.paths))
  Reception {
    is_asleep: listener.is_asleep,
    left: listener.left,
    right: listener.right,
    noises,
    fans,
  }
}

// It's another robot's noise as the replay has it, and its delay had passed to where this robot
// stood in this tick, or in the one before if it's drawn out.
spec fn Study.is_in_time(self, arrival: Arrival, robot: Int, tick: Int) -> Bool {
  noise = arrival.noise
  by_tick = if arrival.is_drawn_out { tick - 1 } else { tick }
  noise.robot != robot and @has_noise(noise) and @is_due(robot, by_tick, noise.robot, noise.tick)
}

spec fn Study.has_noise(self, noise: Noise) -> Bool {
  @replay.frames.get(noise.tick * @robots + noise.robot) is some(made)
    and made.place() == noise.place
    and made.noise == noise.loudness
}

// By this tick, a noise's delay had passed, from where it was made to where the robot then stood.
spec fn Study.is_due(self, robot: Int, tick: Int, source: Int, made_at: Int) -> Bool {
  opaque

  @replay.frames.get(made_at * @robots + source) is some(made)
    and @replay.frames.get(tick * @robots + robot) is some(there)
    and made_at + @arena.delay(made.place(), there.place()) <= tick
}

// Adds those of one robot's noises that arrive in this tick, or else the one that's drawn out.
fn Study.add_noises(self, edit noises: List<Arrival>, listener: Listener, source: Int) {
  proved require source != listener.robot
  proved require every arrival in noises { @is_in_time(arrival, listener.robot, listener.tick) }
  claim every arrival in noises { @is_in_time(arrival, listener.robot, listener.tick) }

  (robot, tick) = (listener.robot, listener.tick)
  first = bisect(0, tick, made_at => not @has_reached(robot, tick - 1, source, made_at))
  var made_at = first
  while @has_reached(robot, tick, source, made_at) {
    noises.push(@arrival(listener, source, made_at, is_drawn_out: false))
    made_at += 1
  }

  if made_at == first and first > 0 {
    noises.push(@arrival(listener, source, first - 1, is_drawn_out: true))
  }
}

// Where a robot's noise of a tick went, with a delivery for each other robot, in order.
pub fn Study.deliveries(self, robot: Int, tick: Int) -> List<Delivery> fails QuestionError {
  claim succeeds == (0 <= robot < @robots and 0 <= tick < @ticks)

  // The noise is accounted for exactly once at every other robot, and is early at none.
  claim if succeeds {
    every each in result { @can_deliver(each.journey, each.robot, robot, tick) }
  }

  claim if succeeds {
    result.size == @robots - 1 and every at, each in result { each.robot == at + Int(at >= robot) }
  }

  check_robot(robot, @robots)
  check_tick(tick, @ticks)
  var deliveries = List<Delivery>()
  for other in 0..@robots {
    invariant deliveries.size == other - Int(other > robot)

    if other != robot {
      deliveries.push(Delivery { robot: other, journey: @journey(other, robot, tick) })
    }
  }

  deliveries
}

// If it has a first arrival, that's of this very noise, and no sooner than its delay allows.
spec fn Study.can_deliver(self, journey: Journey, robot: Int, source: Int, made_at: Int) -> Bool {
  :arrived(tick, arrival) = journey else return true
  arrival.noise.robot == source
    and arrival.noise.tick == made_at
    and not arrival.is_drawn_out
    and @is_in_time(arrival, robot, tick)
}

// How well a robot heard another, with one count at each ear for each of the game's ticks.
pub fn Study.tally(self, robot: Int, source: Int) -> Tally fails QuestionError {
  claim succeeds == (0 <= robot < @robots and 0 <= source < @robots and robot != source)
  claim if succeeds {
    result.left.total() == @ticks and result.right.total() == @ticks
  }

  check_robot(robot, @robots)
  check_robot(source, @robots)
  if robot == source { fail QuestionError.same_robot(robot) }
  var tally = Tally {}
  for made_at in 0..@ticks { tally.add(@journey(robot, source, made_at)) }
  tally
}

fn Study.journey(self, robot: Int, source: Int, made_at: Int) -> Journey {
  proved require robot != source and made_at < @ticks
  claim @can_deliver(result, robot, source, made_at)

  if not @connects(robot, source) { return :no_path }
  tick = bisect(made_at + 1, @ticks, tick => @has_reached(robot, tick, source, made_at))
  if tick == @ticks { return :on_its_way }
  :arrived(tick, @arrival(@listener(robot, tick), source, made_at, is_drawn_out: false))
}

fn Study.frame(self, robot: Int, tick: Int) -> Frame { @replay.frames[tick * @robots + robot] }

fn Study.activity(self, robot: Int, tick: Int) -> Activity { @activities[tick * @robots + robot] }

fn Study.spot(self, robot: Int, tick: Int) -> Spot { @arena.spot(@frame(robot, tick).place()) }

// A robot can't leave its room, so any tick would give the same answer.
fn Study.connects(self, robot: Int, source: Int) -> Bool {
  @arena.paths.connects(@spot(robot, 0), @spot(source, 0))
}

// Whether a noise's delay has passed by some tick, to where a robot stands then. Two robots are a
// tile apart at least, so no noise arrives in the tick that it's made.
fn Study.has_reached(self, robot: Int, tick: Int, source: Int, made_at: Int) -> Bool {
  claim result == (made_at < tick and @is_due(robot, tick, source, made_at))

  made_at < tick
    and made_at + @arena.paths.route(@spot(robot, tick), @spot(source, made_at)).delay <= tick
}

// The first number from `start` up to `end` that passes a test, or else `end`. The numbers that
// pass have to come after all those that don't.
inline fn bisect(start: Int, end: Int, passes: fn(Int) -> Bool) -> Int {
  var low = start, high = end
  while low < high {
    invariant (low == start or not passes(low - 1)) and (high == end or passes(high))

    middle = low + (high - low) / 2
    if passes(middle) { high = middle } else { low = middle + 1 }
  }

  low
}

// A robot in one tick, with all that decides what becomes of a sound there.
data Listener {
  robot: Size,
  tick: Size,
  spot: Spot,
  heading: Heading,
  is_asleep: Bool,
  left: Threshold,
  right: Threshold,
  loudest: Stereo,
}

fn Study.listener(self, robot: Int, tick: Int) -> Listener {
  (frame, spot) = (@frame(robot, tick), @spot(robot, tick))
  heading = u16(Int(frame.heading))
  hum = @arena.hum.at(spot, heading, tick)
  Listener {
    robot,
    tick,
    spot,
    heading,
    is_asleep: @activity(robot, tick).is_asleep,
    left: Threshold.of(hum.left, frame.noise),
    right: Threshold.of(hum.right, frame.noise),
    loudest: Stereo { left: frame.left.arrived, right: frame.right.arrived },
  }
}

fn Study.arrival(
  self,
  listener: Listener,
  source: Int,
  made_at: Int,
  is_drawn_out: Bool,
) -> Arrival {
  claim result.noise.robot == source and result.noise.tick == made_at and @has_noise(result.noise)
  claim result.is_drawn_out == is_drawn_out

  made = @frame(source, made_at)
  is_chirp = @activity(source, made_at).is_chirping
  route = @arena.paths.route(listener.spot, @spot(source, made_at))
  (shadows, levels) = listener.at_ears(made.noise, route)
  left = fate_of(levels.left, listener.left, listener.loudest.left, listener.is_asleep)
  right = fate_of(levels.right, listener.right, listener.loudest.right, listener.is_asleep)
  Arrival {
    noise: Noise {
      robot: source,
      tick: made_at,
      place: made.place(),
      loudness: made.noise,
      is_chirp,
    },
    is_drawn_out,
    delay: route.delay,
    loss: u8(route.loss),
    left: NoiseAtEar { shadow: shadows.left, level: levels.left, fate: left },
    right: NoiseAtEar { shadow: shadows.right, level: levels.right, fate: right },
  }
}

// Returns none unless the fan has a path, and its delay has passed.
inline fn Listener.sound_of(self, fan: Fan, table: Paths) -> FanSound? {
  route = table.route(@spot, fan.spot)
  if not table.connects(@spot, fan.spot) or route.delay > @tick { return none }
  (shadows, levels) = @at_ears(fan.loudness, route)
  FanSound {
    place: fan.place(),
    loudness: fan.loudness,
    delay: route.delay,
    loss: u8(route.loss),
    left: FanAtEar { shadow: shadows.left, level: levels.left },
    right: FanAtEar { shadow: shadows.right, level: levels.right },
  }
}

// The ears' shadows for a sound that comes by some route, and the levels that are left.
inline fn Listener.at_ears(self, loudness: Decibels, route: Route) -> (Stereo, Stereo) {
  shadows = ears.shadows_at(@heading, route.bearings)
  level = decibels.faded(loudness, u8(route.loss))
  (left, right) = (decibels.faded(level, shadows.left), decibels.faded(level, shadows.right))
  (shadows, Stereo { left, right })
}
