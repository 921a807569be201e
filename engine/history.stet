// The first rule of sound, in terms of all the noises that a heat has made. None of this is built.
// Claims hold air.stet to it.
import ./decibels { Level }
import ./paths { Paths, Spot }
import ./seats { Seat }

// A robot's noise in one tick, and where it stood.
pub data Sound { spot: Spot, loudness: Level }

// `ticks` has each robot's sound for each tick so far, and there will be at most `length` of them.
pub spec data History {
  seats: List<Seat>,
  starts: List<Spot>,
  length: Int,
  ticks: List<List<Sound>> = [],
}

pub spec fn History.followed_by(self, sounds: [Sound]) -> History {
  History { ..self, ticks: @ticks + [sounds] }
}

pub spec fn History.sound(self, tick: Int, robot: Int) -> Sound {
  is_known = 0 <= tick < @ticks.size and 0 <= robot < @ticks[tick].size
  if is_known { @ticks[tick][robot] } else { Sound { spot: 0, loudness: 0 } }
}

// Where a robot stood as a tick began.
pub spec fn History.spot_before(self, tick: Int, robot: Int) -> Spot {
  if tick == 0 { @starts.get(robot) else 0 } else { @sound(tick - 1, robot).spot }
}

// The source is another robot in the listener's game, and they didn't start sealed from each other.
pub spec fn History.can_hear(self, table: Paths, listener: Int, source: Int) -> Bool {
  0 <= listener < @seats.size
    and @seats[listener].first <= source < min(@seats[listener].end, @seats.size)
    and source != listener
    and table.has_path(@spot_before(0, listener), @spot_before(0, source))
}

// By this tick, a noise's delay had passed, from where it was made to where the listener then
// stood. None arrives in the tick that it's made.
pub spec fn History.has_reached(
  self,
  table: Paths,
  listener: Int,
  source: Int,
  made_at: Int,
  tick: Int,
) -> Bool {
  @can_hear(table, listener, source)
    and 0 <= made_at < tick
    and made_at + table.delay(@sound(tick, listener).spot, @sound(made_at, source).spot) <= tick
}

// A noise's own delay has passed, in one of the ticks so far.
pub spec fn History.has_arrived(
  self,
  table: Paths,
  listener: Int,
  source: Int,
  made_at: Int,
) -> Bool {
  opaque

  any tick in 0..@ticks.size { @has_reached(table, listener, source, made_at, tick) }
}

// As this tick began, the listener was still waiting for this noise, or for one before it.
pub spec fn History.was_awaited(
  self,
  table: Paths,
  listener: Int,
  source: Int,
  made_at: Int,
  tick: Int,
) -> Bool {
  opaque

  any earlier in 0..=made_at { not @has_reached(table, listener, source, earlier, tick - 1) }
}

// A level in the last tick is silence, or at most what's left of a noise that has arrived, after
// the loss on its path to where the listener now stands. A noise stops counting in the tick after
// the next one arrives, so an old chirp can't stand in for one that's on its way.
pub spec fn History.accounts_for(self, table: Paths, listener: Int, level: Int) -> Bool {
  opaque

  now = @ticks.size - 1
  level == 0 or any source in 0..@seats.size {
    any made_at in 0..now {
      @has_arrived(table, listener, source, made_at)
        and @was_awaited(table, listener, source, made_at + 1, now)
        and level <= @left_of(table, listener, @sound(made_at, source))
    }
  }
}

// What's left of a noise where the listener stands in the last tick, before its ears' shadows.
pub spec fn History.left_of(self, table: Paths, listener: Int, noise: Sound) -> Int {
  max(Int(noise.loudness) - table.loss(@sound(@ticks.size - 1, listener).spot, noise.spot), 0)
}

// A check on the rule itself. Two robots stand 20 ticks and 32 dB apart, and robot 1's motors make
// 44 dB in ticks 28 and 29. In tick 49, robot 0 can't get more than is left of those, whatever
// chirps came before or are on their way.
pub proof fn far_chirp_has_to_wait(past: History, table: Paths, here: Spot, there: Spot) {
  require past.seats.size == 2, past.ticks.size == 50
  require table.delay(here, there) == 20, table.loss(here, there) == 32
  require every tick in 0..50 {
    past.sound(tick, 0).spot == here and past.sound(tick, 1).spot == there
  }

  require past.sound(28, 1).loudness == 44, past.sound(29, 1).loudness == 44
  claim every level in 13..=255 { not past.accounts_for(table, 0, level) }
}

// No noise has arrived before the game begins.
pub proof fn first_noise_is_awaited(past: History, table: Paths, listener: Int, source: Int) {
  claim past.was_awaited(table, listener, source, 0, 0)
}
