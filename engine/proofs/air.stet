// What the rings and the cursors know of a heat's history, at each stage of a tick.
part of air

// No noise is on its way for longer than this. A delay's low byte may be anything below its high
// one.
spec fn reach_of(table: Paths) -> Int {
  if table.has_overflows() { table.longest_delay | 255 } else { max(table.longest_delay, 1) }
}

spec fn sound_of(noise: PackedNoise) -> Sound {
  Sound { spot: u16(noise & 0xffff), loudness: u16((noise >> 16) & 0xff) }
}

spec fn short(tick: Int) -> u16 { u16(tick.floor_mod(1 << 16)) }

spec fn Rings.index(self, tick: u16, robot: Int) -> Int { (tick & @tick_mask) * @robots + robot }

spec fn Rings.sound(self, tick: u16, robot: Int) -> Sound {
  sound_of(@noises.get(@index(tick, robot)) else 0)
}

// The rings' size is a power of two, and no noise is still on its way when it's overwritten.
spec fn Rings.are_sized(self, table: Paths, past: History) -> Bool {
  @robots == past.seats.size
    and @tick_mask & (@tick_mask +% 1) == 0
    and @tick_mask >= min(reach_of(table), past.length)
}

// A robot's ring has its latest noises from before tick `end`.
spec fn Rings.remember(self, past: History, robot: Int, end: Int) -> Bool {
  every tick in max(end - 1 - @tick_mask, 0)..end {
    @sound(short(tick), robot) == past.sound(tick, robot)
  }
}

// The parts of one lane's cursor that decide what it lets through, when, and how faded.
data Cursor {
  source: u16,
  is_live: Bool,
  made_at: u16,
  low_delay: u16,
  high_delay: u16,
  next: Sound,
  next_loss: u16,
  last: Sound,
  last_loss: u16,
}

spec fn Cursors.at(self, lane: Int) -> Cursor {
  require 0 <= lane < page_size

  Cursor {
    source: @sources[lane],
    is_live: @is_live[lane] == 1,
    made_at: @made_at[lane],
    low_delay: @next.delays_and_losses[lane] & 255,
    high_delay: @overflows[lane],
    next: Sound { spot: @next.spots[lane], loudness: @next.loudnesses[lane] },
    next_loss: @next.delays_and_losses[lane] >> 8,
    last: Sound { spot: @last.spots[lane], loudness: @last.loudnesses[lane] },
    last_loss: @last.delays_and_losses[lane] >> 8,
  }
}

// How long ago the next noise was made.
spec fn Cursor.age(self, tick: Int) -> Int { short(tick) -% @made_at }

spec fn Cursor.has_arrived(self, tick: Int) -> Bool {
  @is_live and max(@high_delay + @low_delay, 1) <= @age(tick)
}

spec fn Cursor.passed(self) -> Cursor {
  Cursor { ..self, made_at: @made_at +% 1, last: @next, last_loss: @next_loss }
}

// If nothing passes, the last noise still takes the next one's link when they share a spot.
spec fn Cursor.held(self) -> Cursor {
  Cursor { ..self, last_loss: if @last.spot == @next.spot { @next_loss } else { @last_loss } }
}

// What it gives the ears, before their shadows.
spec fn Cursor.level(self) -> Int { max(Int(@last.loudness) - @last_loss, 0) }

// The next noise was still on its way as this tick began, and the last, unless it's silence, is the
// one before it and has arrived. The 16 bits of `made_at` stand for a recent tick.
spec fn Cursor.is_placed(self, table: Paths, past: History, listener: Int, tick: Int) -> Bool {
  if not @is_live { return @last.loudness == 0 }
  made_at = tick - @age(tick)
  past.can_hear(table, listener, @source)
    and @age(tick) <= min(tick, reach_of(table))
    and past.was_awaited(table, listener, @source, made_at, tick)
    and (@last.loudness == 0
      or (@last == past.sound(made_at - 1, @source)
        and past.has_arrived(table, listener, @source, made_at - 1)))
}

// Its copy of the next noise is right.
spec fn Cursor.has_noise(self, past: History, tick: Int) -> Bool {
  not @is_live or @next == past.sound(tick - @age(tick), @source)
}

// Its copies of that noise's delay and loss are right, for a listener on this spot.
spec fn Cursor.has_route(self, table: Paths, spot: Spot) -> Bool {
  @high_delay % 256 == 0
    and (table.has_overflows() or @high_delay == 0)
    and (not @is_live
      or (@low_delay == table.low_delay(spot, @next.spot)
        and @high_delay == table.high_delay(spot, @next.spot)
        and @next_loss == table.loss(spot, @next.spot)))
}

// So is its copy of the last noise's loss.
spec fn Cursor.has_last_loss(self, table: Paths, spot: Spot) -> Bool {
  @last.loudness == 0 or @last_loss == table.loss(spot, @last.spot)
}

// As a tick begins. Only before the first one has the next noise not been made.
spec fn Cursor.is_ready(self, table: Paths, past: History, listener: Int, tick: Int) -> Bool {
  @is_placed(table, past, listener, tick)
    and (@age(tick) == 0 or @has_noise(past, tick))
    and @has_route(table, past.spot_before(tick, listener))
    and @has_last_loss(table, past.spot_before(tick, listener))
}

// Within the history's last tick.
spec fn Cursor.is_current(self, table: Paths, past: History, listener: Int) -> Bool {
  tick = past.ticks.size - 1
  @is_placed(table, past, listener, tick)
    and @has_noise(past, tick)
    and @has_route(table, past.sound(tick, listener).spot)
    and @has_last_loss(table, past.sound(tick, listener).spot)
}

proof fn passes_in_time(cursor: Cursor, table: Paths, past: History, listener: Int) {
  spec tick = past.ticks.size - 1

  require cursor.is_placed(table, past, listener, tick), cursor.has_noise(past, tick)
  require cursor.has_route(table, past.sound(tick, listener).spot), cursor.has_arrived(tick)

  claim cursor.passed().is_placed(table, past, listener, tick)
  claim cursor.passed().age(tick) == cursor.age(tick) - 1
}

// The last noise accounts for an ear that has got no more than is left of it.
proof fn offers_in_time(
  cursor: Cursor,
  table: Paths,
  past: History,
  listener: Int,
  before: Int,
  after: Int,
) {
  spec tick = past.ticks.size - 1

  require cursor.is_placed(table, past, listener, tick)
  require cursor.has_last_loss(table, past.sound(tick, listener).spot)
  require past.accounts_for(table, listener, before), 0 <= after <= max(before, cursor.level())

  claim past.accounts_for(table, listener, after)
}

proof fn waits_for_next_tick(cursor: Cursor, table: Paths, past: History, listener: Int) {
  spec tick = past.ticks.size - 1

  require tick >= 0, cursor.is_current(table, past, listener), not cursor.has_arrived(tick)

  claim cursor.is_ready(table, past, listener, tick + 1)

  // A noise that's still on its way is young enough for its age to go up without wrapping.
  if cursor.is_live { prove cursor.age(tick) < reach_of(table) }
}

proof fn cursor_stays_ready(
  cursor: Cursor,
  table: Paths,
  past: History,
  sounds: [Sound],
  listener: Int,
) {
  spec tick = past.ticks.size

  require cursor.is_ready(table, past, listener, tick)

  claim cursor.is_ready(table, past.followed_by(sounds), listener, tick)
}

// A page of listeners in the history's last tick. Its robots are numbered from `first`.
spec data Scene { past: History, first: Int, count: LaneCount }

spec fn Scene.tick(self) -> Int { @past.ticks.size - 1 }

spec fn Scene.has(self, now: u16, listeners: Bodies) -> Bool {
  0 <= @tick() < @past.length
    and now == short(@tick())
    and listeners.count == @count
    and every lane in 0..@count {
      listeners.spots[lane] == @past.sound(@tick(), @first + lane).spot
    }
}

spec fn Scene.is_remembered(self, table: Paths, rings: Rings) -> Bool {
  rings.are_sized(table, @past)
    and every robot in 0..@past.seats.size { rings.remember(@past, robot, @past.ticks.size) }
}

spec fn Scene.accounts_for(self, table: Paths, loudest: StereoRows) -> Bool {
  every lane in 0..@count {
    @past.accounts_for(table, @first + lane, loudest.left[lane])
      and @past.accounts_for(table, @first + lane, loudest.right[lane])
  }
}

spec fn Cursors.are_ready(
  self,
  table: Paths,
  past: History,
  first: Int,
  count: Int,
  tick: Int,
) -> Bool {
  every lane in 0..min(count, page_size) { @at(lane).is_ready(table, past, first + lane, tick) }
}

spec fn Cursors.are_placed(self, table: Paths, scene: Scene) -> Bool {
  every lane in 0..scene.count {
    @at(lane).is_placed(table, scene.past, scene.first + lane, scene.tick())
  }
}

spec fn Cursors.have_noises(self, scene: Scene) -> Bool {
  every lane in 0..scene.count { @at(lane).has_noise(scene.past, scene.tick()) }
}

// Every noise that could have arrived, which one from this very tick can't.
spec fn Cursors.have_older_noises(self, scene: Scene) -> Bool {
  every lane in 0..scene.count {
    @at(lane).age(scene.tick()) == 0 or @at(lane).has_noise(scene.past, scene.tick())
  }
}

spec fn Cursors.have_routes(self, table: Paths, listeners: Bodies) -> Bool {
  every lane in 0..listeners.count { @at(lane).has_route(table, listeners.spots[lane]) }
}

// The last noises' losses are right, in all the lanes but these.
spec fn Cursors.have_last_losses(self, table: Paths, listeners: Bodies, stale: [Lane]) -> Bool {
  every lane in 0..listeners.count {
    stale.has(u8(lane)) or @at(lane).has_last_loss(table, listeners.spots[lane])
  }
}

// Each last noise's loss is right, or else is about to be taken from the next one's link.
spec fn Cursors.have_looked_up_last(self, table: Paths, listeners: Bodies) -> Bool {
  every lane in 0..listeners.count {
    @last.spots[lane] == @next.spots[lane] or @at(lane).has_last_loss(table, listeners.spots[lane])
  }
}

// Each route is right, or else its link has been requested.
spec fn Cursors.have_requested(self, table: Paths, picked: [Lane], listeners: Bodies) -> Bool {
  has_requested(picked, listeners, @next, @link_places) and every lane in 0..listeners.count {
    (table.has_overflows() or @overflows[lane] == 0)
      and (picked.has(u8(lane)) or @at(lane).has_route(table, listeners.spots[lane]))
  }
}

spec fn has_requested(picked: [Lane], listeners: Bodies, noises: Noises, places: Row<u32>) -> Bool {
  every lane in picked {
    places[lane] == paths.link_between(listeners.spots[lane], noises.spots[lane])
  }
}

// Once the links have been requested for the listeners that have stepped.
spec fn Cursors.can_hear_first(self, table: Paths, scene: Scene, listeners: Bodies) -> Bool {
  @are_placed(table, scene)
    and @have_older_noises(scene)
    and @have_requested(table, listeners.stepped.all(), listeners)
    and @have_last_losses(table, listeners, listeners.stepped.all())
}

// Once each cursor has let one noise through or none, and has fetched the next.
spec fn Cursors.can_hear_the_rest(
  self,
  table: Paths,
  scene: Scene,
  moved: Picks,
  listeners: Bodies,
) -> Bool {
  @are_placed(table, scene)
    and @have_noises(scene)
    and @have_requested(table, moved.all(), listeners)
    and @have_last_losses(table, listeners, [])
}

// The first `count` lanes have let through one noise if it had arrived, and no ear has got more
// than is left of the last noise. The other lanes are as they were.
spec fn Cursors.have_heard_one(
  self,
  before: Cursors,
  count: Int,
  now: u16,
  loudest: StereoRows,
  loudest_before: StereoRows,
) -> Bool {
  every lane in 0..page_size {
    was = before.at(lane)
    (left, right) = (loudest_before.left[lane], loudest_before.right[lane])
    if lane < count {
      @at(lane) == (if before.has_arrived(lane, now) { was.passed() } else { was.held() })
        and loudest.left[lane] <= max(left, @at(lane).level())
        and loudest.right[lane] <= max(right, @at(lane).level())
    } else {
      @at(lane) == was and loudest.left[lane] == left and loudest.right[lane] == right
    }
  }
}

// The first `count` lanes' next noises are at these places in the rings.
spec fn Cursors.are_at(self, places: Row<u32>, rings: Rings, count: Int) -> Bool {
  every lane in 0..min(count, page_size) {
    places[lane] == rings.index(@made_at[lane], @sources[lane])
  }
}

proof fn ring_has_next(cursor: Cursor, table: Paths, scene: Scene, rings: Rings, listener: Int) {
  require scene.is_remembered(table, rings), 0 <= scene.tick() < scene.past.length
  require cursor.is_placed(table, scene.past, listener, scene.tick())
  claim Cursor { ..cursor, next: rings.sound(cursor.made_at, cursor.source) }.has_noise(
    scene.past,
    scene.tick(),
  )
}
