// Carries each robot's noise to every other robot in its game.
//
// Each robot has a ring of its recent noises, with the spot where each was made. A noise's delay
// depends on where the listener has got to, so nothing is scheduled ahead. Each listener keeps a
// cursor in each ring instead, and moves it past the noises that have had time to arrive. Robots
// are slower than sound, so those are always the oldest ones.
//
// A cursor remembers the routes of the noises on each side of it. They only have to be looked up
// again when the listener has stepped, or when a noise comes from a new spot.
import ./ears { StereoRows, shadows_at }
import ./lanes { LaneCount, Marks, Picks, Row, block_count, block_size, page_size }
import ./motion { Bodies }
import ./paths { Paths, Route, Spot }

// A noise's spot, with its loudness in the upper half.
type Noise = u32

// A noise for each lane, with its route to that lane's listener.
data Noises {
  spots: Row<Spot> = [0; page_size],
  loudnesses: Row<u16> = [0; page_size],
  delays: Row<u16> = [0; page_size],
  losses: Row<u16> = [0; page_size],
  bearings: Row<u16> = [0; page_size],
}

// A cursor for each listener on a page. `next` is the oldest noise that's still on its way, which
// was made at tick `made_at`, in 16 bits. `last` is the one before it. A listener that has run out
// of robots to hear has a cursor that isn't live, and never moves.
data Cursors {
  sources: Row<u16> = [0; page_size],
  is_live: Row<u16> = [0; page_size],
  made_at: Row<u16> = [0; page_size],
  next: Noises = Noises {},
  last: Noises = Noises {},
}

// The rings are interleaved. A noise's place is by its tick modulo their size, and then by robot.
type Rings { robots: u32, tick_mask: u16, noises: List<Noise> }

inline fn Rings.place(self, tick: u16, robot: u16) -> u32 {
  u32(tick & @tick_mask) * @robots + robot
}

// Each page has as many sets of cursors as its busiest listener needs.
pub type Air { rings: Rings, pages: List<List<Cursors>>, scratch: Scratch }

data Scratch { picks: Picks = Picks {}, fetched: Row<u32> = [0; page_size] }

// Takes the spots that the robots start on, by game. Robots are numbered straight through them.
pub fn Air.new(paths: Paths, starts: [List<Spot>], ticks: Size) -> Air {
  robots = starts.sum(game => game.size)
  var pages = List.filled(robots.ceil_div(page_size), List<Cursors>()), first = 0
  for game in starts {
    for listener, _ in game {
      robot = first + listener
      add_cursors(edit pages[robot / page_size], paths, game, first, listener)
    }

    first += game.size
  }

  ring_size = 1 << min(Int(paths.longest_delay), ticks).bit_width()
  noises = List.filled(ring_size * robots, Noise(0))
  rings = Rings { robots: u32(robots), tick_mask: u16(ring_size - 1), noises }
  Air { rings, pages, scratch: Scratch {} }
}

fn add_cursors(edit sets: List<Cursors>, paths: Paths, game: [Spot], first: Size, listener: Size) {
  lane = (first + listener) % page_size
  var count = 0
  for source, spot in game {
    // A robot can't leave its room, so a pair that has no path now never will.
    if source == listener or not paths.connects(game[listener], spot) { continue }
    if count == sets.size { sets.push(Cursors {}) }
    edit cursors = sets[count]
    cursors.sources[lane] = u16(first + source)
    cursors.is_live[lane] = 1
    cursors.next.spots[lane] = spot
    cursors.next.set_route(lane, paths.route(game[listener], spot))
    count += 1
  }
}

inline fn Noises.set_route(edit self, lane: Int, route: Route) {
  @delays[lane] = route.delay
  @losses[lane] = route.loss
  @bearings[lane] = route.bearings
}

// In each tick from 0 on, every page emits once, and then every page listens once. Between ticks,
// each robot may take one step, to a spot of its own.
pub simd fn Air.emit(edit self, page: Size, tick: Size, spots: [Spot], loudnesses: Row<u16>) {
  require spots.size <= page_size

  start = @rings.place(u16.wrap(tick), u16(page * page_size))
  for lane, edit noise in @rings.noises[start..start + spots.size] {
    noise = u32(spots[lane]) | (u32(loudnesses[lane]) << 16)
  }
}

// Finds the loudest of the other robots' noises that reach each ear in this tick.
pub fn Air.listen(
  edit self,
  paths: Paths,
  page: Size,
  tick: Size,
  listeners: Bodies,
  edit loudest: StereoRows,
) {
  for block in 0..block_count(listeners.count) {
    for k in 0..block_size { loudest.left[block * block_size + k] = 0 }
    for k in 0..block_size { loudest.right[block * block_size + k] = 0 }
  }

  for cursors in @pages[page] {
    for lane in listeners.stepped.all() {
      paths.prefetch(listeners.spots[lane], cursors.next.spots[lane])
    }
  }

  now = u16.wrap(tick)
  for edit cursors in @pages[page] {
    cursors.follow_listeners(paths, listeners)
    cursors.hear_one_each(now, listeners, edit loudest)
    cursors.fetch_next(paths, @rings, listeners, edit @scratch)
    @scratch.picks.pick(listeners.count, cursors.mark_arrived(now, listeners.count))
    for lane in @scratch.picks.all() {
      cursors.hear_the_rest(paths, @rings, lane, now, listeners, edit loudest)
    }
  }
}

inline fn Cursors.has_arrived(self, lane: Int, now: u16) -> Bool {
  (@is_live[lane] == 1) & (@next.delays[lane] <= now -% @made_at[lane])
}

simd fn Cursors.mark_arrived(self, now: u16, count: LaneCount) -> Marks {
  lanes.mark(count, lane => @has_arrived(lane, now))
}

fn Cursors.follow_listeners(edit self, paths: Paths, listeners: Bodies) {
  for lane in listeners.stepped.all() {
    @next.set_route(lane, paths.route(listeners.spots[lane], @next.spots[lane]))
    @last.set_route(lane, paths.route(listeners.spots[lane], @last.spots[lane]))
  }
}

// As robots part, there are ticks in which no noise arrives, and then the last one is drawn out to
// fill the gap.
simd fn Cursors.hear_one_each(edit self, now: u16, listeners: Bodies, edit loudest: StereoRows) {
  for block in 0..block_count(listeners.count) {
    for k in 0..block_size {
      lane = block * block_size + k
      @pass_if(lane, @has_arrived(lane, now))
      @hear_last(lane, listeners, edit loudest)
    }
  }
}

inline fn Cursors.pass_if(edit self, lane: Int, has_arrived: Bool) {
  @made_at[lane] +%= u16(has_arrived)
  @last.spots[lane] = if has_arrived { @next.spots[lane] } else { @last.spots[lane] }
  @last.loudnesses[lane] = if has_arrived { @next.loudnesses[lane] } else { @last.loudnesses[lane] }
  @last.losses[lane] = if has_arrived { @next.losses[lane] } else { @last.losses[lane] }
  @last.bearings[lane] = if has_arrived { @next.bearings[lane] } else { @last.bearings[lane] }
}

inline fn Cursors.hear_last(self, lane: Int, listeners: Bodies, edit loudest: StereoRows) {
  level = @last.loudnesses[lane].saturating_sub(@last.losses[lane])
  (left, right) = shadows_at(listeners.headings[lane], @last.bearings[lane])
  loudest.left[lane] = max(loudest.left[lane], level.saturating_sub(left))
  loudest.right[lane] = max(loudest.right[lane], level.saturating_sub(right))
}

fn Cursors.fetch_next(
  edit self,
  paths: Paths,
  rings: Rings,
  listeners: Bodies,
  edit scratch: Scratch,
) {
  @find_places(rings, listeners.count, edit scratch.fetched)
  noises = rings.noises[..]
  for edit fetched in scratch.fetched[..listeners.count] { fetched = noises[fetched] }
  scratch.picks.pick(listeners.count, @next.set_noises(listeners.count, scratch.fetched))
  for lane in scratch.picks.all() {
    @next.set_route(lane, paths.route(listeners.spots[lane], @next.spots[lane]))
  }
}

simd fn Cursors.find_places(self, rings: Rings, count: LaneCount, edit places: Row<u32>) {
  for block in 0..block_count(count) {
    for k in 0..block_size {
      lane = block * block_size + k
      places[lane] = rings.place(@made_at[lane], @sources[lane])
    }
  }
}

// Marks the lanes whose new noise comes from another spot.
simd fn Noises.set_noises(edit self, count: LaneCount, noises: Row<Noise>) -> Marks {
  moved = lanes.mark(count, lane => u16(noises[lane] & 0xffff) != @spots[lane])
  for block in 0..block_count(count) {
    for k in 0..block_size {
      lane = block * block_size + k
      @set_noise(lane, noises[lane])
    }
  }

  moved
}

inline fn Noises.set_noise(edit self, lane: Int, noise: Noise) {
  @spots[lane] = u16(noise & 0xffff)
  @loudnesses[lane] = u16(noise >> 16)
}

// As robots close in, several noises arrive at once. This stops at this tick's noise if not before,
// since that's at least a tile away.
inline fn Cursors.hear_the_rest(
  edit self,
  paths: Paths,
  rings: Rings,
  lane: u8,
  now: u16,
  listeners: Bodies,
  edit loudest: StereoRows,
) {
  loop {
    @pass_if(lane, true)
    @hear_last(lane, listeners, edit loudest)
    @next.set_noise(lane, rings.noises[rings.place(@made_at[lane], @sources[lane])])
    @next.set_route(lane, paths.route(listeners.spots[lane], @next.spots[lane]))
    if not @has_arrived(lane, now) { return }
  }
}
