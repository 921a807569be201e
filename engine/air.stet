// Carries each robot's noise to every other robot in its game.
//
// Each robot has a ring of its recent noises, with the spot where each was made. A noise's delay
// depends on where the listener has got to, so nothing is scheduled ahead. Each listener keeps a
// cursor in each ring instead, and moves it past the noises that have had time to arrive. Robots
// are slower than sound, so those are always the oldest ones.
//
// A cursor remembers the routes of the noises on each side of it. They only have to be looked up
// again when the listener has stepped, or when a noise comes from a new spot.
import ./decibels { Level }
import ./ears { StereoRows, shadows, shadows_at }
import ./floor { most_tiles }
import ./lanes { Lane, LaneCount, Marks, Picks, Row, block_count, block_size, page_size }
import ./motion { Bodies }
import ./paths { Paths, Route, Spot }
import ./survey { Link }

// A noise's spot, with its loudness in the byte above.
type Noise = u32

// A noise for each lane, with the halves of its link to that lane's listener.
data Noises {
  spots: Row<Spot> = [0; page_size],
  loudnesses: Row<Level> = [0; page_size],
  journeys: Row<u16> = [0; page_size],
  bearings: Row<u16> = [0; page_size],
}

// A cursor for each listener on a page. `next` is the oldest noise that's still on its way, which
// was made at tick `made_at`, in 16 bits. `last` is the one before it. A listener that has run out
// of robots to hear has a cursor that isn't live, and never moves.
//
// `wanted` has the places of the links or noises that are about to be fetched.
data Cursors {
  sources: Row<u16> = [0; page_size],
  is_live: Row<u16> = [0; page_size],
  made_at: Row<u16> = [0; page_size],
  overflows: Row<u16> = [0; page_size],
  next: Noises = Noises {},
  last: Noises = Noises {},
  wanted: Row<u32> = [0; page_size],
}

// The rings are interleaved. A noise's place is by its tick modulo their size, and then by robot.
type Rings { robots: u32 where it <= most_tiles, tick_mask: u16, noises: List<Noise> }

inline fn Rings.place(self, tick: u16, robot: u16) -> u32 {
  u32(tick & @tick_mask) * @robots + robot
}

// Each page has as many sets of cursors as its busiest listener needs. For each set, `moved` picks
// the lanes whose next noise has just come from a new spot.
pub type Air { rings: Rings, pages: List<List<Cursors>>, moved: List<Picks>, picks: Picks }

// Takes the spots that the robots start on, by game. Robots are numbered straight through them.
pub fn Air.new(table: Paths, starts: [List<Spot>], ticks: Size) -> Air {
  robots = starts.sum(game => game.size)
  var pages = List.filled(robots.ceil_div(page_size), List<Cursors>()), first = 0
  for game in starts {
    for listener, _ in game {
      robot = first + listener
      add_cursors(edit pages[robot / page_size], table, game, first, listener)
    }

    first += game.size
  }

  ring_size = 1 << min(Int(table.longest_delay), ticks).bit_width()
  noises = List.filled(ring_size * robots, Noise(0))
  rings = Rings { robots: u32(robots), tick_mask: u16(ring_size - 1), noises }
  moved = List.filled(pages.map(sets => sets.size).max() else 0, Picks {})
  Air { rings, pages, moved, picks: Picks {} }
}

fn add_cursors(edit sets: List<Cursors>, table: Paths, game: [Spot], first: Size, listener: Size) {
  lane = (first + listener) % page_size
  var count = 0
  for source, spot in game {
    // A robot can't leave its room, so a pair that has no path now never will.
    if source == listener or not table.connects(game[listener], spot) { continue }
    if count == sets.size { sets.push(Cursors {}) }
    edit cursors = sets[count]
    cursors.sources[lane] = u16(first + source)
    cursors.is_live[lane] = 1
    cursors.next.spots[lane] = spot
    cursors.look_up_next(table, lane, game[listener])
    count += 1
  }
}

inline fn Noises.set_link(edit self, lane: Int, link: Link) {
  (@journeys[lane], @bearings[lane]) = (link.journey, link.bearings)
}

inline fn Noises.route(self, lane: Int, overflow: u16, listener: Spot) -> Route {
  link = Link { journey: @journeys[lane], bearings: @bearings[lane] }
  paths.route_of(link, overflow, listener, @spots[lane])
}

inline fn Cursors.look_up_next(edit self, table: Paths, lane: Int, listener: Spot) {
  @next.set_link(lane, table.links[paths.link_between(listener, @next.spots[lane])])
  if table.has_overflows() {
    @overflows[lane] = table.overflow(listener, @next.spots[lane])
  }
}

// In each tick from 0 on, every page emits once, and then every page listens once. Between ticks,
// each robot may take one step, to a spot of its own.
pub simd fn Air.emit(edit self, page: Size, tick: Size, spots: [Spot], loudnesses: Row<Level>) {
  require spots.size <= page_size

  start = @rings.place(u16.wrap(tick), u16(page * page_size))
  for lane, edit noise in @rings.noises[start..start + spots.size] {
    noise = u32(spots[lane]) | (u32(loudnesses[lane]) << 16)
  }
}

// Finds the loudest of the other robots' noises that reach each ear in this tick.
//
// The table of paths is too large for the cache. So links are asked for in one loop and used in the
// next, which lets many of them be on their way at once.
pub fn Air.listen(
  edit self,
  table: Paths,
  page: Size,
  tick: Size,
  listeners: Bodies,
  edit loudest: StereoRows,
) {
  (now, count, stepped) = (u16.wrap(tick), listeners.count, listeners.stepped.all())
  for edit cursors in @pages[page] {
    ask(table, stepped, listeners, cursors.next, edit cursors.wanted)
  }

  loudest.clear(count)
  for at, edit cursors in @pages[page] {
    cursors.receive(table, stepped, listeners)
    cursors.look_up_last(table, listeners, edit @picks)
    cursors.hear_one_each(now, @rings, listeners, edit loudest)
    gather(@rings.noises, edit cursors.wanted, count)
    @moved[at].pick(count, cursors.next.set_noises(count, cursors.wanted))
    ask(table, @moved[at].all(), listeners, cursors.next, edit cursors.wanted)
  }

  for at, edit cursors in @pages[page] {
    cursors.receive(table, @moved[at].all(), listeners)
    @picks.pick(count, cursors.mark_arrived(now, count))
    cursors.hear_the_rest(table, @rings, @picks.all(), now, listeners, edit loudest)
  }
}

fn ask(table: Paths, picked: [Lane], listeners: Bodies, noises: Noises, edit wanted: Row<u32>) {
  links = table.links[..]
  for lane in picked {
    link = paths.link_between(listeners.spots[lane], noises.spots[lane])
    wanted[lane] = link
    links.prefetch(link)
  }
}

fn Cursors.receive(edit self, table: Paths, picked: [Lane], listeners: Bodies) {
  links = table.links[..]
  for lane in picked { @next.set_link(lane, links[@wanted[lane]]) }
  if not table.has_overflows() { return }
  for lane in picked {
    @overflows[lane] = table.overflow(listeners.spots[lane], @next.spots[lane])
  }
}

// The last noise usually has the next one's spot, and so its link. This looks up the others, which
// it picks with no branch.
fn Cursors.look_up_last(edit self, table: Paths, listeners: Bodies, edit apart: Picks) {
  var count = 0
  for lane in listeners.stepped.all() {
    apart.lanes[count] = lane
    count += Int(@last.spots[lane] != @next.spots[lane])
  }

  links = table.links[..]
  for lane in apart.lanes[..count] {
    @last.set_link(lane, links[paths.link_between(listeners.spots[lane], @last.spots[lane])])
  }
}

inline fn Cursors.has_arrived(self, lane: Int, now: u16) -> Bool {
  delay = @next.route(lane, @overflows[lane], listener: 0).delay
  (@is_live[lane] == 1) & (delay <= now -% @made_at[lane])
}

simd fn Cursors.mark_arrived(self, now: u16, count: LaneCount) -> Marks {
  lanes.mark(count, lane => @has_arrived(lane, now))
}

// As robots part, there are ticks in which no noise arrives, and then the last one is drawn out to
// fill the gap. This leaves the places of the next noises in `wanted`.
simd fn Cursors.hear_one_each(
  edit self,
  now: u16,
  rings: Rings,
  listeners: Bodies,
  edit loudest: StereoRows,
) {
  for block in 0..block_count(listeners.count) {
    for k in 0..block_size {
      lane = block * block_size + k
      @pass_if(lane, @has_arrived(lane, now))
      route = @last.route(lane, 0, listeners.spots[lane])
      (left, right) = shadows_at(listeners.headings[lane], route.bearings)
      loudest.offer(lane, @last.loudnesses[lane].saturating_sub(route.loss), left, right)
      @wanted[lane] = rings.place(@made_at[lane], @sources[lane])
    }
  }
}

inline fn Cursors.pass_if(edit self, lane: Int, has_arrived: Bool) {
  has_same_link = has_arrived | (@last.spots[lane] == @next.spots[lane])
  @made_at[lane] +%= u16(has_arrived)
  @last.spots[lane] = if has_arrived { @next.spots[lane] } else { @last.spots[lane] }
  @last.loudnesses[lane] = if has_arrived { @next.loudnesses[lane] } else { @last.loudnesses[lane] }
  @last.journeys[lane] = if has_same_link { @next.journeys[lane] } else { @last.journeys[lane] }
  @last.bearings[lane] = if has_same_link { @next.bearings[lane] } else { @last.bearings[lane] }
}

// Replaces each place in the rings with the noise that's there.
fn gather(noises: [Noise], edit places: Row<u32>, count: LaneCount) {
  for four in 0..(count + 3) / 4 {
    for k in 0..4 { places[4 * four + k] = noises[places[4 * four + k]] }
  }
}

// Marks the lanes whose new noise comes from another spot.
simd fn Noises.set_noises(edit self, count: LaneCount, noises: Row<Noise>) -> Marks {
  lanes.mark(count, lane => {
    before = @spots[lane]
    @set_noise(lane, noises[lane])
    @spots[lane] != before
  })
}

inline fn Noises.set_noise(edit self, lane: Int, noise: Noise) {
  @spots[lane] = u16(noise & 0xffff)
  @loudnesses[lane] = u16((noise >> 16) & 0xff)
}

// As robots close in, several noises arrive at once. This stops at this tick's noise if not before,
// since that's at least a tile away.
fn Cursors.hear_the_rest(
  edit self,
  table: Paths,
  rings: Rings,
  picked: [Lane],
  now: u16,
  listeners: Bodies,
  edit loudest: StereoRows,
) {
  for lane in picked {
    (spot, heading) = (listeners.spots[lane], listeners.headings[lane])
    loop {
      @pass_if(lane, true)
      route = @last.route(lane, 0, spot)
      (left, right) =
        (shadows[(heading + 7) % 8][route.bearings], shadows[(heading + 1) % 8][route.bearings])
      loudest.offer(lane, @last.loudnesses[lane].saturating_sub(route.loss), left, right)
      @next.set_noise(lane, rings.noises[rings.place(@made_at[lane], @sources[lane])])
      @look_up_next(table, lane, spot)
      if not @has_arrived(lane, now) { break }
    }
  }
}
