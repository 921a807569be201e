// Carries each robot's noise to every other robot in its game.
//
// Each robot has a ring of its recent noises, with the spot where each was made. A noise's delay
// depends on where the listener has got to, so nothing is scheduled ahead. Each listener keeps a
// cursor in each ring instead, and moves it past the noises that have had time to arrive. Robots
// are slower than sound, so those are always the oldest ones.
//
// A cursor remembers the routes of the noises on each side of it. They only have to be looked up
// again when the listener has stepped, or when a noise comes from a new spot.

part proofs/air

import ./decibels { Level }
import ./ears { StereoRows }
import ./floor { most_tiles }
import ./history { History, Sound }
import ./lanes { Lane, LaneCount, Marks, Picks, Row, block_count, block_size, page_size }
import ./motion { Bodies }
import ./paths { Paths, Spot }
import ./seats as seating { Seat }
import ./survey { Link }

// A noise's spot, with its loudness in the byte above.
type PackedNoise = u32

// A noise for each lane, with the halves of its link to that lane's listener.
data Noises {
  spots: Row<Spot> = [0; page_size],
  loudnesses: Row<Level> = [0; page_size],
  delays_and_losses: Row<u16> = [0; page_size],
  bearings: Row<u16> = [0; page_size],
}

// A cursor for each listener on a page. `next` is the oldest noise that's still on its way, which
// was made at tick `made_at`, in 16 bits. `last` is the one before it. A listener that has run out
// of robots to hear has a cursor that isn't live, and never moves.
//
// Only `next` has a delay to wait for, so `overflows` has the part of it that isn't in its link.
// While that link is being fetched, `link_places` has where it is in the table.
data Cursors {
  sources: Row<u16> = [0; page_size],
  is_live: Row<u16> = [0; page_size],
  made_at: Row<u16> = [0; page_size],
  overflows: Row<u16> = [0; page_size],
  next: Noises = Noises {},
  last: Noises = Noises {},
  link_places: Row<u32> = [0; page_size],
}

// The rings are interleaved. A noise's place is by its tick modulo their size, and then by robot.
type Rings { robots: u32 where it <= most_tiles, tick_mask: u16, noises: List<PackedNoise> }

inline fn Rings.place(self, tick: u16, robot: u16) -> u32 {
  u32(tick & @tick_mask) * @robots + robot
}

// Room for one set of cursors to work in. It's only kept to save clearing it for each set.
data Scratch {
  // Where each lane's next noise is in the rings, and the noise that was there.
  ring_places: Row<u32> = [0; page_size],
  fetched: Row<PackedNoise> = [0; page_size],

  // The lanes whose last noise and next one were made on different spots.
  apart: Picks = Picks {},

  // The lanes where more than one noise has arrived in this tick.
  behind: Picks = Picks {},
}

// Each page has as many sets of cursors as its busiest listener needs. For each set, `moved` picks
// the lanes whose next noise has just come from a new spot.
pub type Air { rings: Rings, pages: List<List<Cursors>>, moved: List<Picks>, scratch: Scratch }

// The rings have the noises from before a tick, on the pages from `page` on, and that tick's too on
// those before it.
pub spec fn Air.remembers(self, table: Paths, past: History, tick: Int, page: Int) -> Bool {
  @rings.are_sized(table, past) and every robot in 0..past.seats.size {
    @rings.remember(past, robot, if robot < page * page_size { tick + 1 } else { tick })
  }
}

// The cursors are ready for a tick on the pages from `page` on, and for the next on those before
// it.
pub spec fn Air.is_ready(self, table: Paths, past: History, tick: Int, page: Int) -> Bool {
  every at, sets in @pages {
    are_ready(sets, table, past, at * page_size, if at < page { tick + 1 } else { tick })
  }
}

spec fn are_ready(sets: [Cursors], table: Paths, past: History, first: Int, tick: Int) -> Bool {
  every cursors in sets {
    cursors.are_ready(table, past, first, past.seats.size - first, tick)
  }
}

// All that the air knows is still so when a tick's sounds are added to the history.
pub proof fn stays_ready(air: Air, table: Paths, past: History, sounds: [Sound]) {
  spec tick = past.ticks.size

  require air.remembers(table, past, tick, 0), air.is_ready(table, past, tick, 0)

  claim air.remembers(table, past.followed_by(sounds), tick, 0)
  claim air.is_ready(table, past.followed_by(sounds), tick, 0)

  prove every page, sets in air.pages {
    every cursors in sets {
      every lane in 0..min(past.seats.size - page * page_size, page_size) {
        cursors.at(lane).is_ready(table, past.followed_by(sounds), page * page_size + lane, tick)
      }
    }
  } by {
    cursor_stays_ready(cursors.at(lane), table, past, sounds, page * page_size + lane)
  }
}

pub spec fn Air.page_count(self) -> Int { @pages.size }

// Takes the spot that each robot starts on.
pub fn Air.new(table: Paths, seats: [Seat], starts: [Spot], ticks: Size) -> Air {
  spec past = History { seats, starts, length: ticks }
  proved require seating.are_in_order(seats) and starts.size == seats.size
  claim result.remembers(table, past, 0, 0) and result.is_ready(table, past, 0, 0)
  claim result.page_count() == seats.size.ceil_div(page_size)

  robots = seats.size
  var pages = List<List<Cursors>>()
  for page in 0..robots.ceil_div(page_size) {
    invariant pages.size == page
    invariant every at, sets in pages { are_ready(sets, table, past, at * page_size, 0) }

    pages.push(cursors_for(table, seats, starts, page * page_size, proof_only(past)))
  }

  ring_size = 1 << min(max(Int(table.longest_delay), 1), ticks).bit_width()
  noises = List.filled(ring_size * robots, PackedNoise(0))
  rings = Rings { robots: u32(robots), tick_mask: u16(ring_size - 1), noises }
  moved = List.filled(pages.map(sets => sets.size).max() else 0, Picks {})
  Air { rings, pages, moved, scratch: Scratch {} }
}

// Makes the cursors for the page whose robots are numbered from `first`.
fn cursors_for(
  table: Paths,
  seats: [Seat],
  starts: [Spot],
  first: Size,
  past: ProofOnly<History>,
) -> List<Cursors> {
  proved require seating.are_in_order(seats) and starts.size == seats.size
  proved require past.seats == seats and past.starts == starts
  claim are_ready(result, table, past, first, 0)

  var sets = List<Cursors>()
  for listener in first..min(first + page_size, seats.size) {
    invariant are_ready(sets, table, past, first, 0)

    var count = 0
    for source in seats[listener].first..seats[listener].end {
      invariant are_ready(sets, table, past, first, 0)

      // A robot can't leave its room, so a pair that has no path now never will.
      if source == listener or not table.connects(starts[listener], starts[source]) { continue }
      proof history.first_noise_is_awaited(past, table, listener, source)
      if count == sets.size { sets.push(Cursors {}) }
      sets[count].start(table, listener - first, starts[listener], u16(source), starts[source])
      count += 1
    }
  }

  sets
}

fn Cursors.start(edit self, table: Paths, lane: Int, listener: Spot, source: u16, spot: Spot) {
  require 0 <= lane < page_size
  claim every other in 0..page_size { other == lane or @at(other) == (old self).at(other) }
  claim @at(lane).source == source and @at(lane).made_at == 0 and @at(lane).last.loudness == 0
  claim if table.has_overflows() or old @overflows[lane] == 0 {
    @at(lane).has_route(table, listener)
  }

  (@sources[lane], @is_live[lane], @made_at[lane]) = (source, 1, 0)
  (@next.spots[lane], @last.loudnesses[lane]) = (spot, 0)
  @look_up_next(table, lane, listener)
}

inline fn Noises.set_link(edit self, lane: Int, link: Link) {
  (@delays_and_losses[lane], @bearings[lane]) = (link.delay_and_loss, link.bearings)
}

inline fn Noises.link(self, lane: Int) -> Link {
  Link { delay_and_loss: @delays_and_losses[lane], bearings: @bearings[lane] }
}

// What's left of a noise at its listener, before the ears' shadows.
inline fn Noises.level(self, lane: Int) -> Level {
  @loudnesses[lane].saturating_sub(paths.loss_of(@link(lane)))
}

inline fn Noises.bearings_at(self, lane: Int, listener: Spot) -> u16 {
  paths.bearings_of(@link(lane), listener, @spots[lane])
}

inline fn Cursors.look_up_next(edit self, table: Paths, lane: Int, listener: Spot) {
  @next.set_link(lane, table.links[paths.link_between(listener, @next.spots[lane])])
  if table.has_overflows() {
    @overflows[lane] = table.overflow(listener, @next.spots[lane])
  }
}

// In each tick from 0 on, every page emits once, and then every page listens once. Between ticks,
// each robot may take one step, to a spot of its own.
pub simd fn Air.emit(
  edit self,
  page: Size,
  tick: Size,
  spots: [Spot],
  loudnesses: Row<Level>,
  table: ProofOnly<Paths>,
  past: ProofOnly<History>,
) {
  require spots.size <= page_size
  proved require @remembers(table, past, tick, page)
  proved require spots.size == min(past.seats.size - page * page_size, page_size)
  proved require every lane, spot in spots {
    past.sound(tick, page * page_size + lane) == Sound { spot, loudness: loudnesses[lane] }
  }

  claim @remembers(table, past, tick, page + 1)
  claim @page_count() == (old self).page_count()
  claim if (old self).is_ready(table, past, tick, 0) { @is_ready(table, past, tick, 0) }

  @rings.write(u16.wrap(tick), page * page_size, spots, loudnesses)

  // So the noises that are still needed weren't overwritten.
  prove every earlier in max(tick - @rings.tick_mask, 0)..tick {
    short(earlier) & @rings.tick_mask != short(tick) & @rings.tick_mask
  }
}

inline fn Rings.write(edit self, now: u16, first: Size, spots: [Spot], loudnesses: Row<Level>) {
  require spots.size <= page_size
  proved require first + spots.size <= @robots
  claim every lane, spot in spots {
    @sound(now, first + lane) == Sound { spot, loudness: loudnesses[lane] }
  }

  claim every tick: u16 {
    every robot in 0..@robots {
      is_written = tick & @tick_mask == now & @tick_mask and 0 <= robot - first < spots.size
      is_written or @sound(tick, robot) == (old self).sound(tick, robot)
    }
  }

  start = @place(now, u16(first))
  for lane, edit noise in @noises[start..start + spots.size] {
    noise = u32(spots[lane]) | (u32(loudnesses[lane]) << 16)
  }
}

// The history's last tick has a page's robots where they are, and any that has just got there is
// listed as having stepped. So no cursor is left with the delay to where its listener was.
pub spec fn are_followed(listeners: Bodies, past: History, first: Int) -> Bool {
  tick = past.ticks.size - 1
  every lane in 0..listeners.count {
    spot = listeners.spots[lane]
    spot == past.sound(tick, first + lane).spot
      and (spot == past.spot_before(tick, first + lane) or listeners.stepped.all().has(u8(lane)))
  }
}

// Finds the loudest of the other robots' noises that reach each ear in this tick.
//
// The table of paths is too large for the cache. So links are requested in one pass over the page's
// cursors and used in the next, which lets many of them be on their way at once.
pub fn Air.listen(
  edit self,
  table: Paths,
  page: Size,
  tick: Size,
  listeners: Bodies,
  edit loudest: StereoRows,
  past: ProofOnly<History>,
) {
  spec first = page * page_size
  proved require past.ticks.size == tick + 1 and tick < past.length
  proved require @remembers(table, past, tick + 1, 0) and @is_ready(table, past, tick, page)
  proved require listeners.count == min(past.seats.size - first, page_size)
  proved require are_followed(listeners, past, first)

  // No sound arrives before its path's delay has passed.
  claim every lane in 0..listeners.count {
    past.accounts_for(table, first + lane, loudest.left[lane])
      and past.accounts_for(table, first + lane, loudest.right[lane])
  }

  claim @remembers(table, past, tick + 1, 0) and @is_ready(table, past, tick, page + 1)
  claim @page_count() == (old self).page_count()

  spec scene = Scene { past, first, count: listeners.count }
  now = u16.wrap(tick)
  edit sets = @pages[page]
  request_links_after_steps(edit sets, table, listeners, proof_only(scene))
  loudest.clear(listeners.count)
  hear_first_noises(
    edit sets,
    table,
    @rings,
    now,
    listeners,
    edit loudest,
    edit @moved,
    edit @scratch,
    proof_only(scene),
  )
  hear_later_noises(
    edit sets,
    table,
    @rings,
    now,
    listeners,
    edit loudest,
    @moved,
    edit @scratch.behind,
    proof_only(scene),
  )
}

// The first pass. A listener that has stepped needs a new link to each of its next noises.
inline fn request_links_after_steps(
  edit sets: [Cursors],
  table: Paths,
  listeners: Bodies,
  scene: ProofOnly<Scene>,
) {
  proved require scene.count == listeners.count and are_followed(listeners, scene.past, scene.first)
  proved require every cursors in sets {
    cursors.are_ready(table, scene.past, scene.first, scene.count, scene.tick())
  }

  claim every cursors in sets { cursors.can_hear_first(table, scene, listeners) }

  for at, edit cursors in sets {
    invariant every left in at..sets.size {
      sets[left].are_ready(table, scene.past, scene.first, scene.count, scene.tick())
    }

    request_links(table, listeners.stepped.all(), listeners, cursors.next, edit cursors.link_places)
  }
}

// The second pass takes those links, and lets one noise past each cursor, which is usually all that
// has arrived. It requests links again where the noise after that comes from a new spot.
inline fn hear_first_noises(
  edit sets: [Cursors],
  table: Paths,
  rings: Rings,
  now: u16,
  listeners: Bodies,
  edit loudest: StereoRows,
  edit moved: [Picks],
  edit scratch: Scratch,
  scene: ProofOnly<Scene>,
) {
  proved require scene.has(now, listeners) and scene.is_remembered(table, rings)
  proved require every cursors in sets { cursors.can_hear_first(table, scene, listeners) }
  proved require scene.accounts_for(table, loudest)
  claim scene.accounts_for(table, loudest) and sets.size <= moved.size
  claim every at, cursors in sets {
    cursors.can_hear_the_rest(table, scene, moved[at], listeners)
  }

  for at, edit cursors in sets {
    invariant scene.accounts_for(table, loudest) and at <= moved.size
    invariant every left in at..sets.size { sets[left].can_hear_first(table, scene, listeners) }

    cursors.receive_links(table, listeners.stepped.all(), listeners)
    cursors.look_up_last(table, listeners, edit scratch.apart)
    cursors.hear_and_refill(
      table,
      rings,
      now,
      listeners,
      edit loudest,
      edit moved[at],
      edit scratch,
      scene,
    )
  }
}

// The third pass takes the second's links, and lets through any more noises that have arrived.
inline fn hear_later_noises(
  edit sets: [Cursors],
  table: Paths,
  rings: Rings,
  now: u16,
  listeners: Bodies,
  edit loudest: StereoRows,
  moved: [Picks],
  edit behind: Picks,
  scene: ProofOnly<Scene>,
) {
  proved require scene.has(now, listeners) and scene.is_remembered(table, rings)
  proved require scene.accounts_for(table, loudest) and sets.size <= moved.size
  proved require every at, cursors in sets {
    cursors.can_hear_the_rest(table, scene, moved[at], listeners)
  }

  claim scene.accounts_for(table, loudest)
  claim every cursors in sets {
    cursors.are_ready(table, scene.past, scene.first, scene.count, scene.tick() + 1)
  }

  for at, edit cursors in sets {
    invariant scene.accounts_for(table, loudest)
    invariant every left in at..sets.size {
      sets[left].can_hear_the_rest(table, scene, moved[left], listeners)
    }

    cursors.receive_links(table, moved[at].all(), listeners)
    behind.pick(listeners.count, cursors.mark_arrived(now, listeners.count))
    cursors.hear_the_rest(table, rings, behind.all(), now, listeners, edit loudest, scene)
  }
}

// Lets through one noise in each lane where one has arrived, and fetches the one after it.
inline fn Cursors.hear_and_refill(
  edit self,
  table: Paths,
  rings: Rings,
  now: u16,
  listeners: Bodies,
  edit loudest: StereoRows,
  edit moved: Picks,
  edit scratch: Scratch,
  scene: ProofOnly<Scene>,
) {
  proved require scene.has(now, listeners) and scene.is_remembered(table, rings)
  proved require @are_placed(table, scene) and @have_older_noises(scene)
  proved require @have_routes(table, listeners) and @have_looked_up_last(table, listeners)
  proved require scene.accounts_for(table, loudest)
  claim @can_hear_the_rest(table, scene, moved, listeners) and scene.accounts_for(table, loudest)

  @hear_one_each(now, rings, listeners, edit loudest, edit scratch.ring_places)
  prove every lane in 0..scene.count {
    @at(lane).is_placed(table, scene.past, scene.first + lane, scene.tick())
      and @at(lane).has_last_loss(table, listeners.spots[lane])
      and scene.past.accounts_for(table, scene.first + lane, loudest.left[lane])
      and scene.past.accounts_for(table, scene.first + lane, loudest.right[lane])
  } by {
    (was, listener, before) = ((old self).at(lane), scene.first + lane, old loudest)
    if was.has_arrived(scene.tick()) { passes_in_time(was, table, scene.past, listener) }
    offers_in_time(@at(lane), table, scene.past, listener, before.left[lane], loudest.left[lane])
    offers_in_time(@at(lane), table, scene.past, listener, before.right[lane], loudest.right[lane])
  }

  scratch.fetch_noises(rings.noises, listeners.count)
  moved.pick(listeners.count, @next.set_noises(listeners.count, scratch.fetched))
  prove every lane in 0..scene.count { @at(lane).has_noise(scene.past, scene.tick()) }

  request_links(table, moved.all(), listeners, @next, edit @link_places)
}

// Starts to bring the picked lanes' links into the cache, and notes their places.
fn request_links(
  table: Paths,
  picked: [Lane],
  listeners: Bodies,
  noises: Noises,
  edit places: Row<u32>,
) {
  claim has_requested(picked, listeners, noises, places)

  links = table.links[..]
  for lane in picked {
    link = paths.link_between(listeners.spots[lane], noises.spots[lane])
    places[lane] = link
    links.prefetch(link)
  }
}

// Copies in the links that were requested for the picked lanes' next noises.
fn Cursors.receive_links(edit self, table: Paths, picked: [Lane], listeners: Bodies) {
  proved require @have_requested(table, picked, listeners)
  claim @have_routes(table, listeners)

  links = table.links[..]
  for at, lane in picked {
    invariant every each in 0..page_size {
      (spot, source) = (listeners.spots[each], @next.spots[each])
      if picked[..at].has(u8(each)) {
        @at(each).low_delay == table.low_delay(spot, source)
          and @at(each).next_loss == table.loss(spot, source)
      } else {
        @next.delays_and_losses[each] == (old @next.delays_and_losses)[each]
      }
    }

    @next.set_link(lane, links[@link_places[lane]])
  }

  if not table.has_overflows() { return }
  for at, lane in picked {
    invariant every each in 0..page_size {
      @overflows[each]
        == if picked[..at].has(u8(each)) {
          table.high_delay(listeners.spots[each], @next.spots[each])
        } else {
          (old @overflows)[each]
        }
    }

    @overflows[lane] = table.overflow(listeners.spots[lane], @next.spots[lane])
  }
}

// The last noise usually has the next one's spot, and so its link. This looks up the others, which
// it picks with no branch.
fn Cursors.look_up_last(edit self, table: Paths, listeners: Bodies, edit apart: Picks) {
  proved require @have_last_losses(table, listeners, listeners.stepped.all())
  claim @have_looked_up_last(table, listeners)

  var count = 0
  for at, lane in listeners.stepped.all() {
    invariant 0 <= count <= at and every done in listeners.stepped.all()[..at] {
      @last.spots[done] == @next.spots[done] or apart.lanes[..count].has(done)
    }

    apart.lanes[count] = lane
    count += Int(@last.spots[lane] != @next.spots[lane])
  }

  links = table.links[..]
  for at, lane in apart.lanes[..count] {
    invariant every each in 0..listeners.count {
      @last.spots[each] == @next.spots[each]
        or apart.lanes[at..count].has(u8(each))
        or @at(each).has_last_loss(table, listeners.spots[each])
    }

    @last.set_link(lane, links[paths.link_between(listeners.spots[lane], @last.spots[lane])])
  }
}

// Two robots are a tile apart at least, so no noise arrives in the tick that it's made. Saying so
// here keeps a cursor from passing this tick's noise, whatever the table has.
inline fn Cursors.has_arrived(self, lane: Int, now: u16) -> Bool {
  require 0 <= lane < page_size

  delay = max(paths.delay_of(@next.link(lane), @overflows[lane]), 1)
  (@is_live[lane] == 1) & (delay <= now -% @made_at[lane])
}

simd fn Cursors.mark_arrived(self, now: u16, count: LaneCount) -> Marks {
  claim every lane in 0..count { lanes.is_marked(result, lane) == @has_arrived(lane, now) }

  lanes.mark(count, lane => @has_arrived(lane, now))
}

// As robots part, there are ticks in which no noise arrives, and then the last one is drawn out to
// fill the gap. This also finds where the next noises are in the rings.
simd fn Cursors.hear_one_each(
  edit self,
  now: u16,
  rings: Rings,
  listeners: Bodies,
  edit loudest: StereoRows,
  edit ring_places: Row<u32>,
) {
  spec lanes_done = block_count(listeners.count) * block_size
  claim @have_heard_one(old self, lanes_done, now, loudest, old loudest)
  claim @are_at(ring_places, rings, lanes_done)

  for block in 0..block_count(listeners.count) {
    for k in 0..block_size {
      invariant @have_heard_one(old self, block * block_size + k, now, loudest, old loudest)

      lane = block * block_size + k
      @pass_if(lane, @has_arrived(lane, now))
      bearings = @last.bearings_at(lane, listeners.spots[lane])
      (left, right) = ears.shadows_in_lane(listeners.headings[lane], bearings)
      loudest.offer(lane, @last.level(lane), left, right)
      ring_places[lane] = rings.place(@made_at[lane], @sources[lane])
    }
  }
}

inline fn Cursors.pass_if(edit self, lane: Int, has_arrived: Bool) {
  has_same_link = has_arrived | (@last.spots[lane] == @next.spots[lane])
  @made_at[lane] +%= u16(has_arrived)
  @last.spots[lane] = if has_arrived { @next.spots[lane] } else { @last.spots[lane] }
  @last.loudnesses[lane] = if has_arrived { @next.loudnesses[lane] } else { @last.loudnesses[lane] }
  @last.delays_and_losses[lane] = if has_same_link {
    @next.delays_and_losses[lane]
  } else {
    @last.delays_and_losses[lane]
  }

  @last.bearings[lane] = if has_same_link { @next.bearings[lane] } else { @last.bearings[lane] }
}

// Fetches the noise at each place. Going by fours may fetch a few too many, which does no harm,
// since an unused lane has a place too.
fn Scratch.fetch_noises(edit self, noises: [PackedNoise], count: LaneCount) {
  claim every lane in 0..count { noises.get(@ring_places[lane]) == @fetched[lane] }

  for four in 0..(count + 3) / 4 {
    for k in 0..4 { @fetched[4 * four + k] = noises[@ring_places[4 * four + k]] }
  }
}

// Marks the lanes whose new noise comes from another spot.
simd fn Noises.set_noises(edit self, count: LaneCount, noises: Row<PackedNoise>) -> Marks {
  claim every lane in 0..count {
    Sound { spot: @spots[lane], loudness: @loudnesses[lane] } == sound_of(noises[lane])
      and lanes.is_marked(result, lane) == (@spots[lane] != (old @spots)[lane])
  }

  marks = lanes.mark(count, lane => u16(noises[lane] & 0xffff) != @spots[lane])
  for block in 0..block_count(count) {
    for k in 0..block_size {
      @set_noise(block * block_size + k, noises[block * block_size + k])
    }
  }

  marks
}

inline fn Noises.set_noise(edit self, lane: Int, noise: PackedNoise) {
  @spots[lane] = u16(noise & 0xffff)
  @loudnesses[lane] = u16((noise >> 16) & 0xff)
}

// As robots close in, several noises arrive at once.
fn Cursors.hear_the_rest(
  edit self,
  table: Paths,
  rings: Rings,
  picked: [Lane],
  now: u16,
  listeners: Bodies,
  edit loudest: StereoRows,
  scene: ProofOnly<Scene>,
) {
  proved require scene.has(now, listeners) and scene.is_remembered(table, rings)
  proved require @are_placed(table, scene)
    and @have_noises(scene)
    and @have_routes(table, listeners)
    and @have_last_losses(table, listeners, [])
  proved require scene.accounts_for(table, loudest) and lanes.is_rising(picked)
  proved require every lane in picked { lane < scene.count }
  proved require every lane in 0..scene.count {
    picked.has(u8(lane)) == @at(lane).has_arrived(scene.tick())
  }

  claim @are_ready(table, scene.past, scene.first, scene.count, scene.tick() + 1)
  claim scene.accounts_for(table, loudest)

  for at, lane in picked {
    invariant scene.accounts_for(table, loudest) and every each in 0..scene.count {
      @at(each).is_current(table, scene.past, scene.first + each)
        and @at(each).has_arrived(scene.tick()) == picked[at..].has(u8(each))
    }

    @catch_up(table, rings, lane, now, listeners, edit loudest, scene)
  }

  prove every lane in 0..scene.count {
    @at(lane).is_ready(table, scene.past, scene.first + lane, scene.tick() + 1)
  } by {
    waits_for_next_tick(@at(lane), table, scene.past, scene.first + lane)
  }
}

// Lets through one lane's noises, up to the first that's still on its way.
inline fn Cursors.catch_up(
  edit self,
  table: Paths,
  rings: Rings,
  lane: Lane,
  now: u16,
  listeners: Bodies,
  edit loudest: StereoRows,
  scene: ProofOnly<Scene>,
) {
  spec listener = scene.first + lane
  proved require scene.has(now, listeners)
    and scene.is_remembered(table, rings)
    and lane < scene.count
  proved require @at(lane).is_current(table, scene.past, listener)
    and @at(lane).has_arrived(scene.tick())
  proved require scene.accounts_for(table, loudest)
  claim @at(lane).is_current(table, scene.past, listener)
    and not @at(lane).has_arrived(scene.tick())
  claim every other in 0..page_size { other == lane or @at(other) == (old self).at(other) }
  claim scene.accounts_for(table, loudest)

  (spot, heading) = (listeners.spots[lane], listeners.headings[lane])
  loop {
    // Each pass starts with a right copy of a noise that has arrived, and fetches a newer one.
    invariant @at(lane).is_current(table, scene.past, listener)
      and @at(lane).has_arrived(scene.tick())
    decreases @at(lane).age(scene.tick())

    proof passes_in_time(@at(lane), table, scene.past, listener)
    @pass_if(lane, true)
    proof ring_has_next(@at(lane), table, scene, rings, listener)
    bearings = @last.bearings_at(lane, spot)
    shadows = ears.shadows_at(heading, bearings)
    spec before = loudest
    loudest.offer(lane, @last.level(lane), shadows.left, shadows.right)
    proof {
      offers_in_time(@at(lane), table, scene.past, listener, before.left[lane], loudest.left[lane])
      offers_in_time(
        @at(lane),
        table,
        scene.past,
        listener,
        before.right[lane],
        loudest.right[lane],
      )
    }

    @next.set_noise(lane, rings.noises[rings.place(@made_at[lane], @sources[lane])])
    @look_up_next(table, lane, spot)
    if not @has_arrived(lane, now) { break }
  }
}
