// Plays some games of tag side by side, on the shared clock.
//
// A tick has four phases: moving, tagging, making noise, and listening and thinking. Every robot
// finishes one phase before any begins the next, which is what makes them act at the same instant.

part tick_rules, proofs/heat

import random
import ./air { Air }
import ./arena { Arena }
import ./decibels { Level }
import ./ears { Hearing, StereoRows }
import ./floor { Direction, Floor, Place }
import ./game { Game, Robot }
import ./history { History, Sound }
import ./lanes { Lane, LaneCount, Picks, Row, block_count, block_size, every_lane, page_size }
import ./machine { Machines, Readings }
import ./motion { Bodies, Flag, Speed }
import ./moves as rules { Move }
import ./paths { Spot }
import ./replay { Frame, Outcome, Replay, Tag }
import ./seats as seating { Seat }
import ./tagging { Pose }
import ./traffic { Traffic }

const loudest_chirp = 100

// What a study has to know of a robot in a tick, and can't tell from its frame.
pub data Activity { is_asleep: Bool, is_chirping: Bool }

// One of the games, whose robots are numbered from `first` in the heat. The one that's "it" can tag
// from `thaws_at` on.
data Match {
  first: Size,
  robots: Size,
  ticks: Size,
  freeze_ticks: u8,
  it: Size,
  thaws_at: Size,
  tags: List<Tag> = [],
  frames: List<Frame> = [],
}

type FrozenTicks = u16 where it <= 255

// What a page of robots has besides their bodies. `frozen` counts the ticks that the wheels are
// still locked for.
data Players {
  left_speeds: Row<Speed> = [0; page_size],
  right_speeds: Row<Speed> = [0; page_size],
  is_it: Row<Flag> = [0; page_size],
  frozen: Row<FrozenTicks> = [0; page_size],
  noises: Row<Level> = [0; page_size],
  hums: StereoRows = StereoRows {},
  arrived: StereoRows = StereoRows {},
  thresholds: StereoRows = StereoRows {},
}

type Heat {
  matches: List<Match>,
  bodies: List<Bodies>,
  players: List<Players>,
  machines: List<Machines>,
  traffic: Traffic,
  air: Air,
  picks: Picks = Picks {},
  past: ProofOnly<History>,
}

// A replay has no frames unless `is_recorded` is set.
pub fn run(arena: Arena, games: [Game], is_recorded: Bool) -> List<Replay> {
  proved require every game in games { game.can_start(arena) }

  // No program and no drawing can hang a game.
  claim terminates

  (replays, _) = play(arena, games, if is_recorded { :frames } else { :outcomes })
  replays
}

// Records one game, with an activity for each frame.
pub fn run_for_study(arena: Arena, game: Game) -> (Replay, List<Activity>) {
  proved require game.can_start(arena)
  claim terminates

  var (replays, activities) = play(arena, [game], :activities)
  (replays.remove(0), activities)
}

// How much is kept of a heat. Each case also keeps what those before it do.
type Detail = outcomes | frames | activities

// The activities are in order of tick, and then of the heat's robots.
fn play(arena: Arena, games: [Game], detail: Detail) -> (List<Replay>, List<Activity>) {
  proved require every game in games { game.can_start(arena) }
  claim terminates

  ticks = games.map(game => game.ticks).max() else 0
  var heat = Heat.new(arena, games, ticks), activities = List<Activity>()
  is_recorded = detail is not :outcomes
  if is_recorded {
    for edit game in heat.matches { game.frames.reserve_exact(game.robots * game.ticks) }
  }

  for tick in 0..ticks {
    // Each tick leaves the heat as the next one needs it, so the rules hold of every tick.
    invariant heat.is_valid(arena) and heat.is_ready(arena, tick) and heat.past.length == ticks

    heat.play_tick(arena, tick)
    if is_recorded { heat.record(arena, tick) }
    if detail is :activities { heat.add_activities(edit activities) }
  }

  var replays = List<Replay>()
  for game in take heat.matches { replays.push(game.into_replay()) }
  (replays, activities)
}

// Every tick of every game is played by this, so its claims are the rules that are proved.
fn Heat.play_tick(edit self, arena: Arena, tick: Size) {
  proved require @is_valid(arena) and @is_ready(arena, tick) and tick < @past.length
  claim @is_valid(arena) and @is_ready(arena, tick + 1) and @seats() == (old self).seats()

  // No sound arrives before its path's delay has passed.
  claim @past == (old @past).followed_by(@sounds()) and @hears_nothing_early(arena, @bodies.size)

  // All robots move from the same instant.
  claim @has_moved_by_the_rules(old self, arena)

  // No robot goes more than a tile, or ends in a wall or on another robot's tile.
  claim rules.are_steps(arena.floor, (old self).places(arena), @places(arena))
  claim rules.are_apart(arena.floor, @seats(), @places(arena))

  // No robot is kept off a tile that no other could get to.
  claim rules.get_through(arena.floor, @seats(), @moves(old self, arena), @places(arena))

  // Anything below the local masking threshold stays hidden from the program.
  claim @has_thresholds(@bodies.size) and @hides_masked_sounds(@bodies.size)

  // A sleep ends early just when a snooze hears enough, and so never for a masked sound.
  claim @wakes_by_the_rules(old @machines, @bodies.size)

  // There's a tag just when "it" is free, and in contact with a robot with no wall between them.
  claim have_tagged(old @matches, @matches, arena.floor, @places(arena), tick)

  @move_robots(arena)
  @tag(arena, tick)
  @make_noise()
  @emit(arena, tick)
  @listen(arena, tick)
  @think(tick)
}

fn Heat.new(arena: Arena, games: [Game], ticks: Size) -> Heat {
  proved require every game in games { game.can_start(arena) and game.ticks <= ticks }
  claim result.is_ready(arena, 0) and result.past.length == ticks
  claim result.is_valid(arena) and result.matches.size == games.size
  claim every number, game in games {
    own = result.matches[number]
    own.is_start_of(game) and every index, robot in game.robots {
      result.places(arena)[own.first + index] == robot.place
    }
  }

  (seats, matches) = seat_robots(games)
  robots = List.filled_by(seats.size, number => robot_in(games, seats, number))
  places = robots.map(robot => robot.place)
  spots = places.map(place => arena.spot(place))
  proof start_apart(arena, games, seats, places)

  var bodies = List<Bodies>(), machines = List<Machines>()
  for page in 0..seats.size.ceil_div(page_size) {
    invariant bodies.size == page and machines.size == page
    invariant every done in 0..page { machines[done].size() == bodies[done].count }
    invariant every robot in 0..min(page * page_size, seats.size) {
      motion.spot_of(bodies, robot) == spots[robot]
    }

    (first, end) = (page * page_size, min((page + 1) * page_size, seats.size))
    bodies.push(bodies_for(arena, robots[first..end], spots[first..end]))
    machines.push(machines_for(arena, games, seats, first, end))
  }

  prove motion.places_of(arena.squares, bodies, seats.size) == places
  var players = bodies.map(_ => Players {})
  for game in matches {
    (page, lane) = lanes.locate(game.first + game.it)
    players[page].become_it(lane, game.freeze_ticks)
  }

  traffic = Traffic.new(arena.floor, seats, places)
  past: ProofOnly<History> = proof_only(History { seats, starts: spots, length: ticks })
  Heat {
    matches,
    bodies,
    players,
    machines,
    traffic,
    air: Air.new(arena.paths, seats, spots, ticks),
    past,
  }
}

fn seat_robots(games: [Game]) -> (List<Seat>, List<Match>) {
  proved require every game in games { game.first_it < game.robots.size }
  claim have_seats(games, result.0)
    and are_seated(result.1, result.0)
    and result.1.size == games.size
  claim every number, game in games { result.1[number].is_start_of(game) }

  var seats = List<Seat>(), matches = List<Match>()
  for number, game in games {
    matches.push(Match {
      first: seats.size,
      robots: game.robots.size,
      ticks: game.ticks,
      freeze_ticks: game.freeze_ticks,
      it: game.first_it,
      thaws_at: game.freeze_ticks,
    })

    seating.add_game(edit seats, number, game.robots.size)
  }

  (seats, matches)
}

inline fn robot_in(games: [Game], seats: [Seat], number: Size) -> read Robot {
  from games

  games[seats[number].game].robots[number - seats[number].first]
}

fn bodies_for(arena: Arena, robots: [read Robot], spots: [Spot]) -> Bodies {
  claim result.count == spots.size and every lane, spot in spots { result.spots[lane] == spot }

  var bodies = Bodies { count: spots.size }
  for lane, spot in spots {
    bodies.put(u8(lane), arena.squares, spot, robots[lane].heading)
  }

  bodies
}

// Makes the page that has the robots from `first` up to `end`.
fn machines_for(arena: Arena, games: [Game], seats: [Seat], first: Size, end: Size) -> Machines {
  from games
  require first <= end
  claim result.size() == end - first

  var machines = Machines.new()
  for number in first..end {
    // A robot's luck goes by its starting tile, so that it doesn't depend on the list's order.
    robot = robot_in(games, seats, number)
    rng = random.stream(games[seats[number].game].seed, arena.floor.id(robot.place))
    machines.add(robot.program, rng)
  }

  machines
}

fn Players.become_it(edit self, lane: u8, freeze_ticks: u8) {
  @is_it[lane] = 1
  @frozen[lane] = freeze_ticks
}

simd fn Heat.move_robots(edit self, arena: Arena) {
  proved require @is_valid(arena)
  claim @is_valid(arena) and @seats() == (old self).seats()
  claim @has_moved_by_the_rules(old self, arena)
  claim rules.are_steps(arena.floor, (old self).places(arena), @places(arena))
  claim rules.get_through(arena.floor, @seats(), @moves(old self, arena), @places(arena))
  claim if stood_at(old @bodies, @past, @past.ticks.size) { have_stepped_from(@bodies, @past) }

  @drive()
  spec driven = @bodies
  spec moves = motion.moves_of(arena.squares, driven, driven, @seats().size)
  @traffic.settle(proof_only(arena.floor), arena.squares, edit @bodies)
  prove moves == motion.moves_of(arena.squares, old @bodies, @bodies, @seats().size)
  proof rules.do_no_harm(arena.floor, @seats(), (old self).places(arena), moves, @places(arena))
}

// Turns every robot's wheels, which leaves them all where they are.
inline fn Heat.drive(edit self) {
  claim @players.size == old @players.size and every page, bodies in @bodies {
    bodies.spots == (old @bodies)[page].spots and bodies.count == (old @bodies)[page].count
  }

  for page, edit bodies in @bodies {
    edit players = @players[page]
    orders = @machines[page].orders
    for block in 0..block_count(bodies.count) {
      for k in 0..block_size {
        lane = block * block_size + k
        frozen = players.frozen[lane]
        left = motion.speed_for(if frozen > 0 { 0 } else { orders.left[lane] })
        right = motion.speed_for(if frozen > 0 { 0 } else { orders.right[lane] })
        players.frozen[lane] = frozen.saturating_sub(1)
        players.left_speeds[lane] = left
        players.right_speeds[lane] = right
        bodies.drive(lane, left, right)
      }
    }
  }
}

simd fn Heat.tag(edit self, arena: Arena, tick: Size) {
  spec places = (old self).places(arena)
  proved require @is_valid(arena)
  claim @is_valid(arena) and have_tagged(old @matches, @matches, arena.floor, places, tick)

  for number, edit game in @matches {
    invariant have_tagged((old @matches)[..number], @matches[..number], arena.floor, places, tick)
    invariant @matches[number..] == (old @matches)[number..] and @players.size == old @players.size

    is_playing = (game.thaws_at <= tick) & (tick < game.ticks)
    it = game.first + game.it
    if is_playing & @traffic.has_neighbor(proof_only(arena.floor), proof_only(places), it) {
      game.tag_if_touching(arena, tick, @bodies, edit @players, proof_only(places))
    }
  }
}

fn Match.tag_if_touching(
  edit self,
  arena: Arena,
  tick: Size,
  bodies: [Bodies],
  edit players: [Players],
  places: ProofOnly<List<Place>>,
) {
  proved require @thaws_at <= tick < @ticks and @it < @robots and @first + @robots <= places.size
  proved require places == motion.places_of(arena.squares, bodies, places.size)
  proved require motion.have_robots(bodies, places.size)
  proved require every place in places { arena.floor.is_floor(place.x, place.y) }
  claim (old self).has_tagged(self, arena.floor, places, tick)

  poses = List.filled_by(@robots, robot => {
    (page, lane) = lanes.locate(@first + robot)
    place = arena.squares[bodies[page].spots[lane]].place()
    Pose { place, heading: Direction.all[bodies[page].headings[lane]] }
  })

  prove every robot, pose in poses { pose.place == places[@first + robot] }
  tagged = tagging.tagged_robot(arena.floor, poses, @it) else return
  @tags.push(Tag { tick, tagger: @it, tagged, place: poses[tagged].place })
  (old_page, old_lane) = lanes.locate(@first + @it)
  players[old_page].is_it[old_lane] = 0
  (page, lane) = lanes.locate(@first + tagged)
  players[page].become_it(lane, @freeze_ticks)
  @it = tagged
  @thaws_at = tick + 1 + @freeze_ticks
}

inline fn Match.into_replay(take self) -> Replay {
  ticks_as_it = @scores()
  Replay { outcome: Outcome { tags: @tags, ticks_as_it }, frames: @frames }
}

// How long each robot was "it".
fn Match.scores(self) -> List<Size> {
  var ticks_as_it = List.filled(@robots, Size(0)), since = 0
  for tag in @tags {
    ticks_as_it[tag.tagger] += tag.tick - since
    since = tag.tick
  }

  ticks_as_it[@it] += @ticks - since
  ticks_as_it
}

simd fn Heat.make_noise(edit self) {
  claim @players.size == old @players.size

  for page, bodies in @bodies {
    edit players = @players[page]
    for block in 0..block_count(bodies.count) {
      for k in 0..block_size {
        lane = block * block_size + k
        chirp = u16(@machines[page].orders.chirps[lane].clamp(0, loudest_chirp))
        players.noises[lane] = max(motor_noise_of(bodies, players, lane), chirp)
      }
    }
  }
}

inline fn motor_noise_of(bodies: Bodies, players: Players, lane: Int) -> Level {
  (left, right) = (players.left_speeds[lane], players.right_speeds[lane])
  motion.motor_noise(left, right, bodies.is_on_rug[lane] == 1)
}

fn Heat.emit(edit self, arena: Arena, tick: Size) {
  proved require @is_valid(arena) and @past.ticks.size == tick and @past.seats == @seats()
  proved require @air.remembers(arena.paths, @past, tick, 0)
    and @air.is_ready(arena.paths, @past, tick, 0)
  proved require have_stepped_from(@bodies, @past)
  claim stood_at(@bodies, @past, tick + 1)
  claim every page, bodies in @bodies { air.are_followed(bodies, @past, page * page_size) }
  claim @past == (old @past).followed_by(@sounds()) and @air.page_count() == (old @air).page_count()
  claim @air.remembers(arena.paths, @past, tick + 1, 0)
    and @air.is_ready(arena.paths, @past, tick, 0)

  proof air.stays_ready(@air, arena.paths, @past, @sounds())
  @past = proof_only(@past.followed_by(@sounds()))
  for page, bodies in @bodies {
    invariant @air.remembers(arena.paths, @past, tick, page)
      and @air.is_ready(arena.paths, @past, tick, 0)

    @air.emit(
      page,
      tick,
      bodies.spots[..bodies.count],
      @players[page].noises,
      proof_only(arena.paths),
      @past,
    )
  }
}

fn Heat.listen(edit self, arena: Arena, tick: Size) {
  proved require @has_whole_pages() and motion.have_robots(@bodies, @past.seats.size)
  proved require @past.ticks.size == tick + 1
    and tick < @past.length
    and @air.page_count() == @bodies.size
  proved require @air.remembers(arena.paths, @past, tick + 1, 0)
    and @air.is_ready(arena.paths, @past, tick, 0)
  proved require every page, bodies in @bodies { air.are_followed(bodies, @past, page * page_size) }
  claim @has_whole_pages()
    and @has_thresholds(@bodies.size)
    and @hears_nothing_early(arena, @bodies.size)
  claim @air.remembers(arena.paths, @past, tick + 1, 0)
    and @air.is_ready(arena.paths, @past, tick + 1, 0)
  claim @air.page_count() == @bodies.size
  claim every page, players in @players { players.noises == (old @players)[page].noises }

  for page, bodies in @bodies {
    edit players = @players[page]
    @air.listen(arena.paths, page, tick, bodies, edit players.arrived, @past)
    is_rising = tick <= arena.hum.steady_from
    @picks.pick(bodies.count, if is_rising { every_lane } else { bodies.moved })
    for lane in @picks.all() {
      hum = arena.hum.at(bodies.spots[lane], bodies.headings[lane], tick)
      (players.hums.left[lane], players.hums.right[lane]) = (hum.left, hum.right)
    }

    players.find_thresholds(bodies.count)
  }
}

simd fn Players.find_thresholds(edit self, count: LaneCount) {
  claim @has_thresholds(count)

  for block in 0..block_count(count) {
    for k in 0..block_size {
      lane = block * block_size + k
      @thresholds.left[lane] = ears.threshold(@hums.left[lane], @noises[lane])
      @thresholds.right[lane] = ears.threshold(@hums.right[lane], @noises[lane])
    }
  }
}

fn Heat.record(edit self, arena: Arena, tick: Size) {
  for edit game in @matches {
    if tick >= game.ticks { continue }
    for robot in game.first..game.first + game.robots {
      (page, lane) = lanes.locate(robot)
      game.frames.push(frame_of(arena, @bodies[page], @players[page], lane))
    }
  }
}

inline fn frame_of(arena: Arena, bodies: Bodies, players: Players, lane: u8) -> Frame {
  square = arena.squares[bodies.spots[lane]]
  Frame {
    x: square.x,
    y: square.y,
    heading: Direction.all[bodies.headings[lane]],
    is_it: players.is_it[lane] == 1,
    noise: u8(players.noises[lane]),
    left: Hearing {
      arrived: u8(players.arrived.left[lane]),
      threshold: u8(players.thresholds.left[lane]),
    },
    right: Hearing {
      arrived: u8(players.arrived.right[lane]),
      threshold: u8(players.thresholds.right[lane]),
    },
  }
}

fn Heat.add_activities(self, edit activities: List<Activity>) {
  for page, bodies in @bodies {
    players = @players[page]
    for lane in 0..bodies.count {
      activities.push(Activity {
        is_asleep: @machines[page].has_slept(u8(lane)),
        is_chirping: players.noises[lane] > motor_noise_of(bodies, players, lane),
      })
    }
  }
}

fn Heat.think(edit self, tick: Size) {
  proved require @has_whole_pages()
  claim @has_whole_pages() and @hides_masked_sounds(@bodies.size)
  claim @wakes_by_the_rules(old @machines, @bodies.size)

  for page, bodies in @bodies {
    sense(bodies, @players[page], edit @machines[page])
    @machines[page].run(tick)
  }
}

simd fn sense(bodies: Bodies, players: Players, edit machines: Machines) {
  claim has_given(bodies, players, machines, bodies.count)

  for block in 0..block_count(bodies.count) {
    invariant has_given(bodies, players, machines, block * block_size)

    for k in 0..block_size {
      lane = block * block_size + k
      machines.sense(lane, readings_of(bodies, players, lane))
    }
  }
}

// This is the only way that sound gets into a program.
inline fn readings_of(bodies: Bodies, players: Players, lane: Int) -> Readings {
  (left, right) = (i16(players.thresholds.left[lane]), i16(players.thresholds.right[lane]))
  [
    ears.heard(i16(players.arrived.left[lane]), left),
    ears.heard(i16(players.arrived.right[lane]), right),
    left,
    right,
    i16(bodies.is_bumped[lane]),
    i16(bodies.is_on_rug[lane]),
    i16(players.is_it[lane]),
    i16(players.frozen[lane]),
  ]
}
