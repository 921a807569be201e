// Plays some games of tag side by side, on the shared clock.
//
// A tick has four phases: moving, tagging, making noise, and listening and thinking. Every robot
// finishes one phase before any begins the next, which is what makes them act at the same instant.
import random
import ./air { Air, Listeners }
import ./arena { Arena }
import ./decibels { Decibels }
import ./ears { Hearing, StereoRows }
import ./game { Game }
import ./lanes { Row, page_size }
import ./machine { Machine }
import ./motion { Body, Move, Wheels }
import ./replay { Frame, Outcome, Replay, Tag }
import ./tagging

const loudest_chirp = 100

// The games' starts have to be sound. A replay has no frames unless `is_recorded` is set.
pub fn run(arena: Arena, games: [Game], is_recorded: Bool) -> List<Replay> {
  ticks = games.map(game => game.ticks).max() else 0
  starts = games.map(game => game.robots.map(robot => arena.spot(robot.place)))
  robots = starts.sum(game => game.size)
  var states = List<State>(), first = 0
  for game in games {
    states.push(State.new(arena, game, first))
    first += game.robots.size
  }

  var air = Air.new(arena.paths, starts, ticks), frames = games.map(_ => List<Frame>())
  var pages = List.filled(robots.ceil_div(page_size), Page {})
  for tick in 0..ticks {
    for edit page in pages { page.stepped.clear() }
    for at, edit state in states {
      state.move_robots(arena, tick)
      if tick < games[at].ticks { state.tag(arena, tick, games[at].freeze_ticks) }
      state.make_noise(arena, edit pages)
    }

    for at, page in pages {
      air.emit(at, tick, page.spots[..lanes.count_on_page(robots, at)], page.noises)
    }

    for at, edit page in pages {
      count = lanes.count_on_page(robots, at)
      listeners = Listeners {
        count,
        spots: page.spots,
        headings: page.headings,
        stepped: page.stepped,
      }

      air.listen(arena.paths, at, tick, listeners, edit page.arrived)
    }

    for at, edit state in states {
      state.think(arena, tick, pages, frame => {
        if is_recorded and tick < games[at].ticks { frames[at].push(frame) }
      })
    }
  }

  List.filled_by(games.size, at => Replay {
    outcome: states[at].outcome,
    frames: frames[at].take(),
  })
}

// What the air is told of some of the robots, and what it tells them.
data Page {
  spots: Row<u16> = [0; page_size],
  headings: Row<u16> = [0; page_size],
  noises: Row<u16> = [0; page_size],
  stepped: List<u8> = [],
  arrived: StereoRows = StereoRows {},
}

// The lists have an item for each robot. The robot that's "it" can move and tag from `thaws_at` on.
type State {
  first: Size,
  bodies: List<Body>,
  machines: List<Machine>,
  wheels: List<Wheels>,
  moves: List<Move>,
  noises: List<Decibels>,
  it: Size,
  thaws_at: Size,
  outcome: Outcome,
}

fn State.new(arena: Arena, game: Game, first: Size) -> State {
  count = game.robots.size
  State {
    first,
    bodies: game.robots.map(robot => Body { place: robot.place, heading: robot.heading }),
    // A robot's luck goes by its starting tile, so that it doesn't depend on the list's order.
    machines: game.robots.map(robot => {
      Machine.new(robot.program, random.stream(game.seed, arena.floor.id(robot.place)))
    }),
    wheels: List.filled(count, Wheels { left: 0, right: 0 }),
    moves: game.robots.map(robot => Move { from: robot.place, to: robot.place }),
    noises: List.filled(count, 0),
    it: game.first_it,
    thaws_at: game.freeze_ticks,
    outcome: Outcome { tags: [], ticks_as_it: List.filled(count, 0) },
  }
}

inline fn State.move_robots(edit self, arena: Arena, tick: Size) {
  for robot, machine in @machines {
    wheels = if robot == @it and tick < @thaws_at {
      Wheels { left: 0, right: 0 }
    } else {
      Wheels.asked_for(machine.get(:left_wheel), machine.get(:right_wheel))
    }

    @wheels[robot] = wheels
    @moves[robot] = @bodies[robot].drive(wheels)
  }

  for robot in 0..@bodies.size { @bodies[robot].settle(arena.floor, @moves, robot) }
}

inline fn State.tag(edit self, arena: Arena, tick: Size, freeze_ticks: u8) {
  if tick >= @thaws_at and tagging.tagged_robot(arena.floor, @bodies, @it) is some(tagged) {
    @outcome.tags.push(Tag { tick, tagger: @it, tagged, place: @bodies[tagged].place })
    @it = tagged
    @thaws_at = tick + 1 + freeze_ticks
  }

  @outcome.ticks_as_it[@it] += 1
}

inline fn State.make_noise(edit self, arena: Arena, edit pages: [Page]) {
  for robot, body in @bodies {
    tile = arena.floor.id(body.place)
    edit machine = @machines[robot]
    chirp = u8(machine.get(:chirp).clamp(0, loudest_chirp))
    machine.set(:chirp, 0)
    loudness = max(chirp, @wheels[robot].noise(arena.floor.tiles[tile] is :rug))
    @noises[robot] = loudness
    edit page = pages[(@first + robot) / page_size]
    lane = (@first + robot) % page_size
    page.spots[lane] = arena.paths.spot(tile)
    page.headings[lane] = u16(Int(body.heading))
    page.noises[lane] = loudness
    if body.place != @moves[robot].from { page.stepped.push(u8(lane)) }
  }
}

inline fn State.think(edit self, arena: Arena, tick: Size, pages: [Page], watch: fn(Frame)) {
  for robot, body in @bodies {
    tile = arena.floor.id(body.place)
    arrived = pages[(@first + robot) / page_size].arrived
    lane = (@first + robot) % page_size
    hum = arena.hum.at(arena.paths.spot(tile), body.heading, tick)
    left = Hearing.new(u8(arrived.left[lane]), hum.left, @noises[robot])
    right = Hearing.new(u8(arrived.right[lane]), hum.right, @noises[robot])
    watch(Frame {
      x: u16(body.place.x),
      y: u16(body.place.y),
      heading: body.heading,
      is_it: robot == @it,
      noise: @noises[robot],
      left,
      right,
    })

    edit machine = @machines[robot]
    if not machine.is_awake(tick) { continue }
    sense_sound(edit machine, left, right)
    machine.set(:bumped, i16(body.is_bumped))
    machine.set(:on_rug, i16(arena.floor.tiles[tile] is :rug))
    machine.set(:is_it, i16(robot == @it))
    machine.set(:frozen, if robot == @it { i16(max(@thaws_at - tick - 1, 0)) } else { 0 })
    machine.set(:clock, i16.wrap(tick))
    machine.run(tick)
  }
}

// This is the only way that sound gets into a program.
inline fn sense_sound(edit machine: Machine, left: Hearing, right: Hearing) {
  claim machine.get(:left_ear) == if left.arrived < left.threshold { 0 } else { left.arrived }
  claim machine.get(:right_ear) == if right.arrived < right.threshold { 0 } else { right.arrived }

  machine.set(:left_ear, left.heard())
  machine.set(:right_ear, right.heard())
  machine.set(:left_threshold, left.threshold)
  machine.set(:right_threshold, right.threshold)
}
