// The first rule, tried on replays: no sound arrives before its path's delay has passed.
import earshot { Arena, Frame, Game, Place, Replay }
import random { Rng }
import ./helpers { robot }
import ./plain_sound { Room, Spot }
import ./samples

// Corridors that lie side by side and are joined at alternate ends, so that two tiles can be close
// together and far apart by ear.
fn winding(width: Int, corridors: Int) -> Text {
  wall = "#".repeat(width - 1)
  var drawing = "{".".repeat(width)}\n"
  for turn in 1..corridors {
    drawing.add(if turn % 2 == 1 { "{wall}.\n" } else { ".{wall}\n" })
    drawing.add("{".".repeat(width)}\n")
  }

  drawing
}

fn any_maze(edit rng: Rng) -> Text {
  (width, corridors) = (rng.between(4, 14), rng.between(2, 4))
  if rng.below(2) == 0 { return winding(width, corridors) }
  samples.drawing_of(edit rng, width, 2 * corridors - 1, walls: 4)
}

fn spot_of(frame: Frame) -> Spot { (frame.x, frame.y) }

// Whether another robot has made a noise whose delay has passed, and that's just this loud here.
fn is_accounted_for(room: Room, replay: Replay, tick: Int, listener: Int, turn: Int) -> Bool {
  frame = replay.at(tick)[listener]
  (here, ear) = (spot_of(frame), Int(frame.heading) + turn)
  level = if turn < 0 { frame.left.arrived } else { frame.right.arrived }
  if level == 0 { return true }
  for made_at in reverse 0..tick {
    for source, made in replay.at(made_at) {
      delay = room.delay(spot_of(made), here) else continue
      is_due = source != listener and made_at + delay <= tick
      if is_due and room.level(made.noise, spot_of(made), here, ear) == level { return true }
    }
  }

  false
}

// This has the plain version's paths, but none of its rules for when a sound is delivered.
test "whatever reaches an ear has had time to come round the walls" (seed: Int) {
  set_time_limit(120s)
  var rng = random.new(seed)
  drawing = any_maze(edit rng)
  count = rng.between(2, 4)
  game = samples.sample_on(edit rng, drawing, count, seed, ticks: 120).game()
  (room, replay) = (Room.new(drawing), earshot.record(Arena.parse(drawing), game))
  for tick in 0..game.ticks {
    for listener, frame in replay.at(tick) {
      for (turn, hearing) in [(-1, frame.left), (1, frame.right)] {
        expect (tick, listener, is_accounted_for(room, replay, tick, listener, turn))
          == (tick, listener, true)

        // Nor does a fan raise a threshold too soon.
        hum = room.hum(spot_of(frame), Int(frame.heading) + turn, tick)
        expect hearing.threshold <= max(20, max(hum, Int(frame.noise) - 25))
      }
    }
  }
}

// The way round is 2 * width tiles, so the last two widths have delays that need a second byte.
test "a chirp from just behind a wall takes as long as the way round it" {
  set_time_limit(120s)
  width = each(2, 30, 255, 256, 257)
  robots = [robot(0, 0, heading: :east), robot(0, 2, "set chirp 100\nrest: wait 127\njump rest")]
  frames = earshot.record(Arena.parse(winding(width, 2)), Game { robots, ticks: width + 9 }).of(0)
  loudest = frames.map(frame => frame.left.arrived).max() else 0
  expect loudest > 0 and frames.find_where(frame => frame.left.arrived == loudest) == 1 + width
  expect frames[..width].all(frame => frame.left.arrived == 0 and frame.right.arrived == 0)
}

// The motors' 44 dB and the chirp's 70 each lose 32 dB on the way, and 2 to the ear's shadow.
test "a far chirp takes just as long when the motors are already being heard" {
  robots = [robot(0, 0, heading: :east), robot(40, 0, "wait 29\nset chirp 70\nwait 100")]
  frames = earshot.record(Arena.parse(".".repeat(41)), Game { robots, ticks: 55 }).of(0)
  for tick, frame in frames {
    level = if tick < 20 { 0 } else if tick == 50 { 36 } else { 10 }
    expect (tick, Int(frame.left.arrived), Int(frame.right.arrived)) == (tick, level, level)
  }
}

// So a noise that has arrived stays arrived, and can be drawn out while its listener walks away.
test "a step changes a delay by one tick at most" (seed: Int) {
  var rng = random.new(seed)
  drawing = any_maze(edit rng)
  (arena, room) = (Arena.parse(drawing), Room.new(drawing))
  spots = room.symbols.keys()
  (x, y) = spots[rng.below(spots.size)]
  for here in spots {
    before = arena.sound_path(Place { x, y }, Place { x: here.0, y: here.1 }) else continue
    for heading in 0..8 {
      next = plain_sound.neighbor(here, heading)
      if not room.has_no_wall(here, next) { continue }
      after = arena.sound_path(Place { x, y }, Place { x: next.0, y: next.1 })
      expect after is some(path) and (path.delay - before.delay).abs() <= 1
    }
  }
}
