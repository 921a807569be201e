// A slow, plain version of the whole game. It has no rings and no cursors: each noise is kept for
// each listener until it arrives. It shares only the types of its answer with the engine.
import earshot { Direction, Frame, Hearing, Outcome, Place, Replay, Tag }
import random
import ./plain_machine { Computer }
import ./plain_sound { Room, Spot, neighbor }
import ./samples { Sample }

pub data Sound { maker: Int, spot: Spot, loudness: Int, tick: Int, is_chirp: Bool }

// One robot in one tick, with the sounds that have just arrived there and those that are drawn out.
pub data Scene {
  own: Sound,
  heading: Int,
  is_asleep: Bool,
  arrived: List<Sound>,
  drawn_out: List<Sound>,
}

data Player {
  computer: Computer,
  spot: Spot,
  heading: Int,
  spin: Int = 0,
  travel: Int = 0,
  is_bumped: Bool = false,
  motor_noise: Int = 0,
  frozen: Int = 0,
  on_the_way: List<Sound> = [],
  newest_arrived: Map<Int, Sound> = Map(),
}

pub fn record(sample: Sample) -> Replay { play(sample).0 }

// There's a scene for each frame.
pub fn play(sample: Sample) -> (Replay, List<Scene>) {
  room = Room.new(sample.drawing)
  width = sample.drawing.lines()[0].size
  var players = sample.entrants.map(entrant => {
    rng = random.stream(sample.seed, entrant.spot.1 * width + entrant.spot.0)
    Player {
      computer: Computer { bytes: entrant.bytes, rng },
      spot: entrant.spot,
      heading: entrant.heading,
    }
  })

  var it = sample.first_it, frames = List<Frame>(), scenes = List<Scene>()
  var outcome = Outcome { tags: [], ticks_as_it: List.filled(players.size, 0) }
  players[it].frozen = sample.freeze_ticks
  for tick in 0..sample.ticks {
    move_all(room, edit players)
    if players[it].frozen > 0 {
      players[it].frozen -= 1
    } else if touched(room, players, it) is some(tagged) {
      (x, y) = players[tagged].spot
      outcome.tags.push(Tag { tick, tagger: it, tagged, place: Place { x, y } })
      players[tagged].frozen = sample.freeze_ticks
      it = tagged
    }

    outcome.ticks_as_it[it] += 1
    sounds = List.filled_by(players.size, maker => players[maker].sound(room, maker, tick))
    for index in 0..players.size {
      players[index].on_the_way.append(sounds.filter(sound => sound.maker != index))
      (frame, scene) = players[index].listen_and_think(room, sounds[index], index == it)
      frames.push(frame)
      scenes.push(scene)
    }
  }

  (Replay { outcome, frames }, scenes)
}

fn move_all(room: Room, edit players: [Player]) {
  var steps = List<(Spot, Spot)>()
  for edit player in players {
    goal = player.turn_wheels()

    // A robot that a wall stops bumps, and to the others it's standing still.
    is_walled = not room.has_no_wall(player.spot, goal)
    if is_walled { player.is_bumped = true }
    steps.push((player.spot, if is_walled { player.spot } else { goal }))
  }

  for index, (from, to) in steps {
    if from == to { continue }
    others = steps[..index] + steps[index + 1..]
    other_diagonal = ((from.0, to.1), (to.0, from.1))
    players[index].is_bumped = others.any(
      ((a, b)) => a == to or b == to or (a, b) == other_diagonal or (b, a) == other_diagonal
    )
    if not players[index].is_bumped { players[index].spot = to }
  }
}

// Returns the spot that it's trying to get to.
fn Player.turn_wheels(edit self) -> Spot {
  limit = if @frozen > 0 { 0 } else { 7 }
  left = @computer.value(0x90).clamp(-limit, limit)
  right = @computer.value(0x91).clamp(-limit, limit)
  @motor_noise = 44 + 2 * left.abs() + 2 * right.abs()
  @spin += left - right
  if @spin / 28 != 0 { @is_bumped = false }
  @heading = (@heading + @spin / 28).floor_mod(8)
  @spin %= 28
  @travel += (left + right) * if @heading % 2 == 0 { 7 } else { 5 }
  steps = @travel / 280
  @travel %= 280
  match steps {
    1 => neighbor(@spot, @heading)
    -1 => neighbor(@spot, @heading + 4)
    else => @spot
  }
}

fn touched(room: Room, players: [Player], it: Int) -> Int? {
  for turn in [0, 1, 7, 2, 6, 3, 5, 4] {
    spot = neighbor(players[it].spot, players[it].heading + turn)
    found = players.find_where(player => player.spot == spot)
    if found is not none and room.has_no_wall(players[it].spot, spot) { return found }
  }

  none
}

fn Player.sound(self, room: Room, maker: Int, tick: Int) -> Sound {
  motors = @motor_noise - if room.is_rug(@spot) { 10 } else { 0 }
  chirp = min(@computer.value(0x92), 100)
  Sound { maker, spot: @spot, loudness: max(motors, chirp), tick, is_chirp: chirp > motors }
}

fn has_arrived(room: Room, sound: Sound, spot: Spot, tick: Int) -> Bool {
  room.delay(sound.spot, spot) is some(delay) and sound.tick + delay <= tick
}

fn Player.listen_and_think(edit self, room: Room, own: Sound, is_it: Bool) -> (Frame, Scene) {
  // It hears what has just arrived, and each robot's newest noise lasts until its next one comes.
  arrived = @on_the_way.filter(sound => has_arrived(room, sound, @spot, own.tick))
  @on_the_way.retain(sound => not has_arrived(room, sound, own.spot, own.tick))
  for sound in arrived { @newest_arrived[sound.maker] = sound }
  drawn_out = @newest_arrived.values().filter(sound => not arrived.has(sound))
  sounds = arrived + drawn_out
  expect sounds.all(sound => has_arrived(room, sound, @spot, own.tick))

  (left, left_ear) = hear(room, sounds, own, @heading - 1)
  (right, right_ear) = hear(room, sounds, own, @heading + 1)
  readings = [
    left_ear,
    right_ear,
    Int(left.threshold),
    Int(right.threshold),
    Int(@is_bumped),
    Int(room.is_rug(@spot)),
    Int(is_it),
    @frozen,
    own.tick,
  ]

  for offset, reading in readings { @computer.store(0x93 + offset, reading) }
  @computer.store(0x92, 0)
  @computer.think()
  frame = Frame {
    x: u16(@spot.0),
    y: u16(@spot.1),
    heading: Direction.all[@heading],
    is_it,
    noise: u8(own.loudness),
    left,
    right,
  }

  (frame, Scene { own, heading: @heading, is_asleep: @computer.has_slept, arrived, drawn_out })
}

// Returns what reached an ear, and what the program is told.
fn hear(room: Room, sounds: [Sound], own: Sound, ear: Int) -> (Hearing, Int) {
  threshold = max(20, max(room.hum(own.spot, ear, own.tick), own.loudness - 25))
  levels = sounds.map(sound => room.level(sound.loudness, sound.spot, own.spot, ear))
  hearing = Hearing { arrived: u8(levels.max() else 0), threshold: u8(threshold) }
  (hearing, levels.filter(level => level >= threshold).max() else 0)
}
