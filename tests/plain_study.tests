// A slow, plain version of a study. It goes by the sounds that the plain game delivered, and never
// looks at a replay. It shares only the types of its answers with the engine.
import earshot {
  Arrival, EarTally, FanAtEar, FanSound, Fate, Journey, Masker, Noise, NoiseAtEar, Place, Reception,
  Tally, Threshold,
}
import ./plain_game { Scene, Sound }
import ./plain_sound { Room, Spot }

// An ear is known by the eighths of a circle that it's turned from the robot's heading.
const left = -1
const right = 1

fn place_of(spot: Spot) -> Place { Place { x: spot.0, y: spot.1 } }

// `journeys` has each noise's journey, by its listener, its maker and its tick.
pub data Answers { receptions: List<Reception>, journeys: Map<(Int, Int, Int), Journey> }

// There's a reception for each scene.
pub fn answers(room: Room, scenes: [Scene]) -> Answers {
  receptions = scenes.map(scene => reception(room, scene))
  starts = scenes.filter(scene => scene.own.tick == 0).map(scene => scene.own)
  var journeys = Map<(Int, Int, Int), Journey>()
  for scene in scenes {
    for start in starts.filter(start => start.maker != scene.own.maker) {
      has_path = room.delay(scene.own.spot, start.spot) is not none
      journeys[(start.maker, scene.own.maker, scene.own.tick)] = if has_path {
        :on_its_way
      } else {
        :no_path
      }
    }
  }

  for at, scene in scenes {
    for arrival in receptions[at].noises.filter(arrival => not arrival.is_drawn_out) {
      journeys[(scene.own.maker, arrival.noise.robot, arrival.noise.tick)] =
        :arrived(scene.own.tick, arrival)
    }
  }

  Answers { receptions, journeys }
}

pub fn Answers.tally(self, robot: Int, source: Int, ticks: Size) -> Tally {
  journeys = List.filled_by(ticks, tick => @journeys[(robot, source, tick)])
  Tally { left: ear_tally(journeys, left), right: ear_tally(journeys, right) }
}

fn ear_tally(journeys: [Journey], ear: Int) -> EarTally {
  fates = journeys.filter_map(journey => {
    :arrived(_, arrival) = journey else return none
    some(if ear == left { arrival.left.fate } else { arrival.right.fate })
  })

  EarTally {
    faded: fates.count(fate => fate is :faded),
    masked_by_room: fates.count(fate => fate is :masked(:room)),
    masked_by_fans: fates.count(fate => fate is :masked(:fans)),
    masked_by_own_noise: fates.count(fate => fate is :masked(:own_noise)),
    drowned: fates.count(fate => fate is :drowned),
    missed: fates.count(fate => fate is :missed),
    heard: fates.count(fate => fate is :heard),
    on_their_way: journeys.count(journey => journey is :on_its_way),
    no_path: journeys.count(journey => journey is :no_path),
  }
}

fn reception(room: Room, scene: Scene) -> Reception {
  sounds = (scene.arrived + scene.drawn_out).sorted_by(sound => (sound.maker, sound.tick))
  (at_left, at_right) = (at_ear(room, scene, sounds, left), at_ear(room, scene, sounds, right))
  noises = List.filled_by(sounds.size, at => {
    sound = sounds[at]
    Arrival {
      noise: Noise {
        robot: sound.maker,
        tick: sound.tick,
        place: place_of(sound.spot),
        loudness: u8(sound.loudness),
        is_chirp: sound.is_chirp,
      },
      is_drawn_out: scene.drawn_out.has(sound),
      delay: room.delay(sound.spot, scene.own.spot) else panic("it has arrived"),
      loss: u8(min(room.loss(sound.spot, scene.own.spot), 255)),
      left: at_left[at],
      right: at_right[at],
    }
  })

  Reception {
    is_asleep: scene.is_asleep,
    left: threshold(room, scene, left),
    right: threshold(room, scene, right),
    noises,
    fans: fans(room, scene),
  }
}

fn threshold(room: Room, scene: Scene, ear: Int) -> Threshold {
  hum = room.hum(scene.own.spot, scene.heading + ear, scene.own.tick)
  Threshold { room: 20, fans: u8(hum), own_noise: u8(scene.own.loudness - 25) }
}

fn at_ear(room: Room, scene: Scene, sounds: [Sound], ear: Int) -> List<NoiseAtEar> {
  (here, pointing) = (scene.own.spot, scene.heading + ear)
  parts = threshold(room, scene, ear)
  var masker = Masker.room, least = parts.room
  if parts.fans > least { (masker, least) = (:fans, parts.fans) }
  if parts.own_noise > least { (masker, least) = (:own_noise, parts.own_noise) }

  levels = sounds.map(sound => room.level(sound.loudness, sound.spot, here, pointing))
  List.filled_by(sounds.size, at => {
    level = levels[at]
    fates: List<(Bool, Fate)> = [
      (level == 0, :faded),
      (level < least, :masked(masker)),
      (levels.any(other => other > level), :drowned),
      (scene.is_asleep, :missed),
    ]

    NoiseAtEar {
      shadow: u8(room.shadow(sounds[at].spot, here, pointing)),
      level: u8(level),
      fate: fates.first_where(((fits, _)) => fits)?.1 else :heard,
    }
  })
}

// The room's symbols are in reading order.
fn fans(room: Room, scene: Scene) -> List<FanSound> {
  here = scene.own.spot
  room.symbols.filter_map((spot, symbol) => {
    loudness = 10 * Int(try symbol.to_digit(10))
    delay = try room.delay(spot, here)
    if delay > scene.own.tick { return none }
    ears = [left, right].map(ear => FanAtEar {
      shadow: u8(room.shadow(spot, here, scene.heading + ear)),
      level: u8(room.level(loudness, spot, here, scene.heading + ear)),
    })

    loss = u8(min(room.loss(spot, here), 255))
    FanSound {
      place: place_of(spot),
      loudness: u8(loudness),
      delay,
      loss,
      left: ears[0],
      right: ears[1],
    }
  })
}
