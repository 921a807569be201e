// What a study says of one robot in one tick.
import ./decibels { Decibels }
import ./ears { Hearing }
import ./floor { Place }

pub type Masker = room | fans | own_noise

// The three parts of an ear's threshold. `own_noise` is the robot's noise less 25 dB.
pub data Threshold { room: Decibels, fans: Decibels, own_noise: Decibels }

internal fn Threshold.of(hum: Decibels, noise: Decibels) -> Threshold {
  Threshold { room: ears.quiet_room, fans: hum, own_noise: decibels.faded(noise, ears.shielding) }
}

// The quietest sound that the ear can hear.
pub fn Threshold.level(self) -> Decibels { max(@room, max(@fans, @own_noise)) }

// The loudest part. Ties go to the room, and then the fans.
pub fn Threshold.masker(self) -> Masker {
  claim (result is :room) == (@room >= @fans and @room >= @own_noise)
  claim (result is :own_noise) == (@own_noise > @room and @own_noise > @fans)

  if @room == @level() { :room } else if @fans == @level() { :fans } else { :own_noise }
}

// A drowned noise lost to a louder one at that ear, and a missed one came while the program slept.
pub type Fate = faded | masked(Masker) | drowned | missed | heard

// `loudest` is the level of the loudest robot noise at the ear.
internal fn fate_of(
  level: Decibels,
  threshold: Threshold,
  loudest: Decibels,
  is_asleep: Bool,
) -> Fate {
  spec least = max(threshold.room, max(threshold.fans, threshold.own_noise))
  claim (result is :faded) == (level == 0)
  claim (result is :masked(_)) == (0 < level < least)
  claim (result is :drowned) == (max(least, 1) <= level < loudest)
  claim (result is :missed) == (is_asleep and level >= max(max(least, 1), loudest))
  claim if result is :masked(masker) { masker == threshold.masker() }

  // A pupil is told that a noise was heard just when the program was awake, and was given its
  // level.
  spec given = Hearing { arrived: loudest, threshold: least }.heard()
  claim if 0 < level <= loudest { (result is :heard) == (not is_asleep and level == given) }

  if level == 0 { return :faded }
  if level < threshold.level() { return :masked(threshold.masker()) }
  if level < loudest { return :drowned }
  if is_asleep { :missed } else { :heard }
}

// A robot's noise of one tick, as it was made. It's a chirp if it's louder than the motors.
pub data Noise { robot: Size, tick: Size, place: Place, loudness: Decibels, is_chirp: Bool }

pub data NoiseAtEar { shadow: Decibels, level: Decibels, fate: Fate }

// A noise as it reaches a robot. The delay and the loss are to where that robot now stands. One
// that's drawn out first arrived in an earlier tick, and lasts until its robot's next one comes.
pub data Arrival {
  noise: Noise,
  is_drawn_out: Bool,
  delay: Int,
  loss: Decibels,
  left: NoiseAtEar,
  right: NoiseAtEar,
}

pub data FanAtEar { shadow: Decibels, level: Decibels }

// One fan's part in the hum at a robot.
pub data FanSound {
  place: Place,
  loudness: Decibels,
  delay: Int,
  loss: Decibels,
  left: FanAtEar,
  right: FanAtEar,
}

// `left` and `right` are the ears' thresholds. The noises are in order of robot, and then of the
// tick that they were made in. The fans are those whose delay has passed, in reading order.
pub data Reception {
  is_asleep: Bool,
  left: Threshold,
  right: Threshold,
  noises: List<Arrival>,
  fans: List<FanSound>,
}
