// What a study says of one robot in one tick.
import ./decibels { Decibels }
import ./ears

pub type Masker = room | fans | own_noise

// The three parts of an ear's threshold. `own_noise` is the robot's noise less 25 dB.
pub data Threshold { room: Decibels, fans: Decibels, own_noise: Decibels }

internal fn Threshold.of(hum: Decibels, noise: Decibels) -> Threshold {
  Threshold { room: ears.quiet_room, fans: hum, own_noise: decibels.faded(noise, ears.shielding) }
}

// The quietest sound that the ear can hear.
pub fn Threshold.level(self) -> Decibels { max(@room, max(@fans, @own_noise)) }

// The loudest part. Ties go to the room, and then the fans.
pub fn Threshold.masker(self) -> Masker {
  if @room == @level() { :room } else if @fans == @level() { :fans } else { :own_noise }
}

// `left` and `right` are the ears' thresholds.
pub data Reception { is_asleep: Bool, left: Threshold, right: Threshold }
