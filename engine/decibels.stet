// Converts between decibels and sound power, in integers, so that every machine agrees exactly.

// Loudness in whole decibels. Anything at 0 is silent.
pub type Decibels = u8

// Decibels in a vector lane.
pub type Level = u16 where it <= 255

// The power of a sound of 0 dB.
pub const unit_power = 1000

// The powers of 0 to 9 dB. Each further 10 dB is ten times as much.
const first_powers = [1000, 1259, 1585, 1995, 2512, 3162, 3981, 5012, 6310, 7943]

// This goes up to 159 dB, which is the last that fits in an Int.
const powers: List<Int> =
  List.filled_by(160, level => first_powers[level % 10] * 10.pow(level / 10))

pub fn power(level: Decibels) -> Int {
  require level < 160

  powers[level]
}

// The loudness of the least amount that has each number of bits.
const levels_by_width: List<Int> =
  List.filled_by(64, width => { powers[1..].count(each => each.bit_width() < width) })

// The loudness of some power, rounded down. Less than `unit_power` is silent.
pub fn of_power(amount: Int) -> Decibels {
  require amount >= 0

  // One more bit is just over 3 dB.
  least = levels_by_width[amount.bit_width()]
  var level = least
  for louder in 1..=4 {
    level += Int(least + louder < 160 and powers[least + louder] <= amount)
  }

  u8(level)
}

// What's left of a sound after a loss. It can fade to silence, and no further.
pub fn faded(level: Decibels, loss: Decibels) -> Decibels { level.saturating_sub(loss) }
