// Converts between decibels and sound power, in integers, so that every machine agrees exactly.

// Loudness in whole decibels. Anything at 0 is silent.
pub type Decibels = u8

// Decibels in a vector lane.
pub type Level = u16 where it <= 255

// The powers of 0 to 9 dB. Each further 10 dB is ten times as much.
const first_powers = [1000, 1259, 1585, 1995, 2512, 3162, 3981, 5012, 6310, 7943]

// This goes up to 159 dB, which is the last that fits in an Int.
const powers: List<Int> =
  List.filled_by(160, level => first_powers[level % 10] * 10.pow(level / 10))

pub fn power(level: Decibels) -> Int {
  require level < 160

  powers[level]
}

// The loudness of the least amount that has each number of bits.
const levels_by_width: List<Int> =
  List.filled_by(64, width => { powers[1..].count(each => each.bit_width() < width) })

// The loudness of some power, rounded down. Less than the power of 0 dB is silent.
pub fn of_power(amount: Int) -> Decibels {
  require amount >= 0

  // One more bit is just over 3 dB.
  least = levels_by_width[amount.bit_width()]
  var level = least
  for louder in 1..=4 {
    level += Int(least + louder < 160 and powers[least + louder] <= amount)
  }

  u8(level)
}

// The ratios of power that are 0 to 9 dB, times 10 to the 16th and rounded up.
const first_ratios = [
  10_000_000_000_000_000,
  12_589_254_117_941_673,
  15_848_931_924_611_135,
  19_952_623_149_688_797,
  25_118_864_315_095_802,
  31_622_776_601_683_794,
  39_810_717_055_349_726,
  50_118_723_362_727_229,
  63_095_734_448_019_325,
  79_432_823_472_428_151,
]

// The least whole ratio that comes to each number of decibels.
const least_ratios: List<Int> =
  List.filled_by(160, level => first_ratios[level % 10].ceil_div(10.pow(16 - level / 10)))

// Exactly 10 log(ratio), rounded down. `of_power` only goes by four figures.
pub fn of_ratio(ratio: Int) -> Decibels {
  require 1 <= ratio < 1 << 53

  // Each bit after the first is just over 3 dB, and what's over never adds up to 1.
  least = 3 * (ratio.bit_width() - 1)
  u8(least + least_ratios[least + 1..least + 4].count(each => each <= ratio))
}

// What's left of a sound after a loss. It can fade to silence, and no further.
pub fn faded(level: Decibels, loss: Decibels) -> Decibels { level.saturating_sub(loss) }
