// A robot's two microphones. They point 45 degrees to each side of its heading, and its body
// shadows them from sound that comes from elsewhere.
import ./decibels { Decibels, Level }
import ./floor { Direction }
import ./lanes { LaneCount, Row, block_count, block_size, page_size }
import ./motion { Heading }
import ./survey { Bearings }

// The directions that a robot's left and right ears point in.
pub inline fn directions(heading: Heading) -> (Heading, Heading) {
  ((heading + 7) % 8, (heading + 1) % 8)
}

pub data Stereo { left: Decibels, right: Decibels }

pub data StereoRows { left: Row<Level> = [0; page_size], right: Row<Level> = [0; page_size] }

pub simd fn StereoRows.clear(edit self, count: LaneCount) {
  claim every lane in 0..count { @left[lane] == 0 and @right[lane] == 0 }

  for block in 0..block_count(count) {
    for k in 0..block_size {
      (@left[block * block_size + k], @right[block * block_size + k]) = (0, 0)
    }
  }
}

// Keeps a sound at each ear where it's the loudest so far, after that ear's shadow.
pub inline fn StereoRows.offer(
  edit self,
  lane: Int,
  level: Level,
  left_shadow: u16,
  right_shadow: u16,
) {
  @left[lane] = max(@left[lane], level.saturating_sub(left_shadow))
  @right[lane] = max(@right[lane], level.saturating_sub(right_shadow))
}

// The loss at an ear, by the eighths of a circle between where it points and the sound's bearing.
const shadow_by_angle: [Decibels; 8] = [0, 2, 5, 8, 10, 8, 5, 2]

// The loss at an ear, by the direction that it points in and then by a route's bearings.
pub const shadows = tabulate_shadows()

fn tabulate_shadows() -> [[Decibels; 256]; 8] {
  var losses = [[Decibels(0); 256]; 8]
  for ear in Direction.all {
    for bearings in 0..256 { losses[Int(ear)][bearings] = shadow(ear, u8(bearings)) }
  }

  losses
}

// The losses at a robot's left and right ears.
pub inline fn shadows_at(heading: Heading, bearings: u16) -> Stereo {
  (left, right) = directions(heading)
  Stereo { left: shadows[left][bearings], right: shadows[right][bearings] }
}

// The same, in a form that suits vectors: it turns the bearings to the robot's heading, and looks
// up each half.
pub inline fn shadows_in_lane(heading: Heading, bearings: u16) -> (u16, u16) {
  possible = if bearings == 0 { 255 } else { bearings }
  turned = (possible *% rotators[heading]) >> 8
  (low, high) = (turned & 15, turned >> 4)
  (min(left_by_low[low], left_by_high[high]), min(right_by_low[low], right_by_high[high]))
}

// Multiplying a byte by one of these rotates it to the right, into the product's upper byte.
const rotators: [u16; 8] = [0x100, 0x8080, 0x4040, 0x2020, 0x1010, 0x808, 0x404, 0x202]

const left_by_low = shadows_of_half(:north_west, 0)
const left_by_high = shadows_of_half(:north_west, 4)
const right_by_low = shadows_of_half(:north_east, 0)
const right_by_high = shadows_of_half(:north_east, 4)

// An empty half has the worst loss, so that the other half decides.
fn shadows_of_half(ear: Direction, first_bit: Int) -> [u16; 16] {
  var losses = [u16(255); 16]
  for half in 1..16 { losses[half] = shadow(ear, u8(half << first_bit)) }
  losses
}

// Sound that comes from several bearings takes the best way in. One with no bearing was made on the
// listener's own tile, and isn't shadowed.
fn shadow(ear: Direction, bearings: Bearings) -> Decibels {
  angles = [0, 1, 2, 3, 4, 5, 6, 7].filter(angle => (bearings >> Int(ear.turned(angle))) & 1 == 1)
  angles.map(angle => shadow_by_angle[angle]).min() else 0
}

// Even an empty room masks anything quieter than this.
pub const quiet_room: Decibels = 20

// The microphones are shielded from the robot's own motors and chirper by this much.
pub const shielding: Decibels = 25

// The quietest sound that an ear can hear.
pub inline fn threshold(hum: Level, own_noise: Level) -> Level {
  claim result == max(20, max(Int(hum), Int(own_noise) - 25))

  max(u16(quiet_room), max(hum, own_noise.saturating_sub(shielding)))
}

// What a program is told of a sound.
pub inline fn heard(arrived: i16, threshold: i16) -> i16 {
  claim if arrived < threshold { result == 0 } else { result == arrived }

  if arrived < threshold { 0 } else { arrived }
}

// One ear in one tick. `arrived` is the loudest sound from another robot, even if it's masked.
pub data Hearing { arrived: Decibels, threshold: Decibels }

// What the program is told of the sound.
pub fn Hearing.heard(self) -> Decibels {
  claim if @arrived < @threshold { result == 0 } else { result == @arrived }

  if @is_masked() { 0 } else { @arrived }
}

// Whether a sound reached the ear, and was too quiet to be heard.
pub fn Hearing.is_masked(self) -> Bool { 0 < @arrived < @threshold }
