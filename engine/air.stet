// Carries each robot's noise to every other robot.
//
// Each robot has a ring of its recent noises, with the tile where each was made. A noise's delay
// depends on where the listener has got to, so nothing is scheduled ahead. Each listener keeps a
// cursor in each ring instead, and moves it past the noises that have had time to arrive. Robots
// are slower than sound, so those are always the oldest ones.
import ./decibels { Decibels }
import ./ears { Stereo, shadows }
import ./floor { Direction }
import ./paths { Paths, Spot }

pub data Noise { tile: Spot, loudness: Decibels }

// A listener's cursor in one ring. `next_tick` is when the oldest noise still on its way was made.
data Cursor { ring_start: Size, next_tick: Size }

// The rings lie end to end, and a noise's place in one is its tick modulo their size.
pub type Air { ring_size: Size, rings: List<Noise>, cursors: List<List<Cursor>> }

// Takes the tile that each robot starts on.
pub fn Air.new(paths: Paths, starts: [Spot]) -> Air {
  ring_size = 1 << paths.longest_delay.bit_width()
  Air {
    ring_size,
    rings: List.filled(starts.size * ring_size, Noise { tile: 0, loudness: 0 }),
    cursors: List.filled_by(starts.size, listener => {
      // A robot can't leave its room, so a pair that has no path now never will.
      var cursors = List<Cursor>()
      for source, tile in starts {
        if source != listener and paths.connects(starts[listener], tile) {
          cursors.push(Cursor { ring_start: source * ring_size, next_tick: 0 })
        }
      }

      cursors
    }),
  }
}

// In each tick from 0 on, every robot emits once, and then every robot listens once. Between ticks,
// each may take one step, to a tile of its own.
pub fn Air.emit(edit self, source: Size, tick: Size, noise: Noise) {
  @rings[source * @ring_size + (tick & (@ring_size - 1))] = noise
}

// Returns the loudest of the other robots' noises that reach each ear in this tick.
pub inline fn Air.listen(
  edit self,
  paths: Paths,
  listener: Size,
  tick: Size,
  tile: Spot,
  heading: Direction,
) -> Stereo {
  ring_mask = @ring_size - 1
  var left = 0, right = 0
  for edit cursor in @cursors[listener] {
    // This stops at this tick's noise if not before, since that's at least a tile away.
    var end = cursor.next_tick
    while end + paths.route(tile, @rings[cursor.ring_start + (end & ring_mask)].tile).delay
        <= tick {
      end += 1
    }

    if end == 0 { continue }

    // As robots close in, several noises arrive at once. As they part, there are ticks in which
    // none does, and then the last one is drawn out to fill the gap.
    for made_at in min(cursor.next_tick, end - 1)..end {
      noise = @rings[cursor.ring_start + (made_at & ring_mask)]
      route = paths.route(tile, noise.tile)
      level = Int(noise.loudness) - route.loss
      left = max(left, level - shadows[Int(heading.turned(-1))][route.bearings])
      right = max(right, level - shadows[Int(heading.turned(1))][route.bearings])
    }

    cursor.next_tick = end
  }

  Stereo { left: u8(left), right: u8(right) }
}
