// The fans' hum at each spot. They all switch on at tick 0, and their powers add up as they arrive.
import parallel
import ./decibels { Decibels }
import ./ears { Stereo, shadows }
import ./fans { Fan, fans_on }
import ./floor { Floor }
import ./motion { Heading }
import ./paths { Paths, Route, Spot }

// The hum from some tick on, by the direction that an ear points in.
data Stage { from_tick: u16, levels: [Decibels; 8] }

// A spot's hum changes in stages, and is steady once the last fan's sound has got there. `rising`
// has the stages before that.
pub type Hum { steady: List<Stage>, rising: List<List<Stage>>, pub readonly steady_from: u16 }

pub fn Hum.new(floor: Floor, paths: Paths) -> Hum {
  // In this order, the links from a spot to one fan and the next are close together in the table.
  by_spot = fans_on(floor, paths).sorted_by(fan => fan.spot)
  var rising = parallel.filled_by(paths.tiles.size, spot => stages_at(u16(spot), by_spot, paths))
  var steady = List<Stage>()
  for edit stages in rising {
    steady.push(stages.pop() else panic("a hum starts with a stage"))
  }

  Hum { steady_from: steady.map(stage => stage.from_tick).max() else 0, steady, rising }
}

pub inline fn Hum.at(self, spot: Spot, heading: Heading, tick: Size) -> Stereo {
  steady = @steady[spot]
  if tick >= steady.from_tick { return steady.facing(heading) }
  rising = @rising[spot]
  rising[rising.count(stage => stage.from_tick <= tick) - 1].facing(heading)
}

inline fn Stage.facing(self, heading: Heading) -> Stereo {
  (left, right) = ears.directions(heading)
  Stereo { left: @levels[left], right: @levels[right] }
}

fn stages_at(spot: Spot, fans: [Fan], paths: Paths) -> List<Stage> {
  var arrivals = List<(Route, Decibels)>()
  for fan in fans {
    if paths.connects(spot, fan.spot) { arrivals.push((paths.route(spot, fan.spot), fan.loudness)) }
  }

  arrivals.sort_by_int(((route, _)) => route.delay)
  var stages: List<Stage> = [Stage { from_tick: 0, levels: [0; 8] }], powers = [0; 8]
  for at, (route, loudness) in arrivals {
    for ear in 0..8 {
      level = decibels.faded(decibels.faded(loudness, u8(route.loss)), shadows[ear][route.bearings])
      powers[ear] += if level == 0 { 0 } else { decibels.power(level) }
    }

    if at + 1 < arrivals.size and arrivals[at + 1].0.delay == route.delay { continue }
    var levels = [Decibels(0); 8]
    for ear in 0..8 { levels[ear] = decibels.of_power(powers[ear]) }
    if levels != stages[stages.size - 1].levels {
      stages.push(Stage { from_tick: route.delay, levels })
    }
  }

  stages.shrink_to_fit()
  stages
}
