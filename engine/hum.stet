// The fans' hum at each tile. They all switch on at tick 0, and their powers add up as they arrive.
import parallel
import ./decibels { Decibels }
import ./ears { Stereo, shadows }
import ./floor { Direction, Floor, TileId }
import ./paths { Paths, Route }

data Fan { tile: TileId, loudness: Decibels }

// A tile's hum by heading, from the tick at which the last fan's sound gets there.
data SteadyHum { from_tick: u16, levels: [Stereo; 8] }

pub type Hum { fans: List<Fan>, steady: List<SteadyHum> }

pub fn Hum.new(floor: Floor, paths: Paths) -> Hum {
  var fans = List<Fan>()
  for id, tile in floor.tiles {
    if tile is :fan(loudness) { fans.push(Fan { tile: u16(id), loudness }) }
  }

  Hum {
    steady: parallel.filled_by(floor.tiles.size, id => steady_hum(fans, paths.to(u16(id)))),
    fans,
  }
}

pub inline fn Hum.at(self, paths: Paths, tile: TileId, heading: Direction, tick: Size) -> Stereo {
  steady = @steady[tile]
  if tick >= steady.from_tick { return steady.levels[Int(heading)] }
  hum_so_far(@fans, paths.to(tile), heading, tick)
}

fn steady_hum(fans: [Fan], routes: [Route]) -> SteadyHum {
  var from_tick: u16 = 0
  for fan in fans {
    if routes[fan.tile].exists() { from_tick = max(from_tick, routes[fan.tile].delay) }
  }

  var levels = [Stereo { left: 0, right: 0 }; 8]
  for at, heading in Direction.all { levels[at] = hum_so_far(fans, routes, heading, from_tick) }
  SteadyHum { from_tick, levels }
}

fn hum_so_far(fans: [Fan], routes: [Route], heading: Direction, tick: Size) -> Stereo {
  var left = 0, right = 0
  for fan in fans {
    route = routes[fan.tile]
    if not route.exists() or route.delay > tick { continue }
    level = decibels.faded(fan.loudness, route.loss)
    shadow = shadows[Int(heading)][route.bearings]
    left += power_unless_silent(decibels.faded(level, shadow.left))
    right += power_unless_silent(decibels.faded(level, shadow.right))
  }

  Stereo { left: decibels.of_power(left), right: decibels.of_power(right) }
}

fn power_unless_silent(level: Decibels) -> Int {
  if level == 0 { 0 } else { decibels.power(level) }
}
