// Finds the shortest paths from a group of tiles to all the others, with a vector lane for each
// tile of the group.
import ./decibels { Decibels }
import ./floor { Floor, TileId }

// Lengths are in fifths of a tile, and 7 is close to 5 times the root of 2.
pub const straight_step = 5
pub const diagonal_step = 7

// Sound covers two tiles in a tick. The rings in air.stet rely on that being more than any step.
const sound_speed = 2 * straight_step

pub const group_size = 16

// A set of directions, with a bit for each in the order of `Direction.all`.
pub type Bearings = u8

// The path between a tile and one of a group's. `delay_and_loss` has the low byte of its delay, and
// then its loss. `bearings` has those at the tile's end and then at the group's, and is 0 if
// there's no path.
pub data Link { delay_and_loss: u16, bearings: u16 }

// `overflows` has the high byte of each link's delay, unless they're all 0.
pub data Findings { longest_delay: u16, overflows: List<u8> }

// Neither part of any delay is longer than this.
pub spec fn are_within(links: [Link], overflows: [u8], longest: Int) -> Bool {
  (every link in links { link.delay_and_loss & 255 <= longest })
    and every high in overflows { 256 * high <= longest }
}

// A step that a wall blocks leads back to the tile itself.
data Junction { neighbors: [TileId; 8], x: u16, y: u16, is_rug: Bool }

// What all the searches of one floor share. The two lists of losses are indexed by a length.
pub type Survey {
  junctions: List<Junction>,
  distance_losses: List<Decibels>,
  wall_losses: List<Decibels>,
}

pub fn Survey.new(floor: Floor) -> Survey {
  length_count = diagonal_step * floor.tiles.size
  Survey {
    junctions: List.filled_by(floor.tiles.size, id => junction_at(floor, u16(id))),
    distance_losses: List.filled_by(length_count, length => distance_loss(length)),
    wall_losses: List.filled_by(length_count, detour => wall_loss(detour)),
  }
}

fn junction_at(floor: Floor, id: TileId) -> Junction {
  place = floor.place(id)
  neighbors = floor.neighbors(id)
  Junction { neighbors, x: u16(place.x), y: u16(place.y), is_rug: floor.tiles[id] is :rug }
}

// The inverse square law: 20 log of the distance in tiles, starting from one tile. In tenths of a
// tile, the distance is whole, and comes to 20 dB more.
pub fn distance_loss(length: Int) -> Decibels {
  tenths = max(length, straight_step) * (10 / straight_step)
  decibels.of_ratio(tenths * tenths) - 20
}

// As with a real noise barrier, this depends on how much longer the walls have made the path.
pub fn wall_loss(detour: Int) -> Decibels { decibels.of_ratio(1 + detour) }

// A path's length times 256, plus its rugs. So the lowest is the shortest path that has the fewest
// rugs. 255 rugs are enough to silence anything, and more aren't counted.
type Cost = u32 where it <= unreached

// Even a path of diagonal steps through every tile costs less.
const unreached = 1 << 28

// The best paths so far from each of the group's tiles to one tile, and how they set off.
data Trails { costs: [Cost; group_size], departures: [u32; group_size] }

pub inline fn step_length(direction: Int) -> u32 {
  if direction % 2 == 0 { straight_step } else { diagonal_step }
}

// Fills in a row of links for each of `tiles`, with a link to each of the group's tiles.
pub fn Survey.link(self, group: [TileId], tiles: [TileId], edit links: [Link]) -> Findings {
  claim if are_within(old links, [], 0) {
    are_within(links, result.overflows, result.longest_delay)
  }

  @write_links(@search(group), group, tiles, edit links)
}

// Sweeps down the floor and back up, until no tile has a neighbor that has changed. One sweep
// follows a path for as long as it keeps going the sweep's way, so a few are usually enough.
simd fn Survey.search(self, group: [TileId]) -> List<Trails> {
  untried = Trails { costs: [unreached; group_size], departures: [0; group_size] }
  var trails = List.filled(@junctions.size, untried), stale = List.filled(@junctions.size, u8(0))
  for lane, tile in group {
    trails[tile].costs[lane] = u32(@junctions[tile].is_rug)
    for neighbor in @junctions[tile].neighbors { stale[neighbor] = 1 }
  }

  while stale.has(1) {
    var id = 0
    while id < stale.size {
      if stale[id] == 0 { id += stale[id..].find(1) else break }
      revisit(@junctions[id], id, edit trails, edit stale)
      id += 1
    }

    id = stale.size - 1
    while id >= 0 {
      if stale[id] == 0 { id = stale[..id].find_last(1) else break }
      revisit(@junctions[id], id, edit trails, edit stale)
      id -= 1
    }
  }

  trails
}

// Works out a tile's trails from its neighbors'. Those of the same length are merged, so that the
// order of the search favors no direction.
inline fn revisit(here: Junction, id: Int, edit trails: [Trails], edit stale: [u8]) {
  var costs = [u32(unreached); group_size]
  for direction in 0..8 {
    neighbor = trails[here.neighbors[direction]]
    for k in 0..group_size {
      costs[k] = min(costs[k], neighbor.costs[k] + (step_length(direction) << 8))
    }
  }

  rug = u32(here.is_rug)
  for k in 0..group_size {
    costs[k] = min(trails[id].costs[k], costs[k] + if costs[k] & 255 == 255 { 0 } else { rug })
  }

  var departures = [u32(0); group_size]
  for direction in 0..8 {
    neighbor = trails[here.neighbors[direction]]
    for k in 0..group_size {
      so_far = neighbor.costs[k] >> 8
      departure = if so_far == 0 { u32(1) << ((direction + 4) % 8) } else { neighbor.departures[k] }
      departures[k] |= if so_far + step_length(direction) == costs[k] >> 8 { departure } else { 0 }
    }
  }

  edit own = trails[id]
  var changes: u32 = 0
  for k in 0..group_size {
    changes |= (own.costs[k] ^ costs[k]) | (own.departures[k] ^ departures[k])
  }

  for k in 0..group_size { own.costs[k] = costs[k] }
  for k in 0..group_size { own.departures[k] = departures[k] }
  if changes != 0 {
    for neighbor in here.neighbors { stale[neighbor] = 1 }
  }

  stale[id] = 0
}

simd fn Survey.write_links(
  self,
  trails: [Trails],
  group: [TileId],
  tiles: [TileId],
  edit links: [Link],
) -> Findings {
  claim if are_within(old links, [], 0) {
    are_within(links, result.overflows, result.longest_delay)
  }

  var xs = [u16(0); group_size], ys = [u16(0); group_size]
  for lane, tile in group {
    (xs[lane], ys[lane]) = (@junctions[tile].x, @junctions[tile].y)
  }

  var longest: u32 = 0, overflows = List<u8>()
  for row, tile in tiles {
    here = @junctions[tile]
    costs = trails[tile].costs
    var arrivals = [u32(0); group_size]
    for direction in 0..8 {
      neighbor = trails[here.neighbors[direction]]
      for k in 0..group_size {
        is_on_path = (neighbor.costs[k] >> 8) + step_length(direction) == costs[k] >> 8
        arrivals[k] |= if is_on_path { u32(1) << direction } else { 0 }
      }
    }

    var lengths = [u32(0); group_size], detours = [u32(0); group_size]
    var delays = [u32(0); group_size]
    for k in 0..group_size {
      lengths[k] = if costs[k] == unreached { 0 } else { costs[k] >> 8 }
      detours[k] = lengths[k].saturating_sub(open_length(here.x, here.y, xs[k], ys[k]))
      delays[k] = (lengths[k] + (sound_speed - 1)) / sound_speed
      longest = max(longest, delays[k])
    }

    edit out = links.chunk(row, group_size)
    for k in 0..group_size {
      loss = u32(@distance_losses[lengths[k]]) + @wall_losses[detours[k]] + (costs[k] & 255)
      delay_and_loss = u16((delays[k] & 255) | (min(loss, 255) << 8))
      out[k] = Link {
        delay_and_loss,
        bearings: u16(arrivals[k] | (trails[tile].departures[k] << 8)),
      }
    }

    if longest > 255 {
      overflows.grow_to(links.size, 0)
      for k in 0..group_size { overflows[row * group_size + k] = u8(delays[k] >> 8) }
    }
  }

  Findings { longest_delay: u16(longest), overflows }
}

// How long the path between two tiles would be if there were no walls.
pub inline fn open_length(from_x: u16, from_y: u16, x: u16, y: u16) -> u32 {
  across = u32(max(from_x, x) - min(from_x, x))
  down = u32(max(from_y, y) - min(from_y, y))
  straight_step * max(across, down) + (diagonal_step - straight_step) * min(across, down)
}
