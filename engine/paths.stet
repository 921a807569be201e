// The shortest path between every two tiles, worked out once for a floor, so that a game only has
// to look up what a sound's journey does to it.
import parallel
import ./decibels { Decibels, unit_power }
import ./floor { Direction, Floor, TileId }

// Lengths are in fifths of a tile, and 7 is close to 5 times the root of 2.
pub const straight_step = 5
pub const diagonal_step = 7

// Sound covers two tiles in a tick. The rings in air.stet rely on that being more than any step.
const sound_speed = 2 * straight_step

// Even a path of diagonal steps through every tile has a shorter delay than this.
const no_path: u16 = 0xffff

// A set of directions, with a bit for each in the order of `Direction.all`.
pub type Bearings = u8

// The bearings are the directions in which the listener could set off along a shortest path.
pub data Route { delay: u16, loss: Decibels, bearings: Bearings }

const no_route = Route { delay: no_path, loss: 255, bearings: 0 }

pub fn Route.exists(self) -> Bool { @delay != no_path }

pub type Paths { tile_count: Size, routes: List<Route>, pub readonly longest_delay: u16 }

pub fn Paths.new(floor: Floor) -> Paths {
  tile_count = floor.tiles.size
  survey = Survey.new(floor)
  var routes = List.filled(tile_count * tile_count, no_route)
  var longest = List.filled(tile_count, u16(0))
  parallel.each_index(tile_count, listener => {
    edit row = routes.chunk(listener, tile_count)
    if floor.tiles[listener] is not :wall {
      longest[listener] = survey.find_routes(u16(listener), edit row)
    }
  })

  Paths { tile_count, routes, longest_delay: longest.max() else panic("a floor has tiles") }
}

// The routes to one listener, by the tile that the sound starts from.
pub fn Paths.to(self, listener: TileId) -> [Route] { @routes.chunk(listener, @tile_count) }

// What the search needs to know of a tile. It's open toward each direction in `exits`.
data Junction { x: u16, y: u16, exits: Bearings, is_rug: Bool }

// What all the searches of one floor share. The two lists of losses are indexed by a length.
type Survey {
  junctions: List<Junction>,
  id_offsets: List<Int>,
  spreading_losses: List<Decibels>,
  detour_losses: List<Decibels>,
}

fn Survey.new(floor: Floor) -> Survey {
  length_count = diagonal_step * floor.tiles.size
  Survey {
    junctions: List.filled_by(floor.tiles.size, id => junction_at(floor, u16(id))),
    id_offsets: Direction.all.map(way => way.dy * floor.width + way.dx),
    spreading_losses: List.filled_by(length_count, length => spreading_loss(length)),
    detour_losses: List.filled_by(length_count, detour => detour_loss(detour)),
  }
}

fn junction_at(floor: Floor, id: TileId) -> Junction {
  place = floor.place(id)
  var exits: Bearings = 0
  for way in Direction.all {
    if floor.is_clear(place, place.step(way)) { exits |= 1 << Int(way) }
  }

  Junction { x: u16(place.x), y: u16(place.y), exits, is_rug: floor.tiles[id] is :rug }
}

// The inverse square law: 6 dB for each doubling of the distance, starting from one tile.
fn spreading_loss(length: Int) -> Decibels {
  decibels.of_power(unit_power * length * length / (straight_step * straight_step))
}

// As with a real noise barrier, this depends on how much longer the walls have made the path.
fn detour_loss(detour: Int) -> Decibels { decibels.of_power(unit_power * (1 + detour)) }

// The shortest paths to a tile that the search has seen so far, and the fewest rugs on any of them.
data Trail { length: u32, rugs: u8, bearings: Bearings }

const untried = Trail { length: u32.max_value(), rugs: 0, bearings: 0 }

// Fills in the routes to one listener, and returns their longest delay. This is Dijkstra's search
// with a bucket for each length. No step is longer than 7, so eight buckets can take turns.
fn Survey.find_routes(self, listener: TileId, edit routes: [Route]) -> u16 {
  home = @junctions[listener]
  var trails = List.filled(@junctions.size, untried)
  var buckets = List.filled(8, List<TileId>()), due = List<TileId>()
  var waiting = 1, length: u32 = 0, longest_delay: u16 = 0
  trails[listener] = Trail { length: 0, rugs: 0, bearings: 0 }
  buckets[0].push(listener)
  while waiting > 0 {
    swap(edit due, edit buckets[length & 7])
    waiting -= due.size
    for id in due {
      var trail = copy trails[id]
      if trail.length < length { continue }  // A shorter path has reached it since it was queued.

      // 255 rugs are enough to silence anything.
      here = @junctions[id]
      trail.rugs = trail.rugs.saturating_add(u8(here.is_rug))
      routes[id] = @route(trail, open_length(home, here))
      longest_delay = routes[id].delay

      for way in 0..8 {
        if (here.exits >> way) & 1 == 0 { continue }
        next = id + @id_offsets[way]
        further = Trail {
          length: length + if way % 2 == 0 { straight_step } else { diagonal_step },
          rugs: trail.rugs,
          bearings: if length == 0 { 1 << way } else { trail.bearings },
        }

        if trails[next].offer(further) {
          buckets[further.length & 7].push(u16(next))
          waiting += 1
        }
      }
    }

    due.clear()
    length += 1
  }

  longest_delay
}

// Keeps the shorter trail, and returns whether that's the new one. Trails of the same length are
// merged, so that the order of the search favors no direction.
inline fn Trail.offer(edit self, other: Trail) -> Bool {
  if other.length < @length {
    self = other
    return true
  }

  if other.length == @length {
    @rugs = min(@rugs, other.rugs)
    @bearings |= other.bearings
  }

  false
}

// How long the path between two tiles would be if there were no walls.
fn open_length(a: Junction, b: Junction) -> Int {
  across = (Int(a.x) - b.x).abs()
  down = (Int(a.y) - b.y).abs()
  straight_step * max(across, down) + (diagonal_step - straight_step) * min(across, down)
}

fn Survey.route(self, trail: Trail, without_walls: Int) -> Route {
  spreading = @spreading_losses[trail.length]
  corners = @detour_losses[trail.length - without_walls]
  Route {
    delay: u16(Int(trail.length).ceil_div(sound_speed)),
    loss: (spreading + corners).saturating_add(trail.rugs),
    bearings: trail.bearings,
  }
}
