// A floor with its acoustics worked out. Any number of games can share one.
import ./decibels { Decibels }
import ./floor { DrawingError, Floor, Place, Tile, TileCount, default_max_tiles }
import ./hum { Hum }
import ./motion { Square }
import ./paths { Paths, Spot }
import ./way { Way }

pub type Arena {
  internal readonly floor: Floor,
  internal readonly paths: Paths,
  internal readonly hum: Hum,
  internal readonly squares: List<Square>,
}
  claim @paths.numbers(@floor) and motion.follow_floor(@squares, @floor)
  claim @squares.size == @paths.tiles.size
  claim every spot, square in @squares { square.place() == @floor.place(@paths.tiles[spot]) }

// Reads a drawing in which . is bare floor, ~ is a rug, # is a wall, and 1 to 9 is a fan of 10 to
// 90 dB. This takes time, and 4 to 6 bytes, for each pair of open tiles, so keep the result.
pub fn Arena.parse(drawing: Str, max_tiles: TileCount = default_max_tiles) -> Arena
    fails DrawingError {
  floor = Floor.parse(drawing, max_tiles)
  paths = Paths.new(floor)
  hum = Hum.new(floor, paths)
  squares = motion.squares_of(floor, paths)
  Arena { floor, paths, hum, squares }
}

pub fn Arena.width(self) -> Int { @floor.width }

pub fn Arena.height(self) -> Int { @floor.height }

// Everything beyond the drawing's edge is wall.
pub fn Arena.tile(self, place: Place) -> Tile { @floor.tile(place) }

// The ticks that a sound takes, and the decibels that it loses, before the listener's own shadow.
pub data SoundPath { delay: Int, loss: Decibels }

// Returns none if either place is a wall or off the floor, or if walls seal one from the other.
pub fn Arena.sound_path(self, from: Place, to: Place) -> SoundPath? {
  claim if result is some(path) { path.delay == @paths.delay(@spot(to), @spot(from)) }
  claim if result is some(path) { path.loss == @paths.loss(@spot(to), @spot(from)) }

  if not @floor.is_open(from) or not @floor.is_open(to) { return none }
  if not @paths.connects(@spot(to), @spot(from)) { return none }
  route = @paths.route(@spot(to), @spot(from))
  SoundPath { delay: route.delay, loss: u8(route.loss) }
}

// The way that a sound takes, which is a shortest one with the fewest rugs. Among those, each step
// goes in the first direction that it can, clockwise from north. Returns none when `sound_path`
// does. Each call searches the floor.
pub fn Arena.sound_way(self, from: Place, to: Place) -> Way? { way.find(@floor, from, to) }

// The delay that `sound_path` gives, where there's a path.
internal spec fn Arena.delay(self, from: Place, to: Place) -> Int {
  @paths.delay(@paths.spot_at(@floor, to), @paths.spot_at(@floor, from))
}

// The place has to be open.
internal fn Arena.spot(self, place: Place) -> Spot {
  claim if @floor.is_floor(place.x, place.y) {
    result < @squares.size and @squares[result].place() == place
  }

  @paths.spot(@floor.id(place))
}
