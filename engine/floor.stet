// The floor plan: a grid of square tiles, and the steps between them that no wall blocks. Robots,
// tags and sound all go by the same steps.
import ./lines { lines_of }

// Tiles are numbered in 16 bits, which keeps the rings of sound small.
pub const most_tiles = 1 << 16

// The table of paths takes 4 to 6 bytes for each pair of open tiles, which is up to 48 MiB here.
pub const default_max_tiles = 64 * 64

pub type TileCount = Int where 1 <= it <= most_tiles

// A tile's number, counted along each row from the top left.
pub type TileId = u16

// A fan is set into the floor, so robots can drive over it. It holds its loudness in decibels.
pub type Tile = bare | rug | wall | fan(u8)

// x counts tiles to the east, and y to the south, from 0.
pub data Place { x: Int, y: Int }

pub table Direction | dx: Int | dy: Int {
  north             | 0       | -1
  north_east        | 1       | -1
  east              | 1       | 0
  south_east        | 1       | 1
  south             | 0       | 1
  south_west        | -1      | 1
  west              | -1      | 0
  north_west        | -1      | -1
}

// Turns clockwise by some eighths of a circle, or the other way if that's negative.
pub fn Direction.turned(self, eighths: Int) -> Direction {
  Direction.all[(Int(self) +% eighths) & 7]
}

pub fn Place.step(self, direction: Direction) -> Place {
  Place { x: @x + direction.dx, y: @y + direction.dy }
}

// The tiles are the same, or share a side or a corner.
pub spec fn Place.is_near(self, other: Place) -> Bool {
  -1 <= @x - other.x <= 1 and -1 <= @y - other.y <= 1
}

pub type DrawingError = empty | uneven_row(Int) | unknown_symbol(Place) | too_many_tiles(Int)

DrawingError is Shown {
  fn text(self) -> Text {
    match self {
      :empty => "the drawing has no tiles"
      :uneven_row(y) => "row {y} isn't as long as row 0"
      :unknown_symbol(place) => "the symbol at x {place.x}, y {place.y} isn't . ~ # or 1 to 9"
      :too_many_tiles(limit) => "the drawing has more tiles than max_tiles, which is {limit}"
    }
  }
}

pub type Floor {
  pub readonly width: TileCount,
  pub readonly height: TileCount,
  pub readonly tiles: List<Tile>,
} where tiles.size == width * height and tiles.size <= most_tiles

// Reads a drawing with a line for each row. Blank lines, and spaces around a row, are ignored.
pub fn Floor.parse(drawing: Str, max_tiles: TileCount = default_max_tiles) -> Floor {
  var tiles = List<Tile>(), width = 0, height = 0
  for line in lines_of(drawing) {
    row = line.trim()
    if row.is_empty() { continue }
    for x, symbol in row.bytes {
      tile = tile_for(symbol) else fail DrawingError.unknown_symbol(Place { x, y: height })
      if tiles.size == max_tiles { fail DrawingError.too_many_tiles(max_tiles) }
      tiles.push(tile)
    }

    if height > 0 and row.size != width { fail DrawingError.uneven_row(height) }
    width = row.size
    height += 1
  }

  if height == 0 { fail DrawingError.empty }
  Floor { width, height, tiles }
}

fn tile_for(symbol: u8) -> Tile? {
  match symbol {
    '.' => :bare
    '~' => :rug
    '#' => :wall
    '1'..='9' => :fan(10 * (symbol - '0'))
    else => none
  }
}

pub fn Floor.has(self, place: Place) -> Bool { 0 <= place.x < @width and 0 <= place.y < @height }

pub fn Floor.id(self, place: Place) -> TileId {
  require @has(place)
  claim result == place.y * @width + place.x and result < @tiles.size and @place(result) == place

  u16(place.y * @width + place.x)
}

pub fn Floor.place(self, id: TileId) -> Place { Place { x: id % @width, y: id / @width } }

// Everything beyond the drawing's edge is wall.
pub fn Floor.tile(self, place: Place) -> Tile {
  if @has(place) { @tiles[place.y * @width + place.x] } else { :wall }
}

pub spec fn Floor.is_floor(self, x: Int, y: Int) -> Bool {
  0 <= x < @width
    and 0 <= y < @height
    and @tiles.get(y * @width + x) is some(tile)
    and tile is not :wall
}

// There's no wall in the smallest rectangle that has both of two tiles that touch.
pub spec fn Floor.has_no_wall(self, a: Place, b: Place) -> Bool {
  @is_floor(a.x, a.y) and @is_floor(a.x, b.y) and @is_floor(b.x, a.y) and @is_floor(b.x, b.y)
}

pub fn Floor.is_open(self, place: Place) -> Bool {
  claim result == @is_floor(place.x, place.y)

  @tile(place) is not :wall
}

// Whether no wall is on or between two tiles that touch. Nothing cuts across a wall's corner.
pub fn Floor.is_clear(self, a: Place, b: Place) -> Bool {
  claim result == @has_no_wall(a, b)

  @is_open(a)
    and @is_open(b)
    and @is_open(Place { x: a.x, y: b.y })
    and @is_open(Place { x: b.x, y: a.y })
}

// The tile that a step leads to in each direction, or the same tile if a wall blocks the step.
pub fn Floor.neighbors(self, id: TileId) -> [TileId; 8] {
  claim every at, direction in Direction.all {
    goal = @place(id).step(direction)
    result[at] == if @has_no_wall(@place(id), goal) { goal.y * @width + goal.x } else { id }
  }

  place = @place(id)
  var neighbors = [id; 8]
  for at, direction in Direction.all {
    if @is_clear(place, place.step(direction)) { neighbors[at] = @id(place.step(direction)) }
  }

  neighbors
}
