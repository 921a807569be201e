import ./floor { Direction, Place }

// A game refuses to put a robot in a wall, and so does this.
data InWall {}

// The hum at the top left tile, in each of the first six ticks.
fn hum_by_tick(drawing: Str, heading: Direction) -> List<(Int, Int)> {
  floor = Floor.parse(drawing)
  if not floor.is_open(Place { x: 0, y: 0 }) { fail InWall {} }
  paths = Paths.new(floor)
  hum = Hum.new(floor, paths)
  List
    .filled_by(6, tick => hum.at(0, u16(Int(heading)), tick))
    .map(at => (Int(at.left), Int(at.right)))
}

test "a fan isn't heard until its sound has had time to arrive" {
  expect hum_by_tick("........6", :north_east)
    == [(0, 0), (0, 0), (0, 0), (0, 0), (37, 42), (37, 42)]
}

test "fans add up as they arrive" {
  // These are 46 and 50 dB at the ear.
  expect hum_by_tick("....6...7", :east).map(at => at.0) == [0, 0, 46, 46, 51, 51]
}

test "a fan underfoot is heard at once, and one in a sealed room never is" {
  expect hum_by_tick("5#9", :east).all(at => at == (50, 50))
}
