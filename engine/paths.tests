import ./floor { Direction, Place }

// An arena gives no path to or from a wall, and nor does this.
data InWall {}

// The route to the drawing's top left tile.
fn route_from(drawing: Str, x: Int, y: Int) -> Route {
  floor = Floor.parse(drawing)
  if not floor.is_open(Place { x: 0, y: 0 }) or not floor.is_open(Place { x, y }) { fail InWall {} }
  paths = Paths.new(floor)
  paths.route(0, paths.spot(floor.id(Place { x, y })))
}

fn toward(directions: [Direction]) -> u16 { u16(directions.sum(direction => 1 << Int(direction))) }

test "sound covers two tiles in a tick, and loses 6 dB each time that the distance doubles" {
  routes = [0, 1, 2, 4, 8, 9].map(x => route_from("..........", x, 0))
  expect routes.map(route => route.delay) == [0, 1, 1, 2, 4, 5]
  expect routes.map(route => route.loss) == [0, 0, 6, 12, 18, 19]
}

test "sound that rounds a wall is later and quieter, and comes from the gap" {
  expect route_from("...\n...\n...", 2, 0) == Route { delay: 1, loss: 6, bearings: toward([:east]) }

  // The path is 6 tiles long (15 dB), which is a detour of 4 tiles (13 dB).
  expect route_from(".#.\n.#.\n...", 2, 0)
    == Route { delay: 3, loss: 15 + 13, bearings: toward([:south]) }
}

test "paths of the same length all count" {
  expect route_from("...\n...", 2, 1).bearings == toward([:east, :south_east])
}

test "each rug takes 1 dB, on the shortest path that has the fewest" {
  expect route_from("~~~.~", 4, 0).loss == 12 + 4
  expect route_from(".~.\n...", 2, 1).loss == route_from("...\n...", 2, 1).loss
  expect route_from("~".repeat(300), 299, 0).loss == 255
}

test "no sound leaves a sealed room, even between two walls' corners" {
  expect not Paths.new(Floor.parse(".#.")).connects(0, 1)
  expect not Paths.new(Floor.parse(".#\n#.")).connects(0, 1)
  expect Paths.new(Floor.parse(".#.....")).longest_delay == 2
  expect Paths.new(Floor.parse("#")).longest_delay == 0
}

test "a delay may need two bytes, and a route has the bearings at the listener's end" {
  paths = Paths.new(Floor.parse(".".repeat(600)))
  for (west, east) in [(0, 510), (0, 511), (0, 599), (90, 599), (300, 302)] {
    (there, back) = (paths.route(u16(east), u16(west)), paths.route(u16(west), u16(east)))
    expect there.delay == (east - west + 1) / 2 and there.bearings == toward([:west])
    expect back == Route { ..there, bearings: toward([:east]) }
  }
}
