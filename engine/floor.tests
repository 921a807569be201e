test "a drawing is read row by row" {
  floor = Floor.parse("\n  .~#\r\n  6..\n\n")
  expect (floor.width, floor.height) == (3, 2)
  expect floor.tiles == [:bare, :rug, :wall, :fan(60), :bare, :bare]
  expect floor.id(Place { x: 1, y: 1 }) == 4 and floor.place(4) == Place { x: 1, y: 1 }
}

test "a drawing may begin with a byte order mark" {
  expect Floor.parse("\u{feff}.#\r\n~.\r\n").tiles == [:bare, :wall, :rug, :bare]
}

test "a bad drawing is refused" {
  expect Floor.parse(" \n") fails :empty
  expect Floor.parse("..\n...") fails :uneven_row(1)
  expect Floor.parse("..\n.0") fails :unknown_symbol(Place { x: 1, y: 1 })
  expect Floor.parse("..é") fails :unknown_symbol(Place { x: 2, y: 0 })
}

test "the caller sets how large a floor may be" {
  expect Floor.parse(".".repeat(4096)) succeeds
  expect Floor.parse(".".repeat(4097)) fails :too_many_tiles(4096)
  largest = Floor.parse(".".repeat(65_536), max_tiles: most_tiles)
  expect largest.id(Place { x: 65_535, y: 0 }) == 65_535
}

test "a step can't leave the floor, enter a wall or cut its corner" {
  floor = Floor.parse(".#\n..\n..")
  from = Place { x: 0, y: 0 }
  expect Direction.all.filter(direction => floor.is_clear(from, from.step(direction))) == [:south]
  expect floor.is_clear(Place { x: 0, y: 1 }, Place { x: 1, y: 2 })
}

test "turns go round the compass" {
  expect Direction.north.turned(-1) == :north_west and Direction.west.turned(3) == :north_east
}
