// What the tests of motion.stet and traffic.stet move robots in.
import ../engine/floor { Direction, Floor, Place }
import ../engine/motion { Bodies, Square }
import ../engine/paths { Paths }
import ../engine/seats { Seat }
import ../engine/traffic { Traffic }

// Some robots on a floor, with nothing but their bodies.
pub data Yard { floor: Floor, squares: List<Square>, traffic: Traffic, pages: List<Bodies> }

// A game refuses such a start before it has any bodies, and so does a yard.
pub data BadStart {}

pub fn Yard.new(drawing: Str, starts: [(Place, Direction)]) -> Yard {
  floor = Floor.parse(drawing)
  if starts.any(start => not floor.is_open(start.0)) { fail BadStart {} }
  paths = Paths.new(floor)
  squares = motion.squares_of(floor, paths)
  var bodies = Bodies { count: starts.size }
  for lane, (place, heading) in starts {
    bodies.put(u8(lane), squares, paths.spot(floor.id(place)), heading)
  }

  seats = List.filled(starts.size, Seat { game: 0, first: 0, end: starts.size })
  Yard {
    floor,
    squares,
    traffic: Traffic.new(floor, seats, starts.map(start => start.0)),
    pages: [bodies],
  }
}

pub fn Yard.place(self, lane: Int = 0) -> Place { @squares[@pages[0].spots[lane]].place() }

pub fn Yard.is_bumped(self, lane: Int = 0) -> Bool { @pages[0].is_bumped[lane] == 1 }
