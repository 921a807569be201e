// The way that a sound takes between two places, tile by tile, for drawing.
//
// The table of paths has only each path's total loss, and stops counting rugs at 255. So a way is
// searched for when it's wanted, which costs nothing to those who only play.
import ./floor { Direction, Floor, Place }
import ./survey

// `places` has both ends. The losses are in decibels, and aren't capped.
pub data Way { places: List<Place>, distance_loss: Int, wall_loss: Int, rug_loss: Int }

// The least is that of the shortest path that has the fewest rugs.
data Cost { length: Int, rugs: Int }

Cost is Ordered

// Returns a shortest way with the fewest rugs, or none if there's no path.
pub fn find(floor: Floor, from: Place, to: Place) -> Way? {
  claim if result is some(way) { is_walk(floor, way.places, from, to) }

  if not floor.is_open(from) or not floor.is_open(to) { return none }
  costs = costs_to(floor, to)
  total = try costs[floor.id(from)]
  var places: List<Place> = [from], here = from
  while here != to {
    invariant is_walk(floor, places, from, here)

    here = next_place(floor, costs, here)
    places.push(here)
  }

  detour = total.length - survey.open_length(u16(from.x), u16(from.y), u16(to.x), u16(to.y))
  Way {
    places,
    distance_loss: survey.distance_loss(total.length),
    wall_loss: survey.wall_loss(detour),
    rug_loss: total.rugs,
  }
}

// The places lead from one end to the other a tile at a time, and never through a wall or past its
// corner.
spec fn is_walk(floor: Floor, places: [Place], from: Place, to: Place) -> Bool {
  places.first() == from and places.last() == to and every at in 1..places.size {
    places[at - 1].is_near(places[at]) and floor.has_no_wall(places[at - 1], places[at])
  }
}

// The least cost from each tile to a goal, by Dijkstra's search.
fn costs_to(floor: Floor, goal: Place) -> List<Cost?> {
  var costs = List<Cost?>.filled(floor.tiles.size, none), frontier = Heap<(Cost, Place)>()
  frontier.push((Cost { length: 0, rugs: Int(floor.tile(goal) is :rug) }, goal), is_cheaper)
  while frontier.pop(is_cheaper) is some((cost, place)) {
    if costs[floor.id(place)] is not none { continue }
    costs[floor.id(place)] = cost
    for direction in Direction.all {
      next = place.step(direction)
      if floor.is_clear(place, next) and costs[floor.id(next)] is none {
        frontier.push((cost.with_step(direction, floor.tile(next) is :rug), next), is_cheaper)
      }
    }
  }

  costs
}

fn is_cheaper(a: (Cost, Place), b: (Cost, Place)) -> Bool { a.0 < b.0 }

// The cost of a path that has one more tile.
fn Cost.with_step(self, direction: Direction, is_rug: Bool) -> Cost {
  Cost { length: @length + survey.step_length(Int(direction)), rugs: @rugs + Int(is_rug) }
}

// Takes the first step, clockwise from north, that keeps to a path of the least cost.
fn next_place(floor: Floor, costs: [Cost?], here: Place) -> Place {
  claim here.is_near(result) and floor.has_no_wall(here, result)

  for direction in Direction.all {
    next = here.step(direction)
    if not floor.is_clear(here, next) { continue }
    rest = costs[floor.id(next)] else panic("a step can't leave the goal's room")
    if costs[floor.id(here)] == rest.with_step(direction, floor.tile(here) is :rug) { return next }
  }

  panic("each tile but the goal got its cost from a neighbor")
}
