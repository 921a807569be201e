// The way that an arena shows for a sound.
import earshot { Arena, SoundPath, Way }
import random
import ./helpers { at }
import ./plain_sound { Room, Spot }
import ./samples { place_of }

fn way_in(drawing: Str, from: Spot, to: Spot) -> Way? {
  Arena.parse(drawing).sound_way(place_of(from), place_of(to))
}

fn way_of(spots: [Spot], losses: (Int, Int, Int)) -> Way {
  (distance_loss, wall_loss, rug_loss) = losses
  Way { places: spots.map(spot => place_of(spot)), distance_loss, wall_loss, rug_loss }
}

test "a way goes round a wall, on the side that has fewer rugs" {
  expect way_in("....\n.#..\n....", (0, 1), (2, 1))
    == way_of([(0, 1), (0, 0), (1, 0), (2, 0), (2, 1)], (12, 10, 0))
  expect way_in("~...\n.#..\n....", (0, 1), (2, 1))
    == way_of([(0, 1), (0, 2), (1, 2), (2, 2), (2, 1)], (12, 10, 0))
}

test "each step is the first that will do, clockwise from north, so the way back may differ" {
  expect way_in("...\n...", (0, 0), (2, 1)) == way_of([(0, 0), (1, 0), (2, 1)], (7, 0, 0))
  expect way_in("...\n...", (2, 1), (0, 0)) == way_of([(2, 1), (1, 1), (0, 0)], (7, 0, 0))
}

test "the way from a tile to itself is that tile" {
  expect way_in("~", (0, 0), (0, 0)) == way_of([(0, 0)], (0, 0, 1))
}

test "a way's losses aren't capped" {
  expect way_in("~".repeat(300), (0, 0), (299, 0))
    == way_of(List.filled_by(300, x => (x, 0)), (49, 0, 300))
}

// With rows of 399, the walls add 796 tiles, and 10 log(1 + 5 * 796) is 35.9999.
test "a loss that's just short of a whole decibel is rounded down" {
  (width, wall_loss) = each((399, 35), (400, 36))
  arena = Arena.parse("{".".repeat(width)}\n{"#".repeat(width - 1)}.\n{".".repeat(width)}")
  way = try arena.sound_way(at(0, 0), at(0, 2))
  expect (way.distance_loss, way.wall_loss) == (58, wall_loss)
  expect arena.sound_path(at(0, 0), at(0, 2))
    == SoundPath { delay: width, loss: u8(58 + wall_loss) }
}

test "a loss that's just a whole decibel isn't" {
  arena = Arena.parse(".".repeat(1001))
  ways = [10, 100, 999, 1000].filter_map(x => arena.sound_way(at(0, 0), at(x, 0)))
  expect ways.map(way => way.distance_loss) == [20, 40, 59, 60]
}

// The one bare tile is at either end, so it's met both before and after 255 rugs.
test "a way has the fewest rugs, even past the 255 that silence anything" {
  bare = each(1, 298)
  drawing = "{"~".repeat(300)}\n~{"#".repeat(298)}~\n{"~".repeat(bare)}.{"~".repeat(299 - bare)}"
  way = try way_in(drawing, (0, 1), (299, 1))
  expect way.rug_loss == 301 and way.places[1] == at(0, 2)
}

test "there's no way through a wall, into one or off the floor" {
  other = (each(1, 2, 3, -1, Int.max_value(), Int.min_value()), 0)
  expect way_in(".#.", (0, 0), other) is none and way_in(".#.", other, (0, 0)) is none
  expect way_in(".#\n#.", (0, 0), (1, 1)) is none and way_in("#", (0, 0), (0, 0)) is none
}

test "every way is the plain version's, and its losses add up to the path's" (seed: Int) {
  set_time_limit(120s)
  var rng = random.new(seed)
  drawing = samples.any_drawing(edit rng)
  (arena, room) = (Arena.parse(drawing), Room.new(drawing))
  for from in rng.sample(room.symbols.keys(), 4) {
    for to, _ in room.symbols {
      found = arena.sound_way(place_of(from), place_of(to))
      expect found.map(way => way.distance_loss + way.wall_loss + way.rug_loss)
        == arena.sound_path(place_of(from), place_of(to)).map(path => Int(path.loss))
      expect found
        == room.delay(from, to).map(_ => way_of(room.way(from, to), room.losses(from, to)))
    }
  }
}
