import earshot { Arena }
import random
import ./plain_sound { Room }
import ./samples { place_of }

fn expect_plain_paths(drawing: Str) {
  arena = Arena.parse(drawing)
  room = Room.new(drawing)
  for from, _ in room.symbols {
    for to, _ in room.symbols {
      found = arena.sound_path(place_of(from), place_of(to))
      expect found?.delay == room.delay(from, to)
      if found is some(path) { expect path.loss == room.loss(from, to) }
    }
  }
}

test "every path has the plain version's delay and loss" (seed: Int) {
  var rng = random.new(seed)
  expect_plain_paths(samples.any_drawing(edit rng))
}

test "so do the paths of a maze, which take many sweeps to find" {
  set_time_limit(120s)
  var rng = random.new(each(0..3))
  expect_plain_paths(samples.drawing_of(edit rng, 15, 13, walls: 4))
}
