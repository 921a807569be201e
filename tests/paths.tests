import earshot { Arena, Place }
import random
import ./plain_sound { Room }
import ./samples

test "every path has the plain version's delay and loss" (seed: Int) {
  var rng = random.new(seed)
  drawing = samples.any_drawing(edit rng)
  arena = Arena.parse(drawing)
  room = Room.new(drawing)
  for from, _ in room.symbols {
    for to, _ in room.symbols {
      found = arena.sound_path(Place { x: from.0, y: from.1 }, Place { x: to.0, y: to.1 })
      expect found?.delay == room.delay(from, to)
      if found is some(path) { expect path.loss == room.loss(from, to) }
    }
  }
}
