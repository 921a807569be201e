import random
import ../tests/tricky

test "programs are equal just when their bytes are" (seed: Int) {
  var rng = random.new(seed)
  bytes = tricky.any_program(edit rng)
  expect Program.load(bytes) == Program.load(bytes)
  expect Program.load([0, 1, 0, 0]) != Program.load([0, 1, 0, 1])
}
