// Makes up arenas from a seed.
import random { Rng }

// Some are long and thin, so that delays are long, and some are small, so that robots meet.
pub fn any_drawing(edit rng: Rng) -> Text {
  width = rng.between(1, 24)
  height = rng.between(1, min(48 / width, 8))
  walls = rng.below(4)
  var drawing = ""
  for y in 0..height {
    for x in 0..width {
      roll = rng.below(16)
      drawing.add(
        if roll < walls and (x, y) != (0, 0) {
          "#"
        } else if roll >= 13 {
          "~"
        } else if rng.below(30) == 0 {
          "{rng.between(1, 9)}"
        } else {
          "."
        }
      )
    }

    drawing.add("\n")
  }

  drawing
}
