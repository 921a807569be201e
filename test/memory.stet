// Reads drawings under limits on memory, which count all that's asked for, even if it's never
// written.
import earshot { Arena, Place }
import random { Rng }
import tasks

const mib = 1 << 20

data TooLarge { drawing: Text, limit: Int }

fn main() {
  check_fits("a square of 46", open_floor(46, 46), 11 * mib)
  check_fits("a square of 64", open_floor(64, 64), 35 * mib)
  check_fits("a square of 91", open_floor(91, 91), 136 * mib)
  check_fits("a row of 4,096", open_floor(4096, 1), 51 * mib)

  for seed in 0..8 {
    for kind in Kind.all {
      var rng = random.new(seed)
      drawing = any_drawing(edit rng, kind)
      check_fits("{kind} {seed}", drawing, stated_bytes(drawing))
    }
  }
}

fn check_fits(name: Str, drawing: Str, limit: Int) {
  _ = tasks.isolated(limits: tasks.Limits { memory: limit }, () => {
    Arena.parse(drawing, max_tiles: 65_536).width()
  }) catch tasks.StopReport(_) {
    fail TooLarge { drawing: name, limit }
  }
}

// The most that README.md says a drawing takes. Here, only a path along a row can be long.
fn stated_bytes(drawing: Str) -> Int {
  arena = Arena.parse(drawing, max_tiles: 65_536)
  along = arena.sound_path(Place { x: 0, y: 0 }, Place { x: arena.width() - 1, y: 0 })
  has_long_path = along is some(path) and path.delay > 510 / 2
  (walls, fans) = (drawing.count("#"), drawing.bytes.count(symbol => symbol.is_digit()))
  open = drawing.count(".") + drawing.count("~") + fans
  figure = (if has_long_path { 6 } else { 4 }) * open * open / 2
  for_walls = if open + walls > 4096 { 200 * walls } else { 0 }
  figure + figure / 50 + 2 * mib + for_walls + open * min(10 * fans, 1024)
}

type Kind = room | corridor | spaced_out | mostly_wall | hall_of_fans

fn any_drawing(edit rng: Rng, kind: Kind) -> Text {
  (width, height) = (rng.between(20, 64), rng.between(20, 64))
  match kind {
    :room => draw(width, height, (_, _) => "#~~.........."[rng.below(13)])
    :corridor => open_floor(rng.between(512, 1365), rng.between(1, 3))
    :spaced_out => open_floor(width, height).replace("\n", " \r\n\n\r".repeat(rng.below(3000) + 1))
    :mostly_wall =>
      draw(4 * width, 4 * height, (x, y) => if max(x, y) < width / 2 { '.' } else { '#' })

    // The fans get louder along it, so that the hum at its quiet end grows for a long time.
    :hall_of_fans => draw(7 * width, height / 8, (x, _) => ".123456789"[10 * x / (7 * width)])
  }
}

fn open_floor(width: Size, height: Size) -> Text { draw(width, height, (_, _) => '.') }

fn draw(width: Size, height: Size, symbol_at: fn(Int, Int) -> u8) -> Text {
  var drawing = ""
  for y in 0..height {
    for x in 0..width { drawing.push(symbol_at(x, y)) }
    drawing.add("\n")
  }

  drawing
}
