// Reads drawings under limits on memory, which count all that's asked for, even if it's never
// written.
import earshot { Arena }
import tasks

const mib = 1 << 20

data TooLarge { drawing: Text, limit: Int }

fn main() {
  check_fits("a square of 46", open_floor(46, 46), 11 * mib)
  check_fits("a square of 64", open_floor(64, 64), 35 * mib)
  check_fits("a square of 91", open_floor(91, 91), 136 * mib)
  check_fits("a row of 4,096", open_floor(4096, 1), 51 * mib)
}

fn open_floor(width: Size, height: Size) -> Text { "{".".repeat(width)}\n".repeat(height) }

fn check_fits(name: Str, drawing: Str, limit: Int) {
  _ = tasks.isolated(limits: tasks.Limits { memory: limit }, () => {
    Arena.parse(drawing, max_tiles: 65_536).width()
  }) catch tasks.StopReport(_) {
    fail TooLarge { drawing: name, limit }
  }
}
