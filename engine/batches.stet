// Divides a batch into heats. A heat's games are played side by side on one core, so that even
// small games fill its vectors.

// What a game costs to play depends on these.
pub data Workload { robots: Size, ticks: Size }

// A heat only has more robots than this if it's a single game.
const most_robots = 256

// A batch is cut into about this many heats or more, so that they can be shared among the cores.
const fewest_heats = 8

// A smaller heat than this would be little faster than its games one by one.
const fewest_robots = 16

// Returns each heat's games by their positions in the batch, with the largest games first.
pub fn divide(batch: [Workload]) -> List<List<Size>> {
  order = List
    .filled_by(batch.size, game => Size(game))
    .sorted_by(game => (-batch[game].robots, -batch[game].ticks))
  enough = max(batch.sum(game => game.robots).ceil_div(fewest_heats), fewest_robots)
  var heats = List<List<Size>>(), robots = 0
  for game in order {
    has_room = robots < enough and robots + batch[game].robots <= most_robots
    if has_room and edit heats.last() is some(heat) and can_follow(batch[game], batch[heat[0]]) {
      heat.push(game)
    } else {
      heats.push([game])
      robots = 0
    }

    robots += batch[game].robots
  }

  heats
}

// Every game in a heat costs as much as if it were as large and as long as the first.
fn can_follow(game: Workload, first: Workload) -> Bool {
  4 * game.robots >= 3 * first.robots and 3 * first.ticks <= 4 * game.ticks <= 4 * first.ticks
}
