test "every game is in one heat, and none outlasts its heat's first" (shapes: List<(u8, u8)>) {
  batch = shapes.map(((robots, ticks)) => Workload { robots: robots % 9, ticks: ticks % 5 })
  heats = divide(batch)
  expect heats.flatten().sorted() == List.filled_by(batch.size, game => game)
  expect heats.all(heat => heat.all(game => batch[game].ticks <= batch[heat[0]].ticks))
}

fn heat_sizes(games: Size, robots: Size) -> List<Int> {
  divide(List.filled(games, Workload { robots, ticks: 100 })).map(heat => heat.size)
}

test "heats are as large as they can be while every core still gets some" {
  expect heat_sizes(2048, 4) == List.filled(32, 64)
  expect heat_sizes(32, 30) == List.filled(8, 4)
  expect heat_sizes(6, 4) == [4, 2]
  expect heat_sizes(2, 300) == [1, 1]
}
