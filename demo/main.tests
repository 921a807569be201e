import earshot { Program, Robot }
import system { FakeStdout }

test "the demo shows a tag, a masked sound and the scores" {
  var stdout = FakeStdout.new()
  with Console = edit stdout { show_all(classroom.tournament(16, 300)) }
  printed = stdout.out.utf8_lossy()
  expect printed.contains("The rusher tags the stalker at tick 256")
  expect printed.contains("[34]       [32]")
  expect printed.contains("16 games had")
}

// The ticks that a chaser takes to tag someone, over 16 games. One with no tag counts in full.
fn time_to_tag(source: Str) -> Int {
  arena = Arena.parse(classroom.drawing)
  program = Program.load(earshot.assemble(source))
  classroom.tournament(16, 600).sum(game => {
    var robots = copy game.robots
    robots[0] = Robot { ..robots[0], program }
    earshot.play(arena, Game { ..game, robots, first_it: 0 }).tags.first()?.tick else 600
  })
}

test "listening pays" {
  source = each(Player.rusher, Player.stalker).source
  deaf = source.replace("left_ear", "0").replace("right_ear", "0")
  expect 3 * time_to_tag(source) < 2 * time_to_tag(deaf)
}
