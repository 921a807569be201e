import earshot { Program, Robot }
import system { FakeStdout }

test "the demo shows a tag, a masked sound and the scores" {
  var stdout = FakeStdout.new()
  with Console = edit stdout { show_all(classroom.tournament(16, 300)) }
  printed = stdout.out.utf8_lossy()
  expect printed.contains("The rusher tags the stalker at tick 256")
  expect printed.contains("[34]       [32]")
  expect printed.contains("16 games had")
}

test "the demo draws a chirp's way round a wall, and tells its fate at each robot" {
  var stdout = FakeStdout.new()
  with Console = edit stdout { show_all(classroom.tournament(16, 300)) }
  expect stdout.out.utf8_lossy().contains("""
    The trickster chirps at 95 dB at tick 212. Its way to the stalker is dotted:
    ############################################################
    ##             S      ## T                                ##
    ##    ~~~~~~~~   .    ## .                                ##
    ##    ~~~~~~~~     .  ## .        ##########              ##
    ##    ~~~~~~~~       . . .        ##                      ##
    ##                                ##                      ##
    ##                    ##          ##            ~~~~~~    ##
    ##                    ##                        ~~~~~~    ##
    ##><                  ##                                ><##
    ############################################################
    It loses 19 dB by distance, 13 round the wall and 0 on rugs.
    It reaches the lurker at tick 222.
      At the left ear it's 58 dB, and is heard.
      At the right ear it's 55 dB, and is heard.
    It reaches the rusher at tick 214.
      At the left ear it's 67 dB, and is heard.
      At the right ear it's 72 dB, and is heard.
    It reaches the stalker at tick 217.
      At the left ear it's 58 dB, and is missed, because the program is asleep.
      At the right ear it's 53 dB, and is missed, because the program is asleep.
    """)
}

// The ticks that a chaser takes to tag someone, over 16 games. One with no tag counts in full.
fn time_to_tag(source: Str) -> Int {
  arena = Arena.parse(classroom.drawing)
  program = Program.load(earshot.assemble(source))
  classroom.tournament(16, 600).sum(game => {
    var robots = copy game.robots
    robots[0] = Robot { ..robots[0], program }
    earshot.play(arena, Game { ..game, robots, first_it: 0 }).tags.first()?.tick else 600
  })
}

test "listening pays" {
  source = each(Player.rusher, Player.stalker).source
  deaf = source.replace("left_ear", "0").replace("right_ear", "0")
  expect 3 * time_to_tag(source) < 2 * time_to_tag(deaf)
}
