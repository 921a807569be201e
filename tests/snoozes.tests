// What ends a snooze, and when, in some small games.
import earshot {
  Arena, AssemblyError, Direction, EarTally, Fate, Game, Program, ProgramError, Robot, Study,
}
import ./helpers { forward, robot, ticks_asleep }

// After its own lines, it answers with a chirp of 70 dB.
fn sleeper(lines: Str, x: Int = 0, heading: Direction = :east) -> Robot {
  robot(x, 0, "{lines}\nset chirp 70\nwait 100", heading)
}

// Its chirp reaches the sleeper in tick 6.
fn chirper() -> Robot { robot(4, 0, "wait 3\nset chirp 80\nwait 100") }

fn study_of(arena: read Arena, first: Robot, second: Robot, ticks: Size = 12) -> Study {
  from arena

  earshot.study(arena, Game { robots: [first, second], ticks })
}

// These three are about robot 0.
fn answers_at(study: Study) -> Int? { study.replay.of(0).find_where(frame => frame.noise == 70) }

// This leaves out the wait that comes after the answer.
fn asleep_before_answer(study: Study) -> List<Int> {
  end = answers_at(study) else study.replay.of(0).size
  ticks_asleep(study, 0).filter(tick => tick < end)
}

// The level and the fate at each ear of the one noise that's there in a tick.
fn at_ears(study: Study, tick: Int) -> [(Int, Fate); 2] {
  [noise] = study.reception(0, tick).noises else panic("there's one noise")
  [(noise.left.level, noise.left.fate), (noise.right.level, noise.right.fate)]
}

test "a chirp ends a snooze and is heard, where quieter motors are missed" {
  arena = Arena.parse(".....")
  study = study_of(arena, sleeper("snooze 100 60"), chirper())
  expect asleep_before_answer(study) == [1, 2, 3, 4, 5] and answers_at(study) == 7
  expect at_ears(study, 5) == [(30, :missed), (30, :missed)]
  expect at_ears(study, 6) == [(66, :heard), (66, :heard)]
}

// The engine lets it doze from then on, which isn't sleep.
test "a woken program is awake, though it does nothing more" {
  arena = Arena.parse(".....")
  study = study_of(arena, robot(0, 0, "snooze 100 60\nhere: jump here", :east), chirper())
  expect ticks_asleep(study, 0) == [1, 2, 3, 4, 5]
  tally = study.tally(0, 1)
  expect tally.left == EarTally { missed: 4, heard: 6, on_their_way: 2 }
    and tally.right == tally.left
}

test "it takes y dB or more, at either ear" {
  arena = Arena.parse(".....")
  (heading, left, right) = each((Direction.north, 60, 66), (Direction.south, 66, 60))
  woken = study_of(arena, sleeper("snooze 100 66", 0, heading), chirper())
  expect answers_at(woken) == 7 and at_ears(woken, 6) == [(left, :heard), (right, :heard)]

  unwoken = study_of(arena, sleeper("snooze 100 67", 0, heading), chirper())
  expect answers_at(unwoken) is none and at_ears(unwoken, 6) == [(left, :missed), (right, :missed)]
}

test "a snooze that nothing ends lasts for its ticks, and at least one" {
  arena = Arena.parse(".....")
  long = study_of(arena, sleeper("snooze 4 60"), robot(4, 0))
  expect asleep_before_answer(long) == [1, 2, 3] and answers_at(long) == 5

  short = study_of(arena, sleeper("snooze -3 60"), robot(4, 0))
  expect asleep_before_answer(short).is_empty() and answers_at(short) == 2
}

test "a wait isn't ended early, even straight after a snooze" {
  arena = Arena.parse(".....")
  study = study_of(arena, sleeper("snooze 100 60\nwait 5"), robot(4, 0, "set chirp 80"))
  expect asleep_before_answer(study) == [1, 2, 4, 5, 6, 7] and answers_at(study) == 9

  // This snooze has run out before the first chirp comes.
  later = study_of(arena, sleeper("snooze 2 60\nwait 5"), robot(4, 0, "set chirp 80"))
  expect asleep_before_answer(later) == [1, 3, 4, 5, 6] and answers_at(later) == 8
}

test "motors end a snooze too, but not in the tick in which it began" {
  arena = Arena.parse(".....")
  study = study_of(arena, sleeper("wait 2\nsnooze 100 30"), robot(4, 0))
  expect at_ears(study, 2) == [(30, :heard), (30, :heard)] and answers_at(study) == 4
}

test "so does a noise that's drawn out" {
  arena = Arena.parse("............")
  study = study_of(arena, sleeper("wait 4\nsnooze 100 58"), robot(4, 0, forward, :east))
  expect study.reception(0, 5).noises.map(noise => noise.is_drawn_out) == [true]
  expect answers_at(study) == 6
}

// Robot 0 is "it", so its wheels are locked for the first 40 ticks.
test "the wheels keep turning through a snooze" {
  arena = Arena.parse(".....#.")
  snoozing = study_of(arena, sleeper("{forward}\nsnooze 100 1"), robot(6, 0), 50)
  waiting = study_of(arena, sleeper("{forward}\nwait 100"), robot(6, 0), 50)
  expect snoozing.replay == waiting.replay and snoozing.replay.at(49)[0].x == 3
}

test "a snooze reads its level once" {
  arena = Arena.parse(".....")
  late = robot(4, 0, "wait 57\nset chirp 64\nwait 100")
  study = study_of(arena, sleeper("wait 40\nsnooze 100 clock"), late, 64)
  expect at_ears(study, 60) == [(50, :heard), (50, :heard)] and answers_at(study) == 61
}

test "silence doesn't end a snooze, and nor does a fan or the robot's own noise" {
  arena = Arena.parse("9.#.")
  lines = "set chirp 90\nsnooze 6 {each(0, -100, 1)}"
  study = study_of(arena, sleeper(lines, 1, :north), robot(3, 0, "set chirp 100"))
  expect asleep_before_answer(study) == [1, 2, 3, 4, 5] and answers_at(study) == 7
}

test "a level below 1 counts as 1" {
  arena = Arena.parse(".....")
  lines = each("snooze 100 0", "snooze 100 -100", "random a 9\nsub a a 50\nsnooze 100 a")
  expect answers_at(study_of(arena, sleeper(lines), robot(4, 0))) == 3
}

test "a masked noise doesn't end a snooze, however far above y it is" {
  (by_fan, plain) = (Arena.parse("9...."), Arena.parse("....."))
  fanned = study_of(by_fan, sleeper("snooze 100 1"), chirper())
  expect at_ears(fanned, 6) == [(66, :masked(:fans)), (66, :masked(:fans))]
  expect answers_at(fanned) is none

  // Its own chirp, in tick 2, hides the first of the motors' noises.
  chirping = study_of(plain, sleeper("wait 1\nset chirp 90\nsnooze 100 1"), robot(4, 0))
  expect at_ears(chirping, 2) == [(30, :masked(:own_noise)), (30, :masked(:own_noise))]
  expect answers_at(chirping) == 4
}

test "a woken program has that tick's readings, and 32 instructions" {
  arena = Arena.parse(".....")
  echo = "snooze 100 60\n{"add a a 1\n".repeat(30)}add b left_ear clock\nset chirp b\nset chirp 99"
  frames = study_of(arena, robot(0, 0, echo, :east), chirper()).replay.of(0)
  expect frames[6..9].map(frame => frame.noise) == [44, 66 + 6, 99]
}

// Robot 0's noises that are louder than its motors, by tick.
fn echoes(source: Str) -> List<(Int, Int)> {
  arena = Arena.parse(".....")
  var found = List<(Int, Int)>()
  for tick, frame in study_of(arena, robot(0, 0, source, :east), chirper()).replay.of(0) {
    if frame.noise != 44 { found.push((tick, frame.noise)) }
  }

  found
}

// A program's end takes a tick, so a snooze on its last line never gets to read what woke it.
test echoes {
  "set chirp left_ear\nsnooze 100 60"                => []
  "top: set chirp left_ear\nsnooze 100 60\njump top" => [(7, 66)]
  "snooze 100 60\nset chirp left_ear"                => [(7, 66)]
}

test "a snooze is opcode 14, with two operands" {
  expect earshot.assemble("snooze 10 a") == [14, 10, 128, 0]
  expect Program.load([14, 10, 128, 0]) succeeds
  expect earshot.assemble("snooze 10") fails AssemblyError { line: 1, mistake: :needs_operands(2) }
  expect Program.load([u8(each(15..256)), 0, 0, 0]) fails ProgramError {
    offset: 0,
    fault: :unknown_opcode,
  }
}
