# earshot
This package is the engine for Robot Hide and Listen, a school game about how sound travels and
masks other sound. Blind toy robots play tag by ear. Players draw an arena of walls, rugs and fans,
and write the robots' programs. The package plays the games, returns the tags, the replays and what
each robot heard, and can explain every sound. It has no input or output of its own, so you call it
from a Stet program.

## Playing a game
Add the package to your project with `stet add PATH/TO/THIS/FOLDER school/earshot`. To play a game,
you draw an arena, load a program for each robot, and say where the robots start. Save this as
src/main.stet, and run it with `stet run src/main.stet`:

```stet
import school/earshot { Arena, Game, Place, Program, Robot }

fn main() {
  // . is bare floor, ~ a rug, # a wall, and 1 to 9 a fan of 10 to 90 dB.
  arena = Arena.parse("""
    .....#......
    .~~..#......
    ............
    4...........
    """)

  // It steers toward whichever ear hears more.
  chaser = Program.load(earshot.assemble("""
    sub a left_ear right_ear
    sub left_wheel 3 a
    add right_wheel 3 a
    """))

  chirper = Program.load(earshot.assemble("set chirp 80"))
  robots = [
    Robot { program: chaser, place: Place { x: 1, y: 3 }, heading: :east },
    Robot { program: chirper, place: Place { x: 10, y: 0 } },
  ]

  replay = earshot.record(arena, Game { robots, ticks: 150 })
  for tag in replay.outcome.tags {
    Console.print("robot {tag.tagger} tagged robot {tag.tagged} at tick {tag.tick}")
  }

  ear = replay.at(10)[0].left
  Console.print("at tick 10 the chaser heard {ear.heard()} dB, over a threshold of {ear.threshold}")
}
```

It prints:

```text
robot 0 tagged robot 1 at tick 99
robot 1 tagged robot 0 at tick 140
at tick 10 the chaser heard 60 dB, over a threshold of 32
```

Robots are known by their positions in the list, and robot 0 is "it" first unless the game sets
`first_it`. A place's x and y count from 0 at the drawing's top left.

| Call | What it does |
|-|-|
| `Arena.parse(drawing)` | Reads a drawing and works out every path. That takes a lot of memory, as below, so it refuses more than 4,096 tiles unless you raise `max_tiles`, up to 65,536. |
| `arena.sound_path(from, to)` | Gives the delay and the loss between two places. A loss of over 255 dB is given as 255. |
| `arena.sound_way(from, to)` | Gives the tiles that a sound goes by, for drawing, and its losses by distance, walls and rugs, which aren't capped. Each call searches the floor. |
| `assemble(text)`, `Program.load(bytes)` | Turn text into bytes, and check bytes. A refusal names the line or the byte. Loading also plans how to run the program, so load it once and give copies to the robots. |
| `play(arena, game)` | Returns the tags, and how long each robot was "it". |
| `record(arena, game)` | Also returns a frame for each robot and tick: its place, its noise, and each ear's threshold and loudest sound, even a masked one. |
| `replay.at(tick)`, `replay.of(robot)` | Give every robot's frame for a tick, or one robot's for every tick. Each fails with a `QuestionError` if its tick or robot isn't in the game. |
| `play_all`, `record_all` | Do the same for a list of games, on all cores. The games run side by side in vectors, so a batch is much faster than its games one at a time. |
| `study(arena, game)` | Records a game, and answers questions about its sounds, as below. |

The demo draws a chirp's delays and a chase, explains why a chirp went unheard, and holds a
tournament between the four programs in demo/robots/, which are good ones to start from:

    stet build demo/main.stet -o tmp/demo && tmp/demo

## Studying a game
A study says whose each sound was, how it came, and what hid it. Add these lines to the end of
`main` above:

```stet
  study = earshot.study(arena, Game { robots, ticks: 150 })
  for arrival in study.reception(robot: 0, tick: 10).noises {
    (noise, left) = (arrival.noise, arrival.left)
    Console.print("robot {noise.robot}'s noise of tick {noise.tick}: {left.level} dB, {left.fate}")
  }

  tally = study.tally(robot: 0, source: 1).left
  Console.print("the chaser's left ear heard {tally.heard} of the chirper's 150 noises")
```

It then also prints:

```text
robot 1's noise of tick 4: 60 dB, heard
the chaser's left ear heard 148 of the chirper's 150 noises
```

| Call | What it gives |
|-|-|
| `study.replay` | This is the replay that `record` gives. |
| `study.reception(robot, tick)` | This says whether the robot's program was asleep, and gives each ear's threshold in three parts, of which the loudest is its `masker()`. It lists the other robots' noises that arrive or are drawn out, by robot and tick made, and the fans whose delay has passed, in reading order. Each has its delay and loss, and each ear's shadow and level. |
| `study.deliveries(robot, tick)` | For each other robot, this says when and how that tick's noise first arrived, or that it was on its way at the game's end, or had no path. |
| `study.tally(robot, source)` | For each of the robot's ears, this counts the source's noises by their fate on first arrival, and those that were on their way or had no path. |

A noise is drawn out when it lasts until its robot's next one arrives, as happens when robots part.
A noise's fate at an ear is the first that fits: `faded` to 0, `masked` by the ear's masker,
`drowned` by a louder robot noise, `missed` by a sleeping program, or `heard`.

A question fails with a `QuestionError` if its robot or tick isn't in the game, or if it tallies a
robot with itself. A study borrows its arena, so keep the arena for as long as the study. It holds
about 14 bytes for each robot and tick, and works out each answer when it's asked.

## The rules
In each tick, all the robots move, then there may be a tag, then they all make their noise, and
then they all listen and run their programs. What a program asks for happens in the next tick.

**Moving.** A robot stands on a tile and faces one of eight ways. Each wheel runs at -7 to 7. Their
sum drives it, and a tile takes a total of 40, or 56 diagonally. Their difference turns it, and 45
degrees takes 28. It bumps and stays put if a wall or a wall's corner is in the way, or if another
robot is on the tile, wants it too, or would cross its path. A robot that a wall, a wall's corner or
the drawing's edge stops wants no tile in that tick, going forward or backward. To the others it's
standing still, and blocks only the tile that it's on. One that another robot stops still wants its
tile.

**Tagging.** The robot that's "it" tags one on any of the eight tiles around it, if no wall is
between them. That one becomes "it", and is frozen for `freeze_ticks` (40), as the first one is at
the start. The least time as "it" wins.

**Noise.** Motors make 44 dB at rest, and 2 more for each unit of each wheel's speed. A rug takes 10
off. A chirp lasts one tick, and replaces the motors' noise if it's louder. Fans start at tick 0.

**Travel.** Sound takes the shortest way round the walls, at two tiles a tick. It loses these, each
rounded down to a whole decibel:
- 20 log(n) dB, if the path is n tiles long, from one tile on. That's about 6 dB for each doubling.
- 10 log(1 + 5d) dB, if walls have made the path d tiles longer
- 1 dB for each rug tile on the path
- 0, 2, 5, 8 or 10 dB, as it comes from 0 to 180 degrees off the way that the ear points. The ears
  point 45 degrees to the left and the right.

**Masking.** An ear's threshold is the loudest of the quiet room (20 dB), the fans added together,
and the robot's own noise less 25 dB. The program is told the loudest sound from another robot if
that's at the threshold or above it, and 0 otherwise. Robots' noises don't add up, and however loud
one is, it raises no other robot's threshold. It only drowns the quieter ones, which neither the
program nor the replay gets.

The fans are one hum, and a program may read its threshold, so even a fan that's below the threshold
can show in it. The fans' sum is rounded down, but one that's within 0.001 dB of a whole number may
round either way.

## Programs
A program has up to 255 instructions of four bytes: an opcode and three operands, with 0 for any
that isn't used. It runs until it waits or snoozes, or for 32 instructions, and goes on from there
in a later tick. At its end, it waits for one tick and starts again. Arithmetic is signed, and wraps
at 16 bits.

| Opcode | Text | What it does |
|-|-|-|
| 0 | `wait x` | Sleeps for x ticks, and at least one. The wheels keep turning. A sleeping program doesn't listen, so it misses a chirp for good, though the replay still shows the chirp at its ear. |
| 1 | `set r x` | r = x |
| 2 to 7 | `add r x y`, `sub`, `mul`, `div`, `min`, `max` | r = x + y, and so on. `div` rounds toward 0, and gives 0 if y is 0. |
| 8 | `random r x` | r = a number from 0 to x - 1, or 0 if there's none. The game's `seed` decides. |
| 9 | `jump label` | Goes to an instruction. Its byte is that instruction's number, from 0. |
| 10 to 13 | `if_equal x y label`, `if_not_equal`, `if_less`, `if_at_least` | Jumps if x = y, and so on. |
| 14 | `snooze x y` | Sleeps as `wait x` does, but wakes early in a later tick if either ear hears y dB or more from another robot. It then goes on in that same tick, with that tick's readings. x and y are read once, and a y below 1 counts as 1. A masked noise doesn't wake it, and nor does a fan or its own noise. Don't put it on the last line, as below. |

**A snooze on a program's last line never gets to read the noise that woke it.** The program's end
takes that tick, and the ears have new readings in the next. So read the ears after the snooze, or
follow it with a `jump`. This program answers a chirp of 60 dB or more, as loudly as its left ear
heard it:

    snooze 100 60
    set chirp left_ear

With its lines the other way round, it's woken, but never answers.

In text, `name:` marks a label and `#` begins a comment. An operand x or y is a number from -100 to
127, as a signed byte, or a register. An operand r is a register up to 0x92. They all start at 0.

| Byte | Register | What it holds |
|-|-|-|
| 0x80 to 0x8f | `a` to `p` | Anything |
| 0x90, 0x91 | `left_wheel`, `right_wheel` | The speeds. More than 7 either way counts as 7. |
| 0x92 | `chirp` | The next tick's chirp, up to 100 dB. It then goes back to 0. |
| 0x93, 0x94 | `left_ear`, `right_ear` | What's heard in this tick, in dB |
| 0x95, 0x96 | `left_threshold`, `right_threshold` | The masking thresholds, in dB |
| 0x97 | `bumped` | 1 from a blocked step until the robot next turns or moves |
| 0x98, 0x99 | `on_rug`, `is_it` | 1 or 0 |
| 0x9a | `frozen` | How many more ticks its wheels are locked for |
| 0x9b | `clock` | The tick. It wraps too, from 32,767 to -32,768. |

## Memory
An arena takes 4 bytes for each pair of open tiles, which is 32 MiB for 4,096 and 8 GiB for 65,536.
If a path is over 510 tiles long, it can take half as much again. Reading a drawing fits in that
figure, plus 2% and 2 MiB, except for these:
- **Fans** add 10 bytes to an open tile for each tick in which its hum grows, so at most 10 for each
  fan. The most that has been seen is under 1 KiB a tile, among thousands of fans.
- **Walls** add up to 200 bytes each while the drawing is read, if it has over 4,096 tiles.
- **Each core** after the first adds 130 bytes for each tile while the drawing is read, which is
  half a MiB for 4,096. A server's request or an isolated task uses only one core.

## Speed
These times are from four cores of an Intel Xeon with AVX-512. A game's time grows with the square
of its number of robots, and so does its memory: 1,000 robots that can all hear each other take
about 30 MB, and 4,096 take about 470 MB.

| Benchmark | What it runs | Result |
|-|-|-|
| bench/league.stet | A city's league: 24 arenas, 120 programs, and 96,960 games of 1,000 ticks, with one in twenty recorded | About 6 s and 54 MB, or 8 s with AVX2 alone |
| bench/main.stet | The demo's programs, in games of four robots and 1,000 ticks | Over 50,000 games a second |
| bench/odd.stet | Tiny and unusual inputs | About 0.3 ms for a lone game of four |
| test/large_studies.stet | Every question about 30 robots and 1,000 ticks | About 0.3 s, or 1 to 2 s among 4,096 fans |

## What's proved
`stet prove` proves these five rules of each tick, for every arena, program and start that's
accepted, alone or in a batch. Their claims are on `Heat.play_tick`, in engine/heat.stet. They're
about ticks that finish, and take each path's delay and loss, each robot's loudness and the fans'
hum as the engine worked them out.
- **No robot's noise arrives early.** The level at an ear is silence, or at most what's left of
  another robot's noise whose own delay has passed, after the loss on its path to where the listener
  now stands. A noise stops counting in the tick after that robot's next one arrives.
- **A robot's masked sound stays hidden.** Each ear's threshold follows the masking rule. When a
  program runs, `left_ear` and `right_ear` have 0 for a sound below that ear's threshold, and its
  level otherwise. The registers from `left_threshold` to `frozen` have just their own readings, and
  no instruction changes any of these eight.
- **Only a noise that's heard ends a sleep early.** A snooze ends early just when the sound at one
  ear reaches both the snooze's level and that ear's threshold, and a sleep with no level never
  does. Until then, a sleep keeps its level and gets a tick shorter in each tick, and the program
  runs when it's up.
- **A step is taken or bumps just as the rules say,** judged from where all the robots stood as the
  tick began. A robot goes one tile at most, never past a wall's corner, and never ends in a wall or
  on another robot's tile. Only a wall can keep it off a tile, or a robot that's on the tile or has
  a clear step to it.
- **Tags need contact, and none is lost.** If the freeze is over, and "it" is in contact with any
  robots with no wall between, one of them is tagged and becomes "it". Otherwise nobody is.

These are proved too:
- `Program.load` can't crash or hang, whatever the bytes, and playing a game can't hang.
- A study lists no noise before its own delay has passed. `deliveries` has exactly one entry for
  each other robot, and each ear's tally adds up to the game's ticks.
- Maskers and fates follow their rules, given the levels at the ear and whether the program slept.
- A study refuses a question just when its robot or tick isn't in the game, or it tallies a robot
  with itself.
- A replay's `at` and `of` can't crash. They refuse a tick or a robot just when the replay doesn't
  have it, and otherwise give its frames.
- A way leads from one end to the other a tile at a time, and never through a wall or past its
  corner.

## What's only tested
Everything else is only tested, including these parts of the same rules:
- **Sound.** Tests check the delays, losses and loudnesses, the ears' shadows, and the fans' hum and
  when it arrives. The proof gives only an upper limit on a level, so tests also check that no noise
  is late, lost or too quiet, and that fans and a robot's own noise stay out of its ears' registers.
- **Programs.** For speed, the engine rewrites programs, and skips the ticks in which it expects one
  to do nothing new. Tests check that a program still does what its instructions say, and that
  `wait` and `snooze` start a sleep of the right length, with the right level or none.
- **Moving.** Tests check when the wheels turn a robot or try a step, and in which direction, and
  that a bump loses its travel and makes no extra noise.
- **Tagging.** Tests check which of several robots is tagged, the scores, the locking of the tagged
  robot's wheels, and the setting of `is_it` and `frozen`.
- **Studies and ways.** Tests check that a study agrees with its game, knows whether a program
  slept, lists no noise twice and puts each in the right count. They also check that a way is found,
  which one it is, and its losses.
- **The work around a game.** Tests check the reading of drawings and programs' text, the figures on
  memory, the dividing of a batch, and that the results have all of a game's ticks, robots and tags.
- **Other crashes.** A game or a question could still stop at a check that's made at run time.

Generated games, studies, paths, ways and programs are compared with slow, plain versions. Replays
are also checked for sound that comes too soon, and for any change when the robots are listed in
another order or the games are batched. The losses by distance and by walls are checked against
exact arithmetic at every length that a floor can have.

## Where things are
- earshot.stet has all that a caller can use, and NOTES.md has the finer rules.
- engine/ has the code, with a module's own tests beside it. heat.stet plays a tick, so start there.
- engine/proofs/ has the steps of the longer proofs, and proofs/ has those that `stet prove` saved.
- tests/ has the tests of whole games, the plain versions and the helpers. `stet test` runs them.
- test/ has scripts that are built as programs, to try the largest games, real threads and limits on
  memory. `stet test --scripts` runs them too.
- demo/ has the demo and its four robots, and bench/ has the benchmarks.
