# Reviews

## 2027-01-09, at 32d2ce4
No bug was found.

### What was tried
All of it was run outside this repository, mostly from a caller that added the package as README.md
says.
- About 28,000 generated games (10 million frames) were compared with a separate model of the rules,
  in Python. They had snoozes, programs of 0 to 255 instructions, fans, rugs, sealed rooms, freezes
  of 0 to 255 ticks, and corridors of up to 900 tiles. Every frame, tag, score, listed noise, fate
  and tally agreed, and so did `play`, `study` and both kinds of batch. So did four games of 255 to
  300 robots.
- That model has no random numbers, so 32,000 more programs were compared with the plain computer in
  tests/, across the clock's wrap.
- Arenas of 65,536 tiles: open, one corridor and two mazes. Each was parsed in 5 to 21 s, in no more
  memory than README.md gives, and then played for 70,000 ticks. A chirp crossed the corridor in
  just 32,768 ticks. On each, a batch of 3,000 games matched the same games played one by one.
- About 50 odd programs and drawings, games of 0 ticks or no robots, an empty batch, and questions
  and places at the limits of an Int. The slowest of 3,000 full programs loaded in 9 ms.
- The README's examples, the demo and the league.

### For the owner to decide
Places are (x,y), and `/` parts a program's lines. In the first two, robot 0 is at (0,0) facing
east, and robot 1 is at (4,0) with `wait 3/set chirp 80/wait 100`.

1. **A snooze on a program's last line never gets to read the noise that woke it.** On `.....`, give
   robot 0 `set chirp left_ear/snooze 100 60`. The chirp wakes it in tick 6 at 66 dB, and a study
   says that it was heard. But the program's end takes that tick, so it reads 30 dB in tick 7 and
   never answers. With a `jump` back to the top after the snooze, it answers in tick 7. This follows
   from the rules, but it's a natural loop for a pupil to write, and the table's "goes on in that
   same tick" gives no warning. Should README.md warn of it, or the rule change?
2. **A masked noise doesn't end a snooze.** This is the open question in NOTES.md. On `9....`, robot
   0 with `snooze 100 60` sleeps through the chirp of 66 dB, under a threshold of 90. That keeps
   SPEC.md's rule on hidden sound, but the ticket asks only for the level.
3. **A replay panics at a tick or a robot that isn't in the game.** After 12 ticks with two robots,
   `study.replay.at(12)` and `study.replay.of(2)` each stop the caller, where
   `study.reception(0, 12)` is refused. Rule 12 in NOTES.md seems to mean only a study's three
   questions, but a viewer that lets a pupil step past the end would crash, and neither README.md
   nor those two calls' comments say so.
4. **The proof that no sound arrives early says little once a game is under way.** It compares the
   level at an ear with how loud an arrived noise was where it was made, and motors sound in every
   tick. On a row of 41 tiles with a robot at each end, motors of 44 dB arrive from tick 20. A chirp
   of 70 dB in tick 30 rightly arrives in tick 50, at 36 dB, but the claim would also allow that in
   any tick from 20 on. Nothing came early in any game above. Since it's SPEC.md's first rule,
   should the claim be made to say which noise an ear gets?

The other gaps that NOTES.md names behave as it says, and an earlier ticket settled them: a quiet fan
shows in the threshold, a loud robot doesn't raise it, and a sleeper misses a chirp.

## 2027-01-09, at accd7a7
One bug was found, in the memory that an arena asks for. No game played out wrongly.

### The bug
**An arena counts for twice the memory that README.md gives, so a caller with a limit is stopped.**
- **Input.** `Arena.parse` of 64 rows of 64 dots, the largest default arena, inside `tasks.isolated`
  with `memory: 60 << 20`.
- **Right answer.** The arena. README.md says that 4,096 tiles take 32 MiB, and no path here is over
  510 tiles long. Rows of 63 dots fit in 36 MiB.
- **What it did.** The task was stopped: "its limit is 61440 KB, and it's using 170 KB and asked for
  65536 KB more". It needs a limit of 65 MiB.
- **In a server.** One that parses 24 of these before it listens (768 MiB by README.md) exits with
  code 2 under `STET_MEMORY=1500M`, "with 1551 MB in use". Under `2G` it starts, with 837 MiB
  resident, but a request that parses one more gets a 503. With rows of 63 dots, both work under
  `1200M`.
- **Larger arenas.** Open squares of side 91, 128 and 256 should take 131 MiB, 512 MiB and 8 GiB.
  The first two need limits of 258 and 1,027 MiB, and the last is stopped at 15 GiB. Resident memory
  is as README.md says, so only a caller with a limit sees this.

### What was tried
This looked where the review above didn't, from callers outside this repository.
- 3.2 million programs of up to 80 instructions, most with few registers and half starting from
  values such as -32,768, agreed with the plain computer on orders and sleep for 60 ticks.
- 45,000 games were played again with the arena turned a quarter and padded with walls, the robots
  shuffled and the game cut short. So were 24 of up to 1,500 robots. Every frame matched, and so did
  1.8 million receptions.
- 2,400 recorded games gave one digest on 1 to 4 cores, without AVX-512, in a development build and
  as JavaScript. Running 32 batches at once on one arena changed nothing, nor did stopping one.
- Batches of identical, tiny, lone-robot and very uneven games, and on floors of 65,536 by 1 and 1
  by 65,536, matched their games played singly, and were never slower.
- The league has the same totals as before snoozes (31e2816), and the same time, within the noise of
  12 runs each.
- `random` showed no bias, and no link between nearby seeds or tiles, over 4,005 seeds and 16 tiles.
- 16 kinds of floor, such as diagonal walls, rings and all fans, each parsed in under 0.3 s at 4,096
  tiles. Three awkward ones took 31 to 65 s at 65,536. `stet release` passes.

### For the owner to decide
The four points above are still open. There's one more, and it's small.

5. **A level within 0.001 dB of a whole number can round the other way from README.md's formula.**
   Draw two rows of 1,300 dots, with a wall between them that's open in the last column. The way
   from (901,0) to (901,2) has a `wall_loss` of 36, where 10 log(1 + 5 × 796) is 35.9999 and
   NOTES.md rounds down. Likewise, 2 of 32,000 fans' hums were 1 dB under the exact sum. Only a
   pupil with a calculator would notice. Should NOTES.md say how exact the decibels are?
