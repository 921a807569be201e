# Reviews

## 2027-01-09, at 32d2ce4
No bug was found.

### What was tried
All of it was run outside this repository, mostly from a caller that added the package as README.md
says.
- About 28,000 generated games (10 million frames) were compared with a separate model of the rules,
  in Python. They had snoozes, programs of 0 to 255 instructions, fans, rugs, sealed rooms, freezes
  of 0 to 255 ticks, and corridors of up to 900 tiles. Every frame, tag, score, listed noise, fate
  and tally agreed, and so did `play`, `study` and both kinds of batch. So did four games of 255 to
  300 robots.
- That model has no random numbers, so 32,000 more programs were compared with the plain computer in
  tests/, across the clock's wrap.
- Arenas of 65,536 tiles: open, one corridor and two mazes. Each was parsed in 5 to 21 s, in no more
  memory than README.md gives, and then played for 70,000 ticks. A chirp crossed the corridor in
  just 32,768 ticks. On each, a batch of 3,000 games matched the same games played one by one.
- About 50 odd programs and drawings, games of 0 ticks or no robots, an empty batch, and questions
  and places at the limits of an Int. The slowest of 3,000 full programs loaded in 9 ms.
- The README's examples, the demo and the league.

### For the owner to decide
Places are (x,y), and `/` parts a program's lines. In the first two, robot 0 is at (0,0) facing
east, and robot 1 is at (4,0) with `wait 3/set chirp 80/wait 100`.

1. **A snooze on a program's last line never gets to read the noise that woke it.** On `.....`, give
   robot 0 `set chirp left_ear/snooze 100 60`. The chirp wakes it in tick 6 at 66 dB, and a study
   says that it was heard. But the program's end takes that tick, so it reads 30 dB in tick 7 and
   never answers. With a `jump` back to the top after the snooze, it answers in tick 7. This follows
   from the rules, but it's a natural loop for a pupil to write, and the table's "goes on in that
   same tick" gives no warning. Should README.md warn of it, or the rule change?
2. **A masked noise doesn't end a snooze.** This is the open question in NOTES.md. On `9....`, robot
   0 with `snooze 100 60` sleeps through the chirp of 66 dB, under a threshold of 90. That keeps
   SPEC.md's rule on hidden sound, but the ticket asks only for the level.
3. **A replay panics at a tick or a robot that isn't in the game.** After 12 ticks with two robots,
   `study.replay.at(12)` and `study.replay.of(2)` each stop the caller, where
   `study.reception(0, 12)` is refused. Rule 12 in NOTES.md seems to mean only a study's three
   questions, but a viewer that lets a pupil step past the end would crash, and neither README.md
   nor those two calls' comments say so.
4. **The proof that no sound arrives early says little once a game is under way.** It compares the
   level at an ear with how loud an arrived noise was where it was made, and motors sound in every
   tick. On a row of 41 tiles with a robot at each end, motors of 44 dB arrive from tick 20. A chirp
   of 70 dB in tick 30 rightly arrives in tick 50, at 36 dB, but the claim would also allow that in
   any tick from 20 on. Nothing came early in any game above. Since it's SPEC.md's first rule,
   should the claim be made to say which noise an ear gets?

The other gaps that NOTES.md names behave as it says, and an earlier ticket settled them: a quiet fan
shows in the threshold, a loud robot doesn't raise it, and a sleeper misses a chirp.
