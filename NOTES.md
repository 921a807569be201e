# Notes

## Rules that must always hold
1. No sound arrives, or is listed by a study, before its own path's delay has passed, even if the
   robots move meanwhile.
2. Every noise reaches every ear that it has a path to, so a chirp is never skipped, though a
   program that stays asleep misses it. A study accounts for every noise exactly once at every other
   robot, so each tally adds up to the game's ticks.
3. Another robot's sound that's below the local masking threshold stays hidden from the program,
   so it never ends a snooze.
4. All robots move from the same instant, so a robot's place in the list gives it no advantage.
5. A tag requires contact, with no wall between the two robots.
6. No robot drives through a wall or another robot, or ends in a wall or on another robot's tile. A
   step that a wall stops is never in another robot's way.
7. No player's program or drawing can crash or hang a game, and the same game always plays out the
   same way, on any number of cores.
8. A study has the same replay as recording, and agrees with it: each ear's loudest listed noise and
   its threshold are the frame's.
9. A question to a study or a replay about a robot or a tick that isn't in the game, or a tally of a
   robot with itself, is refused, and never crashes.
10. A snooze lasts at least one tick, and never longer than the same `wait`.
11. An arena fits in the memory that README.md gives for it.

## Other rules that a user would notice
These are the ones that neither SPEC.md nor README.md gives.

**Drawings, programs and batches**
- A robot can drive over a fan, and everything beyond a drawing's edge is wall.
- A drawing's blank lines, and the spaces around a row, are ignored.
- In a drawing or a program's text, a line ends with LF, CR LF or CR, and a byte order mark at the
  start is ignored.
- A robot's random numbers depend on its starting tile, as well as on the game's seed.
- If a game in a batch has a bad start, the whole batch fails, and names the first such game.

**Moving and tagging**
- A robot turns before it steps. A blocked step makes no extra noise, and its travel is lost.
- A robot can't step onto a tile in the same tick that another leaves it.
- Where two robots touch at a corner, a wall on either of the other two tiles is between them.
- If "it" touches several robots, it tags the one most nearly ahead, and the right one in a tie.
- Nobody is ever out. A frozen robot still listens, thinks and chirps, and its motors sound as they
  do at rest.
- The tick of a tag counts toward the tagged robot's time as "it".

**Sound**
- Sound doesn't go through walls, or echo, so nothing is heard from a sealed room.
- A sound's delay is measured from the tile where it was made to the tile where the listener is now,
  and is rounded up to a whole tick. Both ears get it in the same tick.
- When robots close in, several noises can arrive in one tick, and the loudest counts. When they
  part, the newest noise is drawn out until the next one arrives, so a chirp may last longer.
- A diagonal step counts as 1.4 tiles.
- If several paths are shortest, the sound gets the fewest rugs and the least shadow of any of them.
  A rug at either end of a path counts.

**Sleep**
- Another robot's motors, or a noise that's drawn out, can end a snooze just as a chirp can.
- A woken program has all 32 instructions in that tick, and the rest of its sleep is dropped. A
  `wait` isn't ended early even if it comes straight after a snooze.
- A program is asleep only between a `wait` or a `snooze` and the tick in which that ends, early or
  not. So it's awake after `wait 1`, at its end, and when it's paused after 32 instructions.

**Studies and ways**
- A tie for an ear's masker goes to the room, and then to the fans.
- Equal noises don't drown each other, and one that's drawn out can drown another.
- A study calls a noise a chirp only if it's louder than the robot's motors were in that tick.
- A noise that's drawn out has the delay, the loss and the fate of the tick that lists it. So a
  chirp that's missed when it first arrives is tallied as missed, even if it's then heard drawn out.
- A study lists a fan once its delay to where the listener now stands has passed, even if it has
  faded to 0. It never lists a fan or a noise that has no path.
- The loss of a listed noise or fan is capped at 255 dB.
- The way that's shown for a sound is a shortest one with the fewest rugs. Among those, each step
  from the source goes in the first direction that it can, clockwise from north. An ear's shadow
  still goes by the best of all the shortest paths, so it may not match the way's last step.
- If a question has several faults, the refusal names the first, in the order of its arguments.
