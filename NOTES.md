# Notes

## Open questions about the spec
None.

## Rules that must always hold
1. No sound arrives before its path's delay has passed, even if the robots move meanwhile.
2. Every noise reaches every ear that it has a path to. A chirp is never skipped, though a
   program that stays asleep misses it.
3. Another robot's sound that's below the local masking threshold stays hidden from the program,
   so it never ends a snooze.
4. All robots move from the same instant, so a robot's place in the list gives it no advantage.
5. A tag requires contact, with no wall between the two robots.
6. No robot drives through a wall or another robot, or ends in a wall or on another robot's tile.
7. A step that a wall stops is never in another robot's way.
8. No player's program or drawing can crash or hang a game, and the same game always plays out the
   same way, on any number of cores.
9. A study has the same replay as recording, and agrees with it: each ear's loudest listed noise and
   its threshold are the frame's.
10. A study accounts for every noise exactly once at every other robot, so each tally adds up to the
    game's ticks.
11. A study lists no noise before its own delay has passed.
12. A question to a study or a replay about a robot or a tick that isn't in the game, or a tally of
    a robot with itself, is refused, and never crashes.
13. A snooze lasts at least one tick, and never longer than the same `wait`.
14. A game with no snooze in it plays out as it did before there were snoozes, except where a loss
    was then 1 dB off its formula, and a league of those is no slower.
15. An arena fits in the memory that README.md gives for it.

## Other rules that a user would notice
- One robot is "it", and a tag passes that on. Nobody is ever out.
- Contact is standing on tiles that share a side or a corner. At a corner, a wall on either of the
  other two tiles counts as being between the robots.
- An ear's threshold is the loudest of the quiet room, the fans together, and the robot's own noise
  less 25 dB. A sound exactly at the threshold is heard.
- The fans are one hum that sets the threshold, and a program may read its threshold. So a quiet fan
  may show in it. In the middle of `4.3`, facing north, the quiet fan reaches the right ear at
  28 dB, and raises its threshold from 32 to 33.
- One robot's noise masks another's only in that a program is told just the loudest, and a replay
  leaves the quieter out. A study lists it as drowned. Even a chirp of 100 dB next to a robot
  doesn't raise its threshold.
- A sleeping program misses a chirp for good, unless the chirp ends its snooze. The replay still
  shows the chirp.
- `snooze x y` reads x and y once, and sleeps as `wait x` does. It ends early in the first later
  tick in which either ear hears y dB or more from another robot, whether that's motors, a chirp or
  a noise that's drawn out. The noise has to reach both y and the threshold, at the same ear. A y
  below 1 counts as 1. Fans and the robot's own noise never end it.
- A woken program goes on in that same tick, with that tick's readings and 32 instructions, and the
  rest of its sleep is dropped. A plain `wait` is never ended early, even straight after a snooze.
- Sound doesn't go through walls, or echo. It takes the shortest way round, and nothing is heard
  from a sealed room.
- A sound's delay is measured from the tile where it was made to the tile where the listener is now,
  and is rounded up to a whole tick. Both ears get it in the same tick.
- When robots close in, several noises can arrive in one tick, and the loudest counts. When they
  part, the newest noise is drawn out until the next one arrives, so a chirp may last longer.
- A diagonal step counts as 1.4 tiles.
- If several paths are shortest, the sound gets the fewest rugs and the least shadow of any of them.
  A rug at either end of a path counts.
- Robots' noises don't add up. Only fans do.
- A robot can drive over a fan, and everything beyond a drawing's edge is wall.
- A drawing's blank lines, and the spaces around a row, are ignored.
- In a drawing or a program's text, a line ends with LF, CR LF or CR, and a byte order mark at the
  start is ignored.
- A robot turns before it steps. A blocked step makes no extra noise, and its travel is lost.
- A robot can't step onto a tile in the same tick that another leaves it.
- If "it" touches several robots, it tags the one most nearly ahead, and the right one in a tie.
- A frozen robot still listens, thinks and chirps. Its motors sound as they do at rest.
- The tick of a tag counts toward the tagged robot's time as "it".
- A robot's random numbers depend on the game's seed and its starting tile.
- If a game in a batch has a bad start, the whole batch fails, and names the first such game.
- A program is asleep only between a `wait` or a `snooze` and the tick in which that ends, early or
  not. So it's awake after `wait 1`, at its end, and when it's paused after 32 instructions.
- An ear's masker is the loudest of its threshold's parts. Ties go to the room, and then the fans.
- A noise's fate at an ear is the first that fits of faded, masked, drowned, missed and heard. Equal
  noises don't drown each other, and one that's drawn out can drown another.
- A noise is a chirp only if it's louder than the robot's motors were in that tick.
- A noise that's drawn out has the delay, the loss and the fate of the tick that lists it. A tally
  goes by first arrivals alone, so a chirp that's missed and then heard drawn out counts as missed.
- A study lists a fan once its delay to where the listener now stands has passed, even if it has
  faded to 0. It never lists a fan or a noise that has no path.
- The way that's shown for a sound is a shortest one with the fewest rugs. Among those, each step
  from the source goes in the first direction that it can, clockwise from north. An ear's shadow
  still goes by the best of all the shortest paths, so it may not match the way's last step.
- A way's three losses aren't capped. The loss of a listed noise or fan is capped at 255 dB.
- If a question has several faults, the refusal names the first, in the order of its arguments.
