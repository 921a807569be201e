# Notes

## Open questions about the spec
SPEC.md is a brief, so these were decided here. The owner may want another answer.

- **Which game of tag?** One robot is "it", and a tag passes that on. Nobody is ever out.
- **What sets the masking threshold?** At each ear, it's the loudest of the quiet room, the fans
  together, and the robot's own noise. A sound exactly at the threshold is heard.
- **May a program know the threshold?** Yes, or it couldn't look for a fan to hide beside. The fans
  blend into one hum, so a fan that's below the threshold can still raise it, and a program can
  tell. In the middle of `4.3`, facing north, the quiet fan reaches the right ear at 28 dB, and
  raises its threshold from 32 to 33. If "stays hidden" is meant of fans too, the hum could be the
  loudest fan alone, or the threshold could be kept secret.
- **Can one robot's noise mask another's?** Only in that a program is told just the loudest. Even a
  chirp of 100 dB next to it doesn't raise its threshold, and a replay leaves the quieter out.
- **Should a sleeping program miss a chirp?** It does, since `wait` stops it listening, though the
  replay shows the chirp. The alternative is to tell it the loudest sound since it last ran.
- **Does sound go through walls, or echo?** No. It takes the shortest way round, and nothing is
  heard from a sealed room.
- **What is contact?** Standing on tiles that share a side or a corner. At a corner, a wall on
  either of the other two tiles counts as being between the robots.

## Rules that must always hold
1. No sound arrives before its path's delay has passed, even if the robots move meanwhile.
2. Every noise reaches every ear that it has a path to. A chirp is never skipped.
3. Anything below the local masking threshold stays hidden from the program.
4. All robots move from the same instant, so a robot's place in the list gives it no advantage.
5. A tag requires contact, with no wall between the two robots.
6. No robot drives through a wall or another robot, or ends in a wall or on another robot's tile.
7. A step that a wall stops is never in another robot's way.
8. No player's program or drawing can crash or hang a game, and the same game always plays out the
   same way, on any number of cores.

## Other rules that a user would notice
- A sound's delay is measured from the tile where it was made to the tile where the listener is now,
  and is rounded up to a whole tick. Both ears get it in the same tick.
- When robots close in, several noises can arrive in one tick, and the loudest counts. When they
  part, the newest noise is drawn out until the next one arrives, so a chirp may last longer.
- A diagonal step counts as 1.4 tiles, and each loss is rounded down to a whole decibel.
- If several paths are shortest, the sound gets the fewest rugs and the least shadow of any of them.
  A rug at either end of a path counts.
- Robots' noises don't add up, and nor do they raise another robot's threshold. Only fans add up.
- A robot can drive over a fan, and everything beyond a drawing's edge is wall.
- A drawing's blank lines, and the spaces around a row, are ignored.
- In a drawing or a program's text, a line ends with LF, CR LF or CR, and a byte order mark at the
  start is ignored.
- A robot turns before it steps. A blocked step makes no extra noise, and its travel is lost.
- A robot can't step onto a tile in the same tick that another leaves it.
- If "it" touches several robots, it tags the one most nearly ahead, and the right one in a tie.
- A frozen robot still listens, thinks and chirps. Its motors sound as they do at rest.
- The tick of a tag counts toward the tagged robot's time as "it".
- A robot's random numbers depend on the game's seed and its starting tile.
- If a game in a batch has a bad start, the whole batch fails, and names the first such game.
