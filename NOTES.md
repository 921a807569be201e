# Notes

## Open questions about the spec
SPEC.md is a brief, so these were decided here. The owner may want another answer.

- **Which game of tag?** One robot is "it", and a tag passes that on. Nobody is ever out.
- **What sets the masking threshold?** At each ear, it's the loudest of the quiet room, the fans
  together, and the robot's own noise. A sound exactly at the threshold is heard.
- **May a program know the threshold?** Yes, or it couldn't look for a fan to hide beside. The fans
  blend into one hum, so a quiet fan can raise that number a little, but can't be heard by itself.
- **Does sound go through walls, or echo?** No. It takes the shortest way round, and nothing is
  heard from a sealed room.
- **What is contact?** Standing on tiles that share a side or a corner. At a corner, a wall on
  either of the other two tiles counts as being between the robots.

## Rules that must always hold
1. No sound arrives before its path's delay has passed, even if the robots move meanwhile.
2. Every noise reaches every ear that it has a path to. A chirp is never skipped.
3. Anything below the local masking threshold stays hidden from the program.
4. All robots move from the same instant, so a robot's place in the list gives it no advantage.
5. A tag requires contact, with no wall between the two robots.
6. No robot drives through a wall or another robot.
7. No player's program or drawing can crash or hang a game, and the same game always plays out the
   same way, on any number of cores.
