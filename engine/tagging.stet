// Who gets tagged.
import ./floor { Direction, Floor, Place }

pub data Pose { place: Place, heading: Direction }

// Returns the robot that the tagger is touching. If there are several, it's the one most nearly
// ahead, so the order of the list doesn't matter.
pub inline fn tagged_robot(floor: Floor, poses: [Pose], tagger: Size) -> Size? {
  require tagger < poses.size
  claim (result is none)
    == every pose in poses { not can_tag(floor, poses[tagger].place, pose.place) }
  claim if result is some(robot) {
    robot < poses.size and can_tag(floor, poses[tagger].place, poses[robot].place)
  }

  own = poses[tagger]
  var chosen: Size? = none
  for robot, pose in poses {
    if not is_touching(floor, own.place, pose.place) { continue }
    if chosen is some(rival) and rank(own, poses[rival].place) < rank(own, pose.place) { continue }
    chosen = robot
  }

  chosen
}

inline fn is_touching(floor: Floor, a: Place, b: Place) -> Bool {
  claim result == can_tag(floor, a, b)

  max((a.x - b.x).abs(), (a.y - b.y).abs()) == 1 and floor.is_clear(a, b)
}

// Eighths of a circle from the heading, in the order that they're tried. A tie goes to the right.
const preferred_turns = [0, 1, -1, 2, -2, 3, -3, 4]

fn rank(tagger: Pose, neighbor: Place) -> Int {
  preferred_turns.find_where(turn => tagger.place.step(tagger.heading.turned(turn)) == neighbor)
    else panic("a robot that's touching is one step away")
}

// The tiles share a side or a corner, and there's no wall between them.
pub spec fn can_tag(floor: Floor, a: Place, b: Place) -> Bool {
  a != b and a.is_near(b) and floor.has_no_wall(a, b)
}
