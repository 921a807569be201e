// The tagger is at x 1, y 1. This returns the place of the robot that it tags.
fn tagged_among(drawing: Str, heading: Direction, others: [(Int, Int)]) -> (Int, Int)? {
  places = [(1, 1)] + others
  poses = places.map(((x, y)) => Pose { place: Place { x, y }, heading })
  places[try tagged_robot(Floor.parse(drawing), poses, 0)]
}

const open_floor = "....\n....\n...."

test "a tag needs contact, at a side or a corner" {
  expect tagged_among(open_floor, :north, [(1, 2)]) == (1, 2)
  expect tagged_among(open_floor, :north, [(0, 0)]) == (0, 0)
  expect tagged_among(open_floor, :east, [(3, 1)]) is none
  expect tagged_among(open_floor, :east, []) is none
}

test "nobody is tagged through a wall, or across its corner" {
  drawing = each(".#.\n...", "..\n#.", ".#\n#.")
  expect tagged_among(drawing, :north, [(0, 0)]) is none
}

test "of several robots, the one most nearly ahead is tagged" {
  expect tagged_among(open_floor, :east, [(0, 1), (2, 0), (1, 2)]) == (2, 0)
  expect tagged_among(open_floor, :east, [(2, 0), (2, 2)]) == (2, 2)
  expect tagged_among(open_floor, :east, [(2, 2), (2, 0)]) == (2, 2)
}
