fn shadow_from(heading: Direction, directions: [Direction]) -> (Int, Int) {
  bearings = directions.sum(direction => 1 << Int(direction))
  (shadows[Int(heading.turned(-1))][bearings], shadows[Int(heading.turned(1))][bearings])
}

test "the ear that's nearer a sound hears more of it" {
  heading = each(Direction.all)
  expect shadow_from(heading, [heading]) == (2, 2)
  expect shadow_from(heading, [heading.turned(2)]) == (8, 2)
  expect shadow_from(heading, [heading.turned(-1)]) == (0, 5)
  expect shadow_from(heading, [heading.turned(4)]) == (8, 8)
  expect shadow_from(heading, [heading, heading.turned(1)]) == (2, 0)
  expect shadow_from(heading, []) == (0, 0)
}

fn hearing(arrived: Decibels, hum: u16, own_noise: u16) -> Hearing {
  Hearing { arrived, threshold: u8(threshold(hum, own_noise)) }
}

test "a sound is heard at the threshold, and not below it" {
  expect hearing(20, hum: 0, own_noise: 0).heard() == 20
  expect hearing(19, hum: 0, own_noise: 0).heard() == 0
  expect hearing(49, hum: 50, own_noise: 0).is_masked()
  expect hearing(49, hum: 0, own_noise: 75).is_masked()
  expect not hearing(0, hum: 50, own_noise: 0).is_masked()
}

test "the shadows that vectors work out are those in the table" {
  for heading in 0..8 {
    for bearings in 0..256 {
      (left, right) = shadows_in_lane(u16(heading), u16(bearings))
      expect left == shadows[(heading + 7) % 8][bearings]
      expect right == shadows[(heading + 1) % 8][bearings]
      expect shadows_at(u16(heading), u16(bearings)) == Stereo { left: u8(left), right: u8(right) }
    }
  }
}
