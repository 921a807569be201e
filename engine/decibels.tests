test "every level survives a round trip, and less power rounds down" {
  for level in 1..160 {
    expect of_power(power(u8(level))) == level
    expect of_power(power(u8(level)) - 1) == level - 1
  }

  expect of_power(0) == 0
}

test "two equal sounds are 3 dB louder than one, and ten are 10 dB louder" {
  for level in 0..140 {
    expect of_power(2 * power(u8(level))) == level + 3
    expect of_power(10 * power(u8(level))) == level + 10
  }
}
