import big { Integer }
import ./floor { most_tiles }

// 10 log(n), rounded down, is one less than the number of digits in n to the 10th.
fn ten_log(n: Int) -> Int { Integer.from_int(n).pow(10).decimal().size - 1 }

// The exact loss never falls as a length grows. So where a loss stays the same for a run of
// lengths, it's enough to check the two ends.
fn expect_exact(loss: fn(Int) -> Decibels, exact: fn(Int) -> Int) {
  losses = List.filled_by(diagonal_step * most_tiles, length => loss(length))
  for length, found in losses {
    if losses.get(length - 1) == found and losses.get(length + 1) == found { continue }
    expect (length, Int(found)) == (length, exact(length))
  }
}

// A length is in fifths of a tile, and 20 log(length / 5) is 10 log(4 * length * length) - 20.
test "distance costs 20 log of the tiles, rounded down, at every length that a floor can have" {
  set_time_limit(120s)
  expect_exact(
    length => distance_loss(length),
    length => if length < 5 { 0 } else { ten_log(4 * length * length) - 20 },
  )
}

test "walls cost 10 log(1 + 5d), rounded down, for every d that a floor can have" {
  set_time_limit(120s)
  expect_exact(fifths => wall_loss(fifths), fifths => ten_log(1 + fifths))
}
