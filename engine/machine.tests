import ./program { Opcode }

// This is the left wheel, since a register that nothing reads may never be written.
const a = 0x90
const b = 0x81

// Runs a program, and returns what's in register a after each tick.
fn a_by_tick(instructions: [(Opcode, Int, Int, Int)], ticks: Size) -> List<Int> {
  var bytes = List<u8>()
  for (opcode, x, y, z) in instructions {
    bytes.extend([u8(Int(opcode)), u8.wrap(x), u8.wrap(y), u8.wrap(z)])
  }

  program = Program.load(bytes)
  var machines = Machines.new(), values = List<Int>()
  machines.add(program, random.new(1))
  for tick in 0..ticks {
    machines.sense(0, [0; 8])
    machines.run(tick)
    values.push(machines.orders.left[0])
  }

  values
}

fn result_of(opcode: Opcode, y: Int, z: Int) -> Int { a_by_tick([(opcode, a, y, z)], 1)[0] }

test result_of {
  :set, -100, 0  => -100
  :add, 127, 127 => 254
  :sub, 3, 5     => -2
  :mul, -4, 5    => -20
  :div, -7, 2    => -3
  :div, 7, 0     => 0
  :min, -1, 1    => -1
  :max, -1, 1    => 1
  :random, 0, 0  => 0
  :random, -5, 0 => 0
}

test "arithmetic wraps, even for the lowest number over -1" {
  lowest = [(Opcode.mul, b, 64, 64), (:mul, b, b, 8)]
  expect a_by_tick(lowest + [(:set, a, b, 0)], 1) == [-32_768]
  expect a_by_tick(lowest + [(:div, a, b, -1)], 1) == [-32_768]
  expect a_by_tick(lowest + [(:sub, a, b, 1)], 1) == [32_767]
}

test "a branch is taken just when its test holds" {
  x = each(-1, 0, 1)
  for (opcode, holds) in [
    (Opcode.if_equal, x == 0),
    (Opcode.if_not_equal, x != 0),
    (Opcode.if_less, x < 0),
    (Opcode.if_at_least, x >= 0),
  ] {
    expect a_by_tick([(opcode, x, 0, 2), (:set, a, 1, 0)], 1) == [Int(not holds)]
  }
}

test "a program starts again in each tick, however long it is" {
  expect a_by_tick([(:add, a, a, 1)], 3) == [1, 2, 3]
  expect a_by_tick([], 2) == [0, 0]
  expect a_by_tick(List.filled(255, (Opcode.add, a, a, 1)), 9)[7..] == [255, 255 + 32]
}

test "a wait lasts for its ticks, and at least until the next one" {
  expect a_by_tick([(:add, a, a, 1), (:wait, 3, 0, 0), (:jump, 0, 0, 0)], 5) == [1, 1, 1, 2, 2]
  expect a_by_tick([(:add, a, a, 1), (:wait, -3, 0, 0), (:jump, 0, 0, 0)], 3) == [1, 2, 3]
}

test "an endless loop only gets its share of each tick" {
  expect a_by_tick([(:add, a, a, 1), (:jump, 0, 0, 0)], 3) == [16, 32, 48]
}

test "random gives each number below its limit" {
  expect Set.of(a_by_tick([(:random, a, 3, 0)], 50)) == Set.of([0, 1, 2])
}
