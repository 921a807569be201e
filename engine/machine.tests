import earshot
import ../tests/plain_machine { Computer }
import ../tests/tricky
import ./program { Opcode, Register }

// This is the left wheel, since a register that nothing reads may never be written.
const a = 0x90
const b = 0x81

// Runs a program, and returns what's in register a after each tick.
fn a_by_tick(instructions: [(Opcode, Int, Int, Int)], ticks: Size) -> List<Int> {
  var bytes = List<u8>()
  for (opcode, x, y, z) in instructions {
    bytes.extend([u8(Int(opcode)), u8.wrap(x), u8.wrap(y), u8.wrap(z)])
  }

  program = Program.load(bytes)
  var machines = Machines.new(), values = List<Int>()
  machines.add(program, random.new(1))
  for tick in 0..ticks {
    machines.sense(0, [0; 8])
    machines.run(tick)
    values.push(machines.orders.left[0])
  }

  values
}

fn result_of(opcode: Opcode, y: Int, z: Int) -> Int { a_by_tick([(opcode, a, y, z)], 1)[0] }

test result_of {
  :set, -100, 0  => -100
  :add, 127, 127 => 254
  :sub, 3, 5     => -2
  :mul, -4, 5    => -20
  :div, -7, 2    => -3
  :div, 7, 0     => 0
  :min, -1, 1    => -1
  :max, -1, 1    => 1
  :random, 0, 0  => 0
  :random, -5, 0 => 0
}

test "arithmetic wraps, even for the lowest number over -1" {
  lowest = [(Opcode.mul, b, 64, 64), (:mul, b, b, 8)]
  expect a_by_tick(lowest + [(:set, a, b, 0)], 1) == [-32_768]
  expect a_by_tick(lowest + [(:div, a, b, -1)], 1) == [-32_768]
  expect a_by_tick(lowest + [(:sub, a, b, 1)], 1) == [32_767]
}

test "a branch is taken just when its test holds" {
  x = each(-1, 0, 1)
  for (opcode, holds) in [
    (Opcode.if_equal, x == 0),
    (Opcode.if_not_equal, x != 0),
    (Opcode.if_less, x < 0),
    (Opcode.if_at_least, x >= 0),
  ] {
    expect a_by_tick([(opcode, x, 0, 2), (:set, a, 1, 0)], 1) == [Int(not holds)]
  }
}

test "a program starts again in each tick, however long it is" {
  expect a_by_tick([(:add, a, a, 1)], 3) == [1, 2, 3]
  expect a_by_tick([], 2) == [0, 0]
  expect a_by_tick(List.filled(255, (Opcode.add, a, a, 1)), 9)[7..] == [255, 255 + 32]
}

test "a wait lasts for its ticks, and at least until the next one" {
  expect a_by_tick([(:add, a, a, 1), (:wait, 3, 0, 0), (:jump, 0, 0, 0)], 5) == [1, 1, 1, 2, 2]
  expect a_by_tick([(:add, a, a, 1), (:wait, -3, 0, 0), (:jump, 0, 0, 0)], 3) == [1, 2, 3]
}

test "an endless loop only gets its share of each tick" {
  expect a_by_tick([(:add, a, a, 1), (:jump, 0, 0, 0)], 3) == [16, 32, 48]
}

test "random gives each number below its limit" {
  expect Set.of(a_by_tick([(:random, a, 3, 0)], 50)) == Set.of([0, 1, 2])
}

// All that decides what a program does from here on. `registers` has those of a to p that it may
// still read, and the next random number stands for its generator.
data State { address: Int, rest: Int, registers: List<Int>, orders: List<Int>, next_random: u64 }

fn next_random(rng: Rng) -> u64 {
  var spare = copy rng
  spare.next()
}

// A machine that's dozing stands for a program that runs in every tick, so it has no rest.
fn Machines.state(self, lane: Int, needed: [u8]) -> State {
  orders = [@orders.left[lane], @orders.right[lane], @orders.chirps[lane]]
  State {
    address: @plans[lane].addresses[@at[lane]],
    rest: if @watched[lane] == 0 { max(@ticks_left[lane], 1) } else { 1 },
    registers: needed.map(register => Int(@slots[lane][register - 0x80])),
    orders: orders.map(order => Int(order)),
    next_random: next_random(@rngs[lane]),
  }
}

fn plain_state(computer: Computer, needed: [u8]) -> State {
  State {
    address: computer.address,
    rest: max(computer.rest, 1),
    registers: needed.map(register => computer.value(register)),
    orders: [0x90, 0x91, 0x92].map(register => computer.value(register)),
    next_random: next_random(computer.rng),
  }
}

// Runs the programs by turns on some machines and as many plain computers, and compares them after
// every tick. `is_calm` says in which ticks no reading changes. Returns how many ticks were dozed.
fn expect_plain_states(
  sources: [List<u8>],
  count: Int,
  seed: Int,
  ticks: [Int],
  is_calm: fn(Int) -> Bool,
) -> Int {
  programs = sources.map(bytes => Program.load(bytes))
  var machines = Machines.new(), computers = List<Computer>()
  for lane in 0..count {
    machines.add(programs[lane % sources.size], random.stream(seed, lane))
    computers.push(Computer { bytes: sources[lane % sources.size], rng: random.stream(seed, lane) })
  }

  var rng = random.new(seed), sensed = List.filled(count, [i16(0); 8]), dozed = 0
  var needed_at = Map<(Int, Int), List<u8>>()
  for tick in ticks {
    for lane, edit computer in computers {
      if not is_calm(tick) { tricky.change_readings(edit rng, edit sensed[lane]) }
      machines.sense(lane, sensed[lane])
      for at, reading in sensed[lane] { computer.store(0x93 + at, reading) }
      computer.store(0x9b, tick)
      computer.store(0x92, 0)
      computer.think()
    }

    machines.run(tick)
    for lane, computer in computers {
      needed = needed_at.get_or_insert_by((lane % sources.size, computer.address), () => {
        List
          .filled_by(16, at => u8(0x80 + at))
          .filter(register => plain_machine.may_read(computer.bytes, computer.address, register))
      })

      expect (tick, lane, machines.state(lane, needed))
        == (tick, lane, plain_state(computer, needed))
      expect (tick, lane, machines.has_slept(u8(lane))) == (tick, lane, computer.has_slept)
      dozed += Int(machines.watched[lane] != 0 and not machines.runners.all().has(u8(lane)))
    }
  }

  dozed
}

fn ticks_from(first: Int, count: Int) -> List<Int> { List.filled_by(count, at => first + at) }

test "machines have the plain computer's state after every tick" (seed: Int) {
  set_time_limit(120s)
  var rng = random.new(seed)
  sources = List.filled_by(3, _ => tricky.any_program(edit rng))
  ticks = ticks_from([0, 32_750, 65_500][rng.below(3)], 400)
  _ = expect_plain_states(sources, 5, seed, ticks, tick => 100 <= tick - ticks[0] < 300)
}

test "so does a full page of them" {
  set_time_limit(120s)
  var rng = random.new(3)
  sources = List.filled_by(50, _ => tricky.any_program(edit rng))
  expect expect_plain_states(sources, page_size, 3, ticks_from(0, 40), _ => false) > 0
}

test "a dozing machine wakes for any one reading that it goes by" {
  set_time_limit(120s)
  sensor = each(Register.all[Int(Register.left_ear)..Int(Register.clock)]).name
  source = each(
    "set left_wheel {sensor}",
    "if_equal {sensor} 0 end\nadd a a 1\nend:",
    "if_equal {sensor} 0 end\nset chirp 90\nend:",
    "if_equal {sensor} 0 end\nwait 3\nend:",
    "top: if_equal {sensor} 0 top\nsnooze 9 40\nwait 3",
    "top: if_equal {sensor} 0 top\nrandom a 99",
  )

  bytes = earshot.assemble(source)
  expect expect_plain_states([bytes], 3, 1, ticks_from(0, 200), tick => tick % 5 > 0) > 0
}

test "a machine doesn't doze through a slow count, a time on the clock or a long wait" {
  set_time_limit(120s)
  source = each(
    "add a a 1\nmul b 100 10\nif_less a b end\nset left_wheel 7\nend:",
    "mul a 100 10\nif_less clock a end\nset left_wheel 7\nend:",
    "mul a 100 5\nwait a\nadd left_wheel left_wheel 1",
  )

  expect expect_plain_states([earshot.assemble(source)], 1, 1, ticks_from(0, 1100), _ => true) == 0
}

// These are too short to sleep, have operands that take another stride to work out, or come near a
// tick's last instruction.
test "a snooze is the plain computer's, however it's planned" {
  set_time_limit(120s)
  source = each(
    "jump end\ntop: snooze 1 left_ear\nend: jump top",
    "top: if_equal bumped 0 end\nwait 4\nend: snooze on_rug 1",
    "min a left_threshold 30\nmul a a 3\nsnooze 20 a\nwait 3",
    "add a left_ear clock\nsub b right_ear 60\nmax b b clock\nadd b b 1\nsnooze a b",
    "{"add a a 1\n".repeat(each(30..34))}snooze 9 a\nset a 0\nwait 2",
  )

  _ = expect_plain_states(
    [earshot.assemble(source)],
    3,
    1,
    ticks_from(0, 200),
    tick => tick % 3 > 0,
  )
}

// Each register is passed through all the others, so a mix-up of any two shows.
test "each of the sixteen registers keeps a value of its own" {
  names = Register.all[..16].map(register => register.name)
  lines = List.filled_by(16, at => "sub {names[at]} {names[(at + 5) % 16]} {names[(at + 1) % 16]}")
  bytes = earshot.assemble("random a 100\n{lines.join("\n")}")
  _ = expect_plain_states([bytes], 2, 1, ticks_from(0, 50), _ => true)
}
