// A slow, plain version of a robot's computer, which reads the program's bytes as it goes.
import random { Rng }

// The registers are kept by their operand bytes. `wakes_for` has the y of its last sleep, if that
// was a snooze.
pub data Computer {
  bytes: List<u8>,
  rng: Rng,
  registers: Map<Int, Int> = Map(),
  address: Int = 0,
  rest: Int = 0,
  wakes_for: Int? = none,
  has_slept: Bool = false,
}

pub fn Computer.value(self, operand: Int) -> Int {
  if operand < 0x80 { return operand }
  if operand > 0x9b { return operand - 256 }
  @registers.get(operand) else 0
}

pub fn Computer.store(edit self, operand: Int, value: Int) {
  @registers[operand] = (value + 32_768).floor_mod(65_536) - 32_768
}

pub fn Computer.think(edit self) {
  @rest -= 1
  ears = [@value(0x93), @value(0x94)]
  if @wakes_for is some(y) and ears.any(level => level >= max(y, 1)) { @rest = 0 }
  @has_slept = @rest > 0
  if @has_slept { return }
  for _ in 0..32 {
    at = 4 * @address
    if at == @bytes.size {
      @address = 0
      return
    }

    [opcode, first, second, third] = @bytes[at..at + 4].map(byte => Int(byte)) else panic("4 bytes")
    (x, y, z) = (@value(first), @value(second), @value(third))
    @address += 1
    match opcode {
      0 => {
        (@rest, @wakes_for) = (x, none)
        return
      }
      1 => @store(first, y)
      2 => @store(first, y + z)
      3 => @store(first, y - z)
      4 => @store(first, y * z)
      5 => @store(first, if z == 0 { 0 } else { y / z })
      6 => @store(first, min(y, z))
      7 => @store(first, max(y, z))
      8 => {
        number = if y > 0 { @rng.below(y) } else { 0 }
        @store(first, number)
      }
      9 => @address = first
      14 => {
        (@rest, @wakes_for) = (x, y)
        return
      }
      else => if [x == y, x != y, x < y, x >= y][opcode - 10] { @address = third }
    }
  }
}

// Whether some way through the program from an address reads a register before it writes it.
pub fn may_read(bytes: [u8], start: Int, register: u8) -> Bool {
  var seen = List.filled(bytes.size / 4 + 1, false), waiting: List<Int> = [start]
  while waiting.pop() is some(address) {
    if replace(edit seen[address], true) { continue }
    [opcode, first, second, third, ..] = bytes[4 * address..] else {
      waiting.push(0)
      continue
    }

    inputs: List<u8> = match opcode {
      0 => [first]
      1 | 8 => [second]
      2..=7 => [second, third]
      9 => []
      else => [first, second]
    }

    if inputs.has(register) { return true }
    if 1 <= opcode <= 8 and first == register { continue }
    waiting.push(if opcode == 9 { Int(first) } else { address + 1 })
    if 10 <= opcode <= 13 { waiting.push(third) }
  }

  false
}
