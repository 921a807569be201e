// Runs a robot's program, a tick at a time. The registers are all that it can see or change.
import random
import ./program { Instruction, Program, Register }

// A program that hasn't waited by then is paused, and goes on in the next tick.
const instructions_per_tick = 32

// There's a slot for each of an operand's 256 values. Those that stand for numbers hold the number
// itself, so reading an operand takes one load, whichever kind it is. Likewise any byte is an index
// into the code.
pub type Machine {
  slots: [i16; 256],
  code: [Instruction; 256],
  next_address: u8,
  wakes_at: Int,
  rng: random.Rng,
}

const starting_slots = numbers_and_zeroed_registers()

fn numbers_and_zeroed_registers() -> [i16; 256] {
  var slots = [i16(0); 256]
  for byte in 0..256 { slots[byte] = i8.wrap(byte) }
  for register in Register.all { slots[register.byte()] = 0 }
  slots
}

// A machine's wait holds the address to go on from, as its last operand.
fn wait_then_go_to(ticks: u8, address: u8) -> Instruction {
  Instruction { opcode: :wait, operands: [ticks, 0, address] }
}

pub fn Machine.new(program: Program, take rng: random.Rng) -> Machine {
  // At its end, a program waits for the next tick and starts again.
  var code = [wait_then_go_to(1, 0); 256]
  for address, instruction in program.instructions {
    code[address] = if instruction.opcode is :wait {
      wait_then_go_to(instruction.operands[0], u8(address + 1))
    } else {
      instruction
    }
  }

  Machine { slots: starting_slots, code, next_address: 0, wakes_at: 0, rng }
}

pub inline fn Machine.get(self, register: Register) -> i16 { @slots[register.byte()] }

pub inline fn Machine.set(edit self, register: Register, value: i16) {
  @slots[register.byte()] = value
}

pub inline fn Machine.is_awake(self, tick: Size) -> Bool { tick >= @wakes_at }

// Runs one tick's share of the program. Its arithmetic wraps around at 16 bits.
pub inline fn Machine.run(edit self, tick: Size) {
  require @is_awake(tick)

  var address = @next_address
  for _ in 0..instructions_per_tick {
    instruction = @code[address]
    [x, y, z] = instruction.operands
    address +%= 1  // This only wraps after the wait at the very end, which sets the address itself.
    match instruction.opcode {
      :wait => {
        @wakes_at = tick + @slots[x]
        address = z
        break
      }
      :set => @slots[x] = @slots[y]
      :add => @slots[x] = @slots[y] +% @slots[z]
      :sub => @slots[x] = @slots[y] -% @slots[z]
      :mul => @slots[x] = @slots[y] *% @slots[z]
      :div => @slots[x] = if @slots[z] == 0 { 0 } else { i16.wrap(i32(@slots[y]) / @slots[z]) }
      :min => @slots[x] = min(@slots[y], @slots[z])
      :max => @slots[x] = max(@slots[y], @slots[z])
      :random => @slots[x] = if @slots[y] < 1 { 0 } else { i16(@rng.below(@slots[y])) }
      :jump => address = x
      :if_equal => if @slots[x] == @slots[y] { address = z }
      :if_not_equal => if @slots[x] != @slots[y] { address = z }
      :if_less => if @slots[x] < @slots[y] { address = z }
      :if_at_least => if @slots[x] >= @slots[y] { address = z }
    }
  }

  @next_address = address
}
