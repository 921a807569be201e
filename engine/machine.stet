// Runs a page of robots' programs, a tick at a time. The registers are all that a program can see
// or change.
//
// Which way a program goes is too hard for a processor to predict, so the machines take turns: each
// one in a queue takes a stride, and joins the queue again if it has more to do.
import hint
import random { Rng }
import ./formula { Slot, zero_slot }
import ./lanes { Lane, LaneCount, Marks, Picks, Row, block_count, block_size, page_size }
import ./plan {
  Exit, Situation, Slots, Stride, address_slot, budget_slot, instructions_per_tick, nap_slot,
  no_stride,
}
import ./program { Instruction, Program, Register }

// The registers from left_ear to frozen, a byte each from the lowest.
pub type Readings = u64

// What the programs are told in this tick.
pub data Senses {
  readings: Row<Readings> = [0; page_size],
  situations: Row<Situation> = [0; page_size],
}

// What the programs ask for in the next.
pub data Orders {
  left: Row<i16> = [0; page_size],
  right: Row<i16> = [0; page_size],
  chirps: Row<i16> = [0; page_size],
}

data Strides { strides: [Stride], exits: [Exit] }

data Script { instructions: [Instruction], entries: [[u16; 4]] }

// `at` is each machine's next stride. `striding` and `single` are the queues for strides and for
// single instructions.
pub type Machines {
  slots: Row<Slots> = [[0; 32]; page_size],
  count: LaneCount = 0,
  strides: List<Strides> = [],
  scripts: List<Script> = [],
  rngs: List<Rng> = [],
  naps: Row<i16> = [0; page_size],
  at: Row<u16> = [0; page_size],
  awake: Picks = Picks {},
  striding: Picks = Picks {},
  single: Picks = Picks {},
  pub readonly orders: Orders = Orders {},
}

pub fn Machines.new() -> Machines { Machines {} }

pub fn Machines.add(edit self, program: read Program, take rng: Rng) {
  from program

  code = program.code
  @strides.push(Strides { strides: code.plan.strides, exits: code.plan.exits })
  @scripts.push(Script { instructions: code.instructions, entries: code.plan.entries })
  @rngs.push(rng)
  @count += 1
}

// Runs one tick's share of each program that's awake. Its arithmetic wraps around at 16 bits.
pub fn Machines.run(edit self, senses: Senses, tick: Size) {
  @awake.pick(@count, @count_down())
  @wake(senses, i16.wrap(tick))
  while @striding.count + @single.count > 0 {
    if @single.count > 0 { @run_singles(senses) }
    @take_strides()
  }

  for lane in @awake.all() {
    @orders.left[lane] = @slots[lane][Int(Register.left_wheel)]
    @orders.right[lane] = @slots[lane][Int(Register.right_wheel)]
    @orders.chirps[lane] = @slots[lane][Int(Register.chirp)]
    @naps[lane] = @slots[lane][nap_slot]
  }
}

// Marks the machines that are awake, and forgets the last tick's chirps.
simd fn Machines.count_down(edit self) -> Marks {
  for block in 0..block_count(@count) {
    for k in 0..block_size {
      lane = block * block_size + k
      @naps[lane] = max(@naps[lane], 1) - 1
      @orders.chirps[lane] = 0
    }
  }

  lanes.mark(@count, lane => @naps[lane] == 0)
}

simd fn Machines.wake(edit self, senses: Senses, clock: i16) {
  var striding = 0, single = 0
  scripts = @scripts[..]
  for lane in @awake.all() {
    edit slots = @slots[lane]
    next = scripts[lane].entries[slots[address_slot]][senses.situations[lane]]
    readings = senses.readings[lane].le_bytes()
    for k in 0..8 { slots[Int(Register.left_ear) + k] = readings[k] }
    (slots[Int(Register.chirp)], slots[Int(Register.clock)]) = (0, clock)
    (slots[nap_slot], slots[budget_slot]) = (0, instructions_per_tick)
    @at[lane] = next
    (@striding.lanes[striding], @single.lanes[single]) = (lane, lane)
    striding += Int(next != no_stride)
    single += Int(next == no_stride)
  }

  (@striding.count, @single.count) = (striding, single)
}

simd fn Machines.take_strides(edit self) {
  var striding = 0, single = 0
  for position in 0..@striding.count {
    lane = @striding.lanes[position]
    var slots = [i16(0); 32]
    for k in 0..32 { slots[k] = @slots[lane][k] }
    own = @strides[lane]
    (values, chosen) = own.strides[@at[lane]].evaluate(slots)
    exit = own.exits[chosen]
    if exit.cost > @slots[lane][budget_slot] {
      hint.cold_path()
      finish(edit @slots[lane], @scripts[lane].instructions, edit @rngs[lane])
      continue
    }

    after = exit.apply(slots, values)
    for k in 0..32 { @slots[lane][k] = after[k] }
    @at[lane] = exit.next
    (@striding.lanes[striding], @single.lanes[single]) = (lane, lane)
    striding += Int(exit.has_stride)
    single += Int(exit.has_single)
  }

  (@striding.count, @single.count) = (striding, single)
}

// Runs instructions one by one, until there's a stride to go on with.
fn Machines.run_singles(edit self, senses: Senses) {
  var striding = Int(@striding.count)
  for lane in @single.all() {
    script = @scripts[lane]
    edit slots = @slots[lane]
    while run_one(edit slots, script.instructions, edit @rngs[lane]) {
      next = script.entries[slots[address_slot]][senses.situations[lane]]
      if next != no_stride {
        @at[lane] = next
        @striding.lanes[striding] = lane
        striding += 1
        break
      }
    }
  }

  @striding.count = striding
}

fn finish(edit slots: Slots, instructions: [Instruction], edit rng: Rng) {
  hint.no_inline()
  while run_one(edit slots, instructions, edit rng) {}
}

// An operand's value is a slot's plus a number, whichever kind it is.
data Operand { slot: Slot, number: i8 }

const operands = tabulate_operands()

fn tabulate_operands() -> [Operand; 256] {
  var table = [Operand { slot: zero_slot, number: 0 }; 256]
  for byte in 0..256 { table[byte].number = i8.wrap(byte) }
  for at, register in Register.all { table[register.byte()] = Operand { slot: u8(at), number: 0 } }
  table
}

inline fn value_of(slots: Slots, byte: u8) -> i16 {
  slots[operands[byte].slot] +% i16(operands[byte].number)
}

// Runs an instruction if there's any budget left, and returns whether the tick goes on.
inline fn run_one(edit slots: Slots, instructions: [Instruction], edit rng: Rng) -> Bool {
  if slots[budget_slot] == 0 { return false }
  slots[budget_slot] -= 1
  instruction = instructions.get(slots[address_slot]) else {
    slots[address_slot] = 0  // At its end, a program waits for the next tick and starts again.
    return false
  }

  slots[address_slot] += 1
  [first, second, third] = instruction.operands
  (x, y, z) = (value_of(slots, first), value_of(slots, second), value_of(slots, third))
  target = operands[first].slot
  match instruction.opcode {
    :wait => {
      slots[nap_slot] = x
      return false
    }
    :set => slots[target] = y
    :add => slots[target] = y +% z
    :sub => slots[target] = y -% z
    :mul => slots[target] = y *% z
    :div => slots[target] = if z == 0 { 0 } else { i16.wrap(i32(y) / z) }
    :min => slots[target] = min(y, z)
    :max => slots[target] = max(y, z)
    :random => slots[target] = if y < 1 { 0 } else { i16(rng.below(y)) }
    :jump => slots[address_slot] = first
    :if_equal => if x == y { slots[address_slot] = third }
    :if_not_equal => if x != y { slots[address_slot] = third }
    :if_less => if x < y { slots[address_slot] = third }
    :if_at_least => if x >= y { slots[address_slot] = third }
  }

  true
}
