// A program in the form that machines run fastest.
//
// A stride does the work of many instructions with a few vector operations and no branch. It works
// out several formulas at once. The first few are tests, which choose one of its exits, and the
// exit says what each register then holds.
import ./formula { Formula, Slot, zero_slot }
import ./program { Opcode, Register, address_count }

// A machine's registers fill one vector.
pub type Slots = [i16; 32]

// The slots have the registers that a program can write, then two for the sleep that it asks for,
// and then the sensors. sleep.stet says how the two are used.
//
// A wait or a snooze puts its ticks here. It's beside the wheels and the chirp, so that the four
// can be read together.
pub const sleep_slot: Slot = u8(Int(Register.chirp) + 1)

// During a snooze, this has the level that would end it, which is at least 1. Otherwise it has 0.
pub const alarm_slot: Slot = sleep_slot + 1

// The registers from left_ear to frozen are the readings.
pub const first_reading: Slot = alarm_slot + 1

pub fn slot_of(register: Register) -> Slot {
  reading = Int(register) - Int(Register.left_ear)
  u8(if reading < 0 { Int(register) } else { first_reading + reading })
}

// A bit for each reading.
pub type ReadingSet = u8

// A program that hasn't waited by then is paused, and goes on in the next tick.
pub const instructions_per_tick = 32

// Of a stride's eight lanes, the last is left to give 0.
pub const formulas_per_stride = 7
pub const tests_per_stride = 3

type WideSlot = u16 where it < 32

// The parts of eight formulas, by lane, in three cache lines. The terms' rows have the xs and then
// the ys. `exits` has the exit for each set of tests that fail.
pub data Stride {
  slots: [WideSlot; 16] = [0; 16],
  factors: [i16; 16] = [0; 16],
  weights: [[i16; 8]; 3] = [[0; 8]; 3],
  constants: [i16; 8] = [0; 8],
  lows: [i16; 8] = [0; 8],
  highs: [i16; 8] = [0; 8],
  scales: [i16; 8] = [0; 8],
  exits: [u16; 1 << tests_per_stride] = [0; 1 << tests_per_stride],
}

// The formula's offset is left for an exit to add.
pub fn Stride.set_lane(edit self, lane: Int, formula: Formula) {
  require 0 <= lane < formulas_per_stride

  (@slots[lane], @slots[lane + 8]) = (formula.x.slot, formula.y.slot)
  (@factors[lane], @factors[lane + 8]) = (formula.x.factor, formula.y.factor)
  for at, weight in formula.mix.weights { @weights[at][lane] = weight }
  (@lows[lane], @highs[lane]) = (formula.low, formula.high)
  (@constants[lane], @scales[lane]) = (formula.constant, formula.scale)
}

// One of the stride's lanes, or the slot's own value.
pub type Source = u8 where it <= itself

pub const zero_lane: Source = 7
pub const itself = 8

// Each slot gets its source plus its offset. If the next instruction is one that no formula can do,
// it's then run as a `single`. All that takes `cost` instructions. `next` is the stride to go on
// with, or else the one that `Plan.starts` has for the machine's next tick.
//
// If every later tick would take the same exit and change nothing, for as long as some readings
// stay the same, then `watched` has those readings, and the machine can doze. Otherwise it's empty.
pub data Exit {
  offsets: [i16; 32],
  sources: [Source; 32],
  next: u16 = no_stride,
  cost: u8,
  goes_on: Bool,
  has_single: Bool,
  single: Operation,
  watched: ReadingSet = 0,
  padding: [u8; 17] = [0; 17],  // This makes it two whole cache lines.
}

// An exit that goes on uses up some of the tick's instructions, so a tick can't go on forever. And
// no exit changes what a program senses.
pub spec fn Exit.is_valid(self) -> Bool {
  (@cost >= 1 or not @goes_on)
    and (every slot in first_reading..32 { @sources[slot] == itself and @offsets[slot] == 0 })
    and @single.spares_readings()
}

// An operand's value is a slot's plus a number, whichever kind it is.
pub data Operand { slot: Slot, number: i8 }

pub inline fn Operand.value(self, slots: Slots) -> i16 { slots[@slot] +% i16(@number) }

// An instruction that's ready to be run by itself. `label` is where it jumps to, if it does.
pub data Operation { opcode: Opcode, label: u8, operands: [Operand; 3] }

pub spec fn Operation.spares_readings(self) -> Bool {
  not first_reading <= @operands[0].slot < first_reading + 8
}

pub spec fn Operation.is_valid(self) -> Bool {
  @opcode.roles[0] is not :output or @spares_readings()
}

pub const no_operation = Operation {
  opcode: :wait,
  label: 0,
  operands: [Operand { slot: zero_slot, number: 0 }; 3],
}

// Most programs begin by asking whether they're "it" and whether they've bumped. So there are
// strides for each of the four answers, which don't have to ask.
pub type Situation = u16 where it < 4

pub inline fn situation(is_it: Bool, is_bumped: Bool) -> Situation {
  2 * u16(is_it) + u16(is_bumped)
}

// Where a tick can begin, the strides for the four situations are together, and `starts` has the
// first of them by address. Address 0 has stride 0. `addresses` has where each stride begins.
pub data Plan {
  strides: List<Stride>,
  exits: List<Exit>,
  operations: List<Operation>,
  starts: [u16; address_count],
  addresses: List<u8>,
  has_snooze: Bool,
}

// What machines rely on, whatever the program is.
pub spec fn Plan.is_valid(self) -> Bool {
  (every exit in @exits { exit.is_valid() }) and every each in @operations { each.is_valid() }
}

pub const no_stride: u16 = 0xffff

// Returns the formulas' values, and the number of the exit that the tests choose.
pub inline fn Stride.evaluate(self, slots: Slots) -> ([i16; 8], u16) {
  // Only 16 terms are used. With 32, the compiler makes a version for AVX-512 too, where one
  // instruction looks up all the slots.
  var terms = [i16(0); 32], values = [i16(0); 8], failing: u8 = 0
  for k in 0..32 { terms[k] = slots[@slots[k % 16]] *% @factors[k % 16] }
  for k in 0..8 {
    (x, y) = (terms[k], terms[k + 8])
    mixed =
      x *% @weights[0][k] +% y *% @weights[1][k] +% (max(x, y) *% @weights[2][k] +% @constants[k])
    bounded = formula.within(mixed, @lows[k], @highs[k])
    failing |= if bounded == mixed { u8(1) << k } else { 0 }
    values[k] = bounded *% @scales[k]
  }

  (values, @exits[failing % (1 << tests_per_stride)])
}

// Only 8 values are used. They come in a row of 32 for the sake of AVX-512, as the terms do above.
pub inline fn Exit.apply(self, slots: Slots, values: [i16; 32]) -> Slots {
  claim if @is_valid() {
    every slot in first_reading..32 { result[slot] == slots[slot] }
  }

  var after = [i16(0); 32]
  for k in 0..32 {
    source = u16(@sources[k])
    computed = values[source % 8]
    after[k] = (if source == itself { slots[k] } else { computed }) +% @offsets[k]
  }

  after
}
