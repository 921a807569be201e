// A program in the form that machines run fastest.
//
// A stride does the work of many instructions with a few vector operations and no branch. It works
// out eight formulas at once. The first few are tests, which choose one of its exits, and the exit
// says what each register then holds.
import ./formula { Formula, Slot, zero_slot }
import ./program { Opcode, Register }

// A machine's registers fill one vector.
pub type Slots = [i16; 32]

// This has the ticks until the machine wakes. It's beside the wheels and the chirp, so that the
// four can be read together.
pub const nap_slot: Slot = 19

pub fn slot_of(register: Register) -> Slot { u8(Int(register) + Int(Int(register) >= nap_slot)) }

// The registers from left_ear to frozen are the readings.
pub const first_reading = slot_of(:left_ear)

// A bit for each reading.
pub type ReadingSet = u8

// A program that hasn't waited by then is paused, and goes on in the next tick.
pub const instructions_per_tick = 32

pub const formulas_per_stride = 8
pub const tests_per_stride = 3

// The parts of eight formulas, by lane, in three cache lines. A lane has four terms, which are
// eight apart: it adds the first two, and weighs the greater of the others. `exits` has the exit
// for each set of tests that fail.
pub data Stride {
  slots: [Slot; 32] = [0; 32],
  factors: [i16; 32] = [0; 32],
  constants: [i16; 8] = [0; 8],
  weights: [i16; 8] = [0; 8],
  lows: [i16; 8] = [0; 8],
  highs: [i16; 8] = [0; 8],
  scales: [i16; 8] = [0; 8],
  exits: [u16; 1 << tests_per_stride] = [0; 1 << tests_per_stride],
}

// The formula's offset is left for an exit to add.
pub fn Stride.set_lane(edit self, lane: Int, formula: Formula) {
  (x, y) = (formula.x, formula.y)
  [x_weight, y_weight, greater_weight] = formula.mix.weights
  for at, (term, weight) in [(x, x_weight), (y, y_weight), (x, i16(1)), (y, i16(1))] {
    (@slots[8 * at + lane], @factors[8 * at + lane]) = (term.slot, term.factor *% weight)
  }

  @weights[lane] = greater_weight
  (@lows[lane], @highs[lane]) = (formula.low, formula.high)
  (@constants[lane], @scales[lane]) = (formula.constant, formula.scale)
}

// A slot, or this plus one of the stride's lanes.
pub const first_lane_source = 32

// Each slot gets its source plus its offset. If the next instruction is one that no formula can do,
// it's then run as a `single`. All that takes `cost` instructions. `next` is the stride to go on
// with, or else the one that `Plan.starts` has for the machine's next tick.
//
// If every later tick would take the same exit and change nothing, for as long as some readings
// stay the same, then `watched` has those readings. Otherwise it's empty.
pub data Exit {
  offsets: [i16; 32],
  sources: [u8; 32],
  next: u16 = no_stride,
  cost: u8,
  goes_on: Bool,
  has_single: Bool,
  single: Operation,
  watched: ReadingSet = 0,
  padding: [u8; 17] = [0; 17],  // This makes it two whole cache lines.
}

// An operand's value is a slot's plus a number, whichever kind it is.
pub data Operand { slot: Slot, number: i8 }

pub inline fn Operand.value(self, slots: Slots) -> i16 { slots[@slot] +% i16(@number) }

// An instruction that's ready to be run by itself. `label` is where it jumps to, if it does.
pub data Operation { opcode: Opcode, label: u8, operands: [Operand; 3] }

pub const no_operation = Operation {
  opcode: :wait,
  label: 0,
  operands: [Operand { slot: zero_slot, number: 0 }; 3],
}

// Most programs begin by asking whether they're "it" and whether they've bumped. So there are
// strides for each of the four answers, which don't have to ask.
pub type Situation = u16 where it < 4

pub inline fn situation(is_it: Bool, is_bumped: Bool) -> Situation {
  2 * u16(is_it) + u16(is_bumped)
}

// Where a tick can begin, the strides for the four situations are together, and `starts` has the
// first of them by address. Address 0 has stride 0. `addresses` has where each stride begins.
pub data Plan {
  strides: List<Stride>,
  exits: List<Exit>,
  operations: List<Operation>,
  starts: List<u16>,
  addresses: List<u8>,
}

pub const no_stride: u16 = 0xffff

// Returns the formulas' values, and the number of the exit that the tests choose.
pub inline fn Stride.evaluate(self, slots: Slots) -> ([i16; 8], u16) {
  var terms = [i16(0); 32], values = [i16(0); 8], failing: u8 = 0
  for k in 0..32 { terms[k] = slots[@slots[k]] *% @factors[k] }
  for k in 0..8 {
    sum = terms[k] +% terms[k + 8] +% @constants[k]
    mixed = sum +% max(terms[k + 16], terms[k + 24]) *% @weights[k]
    bounded = formula.within(mixed, @lows[k], @highs[k])
    failing |= if bounded == mixed { u8(1) << k } else { 0 }
    values[k] = bounded *% @scales[k]
  }

  (values, @exits[failing % (1 << tests_per_stride)])
}

pub inline fn Exit.apply(self, slots: Slots, values: [i16; 8]) -> Slots {
  var after = [i16(0); 32]
  for k in 0..32 {
    source = u16(@sources[k])
    (kept, computed) = (slots[source % 32], values[source % 8])
    after[k] = (if source < first_lane_source { kept } else { computed }) +% @offsets[k]
  }

  after
}
