// A program in the form that machines run fastest.
//
// A stride does the work of many instructions with a few vector operations and no branch. It works
// out eight formulas at once. The first few are tests, which choose one of its exits, and the exit
// says what each register then holds.
import ./formula { Formula, Slot }

// A machine's state fills one vector. The registers come first, in their own order.
pub type Slots = [i16; 32]

// The ticks until the machine wakes.
pub const nap_slot: Slot = 28

// The next instruction, and how many more may run in this tick.
pub const address_slot: Slot = 30
pub const budget_slot: Slot = 31

// A program that hasn't waited by then is paused, and goes on in the next tick.
pub const instructions_per_tick = 32

pub const formulas_per_stride = 8
pub const tests_per_stride = 4

// The parts of eight formulas, by lane. The terms' rows have the xs and then the ys. `exits` has
// the exit for each set of tests that hold, counted from `first_exit`.
pub data Stride {
  slots: [Slot; 16] = [0; 16],
  factors: [i16; 16] = [0; 16],
  constants: [i16; 8] = [0; 8],
  weights: [[i16; 8]; 3] = [[0; 8]; 3],
  lows: [i16; 8] = [0; 8],
  highs: [i16; 8] = [0; 8],
  scales: [i16; 8] = [0; 8],
  exits: [u8; 1 << tests_per_stride] = [0; 1 << tests_per_stride],
  first_exit: u16,
}

// The formula's offset is left for an exit to add.
pub fn Stride.set_lane(edit self, lane: Int, formula: Formula) {
  (@slots[lane], @slots[lane + 8]) = (formula.x.slot, formula.y.slot)
  (@factors[lane], @factors[lane + 8]) = (formula.x.factor, formula.y.factor)
  for at, weight in formula.mix.weights { @weights[at][lane] = weight }
  (@lows[lane], @highs[lane]) = (formula.low, formula.high)
  (@constants[lane], @scales[lane]) = (formula.constant, formula.scale)
}

// A slot, or this plus one of the stride's lanes.
pub const first_lane_source = 32

// Where an instruction is run by itself, for want of a stride.
pub const no_stride: u16 = 0xffff

// Each slot gets its source plus its offset, which takes `cost` instructions. Unless that ends the
// machine's tick, it goes on with the stride `next`, or else with a single instruction.
pub data Exit {
  offsets: [i16; 32],
  sources: [u8; 32],
  next: u16 = no_stride,
  cost: u8,
  has_stride: Bool = false,
  has_single: Bool = false,
}

// Most programs begin by asking whether they're "it" and whether they've bumped. So there are
// strides for each of the four answers, which don't have to ask.
pub type Situation = u16 where it < 4

pub inline fn situation(is_it: u16, is_bumped: u16) -> Situation {
  require is_it <= 1, is_bumped <= 1

  2 * is_it + is_bumped
}

// `entries` has the stride that starts at each address, by situation.
pub data Plan { strides: List<Stride>, exits: List<Exit>, entries: List<[u16; 4]> }

// Returns the formulas' values, and the number of the exit that the tests choose.
pub inline fn Stride.evaluate(self, slots: Slots) -> ([i16; 8], Int) {
  var terms = [i16(0); 16], values = [i16(0); 8], holding: u8 = 0
  for k in 0..16 { terms[k] = slots[@slots[k]] *% @factors[k] }
  for k in 0..8 {
    (x, y) = (terms[k], terms[k + 8] +% @constants[k])
    mixed = x *% @weights[0][k] +% y *% @weights[1][k] +% max(x, y) *% @weights[2][k]
    bounded = formula.within(mixed, @lows[k], @highs[k])
    holding |= if bounded != mixed { u8(1) << k } else { 0 }
    values[k] = bounded *% @scales[k]
  }

  (values, Int(@first_exit) + @exits[holding % (1 << tests_per_stride)])
}

pub inline fn Exit.apply(self, slots: Slots, values: [i16; 8]) -> Slots {
  var after = [i16(0); 32]
  for k in 0..32 {
    source = u16(@sources[k])
    (kept, computed) = (slots[source % 32], values[source % 8])
    after[k] = (if source < first_lane_source { kept } else { computed }) +% @offsets[k]
  }

  after
}
