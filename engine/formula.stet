// What a register holds after some instructions, in terms of what the registers held before them.
// A formula is as much as one vector lane can work out in one go. An operation whose result won't
// fit in one returns none. Like the machine's, all of this arithmetic wraps at 16 bits.

// A position among a machine's registers.
pub type Slot = u8 where it < 32

// This slot always holds 0.
pub const zero_slot: Slot = 30

// A register times a number.
pub data Term { slot: Slot, factor: i16 }

const no_term = Term { slot: zero_slot, factor: 0 }

// A way to combine two numbers, as weights for the first, the second and the greater of them.
pub table Mix | weights: [i16; 3] {
  sum         | [1, 1, 0]
  lesser      | [1, 1, -1]
  greater     | [0, 0, 1]
  shortfall   | [-1, 0, 1]
}

// It mixes x with y and adds the constant, keeps that from low to high, multiplies by scale and
// adds offset.
pub data Formula {
  mix: Mix = :sum,
  x: Term = no_term,
  y: Term = no_term,
  constant: i16 = 0,
  low: i16 = i16.min_value(),
  high: i16 = i16.max_value(),
  scale: i16 = 1,
  offset: i16 = 0,
}

pub fn number(constant: i16) -> Formula { Formula { constant } }

pub fn register(slot: Slot) -> Formula { Formula { x: Term { slot, factor: 1 } } }

// Just a number or a register. Any two of these can be combined, unless it's to multiply registers.
pub spec fn Formula.is_simple(self) -> Bool {
  self == number(@constant) or self == register(@x.slot)
}

fn Formula.is_unscaled(self) -> Bool { @scale == 1 and @offset == 0 }

fn Formula.is_unbounded(self) -> Bool {
  @low == i16.min_value() and @high == i16.max_value() and @is_unscaled()
}

// A linear formula has its terms in order of slot, and only has a y if it has an x.
fn Formula.is_linear(self) -> Bool { @mix is :sum and @is_unbounded() }

fn Formula.is_one_term(self) -> Bool { @is_linear() and @y.factor == 0 and @constant == 0 }

pub fn Formula.as_number(self) -> i16? {
  if @is_linear() and @x.factor == 0 { @constant } else { none }
}

// Separates the number that's added last from the rest.
pub fn Formula.split(self) -> (Formula, i16) {
  if @is_linear() { return (Formula { ..self, constant: 0 }, @constant) }
  (Formula { ..self, offset: 0 }, @offset)
}

// A bit for each slot that the value depends on, and perhaps for the zero slot.
pub fn Formula.inputs(self) -> u32 { (u32(1) << @x.slot) | (u32(1) << @y.slot) }

fn Formula.shifted(self, amount: i16) -> Formula {
  if @is_linear() { return Formula { ..self, constant: @constant +% amount } }
  Formula { ..self, offset: @offset +% amount }
}

fn Formula.scaled(self, factor: i16) -> Formula {
  if not @is_linear() {
    return Formula { ..self, scale: @scale *% factor, offset: @offset *% factor }
  }

  (x, y) = in_order(@x.with_factor(@x.factor *% factor), @y.with_factor(@y.factor *% factor))
  Formula { x, y, constant: @constant *% factor }
}

fn Term.with_factor(self, factor: i16) -> Term {
  if factor == 0 { no_term } else { Term { slot: @slot, factor } }
}

// An empty term comes last, since every register's slot is before the zero slot.
fn in_order(a: Term, b: Term) -> (Term, Term) {
  if a.slot <= b.slot { (a, b) } else { (b, a) }
}

fn Formula.plus_term(self, term: Term) -> Formula? {
  if term.factor == 0 { return self }
  (x, y) = if @x.slot == term.slot {
    in_order(@x.with_factor(@x.factor +% term.factor), @y)
  } else if @y.slot == term.slot or @y.factor == 0 {
    in_order(@x, term.with_factor(@y.factor +% term.factor))
  } else {
    return none
  }

  Formula { x, y, constant: @constant }
}

pub fn add(a: Formula, b: Formula) -> Formula? {
  if b.as_number() is some(amount) { return a.shifted(amount) }
  if a.as_number() is some(amount) { return b.shifted(amount) }
  if not a.is_linear() or not b.is_linear() { return none }
  (try a.shifted(b.constant).plus_term(b.x)).plus_term(b.y)
}

pub fn subtract(a: Formula, b: Formula) -> Formula? { add(a, b.scaled(-1)) }

pub fn multiply(a: Formula, b: Formula) -> Formula? {
  if b.as_number() is some(factor) { a.scaled(factor) } else { b.scaled(try a.as_number()) }
}

pub fn lesser(a: Formula, b: Formula) -> Formula? {
  if b.as_number() is some(high) { return a.kept_within(i16.min_value(), high) }
  if a.as_number() is some(high) { return b.kept_within(i16.min_value(), high) }
  mixed(:lesser, a, b)
}

pub fn greater(a: Formula, b: Formula) -> Formula? {
  if b.as_number() is some(low) { return a.kept_within(low, i16.max_value()) }
  if a.as_number() is some(low) { return b.kept_within(low, i16.max_value()) }
  mixed(:greater, a, b)
}

pub inline fn within(value: i16, low: i16, high: i16) -> i16 { min(max(value, low), high) }

fn Formula.kept_within(self, low: i16, high: i16) -> Formula? {
  if @as_number() is some(value) { return number(within(value, low, high)) }
  if not @is_unscaled() { return none }
  Formula { ..self, low: within(@low, low, high), high: within(@high, low, high) }
}

fn mixed(mix: Mix, a: Formula, b: Formula) -> Formula? {
  if a.is_one_term() and b.is_one_term() { Formula { mix, x: a.x, y: b.x } } else { none }
}

// A lane's test holds if its formula's mix is outside the formula's bounds.
pub type Condition = known(Bool) | outside(Formula)

pub fn differs(a: Formula, b: Formula) -> Condition? {
  if b.as_number() is some(value) { return a.outside(value, value) }
  if a.as_number() is some(value) { return b.outside(value, value) }
  (try subtract(a, b)).outside(0, 0)
}

pub fn is_less(a: Formula, b: Formula) -> Condition? {
  if b.as_number() is some(low) { return a.outside(low, i16.max_value()) }
  if a.as_number() is some(high) { return b.outside(i16.min_value(), high) }
  (try mixed(:shortfall, a, b)).outside(0, 0)
}

fn Formula.outside(self, low: i16, high: i16) -> Condition? {
  if @as_number() is some(value) { return Condition.known(value < low or value > high) }
  if @is_unbounded() { Condition.outside(Formula { ..self, low, high }) } else { none }
}
