import random { Rng }
import ./plan

fn Formula.mix_of(self, slots: [i16; 32]) -> i16 {
  (x, y) = (slots[@x.slot] *% @x.factor, slots[@y.slot] *% @y.factor)
  [first, second, larger] = @mix.weights
  x *% first +% y *% second +% max(x, y) *% larger +% @constant
}

fn Formula.value(self, slots: [i16; 32]) -> i16 {
  @mix_of(slots).clamp(@low, @high) *% @scale +% @offset
}

fn Condition.holds(self, slots: [i16; 32]) -> Bool {
  match self {
    :known(answer) => answer
    :outside(test) => not test.low <= test.mix_of(slots) <= test.high
  }
}

fn any_number(edit rng: Rng) -> i16 {
  match rng.below(3) {
    0 => i16(rng.between(-3, 3))
    1 => [i16.min_value(), i16.max_value(), 256, -16_384][rng.below(4)]
    else => i16.wrap(rng.next())
  }
}

test "a formula has the value of the arithmetic that made it" (seed: Int) {
  var rng = random.new(seed), slots = [i16(0); 32], formulas = List<Formula>()
  for slot in 0..3 {
    slots[slot] = any_number(edit rng)
    formulas.extend([register(u8(slot)), number(any_number(edit rng))])
  }

  for _ in 0..60 {
    (a, b) = (formulas[rng.below(formulas.size)], formulas[rng.below(formulas.size)])
    (x, y) = (a.value(slots), b.value(slots))
    if differs(a, b) is some(condition) { expect condition.holds(slots) == (x != y) }
    if is_less(a, b) is some(condition) { expect condition.holds(slots) == (x < y) }
    (rest, last) = a.split()
    expect rest.value(slots) +% last == x

    (found, expected) = [
      (add(a, b), x +% y),
      (subtract(a, b), x -% y),
      (multiply(a, b), x *% y),
      (lesser(a, b), min(x, y)),
      (greater(a, b), max(x, y)),
    ][rng.below(5)]
    formula = found else continue
    expect formula.value(slots) == expected
    formulas.push(formula)
  }
}

test "steering by the ears fits in one formula, and three registers don't" {
  (left, right) = (register(plan.slot_of(:left_ear)), register(plan.slot_of(:right_ear)))
  gap = subtract(left, right) else panic("two terms fit")
  bounded = lesser(greater(gap, number(-3)) else gap, number(3)) else gap
  expect subtract(number(7), bounded) == Formula { ..gap, low: -3, high: 3, scale: -1, offset: 7 }
  expect add(gap, right) == left
  expect add(gap, register(0)) is none and multiply(gap, gap) is none
}
