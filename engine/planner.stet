// Turns a program's instructions into strides.
//
// From a stride's address, it follows every path through the program with a formula in each
// register, for as long as all the paths' tests and results fit in the stride's lanes.
import ./formula { Condition, Formula, Slot, number, zero_slot }
import ./plan {
  Exit, Operand, Operation, Plan, ReadingSet, Situation, Stride, first_reading, formulas_per_stride,
  instructions_per_tick, nap_slot, no_stride, tests_per_stride,
}
import ./program { Instruction, Register }

// A bit for each slot.
type SlotSet = u32

// The instructions, and at each address the registers whose values may still matter.
data Listing { instructions: [Instruction], live: List<SlotSet> }

pub fn plan_for(instructions: [Instruction]) -> Plan {
  listing = Listing { instructions, live: live_registers(instructions) }
  operations = instructions.map(instruction => operation_for(instruction))
  var result = Plan { strides: [], exits: [], operations, starts: [], addresses: [] }
  for address, counts in instruction_counts(instructions) {
    can_begin = counts & 1 == 1
    result.starts.push(if can_begin { u16(result.strides.size) } else { no_stride })
    if can_begin { reserve_strides(edit result, address, 4) }
  }

  for situation in 0..4 { add_strides(edit result, listing, u16(situation)) }
  result.strides.shrink_to_fit()
  result.exits.shrink_to_fit()
  result
}

fn reserve_strides(edit result: Plan, address: Int, count: Int) {
  result.strides.grow_by(count, Stride {})
  result.addresses.grow_by(count, u8(address))
}

fn operation_for(instruction: Instruction) -> Operation {
  var operands = [Operand { slot: zero_slot, number: 0 }; 3]
  for at, byte in instruction.operands {
    if slot_for(byte) is some(slot) {
      operands[at].slot = slot
    } else {
      operands[at].number = i8.wrap(byte)
    }
  }

  label = instruction.operands[instruction.opcode.roles.find(:address) else 0]
  Operation { opcode: instruction.opcode, label, operands }
}

// For each address, a bit for each number of instructions that a tick might have run on its way
// there. So the lowest bit says whether a tick can begin there.
fn instruction_counts(instructions: [Instruction]) -> List<u32> {
  var counts = List.filled(instructions.size + 1, u32(0)), is_settled = false
  counts[0] = 1
  while not is_settled {
    before = copy counts
    for address, instruction in instructions {
      // The count that would reach 32 comes round to 0, as the tick ends and the next one begins.
      after = counts[address].rotate_left(1)
      match instruction.opcode {
        :wait => counts[address + 1] |= u32(after != 0)
        :jump => {}
        else => counts[address + 1] |= after
      }

      if instruction.opcode.roles.find(:address) is some(at) {
        counts[instruction.operands[at]] |= after
      }
    }

    is_settled = counts == before
  }

  counts
}

// Makes a situation's strides, for each address where a tick can begin or an exit leads.
fn add_strides(edit result: Plan, listing: Listing, situation: Situation) {
  var numbers = [no_stride; 256], wanted = List<Int>()
  for address, first in result.starts {
    if first == no_stride { continue }
    numbers[address] = first + situation
    wanted.push(address)
  }

  while wanted.pop() is some(address) {
    tree = Tree.grow(listing, address, situation)
    (stride, lanes) = tree.stride(u16(result.exits.size))
    result.strides[numbers[address]] = stride
    for path in tree.paths {
      var exit = path.exit(listing, lanes)
      next = path.address + Int(exit.has_single)
      if exit.goes_on and numbers[next] == no_stride {
        numbers[next] = u16(result.strides.size)
        reserve_strides(edit result, next, 1)
        wanted.push(next)
      }

      exit.next = if exit.goes_on { numbers[next] } else { result.starts[next] }
      if path.address == address { exit.watched = tree.watched(listing, path) }
      result.exits.push(exit)
    }
  }
}

// The game reads these after every tick, and a tick can end at any instruction.
const outputs = bit_of(:left_wheel) | bit_of(:right_wheel) | bit_of(:chirp) | (1 << nap_slot)

fn bit_of(register: Register) -> SlotSet { u32(1) << plan.slot_of(register) }

fn slot_for(operand: u8) -> Slot? {
  plan.slot_of(try Register.all.get(Int(operand) - Register.a.byte()))
}

fn bit_for(operand: u8) -> SlotSet {
  if slot_for(operand) is some(slot) { u32(1) << slot } else { 0 }
}

fn live_registers(instructions: [Instruction]) -> List<SlotSet> {
  var live = List.filled(instructions.size + 1, outputs), is_settled = false
  while not is_settled {
    live[instructions.size] = live[0]
    is_settled = true
    for address, instruction in reverse instructions {
      var needed = if instruction.opcode is :jump { outputs } else { live[address + 1] }
      for at, role in instruction.opcode.roles {
        // An output is always the first operand, so it can't cancel an input.
        operand = instruction.operands[at]
        match role {
          :output => needed = (needed & ~bit_for(operand)) | outputs
          :input => needed |= bit_for(operand)
          :address => needed |= live[operand]
          :unused => {}
        }
      }

      if replace(edit live[address], needed) != needed { is_settled = false }
    }
  }

  live
}

// One way through the program so far. `asked` has a bit for each test that it has passed through,
// and `answers` for those that held.
data Path {
  address: Int,
  cost: Int = 0,
  has_waited: Bool = false,
  written: SlotSet = 0,
  values: [Formula; 32],
  asked: u8 = 0,
  answers: u8 = 0,
}

const unchanged = unchanged_registers()

fn unchanged_registers() -> [Formula; 32] {
  var values = [number(0); 32]
  for slot in 0..zero_slot { values[slot] = formula.register(u8(slot)) }
  values
}

fn Path.new(address: Int, situation: Situation) -> Path {
  var values = unchanged
  is_it = situation >= plan.situation(true, false)
  values[plan.slot_of(:is_it)] = number(i16(is_it))
  values[plan.slot_of(:bumped)] = number(i16(situation % 2))
  if not is_it { values[plan.slot_of(:frozen)] = number(0) }
  Path { address, values }
}

fn Path.ends_tick(self) -> Bool { @has_waited or @cost == instructions_per_tick }

fn Path.read(self, operand: u8) -> Formula {
  if slot_for(operand) is some(slot) { @values[slot] } else { number(i8.wrap(operand)) }
}

fn Path.write(edit self, slot: Slot, value: Formula) {
  @values[slot] = value
  @written |= u32(1) << slot
}

fn Path.go_to(edit self, address: Int) {
  @address = address
  @cost += 1
}

// What an instruction leaves a path to do. A fork has the addresses for when its test holds and
// when it doesn't.
type Progress = went_on | stuck | fork(Formula, Int, Int)

fn Path.follow(edit self, listing: Listing) -> Progress {
  instruction = listing.instructions.get(@address) else {
    @has_waited = true  // At its end, a program waits for the next tick and starts again.
    @go_to(0)
    return :went_on
  }

  [first, second, third] = instruction.operands
  (x, y, z) = (@read(first), @read(second), @read(third))
  next = @address + 1
  result: Formula? = match instruction.opcode {
    :wait => {
      @write(nap_slot, x)
      @has_waited = true
      @go_to(next)
      return :went_on
    }
    :set => y
    :add => formula.add(y, z)
    :sub => formula.subtract(y, z)
    :mul => formula.multiply(y, z)
    :min => formula.lesser(y, z)
    :max => formula.greater(y, z)
    :div | :random => none
    :jump => return @branch(Condition.known(true), first, next)
    :if_equal => return @branch(formula.differs(x, y), next, third)
    :if_not_equal => return @branch(formula.differs(x, y), third, next)
    :if_less => return @branch(formula.is_less(x, y), third, next)
    :if_at_least => return @branch(formula.is_less(x, y), next, third)
  }

  @write(slot_for(first) else panic("only registers are written"), result else return :stuck)
  @go_to(next)
  :went_on
}

fn Path.branch(edit self, condition: Condition?, if_so: Int, if_not: Int) -> Progress {
  match (condition else return :stuck) {
    :outside(test) => :fork(test, if_so, if_not)
    :known(holds) => {
      @go_to(if holds { if_so } else { if_not })
      :went_on
    }
  }
}

// Calls `visit` with each slot that an exit has to set if the path ends here, and its formula split
// from its offset.
inline fn Path.each_result(self, listing: Listing, visit: fn(Int, Formula, i16)) {
  var left = @written & listing.live[@address]
  while left != 0 {
    slot = left.trailing_zeros()
    left &= left - 1
    (rest, offset) = @values[slot].split()
    visit(slot, rest, offset)
  }
}

fn needs_lane(slot: Int, rest: Formula) -> Bool {
  rest != number(0) and rest != formula.register(u8(slot))
}

// `lanes` has the stride's formulas, of which the results are the last.
fn Path.exit(self, listing: Listing, lanes: [Formula]) -> Exit {
  var offsets = [i16(0); 32], sources: [plan.Source; 32] = [plan.itself; 32]
  @each_result(listing, (slot, rest, offset) => {
    offsets[slot] = offset
    if needs_lane(slot, rest) {
      sources[slot] = u8(lanes.find_last(rest) else panic("every result has a lane"))
    } else if rest == number(0) {
      sources[slot] = plan.zero_lane
    }
  })

  goes_on = not @ends_tick()
  has_single = goes_on and listing.instructions.get(@address) is some(next) and needs_single(next)
  single = if has_single {
    operation_for(listing.instructions[@address])
  } else {
    plan.no_operation
  }

  Exit { offsets, sources, cost: u8(@cost + Int(has_single)), goes_on, has_single, single }
}

// Whether no formula can do an instruction, even at the start of a stride.
fn needs_single(instruction: Instruction) -> Bool {
  [_, y, z] = instruction.operands
  match instruction.opcode {
    :random | :div => true
    :mul => program.is_register(y) and program.is_register(z)
    else => false
  }
}

// A stride in the making, whose paths could all end where they are. `results` has the formulas that
// each would then need lanes for.
data Tree { tests: List<Formula>, paths: List<Path>, results: List<List<Formula>> }

fn Tree.grow(listing: Listing, address: Int, situation: Situation) -> Tree {
  var tree = Tree { tests: [], paths: [Path.new(address, situation)], results: [[]] }

  // The nearest forks get the tests, since most runs pass through them.
  var open: List<Int> = [0], done = 0
  while done < open.size {
    if tree.extend(listing, open[done]) { open.extend([open[done], tree.paths.size - 1]) }
    done += 1
  }

  tree
}

// Takes a path as far as will fit, and returns whether it forked, which adds a path at the end.
fn Tree.extend(edit self, listing: Listing, at: Int) -> Bool {
  var path = copy @paths[at]
  while not path.ends_tick() {
    match path.follow(listing) {
      :stuck => return false
      :went_on => {}
      :fork(test, if_so, if_not) => {
        bit = u8(1) << (@tests.find(test) else @tests.size)
        if path.asked & bit == 0 { return @fork(listing, at, path, test, if_so, if_not) }
        path.go_to(if path.answers & bit != 0 { if_so } else { if_not })
      }
    }

    results = path.results(listing)
    if @has_room(at, results, @tests.size) { (@paths[at], @results[at]) = (path, results) }
  }

  false
}

fn Tree.fork(
  edit self,
  listing: Listing,
  at: Int,
  path: Path,
  test: Formula,
  if_so: Int,
  if_not: Int,
) -> Bool {
  position = @tests.find(test) else @tests.size
  if position == tests_per_stride { return false }
  var yes = copy path, no = copy path
  yes.go_to(if_so)
  no.go_to(if_not)
  bit = u8(1) << position
  (yes.asked, yes.answers, no.asked) = (path.asked | bit, path.answers | bit, path.asked | bit)
  (yes_results, no_results) = (yes.results(listing), no.results(listing))
  if not @has_room(at, yes_results + no_results, max(@tests.size, position + 1)) { return false }
  @tests.push_unique(test)
  (@paths[at], @results[at]) = (yes, yes_results)
  @paths.push(no)
  @results.push(no_results)
  true
}

fn Path.results(self, listing: Listing) -> List<Formula> {
  var results = List<Formula>()
  @each_result(listing, (slot, rest, _) => if needs_lane(slot, rest) { results.push(rest) })
  results
}

// Whether there'd be lanes for everything if one path had these results instead of its own.
fn Tree.has_room(self, replaced: Int, results: [Formula], test_count: Int) -> Bool {
  var distinct = List<Formula>()
  for at, own in @results {
    for result in if at == replaced { results } else { own[..] } { distinct.push_unique(result) }
  }

  test_count + distinct.size <= formulas_per_stride
}

// Also returns the formula in each lane.
fn Tree.stride(self, first_exit: u16) -> (Stride, List<Formula>) {
  var results = List<Formula>(), stride = Stride {}
  for own in @results {
    for result in own { results.push_unique(result) }
  }

  lanes = @tests + results
  for lane, each in lanes { stride.set_lane(lane, each) }
  for failing, edit exit in stride.exits {
    found = @paths.find_where(path => ~failing & path.asked == path.answers)
    exit = first_exit + u16(found else panic("the paths cover every set of answers"))
  }

  (stride, lanes)
}

// For a path that ends where its stride began, this returns the readings that could make a later
// tick do something new. It returns none if a later tick might do that anyway.
fn Tree.watched(self, listing: Listing, path: Path) -> ReadingSet {
  (changed, nap) = (path.written & listing.live[path.address], path.values[nap_slot])
  naps_long = changed & (1 << nap_slot) != 0 and (nap.as_number() else 2) > 1
  if not path.ends_tick() or naps_long or changed & bit_of(:chirp) != 0 { return 0 }

  var inputs = bit_of(:is_it) | bit_of(:bumped)  // These chose the stride.
  path.each_result(listing, (_, rest, _) => { inputs |= rest.inputs() })
  for position, test in @tests {
    if (path.asked >> position) & 1 == 1 { inputs |= test.inputs() }
  }

  // The game changes the chirp and the clock by itself.
  if inputs & (changed | bit_of(:chirp) | bit_of(:clock)) != 0 { return 0 }
  u8((inputs >> first_reading) & 255)
}
