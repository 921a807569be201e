// Turns a program's instructions into strides.
//
// From a stride's address, it follows every path through the program with a formula in each
// register, for as long as all the paths' tests and results fit in the stride's lanes.

must not panic

part proofs/planner

import ./formula { Condition, Formula, Slot, number, zero_slot }
import ./plan {
  Exit, Operand, Operation, Plan, ReadingSet, Situation, Stride, alarm_slot, first_reading,
  formulas_per_stride, instructions_per_tick, sleep_slot, no_stride, tests_per_stride,
}
import ./program { Instruction, Register, address_count, max_instructions }

// A bit for each slot.
type SlotSet = u32

type Address = Int where 0 <= it < address_count

// The instructions, and at each address the registers whose values may still matter.
data Listing { instructions: [Instruction], live: BitsByAddress }
  where instructions.size <= max_instructions

pub fn plan_for(instructions: [Instruction]) -> Plan {
  require instructions.size <= max_instructions
  claim result.is_valid()

  listing = Listing { instructions, live: live_registers(instructions) }
  operations = instructions.map(instruction => operation_for(instruction))
  starts = [no_stride; address_count]
  has_snooze = instructions.any(instruction => instruction.opcode is :snooze)
  var result = Plan { strides: [], exits: [], operations, starts, addresses: [], has_snooze }
  for address, counts in instruction_counts(instructions) {
    if counts & 1 == 0 { continue }
    result.starts[address] = u16(result.strides.size)
    reserve_strides(edit result, address, 4)
  }

  for situation in 0..4 {
    invariant has_starts(result) and result.strides.size <= (4 + situation) * address_count
    invariant result.exits.size <= situation * address_count * most_paths

    add_strides(edit result, listing, u16(situation))
  }

  result.strides.shrink_to_fit()
  result.exits.shrink_to_fit()
  result
}

inline fn reserve_strides(edit result: Plan, address: Address, count: Int) {
  result.strides.grow_by(count, Stride {})
  result.addresses.grow_by(count, u8(address))
}

fn operation_for(instruction: Instruction) -> Operation {
  claim result.is_valid() and result.opcode == instruction.opcode

  var operands = [Operand { slot: zero_slot, number: 0 }; 3]
  for at, byte in instruction.operands {
    if slot_for(byte) is some(slot) {
      operands[at].slot = slot
    } else {
      operands[at].number = i8.wrap(byte)
    }
  }

  label = instruction.operands[instruction.opcode.roles.find(:address) else 0]
  Operation { opcode: instruction.opcode, label, operands }
}

// A set of bits for each address, which are added to until nothing more follows from them.
type BitsByAddress = [u32; address_count]

// Returns whether any of the bits were new.
inline fn add_bits(edit sets: BitsByAddress, address: Address, bits: u32) -> Bool {
  claim if result { room_in(sets) < room_in(old sets) } else { room_in(sets) == room_in(old sets) }

  before = sets[address]
  sets[address] = before | bits
  sets[address] != before
}

// For each address, a bit for each number of instructions that a tick might have run on its way
// there. So the lowest bit says whether a tick can begin there.
fn instruction_counts(instructions: [Instruction]) -> BitsByAddress {
  require instructions.size <= max_instructions

  var counts = [u32(0); address_count]
  counts[0] = 1
  loop {
    decreases room_in(counts)

    spec room = room_in(counts)
    var has_grown = false
    for address, instruction in instructions {
      invariant room_in(counts) + Int(has_grown) <= room

      // The count that would reach 32 comes round to 0, as the tick ends and the next one begins.
      after = counts[address].rotate_left(1)
      onward = match instruction.opcode {
        :wait | :snooze => u32(after != 0)
        :jump => 0
        else => after
      }

      has_grown |= add_bits(edit counts, address + 1, onward)
      if instruction.opcode.roles.find(:address) is some(at) {
        has_grown |= add_bits(edit counts, instruction.operands[at], after)
      }
    }

    if not has_grown { return counts }
  }
}

// Makes a situation's strides, for each address where a tick can begin or an exit leads.
fn add_strides(edit draft: Plan, listing: Listing, situation: Situation) {
  proved require has_starts(draft) and draft.strides.size <= 7 * address_count
  proved require draft.exits.size <= 3 * address_count * most_paths
  claim has_starts(draft) and draft.strides.size <= old draft.strides.size + address_count
  claim draft.exits.size <= old draft.exits.size + address_count * most_paths
  claim if (old draft).is_valid() { draft.is_valid() }

  var agenda = Agenda.new(draft, situation)
  while agenda.wanted.pop() is some(address) {
    invariant has_starts(draft) and agenda.fits(draft)
    invariant draft.strides.size + agenda.unnumbered() <= old draft.strides.size + address_count
    invariant draft.exits.size + agenda.left() * most_paths
      <= old draft.exits.size + address_count * most_paths
    decreases agenda.left()

    add_stride(edit draft, edit agenda, listing, address, situation)
  }
}

// The number of the stride at each address that has one, and the addresses whose strides are still
// to be made.
data Agenda { numbers: [u16; address_count], wanted: List<Address> }

fn Agenda.new(draft: Plan, situation: Situation) -> Agenda {
  proved require has_starts(draft) and draft.strides.size <= 7 * address_count
  claim result.fits(draft) and result.left() <= address_count

  var agenda = Agenda { numbers: [no_stride; address_count], wanted: [] }
  for address, first in draft.starts {
    if first != no_stride { agenda.add(address, first + situation) }
  }

  agenda
}

inline fn Agenda.add(edit self, address: Address, stride: u16) {
  proved require @numbers[address] == no_stride and stride != no_stride and @left() <= address_count
  claim @unnumbered() == (old self).unnumbered() - 1 and @wanted == old @wanted + [address]
  claim @numbers == (old @numbers).with_item_at(address, stride)

  @numbers[address] = stride
  @wanted.push(address)
}

fn add_stride(
  edit draft: Plan,
  edit agenda: Agenda,
  listing: Listing,
  address: Address,
  situation: Situation,
) {
  proved require agenda.fits(draft) and agenda.numbers[address] < draft.strides.size
  proved require has_starts(draft) and draft.strides.size + agenda.unnumbered() <= 8 * address_count
  proved require agenda.left() <= address_count
  proved require draft.exits.size <= 4 * address_count * most_paths
  claim has_starts(draft) and agenda.fits(draft) and agenda.left() == (old agenda).left()
  claim draft.strides.size + agenda.unnumbered()
    == old draft.strides.size + (old agenda).unnumbered()
  claim draft.exits.size <= old draft.exits.size + most_paths
  claim if (old draft).is_valid() { draft.is_valid() }

  tree = Tree.grow(listing, address, situation)
  lanes = tree.tests + tree.pool
  draft.strides[agenda.numbers[address]] = tree.stride(lanes, u16(draft.exits.size))
  for path in tree.paths {
    var exit = path.exit(listing, lanes)
    next = path.address + Int(exit.has_single)
    if exit.goes_on and agenda.numbers[next] == no_stride {
      agenda.add(next, u16(draft.strides.size))
      reserve_strides(edit draft, next, 1)
    }

    exit.next = if exit.goes_on { agenda.numbers[next] } else { draft.starts[next] }
    if path.address == address { exit.watched = tree.watched(listing, path) }
    draft.exits.push(exit)
  }
}

// The game reads these after every tick, and a tick can end at any instruction.
const outputs = bit_of(:left_wheel)
  | bit_of(:right_wheel)
  | bit_of(:chirp)
  | (1 << sleep_slot)
  | (1 << alarm_slot)

fn bit_of(register: Register) -> SlotSet { u32(1) << plan.slot_of(register) }

fn slot_for(operand: u8) -> Slot? {
  plan.slot_of(try Register.all.get(Int(operand) - Register.a.byte()))
}

fn bit_for(operand: u8) -> SlotSet {
  if slot_for(operand) is some(slot) { u32(1) << slot } else { 0 }
}

fn live_registers(instructions: [Instruction]) -> BitsByAddress {
  require instructions.size <= max_instructions

  var live = [outputs; address_count]
  loop {
    decreases room_in(live)

    spec room = room_in(live)
    var has_grown = add_bits(edit live, instructions.size, live[0])
    for address, instruction in reverse instructions {
      invariant room_in(live) + Int(has_grown) <= room

      has_grown |= add_bits(edit live, address, needed_by(instruction, live[address + 1], live))
    }

    if not has_grown { return live }
  }
}

// The registers that matter before an instruction, given those that matter at the next one.
fn needed_by(instruction: Instruction, onward: SlotSet, live: BitsByAddress) -> SlotSet {
  var needed = if instruction.opcode is :jump { outputs } else { onward }
  for at, role in instruction.opcode.roles {
    // An output is always the first operand, so it can't cancel an input.
    operand = instruction.operands[at]
    match role {
      :output => needed = (needed & ~bit_for(operand)) | outputs
      :input => needed |= bit_for(operand)
      :address => needed |= live[operand]
      :unused => {}
    }
  }

  needed
}

// A bit for each of a stride's tests.
type TestSet = u8 where it < most_paths

const most_paths = 1 << tests_per_stride

type Cost = Int where 0 <= it <= instructions_per_tick

// One way through the program so far. `asked` has a bit for each test that it has passed through,
// and `answers` for those that held.
data Path {
  address: Address,
  cost: Cost = 0,
  has_waited: Bool = false,
  written: SlotSet = 0,
  values: [Formula; 32],
  asked: TestSet = 0,
  answers: TestSet = 0,
}

const unchanged = unchanged_registers()

fn unchanged_registers() -> [Formula; 32] {
  var values = [number(0); 32]
  for slot in 0..zero_slot { values[slot] = formula.register(u8(slot)) }
  values
}

fn Path.new(address: Address, situation: Situation) -> Path {
  claim result.is_fresh()

  var values = unchanged
  is_it = situation >= plan.situation(true, false)
  values[plan.slot_of(:is_it)] = number(i16(is_it))
  values[plan.slot_of(:bumped)] = number(i16(situation % 2))
  if not is_it { values[plan.slot_of(:frozen)] = number(0) }
  Path { address, values }
}

fn Path.ends_tick(self) -> Bool { @has_waited or @cost == instructions_per_tick }

fn Path.read(self, operand: u8) -> Formula {
  if slot_for(operand) is some(slot) { @values[slot] } else { number(i8.wrap(operand)) }
}

fn Path.write(edit self, slot: Slot, value: Formula) {
  @values[slot] = value
  @written |= u32(1) << slot
}

fn Path.go_to(edit self, address: Address) {
  require @cost < instructions_per_tick

  @address = address
  @cost += 1
}

// What an instruction leaves a path to do. A fork has the addresses for when its test holds and
// when it doesn't.
type Progress = went_on | stuck | fork(Formula, Address, Address)

fn Path.follow(edit self, listing: Listing) -> Progress {
  require @cost < instructions_per_tick
  claim @cost == old @cost + Int(result is :went_on)
  claim @asked == old @asked and @answers == old @answers
  claim if result is not :went_on { self == old self }

  // A stride's first instruction is a single, or else it takes two lanes at most.
  claim if (old self).is_fresh() and not (old self).gets_somewhere(listing) {
    result is not :stuck and @written.count_ones() <= 2
  }

  instruction = listing.instructions.get(@address) else {
    @has_waited = true  // At its end, a program waits for the next tick and starts again.
    @go_to(0)
    return :went_on
  }

  [first, second, third] = instruction.operands
  (x, y, z) = (@read(first), @read(second), @read(third))
  next = @address + 1
  result: Formula? = match instruction.opcode {
    :wait | :snooze => {
      if instruction.opcode is :snooze {
        @write(alarm_slot, formula.greater(y, number(1)) else return :stuck)
      }

      @write(sleep_slot, x)
      @has_waited = true
      @go_to(next)
      return :went_on
    }
    :set => y
    :add => formula.add(y, z)
    :sub => formula.subtract(y, z)
    :mul => formula.multiply(y, z)
    :min => formula.lesser(y, z)
    :max => formula.greater(y, z)
    :div | :random => none
    :jump => return @branch(Condition.known(true), first, next)
    :if_equal => return @branch(formula.differs(x, y), next, third)
    :if_not_equal => return @branch(formula.differs(x, y), third, next)
    :if_less => return @branch(formula.is_less(x, y), third, next)
    :if_at_least => return @branch(formula.is_less(x, y), next, third)
  }

  @write(slot_for(first) else never, result else return :stuck)
  @go_to(next)
  :went_on
}

fn Path.branch(edit self, condition: Condition?, if_so: Address, if_not: Address) -> Progress {
  require @cost < instructions_per_tick

  match (condition else return :stuck) {
    :outside(test) => :fork(test, if_so, if_not)
    :known(holds) => {
      @go_to(if holds { if_so } else { if_not })
      :went_on
    }
  }
}

// The slots that an exit has to set if the path ends here.
fn Path.changed(self, listing: Listing) -> SlotSet { @written & listing.live[@address] }

fn has_slot(slots: SlotSet, slot: Slot) -> Bool { (slots >> slot) & 1 == 1 }

// The formula that a lane has to work out for a slot if the path ends here.
fn Path.needs(self, listing: Listing, slot: Slot) -> Formula? {
  if not has_slot(@changed(listing), slot) { return none }
  (rest, _) = @values[slot].split()
  if rest == number(0) or rest == formula.register(slot) { none } else { rest }
}

// `lanes` has the stride's formulas, of which the results are the last.
fn Path.exit(self, listing: Listing, lanes: [Formula]) -> Exit {
  proved require lanes.size <= formulas_per_stride and @is_served_by(listing, lanes)
  proved require @gets_somewhere(listing)
  claim result.is_valid()
  claim if result.has_single { @address < max_instructions }

  var offsets = [i16(0); 32], sources: [plan.Source; 32] = [plan.itself; 32]
  for slot in 0..first_reading {
    if not has_slot(@changed(listing), u8(slot)) { continue }
    (rest, offset) = @values[slot].split()
    offsets[slot] = offset
    if @needs(listing, u8(slot)) is some(needed) {
      sources[slot] = u8(lanes.find_last(needed) else never)
    } else if rest == number(0) {
      sources[slot] = plan.zero_lane
    }
  }

  goes_on = not @ends_tick()
  has_single = goes_on and listing.instructions.get(@address) is some(next) and needs_single(next)
  single = if has_single {
    operation_for(listing.instructions[@address])
  } else {
    plan.no_operation
  }

  Exit { offsets, sources, cost: u8(@cost + Int(has_single)), goes_on, has_single, single }
}

// Whether no formula can do an instruction, even at the start of a stride.
fn needs_single(instruction: Instruction) -> Bool {
  [_, y, z] = instruction.operands
  match instruction.opcode {
    :random | :div => true
    :mul => program.is_register(y) and program.is_register(z)
    else => false
  }
}

// A stride in the making, whose paths could all end where they are. `results` has the formulas that
// each would then need lanes for, and `pool` has each of those once.
data Tree {
  tests: List<Formula>,
  paths: List<Path>,
  results: List<List<Formula>>,
  pool: List<Formula>,
}

fn Path.is_taken(self, failing: TestSet) -> Bool { ~failing & @asked == @answers }

fn Tree.grow(listing: Listing, address: Address, situation: Situation) -> Tree {
  claim result.fits(listing) and covers_all(result.paths) and result.paths.size <= most_paths
  claim result.gets_somewhere(listing)

  var tree = Tree { tests: [], paths: [Path.new(address, situation)], results: [[]], pool: [] }

  // The nearest forks get the tests, since most runs pass through them.
  var open: List<Size> = [0], done = 0
  while done < open.size {
    invariant open.size == 2 * tree.paths.size - 1 and every at in open { at < tree.paths.size }
    invariant if done == 0 { tree.is_fresh() } else { tree.gets_somewhere(listing) }
    decreases 2 * most_paths - done

    if tree.extend(listing, open[done]) { open.extend([open[done], tree.paths.size - 1]) }
    done += 1
  }

  tree
}

// Takes a path as far as will fit, and returns whether it forked, which adds a path at the end.
fn Tree.extend(edit self, listing: Listing, at: Size) -> Bool {
  proved require at < @paths.size and @fits(listing) and covers_all(@paths)
  proved require @is_fresh() or @gets_somewhere(listing)
  claim @fits(listing) and covers_all(@paths) and @paths.size == old @paths.size + Int(result)
  claim @gets_somewhere(listing)

  var path = copy @paths[at]
  while not path.ends_tick() {
    invariant path.asked == @paths[at].asked and path.answers == @paths[at].answers
    invariant @gets_somewhere(listing) or (@is_fresh() and path == @paths[0])
    decreases instructions_per_tick - path.cost

    match path.follow(listing) {
      :stuck => return false
      :went_on => {}
      :fork(test, if_so, if_not) => {
        position = @tests.find(test) else @tests.size
        if position == tests_per_stride { return false }
        bit = u8(1) << position
        if path.asked & bit == 0 {
          (yes, no) = path.fork(bit, if_so, if_not)
          return @fork(listing, at, test, yes, no)
        }

        path.go_to(if path.answers & bit != 0 { if_so } else { if_not })
      }
    }

    @advance(listing, at, path)
  }

  false
}

// Lets a path end further on, if there are lanes for that.
fn Tree.advance(edit self, listing: Listing, at: Size, path: Path) {
  proved require at < @paths.size and @fits(listing) and covers_all(@paths)
  proved require path.asked == @paths[at].asked and path.answers == @paths[at].answers
  claim @fits(listing) and covers_all(@paths)
  claim @paths == old @paths or @paths == (old @paths).with_item_at(at, path)
  claim if old @paths.size == 1 and path.written.count_ones() <= 2 { @paths[at] == path }

  results = path.results(listing)
  pool = @pool_with(at, results, @tests.size) else return
  (@paths[at], @results[at], @pool) = (path, results, pool)
}

// The two ways on from a test, which has this bit.
fn Path.fork(self, bit: TestSet, if_so: Address, if_not: Address) -> (Path, Path) {
  proved require @cost < instructions_per_tick and bit is 1 | 2 | 4
  proved require @asked & bit == 0 and @answers & @asked == @answers
  claim @divides_into(result.0, result.1)
  claim result.0.cost >= 1 and result.0.written == @written
  claim result.1.cost >= 1 and result.1.written == @written

  var yes = copy self, no = copy self
  yes.go_to(if_so)
  no.go_to(if_not)
  (yes.asked, yes.answers, no.asked) = (@asked | bit, @answers | bit, @asked | bit)
  (yes, no)
}

// Puts two paths in place of one, if there are lanes for them and their test.
fn Tree.fork(edit self, listing: Listing, at: Size, test: Formula, yes: Path, no: Path) -> Bool {
  proved require at < @paths.size and @fits(listing) and covers_all(@paths)
  proved require @paths[at].divides_into(yes, no)
  proved require @tests.has(test) or @tests.size < tests_per_stride
  claim @fits(listing) and covers_all(@paths)
  claim @paths == if result { (old @paths).with_item_at(at, yes) + [no] } else { old @paths }
  claim if old @paths.size == 1 and yes.written == 0 and no.written == 0 { result }

  (yes_results, no_results) = (yes.results(listing), no.results(listing))
  test_count = @tests.size + Int(not @tests.has(test))
  pool = @pool_with(at, yes_results + no_results, test_count) else return false
  @tests.push_unique(test)
  (@paths[at], @results[at], @pool) = (yes, yes_results, pool)
  @paths.push(no)
  @results.push(no_results)
  true
}

fn Path.results(self, listing: Listing) -> List<Formula> {
  claim @is_served_by(listing, result) and result.size <= @written.count_ones()

  var results = List<Formula>()
  for slot in 0..first_reading {
    invariant results.size <= (@written & ((u32(1) << slot) - 1)).count_ones()
    invariant every earlier in 0..slot {
      if @needs(listing, u8(earlier)) is some(rest) { results.has(rest) }
    }

    if @needs(listing, u8(slot)) is some(rest) { results.push(rest) }
  }

  results
}

// What the pool would be if one path had these results instead of its own, unless there wouldn't be
// lanes for it.
fn Tree.pool_with(self, replaced: Size, results: [Formula], test_count: Size) -> List<Formula>? {
  proved require replaced < @results.size and test_count <= tests_per_stride
  claim if result is some(pool) {
    test_count + pool.size <= formulas_per_stride
      and has_all(pool, results)
      and every at, own in @results { at == replaced or has_all(pool, own) }
  }

  claim if @results.size == 1 and test_count + results.size <= formulas_per_stride {
    result is not none
  }

  var pool = List<Formula>()
  for at, own in @results {
    invariant if at == 0 { pool.size == 0 }
    invariant if replaced < at { has_all(pool, results) }

    wanted = if at == replaced { results } else { own[..] }
    if not add_all(edit pool, wanted, formulas_per_stride - test_count) { return none }
  }

  pool
}

// Returns false if the pool would have more formulas than its limit.
fn add_all(edit pool: List<Formula>, wanted: [Formula], limit: Size) -> Bool {
  proved require pool.size <= limit <= formulas_per_stride
  claim if result {
    pool.size <= limit and has_all(pool, wanted) and has_all(pool, old pool)
  }

  claim if old pool.size + wanted.size <= limit { result }

  for each in wanted {
    pool.push_unique(each)
    if pool.size > limit { return false }
  }

  true
}

fn Tree.stride(self, lanes: [Formula], first_exit: u16) -> Stride {
  proved require lanes.size <= formulas_per_stride and covers_all(@paths)
  proved require first_exit + @paths.size <= u16.max_value()

  var stride = Stride {}
  for lane, each in lanes { stride.set_lane(lane, each) }
  for failing, edit exit in stride.exits {
    exit = first_exit + u16(@paths.find_where(path => path.is_taken(u8(failing))) else never)
  }

  stride
}

// For a path that ends where its stride began, this returns the readings that could make a later
// tick do something new. It returns none if a later tick might do that anyway.
fn Tree.watched(self, listing: Listing, path: Path) -> ReadingSet {
  proved require @tests.size <= tests_per_stride

  (changed, sleep) = (path.changed(listing), path.values[sleep_slot])
  sleeps_long = changed & (1 << sleep_slot) != 0 and (sleep.as_number() else 2) > 1
  if not path.ends_tick() or sleeps_long or changed & bit_of(:chirp) != 0 { return 0 }

  var inputs = bit_of(:is_it) | bit_of(:bumped)  // These chose the stride.
  for slot in 0..first_reading {
    if has_slot(changed, u8(slot)) { inputs |= path.values[slot].inputs() }
  }

  for position, test in @tests {
    if (path.asked >> position) & 1 == 1 { inputs |= test.inputs() }
  }

  // The game changes the chirp and the clock by itself.
  if inputs & (changed | bit_of(:chirp) | bit_of(:clock)) != 0 { return 0 }
  u8((inputs >> first_reading) & 255)
}
