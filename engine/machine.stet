// Runs a page of robots' programs, a tick at a time. The registers are all that a program can see
// or change.
//
// Which way a program goes is too hard for a processor to predict, so the machines take turns: each
// one in a queue takes a stride, and joins the queue again if it has more to do. sleep.stet
// decides which of them run at all.

part sleep, proofs/machine

import random { Rng }
import ./lanes { Lane, LaneCount, Marks, Picks, Row, block_count, block_size, page_size }
import ./loader { Program }
import ./plan {
  Exit, Operation, Plan, Slots, Stride, alarm_slot, first_reading, instructions_per_tick,
  sleep_slot,
}

// The registers from left_ear to frozen.
pub type Readings = [i16; 8]

const first_output = plan.slot_of(:left_wheel)
const chirp_slot = plan.slot_of(:chirp)
const left_ear_reading = plan.slot_of(:left_ear) - first_reading
const right_ear_reading = plan.slot_of(:right_ear) - first_reading
const bumped_reading = plan.slot_of(:bumped) - first_reading
const is_it_reading = plan.slot_of(:is_it) - first_reading
const clock_slot = plan.slot_of(:clock)

// What the programs ask for in the next tick.
pub data Orders {
  left: Row<i16> = [0; page_size],
  right: Row<i16> = [0; page_size],
  chirps: Row<i16> = [0; page_size],
}

type Budget = u16 where it <= instructions_per_tick

// The parts of a plan that every stride needs, one load nearer.
data Strides { strides: [Stride], exits: [Exit] }

pub type Machines {
  slots: Row<Slots> = [[0; 32]; page_size],
  count: LaneCount = 0,
  strides: Row<Strides> = [Strides { strides: [], exits: [] }; page_size],
  plans: List<read Plan> = [],
  rngs: List<Rng> = [],

  // A machine's next stride, and how many more instructions it may run in this tick.
  at: Row<u16> = [0; page_size],
  budgets: Row<Budget> = [0; page_size],

  // Which machines are waiting, snoozing or dozing, as sleep.stet explains.
  ticks_left: Row<i16> = [0; page_size],
  snoozers: List<Lane> = [],
  watched: Row<u16> = [0; page_size],

  // The machines that run in this tick, as a 1 or a 0 for vectors, and as a list.
  is_running: Row<u16> = [0; page_size],
  runners: Picks = Picks {},

  // The readings for this tick and the last, with a row for each sensor.
  sensed: [Row<i16>; 8] = [[0; page_size]; 8],
  last_sensed: [Row<i16>; 8] = [[0; page_size]; 8],

  // Rows on their way to and from the slots, with each machine's part together.
  readings: [i16; 8 * page_size] = [0; 8 * page_size],
  outputs: [i16; 4 * page_size] = [0; 4 * page_size],

  // A stride's results until its exit is taken, and then its single until that's run.
  values: Row<[i16; 8]> = [[0; 8]; page_size],
  chosen: Row<u16> = [0; page_size],
  operations: Row<Operation> = [plan.no_operation; page_size],

  // The queues.
  striding: Picks = Picks {},
  single: Picks = Picks {},
  overdrawn: Picks = Picks {},
  draws: Row<Lane> = [0; page_size],
  others: Row<Lane> = [0; page_size],

  pub readonly orders: Orders = Orders {},
}
  claim every own in @strides {
    every exit in own.exits { exit.is_valid() }
  }
  claim every own in @plans { own.is_valid() }
  claim every operation in @operations { operation.spares_readings() }

pub spec fn Machines.size(self) -> Int { @count }

// What a machine has been given for this tick.
pub spec fn Machines.given(self, lane: Int) -> Readings {
  require 0 <= lane < page_size

  rows = @sensed
  [
    rows[0][lane],
    rows[1][lane],
    rows[2][lane],
    rows[3][lane],
    rows[4][lane],
    rows[5][lane],
    rows[6][lane],
    rows[7][lane],
  ]
}

// What its instructions get if they read these registers.
pub spec fn Machines.sensors(self, lane: Int) -> Readings {
  require 0 <= lane < page_size

  slots = @slots[lane]
  [
    slots[plan.slot_of(:left_ear)],
    slots[plan.slot_of(:right_ear)],
    slots[plan.slot_of(:left_threshold)],
    slots[plan.slot_of(:right_threshold)],
    slots[plan.slot_of(:bumped)],
    slots[plan.slot_of(:on_rug)],
    slots[plan.slot_of(:is_it)],
    slots[plan.slot_of(:frozen)],
  ]
}

// The machines that ran their programs in the last tick.
pub spec fn Machines.ran(self) -> [Lane] { @runners.lanes[..@runners.count] }

pub fn Machines.new() -> Machines {
  claim result.size() == 0

  Machines {}
}

pub fn Machines.add(edit self, program: read Program, take rng: Rng) {
  from program
  claim @size() == (old self).size() + 1

  code = program.code
  @strides[@count] = Strides { strides: code.plan.strides, exits: code.plan.exits }
  @plans.push(code.plan)
  @rngs.push(rng)
  if code.plan.has_snooze { @snoozers.push(u8(@count)) }
  @count += 1
}

// Gives a machine this tick's readings.
pub inline fn Machines.sense(edit self, lane: Int, readings: Readings) {
  require 0 <= lane < page_size
  claim every other in 0..page_size {
    @given(other) == if other == lane { readings } else { (old self).given(other) }
  }

  @sensed[0][lane] = readings[0]
  @sensed[1][lane] = readings[1]
  @sensed[2][lane] = readings[2]
  @sensed[3][lane] = readings[3]
  @sensed[4][lane] = readings[4]
  @sensed[5][lane] = readings[5]
  @sensed[6][lane] = readings[6]
  @sensed[7][lane] = readings[7]
}

// Runs one tick's share of each program that has to run, once every machine has been given its
// readings. Its arithmetic wraps around at 16 bits.
pub fn Machines.run(edit self, tick: Size) {
  // No program can hang a game.
  claim terminates

  // Those that run have what they were given in their sensors' registers. That's so from before
  // their first instruction, since each function that runs one requires it.
  claim every lane in @ran() { @sensors(lane) == @given(lane) }
  claim every lane in 0..page_size { @given(lane) == (old self).given(lane) }
  claim every lane in @ran() { lane < @size() }
  claim every lane in 0..@size() {
    if (old self).is_due(lane) { @ran().has(u8(lane)) }
  }

  // One with more sleep left runs just if it's snoozing, and an ear has been given enough.
  claim every lane in 0..@size() {
    if (old self).rest(lane) > 1 { @ran().has(u8(lane)) == (old self).hears_alarm(lane) }
  }

  // If it sleeps on, it has one tick less to go, and the same alarm. So no sleep runs over.
  claim every lane in 0..@size() {
    if (old self).rest(lane) > 1 and not @ran().has(u8(lane)) {
      @rest(lane) == (old self).rest(lane) - 1
        and @alarm(lane) == (old self).alarm(lane)
        and @is_due(lane) == (@rest(lane) == 1)
    }
  }

  @end_snoozes_early()
  @runners.pick(@count, @choose_runners())
  spec at_start = self
  @group_readings()
  @load_and_queue(i16.wrap(tick))

  // Each round of strides takes at least one instruction from every machine that goes on.
  spec var most: Int = instructions_per_tick
  while @striding.count > 0 {
    invariant most >= -1 and every lane in @striding.all() { @budgets[lane] <= most }
    invariant @are_current(@ran()) and @are_current(@striding.all())
    invariant @spares_sleepers(at_start)
    decreases most + 1

    @evaluate_strides()
    @take_exits(proof_only(most))
    spec most -= 1
    if @single.count > 0 { @run_singles() }
    for position in 0..@overdrawn.count { @finish(@overdrawn.lanes[position]) }
  }

  @end_runs()
}

// Takes what each runner has asked for: its orders and its sleep. They're four slots in a row, so
// one loop does both, and vectors only have to sort them into rows once.
simd fn Machines.end_runs(edit self) {
  claim every lane in 0..page_size {
    if @is_running[lane] == 0 { @ticks_left[lane] == (old @ticks_left)[lane] }
  }

  for lane in @runners.all() {
    for k in 0..4 { @outputs[4 * Int(lane) + k] = @slots[lane][first_output + k] }
  }

  for block in 0..block_count(@count) {
    for k in 0..block_size {
      lane = block * block_size + k
      (left, right) = (@outputs[4 * lane], @outputs[4 * lane + 1])
      (chirp, sleep) = (@outputs[4 * lane + 2], @outputs[4 * lane + 3])
      @set_orders(lane, left, right, chirp)
      @start_sleep(lane, sleep)
    }
  }
}

// A machine that didn't run has its last outputs. Its wheels keep turning, but it doesn't chirp.
inline fn Machines.set_orders(edit self, lane: Int, left: i16, right: i16, chirp: i16) {
  (@orders.left[lane], @orders.right[lane]) = (left, right)
  @orders.chirps[lane] = if @is_running[lane] != 0 { chirp } else { 0 }
}

simd fn Machines.group_readings(edit self) {
  claim @has_grouped(@count)

  for block in 0..block_count(@count) {
    invariant @has_grouped(block * block_size)

    for k in 0..block_size {
      // Written out like this, a block's stores become vector shuffles.
      lane = block * block_size + k
      @readings[8 * lane] = @sensed[0][lane]
      @readings[8 * lane + 1] = @sensed[1][lane]
      @readings[8 * lane + 2] = @sensed[2][lane]
      @readings[8 * lane + 3] = @sensed[3][lane]
      @readings[8 * lane + 4] = @sensed[4][lane]
      @readings[8 * lane + 5] = @sensed[5][lane]
      @readings[8 * lane + 6] = @sensed[6][lane]
      @readings[8 * lane + 7] = @sensed[7][lane]
    }
  }
}

// Loads each runner's sensors, clears its last chirp and sleep, and queues it for its first stride.
simd fn Machines.load_and_queue(edit self, clock: i16) {
  proved require @has_grouped(@count) and every lane in @ran() { lane < @count }
  claim @are_current(@ran()) and @striding.all() == @ran() and @spares_sleepers(old self)

  for position, lane in @runners.all() {
    invariant @are_current(@ran()[..position]) and @striding.lanes[..position] == @ran()[..position]

    @striding.lanes[position] = lane
    edit slots = @slots[lane]
    for k in 0..8 { slots[first_reading + k] = @readings[8 * Int(lane) + k] }
    (slots[chirp_slot], slots[sleep_slot], slots[clock_slot]) = (0, 0, clock)
  }

  @striding.count = @runners.count
}

// A stride is done in two loops, since in one, each machine would wait too long for its own loads.
simd fn Machines.evaluate_strides(edit self) {
  proved require @are_current(@striding.all())

  for lane in @striding.all() {
    var slots = [i16(0); 32]
    for k in 0..32 { slots[k] = @slots[lane][k] }
    (values, chosen) = @strides[lane].strides[@at[lane]].evaluate(slots)
    for k in 0..8 { @values[lane][k] = values[k] }
    @chosen[lane] = chosen
  }
}

simd fn Machines.take_exits(edit self, most: ProofOnly<Int>) {
  proved require every lane in @striding.all() { @budgets[lane] <= most }
  proved require @are_current(@striding.all())
  claim every lane in @striding.all() { @budgets[lane] < most }
  claim has_same_readings(@slots, old @slots) and @are_current(@striding.all())
  claim @are_current(@single.all()) and @are_current(@overdrawn.all())
  claim @spares_sleepers(old self)

  var striding = 0, single = 0, overdrawn = 0
  for position in 0..@striding.count {
    invariant 0 <= striding <= position and 0 <= single <= position and 0 <= overdrawn <= position
    invariant has_same_readings(@slots, old @slots)
      and @are_current(@striding.lanes[..@striding.count])

    // Those that have joined the queue again have paid for their stride.
    invariant every at in 0..striding { @budgets[@striding.lanes[at]] < most }
    invariant every at in position..@striding.count { @budgets[@striding.lanes[at]] <= most }

    lane = @striding.lanes[position]
    exit = @strides[lane].exits[@chosen[lane]]
    if exit.cost > @budgets[lane] {
      @overdrawn.lanes[overdrawn] = lane
      overdrawn += 1
      continue
    }

    var slots = [i16(0); 32], values = [i16(0); 32]
    for k in 0..32 { slots[k] = @slots[lane][k] }
    for k in 0..32 { values[k] = @values[lane][k % 8] }
    after = exit.apply(slots, values)
    for k in 0..32 { @slots[lane][k] = after[k] }
    @budgets[lane] -= exit.cost
    (@at[lane], @watched[lane]) = (exit.next, exit.watched)
    (@striding.lanes[striding], @single.lanes[single]) = (lane, lane)
    striding += Int(exit.goes_on)
    single += Int(exit.has_single)
  }

  (@striding.count, @single.count, @overdrawn.count) = (striding, single, overdrawn)
}

// Most singles draw a random number. They're sorted from the others with no branch.
fn Machines.run_singles(edit self) {
  proved require @are_current(@single.all())
  claim has_same_readings(@slots, old @slots) and @spares_sleepers(old self)

  var draws = 0, others = 0
  for lane in @single.all() {
    invariant @are_current(@draws[..draws]) and @are_current(@others[..others])

    operation = @strides[lane].exits[@chosen[lane]].single
    @operations[lane] = operation
    (@draws[draws], @others[others]) = (lane, lane)
    draws += Int(operation.opcode is :random)
    others += Int(operation.opcode is not :random)
  }

  for lane in @draws[..draws] {
    [target, limit, _] = @operations[lane].operands
    @slots[lane][target.slot] = draw(edit @rngs[lane], limit.value(@slots[lane]))
  }

  for lane in @others[..others] {
    calculate(edit @slots[lane], @operations[lane], edit @rngs[lane])
  }
}

// Runs the rest of a tick an instruction at a time, when there's no budget for a whole stride.
fn Machines.finish(edit self, lane: Lane) {
  proved require @are_current([lane])
  claim has_same_readings(@slots, old @slots) and @spares_sleepers(old self)

  own = @plans[lane]
  edit slots = @slots[lane]
  var address = Int(own.addresses[@at[lane]])
  for _ in 0..@budgets[lane] {
    // A wait, a snooze or the program's end would be the last of the stride's cost, out of reach.
    operation = own.operations[address]
    (x, y) = (operation.operands[0].value(slots), operation.operands[1].value(slots))
    address += 1
    match operation.opcode {
      :jump => address = operation.label
      :if_equal => if x == y { address = operation.label }
      :if_not_equal => if x != y { address = operation.label }
      :if_less => if x < y { address = operation.label }
      :if_at_least => if x >= y { address = operation.label }
      else => calculate(edit slots, operation, edit @rngs[lane])
    }
  }

  (@at[lane], @watched[lane]) = (own.starts[address], 0)
}

// Runs an instruction that sets a register.
inline fn calculate(edit slots: Slots, operation: Operation, edit rng: Rng) {
  claim if operation.is_valid() {
    every slot in first_reading..first_reading + 8 { slots[slot] == (old slots)[slot] }
  }

  [target, second, third] = operation.operands
  (y, z) = (second.value(slots), third.value(slots))
  slots[target.slot] = match operation.opcode {
    :set => y
    :add => y +% z
    :sub => y -% z
    :mul => y *% z
    :div => if z == 0 { 0 } else { i16.wrap(i32(y) / z) }
    :min => min(y, z)
    :max => max(y, z)
    :random => draw(edit rng, y)
    else => panic("only arithmetic is calculated")
  }
}

inline fn draw(edit rng: Rng, limit: i16) -> i16 {
  if limit < 1 { 0 } else { i16(rng.below(limit)) }
}
