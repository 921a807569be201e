// Decides which machines run in a tick. There are three reasons for one not to.
//
// It's waiting. A `wait` leaves its ticks in the machine's `sleep_slot`, and they're copied to
// `ticks_left` as the tick ends. Each later tick takes one off, and the machine runs again in the
// one that leaves none. Between ticks, anything up to 1 means that it's due in the next.
//
// It's snoozing. That's a wait that also leaves a level in `alarm_slot`. If an ear hears that much,
// the wait is cut short. `snoozers` lists the machines whose programs have a snooze anywhere, and
// only those are checked, so the others pay nothing for it.
//
// It's dozing. This isn't sleep, and no player can tell. The planner has found that the program
// will do just the same in every tick until one of some readings changes, so those ticks are
// skipped. `watched` has those readings, and is empty for a machine that can't doze.
//
// So each tick calls `end_snoozes_early` and `choose_runners`, runs the programs, and then calls
// `start_sleep`.
part of machine

// Whether a machine is neither in a long wait nor dozing.
pub spec fn Machines.is_due(self, lane: Int) -> Bool {
  0 <= lane < @count and @ticks_left[lane] <= 1 and @watched[lane] == 0
}

// The ticks that are left of a machine's wait or snooze. It's due once that's 1 or less.
pub spec fn Machines.rest(self, lane: Int) -> Int {
  require 0 <= lane < page_size

  if @watched[lane] == 0 { @ticks_left[lane] } else { 1 }
}

// The level that would end a machine's snooze, or 0 if it isn't in one.
pub spec fn Machines.alarm(self, lane: Int) -> Int {
  require 0 <= lane < page_size

  if @snoozers.has(u8(lane)) { @slots[lane][alarm_slot] } else { 0 }
}

pub spec fn Machines.wakes_for(self, lane: Int, level: Int) -> Bool {
  require 0 <= lane < page_size

  1 <= @alarm(lane) <= level
}

// Whether either ear has been given enough to end a machine's snooze.
pub spec fn Machines.hears_alarm(self, lane: Int) -> Bool {
  require 0 <= lane < page_size

  @wakes_for(lane, @given(lane)[0]) or @wakes_for(lane, @given(lane)[1])
}

// Has a snooze end in this tick if either ear hears enough. It goes by the readings, which have
// nothing of a masked sound. A snooze that ends, early or not, leaves no alarm for a later wait.
inline fn Machines.end_snoozes_early(edit self) {
  claim every lane in 0..page_size {
    @ticks_left[lane] == if (old self).hears_alarm(lane) { 1 } else { (old @ticks_left)[lane] }
  }

  claim every lane in 0..page_size {
    @alarm(lane) == if @ticks_left[lane] > 1 { (old self).alarm(lane) } else { 0 }
  }

  for position, lane in @snoozers {
    invariant @has_checked_alarms(old self, @snoozers[..position])

    alarm = @slots[lane][alarm_slot]
    heard = max(@sensed[left_ear_reading][lane], @sensed[right_ear_reading][lane])
    ticks_left = if (alarm > 0) & (heard >= alarm) { 1 } else { @ticks_left[lane] }
    @ticks_left[lane] = ticks_left
    @slots[lane][alarm_slot] = if ticks_left > 1 { alarm } else { 0 }
  }
}

// Takes a tick off each sleep, and marks the machines that have none left and aren't dozing. It
// also sets where those start and how much they may run, which saves another pass over the rows.
simd fn Machines.choose_runners(edit self) -> Marks {
  claim every lane in 0..@count {
    if (old self).is_due(lane) { lanes.is_marked(result, lane) }
  }

  claim every lane in 0..@count {
    if (old self).rest(lane) > 1 {
      not lanes.is_marked(result, lane)
        and @is_running[lane] == 0
        and @ticks_left[lane] == (old @ticks_left)[lane] - 1
    }
  }

  for block in 0..block_count(@count) {
    invariant every lane in 0..@count {
      if (old self).is_due(lane) {
        @ticks_left[lane] <= 1 and (lane >= block * block_size or @is_running[lane] == 1)
      }
    }

    invariant every lane in 0..@count {
      if (old self).rest(lane) > 1 {
        @ticks_left[lane] == (old @ticks_left)[lane] - Int(lane < block * block_size)
          and (lane >= block * block_size or @is_running[lane] == 0)
      }
    }

    start = block * block_size
    var changed = [u16(0); block_size]
    for at in 0..8 {
      for k in 0..block_size {
        reading = @sensed[at][start + k]
        changed[k] |= if reading == @last_sensed[at][start + k] { 0 } else { u16(1) << at }
        @last_sensed[at][start + k] = reading
      }
    }

    for k in 0..block_size {
      lane = start + k
      ticks_left = max(@ticks_left[lane], 1) - 1
      is_dozing = (@watched[lane] != 0) & (@watched[lane] & changed[k] == 0)
      is_running = (ticks_left == 0) & (not is_dozing)
      (@ticks_left[lane], @is_running[lane]) = (ticks_left, u16(is_running))

      situation =
        plan.situation(@sensed[is_it_reading][lane] != 0, @sensed[bumped_reading][lane] != 0)
      @at[lane] |= if is_running { situation } else { 0 }  // A start is a multiple of 4.
      @budgets[lane] = instructions_per_tick
    }
  }

  lanes.mark(@count, lane => @is_running[lane] != 0)
}

// If a machine has just run, this starts the sleep that it asked for, which is 0 ticks for none.
inline fn Machines.start_sleep(edit self, lane: Int, ticks: i16) {
  @ticks_left[lane] = if @is_running[lane] != 0 { ticks } else { @ticks_left[lane] }
}

// Whether a machine spent the last tick in a wait or a snooze. One that's dozing didn't, since it
// stands for a program that runs in every tick.
pub fn Machines.has_slept(self, lane: Lane) -> Bool {
  @watched[lane] == 0 and not @runners.all().has(lane)
}
