// How a tick's readings get to the registers and stay there, and how sleepers are left alone.
part of machine

// Whether these machines run in this tick, and their sensor registers hold this tick's readings.
spec fn Machines.are_current(self, picked: [Lane]) -> Bool {
  every lane in picked {
    @ran().has(lane) and every at in 0..8 { @slots[lane][first_reading + at] == @sensed[at][lane] }
  }
}

spec fn has_same_readings(now: Row<Slots>, before: Row<Slots>) -> Bool {
  every lane in 0..page_size {
    every slot in first_reading..first_reading + 8 { now[lane][slot] == before[lane][slot] }
  }
}

spec fn Machines.has_grouped(self, count: Int) -> Bool {
  require count <= page_size

  every lane in 0..count {
    every at in 0..8 { @readings[8 * lane + at] == @sensed[at][lane] }
  }
}

// Since `before`, only these machines have been checked for a noise that ends a snooze.
spec fn Machines.has_checked_alarms(self, before: Machines, done: [Lane]) -> Bool {
  every lane in 0..page_size {
    is_over = done.has(u8(lane)) and @ticks_left[lane] <= 1
    is_ended = done.has(u8(lane)) and before.hears_alarm(lane)
    @ticks_left[lane] == (if is_ended { 1 } else { before.ticks_left[lane] })
      and @alarm(lane) == if is_over { 0 } else { before.alarm(lane) }
  }
}

// Since `before`, nothing has changed the alarm of a machine that isn't running, or made it doze.
spec fn Machines.spares_sleepers(self, before: Machines) -> Bool {
  every lane in 0..page_size {
    @ran().has(u8(lane))
      or (@slots[lane][alarm_slot] == before.slots[lane][alarm_slot]
        and @watched[lane] == before.watched[lane])
  }
}
