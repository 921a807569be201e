// How a tick's readings get to the registers, and stay there.
part of machine

// Whether these machines' sensor registers hold this tick's readings.
spec fn Machines.are_current(self, picked: [Lane]) -> Bool {
  every lane in picked {
    every at in 0..8 { @slots[lane][first_reading + at] == @sensed[at][lane] }
  }
}

spec fn has_same_readings(now: Row<Slots>, before: Row<Slots>) -> Bool {
  every lane in 0..page_size {
    every slot in first_reading..first_reading + 8 { now[lane][slot] == before[lane][slot] }
  }
}

spec fn Machines.has_grouped(self, count: Int) -> Bool {
  require count <= page_size

  every lane in 0..count {
    every at in 0..8 { @readings[8 * lane + at] == @sensed[at][lane] }
  }
}

// Since `before`, only these machines have been checked for a noise that ends a snooze.
spec fn Machines.has_stirred(self, before: Machines, done: [Lane]) -> Bool {
  every lane in 0..page_size {
    alarm = @slots[lane][alarm_slot]
    is_ended = done.has(u8(lane)) and before.is_stirred(lane)
    @naps[lane] == (if is_ended { 1 } else { before.naps[lane] })
      and (alarm == before.slots[lane][alarm_slot] or (done.has(u8(lane)) and alarm == 0))
  }
}
