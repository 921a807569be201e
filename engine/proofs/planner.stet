// What the planner's proofs say of its drafts, paths and trees.
part of planner

// Wherever a tick can begin, there's a stride for each situation.
spec fn has_starts(made: Plan) -> Bool {
  every first in made.starts { first == no_stride or first + 4 <= made.strides.size }
    and made.addresses.size == made.strides.size
}

// Each new bit makes this less, so a search for them has to end.
spec fn room_in(sets: BitsByAddress) -> Int {
  claim result >= 0

  sets.sum(bits => u32.max_value() - bits)
}

spec fn Agenda.unnumbered(self) -> Int {
  claim 0 <= result <= address_count

  @numbers.count(each => each == no_stride)
}

// At most this many strides are left to make, since an address is only wanted once.
spec fn Agenda.left(self) -> Int { @unnumbered() + @wanted.size }

spec fn Agenda.fits(self, draft: Plan) -> Bool {
  every address in @wanted { @numbers[address] < draft.strides.size }
}

spec fn Path.is_fresh(self) -> Bool {
  @cost == 0
    and not @has_waited
    and @written == 0
    and @asked == 0
    and @answers == 0
    and every value in @values { value.is_simple() }
}

// Whether an exit from here would run at least one instruction.
spec fn Path.gets_somewhere(self, listing: Listing) -> Bool {
  @cost >= 1 or (listing.instructions.get(@address) is some(next) and needs_single(next))
}

// Whether these formulas are all the lanes that the path would need if it ended here.
spec fn Path.is_served_by(self, listing: Listing, lanes: [Formula]) -> Bool {
  every slot in 0..first_reading {
    if @needs(listing, u8(slot)) is some(rest) { lanes.has(rest) }
  }
}

// Everything has a lane.
spec fn Tree.fits(self, listing: Listing) -> Bool {
  @tests.size <= tests_per_stride
    and @tests.size + @pool.size <= formulas_per_stride
    and @results.size == @paths.size
    and every at, path in @paths {
      path.is_served_by(listing, @results[at]) and has_all(@pool, @results[at])
    }
}

spec fn Tree.is_fresh(self) -> Bool {
  @tests.size == 0 and @paths.size == 1 and @paths[0].is_fresh()
}

spec fn Tree.gets_somewhere(self, listing: Listing) -> Bool {
  every path in @paths { path.gets_somewhere(listing) }
}

spec fn has_all(pool: [Formula], wanted: [Formula]) -> Bool {
  every each in wanted { pool.has(each) }
}

// Whatever the tests' answers are, they lead down one of the paths. The shares limit their number.
spec fn covers_all(paths: [Path]) -> Bool {
  paths.sum(path => share_of(path.asked)) == most_paths
    and (every path in paths { path.answers & path.asked == path.answers })
    and every failing in 0..most_paths {
      any path in paths { path.is_taken(u8(failing)) }
    }
}

// How many sets of answers lead down a path that has asked these tests.
spec fn share_of(asked: TestSet) -> Int {
  claim result >= 1

  [8, 4, 4, 2, 4, 2, 2, 1][asked]
}

spec fn Path.divides_into(self, yes: Path, no: Path) -> Bool {
  share_of(@asked) == share_of(yes.asked) + share_of(no.asked)
    and yes.answers & yes.asked == yes.answers
    and no.answers & no.asked == no.answers
    and every failing in 0..most_paths {
      if @is_taken(u8(failing)) { yes.is_taken(u8(failing)) or no.is_taken(u8(failing)) }
    }
}
