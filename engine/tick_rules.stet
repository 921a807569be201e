// What the claims on Heat.play_tick mean. The rules of moving and of sound go on in moves.stet and
// history.stet.
part of heat

spec fn Heat.seats(self) -> [Seat] { @traffic.seats }

// Where each robot stands.
spec fn Heat.places(self, arena: Arena) -> [Place] {
  motion.places_of(arena.squares, @bodies, @seats().size)
}

// The noise that each robot is making, and where.
spec fn Heat.sounds(self) -> [Sound] {
  claim result.size == @seats().size
  claim every robot, sound in result { sound == @sound(robot) }

  range_list(0, @seats().size).map(robot => @sound(robot))
}

spec fn Heat.sound(self, robot: Int) -> Sound {
  is_known = 0 <= robot < @players.size * page_size
  loudness = if is_known { @players[robot / page_size].noises[robot % page_size] } else { 0 }
  Sound { spot: motion.spot_of(@bodies, robot), loudness }
}

// On the first `pages` pages, no ear has more than is left of a noise that has had time to get
// there.
spec fn Heat.hears_nothing_early(self, arena: Arena, pages: Int) -> Bool {
  require pages <= @players.size and pages <= @bodies.size

  every page in 0..pages {
    arrived = @players[page].arrived
    every lane in 0..@bodies[page].count {
      @past.accounts_for(arena.paths, page * page_size + lane, arrived.left[lane])
        and @past.accounts_for(arena.paths, page * page_size + lane, arrived.right[lane])
    }
  }
}

// The move that each robot has tried since `before`, whether or not anything stopped it.
spec fn Heat.moves(self, before: Heat, arena: Arena) -> [Move] {
  motion.moves_of(arena.squares, before.bodies, @bodies, @seats().size)
}

// Each robot that tried a step has taken it or has bumped, just as the rules say, going by where
// they all stood before.
spec fn Heat.has_moved_by_the_rules(self, before: Heat, arena: Arena) -> Bool {
  moves = @moves(before, arena)
  rules.lead_to(arena.floor, @seats(), moves, @places(arena)) and every robot, move in moves {
    move.to == move.from
      or motion.has_bumped(@bodies, robot) != rules.can_go(arena.floor, @seats(), moves, robot)
  }
}

// On the first `pages` pages, each ear's threshold follows the masking rule.
spec fn Heat.has_thresholds(self, pages: Int) -> Bool {
  require pages <= @players.size and pages <= @bodies.size

  every page in 0..pages { @players[page].has_thresholds(@bodies[page].count) }
}

spec fn Players.has_thresholds(self, count: Int) -> Bool {
  require count <= page_size

  every lane in 0..count {
    @thresholds.left[lane] == max(20, max(Int(@hums.left[lane]), @noises[lane] - 25))
      and @thresholds.right[lane] == max(20, max(Int(@hums.right[lane]), @noises[lane] - 25))
  }
}

// On the first `pages` pages, each program that has run found just what it should in its sensors.
spec fn Heat.hides_masked_sounds(self, pages: Int) -> Bool {
  require pages <= @bodies.size and pages <= @players.size and pages <= @machines.size

  every page in 0..pages {
    every lane in @machines[page].ran() {
      @machines[page].sensors(lane) == due_readings(@bodies[page], @players[page], lane)
    }
  }
}

// An ear's register has 0 for a sound below that ear's threshold, and the true loudness for any
// other. No other register has anything of the sound.
spec fn due_readings(bodies: Bodies, players: Players, lane: Lane) -> Readings {
  (left, left_threshold) = (players.arrived.left[lane], players.thresholds.left[lane])
  (right, right_threshold) = (players.arrived.right[lane], players.thresholds.right[lane])
  [
    if left < left_threshold { 0 } else { i16(left) },
    if right < right_threshold { 0 } else { i16(right) },
    i16(left_threshold),
    i16(right_threshold),
    i16(bodies.is_bumped[lane]),
    i16(bodies.is_on_rug[lane]),
    i16(players.is_it[lane]),
    i16(players.frozen[lane]),
  ]
}

// On the first `pages` pages, a program with more sleep left has run just if it was snoozing, and a
// sound at one of its ears reached both that ear's threshold and the snooze's level.
spec fn Heat.wakes_by_the_rules(self, before: [Machines], pages: Int) -> Bool {
  require pages <= @players.size and pages <= @machines.size

  pages <= before.size and every page in 0..pages {
    (arrived, thresholds) = (@players[page].arrived, @players[page].thresholds)
    every lane in 0..before[page].size() {
      (left, right) = (arrived.left[lane], arrived.right[lane])
      is_woken = (left >= thresholds.left[lane] and before[page].wakes_for(lane, left))
        or (right >= thresholds.right[lane] and before[page].wakes_for(lane, right))
      if before[page].rest(lane) > 1 { @machines[page].ran().has(u8(lane)) == is_woken }
    }
  }
}

// The rule of tagging goes by a match's settings, so those have to be the game's own.
spec fn Match.is_start_of(self, game: Game) -> Bool {
  @robots == game.robots.size
    and @ticks == game.ticks
    and @freeze_ticks == game.freeze_ticks
    and @it == game.first_it
    and @thaws_at == game.freeze_ticks
    and @tags.is_empty()
}

spec fn have_tagged(
  before: [Match],
  after: [Match],
  floor: Floor,
  places: [Place],
  tick: Int,
) -> Bool {
  after.size == before.size
    and every number, game in before { game.has_tagged(after[number], floor, places, tick) }
}

// If "it" was free and could tag someone, one such robot has been tagged and is now "it". Otherwise
// nothing has changed.
spec fn Match.has_tagged(self, after: Match, floor: Floor, places: [Place], tick: Int) -> Bool {
  is_free = @thaws_at <= tick < @ticks
  if not is_free or every robot in 0..@robots { not @can_tag(robot, floor, places) } {
    return after == self
  }

  @can_tag(after.it, floor, places)
    and after.tags.size == @tags.size + 1
    and after.tags[..@tags.size] == @tags
    and after.tags[@tags.size].tick == tick
    and after.tags[@tags.size].tagger == @it
    and after.tags[@tags.size].tagged == after.it
    and places.get(@first + after.it) == after.tags[@tags.size].place
    and after.thaws_at == tick + 1 + @freeze_ticks
    and after == Match { ..self, it: after.it, thaws_at: after.thaws_at, tags: after.tags }
}

spec fn Match.can_tag(self, robot: Int, floor: Floor, places: [Place]) -> Bool {
  0 <= robot < @robots
    and @first + max(@it, robot) < places.size
    and tagging.can_tag(floor, places[@first + @it], places[@first + robot])
}
