// What a heat's parts have to agree on, from one phase or tick to the next.
part of heat

// What's so between any two ticks.
spec fn Heat.is_valid(self, arena: Arena) -> Bool {
  @has_whole_pages()
    and motion.have_robots(@bodies, @seats().size)
    and @traffic.tracks(arena.floor, @places(arena))
    and rules.are_apart(arena.floor, @seats(), @places(arena))
    and are_seated(@matches, @seats())
}

// Each robot has a body, a player and a machine, in the same lane of the same page.
spec fn Heat.has_whole_pages(self) -> Bool {
  @players.size == @bodies.size
    and @machines.size == @bodies.size
    and every page, bodies in @bodies { @machines[page].size() == bodies.count }
}

spec fn have_seats(games: [Game], seats: [Seat]) -> Bool {
  seating.are_in_order(seats) and every seat in seats {
    seat.game < games.size and seat.end - seat.first == games[seat.game].robots.size
  }
}

// Each game's robots are those that have its seats, and one of them is "it".
spec fn are_seated(matches: [Match], seats: [Seat]) -> Bool {
  every number, game in matches {
    end = game.first + game.robots
    game.it < game.robots and end <= seats.size and every robot in game.first..end {
      seats[robot] == Seat { game: number, first: game.first, end }
    }
  }
}

// The history ends with the robots where they are, and the air is ready for the tick after it.
spec fn Heat.is_ready(self, arena: Arena, tick: Int) -> Bool {
  @past.ticks.size == tick
    and @past.seats == @seats()
    and @air.page_count() == @bodies.size
    and @air.remembers(arena.paths, @past, tick, 0)
    and @air.is_ready(arena.paths, @past, tick, 0)
    and stood_at(@bodies, @past, tick)
}

// The history has the robots on these spots as a tick begins.
spec fn stood_at(pages: [Bodies], past: History, tick: Int) -> Bool {
  every page, bodies in pages {
    every lane in 0..bodies.count {
      bodies.spots[lane] == past.spot_before(tick, page * page_size + lane)
    }
  }
}

// Each robot is where the history last had it, or else is listed as having stepped.
spec fn have_stepped_from(pages: [Bodies], past: History) -> Bool {
  every page, bodies in pages {
    every lane in 0..bodies.count {
      bodies.spots[lane] == past.spot_before(past.ticks.size, page * page_size + lane)
        or bodies.stepped.all().has(u8(lane))
    }
  }
}

spec fn has_given(bodies: Bodies, players: Players, machines: Machines, count: Int) -> Bool {
  require count <= page_size

  every lane in 0..count {
    machines.given(lane) == due_readings(bodies, players, u8(lane))
  }
}

proof fn start_apart(arena: Arena, games: [Game], seats: [Seat], places: [Place]) {
  require have_seats(games, seats), places.size == seats.size
  require every game in games { game.can_start(arena) }
  require every number, seat in seats {
    places[number] == games[seat.game].robots[number - seat.first].place
  }

  claim rules.are_apart(arena.floor, seats, places)

  prove every later in 0..seats.size {
    every earlier in 0..later {
      if seats[earlier].game == seats[later].game { places[earlier] != places[later] }
    }
  } by {
    seating.share_a_game(seats, earlier, later)
  }
}
