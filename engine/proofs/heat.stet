part of heat

proof fn start_apart(arena: Arena, games: [Game], seats: [Seat], places: [Place]) {
  require have_seats(games, seats), places.size == seats.size
  require every game in games { game.can_start(arena) }
  require every number, seat in seats {
    places[number] == games[seat.game].robots[number - seat.first].place
  }

  claim rules.are_apart(arena.floor, seats, places)

  prove every later in 0..seats.size {
    every earlier in 0..later {
      if seats[earlier].game == seats[later].game { places[earlier] != places[later] }
    }
  } by {
    seating.share_a_game(seats, earlier, later)
  }
}
