// Shows how sound crosses a classroom, replays the moments before a tag, explains a chirp, and
// holds a tournament.
import earshot { Arena, Fate, Game, Hearing, Journey, Noise, Place, Replay, Study, Way }
import ./classroom { Player }

fn main() { show_all(classroom.tournament(1600, 1000)) }

fn show_all(games: [Game]) {
  arena = Arena.parse(classroom.drawing)
  show_delays(arena, Place { x: 9, y: 1 })
  study = earshot.study(arena, games[9])
  show_first_tag(arena, study.replay)
  explain_chirp(arena, study, games[9].ticks)
  show_scores(arena, games)
}

// Prints the arena, two characters to a tile, with a label on any tile that has one.
fn draw(arena: Arena, label: fn(Place) -> Text?) {
  for y in 0..arena.height() {
    var row = ""
    for x in 0..arena.width() {
      place = Place { x, y }
      symbol = match arena.tile(place) {
        :bare => "  "
        :rug => "~~"
        :wall => "##"
        :fan(_) => "><"
      }

      row.add((label(place) else symbol).pad_start(2))
    }

    Console.print(row)
  }
}

fn show_delays(arena: Arena, from: Place) {
  Console.print("The ticks that a chirp at * takes to get around:")
  draw(arena, place => {
    path = try arena.sound_path(from, place)
    if place == from { "*" } else if place.x % 2 == from.x % 2 { "{path.delay}" } else { none }
  })
}

fn show_first_tag(arena: Arena, replay: Replay) {
  tag = replay.outcome.tags.first() else return Console.print("\nNobody was tagged.")
  tagger = Player.all[tag.tagger]
  Console.print(
    "\nThe {tagger.name} tags the {Player.all[tag.tagged].name} at tick {tag.tick}. Its trail is dotted:"
  )
  trail = replay.of(tag.tagger)[..tag.tick + 1]
  frames = replay.at(tag.tick)
  draw(arena, place => {
    if frames.find_where(frame => frame.place() == place) is some(robot) { return initial(robot) }

    if trail.any(frame => frame.place() == place) { "." } else { none }
  })

  Console.print("\nWhat the {tagger.name} heard, in dB. A sound in brackets was masked.")
  print_row(["tick", "own noise", "threshold", "left ear", "right ear"])
  for tick in max(tag.tick - 11, 0)..=tag.tick {
    frame = trail[tick]
    thresholds = "{frame.left.threshold} {frame.right.threshold}"
    print_row(["{tick}", "{frame.noise}", thresholds, describe(frame.left), describe(frame.right)])
  }
}

fn describe(ear: Hearing) -> Text {
  if ear.is_masked() { "[{ear.arrived}]" } else { "{ear.heard()} " }
}

// A chirp, with the way that it took to a robot that didn't hear it.
data Lesson { chirp: Noise, listener: Size, way: Way }

// Finds the first chirp that came round a wall and went unheard.
fn find_lesson(arena: Arena, study: Study, ticks: Size) -> Lesson? {
  for tick in 0..ticks {
    for listener, frame in study.replay.at(tick) {
      for arrival in study.reception(listener, tick).noises {
        is_heard = arrival.left.fate is :heard or arrival.right.fate is :heard
        if not arrival.noise.is_chirp or arrival.is_drawn_out or is_heard { continue }
        way = arena.sound_way(arrival.noise.place, frame.place()) else panic("the chirp got there")
        if way.wall_loss > 0 { return Lesson { chirp: arrival.noise, listener, way } }
      }
    }
  }

  none
}

fn explain_chirp(arena: Arena, study: Study, ticks: Size) {
  Lesson { chirp, listener, way } = find_lesson(arena, study, ticks)
    else return Console.print("\nNo chirp came round a wall and went unheard.")

  (chirper, hearer) = (Player.all[chirp.robot].name, Player.all[listener].name)
  Console.print(
    "\nThe {chirper} chirps at {chirp.loudness} dB at tick {chirp.tick}. Its way to the {hearer} is dotted:"
  )
  draw(arena, place => {
    step = try way.places.find(place)
    if step == 0 {
      initial(chirp.robot)
    } else if step == way.places.size - 1 {
      initial(listener)
    } else {
      "."
    }
  })

  Console.print(
    "It loses {way.distance_loss} dB by distance, {way.wall_loss} round the wall and {way.rug_loss} on rugs."
  )
  for delivery in study.deliveries(chirp.robot, chirp.tick) {
    tell_journey(Player.all[delivery.robot].name, delivery.journey)
  }
}

fn initial(robot: Size) -> Text { Player.all[robot].name[..1].upper_ascii() }

fn tell_journey(name: Str, journey: Journey) {
  match journey {
    :no_path => Console.print("It has no path to the {name}.")
    :on_its_way => Console.print("It's still on its way to the {name} when the game ends.")
    :arrived(tick, arrival) => {
      Console.print("It reaches the {name} at tick {tick}.")
      for (side, ear) in [("left", arrival.left), ("right", arrival.right)] {
        Console.print("  At the {side} ear it's {ear.level} dB, and {in_words(ear.fate)}.")
      }
    }
  }
}

table in_words(fate: Fate) -> Str {
  :faded              => "has faded away"
  :masked(:room)      => "is masked by the room"
  :masked(:fans)      => "is masked by the fans"
  :masked(:own_noise) => "is masked by the robot's own noise"
  :drowned            => "is drowned by a louder noise"
  :missed             => "is missed, because the program is asleep"
  :heard              => "is heard"
}

fn show_scores(arena: Arena, games: [Game]) {
  outcomes = earshot.play_all(arena, games)
  tags = outcomes.flat_map(outcome => outcome.tags)
  all_ticks = games.sum(game => game.ticks)
  Console.print("\n{games.size} games had {tags.size} tags. The least time as it wins.")
  print_row(["robot", "time as it", "tags made"])
  for robot, player in Player.all {
    share = 100 * outcomes.sum(outcome => outcome.ticks_as_it[robot]) / all_ticks
    print_row([player.name, "{share}%", "{tags.count(tag => tag.tagger == robot)}"])
  }
}

fn print_row(cells: [Text]) {
  Console.print(cells.map(cell => cell.pad_start(11)).join(""))
}
