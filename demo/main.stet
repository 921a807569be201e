// Shows how sound crosses a classroom, replays the moments before a tag, and holds a tournament.
import earshot { Arena, Game, Hearing, Place, Replay }
import ./classroom { Player }

fn main() { show_all(classroom.tournament(1600, 1000)) }

fn show_all(games: [Game]) {
  arena = Arena.parse(classroom.drawing)
  show_delays(arena, Place { x: 9, y: 1 })
  show_first_tag(arena, earshot.record(arena, games[9]))
  show_scores(arena, games)
}

// Prints the arena, two characters to a tile, with a label on any tile that has one.
fn draw(arena: Arena, label: fn(Place) -> Text?) {
  for y in 0..arena.height() {
    var row = ""
    for x in 0..arena.width() {
      place = Place { x, y }
      symbol = match arena.tile(place) {
        :bare => "  "
        :rug => "~~"
        :wall => "##"
        :fan(_) => "><"
      }

      row.add((label(place) else symbol).pad_start(2))
    }

    Console.print(row)
  }
}

fn show_delays(arena: Arena, from: Place) {
  Console.print("The ticks that a chirp at * takes to get around:")
  draw(arena, place => {
    path = try arena.sound_path(from, place)
    if place == from { "*" } else if place.x % 2 == from.x % 2 { "{path.delay}" } else { none }
  })
}

fn show_first_tag(arena: Arena, replay: Replay) {
  tag = replay.outcome.tags.first() else return Console.print("\nNobody was tagged.")
  tagger = Player.all[tag.tagger]
  Console.print(
    "\nThe {tagger.name} tags the {Player.all[tag.tagged].name} at tick {tag.tick}. Its trail is dotted:"
  )
  trail = replay.of(tag.tagger)[..tag.tick + 1]
  draw(arena, place => {
    if replay.at(tag.tick).find_where(frame => frame.place() == place) is some(robot) {
      return Player.all[robot].name[..1].upper_ascii()
    }

    if trail.any(frame => frame.place() == place) { "." } else { none }
  })

  Console.print("\nWhat the {tagger.name} heard, in dB. A sound in brackets was masked.")
  print_row(["tick", "own noise", "threshold", "left ear", "right ear"])
  for tick in max(tag.tick - 11, 0)..=tag.tick {
    frame = trail[tick]
    thresholds = "{frame.left.threshold} {frame.right.threshold}"
    print_row(["{tick}", "{frame.noise}", thresholds, describe(frame.left), describe(frame.right)])
  }
}

fn describe(ear: Hearing) -> Text {
  if ear.is_masked() { "[{ear.arrived}]" } else { "{ear.heard()} " }
}

fn show_scores(arena: Arena, games: [Game]) {
  outcomes = earshot.play_all(arena, games)
  tags = outcomes.flat_map(outcome => outcome.tags)
  all_ticks = games.sum(game => game.ticks)
  Console.print("\n{games.size} games had {tags.size} tags. The least time as it wins.")
  print_row(["robot", "time as it", "tags made"])
  for robot, player in Player.all {
    share = 100 * outcomes.sum(outcome => outcome.ticks_as_it[robot]) / all_ticks
    print_row([player.name, "{share}%", "{tags.count(tag => tag.tagger == robot)}"])
  }
}

fn print_row(cells: [Text]) {
  Console.print(cells.map(cell => cell.pad_start(11)).join(""))
}
