// The arena and the four players that the demo and the benchmark share.
import earshot { Game, Place, Program, Robot }

pub const drawing: Str = embed "classroom.txt"

pub table Player | source: Str {
  lurker         | lurker_source
  rusher         | rusher_source
  stalker        | stalker_source
  trickster      | trickster_source
}

const lurker_source: Str = embed "robots/lurker.txt"
const rusher_source: Str = embed "robots/rusher.txt"
const stalker_source: Str = embed "robots/stalker.txt"
const trickster_source: Str = embed "robots/trickster.txt"

const starts = [
  Place { x: 8, y: 2 },
  Place { x: 14, y: 7 },
  Place { x: 21, y: 5 },
  Place { x: 26, y: 2 },
]

// The robots are in the order of `Player.all`. They take turns at each start, and at being it
// first.
pub fn tournament(game_count: Size, ticks: Size) -> List<Game> {
  programs = Player.all.map(player => Program.load(earshot.assemble(player.source)))
  List.filled_by(game_count, seed => {
    robots = List.filled_by(4, robot => Robot {
      program: programs[robot],
      place: starts[(robot + seed / 4) % 4],
    })

    Game { robots, ticks, first_it: seed % 4, seed }
  })
}
