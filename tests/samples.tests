// Makes up arenas, programs and games from a seed.
import earshot { Direction, Game, Place, Program, Robot }
import random { Rng }
import ./plain_sound { Spot }

// Walls divide the floor into pens, so that each robot has few others to hear.
pub const pens = "{"..~.#".repeat(8)}\n{".3..#".repeat(8)}\n{"#".repeat(40)}\n".repeat(8)

// Some are long and thin, so that delays are long, and some are small, so that robots meet.
pub fn any_drawing(edit rng: Rng) -> Text {
  width = rng.between(1, 24)
  height = rng.between(1, min(48 / width, 8))
  walls = rng.below(4)
  drawing_of(edit rng, width, height, walls)
}

// About `walls` in 16 of the tiles are walls, but never the first.
pub fn drawing_of(edit rng: Rng, width: Int, height: Int, walls: Int) -> Text {
  var drawing = ""
  for y in 0..height {
    for x in 0..width {
      roll = rng.below(16)
      drawing.add(
        if roll < walls and (x, y) != (0, 0) {
          "#"
        } else if roll >= 13 {
          "~"
        } else if rng.below(30) == 0 {
          "{rng.between(1, 9)}"
        } else {
          "."
        }
      )
    }

    drawing.add("\n")
  }

  drawing
}

pub fn place_of(spot: Spot) -> Place { Place { x: spot.0, y: spot.1 } }

pub data Entrant { bytes: List<u8>, spot: Spot, heading: Int }

pub data Sample {
  drawing: Text,
  entrants: List<Entrant>,
  ticks: Size,
  first_it: Size,
  seed: Int,
  freeze_ticks: u8,
}

pub fn Sample.game(self) -> Game {
  robots = @entrants.map(entrant => Robot {
    program: Program.load(entrant.bytes),
    place: place_of(entrant.spot),
    heading: Direction.all[entrant.heading],
  })

  Game { robots, ticks: @ticks, first_it: @first_it, seed: @seed, freeze_ticks: @freeze_ticks }
}

pub fn any_sample(seed: Int) -> Sample {
  var rng = random.new(seed)
  drawing = any_drawing(edit rng)
  count = rng.between(2, 6)
  sample_on(edit rng, drawing, count, seed, ticks: 120)
}

// It has fewer robots than `count` if there isn't room for them.
pub fn sample_on(edit rng: Rng, drawing: Str, count: Size, seed: Int, ticks: Size) -> Sample {
  var spots = List<Spot>()
  for y, row in drawing.lines() {
    for x, symbol in row.bytes {
      if symbol != '#' { spots.push((x, y)) }
    }
  }

  var entrants = List<Entrant>()
  for spot in rng.sample(spots, count) {
    entrants.push(Entrant { bytes: any_program(edit rng), spot, heading: rng.below(8) })
  }

  first_it = rng.below(entrants.size)
  Sample { drawing, entrants, ticks, first_it, seed, freeze_ticks: u8(rng.below(12)) }
}

// Drives about at full speed, and chirps a number that depends on all of its sensors, so that a
// wrong reading shows in the replay.
const wanderer = """
  mul e left_ear 3
  sub e e right_ear
  add e e left_threshold
  sub e e right_threshold
  add e e frozen
  add e e clock
  add e e on_rug
  sub e e is_it
  div f e 30
  mul f f 30
  sub e e f
  add chirp e 68
  set left_wheel 7
  set right_wheel 7
  if_equal bumped 0 onward
  set right_wheel -7
  onward:
  """

// Most begin with the wanderer, since robots with wholly random programs seldom get anywhere.
fn any_program(edit rng: Rng) -> List<u8> {
  var bytes = if rng.below(4) > 0 { earshot.assemble(wanderer) } else { List<u8>() }
  extra = rng.below(12)
  count = bytes.size / 4 + extra
  for _ in 0..extra {
    opcode = rng.below(15)
    var operands = [any_value(edit rng), any_value(edit rng), any_value(edit rng)]
    match opcode {
      0 => operands[0] = u8.wrap(rng.between(-1, 40))
      1..=8 => operands[0] = any_writable(edit rng)
      9 => operands[0] = u8(rng.between(0, count))
      14 => {
        operands[0] = u8.wrap(rng.between(-1, 40))
        if rng.below(2) == 0 { operands[1] = u8(rng.between(20, 90)) }
      }
      else => operands[2] = u8(rng.between(0, count))
    }

    bytes.push(u8(opcode))
    bytes.extend(operands)
  }

  bytes
}

fn any_writable(edit rng: Rng) -> u8 { [u8(0x80), 0x81, 0x8f, 0x90, 0x91, 0x92][rng.below(6)] }

fn any_value(edit rng: Rng) -> u8 {
  match rng.below(4) {
    0 => any_writable(edit rng)
    1 => u8(rng.between(0x93, 0x9b))
    2 => u8.wrap(rng.between(-7, 7))
    else => u8(rng.below(256))
  }
}
