// Makes up the arenas, programs and games that schools might enter in a league.
import earshot { Arena, Direction, Game, Place, Program, Robot }
import random { Rng }

// A walled room with inner walls that have doors, some rugs, and two to eight fans.
pub fn any_drawing(edit rng: Rng, width: Size, height: Size) -> Text {
  var rows = List.filled(height, List.filled(width, u8('#')))
  paint(edit rows, 1, 1, width - 2, height - 2, '.')
  for _ in 0..2 + width * height / 250 {
    (x, y) = (rng.between(1, width - 6), rng.between(1, height - 4))
    paint(edit rows, x, y, rng.between(2, 6), rng.between(2, 4), '~')
  }

  for _ in 0..2 + width * height / 300 {
    (x, y) = (rng.between(3, width - 4), rng.between(2, height - 3))
    if rng.below(2) == 0 {
      length = rng.between(5, width / 2)
      paint(edit rows, x, y, length, 1, '#')
      paint(edit rows, x + rng.below(length), y, 2, 1, '.')
    } else {
      length = rng.between(4, height / 2 + 2)
      paint(edit rows, x, y, 1, length, '#')
      paint(edit rows, x, y + rng.below(length), 1, 2, '.')
    }
  }

  for _ in 0..rng.between(2, 8) {
    (x, y) = (rng.between(1, width - 2), rng.between(1, height - 2))
    paint(edit rows, x, y, 1, 1, '0' + u8(rng.between(3, 7)))
  }

  rows.map(row => row.utf8_lossy()).join("\n")
}

// Fills as much of a rectangle as is inside the outer walls.
fn paint(edit rows: [List<u8>], left: Int, top: Int, width: Int, height: Int, symbol: u8) {
  for y in top..min(top + height, rows.size - 1) {
    for x in left..min(left + width, rows[y].size - 1) { rows[y][x] = symbol }
  }
}

// A program of 15 to 120 instructions, put together from habits like those of the demo's players.
pub fn any_program(edit rng: Rng) -> Program {
  wanted = rng.between(15, 120)
  loop {
    var source = habit(edit rng, 0, "bump"), size = 0
    for part in 0..40 {
      source += habit(edit rng, rng.between(1, 11), "part{part}")
      size = earshot.assemble("{source}end:").size / 4
      if size >= wanted { break }
    }

    if size <= 120 { return Program.load(earshot.assemble("{source}end:")) }
  }
}

// Each habit's labels begin with `name`, and it goes on to the next habit if it doesn't apply.
fn habit(edit rng: Rng, kind: Int, name: Str) -> Text {
  speed = rng.between(3, 7)
  spin = if rng.below(2) == 0 { 7 } else { -7 }
  loud = rng.between(30, 58)
  pause = rng.between(2, 9)
  role = rng.below(2)
  lines = match kind {
    0 => "if_equal bumped 0 {name}; set left_wheel {spin}; set right_wheel {-spin}; random b 4;"
      + "add b b 2; wait b; set left_wheel {speed}; set right_wheel {speed}; jump end"
    1 => "if_equal is_it 0 {name}; sub a left_ear right_ear; mul a a 2; sub left_wheel 7 a;"
      + "add right_wheel 7 a; jump end"
    2 => "if_equal is_it 1 {name}; max b left_ear right_ear; if_less b {loud} {name};"
      + "sub a right_ear left_ear; sub left_wheel {speed} a; add right_wheel {speed} a; jump end"
    3 => "if_equal is_it 1 {name}; set c {speed}; sub a left_threshold right_threshold;"
      + "max b left_threshold right_threshold; if_less b {loud} {name}_go; set c 0; set a 0;"
      + "{name}_go: sub left_wheel c a; add right_wheel c a"
    4 => "max b left_ear right_ear; if_less b {loud} {name}; set chirp {rng.between(70, 100)};"
      + "set left_wheel -7; set right_wheel -7; wait {pause + 3}; jump end"
    5 => "add d d 1; if_less d {rng.between(10, 60)} {name}; set d 0;"
      + "set chirp {rng.between(60, 100)}"
    6 => "if_equal is_it {role} {name}; set left_wheel 0; set right_wheel 0; wait 1;"
      + "sub a left_ear right_ear; if_less a -2 {name}_right; if_less a 3 {name}_dash;"
      + "set left_wheel -7; set right_wheel 7; wait 2; jump {name}_dash;"
      + "{name}_right: set left_wheel 7; set right_wheel -7; wait 2;"
      + "{name}_dash: set left_wheel 7; set right_wheel 7; wait {pause}"
    7 => "random c {rng.between(8, 40)}; if_not_equal c 0 {name}; set left_wheel {spin};"
      + "set right_wheel {-spin}; wait 2; set left_wheel {speed}; set right_wheel {speed}"
    8 => "set left_wheel {speed}; set right_wheel {speed}; if_equal on_rug 0 {name};"
      + "set left_wheel 7; set right_wheel 7"
    9 => "add f left_ear right_ear; sub g f e; set e f; if_at_least g -3 {name};"
      + "set left_wheel {spin}; set right_wheel 0; wait {pause}; jump end"
    10 => "if_equal frozen 0 {name}; set chirp {rng.between(50, 90)}; wait frozen; jump end"
    else => "if_equal is_it {role} {name}; sub a left_ear right_ear; div a a 2; min a a 3;"
      + "max a a -3; sub left_wheel {speed} a; add right_wheel {speed} a; jump end"
  }

  "{lines.replace(";", "\n")}\n{name}:\n"
}

// A game of 1,000 ticks, with its own seed, starts and line-up.
pub fn any_game(edit rng: Rng, arena: Arena, programs: [Program], fewest: Int, most: Int) -> Game {
  count = rng.between(fewest, most)
  var robots = List<Robot>()
  while robots.size < count {
    place = Place { x: rng.below(arena.width()), y: rng.below(arena.height()) }
    if arena.tile(place) is :wall or robots.any(robot => robot.place == place) { continue }
    program = programs[rng.below(programs.size)]
    robots.push(Robot { program, place, heading: Direction.all[rng.below(8)] })
  }

  Game { robots, ticks: 1000, first_it: rng.below(count), seed: rng.below(1 << 40) }
}
