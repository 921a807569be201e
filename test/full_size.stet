// Runs what the ordinary tests can't: real threads, and the largest arenas that are taken by
// default.
import earshot { Arena, Game }
import ../demo/classroom
import ../tests/helpers { forward, robot }
import ./checks { check }

fn main() {
  threads_change_nothing()
  chirp_crosses_the_longest_corridor()
  every_tile_has_a_fan_and_a_robot()
  long_game_stays_quiet()
  chirps_keep_time_as_the_ticks_wrap()
  one_chirp_wakes_part_of_a_full_arena()
  longest_snoozes_keep_time()
}

fn threads_change_nothing() {
  arena = Arena.parse(classroom.drawing)
  games = classroom.tournament(200, 500)
  one_by_one = games.map(game => earshot.record(arena, game))
  check(earshot.record_all(arena, games) == one_by_one, "a batch's replays differ")
  outcomes = one_by_one.map(replay => replay.outcome)
  check(earshot.play_all(arena, games) == outcomes, "a batch's outcomes differ")
}

// 4,095 tiles take 2,048 ticks, and lose 72 dB. The right ear's shadow takes 2 more.
fn chirp_crosses_the_longest_corridor() {
  arena = Arena.parse(".".repeat(4096))
  robots = [robot(0, 0), robot(4095, 0, "set chirp 100\nrest: wait 127\njump rest")]
  heard =
    earshot.record(arena, Game { robots, ticks: 10_000 }).of(0).map(frame => frame.right.heard())
  check(heard[1 + 2048] == 26 and heard.count(level => level > 0) == 1, "the far chirp is wrong")
}

fn every_tile_has_a_fan_and_a_robot() {
  arena = Arena.parse("{"9".repeat(64)}\n".repeat(64))
  robots = List.filled_by(4096, id => robot(id % 64, id / 64, forward))
  replay = earshot.record(arena, Game { robots, ticks: 6, freeze_ticks: 0 })
  for id, frame in replay.at(5) {
    check(frame.place() == robots[id].place, "a robot moved in a full arena")
    check(frame.left.is_masked() and frame.left.threshold > 90, "the fans didn't mask a neighbor")
  }

  check(replay.outcome.tags.size == 6, "a full arena should have a tag in each tick")
}

// Delays and the robots' clocks are 16 bits, and this outlasts both.
fn long_game_stays_quiet() {
  robots = [robot(0, 0), robot(2, 0, "set chirp 100")]
  frames = earshot.record(Arena.parse(".#9"), Game { robots, ticks: 200_000 }).of(0)
  check(
    frames.all(frame => frame.left.arrived == 0 and frame.left.threshold == 20),
    "a wall leaked",
  )
}

// The air counts ticks in 16 bits. A chirp in every hundredth tick takes 300 to go round the wall,
// so three are on their way each time that the count wraps.
fn chirps_keep_time_as_the_ticks_wrap() {
  corridor = ".".repeat(300)
  arena = Arena.parse("{corridor}\n{"#".repeat(299)}.\n{corridor}")
  robots = [robot(0, 0), robot(0, 2, "top: set chirp 100\nwait 100\njump top")]
  for tick, frame in earshot.record(arena, Game { robots, ticks: 140_000 }).of(0) {
    is_due = tick > 300 and tick % 100 == 1
    check((frame.right.arrived > 0) == is_due, "a chirp is early or late at tick {tick}")
  }
}

// A woken robot starts a wheel, which makes its motors 2 dB louder, and too quiet to wake another.
fn one_chirp_wakes_part_of_a_full_arena() {
  arena = Arena.parse("{".".repeat(64)}\n".repeat(64))
  robots = List.filled_by(4096, id => {
    source = if id == 0 { "set chirp 100" } else { "snooze 127 66\nset left_wheel 1" }
    robot(id % 64, id / 64, "{source}\nwait 127")
  })

  replay = earshot.record(arena, Game { robots, ticks: 48 })
  var woken = 0
  for id in 1..robots.size {
    frames = replay.of(id)
    heard_at = frames.find_where(frame => max(frame.left.heard(), frame.right.heard()) >= 66)
    started_at = frames.find_where(frame => frame.noise > 44)
    check(started_at == heard_at.map(tick => tick + 1), "robot {id} woke at the wrong time")
    woken += Int(started_at is not none)
  }

  check(0 < woken < robots.size - 1, "the chirp should wake some robots and not others")
}

// Two snoozes of 32,767 ticks run out, and a chirp of tick 70,001 ends the third, two ticks later.
fn longest_snoozes_keep_time() {
  snoozer =
    robot(0, 0, "mul a 64 64\nmul a a 8\nsub a a 1\ntop: snooze a 60\nset chirp 70\njump top")
  chirper = robot(4, 0, "mul a 100 100\n{"wait a\n".repeat(7)}set chirp 80\nwait a")
  replay = earshot.record(Arena.parse("....."), Game { robots: [snoozer, chirper], ticks: 80_000 })
  for tick, frame in replay.of(0) {
    is_due = tick is 32_768 | 65_535 | 70_004
    check((frame.noise == 70) == is_due, "a snooze is short or long at tick {tick}")
  }
}
