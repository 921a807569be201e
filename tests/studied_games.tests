// Studies of generated games, against the plain version and against the rules that must hold.
import earshot { Arena, Arrival, Delivery, Hearing, NoiseAtEar, Threshold }
import random
import ./plain_game
import ./plain_sound { Room }
import ./plain_study
import ./samples { Sample }

fn expect_plain_study(sample: Sample) {
  (arena, room) = (Arena.parse(sample.drawing), Room.new(sample.drawing))
  study = earshot.study(arena, sample.game())
  (replay, scenes) = plain_game.play(sample)
  expect study.replay == replay
  expected = plain_study.answers(room, scenes)
  robots = List.filled_by(sample.entrants.size, robot => robot)
  for at, scene in scenes {
    (robot, tick) = (scene.own.maker, scene.own.tick)
    expect (robot, tick, study.reception(robot, tick)) == (robot, tick, expected.receptions[at])
    expect study.deliveries(robot, tick) == robots.filter(other => other != robot).map(other => {
      Delivery { robot: other, journey: expected.journeys[(other, robot, tick)] }
    })
  }

  for robot in robots {
    for source in robots.filter(source => source != robot) {
      expect study.tally(robot, source) == expected.tally(robot, source, sample.ticks)
    }
  }
}

test "a study says just what the plain version does" (seed: Int) {
  set_time_limit(120s)
  expect_plain_study(samples.any_sample(seed))
}

test "so does one whose robots fill more than one page" {
  set_time_limit(120s)
  var rng = random.new(2)
  expect_plain_study(samples.sample_on(edit rng, samples.pens, 270, seed: 2, ticks: 6))
}

fn expect_agreement(hearing: Hearing, threshold: Threshold, noises: [NoiseAtEar], is_asleep: Bool) {
  loudest = noises.map(noise => noise.level).max() else 0
  expect hearing == Hearing { arrived: loudest, threshold: threshold.level() }

  // What's called heard is just what the program was told.
  told = if is_asleep { 0 } else { hearing.heard() }
  expect noises.all(noise => (noise.fate is :heard) == (noise.level == told and told > 0))
}

test "a study has the recorded replay, agrees with it, and lists no noise early" (seed: Int) {
  set_time_limit(120s)
  sample = samples.any_sample(seed)
  arena = Arena.parse(sample.drawing)
  (study, replay) = (earshot.study(arena, sample.game()), earshot.record(arena, sample.game()))
  expect study.replay == replay
  for tick in 0..sample.ticks {
    for robot, frame in replay.at(tick) {
      got = study.reception(robot, tick)
      expect_agreement(frame.left, got.left, got.noises.map(each => each.left), got.is_asleep)
      expect_agreement(frame.right, got.right, got.noises.map(each => each.right), got.is_asleep)
      for arrival in got.noises {
        path = try arena.sound_path(arrival.noise.place, frame.place())
        expect arrival.noise.tick + path.delay <= tick
      }
    }
  }
}

// This sets the two questions against each other, with no plain version.
test "each noise is listed once at each robot that it has come to, and at no other" (seed: Int) {
  set_time_limit(120s)
  sample = samples.any_sample(seed)
  arena = Arena.parse(sample.drawing)
  study = earshot.study(arena, sample.game())
  var listed = List<(Int, Int, Arrival)>(), delivered = List<(Int, Int, Arrival)>()
  for tick in 0..sample.ticks {
    for robot in 0..sample.entrants.size {
      for arrival in study.reception(robot, tick).noises {
        if not arrival.is_drawn_out { listed.push((robot, tick, arrival)) }
      }

      for delivery in study.deliveries(robot, tick) {
        if delivery.journey is :arrived(when, arrival) {
          delivered.push((delivery.robot, when, arrival))
        }
      }
    }
  }

  expect listed == delivered.sorted_by(
    ((robot, tick, arrival)) => (tick, robot, arrival.noise.robot, arrival.noise.tick)
  )
}

// This goes by the study and the program's text alone. Robot 0 snoozes whenever it runs.
test "a snooze ends when its ticks are up or it hears enough, and no sooner" (seed: Int) {
  set_time_limit(120s)
  var sample = samples.any_sample(seed), rng = random.new(seed)
  (x, y) = (rng.between(-2, 30), rng.between(-2, 90))
  sample.entrants[0].bytes =
    earshot.assemble("set left_wheel 7\nset right_wheel 6\ntop: snooze {x} {y}\njump top")
  arena = Arena.parse(sample.drawing)
  study = earshot.study(arena, sample.game())
  var began = 0
  for tick in 1..sample.ticks {
    frame = study.replay.at(tick)[0]
    hears_enough = [frame.left, frame.right].any(ear => ear.arrived >= max(ear.threshold, y))
    ends = tick >= began + x or hears_enough
    expect (tick, study.reception(0, tick).is_asleep) == (tick, not ends)
    if ends { began = tick }
  }
}
