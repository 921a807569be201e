import earshot { Arena }
import ./plain_game
import ./samples

test "a game plays out just as the plain version does" (seed: Int) {
  sample = samples.any_sample(seed)
  arena = Arena.parse(sample.drawing)
  expected = plain_game.record(sample)
  replay = earshot.record(arena, sample.game())
  for tick in 0..sample.ticks { expect (tick, replay.at(tick)) == (tick, expected.at(tick)) }
  expect replay.outcome == expected.outcome
  expect earshot.play(arena, sample.game()) == expected.outcome
}
