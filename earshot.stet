// Robot Hide and Listen: blind, byte-programmed robots play tag by ear.
//
//     arena = earshot.Arena.parse("........\n..####..\n~~.....6")
//     program = earshot.Program.load(earshot.assemble("set left_wheel 7\nset right_wheel 7"))
//     robots = [
//       earshot.Robot { program, place: earshot.Place { x: 0, y: 0 }, heading: :east },
//       earshot.Robot { program, place: earshot.Place { x: 7, y: 0 }, heading: :west },
//     ]
//
//     outcome = earshot.play(arena, earshot.Game { robots, ticks: 100 })
//
// README.md has the rules of the game, and the robots' instructions.

pub module

import ./engine/arena as arenas
import ./engine/assembler
import ./engine/delivery
import ./engine/ears
import ./engine/floor
import ./engine/game as games
import ./engine/loader
import ./engine/program
import ./engine/question
import ./engine/reception
import ./engine/replay
import ./engine/study as studies
import ./engine/way

pub type Arena = arenas.Arena
pub type SoundPath = arenas.SoundPath
pub type Way = way.Way
pub type Tile = floor.Tile
pub type TileCount = floor.TileCount
pub type Place = floor.Place
pub type Direction = floor.Direction
pub type DrawingError = floor.DrawingError

pub type Program = loader.Program
pub type ProgramError = program.ProgramError
pub type Fault = program.Fault
pub type AssemblyError = assembler.AssemblyError
pub type Mistake = assembler.Mistake

pub type Robot = games.Robot
pub type Game = games.Game
pub type GameError = games.GameError
pub type BatchError = games.BatchError

pub type Tag = replay.Tag
pub type Outcome = replay.Outcome
pub type Replay = replay.Replay
pub type Frame = replay.Frame
pub type Hearing = ears.Hearing

pub type Study = studies.Study
pub type QuestionError = question.QuestionError
pub type Reception = reception.Reception
pub type Threshold = reception.Threshold
pub type Masker = reception.Masker
pub type Arrival = reception.Arrival
pub type Noise = reception.Noise
pub type NoiseAtEar = reception.NoiseAtEar
pub type Fate = reception.Fate
pub type FanSound = reception.FanSound
pub type FanAtEar = reception.FanAtEar
pub type Delivery = delivery.Delivery
pub type Journey = delivery.Journey
pub type Tally = delivery.Tally
pub type EarTally = delivery.EarTally

// Turns a program's text into bytes that `Program.load` accepts.
pub fn assemble(source: Str) -> List<u8> fails AssemblyError { assembler.assemble(source) }

// Plays a game, and returns its tags and scores. The same game always has the same outcome.
pub fn play(arena: Arena, game: Game) -> Outcome fails GameError { games.play(arena, game) }

// Plays a game, and also returns where each robot was and what it heard, in 12 bytes for each tick.
pub fn record(arena: Arena, game: Game) -> Replay fails GameError { games.record(arena, game) }

// Records a game, and returns a study that has its replay and can explain each of its sounds. The
// study borrows the arena.
pub fn study(arena: read Arena, game: Game) -> Study fails GameError {
  from arena

  games.study(arena, game)
}

// Plays many games on all cores, and returns their outcomes in the same order.
pub fn play_all(arena: Arena, batch: [Game]) -> List<Outcome> fails BatchError {
  games.play_all(arena, batch)
}

// Records many games on all cores, and returns their replays in the same order.
pub fn record_all(arena: Arena, batch: [Game]) -> List<Replay> fails BatchError {
  games.record_all(arena, batch)
}
