// How a replay or a study refuses a question about something that isn't in its game.

pub type QuestionError = no_such_robot(Int) | no_such_tick(Int) | same_robot(Int)

QuestionError is Shown {
  fn text(self) -> Text {
    match self {
      :no_such_robot(robot) => "the game has no robot {robot}"
      :no_such_tick(tick) => "the game has no tick {tick}"
      :same_robot(robot) => "robot {robot} can't be tallied with itself"
    }
  }
}

pub fn check_robot(robot: Int, robots: Size) {
  claim succeeds == (0 <= robot < robots)

  if not 0 <= robot < robots { fail QuestionError.no_such_robot(robot) }
}

pub fn check_tick(tick: Int, ticks: Size) {
  claim succeeds == (0 <= tick < ticks)

  if not 0 <= tick < ticks { fail QuestionError.no_such_tick(tick) }
}
