// What a study says of where a robot's noises went.
import ./reception { Arrival, Fate }

// One that arrived has the tick in which it first did. One that's on its way hadn't by the game's
// end.
pub type Journey = arrived(Size, Arrival) | on_its_way | no_path

// What became of a noise at one of the other robots.
pub data Delivery { robot: Size, journey: Journey }

// How many of one robot's noises had each fate at another's ear when they first arrived, and how
// many never did.
pub data EarTally {
  faded: Size = 0,
  masked_by_room: Size = 0,
  masked_by_fans: Size = 0,
  masked_by_own_noise: Size = 0,
  drowned: Size = 0,
  missed: Size = 0,
  heard: Size = 0,
  on_their_way: Size = 0,
  no_path: Size = 0,
}

pub spec fn EarTally.total(self) -> Int {
  masked = @masked_by_room + @masked_by_fans + @masked_by_own_noise
  @faded + masked + @drowned + @missed + @heard + @on_their_way + @no_path
}

pub data Tally { left: EarTally = EarTally {}, right: EarTally = EarTally {} }

internal fn Tally.add(edit self, journey: Journey) {
  claim @left.total() == (old @left).total() + 1 and @right.total() == (old @right).total() + 1

  match journey {
    :arrived(_, arrival) => {
      @left.add(arrival.left.fate)
      @right.add(arrival.right.fate)
    }
    :on_its_way => {
      @left.on_their_way += 1
      @right.on_their_way += 1
    }
    :no_path => {
      @left.no_path += 1
      @right.no_path += 1
    }
  }
}

fn EarTally.add(edit self, fate: Fate) {
  match fate {
    :faded => @faded += 1
    :masked(:room) => @masked_by_room += 1
    :masked(:fans) => @masked_by_fans += 1
    :masked(:own_noise) => @masked_by_own_noise += 1
    :drowned => @drowned += 1
    :missed => @missed += 1
    :heard => @heard += 1
  }
}
