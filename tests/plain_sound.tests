// A slow, plain version of the rules of sound. It shares no code with the engine.

pub type Spot = (Int, Int)

// Clockwise from north.
pub const compass: [Spot; 8] = [
  (0, -1),
  (1, -1),
  (1, 0),
  (1, 1),
  (0, 1),
  (-1, 1),
  (-1, 0),
  (-1, -1),
]

pub fn neighbor(spot: Spot, heading: Int) -> Spot {
  (dx, dy) = compass[heading.floor_mod(8)]
  (spot.0 + dx, spot.1 + dy)
}

// `journeys` has the length of the best path from one spot to another, and the rugs on it.
pub type Room { pub readonly symbols: Map<Spot, u8>, journeys: Map<(Spot, Spot), (Int, Int)> }

pub fn Room.new(drawing: Str) -> Room {
  var room = Room { symbols: Map(), journeys: Map() }
  for y, row in drawing.lines() {
    for x, symbol in row.bytes {
      if symbol != '#' { room.symbols[(x, y)] = symbol }
    }
  }

  for start in room.symbols.keys() {
    room.journeys[(start, start)] = (0, Int(room.is_rug(start)))
    var improved = Deque<Spot>()
    improved.push_back(start)
    while improved.pop_front() is some(spot) {
      (length, rugs) = room.journeys[(start, spot)]
      for heading in 0..8 {
        next = neighbor(spot, heading)
        if not room.has_no_wall(spot, next) { continue }
        longer = (length + step_length(heading), rugs + Int(room.is_rug(next)))
        if room.journeys.get((start, next)) is some(known) and known <= longer { continue }
        room.journeys[(start, next)] = longer
        improved.push_back(next)
      }
    }
  }

  room
}

fn step_length(heading: Int) -> Int {
  if heading % 2 == 0 { 5 } else { 7 }
}

pub fn Room.is_rug(self, spot: Spot) -> Bool { @symbols.get(spot) == '~' }

pub fn Room.has_no_wall(self, a: Spot, b: Spot) -> Bool {
  [a, b, (a.0, b.1), (b.0, a.1)].all(spot => @symbols.has(spot))
}

fn Room.length(self, from: Spot, to: Spot) -> Int? { (try @journeys.get((from, to))).0 }

pub fn Room.delay(self, from: Spot, to: Spot) -> Int? { (try @length(from, to)).ceil_div(10) }

// The fans' powers are kept to four figures, with 1000 for 0 dB.
fn power(level: Int) -> Int {
  figures = (1000.0 * 10.0.pow(F64(level % 10) / 10.0)).round()
  (figures.to_int() else panic("it's below 10,000")) * 10.pow(level / 10)
}

const power_by_level: List<Int> = List.filled_by(150, level => power(level))

fn decibels(amount: Int) -> Int {
  var level = 0
  while power_by_level[level + 1] <= amount { level += 1 }
  level
}

// By distance, by walls and by rugs.
pub fn Room.losses(self, from: Spot, to: Spot) -> (Int, Int, Int) {
  (length, rugs) = @journeys[(from, to)]
  (across, down) = ((from.0 - to.0).abs(), (from.1 - to.1).abs())
  direct = 7 * min(across, down) + 5 * (across - down).abs()
  by_distance = 20.0 * max(F64(length) / 5.0, 1.0).log10()
  by_walls = 10.0 * F64(1 + length - direct).log10()
  (rounded_down(by_distance), rounded_down(by_walls), rugs)
}

fn rounded_down(loss: F64) -> Int { loss.floor().to_int() else panic("a loss is finite") }

pub fn Room.loss(self, from: Spot, to: Spot) -> Int {
  (distance, walls, rugs) = @losses(from, to)
  distance + walls + rugs
}

// It has to have a path. A step will do if the best path can still be had after it.
pub fn Room.way(self, from: Spot, to: Spot) -> List<Spot> {
  var spots: List<Spot> = [from], length = 0, rugs = 0, here = from
  while here != to {
    rugs += Int(@is_rug(here))
    heading = [0, 1, 2, 3, 4, 5, 6, 7].find_where(heading => {
      next = neighbor(here, heading)
      if not @has_no_wall(here, next) { return false }
      rest = @journeys[(next, to)]
      (length + step_length(heading) + rest.0, rugs + rest.1) == @journeys[(from, to)]
    }) else panic("some step will do")

    length += step_length(heading)
    here = neighbor(here, heading)
    spots.push(here)
  }

  spots
}

// How loud a sound is at an ear that points in some direction. It has to have a path.
pub fn Room.level(self, loudness: Int, from: Spot, to: Spot, ear: Int) -> Int {
  max(loudness - @loss(from, to) - @shadow(from, to, ear), 0)
}

pub fn Room.shadow(self, from: Spot, to: Spot, ear: Int) -> Int {
  length = @journeys[(from, to)].0
  var shadow = if from == to { 0 } else { 99 }
  for bearing in 0..8 {
    next = neighbor(to, bearing)
    if @has_no_wall(to, next) and @length(from, next) == length - step_length(bearing) {
      angle = min((bearing - ear).floor_mod(8), (ear - bearing).floor_mod(8))
      shadow = min(shadow, [0, 2, 5, 8, 10][angle])
    }
  }

  shadow
}

pub fn Room.hum(self, to: Spot, ear: Int, tick: Int) -> Int {
  var total = 0
  for from, symbol in @symbols {
    if symbol.is_digit() and @delay(from, to) is some(delay) and delay <= tick {
      level = @level(10 * Int(symbol - '0'), from, to, ear)
      if level > 0 { total += power_by_level[level] }
    }
  }

  decibels(total)
}
