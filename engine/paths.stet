// The shortest path between every two open tiles, worked out once for a floor, so that a game only
// has to look up what a sound's path does to it.
import parallel
import ./floor { Floor, Place, TileId }
import ./survey { Link, Survey, group_size }

// An open tile's number in the table. Spots that are close in number are close on the floor.
pub type Spot = u16

// The bearings are the directions in which the listener could set off along a shortest path.
// The loss and the bearings each fit in a byte.
pub data Route { delay: u16, loss: u16, bearings: u16 }

// A path is the same both ways, so `links` has it only once, under the group of its higher spot. A
// group's part has a row for each spot up to the group's last, and a row fills one cache line.
//
// Few floors have a delay that needs a second byte. Those bytes are kept by group in `overflows`,
// where a group that has none has an empty list.
pub type Paths {
  spots: List<Spot>,
  pub readonly tiles: List<TileId>,
  pub readonly links: List<Link>,
  overflows: List<List<u8>>,
  pub readonly longest_delay: u16,
}
  claim every link in @links { link.delay_and_loss & 255 <= @longest_delay }
  claim every bytes in @overflows {
    every high in bytes { 256 * high <= @longest_delay }
  }

// Each open tile has a spot of its own, and each spot is an open tile's.
pub spec fn Paths.numbers(self, floor: Floor) -> Bool {
  lists_open_tiles(@tiles, floor)
    and @spots.size == floor.tiles.size
    and every spot, tile in @tiles { @spots[tile] == spot }
}

spec fn lists_open_tiles(tiles: [TileId], floor: Floor) -> Bool {
  (every id in tiles { id < floor.tiles.size and floor.tiles[id] is not :wall })
    and every id, tile in floor.tiles { tile is :wall or tiles.has(u16(id)) }
}

spec fn has_no_repeats(tiles: [TileId]) -> Bool {
  every later in 0..tiles.size {
    every at in 0..later { tiles[at] != tiles[later] }
  }
}

pub fn Paths.new(floor: Floor) -> Paths {
  claim result.numbers(floor)

  tiles = open_tiles_in_strips(floor)
  var spots = List.filled(floor.tiles.size, Spot(0))
  for spot, tile in tiles {
    invariant spots.size == floor.tiles.size
      and every done in 0..spot { spots[tiles[done]] == done }

    spots[tile] = u16(spot)
  }

  survey = Survey.new(floor)
  group_count = tiles.size.ceil_div(group_size)
  bounds = List.filled_by(group_count + 1, group => start_of(group))

  // Spare room would count toward a caller's limit on memory. Asking for half first lets the table
  // take over the block of a smaller one that has been dropped, and grow it. The runtime would
  // otherwise keep that block beside it.
  var links = List<Link>()
  links.reserve_exact(start_of(group_count) / 2)
  links.reserve_exact(start_of(group_count))
  links.grow_to(start_of(group_count), Link { delay_and_loss: 0, bearings: 0 })
  findings = parallel.map_parts(edit links, bounds, (group, edit part) => {
    first = group * group_size
    end = min(first + group_size, tiles.size)
    survey.link(tiles[first..end], tiles[..end], edit part)
  })

  prove every group, found in findings {
    every at in bounds[group]..bounds[group + 1] {
      links[at].delay_and_loss & 255 <= found.longest_delay
    }
  }

  longest_delay = findings.map(found => found.longest_delay).max() else 0
  prove every found in findings { found.longest_delay <= longest_delay }
  prove every group in 0..=group_count {
    every at in 0..bounds[group] { links[at].delay_and_loss & 255 <= longest_delay }
  }

  Paths { spots, tiles, links, overflows: findings.map(found => found.overflows), longest_delay }
}

// Goes along strips of four rows, a column at a time, so that a group is about four tiles square.
fn open_tiles_in_strips(floor: Floor) -> List<TileId> {
  claim lists_open_tiles(result, floor) and has_no_repeats(result)

  var tiles = List<TileId>()
  for strip in 0..floor.height.ceil_div(4) {
    top = 4 * strip
    for x in 0..floor.width {
      for y in top..min(top + 4, floor.height) {
        invariant has_listed(tiles, floor, top, x, y)

        id = floor.id(Place { x, y })
        if floor.tiles[id] is not :wall { tiles.push(id) }
      }
    }
  }

  tiles
}

// The list has the open tiles that come before x and y, in the strip that begins at row `top`.
spec fn has_listed(tiles: [TileId], floor: Floor, top: Int, x: Int, y: Int) -> Bool {
  has_no_repeats(tiles) and every id: TileId {
    at = floor.place(id)
    is_before = at.y < top or (at.y < top + 4 and (at.x < x or (at.x == x and at.y < y)))
    tiles.has(id) == (id < floor.tiles.size and floor.tiles[id] is not :wall and is_before)
  }
}

inline fn start_of(group: Int) -> Int { group * (group + 1) * (group_size * group_size / 2) }

// The tile has to be open.
pub fn Paths.spot(self, tile: TileId) -> Spot { @spots[tile] }

pub spec fn Paths.spot_at(self, floor: Floor, place: Place) -> Spot {
  @spots.get(place.y * floor.width + place.x) else 0
}

pub spec fn Paths.has_path(self, a: Spot, b: Spot) -> Bool {
  a == b or (@links.get(link_between(a, b)) is some(link) and link.bearings != 0)
}

pub fn Paths.connects(self, listener: Spot, source: Spot) -> Bool {
  claim if result { @has_path(listener, source) }

  listener == source or @route(listener, source).bearings != 0
}

inline fn group_of(a: Spot, b: Spot) -> Int { max(a, b) / group_size }

inline fn place_in_group(a: Spot, b: Spot) -> Int {
  Int(min(a, b)) * group_size + max(a, b) % group_size
}

// Where two spots' link is in `links`.
pub inline fn link_between(a: Spot, b: Spot) -> u32 {
  u32(start_of(group_of(a, b)) + place_in_group(a, b))
}

pub inline fn Paths.has_overflows(self) -> Bool { @longest_delay > 255 }

// The part of a delay that doesn't fit in its link.
pub fn Paths.overflow(self, a: Spot, b: Spot) -> u16 {
  claim result == @high_delay(a, b)

  bytes = @overflows[group_of(a, b)]
  if bytes.is_empty() { 0 } else { u16(bytes[place_in_group(a, b)]) << 8 }
}

// Of a route's three parts, only the delay can overflow its link.
pub inline fn delay_of(link: Link, overflow: u16) -> u16 {
  claim if overflow % 256 == 0 { result == overflow + (link.delay_and_loss & 255) }

  (link.delay_and_loss & 255) | overflow
}

pub inline fn loss_of(link: Link) -> u16 { link.delay_and_loss >> 8 }

// And only the bearings depend on which end the listener is at.
pub inline fn bearings_of(link: Link, listener: Spot, source: Spot) -> u16 {
  (link.bearings >> if listener > source { 8 } else { 0 }) & 255
}

// The two parts of a delay, as the table has them.
pub spec fn Paths.low_delay(self, a: Spot, b: Spot) -> u16 {
  claim result <= min(@longest_delay, 255)

  if @links.get(link_between(a, b)) is some(link) { link.delay_and_loss & 255 } else { 0 }
}

pub spec fn Paths.high_delay(self, a: Spot, b: Spot) -> u16 {
  claim result <= @longest_delay and result % 256 == 0

  bytes = @overflows.get(group_of(a, b)) else return 0
  256 * u16(bytes.get(place_in_group(a, b)) else 0)
}

// The ticks that a sound takes, which is what `Arena.sound_path` tells a player.
pub spec fn Paths.delay(self, listener: Spot, source: Spot) -> Int {
  @high_delay(listener, source) + @low_delay(listener, source)
}

// The decibels that it loses before the listener's shadow, which is what that tells a player too.
pub spec fn Paths.loss(self, listener: Spot, source: Spot) -> u16 {
  if @links.get(link_between(listener, source)) is some(link) {
    link.delay_and_loss >> 8
  } else {
    0
  }
}

// The answer means nothing unless the two spots are connected.
pub fn Paths.route(self, listener: Spot, source: Spot) -> Route {
  claim result.delay == @delay(listener, source) and result.loss == @loss(listener, source)

  link = @links[link_between(listener, source)]
  Route {
    delay: delay_of(link, @overflow(listener, source)),
    loss: loss_of(link),
    bearings: bearings_of(link, listener, source),
  }
}
