// The layout that lets vectors work on many robots at once.
//
// A heat's robots are kept in pages. A page has a row for each thing that's known of a robot, with
// a lane for each robot, and vector code goes along the rows a block at a time. What only some
// robots need is done for a list of picked lanes, since a branch would often be mispredicted.
//
// A `simd fn` only gets a version for AVX-512 if it does arithmetic on whole blocks, and it may
// lose that by calling another. `stet build -v` lists the ones that have it.

pub const page_size = 256
pub const block_size = 32

pub type Row<T> = [T; page_size]
pub type Lane = u8
pub type LaneCount = Int where 0 <= it <= page_size
pub type Block = Int where 0 <= it < page_size / block_size

// How many of a heat's robots are on one of its pages.
pub fn count_on_page(robots: Size, page: Size) -> LaneCount {
  min(robots - page * page_size, page_size)
}

// A robot's page and lane.
pub inline fn locate(robot: Size) -> (Size, Lane) { (robot / page_size, u8(robot % page_size)) }

pub inline fn block_count(lanes: LaneCount) -> Int { (lanes + block_size - 1) / block_size }

// There's room to write past the last lane, and as much more as makes it whole cache lines, so that
// the rows of a record that holds one stay aligned.
pub data Picks { lanes: [Lane; page_size + 56] = [0; page_size + 56], count: LaneCount = 0 }

// The positions of each byte's set bits, one to a byte.
const positions = tabulate_positions()

fn tabulate_positions() -> [u64; 256] {
  var packed = [u64(0); 256]
  for byte in 0..256 {
    for bit in reverse 0..8 {
      if (byte >> bit) & 1 == 1 { packed[byte] = (packed[byte] << 8) | u64(bit) }
    }
  }

  packed
}

// A bit for each lane of a page.
pub type Marks = [u32; page_size / block_size]

pub const every_lane: Marks = [u32.max_value(); page_size / block_size]

// Marks the lanes that pass a test. It may also mark unused lanes in the last block.
pub inline fn mark(lanes: LaneCount, is_marked: fn(Int) -> Bool) -> Marks {
  var marks = [u32(0); page_size / block_size]
  for block in 0..block_count(lanes) {
    var mask: u32 = 0
    for k in 0..block_size {
      mask |= if is_marked(block * block_size + k) { u32(1) << k } else { 0 }
    }

    marks[block] = mask
  }

  marks
}

// Picks those of the first `lanes` lanes that are marked, eight at a time and with no branch.
pub fn Picks.pick(edit self, lanes: LaneCount, marks: Marks) {
  if lanes <= 8 {
    @count = @put(0, 0, u64(marks[0]) & ((u64(1) << lanes) - 1))
    return
  }

  var count = 0
  for block in 0..block_count(lanes) {
    start = block * block_size
    in_use = u64(marks[block]) & ((u64(1) << min(lanes - start, block_size)) - 1)
    count = @put(count, start, in_use)
    count = @put(count, start + 8, in_use >> 8)
    count = @put(count, start + 16, in_use >> 16)
    count = @put(count, start + 24, in_use >> 24)
  }

  @count = count
}

// Puts the lanes for a mask's low byte after the first `count`, and returns the new count.
inline fn Picks.put(edit self, count: Int, first_lane: Int, mask: u64) -> Int {
  @lanes.store_le64(count, positions[mask & 255] | (u64(first_lane) * 0x0101_0101_0101_0101))
  count + (mask & 255).count_ones()
}

pub inline fn Picks.all(self) -> [Lane] { @lanes[..@count] }
