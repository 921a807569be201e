// The layout that lets vectors work on many robots at once.
//
// A heat's robots are kept in pages. A page has a row for each thing that's known of a robot, with
// a lane for each robot, and vector code goes along the rows a block at a time. What only some
// robots need is done for a list of picked lanes, since a branch would often be mispredicted.
//
// A `simd fn` only gets a version for AVX-512 if it does arithmetic on whole blocks, and it may
// lose that by calling another. `stet build -v` lists the ones that have it.

pub const page_size = 256
pub const block_size = 32

pub type Row<T> = [T; page_size]
pub type Lane = u8
pub type LaneCount = Int where 0 <= it <= page_size
pub type Block = Int where 0 <= it < page_size / block_size

// A robot's page and lane.
pub inline fn locate(robot: Size) -> (Size, Lane) { (robot / page_size, u8(robot % page_size)) }

pub inline fn block_count(lanes: LaneCount) -> Int { (lanes + block_size - 1) / block_size }

// There's room to write past the last lane, and as much more as makes it whole cache lines, so that
// the rows of a record that holds one stay aligned.
pub data Picks { lanes: [Lane; page_size + 56] = [0; page_size + 56], count: LaneCount = 0 }

// Whether these are just the marked lanes of the first `count`, in order.
pub spec fn Picks.are_just(self, count: Int, marks: Marks) -> Bool {
  are_just(@lanes[..@count], count, marks)
}

spec fn are_just(picked: [Lane], count: Int, marks: Marks) -> Bool {
  is_rising(picked)
    and (every lane in picked { lane < count and is_marked(marks, lane) })
    and every lane in 0..count {
      if is_marked(marks, lane) { picked.has(u8(lane)) }
    }
}

// So no lane is there twice.
pub spec fn is_rising(picked: [Lane]) -> Bool {
  every later in 0..picked.size {
    every at in 0..later { picked[at] < picked[later] }
  }
}

// The positions of each byte's set bits, one to a byte.
const positions = tabulate_positions()

fn tabulate_positions() -> [u64; 256] {
  var packed = [u64(0); 256]
  for byte in 0..256 {
    for bit in reverse 0..8 {
      if (byte >> bit) & 1 == 1 { packed[byte] = (packed[byte] << 8) | u64(bit) }
    }
  }

  packed
}

// A bit for each lane of a page.
pub type Marks = [u32; page_size / block_size]

pub const every_lane: Marks = [u32.max_value(); page_size / block_size]

pub spec fn is_marked(marks: Marks, lane: Int) -> Bool {
  0 <= lane < page_size and has_bit(marks[lane / block_size], lane % block_size)
}

// Marks the lanes that pass a test. It may also mark unused lanes in the last block.
pub inline fn mark(lanes: LaneCount, passes: fn(Int) -> Bool) -> Marks {
  claim every lane in 0..lanes { is_marked(result, lane) == passes(lane) }

  var marks = [u32(0); page_size / block_size]
  for block in 0..block_count(lanes) {
    invariant every lane in 0..block * block_size { is_marked(marks, lane) == passes(lane) }

    var mask: u32 = 0
    for k in 0..block_size {
      invariant every bit in 0..block_size {
        has_bit(mask, bit) == (bit < k and passes(block * block_size + bit))
      }

      mask |= if passes(block * block_size + k) { u32(1) << k } else { 0 }
    }

    marks[block] = mask
  }

  marks
}

// Picks those of the first `lanes` lanes that are marked, eight at a time and with no branch.
pub fn Picks.pick(edit self, lanes: LaneCount, marks: Marks) {
  claim @are_just(lanes, marks)

  if lanes <= 8 {
    @count = @put(0, 0, in_use(marks, 0, lanes), proof_only(lanes), proof_only(marks))
    return
  }

  var count = 0
  for block in 0..block_count(lanes) {
    invariant 0 <= count <= block * block_size
    invariant are_just(@lanes[..count], min(block * block_size, lanes), marks)

    (start, mask) = (block * block_size, in_use(marks, block, lanes))
    count = @put(count, start, mask, proof_only(lanes), proof_only(marks))
    count = @put(count, start + 8, mask >> 8, proof_only(lanes), proof_only(marks))
    count = @put(count, start + 16, mask >> 16, proof_only(lanes), proof_only(marks))
    count = @put(count, start + 24, mask >> 24, proof_only(lanes), proof_only(marks))
  }

  @count = count
}

// A block's marks, without those of any lanes past the first `lanes`.
inline fn in_use(marks: Marks, block: Block, lanes: LaneCount) -> u64 {
  require block * block_size <= lanes
  claim every bit in 0..block_size {
    has_bit(result, bit) == (block * block_size + bit < lanes and has_bit(marks[block], bit))
  }

  u64(marks[block]) & ((u64(1) << min(lanes - block * block_size, block_size)) - 1)
}

// Puts the lanes for a mask's low byte after the first `count`, and returns the new count.
inline fn Picks.put(
  edit self,
  count: Int,
  first_lane: Int,
  mask: u64,
  lanes: ProofOnly<Int>,
  marks: ProofOnly<Marks>,
) -> Int {
  proved require 0 <= count <= first_lane <= page_size - 8 and first_lane % 8 == 0
  proved require are_just(@lanes[..count], min(first_lane, lanes), marks)
  proved require every bit in 0..8 {
    has_bit(mask, bit) == (first_lane + bit < lanes and is_marked(marks, first_lane + bit))
  }

  claim count <= result <= count + 8
    and are_just(@lanes[..result], min(first_lane + 8, lanes), marks)

  @write(count, first_lane, u8(mask & 255))
}

inline fn Picks.write(edit self, count: Int, first_lane: Int, byte: u8) -> Int {
  proved require 0 <= count <= first_lane <= page_size - 8 and first_lane % 8 == 0
  claim count <= result <= count + 8 and @lanes[..count] == (old @lanes)[..count]
  claim every at in count..result {
    first_lane <= @lanes[at] < first_lane + 8 and has_bit(byte, @lanes[at] - first_lane)
  }

  claim every later in count..result {
    every at in count..later { @lanes[at] < @lanes[later] }
  }

  claim every bit in 0..8 {
    if has_bit(byte, bit) { @lanes[count..result].has(u8(first_lane + bit)) }
  }

  word = positions[byte] | (u64(first_lane) * 0x0101_0101_0101_0101)
  @lanes.store_le64(count, word)
  prove every k in 0..8 { @lanes[count + k] == byte_of(word, k) }
  prove every k in 1..8 {
    if k < byte.count_ones() { byte_of(word, k - 1) < byte_of(word, k) }
  }

  prove every at in count + 1..count + byte.count_ones() { @lanes[at - 1] < @lanes[at] }
  count + byte.count_ones()
}

pub inline fn Picks.all(self) -> [Lane] { @lanes[..@count] }
