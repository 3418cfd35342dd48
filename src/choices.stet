// What's kept of the contest in each block: its leaders, and which of them are confident.

import masks
import cpu/simd512
import ./block { block_height, block_width }
import ./shot { Shot }

// The vote divides a block into square cells.
pub const vote_cell_size = block_height
pub const cells_per_block = block_width / vote_cell_size

// How many confident pixels chose a shot, in each of a block's cells.
pub data Ballots { shot: Shot, votes: [u8; cells_per_block] }

// Where a shot is empty, with a bit for each pixel of each row.
pub data Holes { shot: Shot, rows: List<u64> }

// `confident` has a bit for each pixel of each row. `leaders` has the low byte of each pixel's
// leader, and then the high bytes unless they're all 0.
pub type Choices {
  pub readonly confident: [u64; block_height],
  pub readonly ballots: List<Ballots>,
  pub readonly holes: List<Holes>,
  pub readonly width: u8,
  pub readonly height: u8,
  leaders: List<u8>,
}
  claim 0 < @width <= block_width and @height <= block_height
  claim @leaders.is_empty()
    or @leaders.size == @width * @height
    or @leaders.size == 2 * @width * @height
  claim every y in 0..block_height {
    every x in 0..block_width { has_bit(@confident[y], x) == @is_confident(x, y) }
  }
  claim @ballots.is_empty() == every y in 0..block_height { @confident[y] == 0 }

pub spec fn has_bit(bits: u64, x: Int) -> Bool { 0 <= x < 64 and (bits >> x) & 1 == 1 }

// These two take a position in the block.
pub spec fn Choices.is_confident(self, x: Int, y: Int) -> Bool {
  x < @width and 0 <= y < min(@height, block_height) and has_bit(@confident[y], x)
}

pub spec fn Choices.leader(self, x: Int, y: Int) -> Int {
  at = y * @width + x
  (@leaders.get(at) else 0) + 256 * (@leaders.get(@width * @height + at) else 0)
}

// `rows` and `confident` may have anything beyond the block's width.
pub simd fn Choices.new(
  width: Size,
  rows: [[Shot; block_width]],
  confident: [u64],
  take holes: List<Holes> = [],
) -> Choices {
  require 0 < width <= block_width, rows.size <= block_height, confident.size == rows.size

  // Each pixel's leader and mark are stored as they're given.
  claim result.width == width and result.height == rows.size
  claim every y in 0..rows.size {
    every x in 0..width { result.leader(x, y) == rows[y][x] }
  }

  claim every y in 0..rows.size {
    every x in 0..width { result.is_confident(x, y) == has_bit(confident[y], x) }
  }

  simd512.enable()
  var inside = [u64(0); block_height], highest = Shot(0)
  for y, row in rows {
    invariant every j in 0..y {
      every x in 0..block_width { rows[j][x] <= highest }
    }

    inside[y] = first_bits(confident[y], width)
    highest = max(highest, highest_of(row))
  }

  planes = if highest < 256 { 1 } else { 2 }
  var leaders = List<u8>()
  leaders.reserve(planes * rows.size * width)
  add_plane(rows, width, false, edit leaders)
  if planes == 2 { add_plane(rows, width, true, edit leaders) }

  Choices {
    confident: inside,
    ballots: count(rows, inside),
    holes,
    width: u8(width),
    height: u8(rows.size),
    leaders,
  }
}

inline fn first_bits(bits: u64, width: Size) -> u64 {
  require 0 < width <= block_width
  claim every x in 0..64 { has_bit(result, x) == (x < width and has_bit(bits, x)) }

  bits & (u64.max_value() >> (block_width - width))
}

inline fn highest_of(row: [Shot; block_width]) -> Shot {
  claim every x in 0..block_width { row[x] <= result }

  var highest = Shot(0)
  for x in 0..block_width { highest = max(highest, row[x]) }
  highest
}

inline fn byte_of(shot: Shot, is_high: Bool) -> u8 {
  u8(if is_high { shot / 256 } else { shot % 256 })
}

// Adds the low or the high byte of each leader.
inline fn add_plane(rows: [[Shot; block_width]], width: Size, is_high: Bool, edit out: List<u8>) {
  require width <= block_width
  claim out.size == old out.size + rows.size * width
  claim every at in 0..old out.size { out[at] == (old out)[at] }
  claim every y in 0..rows.size {
    every x in 0..width {
      out.get(old out.size + y * width + x) == byte_of(rows[y][x], is_high)
    }
  }

  var bytes = [u8(0); block_width]
  for row in rows {
    for x in 0..block_width { bytes[x] = byte_of(row[x], is_high) }
    out.extend(bytes[..width])
  }
}

inline fn count(rows: [[Shot; block_width]], confident: [u64; block_height]) -> List<Ballots> {
  require rows.size <= block_height
  claim result.is_empty() == every y in 0..rows.size { confident[y] == 0 }

  var ballots = List<Ballots>(), uncounted = copy confident
  for first in 0..rows.size {
    invariant if ballots.is_empty() { uncounted == confident }

    while uncounted[first] != 0 {
      shot = rows[first][masks.first_set_bit(uncounted[first])]
      var votes = u64(0)
      for y in first..rows.size {
        voters = uncounted[y] & masks.bitmask_x64(k => rows[y][k] == shot)
        uncounted[y] ^= voters
        votes += ones_in_each_byte(voters)
      }

      ballots.push(Ballots { shot, votes: votes.le_bytes() })
    }
  }

  ballots
}

inline fn ones_in_each_byte(bits: u64) -> u64 {
  pairs = bits - ((bits >> 1) & 0x5555_5555_5555_5555)
  fours = (pairs & 0x3333_3333_3333_3333) + ((pairs >> 2) & 0x3333_3333_3333_3333)
  (fours + (fours >> 4)) & 0x0f0f_0f0f_0f0f_0f0f
}

// A row of blocks.
pub type ChoiceLine = Frozen<List<Choices>>

// The leader at this pixel of the picture, if it's a confident choice.
pub spec fn confident_choice(lines: [ChoiceLine], x: Int, y: Int) -> Int? {
  if x < 0 or y < 0 or y / block_height >= lines.size { return none }
  found = try lines[y / block_height].get(x / block_width)
  (across, down) = (x % block_width, y % block_height)
  if found.is_confident(across, down) { found.leader(across, down) } else { none }
}

// Whether this pixel of the picture has no confident choice, and isn't noted as a hole in the shot.
pub spec fn is_open_to(lines: [ChoiceLine], shot: Shot, x: Int, y: Int) -> Bool {
  if x < 0 or y < 0 or y / block_height >= lines.size { return false }
  found = lines[y / block_height].get(x / block_width) else return false
  confident_choice(lines, x, y) is none and every holes in found.holes {
    holes.shot != shot or not has_bit(holes.rows.get(y % block_height) else 0, x % block_width)
  }
}

pub fn line_of(take found: List<Choices>) -> ChoiceLine {
  // No mark is lost, and nor is the leader of a confident pixel.
  claim result.size == found.size
  claim every k in 0..found.size {
    every y in 0..block_height {
      every x in 0..block_width {
        result[k].is_confident(x, y) == found[k].is_confident(x, y)
          and if found[k].is_confident(x, y) { result[k].leader(x, y) == found[k].leader(x, y) }
      }
    }
  }

  // Without a confident pixel, nothing at all is.
  claim if every choices in found { choices.ballots.is_empty() } { result[..] == found[..] }

  var blocks = found

  // Leaders that aren't confident only matter at holes, or if no pixel of the picture is.
  if blocks.any(choices => not choices.ballots.is_empty()) {
    for edit choices in blocks {
      if choices.ballots.is_empty() and choices.holes.is_empty() { choices.leaders = [] }
    }
  }

  Frozen.of(blocks)
}

// Returns a row's leaders, or zeros if they were dropped.
pub inline fn Choices.row(self, y: Size) -> [Shot; block_width] {
  claim if y < @height {
    every x in 0..Int(@width) { result[x] == @leader(x, y) }
  }

  (width, size) = (Int(@width), Int(@width) * @height)
  var shots = [Shot(0); block_width]
  if @leaders.size == size and width == block_width {
    bytes = @leaders.chunk(y, block_width)
    for k in 0..block_width { shots[k] = bytes[k] }
  } else if not @leaders.is_empty() {
    shots = @any_row(y)
  }

  shots
}

fn Choices.any_row(self, y: Size) -> [Shot; block_width] {
  claim every x in 0..Int(@width) { result[x] == @leader(x, y) }

  size = Int(@width) * @height
  var shots = [Shot(0); block_width]
  low = @leaders[..size].chunk(y, @width)
  if @leaders.size == size {
    for x in 0..low.size { shots[x] = low[x] }
  } else {
    high = @leaders[size..].chunk(y, @width)
    for x in 0..low.size { shots[x] = 256 * Shot(high[x]) + low[x] }
  }

  shots
}
