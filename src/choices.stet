// What's kept of the contest in each block: its leaders, and which of them are confident.

import masks
import cpu/simd512
import ./block { block_height, block_width }
import ./contest { Shot }

// The vote divides a block into square cells.
pub const cell_size = block_height
pub const cells_per_block = block_width / cell_size

// How many confident pixels chose a shot, in each of a block's cells.
pub data Ballots { shot: Shot, votes: [u8; cells_per_block] }

// `confident` has a bit for each pixel of each row. `leaders` has the low byte of each pixel's
// leader, and then the high bytes unless they're all 0.
pub type Choices {
  pub readonly confident: [u64; block_height],
  pub readonly ballots: List<Ballots>,
  width: u8,
  height: u8,
  leaders: List<u8>,
}

// `rows` and `confident` may have anything beyond the block's width.
pub simd fn Choices.new(width: Size, rows: [[Shot; block_width]], confident: [u64]) -> Choices {
  require 0 < width <= block_width, rows.size <= block_height, confident.size == rows.size

  simd512.enable()
  var inside = [u64(0); block_height], all_bits = Shot(0)
  for y, row in rows {
    inside[y] = confident[y] & (u64.max_value() >> (block_width - width))
    for k in 0..block_width { all_bits |= row[k] }
  }

  planes = if all_bits < 256 { 1 } else { 2 }
  var leaders = List<u8>(), bytes = [u8(0); block_width]
  leaders.reserve(planes * rows.size * width)
  for plane in 0..planes {
    for row in rows {
      for k in 0..block_width { bytes[k] = u8.wrap(row[k] >> (8 * plane)) }
      leaders.extend(bytes[..width])
    }
  }

  Choices {
    confident: inside,
    ballots: count(rows, inside),
    width: u8(width),
    height: u8(rows.size),
    leaders,
  }
}

inline fn count(rows: [[Shot; block_width]], confident: [u64; block_height]) -> List<Ballots> {
  var ballots = List<Ballots>(), uncounted = copy confident
  for first in 0..rows.size {
    while uncounted[first] != 0 {
      shot = rows[first][masks.first_set_bit(uncounted[first])]
      var votes = u64(0)
      for y in first..rows.size {
        voters = uncounted[y] & masks.bitmask_x64(k => rows[y][k] == shot)
        uncounted[y] ^= voters
        votes += ones_in_each_byte(voters)
      }

      ballots.push(Ballots { shot, votes: votes.le_bytes() })
    }
  }

  ballots
}

inline fn ones_in_each_byte(bits: u64) -> u64 {
  pairs = bits - ((bits >> 1) & 0x5555_5555_5555_5555)
  fours = (pairs & 0x3333_3333_3333_3333) + ((pairs >> 2) & 0x3333_3333_3333_3333)
  (fours + (fours >> 4)) & 0x0f0f_0f0f_0f0f_0f0f
}

// A row of blocks.
pub type Line = Frozen<List<Choices>>

pub fn line_of(take found: List<Choices>) -> Line {
  var blocks = found

  // Leaders that aren't confident only matter if no pixel of the picture is.
  if blocks.any(choices => not choices.ballots.is_empty()) {
    for edit choices in blocks {
      if choices.ballots.is_empty() { choices.leaders = [] }
    }
  }

  Frozen.of(blocks)
}

// Returns a row's leaders, or zeros if they were dropped.
pub inline fn Choices.row(self, y: Size) -> [Shot; block_width] {
  (width, size) = (Int(@width), Int(@width) * @height)
  var shots = [Shot(0); block_width]
  if @leaders.size == size and width == block_width {
    bytes = @leaders.chunk(y, block_width)
    for k in 0..block_width { shots[k] = bytes[k] }
  } else if not @leaders.is_empty() {
    shots = @any_row(y)
  }

  shots
}

fn Choices.any_row(self, y: Size) -> [Shot; block_width] {
  var shots = [Shot(0); block_width]
  for plane, bytes in @leaders.chunks(Int(@width) * @height).list() {
    for x, byte in bytes.chunk(y, @width) { shots[x] |= Shot(byte) << (8 * plane) }
  }

  shots
}
