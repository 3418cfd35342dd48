// Measures how much fine detail there is at each pixel.
//
// The measure is the modified Laplacian, |d²/dx²| + |d²/dy²|, of the brightness after a 3x3 box
// blur. The blur takes out most of a sensor's noise, which would otherwise look like detail.

import cpu/simd512
import ./picture { Layout }
import ./twelve_bit { Boost }
import ./window { slid }

// Brightness has 12 bits, so that the filter's sums fit in 16-bit lanes.
pub type Level = i16 where 0 <= it < 4096

// How far the filter reaches from its pixel.
pub const reach = 2

// Coarse detail is measured by the same filter, on a copy that's this many times smaller.
pub const shrink_factor = 4

// The pixels in a vector.
pub const lanes = 32
pub type Levels = [Level; lanes]
pub type Detail = [u16; lanes]

// Returns the brightness of the first pixels in eight rows, which are `stride` bytes apart. Each
// layout gets code of its own, since a pixel's size has to be a constant for vector code.
pub inline fn brightness(layout: Layout, pixels: [u8], stride: Size, boost: Boost) -> [Levels; 8] {
  match (layout.color, layout.depth) {
    (:gray, :bits8) => convert<1, 1>(pixels, stride, 0)
    (:gray_alpha, :bits8) => convert<2, 1>(pixels, stride, 0)
    (:rgb, :bits8) => convert<3, 1>(pixels, stride, 0)
    (:rgb_alpha, :bits8) => convert<4, 1>(pixels, stride, 0)
    (:gray, :bits16) => convert<2, 2>(pixels, stride, boost)
    (:gray_alpha, :bits16) => convert<4, 2>(pixels, stride, boost)
    (:rgb, :bits16) => convert<6, 2>(pixels, stride, boost)
    (:rgb_alpha, :bits16) => convert<8, 2>(pixels, stride, boost)
  }
}

// A boosted sample only wraps if its shot has changed since it was first read, which is refused.
inline fn convert<size, sample_bytes>(pixels: [u8], stride: Size, boost: Boost) -> [Levels; 8] {
  require pixels.size >= 7 * stride + lanes * size

  var levels = [[Level(0); lanes]; 8]
  for y in 0..8 {
    pixels.prefetch(y * stride + 3 * lanes * size)
    high = weighted<size, sample_bytes>(pixels, y * stride, 0)
    low = if sample_bytes == 2 {
      weighted<size, sample_bytes>(pixels, y * stride, 1)
    } else {
      [u16(0); lanes]
    }

    for k in 0..lanes {
      levels[y][k] = Level(((high[k] + (low[k] >> 8)) <<% boost) >> 4)
    }
  }

  levels
}

// Mixes one byte of each sample, with weights that add up to 256. For color they're those of
// Rec. 601, with green's 150 split so that each half is one instruction.
inline fn weighted<size, sample_bytes>(pixels: [u8], start: Size, byte: Size) -> [u16; lanes] {
  var sums = [u16(0); lanes]
  if size < 3 * sample_bytes {
    for k in 0..lanes { sums[k] = u16(pixels[start + size * k + byte]) * 256 }
    return sums
  }

  var red_green = [u8(0); 2 * lanes], green_blue = [u8(0); 2 * lanes]
  for k in 0..2 * lanes {
    red_green[k] = pixels[start + (k / 2 * size + k % 2 * sample_bytes + byte)]
  }

  for k in 0..2 * lanes {
    green_blue[k] = pixels[start + (k / 2 * size + (k % 2 + 1) * sample_bytes + byte)]
  }

  (first, second) = (mixed(red_green, 77, 51), mixed(green_blue, 99, 29))
  for k in 0..lanes { sums[k] = u16(first[k]) + u16(second[k]) }
  sums
}

// The weights add up to 128, so the clamp never acts. It's there because the instruction has one.
inline fn mixed(pairs: [u8; 2 * lanes], first: i8, second: i8) -> [i16; lanes] {
  var weights = [first; 2 * lanes], sums = [i16(0); lanes]
  for k in 0..2 * lanes {
    weights[k] = if k % 2 == 0 { first } else { second }
  }

  for k in 0..lanes {
    sum = i32(pairs[2 * k]) * i32(weights[2 * k]) + i32(pairs[2 * k + 1]) * i32(weights[2 * k + 1])
    sums[k] = i16(sum.clamp(-32_768, 32_767))
  }

  sums
}

// The blur and a second difference together have the taps -1 1 0 1 -1 along the difference, and
// 1 1 1 across it. So the filter splits into a pass down the columns and a pass along the row.
type Sum = i16 where 0 <= it < 3 * 4096
type Bend = i16 where -2 * 4096 < it < 2 * 4096

pub data Columns { smooth: [Sum; lanes] = [0; lanes], bend: [Bend; lanes] = [0; lanes] }

pub inline fn Columns.of(
  far_above: Levels,
  above: Levels,
  middle: Levels,
  below: Levels,
  far_below: Levels,
) -> Columns {
  var smooth = [Sum(0); lanes], bend = [Bend(0); lanes]
  for k in 0..lanes {
    near = above[k] + below[k]
    smooth[k] = near + middle[k]
    bend[k] = near - far_above[k] - far_below[k]
  }

  Columns { smooth, bend }
}

// Returns the detail from `reach` pixels into these columns. `next` has those to their right.
pub inline fn Columns.detail(self, next: Columns) -> Detail {
  (smooth1, smooth3, smooth4) =
    (slid(@smooth, next.smooth, 1), slid(@smooth, next.smooth, 3), slid(@smooth, next.smooth, 4))
  (bend1, bend2, bend3) =
    (slid(@bend, next.bend, 1), slid(@bend, next.bend, 2), slid(@bend, next.bend, 3))
  var detail = [u16(0); lanes]
  for k in 0..lanes {
    across = smooth1[k] + smooth3[k] - @smooth[k] - smooth4[k]
    down = bend1[k] + bend2[k] + bend3[k]
    detail[k] = u16(across.abs()) + u16(down.abs())
  }

  detail
}

// Measures a picture whose rows are added in order. `levels` has the brightness of the latest ones,
// each with a border of `reach` pixels in which its ends are repeated.
pub type DetailFilter {
  width: Size,
  height: Size,
  stride: Size,
  levels: List<Level>,
  added: Size = 0,
  measured: Size = 0,
}

const rows_kept = 2 * reach + 1

pub fn DetailFilter.new(width: Size, height: Size) -> DetailFilter {
  stride = width.round_up(32) + 32
  DetailFilter { width, height, stride, levels: List.filled(min(rows_kept, height) * stride, 0) }
}

// Has `fill` write the next row's brightness.
pub fn DetailFilter.add(edit self, fill: fn(edit [Level])) {
  edit line = @levels.chunk(@added % rows_kept, @stride)
  end = reach + @width
  fill(edit line[reach..end])
  for k in 0..reach { (line[k], line[end + k]) = (line[reach], line[end - 1]) }
  @added += 1
}

// Above and below the picture, its edge is repeated.
fn DetailFilter.bordered_row(self, y: Int) -> [Level] {
  @levels.chunk(y.clamp(0, @height - 1) % rows_kept, @stride)
}

// The next row to be measured, if all those that it needs are here.
pub fn DetailFilter.next_ready(self) -> Size? {
  ready = if @added == @height { @height } else { @added - reach }
  if @measured < ready { @measured } else { none }
}

// Measures that row. `out` has to have room for whole vectors.
pub simd fn DetailFilter.write_detail(edit self, edit out: [u16]) {
  simd512.enable()
  y = @measured
  (far_above, above, middle) = (@bordered_row(y - 2), @bordered_row(y - 1), @bordered_row(y))
  (below, far_below) = (@bordered_row(y + 1), @bordered_row(y + 2))
  var before = Columns {}
  for at in 0..@stride by lanes {
    columns = Columns.of(
      load(far_above, at),
      load(above, at),
      load(middle, at),
      load(below, at),
      load(far_below, at),
    )
    if at > 0 {
      detail = before.detail(columns)
      edit part = out[at - lanes..at]
      for k in 0..lanes { part[k] = detail[k] }
    }

    before = columns
  }

  @measured += 1
}

inline fn load(row: [Level], at: Size) -> Levels {
  part = row[at..at + lanes]
  var levels = [Level(0); lanes]
  for k in 0..lanes { levels[k] = part[k] }
  levels
}
