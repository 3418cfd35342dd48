// Measures how much fine detail there is at each pixel.
//
// The measure is the modified Laplacian, |d²/dx²| + |d²/dy²|, of the brightness after a 3x3 box
// blur. The blur takes out most of a sensor's noise, which would otherwise look like detail.

import cpu/simd512
import ./picture { Layout }
import ./window { slid }

// Brightness has 12 bits, so that the filter's sums fit in 16-bit lanes.
pub type Level = i16 where 0 <= it < 4096

// How far the filter reaches from its pixel.
pub const reach = 2

// Coarse detail is measured by the same filter, on a copy that's this many times smaller.
pub const shrink_factor = 4

// Each layout gets a loop of its own, since a pixel's size has to be a constant for vector code.
pub simd fn convert_row(layout: Layout, row: [u8], edit out: [Level]) {
  simd512.enable()
  match (layout.color, layout.depth) {
    (:gray, :bits8) => convert(row, 1, edit out, pixel => gray8(pixel[0]))
    (:gray_alpha, :bits8) => convert(row, 2, edit out, pixel => gray8(pixel[0]))
    (:rgb, :bits8) => convert(row, 3, edit out, pixel => rgb8(pixel))
    (:rgb_alpha, :bits8) => convert(row, 4, edit out, pixel => rgb8(pixel))
    (:gray, :bits16) => convert(row, 2, edit out, pixel => Level(sample16(pixel, 0) >> 4))
    (:gray_alpha, :bits16) => convert(row, 4, edit out, pixel => Level(sample16(pixel, 0) >> 4))
    (:rgb, :bits16) => convert(row, 6, edit out, pixel => rgb16(pixel))
    (:rgb_alpha, :bits16) => convert(row, 8, edit out, pixel => rgb16(pixel))
  }
}

inline fn convert(row: [u8], pixel_bytes: Size, edit out: [Level], level: fn([u8]) -> Level) {
  require row.size == out.size * pixel_bytes

  for x in 0..out.size { out[x] = level(row[x * pixel_bytes..(x + 1) * pixel_bytes]) }
}

inline fn gray8(sample: u8) -> Level { Level(i16(sample) * 16) }

// These are the weights of Rec. 601, in 256ths.
inline fn rgb8(pixel: [u8]) -> Level {
  Level((77 * u16(pixel[0]) + 150 * u16(pixel[1]) + 29 * u16(pixel[2])) >> 4)
}

inline fn rgb16(pixel: [u8]) -> Level {
  Level((77 * sample16(pixel, 0) + 150 * sample16(pixel, 1) + 29 * sample16(pixel, 2)) >> 12)
}

inline fn sample16(pixel: [u8], channel: Int) -> u32 {
  u32(pixel[2 * channel]) * 256 + pixel[2 * channel + 1]
}

// Writes the mean of each block of `shrink_factor` pixels each way.
pub simd fn shrink_rows(a: [Level], b: [Level], c: [Level], d: [Level], edit out: [Level]) {
  require a.size >= 4 * out.size, b.size == a.size, c.size == a.size, d.size == a.size

  simd512.enable()
  for x in 0..out.size {
    out[x] = Level((sum_of_4(a, x) + sum_of_4(b, x) + sum_of_4(c, x) + sum_of_4(d, x)) / 16)
  }
}

inline fn sum_of_4(row: [Level], x: Int) -> u16 {
  u16(row[4 * x] + row[4 * x + 1] + row[4 * x + 2] + row[4 * x + 3])
}

// Measures a picture whose rows are added in order. `levels` has the brightness of the latest ones,
// each with a border of `reach` pixels in which its ends are repeated.
pub type Filter {
  width: Size,
  height: Size,
  stride: Size,
  levels: List<Level>,
  added: Size = 0,
  measured: Size = 0,
}

const rows_kept = 2 * reach + 1

pub fn Filter.new(width: Size, height: Size) -> Filter {
  stride = width.round_up(32) + 32
  Filter { width, height, stride, levels: List.filled(min(rows_kept, height) * stride, 0) }
}

// Has `fill` write the next row's brightness, and returns that row's number.
pub fn Filter.add(edit self, fill: fn(edit [Level])) -> Size {
  edit line = @levels.chunk(@added % rows_kept, @stride)
  end = reach + @width
  fill(edit line[reach..end])
  for k in 0..reach { (line[k], line[end + k]) = (line[reach], line[end - 1]) }
  @added += 1
  @added - 1
}

pub fn Filter.row(self, y: Int) -> [Level] { @bordered_row(y)[reach..reach + @width] }

// Above and below the picture, its edge is repeated.
fn Filter.bordered_row(self, y: Int) -> [Level] {
  @levels.chunk(y.clamp(0, @height - 1) % rows_kept, @stride)
}

// The next row to be measured, if all those that it needs are here.
pub fn Filter.next_ready(self) -> Size? {
  ready = if @added == @height { @height } else { @added - reach }
  if @measured < ready { @measured } else { none }
}

// Measures that row, and pads it with zeros to a multiple of 32.
pub fn Filter.write_detail(edit self, edit out: [u16]) {
  (y, padded) = (@measured, @stride - 32)
  filter_rows(
    @bordered_row(y - 2),
    @bordered_row(y - 1),
    @bordered_row(y),
    @bordered_row(y + 1),
    @bordered_row(y + 2),
    edit out[..padded],
  )
  out[@width..padded].fill(0)
  @measured += 1
}

// The blur and a second difference together have the taps -1 1 0 1 -1 along the difference, and
// 1 1 1 across it. So the filter splits into a pass down the columns and a pass along the row.
type Sum = i16 where 0 <= it < 3 * 4096
type Bend = i16 where -2 * 4096 < it < 2 * 4096

// The pass down the columns runs one vector ahead of the pass along the row.
simd fn filter_rows(
  far_above: [Level],
  above: [Level],
  middle: [Level],
  below: [Level],
  far_below: [Level],
  edit detail: [u16],
) {
  require far_above.size == middle.size, above.size == middle.size, below.size == middle.size
  require far_below.size == middle.size, detail.size + 32 == middle.size

  simd512.enable()
  var smooth = [Sum(0); 32], bend = [Bend(0); 32]
  for vector in 0..middle.size / 32 {
    var next_smooth = [Sum(0); 32], next_bend = [Bend(0); 32]
    for k in 0..32 {
      x = 32 * vector + k
      near = above[x] + below[x]
      next_smooth[k] = near + middle[x]
      next_bend[k] = near - far_above[x] - far_below[x]
    }

    if vector > 0 {
      (s1, s3, s4) =
        (slid(smooth, next_smooth, 1), slid(smooth, next_smooth, 3), slid(smooth, next_smooth, 4))
      (b1, b2, b3) = (slid(bend, next_bend, 1), slid(bend, next_bend, 2), slid(bend, next_bend, 3))
      for k in 0..32 {
        (across, down) = (s1[k] + s3[k] - smooth[k] - s4[k], b1[k] + b2[k] + b3[k])
        detail[32 * (vector - 1) + k] = u16(across.abs()) + u16(down.abs())
      }
    }

    (smooth, bend) = (next_smooth, next_bend)
  }
}
