// Builds a block of the merged picture from the frame map, and softens the joins.
//
// Each pixel is an average of the shots, in which a shot's weight is the number of pixels within
// the radius for which the map names it. Away from a join one shot has all of the weight, and since
// the arithmetic is in whole numbers, its pixel comes out exactly.

import cpu/simd512
import ./block { Block }
import ./chart { Chart }
import ./contest { Shot }
import ./picture { Layout }
import ./weighing { Weights }
import ./window { Radius, span }

// `totals` has the weighted sum for each sample of the block.
pub type Blend { layout: Layout, block: Block, totals: List<u32> }

pub fn Blend.new(layout: Layout, block: Block) -> Blend {
  Blend {
    layout,
    block,
    totals: List.filled(block.width * block.height * layout.color.channels, 0),
  }
}

// Call this once for each shot that's named near the block, in any order. Each row of `pixels`
// begins `stride` bytes after the one before it.
pub simd fn Blend.add(edit self, chart: Chart, shot: Shot, pixels: [u8], stride: Size) {
  simd512.enable()
  for y in 0..@block.height {
    for at in 0..=@block.width * @layout.pixel_bytes() by 64 { pixels.prefetch(y * stride + at) }
  }

  weights = weighing.weights_of(chart, @block, shot)
  match (@layout.color, @layout.depth) {
    (:gray, :bits8) => @add_weighted<1, 1>(pixels, stride, weights)
    (:gray_alpha, :bits8) => @add_weighted<2, 1>(pixels, stride, weights)
    (:rgb, :bits8) => @add_weighted<3, 1>(pixels, stride, weights)
    (:rgb_alpha, :bits8) => @add_weighted<4, 1>(pixels, stride, weights)
    (:gray, :bits16) => @add_weighted<1, 2>(pixels, stride, weights)
    (:gray_alpha, :bits16) => @add_weighted<2, 2>(pixels, stride, weights)
    (:rgb, :bits16) => @add_weighted<3, 2>(pixels, stride, weights)
    (:rgb_alpha, :bits16) => @add_weighted<4, 2>(pixels, stride, weights)
  }
}

// A pixel's weights add up to at most 129 * 129, so its totals stay below 2^31 and never really
// wrap.
inline fn Blend.add_weighted<channels, sample_bytes>(
  edit self,
  pixels: [u8],
  stride: Size,
  weights: Weights,
) {
  Block { width, height, .. } = @block
  for y in 0..height {
    row = pixels[y * stride..][..width * channels * sample_bytes]
    edit totals = @totals.chunk(y, width * channels)
    for x in 0..width {
      for channel in 0..channels {
        at = x * channels + channel
        sample = if sample_bytes == 1 {
          u32(row[at])
        } else {
          u32(row[2 * at]) * 256 + row[2 * at + 1]
        }

        totals[at] = totals[at] +% u32(weights[y][x]) * sample
      }
    }
  }
}

// Returns the block's pixels.
pub simd fn Blend.finish(edit self, radius: Radius) -> List<u8> {
  simd512.enable()
  (layout, block) = (@layout, @block)
  channels = Int(layout.color.channels)
  is_clear_of_sides = block.left >= radius and block.left + block.width + radius <= layout.width
  for y in 0..block.height {
    edit totals = @totals.chunk(y, block.width * channels)
    window_height = span(block.top + y, radius, layout.height)

    // Vectors can only divide by a constant, so the usual window has a loop of its own.
    if is_clear_of_sides and radius == 2 and window_height == 5 {
      for edit total in totals { total = average(total, 25) }
      continue
    }

    for x in 0..block.width {
      area = u16(window_height * span(block.left + x, radius, layout.width))
      for edit total in totals.chunk(x, channels) { total = average(total, area) }
    }
  }

  samples = @totals[..]
  var bytes = List<u8>.filled(samples.size * layout.depth.bytes, 0)
  match layout.depth {
    :bits8 => for at in 0..samples.size { bytes[at] = u8(samples[at]) }
    :bits16 => for at in 0..samples.size { bytes.store_be16(2 * at, u16(samples[at])) }
  }

  bytes
}

// Divides, and rounds to the nearest whole number.
inline fn average(total: u32, weight: u16) -> u32 {
  require weight > 0

  // Rounding never leaves the range of the samples, so samples that are all equal come back
  // exactly.
  claim every low: u16 {
    if total >= Int(low) * weight { result >= low }
  }

  claim every high: u16 {
    if total <= Int(high) * weight { result <= high }
  }

  (total + weight / 2) / weight
}
