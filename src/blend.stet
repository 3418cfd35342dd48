// Builds a block of the merged picture from the frame map, and softens the joins.
//
// Each pixel is an average of the shots, in which a shot's weight is the number of pixels within
// the radius for which the map names it. Away from a join one shot has all of the weight, and since
// the arithmetic is in whole numbers, its pixel comes out exactly. A shot is left out where it's
// empty, unless they all are.

import cpu/simd512
import ./block { Block, Pixels, block_width }
import ./chart { Chart }
import ./hidden { Share, share_at }
import ./mixing { Layer, Site, hidden_sum, hidden_weight, sample_at, weighted_sum }
import ./picture { Depth, Layout }
import ./shot { Shot }
import ./weighing { Weights }
import ./window { Radius, span }

// `totals` has the weighted sum for each sample of the block. `layers` is what's been added, and
// `shares` is the part of that which was empty.
pub type Blend {
  pub readonly layout: Layout,
  pub readonly block: Block,
  pub readonly layers: ProofOnly<List<Layer>> = proof_only([]),
  totals: List<u32>,
  shares: List<Share> = [],
}
  claim @totals.size == @block.height * (@block.width * @layout.color.channels)
  claim every y in 0..@block.height {
    every at in 0..@block.width * @layout.color.channels {
      total_at(@totals, @block.width * @layout.color.channels, y, at)
        == weighted_sum(@layers, y, at) % (1 << 32)
    }
  }
  claim @shares.is_empty() or @shares.size == @totals.size
  claim every y in 0..@block.height {
    every at in 0..@block.width * @layout.color.channels {
      is_hidden_part(
        share_at(@shares, @block.width * @layout.color.channels, y, at),
        @layers,
        y,
        at,
      )
    }
  }

spec fn is_hidden_part(share: Share, layers: [Layer], y: Int, at: Int) -> Bool {
  share.sum == hidden_sum(layers, y, at) and share.weight == hidden_weight(layers, y, at)
}

spec fn total_at(totals: [u32], row_size: Int, y: Int, at: Int) -> Int {
  totals.get(y * row_size + at) else 0
}

pub spec fn Blend.site(self, chart: Chart) -> Site {
  Site { layout: @layout, block: @block, chart }
}

pub fn Blend.new(layout: Layout, block: Block) -> Blend {
  Blend {
    layout,
    block,
    totals: List.filled(block.width * block.height * layout.color.channels, 0),
  }
}

// Call this once for each shot that's named near the block, in any order. The block's first row
// is at `start` in `pixels`, and the others follow `stride` bytes apart.
pub simd fn Blend.add(
  edit self,
  chart: Chart,
  shot: Shot,
  pixels: [u8],
  start: Size,
  stride: Size,
) {
  claim identical(
    @layers,
    old @layers
      + [Layer { site: @site(chart), shot, pixels: Pixels { bytes: pixels, start, stride } }],
  )

  simd512.enable()
  for y in 0..@block.height {
    for at in 0..=@block.width * @layout.pixel_bytes() by 64 {
      pixels.prefetch(start + y * stride + at)
    }
  }

  weights = weighing.weights_of(chart, @block, shot)
  match (@layout.color, @layout.depth) {
    (:gray, :bits8) => add_weighted<1, 1>(@block, pixels, start, stride, weights, edit @totals)
    (:gray_alpha, :bits8) =>
      add_weighted<2, 1>(@block, pixels, start, stride, weights, edit @totals)
    (:rgb, :bits8) => add_weighted<3, 1>(@block, pixels, start, stride, weights, edit @totals)
    (:rgb_alpha, :bits8) => add_weighted<4, 1>(@block, pixels, start, stride, weights, edit @totals)
    (:gray, :bits16) => add_weighted<1, 2>(@block, pixels, start, stride, weights, edit @totals)
    (:gray_alpha, :bits16) =>
      add_weighted<2, 2>(@block, pixels, start, stride, weights, edit @totals)
    (:rgb, :bits16) => add_weighted<3, 2>(@block, pixels, start, stride, weights, edit @totals)
    (:rgb_alpha, :bits16) =>
      add_weighted<4, 2>(@block, pixels, start, stride, weights, edit @totals)
  }

  hidden.add(@layout, @block, pixels, start, stride, weights, edit @shares)

  spec layer = Layer {
    site: Site { layout: @layout, block: @block, chart },
    shot,
    pixels: Pixels { bytes: pixels, start, stride },
  }

  spec size = layer.site.row_samples()
  prove every y in 0..@block.height {
    every at in 0..size {
      total_at(@totals, size, y, at) == weighted_sum(@layers + [layer], y, at) % (1 << 32)
    }
  } by {
    prove weights[y][at / @layout.color.channels] == layer.site.weight([shot], y, at)
    prove weighted_sum(@layers + [layer], y, at)
      == weighted_sum(@layers, y, at) + layer.weighted(y, at)
  }

  @layers = proof_only(@layers + [layer])
}

// A pixel's weights add up to at most 129 * 129, so its totals stay below 2^31 and never really
// wrap.
inline fn add_weighted<channels, sample_bytes>(
  block: Block,
  pixels: [u8],
  start: Size,
  stride: Size,
  weights: Weights,
  edit totals: [u32],
) {
  claim every y in 0..block.height {
    every at in 0..block.width * channels {
      total_at(totals, block.width * channels, y, at)
        == (
          total_at(old totals, block.width * channels, y, at)
            + weights[y][at / channels] * sample_at(pixels, start + y * stride, at, sample_bytes)
        ) % (1 << 32)
    }
  }

  size = block.width * channels
  for y in 0..block.height {
    invariant every k in y * size..totals.size { totals[k] == (old totals)[k] }
    invariant every j in 0..y {
      every at in 0..size {
        total_at(totals, size, j, at)
          == (
            total_at(old totals, size, j, at)
              + weights[j][at / channels] * sample_at(pixels, start + j * stride, at, sample_bytes)
          ) % (1 << 32)
      }
    }

    add_weighted_row<channels, sample_bytes>(
      block.width,
      pixels,
      start + y * stride,
      weights[y],
      edit totals.chunk(y, size),
    )
  }
}

inline fn add_weighted_row<channels, sample_bytes>(
  width: Size,
  pixels: [u8],
  start: Size,
  weights: [u16; block_width],
  edit totals: [u32],
) {
  require width <= block_width, totals.size == width * channels
  claim every at in 0..totals.size {
    totals[at]
      == ((old totals)[at] + weights[at / channels] * sample_at(pixels, start, at, sample_bytes))
        % (1 << 32)
  }

  row = pixels[start..][..width * channels * sample_bytes]
  for x in 0..width {
    invariant every k in x * channels..totals.size { totals[k] == (old totals)[k] }

    for channel in 0..channels {
      at = x * channels + channel
      sample = if sample_bytes == 1 {
        u32(row[at])
      } else {
        u32(row[2 * at]) * 256 + row[2 * at + 1]
      }

      totals[at] = totals[at] +% u32(weights[x]) * sample
    }
  }
}

// Returns the block's pixels.
pub simd fn Blend.finish(take self, chart: Chart) -> List<u8> {
  require @block.left + @block.width <= @layout.width, @block.top + @block.height <= @layout.height
  spec site = (old self).site(chart)
  spec stride = site.block.width * site.layout.pixel_bytes()
  claim result.size == site.block.height * stride

  // A join only mixes the shots that meet there.
  claim if site.has_all(old @layers) {
    site.is_mix_of(old @layers, Pixels { bytes: result, start: 0, stride })
  }

  simd512.enable()
  Blend { layout, block, layers, totals, shares } = take self
  var samples = totals
  spec size = site.row_samples()
  if not shares.is_empty() { leave_out(layout, block, chart.radius, shares, edit samples) }
  divide(layout, block, chart.radius, edit samples)
  bytes = bytes_of(samples, layout.depth)
  spec merged = Pixels { bytes, start: 0, stride }
  prove every y in 0..block.height {
    every at in 0..size { site.sample(merged, y, at) == total_at(samples, size, y, at) }
  }

  prove every y in 0..block.height {
    every at in 0..size {
      total_at(samples, size, y, at)
        == result_of(site, layers, share_at(shares, size, y, at), y, at)
    }
  }

  prove every y in 0..block.height {
    every at in 0..size {
      every low: u16 {
        every high: u16 {
          if site.has_all(layers) and site.are_between(layers, y, at, low, high) {
            low <= site.sample(merged, y, at) <= high
          }
        }
      }
    }
  } by {
    result_is_in_range(site, layers, share_at(shares, size, y, at), y, at, low, high)
  }

  bytes
}

// What a weighted sum would be if the shots that aren't empty had all of the weight, which is
// `area`. If they're all empty, it stays as it is.
spec fn without(total: Int, share: Share, area: Int) -> Int {
  if share.weight == 0 or share.weight == area { return total }
  mean(total - share.sum, area - share.weight) * area
}

fn leave_out(layout: Layout, block: Block, radius: Radius, shares: [Share], edit totals: [u32]) {
  spec row_size = block.width * layout.color.channels
  proved require shares.size == block.height * row_size, totals.size == shares.size
  claim every y in 0..block.height {
    every at in 0..row_size {
      total_at(totals, row_size, y, at) == without(
        total_at(old totals, row_size, y, at),
        share_at(shares, row_size, y, at),
        area_at(layout, block, radius, y, at),
      )
    }
  }

  size = block.width * layout.color.channels
  for y in 0..block.height {
    leave_out_of_row(layout, block, radius, y, shares.chunk(y, size), edit totals.chunk(y, size))
  }
}

fn leave_out_of_row(
  layout: Layout,
  block: Block,
  radius: Radius,
  y: Size,
  shares: [Share],
  edit totals: [u32],
) {
  require totals.size == shares.size
  claim every at in 0..totals.size {
    totals[at] == without((old totals)[at], shares[at], area_at(layout, block, radius, y, at))
  }

  height = span(block.top + y, radius, layout.height)
  for at, share in shares {
    if share.weight == 0 { continue }

    area = u32(height * span(block.left + at / layout.color.channels, radius, layout.width))
    weight = area - share.weight
    if weight > 0 { totals[at] = rounded(totals[at] - share.sum, weight) * area }
  }
}

inline fn rounded(total: u32, weight: u32) -> u32 {
  require weight > 0
  claim result == mean(total, weight)

  (total + weight / 2) / weight
}

spec fn result_of(site: Site, layers: [Layer], share: Share, y: Int, at: Int) -> Int {
  mean(without(weighted_sum(layers, y, at) % (1 << 32), share, site.area(y, at)), site.area(y, at))
}

proof fn result_is_in_range(
  site: Site,
  layers: [Layer],
  share: Share,
  y: Int,
  at: Int,
  low: u16,
  high: u16,
) {
  require site.has_all(layers), site.are_between(layers, y, at, low, high)
  require 0 <= y < site.block.height, 0 <= at < site.row_samples()
  require site.layout.has(site.x_of(at), site.block.top + y), is_hidden_part(share, layers, y, at)
  claim low <= result_of(site, layers, share, y, at) <= high

  (total, area) = (weighted_sum(layers, y, at), site.area(y, at))
  mixing.sum_is_in_range(site, layers, y, at, 0, 65_535)
  mixing.rest_is_in_range(site, layers, y, at, low, high)
  if share.weight == area {
    mixing.sum_is_in_range(site, layers, y, at, low, high)
  } else if share.weight > 0 {
    mean_is_in_range(total - share.sum, area - share.weight, low, high)
  }

  mean_is_in_range(without(total, share, area), area, low, high)
}

// Divides each total by the area of its pixel's window.
inline fn divide(layout: Layout, block: Block, radius: Radius, edit totals: [u32]) {
  spec row_size = block.width * layout.color.channels
  claim every y in 0..block.height {
    every at in 0..row_size {
      total_at(totals, row_size, y, at)
        == mean(total_at(old totals, row_size, y, at), area_at(layout, block, radius, y, at))
    }
  }

  size = block.width * layout.color.channels
  for y in 0..block.height {
    divide_row(layout, block, radius, y, edit totals.chunk(y, size))
  }
}

spec fn area_at(layout: Layout, block: Block, radius: Int, y: Int, at: Int) -> Int {
  window.area(layout, block.left + at / layout.color.channels, block.top + y, radius)
}

inline fn divide_row(layout: Layout, block: Block, radius: Radius, y: Size, edit totals: [u32]) {
  proved require totals.size == block.width * layout.color.channels
  claim every at in 0..totals.size {
    totals[at] == mean((old totals)[at], area_at(layout, block, radius, y, at))
  }

  channels = Int(layout.color.channels)
  is_clear_of_sides = block.left >= radius and block.left + block.width + radius <= layout.width
  window_height = span(block.top + y, radius, layout.height)

  // Vectors can only divide by a constant, so the usual window has a loop of its own.
  if is_clear_of_sides and radius == 2 and window_height == 5 { return average(edit totals, 25) }

  for x in 0..block.width {
    area = u16(window_height * span(block.left + x, radius, layout.width))
    prove every at in x * channels..x * channels + channels {
      area_at(layout, block, radius, y, at) == area
    } by {
      prove at / channels == x
    }

    average(edit totals.chunk(x, channels), area)
  }
}

inline fn average(edit totals: [u32], weight: u16) {
  require weight > 0
  claim every at in 0..totals.size { totals[at] == mean((old totals)[at], weight) }

  for edit total in totals { total = rounded(total, weight) }
}

// Divides, and rounds to the nearest whole number.
spec fn mean(total: Int, weight: Int) -> Int {
  opaque

  if weight > 0 { (total + weight / 2) / weight } else { 0 }
}

// Rounding never leaves the range of the samples.
proof fn mean_is_in_range(total: Int, weight: Int, low: u16, high: u16) {
  require 0 < weight <= 129 * 129, low * weight <= total <= high * weight
  claim low <= mean(total, weight) <= high
}

inline fn bytes_of(samples: [u32], depth: Depth) -> List<u8> {
  claim result.size == samples.size * depth.bytes
  claim every at in 0..samples.size { sample_at(result, 0, at, depth.bytes) == samples[at] }

  var bytes = List<u8>.filled(samples.size * depth.bytes, 0)
  match depth {
    :bits8 => for at in 0..samples.size { bytes[at] = u8(samples[at]) }
    :bits16 => for at in 0..samples.size { bytes.store_be16(2 * at, u16(samples[at])) }
  }

  bytes
}
