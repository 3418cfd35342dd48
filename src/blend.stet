// Builds the merged picture from the frame map, and softens the joins.
//
// Each pixel is an average of the shots, in which a shot's weight is the number of pixels within
// the radius for which the map names it. Away from a join one shot has all of the weight, and since
// the arithmetic is in whole numbers, its pixel comes out exactly.

import parallel
import ./contest { Shot }
import ./picture { Layout, Picture }
import ./window { Plane, Radius, Rows, span, strip_height, strips }

// Most of a row has no weight for a given shot, so it's tested in runs of this many pixels.
const run_length = 64

// `totals` has the weighted sum for each sample of the rows.
type Strip { rows: Rows, totals: List<u32> }

pub type Blend { layout: Layout, radius: Radius, map: [Shot], strips: List<Strip> }

pub fn Blend.new(layout: Layout, radius: Radius, map: [Shot]) -> Blend {
  require map.size == layout.width * layout.height

  row_samples = layout.width * layout.color.channels
  Blend {
    layout,
    radius,
    map,
    strips: parallel.map(strips(layout.height), rows => {
      Strip { rows, totals: List.filled(rows.count() * row_samples, 0) }
    }),
  }
}

// Call this once for each shot that the map names, in any order.
pub fn Blend.add(edit self, shot: Shot, picture: Picture) {
  require picture.layout == @layout

  (layout, radius, map) = (@layout, @radius, @map)
  @strips.parallel_each((_, edit strip) => {
    nearby = strip.rows.widened(radius, layout.height)
    named = map[nearby.top * layout.width..nearby.bottom * layout.width]
    var mask = Plane.zeros(layout.width, nearby)
    if not mark(shot, named, edit mask.values) { return }

    rows = strip.rows
    mask.slide(rows, radius, (y, weights) => {
      edit totals = strip.totals.chunk(y - rows.top, layout.width * layout.color.channels)
      add_row(layout, picture.row(y), weights, edit totals)
    })
  })
}

pub fn Blend.finish(self) -> Picture {
  row_bytes = @layout.row_bytes()
  row_samples = @layout.width * @layout.color.channels
  var bytes = List<u8>.filled(row_bytes * @layout.height, 0)
  bytes.parallel_chunks(row_bytes, (start, edit row) => {
    y = start / row_bytes
    totals = @strips[y / strip_height].totals.chunk(y % strip_height, row_samples)
    finish_row(@layout, @radius, y, totals, edit row)
  })

  Picture { layout: @layout, bytes }
}

// Sets the mask to 1 where the map names this shot, and returns whether it does anywhere.
simd fn mark(shot: Shot, map: [Shot], edit mask: [u16]) -> Bool {
  require mask.size == map.size

  var found = u16(0)
  for at in 0..map.size {
    is_named = if map[at] == shot { u16(1) } else { u16(0) }
    mask[at] = is_named
    found |= is_named
  }

  found != 0
}

simd fn add_row(layout: Layout, row: [u8], weights: [u32], edit totals: [u32]) {
  match (layout.color, layout.depth) {
    (:gray, :bits8) => add_weighted<1, 1>(row, weights, edit totals)
    (:gray_alpha, :bits8) => add_weighted<2, 1>(row, weights, edit totals)
    (:rgb, :bits8) => add_weighted<3, 1>(row, weights, edit totals)
    (:rgb_alpha, :bits8) => add_weighted<4, 1>(row, weights, edit totals)
    (:gray, :bits16) => add_weighted<1, 2>(row, weights, edit totals)
    (:gray_alpha, :bits16) => add_weighted<2, 2>(row, weights, edit totals)
    (:rgb, :bits16) => add_weighted<3, 2>(row, weights, edit totals)
    (:rgb_alpha, :bits16) => add_weighted<4, 2>(row, weights, edit totals)
  }
}

// A pixel's weights add up to at most 129 * 129, so its totals stay below 2^31 and never really
// wrap.
inline fn add_weighted<channels, sample_bytes>(row: [u8], weights: [u32], edit totals: [u32]) {
  require totals.size == weights.size * channels, row.size == totals.size * sample_bytes

  for start in 0..weights.size by run_length {
    end = min(start + run_length, weights.size)
    var any_weight = u32(0)
    for weight in weights[start..end] { any_weight |= weight }
    if any_weight == 0 { continue }

    for x in start..end {
      for channel in 0..channels {
        at = x * channels + channel
        sample = if sample_bytes == 1 { u32(row[at]) } else { u32(row.load_be16(2 * at)) }
        totals[at] = totals[at] +% weights[x] *% sample
      }
    }
  }
}

fn finish_row(layout: Layout, radius: Radius, y: Size, totals: [u32], edit row: [u8]) {
  channels = Int(layout.color.channels)
  window_height = span(y, radius, layout.height)
  for x in 0..layout.width {
    area = u16(window_height * span(x, radius, layout.width))
    for at in x * channels..(x + 1) * channels {
      sample = average(totals[at], area)
      match layout.depth {
        :bits8 => row[at] = u8(sample)
        :bits16 => row.store_be16(2 * at, u16(sample))
      }
    }
  }
}

// Divides, and rounds to the nearest whole number.
inline fn average(total: u32, weight: u16) -> u32 {
  require weight > 0

  // Rounding never leaves the range of the samples, so samples that are all equal come back
  // exactly.
  claim every low: u16 {
    if total >= Int(low) * weight { result >= low }
  }

  claim every high: u16 {
    if total <= Int(high) * weight { result <= high }
  }

  (total + weight / 2) / weight
}
