// What's matched of a shot: its detail at several sizes, each half as large as the one before.
//
// Whatever isn't known is NaN, which spreads by itself to all that's worked out from it. So an
// empty pixel can't leave an edge behind.

import ./picture { Layout }
import ./twelve_bit { Boost }

// A larger shot is shrunk to this before it's matched, which still places it to a small part of a
// pixel.
pub const max_pixels = 1 << 23

// Planes are compared in squares of this side.
pub const patch_size = 16

// How far the filter for detail reaches from its pixel.
const reach = 3

// The pixels this near to an empty one may be tainted by it, so no plane uses them.
const rim = 2

// Row by row, in the levels of an 8-bit shot.
pub data Grid { width: Size, height: Size, values: List<F32> }

fn Grid.row(self, y: Size) -> [F32] { @values.chunk(y, @width) }

pub inline fn Grid.at(self, x: Int, y: Int) -> F32 {
  if 0 <= x < @width and 0 <= y < @height { @values[y * @width + x] } else { F32.nan() }
}

// A pixel of `detail` is `step` of the shot's each way. `energies` has the sum of its squares in
// each patch. The center is the shot's, in this plane's pixels.
pub data Plane { step: Size, center_x: F64, center_y: F64, detail: Grid, energies: Grid }

// It's given a shot's rows in order. `latest` has those that don't yet make a row of `shrunk`.
pub type Builder { layout: Layout, boost: Boost, step: Size, latest: Grid, shrunk: Grid }

pub fn Builder.new(layout: Layout, boost: Boost, most_pixels: Size = max_pixels) -> Builder {
  var step: Size = 1
  while (layout.width / step) * (layout.height / step) > most_pixels
      and min(layout.width, layout.height) / (2 * step) >= patch_size {
    step *= 2
  }

  var shrunk = Grid { width: layout.width / step, height: 0, values: [] }
  shrunk.values.reserve(shrunk.width * (layout.height / step))
  latest = Grid { width: layout.width, height: 0, values: List.filled(step * layout.width, 0.0) }
  Builder { layout, boost, step, latest, shrunk }
}

pub fn Builder.add(edit self, row: [u8]) {
  require row.size == @layout.row_bytes()

  brightness(@layout, @boost, row, edit @latest.values.chunk(@latest.height, @layout.width))
  @latest.height += 1
  if @latest.height < @step { return }

  if @step == 1 {
    @shrunk.values.extend(@latest.values)
  } else {
    var part = @latest.halved()
    while part.height > 1 { part = part.halved() }
    @shrunk.values.extend(part.values)
  }

  (@latest.height, @shrunk.height) = (0, @shrunk.height + 1)
}

// Returns the planes from the finest to the coarsest. A shot that's narrower than a patch has none.
pub fn Builder.finish(take self) -> List<Plane> {
  var planes = List<Plane>(), grid = take @shrunk, step = @step
  while min(grid.width, grid.height) >= patch_size {
    coarser = grid.halved()
    if @layout.color.has_alpha { grid.remove_rims() }
    detail = grid.detail()
    planes.push(Plane {
      step,
      center_x: F64(@layout.width) / F64(2 * step) - 0.5,
      center_y: F64(@layout.height) / F64(2 * step) - 0.5,
      energies: detail.energies(),
      detail,
    })

    (grid, step) = (coarser, 2 * step)
  }

  planes
}

fn brightness(layout: Layout, boost: Boost, row: [u8], edit out: [F32]) {
  deep_unit = F32(1 << boost) / 256.0
  match (layout.color, layout.depth) {
    (:gray, :bits8) => convert<1, 1>(row, 1.0, edit out)
    (:gray_alpha, :bits8) => convert<2, 1>(row, 1.0, edit out)
    (:rgb, :bits8) => convert<3, 1>(row, 1.0, edit out)
    (:rgb_alpha, :bits8) => convert<4, 1>(row, 1.0, edit out)
    (:gray, :bits16) => convert<1, 2>(row, deep_unit, edit out)
    (:gray_alpha, :bits16) => convert<2, 2>(row, deep_unit, edit out)
    (:rgb, :bits16) => convert<3, 2>(row, deep_unit, edit out)
    (:rgb_alpha, :bits16) => convert<4, 2>(row, deep_unit, edit out)
  }
}

// The weights are those of Rec. 601, out of 256.
simd fn convert<channels, sample_bytes>(row: [u8], unit: F32, edit out: [F32]) {
  require row.size == out.size * channels * sample_bytes

  for x in 0..out.size {
    var samples = [i32(0); channels]
    for channel in 0..channels {
      at = (x * channels + channel) * sample_bytes
      samples[channel] = if sample_bytes == 1 { row[at] } else { 256 * i32(row[at]) + row[at + 1] }
    }

    sum = if channels < 3 {
      256 * samples[0]
    } else {
      77 * samples[0] + 150 * samples[1 % channels] + 29 * samples[2 % channels]
    }

    is_empty = channels % 2 == 0 and samples[channels - 1] == 0
    out[x] = if is_empty { F32.nan() } else { F32(sum) * (unit / 256.0) }
  }
}

// Each pixel is the mean of those that are known among four, if at least half are. So a few empty
// specks don't spoil the coarse planes.
simd fn Grid.halved(self) -> Grid {
  (width, height) = (@width / 2, @height / 2)
  var values = List<F32>.filled(width * height, 0.0)
  for y in 0..height {
    (upper, lower) = (@row(2 * y)[..2 * width], @row(2 * y + 1)[..2 * width])
    edit out = values.chunk(y, width)
    for x in 0..width {
      (a, b, c, d) = (upper[2 * x], upper[2 * x + 1], lower[2 * x], lower[2 * x + 1])
      count = one_if_known(a) + one_if_known(b) + one_if_known(c) + one_if_known(d)
      mean = (or_zero(a) + or_zero(b) + or_zero(c) + or_zero(d)) / count
      out[x] = if count < 2.0 { F32.nan() } else { mean }
    }
  }

  Grid { width, height, values }
}

inline fn one_if_known(value: F32) -> F32 {
  if value.is_nan() { 0.0 } else { 1.0 }
}

pub inline fn or_zero(value: F32) -> F32 {
  if value.is_nan() { 0.0 } else { value }
}

// Forgets the pixels within `rim` of one that isn't known.
simd fn Grid.remove_rims(edit self) {
  if not @values.any(value => value.is_nan()) { return }

  (width, before) = (@width, copy @values)
  var columns = List<F32>.filled(width + 2 * rim, 0.0)
  for y in 0..@height {
    columns.fill(0.0)
    for near in max(y - rim, 0)..min(y + rim + 1, @height) {
      spread_unknown(before.chunk(near, width), edit columns[rim..][..width])
    }

    for left in 0..=2 * rim {
      spread_unknown(columns[left..][..width], edit @values.chunk(y, width))
    }
  }
}

inline fn spread_unknown(from: [F32], edit to: [F32]) {
  require from.size == to.size

  for x in 0..to.size {
    to[x] = if from[x].is_nan() { from[x] } else { to[x] }
  }
}

// A slight blur, less a wide one. That leaves out both a sensor's noise and uneven lighting.
simd fn Grid.detail(self) -> Grid {
  require @width > 2 * reach, @height > 2 * reach

  (width, inner) = (@width, @width - 2 * reach)
  var values = List<F32>.filled(width * @height, F32.nan())
  var slight = List<F32>.filled(width, 0.0), wide = List<F32>.filled(width, 0.0)
  for y in reach..@height - reach {
    (above, middle, below) = (@row(y - 1), @row(y), @row(y + 1))
    for x in 0..width { slight[x] = above[x] + 2.0 * middle[x] + below[x] }

    wide.fill(0.0)
    for near in y - reach..=y + reach {
      row = @row(near)
      for x in 0..width { wide[x] += row[x] }
    }

    edit out = values.chunk(y, width)[reach..][..inner]
    for x in 0..inner {
      var sum = F32(0.0)
      for k in 0..2 * reach + 1 { sum += wide[x + k] }
      out[x] = (slight[x + 2] + 2.0 * slight[x + 3] + slight[x + 4]) / 16.0 - sum / 49.0
    }
  }

  Grid { width, height: @height, values }
}

simd fn Grid.energies(self) -> Grid {
  var values = List<F32>(), columns = List<F32>.filled(@width, 0.0)
  for top in 0..@height by patch_size {
    columns.fill(0.0)
    for y in top..min(top + patch_size, @height) {
      row = @row(y)
      for x in 0..row.size { columns[x] += or_zero(row[x] * row[x]) }
    }

    for part in columns.chunks(patch_size) { values.push(part.sum()) }
  }

  Grid { width: @width.ceil_div(patch_size), height: @height.ceil_div(patch_size), values }
}
