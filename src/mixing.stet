// What a merged block has to be, and why a weighted average is that. It's only for proofs.

import ./block { Block, Pixels }
import ./chart { Chart }
import ./mask
import ./picture { Layout }
import ./shot { Shot }
import ./weighing { count, count_in_row, weight }
import ./window

// A block, with the map around it. A sample's place in it is a row `y` and a position `at` in that.
pub spec data Site { layout: Layout, block: Block, chart: Chart }

// What a shot has at a site.
pub spec data Layer { site: Site, shot: Shot, pixels: Pixels }

pub spec fn Site.row_samples(self) -> Int { @block.width * @layout.color.channels }
pub spec fn Site.x_of(self, at: Int) -> Int { @block.left + at / @layout.color.channels }

// The sample `at` of the row that begins at the byte `start`.
pub spec fn sample_at(bytes: [u8], start: Int, at: Int, sample_bytes: Int) -> Int {
  claim 0 <= result < 1 << 16

  if sample_bytes == 1 { return bytes.get(start + at) else 0 }
  256 * (bytes.get(start + 2 * at) else 0) + (bytes.get(start + 2 * at + 1) else 0)
}

pub spec fn Site.sample(self, pixels: Pixels, y: Int, at: Int) -> Int {
  sample_at(pixels.bytes, pixels.start + y * pixels.stride, at, @layout.depth.bytes)
}

pub spec fn Site.area(self, y: Int, at: Int) -> Int {
  window.area(@layout, @x_of(at), @block.top + y, @chart.radius)
}

pub spec fn Site.weight(self, shots: [Shot], y: Int, at: Int) -> Int {
  weight(@chart, shots, @x_of(at), @block.top + y)
}

// Whether the map names the shot within the radius of this sample's pixel.
pub spec fn Site.is_near(self, shot: Shot, y: Int, at: Int) -> Bool {
  any row in @block.top + y - @chart.radius..@block.top + y + @chart.radius + 1 {
    any x in @x_of(at) - @chart.radius..@x_of(at) + @chart.radius + 1 {
      @layout.has(x, row) and @chart.at(x, row) == shot
    }
  }
}

// Within the radius of the block, the chart names one of these shots just where the picture is.
pub spec fn Site.is_covered_by(self, shots: [Shot]) -> Bool {
  every y in @block.top - @chart.radius..@block.top + @block.height + @chart.radius {
    every x in @block.left - @chart.radius..@block.left + @block.width + @chart.radius {
      shots.has(@chart.at(x, y)) == @layout.has(x, y)
    }
  }
}

pub spec fn shots_of(layers: [Layer]) -> [Shot] { layers.map(layer => layer.shot) }

pub spec fn has_no_repeat(layers: [Layer]) -> Bool {
  every later in 0..layers.size {
    every earlier in 0..later { layers[earlier].shot != layers[later].shot }
  }
}

// Each shot that's named near the block has just one layer.
pub spec fn Site.has_all(self, layers: [Layer]) -> Bool {
  @is_covered_by(shots_of(layers))
    and has_no_repeat(layers)
    and every layer in layers { identical(layer.site, self) }
}

// Whether the alpha of this sample's pixel is 0.
pub spec fn Site.is_empty(self, pixels: Pixels, y: Int, at: Int) -> Bool {
  mask.is_empty_at(
    @layout,
    pixels.bytes,
    pixels.start + y * pixels.stride,
    at / @layout.color.channels,
  )
}

// The shot that the map names at this sample's pixel isn't empty there.
pub spec fn Site.shows(self, layers: [Layer], y: Int, at: Int) -> Bool {
  every layer in layers {
    if layer.shot == @chart.at(@x_of(at), @block.top + y) { not @is_empty(layer.pixels, y, at) }
  }
}

// If the named shot has something to show, the empty ones may have any sample.
pub spec fn Site.are_between(self, layers: [Layer], y: Int, at: Int, low: Int, high: Int) -> Bool {
  every layer in layers {
    if @is_near(layer.shot, y, at)
        and not (@is_empty(layer.pixels, y, at) and @shows(layers, y, at)) {
      low <= @sample(layer.pixels, y, at) <= high
    }
  }
}

// No sample is brighter or darker than in all of the shots that are named near it. Those that are
// empty there don't count, unless the one that's named is.
pub spec fn Site.is_mix_of(self, layers: [Layer], merged: Pixels) -> Bool {
  every y in 0..@block.height {
    every at in 0..@row_samples() {
      every low: u16 {
        every high: u16 {
          if @are_between(layers, y, at, low, high) { low <= @sample(merged, y, at) <= high }
        }
      }
    }
  }
}

// Away from a join, a sample is copied exactly from the shot that the map names.
pub proof fn is_exact_away_from_a_join(
  site: Site,
  layers: [Layer],
  merged: Pixels,
  named: Int,
  y: Int,
  at: Int,
) {
  require has_no_repeat(layers), site.is_mix_of(layers, merged)
  require 0 <= named < layers.size, 0 <= y < site.block.height, 0 <= at < site.row_samples()
  require every shot: Shot {
    if site.is_near(shot, y, at) { shot == layers[named].shot }
  }

  claim site.sample(merged, y, at) == site.sample(layers[named].pixels, y, at)

  value = site.sample(layers[named].pixels, y, at)
  prove site.are_between(layers, y, at, value, value)
}

// Identical shots give that same sample, whatever the map says.
pub proof fn is_exact_where_shots_agree(
  site: Site,
  layers: [Layer],
  merged: Pixels,
  value: u16,
  y: Int,
  at: Int,
) {
  require site.is_mix_of(layers, merged), 0 <= y < site.block.height, 0 <= at < site.row_samples()
  require every layer in layers { site.sample(layer.pixels, y, at) == value }
  claim site.sample(merged, y, at) == value
}

// The picture has no hole where the shot that the map names has something to show.
pub proof fn has_no_hole(site: Site, layers: [Layer], merged: Pixels, y: Int, x: Int) {
  spec alpha = (x + 1) * site.layout.color.channels - 1

  require site.is_mix_of(layers, merged), 0 <= y < site.block.height, 0 <= x < site.block.width
  require site.shows(layers, y, alpha)

  claim not site.is_empty(merged, y, alpha)

  if site.layout.color.has_alpha { prove site.are_between(layers, y, alpha, 1, 65_535) }
}

pub proof fn a_copy_has_the_same_samples(site: Site, from: Pixels, to: Pixels) {
  require site.block.is_copied(site.layout, site.block.height, from, to)
  claim every y in 0..site.block.height {
    every at in 0..site.row_samples() { site.sample(to, y, at) == site.sample(from, y, at) }
  }
}

// A block that has only one shot near it needn't be blended.
pub proof fn a_copy_is_a_mix(layer: Layer, merged: Pixels) {
  spec site = layer.site

  require site.has_all([layer]),
    site.block.is_copied(site.layout, site.block.height, layer.pixels, merged)
  require site.block.left + site.block.width <= site.layout.width
  require site.block.top + site.block.height <= site.layout.height

  claim site.is_mix_of([layer], merged)

  prove every y in 0..site.block.height {
    every at in 0..site.row_samples() { site.is_near(layer.shot, y, at) }
  } by {
    prove site.chart.at(site.x_of(at), site.block.top + y) == layer.shot
  }
}

pub spec fn Layer.weighted(self, y: Int, at: Int) -> Int {
  @site.weight([@shot], y, at) * @site.sample(@pixels, y, at)
}

pub spec fn weighted_sum(layers: [Layer], y: Int, at: Int) -> Int {
  last = layers.last() else return 0
  weighted_sum(layers[..layers.size - 1], y, at) + last.weighted(y, at)
}

pub spec fn Layer.hidden_weight(self, y: Int, at: Int) -> Int {
  if @site.is_empty(@pixels, y, at) { @site.weight([@shot], y, at) } else { 0 }
}

// These two are the parts of the weight and of the sum that come from empty pixels.
pub spec fn hidden_weight(layers: [Layer], y: Int, at: Int) -> Int {
  last = layers.last() else return 0
  hidden_weight(layers[..layers.size - 1], y, at) + last.hidden_weight(y, at)
}

pub spec fn hidden_sum(layers: [Layer], y: Int, at: Int) -> Int {
  last = layers.last() else return 0
  hidden_sum(layers[..layers.size - 1], y, at)
    + last.hidden_weight(y, at) * last.site.sample(last.pixels, y, at)
}

// What's left without the empty pixels is in range too, and includes the named shot if that shows.
pub proof fn rest_is_in_range(site: Site, layers: [Layer], y: Int, at: Int, low: Int, high: Int) {
  spec rest = site.area(y, at) - hidden_weight(layers, y, at)

  require site.has_all(layers), site.are_between(layers, y, at, low, high)
  require 0 <= y < site.block.height, 0 <= at < site.row_samples()
  require site.layout.has(site.x_of(at), site.block.top + y)

  claim low * rest <= weighted_sum(layers, y, at) - hidden_sum(layers, y, at) <= high * rest
  claim if hidden_weight(layers, y, at) == 0 { hidden_sum(layers, y, at) == 0 }
  claim rest >= 0 and if site.shows(layers, y, at) { rest > 0 }

  (x, row) = (site.x_of(at), site.block.top + y)
  prove every layer in layers {
    if not site.is_near(layer.shot, y, at) { site.weight([layer.shot], y, at) == 0 }
  } by {
    unnamed_shots_weigh_nothing(site.chart, [layer.shot], x, row)
  }

  rest_follows_weight(site, layers, y, at, low, high)
  weights_add_up_to_the_area(site.layout, site.chart, shots_of(layers), x, row)
  prove shots_of(layers).has(site.chart.at(x, row))
  named_shot_has_weight(site.chart, x, row)
}

proof fn rest_follows_weight(site: Site, layers: [Layer], y: Int, at: Int, low: Int, high: Int) {
  spec rest = site.weight(shots_of(layers), y, at) - hidden_weight(layers, y, at)

  require has_no_repeat(layers), every layer in layers { identical(layer.site, site) }
  require every layer in layers {
    site.weight([layer.shot], y, at) == 0
      or site.is_empty(layer.pixels, y, at)
      or low <= site.sample(layer.pixels, y, at) <= high
  }

  decreases layers.size

  claim low * rest <= weighted_sum(layers, y, at) - hidden_sum(layers, y, at) <= high * rest
  claim rest >= 0 and hidden_weight(layers, y, at) >= 0
  claim if hidden_weight(layers, y, at) == 0 { hidden_sum(layers, y, at) == 0 }
  claim every layer in layers {
    site.is_empty(layer.pixels, y, at) or site.weight([layer.shot], y, at) <= rest
  }

  (x, row) = (site.x_of(at), site.block.top + y)
  if layers.last() is some(last) {
    others = layers[..layers.size - 1]
    rest_follows_weight(site, others, y, at, low, high)
    prove shots_of(layers) == shots_of(others) + [last.shot]
    weights_add(site.chart, shots_of(others), last.shot, x, row)
  }
}

proof fn named_shot_has_weight(chart: Chart, x: Int, y: Int) {
  claim weight(chart, [chart.at(x, y)], x, y) > 0

  (left, right, top, bottom) =
    (x - chart.radius, x + chart.radius + 1, y - chart.radius, y + chart.radius + 1)
  prove every i in x + 1..right + 1 { count_in_row(chart, [chart.at(x, y)], left, i, y) > 0 }
}

pub proof fn sum_is_in_range(site: Site, layers: [Layer], y: Int, at: Int, low: Int, high: Int) {
  require site.has_all(layers)
  require every layer in layers {
    if site.is_near(layer.shot, y, at) { low <= site.sample(layer.pixels, y, at) <= high }
  }

  require 0 <= y < site.block.height, 0 <= at < site.row_samples()
  require site.layout.has(site.x_of(at), site.block.top + y)
  claim low * site.area(y, at) <= weighted_sum(layers, y, at) <= high * site.area(y, at)

  prove every layer in layers {
    if not site.is_near(layer.shot, y, at) { site.weight([layer.shot], y, at) == 0 }
  } by {
    unnamed_shots_weigh_nothing(site.chart, [layer.shot], site.x_of(at), site.block.top + y)
  }

  sum_follows_weight(site, layers, y, at, low, high)
  weights_add_up_to_the_area(
    site.layout,
    site.chart,
    shots_of(layers),
    site.x_of(at),
    site.block.top + y,
  )
}

proof fn sum_follows_weight(site: Site, layers: [Layer], y: Int, at: Int, low: Int, high: Int) {
  require has_no_repeat(layers), every layer in layers { identical(layer.site, site) }
  require every layer in layers {
    site.weight([layer.shot], y, at) == 0 or low <= site.sample(layer.pixels, y, at) <= high
  }

  decreases layers.size
  claim low * site.weight(shots_of(layers), y, at) <= weighted_sum(layers, y, at)
  claim weighted_sum(layers, y, at) <= high * site.weight(shots_of(layers), y, at)

  (x, row) = (site.x_of(at), site.block.top + y)
  if layers.last() is some(last) {
    rest = layers[..layers.size - 1]
    sum_follows_weight(site, rest, y, at, low, high)
    prove shots_of(layers) == shots_of(rest) + [last.shot]
    weights_add(site.chart, shots_of(rest), last.shot, x, row)
  }
}

proof fn unnamed_shots_weigh_nothing(chart: Chart, shots: [Shot], x: Int, y: Int) {
  require every j in y - chart.radius..y + chart.radius + 1 {
    every i in x - chart.radius..x + chart.radius + 1 { not shots.has(chart.at(i, j)) }
  }

  claim weight(chart, shots, x, y) == 0

  (left, right, top, bottom) =
    (x - chart.radius, x + chart.radius + 1, y - chart.radius, y + chart.radius + 1)
  prove every j in top..bottom { count_in_row(chart, shots, left, right, j) == 0 }
}

proof fn weights_add(chart: Chart, shots: [Shot], shot: Shot, x: Int, y: Int) {
  require not shots.has(shot)
  claim weight(chart, shots + [shot], x, y)
    == weight(chart, shots, x, y) + weight(chart, [shot], x, y)

  (left, right, top, bottom) =
    (x - chart.radius, x + chart.radius + 1, y - chart.radius, y + chart.radius + 1)
  prove every j in top..bottom {
    count_in_row(chart, shots + [shot], left, right, j)
      == count_in_row(chart, shots, left, right, j) + count_in_row(chart, [shot], left, right, j)
  } by {
    prove every i in left..right + 1 {
      count_in_row(chart, shots + [shot], left, i, j)
        == count_in_row(chart, shots, left, i, j) + count_in_row(chart, [shot], left, i, j)
    }
  }
}

proof fn weights_add_up_to_the_area(layout: Layout, chart: Chart, shots: [Shot], x: Int, y: Int) {
  require layout.has(x, y)
  require every j in y - chart.radius..y + chart.radius + 1 {
    every i in x - chart.radius..x + chart.radius + 1 {
      shots.has(chart.at(i, j)) == layout.has(i, j)
    }
  }

  claim weight(chart, shots, x, y) == window.area(layout, x, y, chart.radius)

  (left, right, top, bottom) =
    (x - chart.radius, x + chart.radius + 1, y - chart.radius, y + chart.radius + 1)
  width = window.extent(x, chart.radius, layout.width)
  prove every j in top..bottom {
    count_in_row(chart, shots, left, right, j) == if layout.has(x, j) { width } else { 0 }
  } by {
    prove every i in left..right + 1 {
      count_in_row(chart, shots, left, i, j)
        == if layout.has(x, j) { inside(left, i, layout.width) } else { 0 }
    }
  }

  prove every j in top..bottom + 1 {
    count(chart, shots, left, right, top, j) == inside(top, j, layout.height) * width
  }
}

// How much of `start..end` is in `0..size`.
spec fn inside(start: Int, end: Int, size: Int) -> Int { max(min(end, size) - max(start, 0), 0) }
