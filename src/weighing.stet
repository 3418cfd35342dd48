// A shot's weight at a pixel is the number of pixels within the radius for which the map names it.

import ./block { Block, block_height, block_width }
import ./chart { Chart }
import ./shot { Shot }
import ./window { box_sum, column_sum, value_at }

pub type Weights = [[u16; block_width]; block_height]

// The weight that these shots have between them.
pub spec fn weight(chart: Chart, shots: [Shot], x: Int, y: Int) -> Int {
  radius = chart.radius
  count(chart, shots, x - radius, x + radius + 1, y - radius, y + radius + 1)
}

pub spec fn count(
  chart: Chart,
  shots: [Shot],
  left: Int,
  right: Int,
  top: Int,
  bottom: Int,
) -> Int {
  decreases bottom - top
  claim result >= 0

  if bottom <= top { return 0 }
  count(chart, shots, left, right, top, bottom - 1)
    + count_in_row(chart, shots, left, right, bottom - 1)
}

pub spec fn count_in_row(chart: Chart, shots: [Shot], left: Int, right: Int, y: Int) -> Int {
  decreases right - left
  claim result >= 0

  if right <= left { return 0 }
  count_in_row(chart, shots, left, right - 1, y) + Int(shots.has(chart.at(right - 1, y)))
}

// Whether the weights are right in the first `rows` of the block.
pub spec fn are_right(weights: Weights, rows: Int, chart: Chart, block: Block, shot: Shot) -> Bool {
  every y in 0..min(rows, block_height) {
    every x in 0..block_width {
      weights[y][x] == weight(chart, [shot], block.left + x, block.top + y)
    }
  }
}

pub inline fn weights_of(chart: Chart, block: Block, shot: Shot) -> Weights {
  claim are_right(result, block_height, chart, block, shot)

  if chart.radius <= 8 { weigh(chart, block, shot) } else { weigh_wide(chart, block, shot) }
}

inline fn weigh(chart: Chart, block: Block, shot: Shot) -> Weights {
  claim are_right(result, block_height, chart, block, shot)

  (left, top, reach) = (block.left - chart.radius, block.top - chart.radius, 2 * chart.radius)

  // Each row's weights are the difference of two running totals.
  var weights = [[u16(0); block_width]; block_height], running = [u16(0); block_width]
  for y in 0..block_height + reach {
    // The rows whose windows have ended are done, and the rest hold the total at their window's
    // top.
    invariant are_right(weights, y - reach, chart, block, shot)
    invariant every x in 0..block_width {
      running[x] == count(chart, [shot], left + x, left + x + reach + 1, top, top + y)
    }

    invariant every j in max(y - reach, 0)..min(y, block_height) {
      every x in 0..block_width {
        weights[j][x] == count(chart, [shot], left + x, left + x + reach + 1, top, top + j)
      }
    }

    if y < block_height { weights[y] = running }
    line = chart.from(left, top + y)[..block_width + reach]
    spec above = running
    for across in 0..reach + 1 {
      invariant every x in 0..block_width {
        running[x] == above[x] + count_in_row(chart, [shot], left + x, left + x + across, top + y)
      }

      add_marks(line, across, shot, edit running)
    }

    if y >= reach {
      weights[y - reach] = difference(running, weights[y - reach])
      prove every x in 0..block_width {
        weights[y - reach][x] == weight(chart, [shot], block.left + x, block.top + y - reach)
      } by {
        split_down(chart, [shot], left + x, left + x + reach + 1, top, top + y - reach, top + y + 1)
      }
    }
  }

  weights
}

inline fn add_marks(line: [Shot], start: Int, shot: Shot, edit counts: [u16; block_width]) {
  require 0 <= start <= line.size - block_width
  claim every x in 0..block_width { counts[x] == (old counts)[x] + Int(line[start + x] == shot) }

  for x in 0..block_width {
    counts[x] += if line[start + x] == shot { u16(1) } else { u16(0) }
  }
}

inline fn difference(later: [u16; block_width], earlier: [u16; block_width]) -> [u16; block_width] {
  claim every x in 0..block_width { result[x] == later[x] - earlier[x] }

  var rise = [u16(0); block_width]
  for x in 0..block_width { rise[x] = later[x] - earlier[x] }
  rise
}

// It's quicker for a wide join.
inline fn weigh_wide(chart: Chart, block: Block, shot: Shot) -> Weights {
  claim are_right(result, block_height, chart, block, shot)

  (left, top, reach) = (block.left - chart.radius, block.top - chart.radius, 2 * chart.radius)
  (width, height) = (block_width + reach, block_height + reach)
  marks = marks_of(chart, shot, left, top, width, height)
  starts = List.filled_by(height, y => Size(y * width))
  prove every y in 0..block_height {
    every x in 0..block_width {
      box_sum(marks, starts, x, x + reach + 1, y, y + reach + 1) % (1 << 32)
        == weight(chart, [shot], block.left + x, block.top + y)
    }
  } by {
    box_counts(chart, shot, marks, starts, left, top, x, x + reach + 1, y, y + reach + 1)
  }

  var weights = [[u16(0); block_width]; block_height]
  spec var rows_done = 0
  window.slide(marks, starts, block_width, chart.radius, (y, sums) => {
    invariant are_right(weights, rows_done, chart, block, shot)

    prove y == rows_done

    weights[y] = narrowed(sums)
    spec rows_done += 1
  })

  weights
}

// It has 1 wherever the map names the shot, row by row.
inline fn marks_of(
  chart: Chart,
  shot: Shot,
  left: Int,
  top: Int,
  width: Size,
  height: Size,
) -> List<u16> {
  claim every y in 0..height {
    every x in 0..width {
      (result.get(y * width + x) else 0) == Int(chart.at(left + x, top + y) == shot)
    }
  }

  var marks = List<u16>.filled(width * height, 0)
  for y in 0..height {
    shots = chart.from(left, top + y)[..width]
    edit line = marks.chunk(y, width)
    for x in 0..width {
      line[x] = if shots[x] == shot { 1 } else { 0 }
    }
  }

  marks
}

inline fn narrowed(sums: [u32]) -> [u16; block_width] {
  require sums.size == block_width
  claim every x in 0..block_width { result[x] == sums[x] }

  var row = [u16(0); block_width]
  for x in 0..block_width { row[x] = u16(sums[x]) }
  row
}

proof fn split_down(
  chart: Chart,
  shots: [Shot],
  left: Int,
  right: Int,
  top: Int,
  middle: Int,
  bottom: Int,
) {
  require top <= middle <= bottom
  decreases bottom - middle
  claim count(chart, shots, left, right, top, bottom)
    == count(chart, shots, left, right, top, middle)
      + count(chart, shots, left, right, middle, bottom)

  if middle < bottom {
    split_down(chart, shots, left, right, top, middle, bottom - 1)
  }
}

// The first of the marks is for the pixel (x0, y0).
proof fn box_counts(
  chart: Chart,
  shot: Shot,
  marks: [u16],
  starts: [Size],
  x0: Int,
  y0: Int,
  left: Int,
  right: Int,
  top: Int,
  bottom: Int,
) {
  require left <= right, top <= bottom <= top + 129
  require every y in top..bottom {
    every x in left..right {
      value_at(marks, starts, x, y) == Int(chart.at(x0 + x, y0 + y) == shot)
    }
  }

  decreases right - left
  claim box_sum(marks, starts, left, right, top, bottom)
    == count(chart, [shot], x0 + left, x0 + right, y0 + top, y0 + bottom)
  claim box_sum(marks, starts, left, right, top, bottom) <= 129 * (right - left)

  if left < right {
    box_counts(chart, shot, marks, starts, x0, y0, left, right - 1, top, bottom)
    prove every y in top..bottom + 1 { column_sum(marks, starts, right - 1, top, y) <= y - top }
    prove every y in top..bottom + 1 {
      count(chart, [shot], x0 + left, x0 + right, y0 + top, y0 + y)
        == count(chart, [shot], x0 + left, x0 + right - 1, y0 + top, y0 + y)
          + column_sum(marks, starts, right - 1, top, y)
    }
  }
}
