// A part of the frame map, with enough of a border for its blocks to be blended.

import cpu/simd512
import ./block { Block, block_height, block_width }
import ./picture { Layout, Rows }
import ./shot { Shot, is_in_order }
import ./window { Radius }

// Stands for a pixel that's outside the picture, or isn't settled yet. No shot has this number.
pub const no_shot: Shot = 65_535

// `left` and `top` are the position of the first pixel, which may be outside the picture.
pub type Chart {
  pub readonly radius: Radius,
  left: Int,
  top: Int,
  pub readonly stride: Size,
  shots: List<Shot>,
}

// Covers these rows of the columns of blocks from `first` up to `end`. `shots_at` is given a column
// and a row of pixels.
pub inline fn Chart.filled_by(
  layout: Layout,
  first: Size,
  end: Size,
  rows: Rows,
  radius: Radius,
  shots_at: fn(Size, Size) -> [Shot; block_width],
) -> Chart {
  claim result.radius == radius
  claim every y in rows.top - radius..rows.bottom + radius {
    every x in (first - 1) * block_width..(end + 1) * block_width {
      if layout.has(x, y) {
        ask(shots_at, x / block_width, y) returns _
          and result.at(x, y) == ask(shots_at, x / block_width, y)[x % block_width]
      } else {
        result.at(x, y) == no_shot
      }
    }
  }

  (left, top) = ((first - 1) * block_width, rows.top - radius)
  stride = (end - first + 2) * block_width
  var shots = List.filled(stride * (rows.count().round_up(block_height) + 2 * radius), no_shot)
  inside = rows.widened(radius, layout.height)
  for y in inside.top..inside.bottom {
    invariant every at in 0..shots.size {
      if at < (inside.top - top) * stride or at >= (y - top) * stride { shots[at] == no_shot }
    }

    invariant every j in inside.top..y {
      every x in left..left + stride {
        if 0 <= x < layout.width {
          ask(shots_at, x / block_width, j) returns _
            and cell(shots, stride, x - left, j - top)
              == ask(shots_at, x / block_width, j)[x % block_width]
        } else {
          cell(shots, stride, x - left, j - top) == no_shot
        }
      }
    }

    fill_line(layout, first, end, y, edit shots.chunk(y - top, stride), shots_at)
  }

  Chart { radius, left, top, stride, shots }
}

inline fn fill_line(
  layout: Layout,
  first: Size,
  end: Size,
  y: Size,
  edit line: [Shot],
  shots_at: fn(Size, Size) -> [Shot; block_width],
) {
  proved require line.size == (end - first + 2) * block_width
  proved require every shot in line { shot == no_shot }
  claim every x in (first - 1) * block_width..(end + 1) * block_width {
    if 0 <= x < layout.width {
      ask(shots_at, x / block_width, y) returns _
        and line[x - (first - 1) * block_width]
          == ask(shots_at, x / block_width, y)[x % block_width]
    } else {
      line[x - (first - 1) * block_width] == no_shot
    }
  }

  left = (first - 1) * block_width
  for column in max(first - 1, 0)..min(end + 1, block.columns(layout)) {
    found = ask(shots_at, column, y)
    edit part = line.chunk(column + 1 - first, block_width)
    for k in 0..block_width { part[k] = found[k] }
  }

  line[min(layout.width - left, line.size)..].fill(no_shot)
}

// A claim can say that a call of this returns, which it can't say of a closure's.
inline fn ask(
  shots_at: fn(Size, Size) -> [Shot; block_width],
  column: Size,
  y: Size,
) -> [Shot; block_width] {
  shots_at(column, y)
}

spec fn cell(shots: [Shot], stride: Int, across: Int, down: Int) -> Shot {
  shots.get(down * stride + across) else no_shot
}

// The shot that's named at this pixel of the picture.
pub spec fn Chart.at(self, x: Int, y: Int) -> Shot { cell(@shots, @stride, x - @left, y - @top) }

// The map from this pixel on, in rows that are `stride` apart.
pub fn Chart.from(self, x: Int, y: Int) -> [Shot] {
  claim every k in 0..result.size { result[k] == @at(x + k, y) }

  @shots[(y - @top) * @stride + x - @left..]
}

// Returns the shots that are named within the radius of a block, in order. The last may be
// `no_shot`.
pub simd fn Chart.shots_near(self, block: Block) -> List<Shot> {
  claim is_in_order(result)
  claim every y in block.top - @radius..block.top + block_height + @radius {
    every x in block.left - @radius..block.left + block_width + @radius { result.has(@at(x, y)) }
  }

  simd512.enable()
  var found = List<Shot>(), least = Shot(0)
  loop {
    invariant is_in_order(found) and every shot in found { shot < least }
    invariant every y in block.top - @radius..block.top + block_height + @radius {
      every x in block.left - @radius..block.left + block_width + @radius {
        @at(x, y) >= least or found.has(@at(x, y))
      }
    }

    (low, high) = @extremes_near(block, least)
    found.push(least + low)
    if least + low == high { return found }
    least += low + 1
  }
}

// The lowest is counted from `least`, which wraps the shots that have been found round to the top.
spec fn is_within(shot: Shot, least: Shot, low: Shot, high: Shot) -> Bool {
  low <= (shot -% least) and shot <= high
}

inline fn Chart.extremes_near(self, block: Block, least: Shot) -> (Shot, Shot) {
  claim every y in block.top - @radius..block.top + block_height + @radius {
    every x in block.left - @radius..block.left + block_width + @radius {
      is_within(@at(x, y), least, result.0, result.1)
    }
  }

  (left, top, width) = (block.left - @radius, block.top - @radius, block_width + 2 * @radius)
  var lows = [no_shot; 32], highs = [Shot(0); 32]
  for y in top..top + block_height + 2 * @radius {
    invariant every j in top..y {
      every x in left..left + width {
        is_within(@at(x, j), least, lows[lane(x - left, width)], highs[lane(x - left, width)])
      }
    }

    line = @from(left, y)[..width]
    for start in 0..width by 32 {
      invariant every j in top..y + 1 {
        every x in left..left + width {
          (j == y and x >= left + start)
            or is_within(
              @at(x, j),
              least,
              lows[lane(x - left, width)],
              highs[lane(x - left, width)],
            )
        }
      }

      part = line[min(start, width - 32)..][..32]
      prove every x in left + start..left + min(start + 32, width) {
        @at(x, y) == part[lane(x - left, width)]
      }

      widen(part, least, edit lows, edit highs)
    }
  }

  var low = no_shot, high = Shot(0)
  for k in 0..32 {
    invariant every j in 0..k { low <= lows[j] and highs[j] <= high }

    (low, high) = (min(low, lows[k]), max(high, highs[k]))
  }

  (low, high)
}

// A line's last vector overlaps the one before it.
spec fn lane(x: Int, width: Int) -> Int {
  claim 0 <= result < 32

  (x - min(x / 32 * 32, width - 32)).clamp(0, 31)
}

inline fn widen(part: [Shot], least: Shot, edit lows: [Shot; 32], edit highs: [Shot; 32]) {
  require part.size == 32
  claim every k in 0..32 { lows[k] == min((old lows)[k], part[k] -% least) }
  claim every k in 0..32 { highs[k] == max((old highs)[k], part[k]) }

  for k in 0..32 {
    (lows[k], highs[k]) = (min(lows[k], part[k] -% least), max(highs[k], part[k]))
  }
}
