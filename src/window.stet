// Sums over a square window that slides across a plane. The cost for each pixel is the same at any
// radius.

import ./picture { Layout }

// At the largest radius, a window of 16-bit values still adds up to less than 2^32.
pub type Radius = Int where 0 <= it <= 64

// How many of the positions in `0..size` are within `radius` of `at`.
pub spec fn extent(at: Int, radius: Int, size: Int) -> Int {
  1 + min(radius, at) + min(radius, size - 1 - at)
}

// How many of the picture's pixels are within `radius` of this one.
pub spec fn area(layout: Layout, x: Int, y: Int, radius: Int) -> Int {
  extent(y, radius, layout.height) * extent(x, radius, layout.width)
}

pub fn span(at: Size, radius: Radius, size: Size) -> Size {
  require at < size
  claim result == extent(at, radius, size)
  claim 1 <= result <= 2 * radius + 1

  min(at + radius + 1, size) - max(at - radius, 0)
}

pub spec fn column_sum(values: [u16], starts: [Size], x: Int, top: Int, bottom: Int) -> Int {
  decreases bottom - top
  claim result >= 0

  if bottom <= top { return 0 }
  column_sum(values, starts, x, top, bottom - 1) + value_at(values, starts, x, bottom - 1)
}

pub spec fn value_at(values: [u16], starts: [Size], x: Int, y: Int) -> Int {
  values.get((starts.get(y) else 0) + x) else 0
}

pub spec fn box_sum(
  values: [u16],
  starts: [Size],
  left: Int,
  right: Int,
  top: Int,
  bottom: Int,
) -> Int {
  decreases right - left
  claim result >= 0

  if right <= left { return 0 }
  box_sum(values, starts, left, right - 1, top, bottom)
    + column_sum(values, starts, right - 1, top, bottom)
}

proof fn column_loses_its_top(values: [u16], starts: [Size], x: Int, top: Int, bottom: Int) {
  require top < bottom
  decreases bottom - top
  claim column_sum(values, starts, x, top + 1, bottom)
    == column_sum(values, starts, x, top, bottom) - value_at(values, starts, x, top)

  if top + 1 < bottom { column_loses_its_top(values, starts, x, top, bottom - 1) }
}

proof fn box_is_a_difference(
  values: [u16],
  starts: [Size],
  left: Int,
  right: Int,
  top: Int,
  bottom: Int,
) {
  require 0 <= left <= right
  decreases right - left
  claim box_sum(values, starts, left, right, top, bottom)
    == box_sum(values, starts, 0, right, top, bottom)
      - box_sum(values, starts, 0, left, top, bottom)

  if left < right {
    box_is_a_difference(values, starts, left, right - 1, top, bottom)
  }
}

// Calls `visit` for each row of windows, with the sums of `width` of them. The values have a row at
// each of `starts`, and a border of `radius` on every side. Its steps show that each sum is the
// window's `box_sum`, which the proof of `weighing.weigh_wide` goes by.
pub fn slide(values: [u16], starts: [Size], width: Size, radius: Radius, visit: fn(Size, [u32])) {
  bordered = width + 2 * radius
  var columns = List<u32>.filled(bordered, 0), sums = List<u32>.filled(width, 0)
  var running = List<u32>.filled(bordered + 1, 0)
  for y in 0..2 * radius { add_row(edit columns, values[starts[y]..][..bordered]) }

  for y in 0..starts.size - 2 * radius {
    invariant every x in 0..bordered {
      columns[x] == column_sum(values, starts, x, y, y + 2 * radius) % (1 << 32)
    }

    spec bottom = y + 2 * radius + 1
    add_row(edit columns, values[starts[y + 2 * radius]..][..bordered])
    prove every x in 0..bordered {
      columns[x] == column_sum(values, starts, x, y, bottom) % (1 << 32)
    }

    sum_across(columns, edit running, edit sums)
    prove every x in 0..bordered + 1 {
      running[x] == box_sum(values, starts, 0, x, y, bottom) % (1 << 32)
    }

    prove every x in 0..width {
      sums[x] == box_sum(values, starts, x, x + 2 * radius + 1, y, bottom) % (1 << 32)
    } by {
      right = x + 2 * radius + 1
      box_is_a_difference(values, starts, x, right, y, bottom)
    }

    visit(y, sums)
    remove_row(edit columns, values[starts[y]..][..bordered])
    prove every x in 0..bordered {
      columns[x] == column_sum(values, starts, x, y + 1, bottom) % (1 << 32)
    } by {
      column_loses_its_top(values, starts, x, y, bottom)
    }
  }
}

// A column holds one window's height of values, so these two never really wrap. The wrapping
// operators only keep overflow tests out of the vector code.
simd fn add_row(edit columns: [u32], row: [u16]) {
  require row.size == columns.size
  claim every x in 0..columns.size { columns[x] == (old columns)[x] +% u32(row[x]) }

  for x in 0..columns.size { columns[x] = columns[x] +% u32(row[x]) }
}

simd fn remove_row(edit columns: [u32], row: [u16]) {
  require row.size == columns.size
  claim every x in 0..columns.size { columns[x] == (old columns)[x] -% u32(row[x]) }

  for x in 0..columns.size { columns[x] = columns[x] -% u32(row[x]) }
}

// A window's sum is the difference of two running totals. On a wide row the totals do wrap, and
// their difference is still right. The first of them stays 0.
simd fn sum_across(columns: [u32], edit running: [u32], edit sums: [u32]) {
  require sums.size <= columns.size, running.size == columns.size + 1
  proved require running[0] == 0
  claim running[0] == 0
  claim every x in 1..running.size { running[x] == running[x - 1] +% columns[x - 1] }
  claim every x in 0..sums.size {
    sums[x] == running[x + running.size - sums.size] -% running[x]
  }

  var total = u32(0)
  for x, column in columns {
    invariant running[0] == 0 and total == running[x]

    total = total +% column
    running[x + 1] = total
  }

  ahead = running[running.size - sums.size..]
  for x in 0..sums.size { sums[x] = ahead[x] -% running[x] }
}

// Returns the vector that starts `by` lanes into `first`, and runs on into `second`.
pub inline fn slid<T: Plain, n>(first: [T; n], second: [T; n], by: Int) -> [T; n] {
  var out = first
  for k in 0..n {
    out[k] = if k + by < n { first[(k + by) % n] } else { second[(k + by) % n] }
  }

  out
}
