// Sums over a square window that slides across a plane. The cost for each pixel is the same at any
// radius.

import ./picture { Layout }

// At the largest radius, a window of 16-bit values still adds up to less than 2^32.
pub type Radius = Int where 0 <= it <= 64

// The rows from `top` up to `bottom`.
pub data Rows { top: Size, bottom: Size } where top <= bottom

pub fn Rows.count(self) -> Size { @bottom - @top }

// Returns these rows and `margin` more on each side, as far as a picture of this height has them.
pub fn Rows.widened(self, margin: Size, height: Size) -> Rows {
  Rows { top: max(@top - margin, 0), bottom: min(@bottom + margin, height) }
}

// How many of the positions in `0..size` are within `radius` of `at`.
pub spec fn extent(at: Int, radius: Int, size: Int) -> Int {
  1 + min(radius, at) + min(radius, size - 1 - at)
}

// How many of the picture's pixels are within `radius` of this one.
pub spec fn area(layout: Layout, x: Int, y: Int, radius: Int) -> Int {
  extent(y, radius, layout.height) * extent(x, radius, layout.width)
}

pub fn span(at: Size, radius: Radius, size: Size) -> Size {
  require at < size
  claim result == extent(at, radius, size)
  claim 1 <= result <= 2 * radius + 1

  min(at + radius + 1, size) - max(at - radius, 0)
}

// Calls `visit` for each row of windows, with the sums of `width` of them. The values have a row at
// each of `starts`, and a border of `radius` on every side.
pub fn slide(values: [u16], starts: [Size], width: Size, radius: Radius, visit: fn(Size, [u32])) {
  bordered = width + 2 * radius
  var columns = List<u32>.filled(bordered, 0), sums = List<u32>.filled(width, 0)
  var running = List<u32>.filled(bordered + 1, 0)
  for start in starts[..2 * radius] { add_row(edit columns, values[start..][..bordered]) }
  for y in 0..starts.size - 2 * radius {
    add_row(edit columns, values[starts[y + 2 * radius]..][..bordered])
    sum_across(columns, edit running, edit sums)
    visit(y, sums)
    remove_row(edit columns, values[starts[y]..][..bordered])
  }
}

// A column holds one window's height of values, so these two never really wrap. The wrapping
// operators only keep overflow tests out of the vector code.
simd fn add_row(edit columns: [u32], row: [u16]) {
  require row.size == columns.size

  for x in 0..columns.size { columns[x] = columns[x] +% u32(row[x]) }
}

simd fn remove_row(edit columns: [u32], row: [u16]) {
  require row.size == columns.size

  for x in 0..columns.size { columns[x] = columns[x] -% u32(row[x]) }
}

// A window's sum is the difference of two running totals. On a wide row the totals do wrap, and
// their difference is still right. The first of them stays 0.
simd fn sum_across(columns: [u32], edit running: [u32], edit sums: [u32]) {
  require sums.size <= columns.size, running.size == columns.size + 1

  var total = u32(0)
  for x, column in columns {
    total = total +% column
    running[x + 1] = total
  }

  ahead = running[running.size - sums.size..]
  for x in 0..sums.size { sums[x] = ahead[x] -% running[x] }
}

// Returns the vector that starts `by` lanes into `first`, and runs on into `second`.
pub inline fn slid<T: Plain, n>(first: [T; n], second: [T; n], by: Int) -> [T; n] {
  var out = first
  for k in 0..n {
    out[k] = if k + by < n { first[(k + by) % n] } else { second[(k + by) % n] }
  }

  out
}
