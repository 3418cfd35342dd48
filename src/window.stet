// Sums over a square window that slides across a plane. The cost for each pixel is the same at any
// radius.

// At the largest radius, a window of 16-bit values still adds up to less than 2^32.
pub type Radius = Int where 0 <= it <= 64

// The rows from `top` up to `bottom`.
pub data Rows { top: Size, bottom: Size } where top <= bottom

pub fn Rows.count(self) -> Size { @bottom - @top }

// Returns these rows and `margin` more on each side, as far as a picture of this height has them.
pub fn Rows.widened(self, margin: Size, height: Size) -> Rows {
  Rows { top: max(@top - margin, 0), bottom: min(@bottom + margin, height) }
}

// The work is done a strip of rows at a time, so that it stays in the cache and cores can share it.
pub const strip_height = 64

pub fn strips(height: Size) -> List<Rows> {
  List.filled_by(height.ceil_div(strip_height), k => {
    Rows { top: k * strip_height, bottom: min((k + 1) * strip_height, height) }
  })
}

// A number for each pixel in some of a picture's rows.
pub data Plane { width: Size, rows: Rows, values: List<u16> }

pub fn Plane.zeros(width: Size, rows: Rows) -> Plane {
  Plane { width, rows, values: List.filled(width * rows.count(), 0) }
}

pub fn Plane.row(self, y: Int) -> edit [u16] { @values.chunk(y - @rows.top, @width) }

// How many of the positions in `0..size` are within `radius` of `at`.
pub fn span(at: Size, radius: Radius, size: Size) -> Size {
  require at < size
  claim 1 <= result <= 2 * radius + 1

  min(at + radius + 1, size) - max(at - radius, 0)
}

// Calls `visit` for each of `rows`, with the sum of the values within `radius` of each pixel.
// Whatever is outside the plane counts as 0.
pub fn Plane.slide(self, rows: Rows, radius: Radius, visit: fn(Int, [u32])) {
  require @rows.top <= rows.top, rows.bottom <= @rows.bottom

  var columns = List<u32>.filled(@width, 0), sums = List<u32>.filled(@width, 0)
  var running = List<u32>.filled(@width + 2 * radius + 1, 0)
  for y in max(rows.top - radius, @rows.top)..min(rows.top + radius, @rows.bottom) {
    add_row(edit columns, @row(y))
  }

  for y in rows.top..rows.bottom {
    if y + radius < @rows.bottom { add_row(edit columns, @row(y + radius)) }
    sum_across(columns, radius, edit running, edit sums)
    visit(y, sums)
    if y - radius >= @rows.top { remove_row(edit columns, @row(y - radius)) }
  }
}

// A column holds one window's height of values, so these two never really wrap. The wrapping
// operators only keep overflow tests out of the vector code.
simd fn add_row(edit columns: [u32], row: [u16]) {
  require row.size == columns.size

  for x in 0..columns.size { columns[x] = columns[x] +% u32(row[x]) }
}

simd fn remove_row(edit columns: [u32], row: [u16]) {
  require row.size == columns.size

  for x in 0..columns.size { columns[x] = columns[x] -% u32(row[x]) }
}

// A window's sum is the difference of two running totals. On a wide picture the totals do wrap, and
// their difference is still right. The first `radius + 1` of them stay 0.
simd fn sum_across(columns: [u32], radius: Radius, edit running: [u32], edit sums: [u32]) {
  require sums.size == columns.size, running.size == columns.size + 2 * radius + 1

  var total = u32(0)
  edit inside = running[radius + 1..]
  for x, column in columns {
    total = total +% column
    inside[x] = total
  }

  inside[columns.size..].fill(total)
  ahead = running[2 * radius + 1..]
  for x in 0..sums.size { sums[x] = ahead[x] -% running[x] }
}

// Returns the vector that starts `by` lanes into `first`, and runs on into `second`.
pub inline fn slid<T: Plain, n>(first: [T; n], second: [T; n], by: Int) -> [T; n] {
  var out = first
  for k in 0..n {
    out[k] = if k + by < n { first[(k + by) % n] } else { second[(k + by) % n] }
  }

  out
}
