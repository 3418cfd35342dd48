// Measures one shot as its rows go by: the detail at each pixel and in each tile, and the light.
//
// It takes a group of eight rows at a time, and goes down each vector's width of them with
// everything in registers, since it's the trips to memory that take the time.

import cpu/simd512
import ./block
import ./exposure { Light }
import ./picture { Layout, Rows }
import ./sharpness { Columns, Detail, Level, Levels, lanes, reach }
import ./twelve_bit { Boost }
import ./window { Radius }

pub const group_height = 8

// The first vector of detail begins this many pixels left of the picture, as the usual window does.
pub const overhang = 4

// It writes a strip's detail a group at a time, beginning `reach` rows above the strip. In a group,
// each vector of a row is followed by the one below it. Whatever is outside the picture's width
// is 0. It also adds the detail up in squares of `square_side` pixels, which are tiles or cells.
pub type Gauge {
  layout: Layout,
  boost: Boost,
  square_side: Size,
  first_group: Size = 0,
  groups_added: Size = 0,
  stripes: List<Stripe>,
  pub readonly light: Light = Light {},
}

// What a vector's width of the picture carries from one group to the next: its latest brightness,
// and the detail so far in this row of tiles, with two pixels to a lane.
data Stripe { levels: [Levels; 2 * reach], sums: [u32; 16] }

// What a group leaves besides its detail. `tile_sums` is each stripe's sums as far as the group's
// top, and `eights` has two rows of the brightness in blocks of 2x4 pixels.
pub type Harvest {
  pub readonly rows: Rows,
  tile_sums: List<u32>,
  eights: List<u16>,
  light: Light = Light {},
}

// The first stripe's pixels begin this far left of the picture. Its detail begins further left,
// since that comes out a stripe late, less the filter's reach.
const pixel_margin = overhang + reach
const detail_margin = pixel_margin + lanes - reach

// If the group begins a row of squares, this has the detail in every two columns of the row above.
pub fn Harvest.detail_above(self) -> [u32] { @tile_sums[detail_margin / 2..] }

// The brightness in every two columns, for the group's upper four rows (0) or its lower four (1).
pub fn Harvest.brightness(self, half: Size) -> [u16] {
  @eights.chunk(half, @eights.size / 2)[pixel_margin / 2..]
}

pub fn Gauge.new(layout: Layout, boost: Boost, square_side: Size) -> Gauge {
  blank = Stripe { levels: [[0; lanes]; 2 * reach], sums: [0; 16] }
  Gauge { layout, boost, square_side, stripes: List.filled(stripe_count(layout), blank) }
}

fn stripe_count(layout: Layout) -> Size { layout.width.round_up(block.block_width) / lanes + 2 }

// Makes room for the detail of these rows, which come next.
pub fn Gauge.start_strip(edit self, rows: Rows, edit detail: List<Detail>) {
  count = if rows.bottom == @layout.height { rows.count() + reach } else { rows.count() }
  size = count.round_up(group_height) * @stripes.size
  if detail.size < size { detail = List.filled(size, [0; lanes]) }
  @first_group = @groups_added
}

// Where a row's first vector of detail is.
pub type RowStart = in_strip(Size) | in_earlier(Size) | outside

// Returns the starts for these rows and `radius` more above and below, given the latest strip's
// top.
pub fn row_starts(
  layout: Layout,
  top: Size,
  strip_height: Size,
  rows: Rows,
  radius: Radius,
) -> List<RowStart> {
  List.filled_by(rows.count() + 2 * radius, k => {
    y = rows.top - radius + k
    line = y + reach - top
    if y < 0 or y >= layout.height { return RowStart.outside }
    if line >= 0 {
      :in_strip(line_start(layout, line))
    } else {
      :in_earlier(line_start(layout, line + strip_height))
    }
  })
}

fn line_start(layout: Layout, line: Size) -> Size {
  (line / group_height * stripe_count(layout) + 1) * group_height + line % group_height
}

// Only the picture's last group may be short.
pub fn Gauge.add_group(edit self, rows: [u8], edit detail: [Detail]) -> Harvest {
  size = @layout.row_bytes()

  // Above the picture, its edge is repeated.
  if @groups_added == 0 { _ = @measure(rows[..size], 0, edit detail) }
  harvest = @measure(rows, rows.size / size, edit detail)
  @groups_added += 1
  @light.add(harvest.light)
  harvest
}

// The detail lags behind the rows. If these were the picture's last, and some of it is still to
// come, this gets it by repeating the bottom edge. That harvest has no rows of its own.
pub fn Gauge.flush(edit self, latest_rows: [u8], edit detail: [Detail]) -> Harvest? {
  if not (0 <= @groups_added * group_height - @layout.height < reach) { return none }

  harvest = @measure(latest_rows.last_items(@layout.row_bytes()), 0, edit detail)
  @groups_added += 1
  harvest
}

// A short group has its last row repeated, and only `new_rows` count for light. The detail that
// comes out is `reach` rows above the rows that go in, and a stripe to their left.
simd fn Gauge.measure(edit self, rows: [u8], new_rows: Size, edit strip: [Detail]) -> Harvest {
  simd512.enable()
  (layout, count) = (@layout, @stripes.size)
  top = @groups_added * group_height
  starts_tiles = top % @square_side == 0
  var harvest = Harvest {
    rows: Rows { top, bottom: top + new_rows },
    tile_sums: List.filled(if starts_tiles { 16 * count } else { 0 }, 0),
    eights: List.filled(32 * count, 0),
  }

  var padded = List<u8>(), sums = [u32(0); 16], squares = [u32(0); 16]
  edit detail = strip.chunk(@groups_added - @first_group, count * group_height)
  edit stripes = @stripes[..]
  is_whole = rows.size == group_height * layout.row_bytes()
  var before = [Columns {}; group_height]
  for number in 0..count {
    left = number * lanes - pixel_margin
    is_inside = is_whole and left >= 0 and left + lanes <= layout.width
    if not is_inside { pad(layout, rows, left, edit padded) }
    pixels = if is_inside { rows[left * layout.pixel_bytes()..] } else { padded[..] }
    fresh = sharpness.brightness(
      layout,
      pixels,
      if is_inside { layout.row_bytes() } else { lanes * layout.pixel_bytes() },
      @boost,
    )

    stripes.prefetch(number + 3)
    edit stripe = stripes[number]
    var levels = [[Level(0); lanes]; group_height + 2 * reach], tile = stripe.sums
    for y in 0..2 * reach { levels[y] = stripe.levels[y] }
    for y in 0..group_height { levels[2 * reach + y] = fresh[y] }
    for y in 0..2 * reach { stripe.levels[y] = levels[group_height + y] }

    // A lane's sums are moved to the light every 16 stripes, before they could wrap.
    lit = inside_mask(left, layout.width)
    for half in 0..2 {
      var fours = [i16(0); lanes]
      for y in 4 * half..4 * half + 4 {
        var counted = [i16(0); lanes]
        if y < new_rows {
          for k in 0..lanes { counted[k] = fresh[y][k] & lit[k] }
          for k in 0..lanes { fours[k] += counted[k] }
          for k in 0..16 {
            (even, odd) = (i32(counted[2 * k]), i32(counted[2 * k + 1]))
            squares[k] = squares[k] +% u32.wrap(even * even +% odd * odd)
          }
        }
      }

      var pairs = [u32(0); 16]
      for k in 0..16 { pairs[k] = u32(i32(fours[2 * k]) + i32(fours[2 * k + 1])) }

      for k in 0..16 { sums[k] = sums[k] +% pairs[k] }
      edit eights = harvest.eights.chunk(half * count + number, 16)
      for k in 0..16 { eights[k] = u16(pairs[k]) }
    }

    shown = inside_mask(left + reach - lanes, layout.width)
    for y in 0..group_height { detail.prefetch((number + 2) * group_height + y) }
    edit out = detail.chunk(number, group_height)
    for y in 0..group_height {
      if y == reach and starts_tiles {
        edit finished = harvest.tile_sums.chunk(number, 16)
        for k in 0..16 { finished[k] = tile[k] }
        tile = [0; 16]
      }

      columns = Columns.of(levels[y], levels[y + 1], levels[y + 2], levels[y + 3], levels[y + 4])
      var values = before[y].detail(columns)
      for k in 0..lanes { values[k] &= u16.wrap(shown[k]) }
      for k in 0..16 {
        tile[k] = tile[k] +% u32(values[2 * k]) +% u32(values[2 * k + 1])
      }

      (out[y], before[y]) = (values, columns)
    }

    stripe.sums = tile
    if number % 16 == 15 or number == count - 1 {
      harvest.light.add(Light { sum: total(sums), squares: total(squares) })
      (sums, squares) = ([0; 16], [0; 16])
    }
  }

  harvest
}

// It's all ones in the lanes whose pixels are inside the picture.
inline fn inside_mask(left: Int, width: Size) -> [i16; lanes] {
  (first, end) = (i16((-left).clamp(0, lanes)), i16((width - left).clamp(0, lanes)))
  var mask = [i16(0); lanes]
  for k in 0..lanes {
    mask[k] = if (first <= i16(k)) & (i16(k) < end) { -1 } else { 0 }
  }

  mask
}

inline fn total(sums: [u32; 16]) -> u64 {
  var sum = u64(0)
  for k in 0..16 { sum += u64(sums[k]) }
  sum
}

// Copies a stripe of the rows, with the nearest pixel in place of any that's outside them.
fn pad(layout: Layout, rows: [u8], left: Int, edit out: List<u8>) {
  size = layout.pixel_bytes()
  (first, end) = ((-left).clamp(0, lanes), (layout.width - left).clamp(0, lanes))
  out.clear()
  for row in rows.chunks(layout.row_bytes()) {
    start = out.size
    for _ in 0..first { out.extend(row[..size]) }
    if first < end { out.extend(row[(left + first) * size..(left + end) * size]) }

    // The filter reaches no further.
    for _ in end..min(end + reach, lanes) { out.extend(row.last_items(size)) }
    out.grow_to(start + lanes * size, 0)
  }

  last = out.size - lanes * size
  out.grow_to(group_height * lanes * size, 0)
  for start in last + lanes * size..out.size by lanes * size {
    out.copy_items(last, start, lanes * size)
  }
}
