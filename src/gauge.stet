// Measures one shot as its rows go by: the detail at each pixel, that of each tile, and the light.
//
// It takes a group of eight rows at a time, and goes down each vector's width of them with
// everything in registers, since it's the trips to memory that take the time.

import cpu/simd512
import ./block
import ./exposure { Light }
import ./mask { Mask }
import ./picture { Layout, Rows }
import ./screening { Metering }
import ./sharpness { Columns, Detail, DetailFilter, Level, Levels, lanes, reach, shrink_factor }
import ./tiles { TileSums, cell_size, tile_size }
import ./twelve_bit { Boost }
import ./window { Radius }

pub const group_height = 8

// The first vector of detail begins this many pixels left of the picture, as the usual window does.
pub const overhang = 4

// It writes a strip's detail a group at a time, beginning `reach` rows above the strip. In a group,
// each vector of a row is followed by the one below it. Whatever is outside the picture's width
// is 0.
pub type Gauge {
  layout: Layout,
  boost: Boost,
  first_group: Size = 0,
  groups_added: Size = 0,
  stripes: List<Stripe>,
  coarse: DetailFilter?,
  coarse_detail: List<u16>,
  tiles: TileSums,
  spoiled: Spoiled = Spoiled {},
  pub readonly mask: Mask,
  pub readonly light: Light = Light {},
  is_twelve_bit: Bool = true,  // so far
}

// The cells that have an empty pixel: their pixels, how many are empty, and their total brightness.
data Spoiled { pixels: Size = 0, empty: Size = 0, light: u64 = 0 }

// What a vector's width of the picture carries from one group to the next: its latest brightness,
// and the detail so far in this row of tiles, with two pixels to a lane.
data Stripe { levels: [Levels; 2 * reach], sums: [u32; 16] }

// What a group leaves besides its detail. `tile_sums` is each stripe's sums as far as the group's
// top, and `eights` has two rows of the brightness in blocks of 2x4 pixels.
data Harvest { tile_sums: List<u32>, eights: List<u16>, light: Light = Light {} }

pub fn Gauge.new(layout: Layout, boost: Boost = 0, has_cells: Bool = false) -> Gauge {
  Layout { width, height, .. } = layout
  has_tiles = min(width, height) >= tile_size
  Gauge {
    layout,
    boost,
    stripes: List.filled(stripe_count(layout), Stripe {
      levels: [[0; lanes]; 2 * reach],
      sums: [0; 16],
    }),
    coarse: if has_tiles {
      DetailFilter.new(width / shrink_factor, height / shrink_factor)
    } else {
      none
    },
    coarse_detail: List.filled((width / shrink_factor).round_up(lanes), 0),
    tiles: TileSums.new(width, height, has_cells),
    mask: Mask(),
  }
}

fn stripe_count(layout: Layout) -> Size { layout.width.round_up(block.block_width) / lanes + 2 }

// Makes room for the detail of these rows, which come next.
pub fn Gauge.start_strip(edit self, rows: Rows, edit detail: List<Detail>) {
  count = if rows.bottom == @layout.height { rows.count() + reach } else { rows.count() }
  size = count.round_up(group_height) * @stripes.size
  if detail.size < size { detail = List.filled(size, [0; lanes]) }

  // This strip's contest may need the detail of the one above, and so the pixels that made that.
  @mask.forget_above(@layout, @first_group * group_height - reach)
  @first_group = @groups_added
}

// Where a row's first vector of detail is.
pub type RowStart = in_strip(Size) | in_earlier(Size) | outside

// Returns the starts for these rows and `radius` more above and below, given the latest strip's
// top.
pub fn row_starts(
  layout: Layout,
  top: Size,
  strip_height: Size,
  rows: Rows,
  radius: Radius,
) -> List<RowStart> {
  List.filled_by(rows.count() + 2 * radius, k => {
    y = rows.top - radius + k
    line = y + reach - top
    if y < 0 or y >= layout.height { return RowStart.outside }
    if line >= 0 {
      :in_strip(line_start(layout, line))
    } else {
      :in_earlier(line_start(layout, line + strip_height))
    }
  })
}

fn line_start(layout: Layout, line: Size) -> Size {
  (line / group_height * stripe_count(layout) + 1) * group_height + line % group_height
}

pub fn Gauge.metering(self) -> Metering {
  Metering { light: @light, is_twelve_bit: @is_twelve_bit }
}

pub fn Gauge.into_tiles(take self) -> TileSums {
  var tiles = take @tiles
  pixels = @layout.width * @layout.height
  tiles.is_all_empty = @spoiled.empty == pixels

  // The mean leaves out the spoiled cells. If that's all of them, no tile will be judged anyway.
  skipped = if @spoiled.pixels < pixels { @spoiled } else { Spoiled {} }
  tiles.brightness = F64(@light.sum - skipped.light) / F64(pixels - skipped.pixels)
  tiles
}

// Until the picture's last, the rows have to come in whole groups.
pub fn Gauge.add_rows(edit self, rows: [u8], edit detail: [Detail]) {
  size = @layout.row_bytes()

  // Above and below the picture, its edge is repeated.
  if @groups_added == 0 { _ = @measure(rows[..size], 0, edit detail) }
  for group in rows.chunks(group_height * size) {
    @mask.add_rows(@layout, group)
    @add_group(group, group.size / size, edit detail)
  }

  if 0 <= @groups_added * group_height - @layout.height < reach {
    @add_group(rows.last_items(size), 0, edit detail)
  }
}

fn Gauge.add_group(edit self, rows: [u8], new_rows: Size, edit detail: [Detail]) {
  top = @groups_added * group_height
  harvest = @measure(rows, new_rows, edit detail)
  @groups_added += 1
  @light.add(harvest.light)
  @is_twelve_bit = @is_twelve_bit and twelve_bit.fits(@layout, rows)
  if 0 < top <= @layout.height and top % @tiles.side == 0 {
    @tiles.set_fine(top / @tiles.side - 1, harvest.tile_sums[16 + overhang / 2..])
  }

  if @tiles.side == cell_size {
    @spoil_cells(Rows { top, bottom: top + new_rows }, harvest.eights)
  }

  if new_rows > 0 { @burn_cells(top / cell_size, rows[..@layout.row_bytes()]) }

  edit coarse = @coarse else return
  for half in 0..new_rows / shrink_factor {
    eights = harvest.eights.chunk(half, 16 * @stripes.size)[(overhang + reach) / 2..]
    @tiles.add_light(top / shrink_factor + half, eights)
    coarse.add((edit levels) => shrink(eights, edit levels))
    while coarse.next_ready() is some(ready) {
      coarse.write_detail(edit @coarse_detail)
      @tiles.add_coarse(ready, @coarse_detail)
    }
  }
}

// A group is one row of cells.
fn Gauge.spoil_cells(edit self, rows: Rows, eights: [u16]) {
  for column in 0..block.columns(@layout) {
    var empty = u64(0)
    for y in rows.top..rows.bottom {
      word = @mask.word(@layout, column, y)
      empty |= word
      @spoiled.empty += word.count_ones()
    }

    if empty == 0 { continue }

    for k, byte in empty.le_bytes() {
      if byte == 0 { continue }

      left = column * block.block_width + k * cell_size
      @tiles.spoil(left / cell_size, rows.top / cell_size)
      @spoiled.pixels += min(cell_size, @layout.width - left) * rows.count()
      for half in eights.chunks(16 * @stripes.size) {
        @spoiled.light += half[(left + overhang + reach) / 2..][..cell_size / 2].sum(
          sum => u64(sum)
        )
      }
    }
  }
}

// One pixel of its top row stands for each cell. It's burnt out if it isn't empty, and any of its
// colors is at the top of the range.
fn Gauge.burn_cells(edit self, row: Size, pixels: [u8]) {
  (size, step) = (@layout.pixel_bytes(), Int(@layout.depth.bytes))
  colors = size - step * Int(@layout.color.has_alpha)
  white = 0xff00 >> if step == 2 { @boost } else { 0 }
  for column in 0..@layout.width / cell_size {
    pixel = pixels.chunk(column * cell_size + cell_size / 2, size)
    var top = 0
    for at in 0..colors by step {
      top = max(top, 256 * Int(pixel[at]) + Int(pixel[at + step - 1]))
    }

    if top >= white and (colors == size or pixel[colors..].any(byte => byte != 0)) {
      @tiles.burn(column, row)
    }
  }
}

simd fn shrink(eights: [u16], edit out: [Level]) {
  require eights.size >= 2 * out.size

  for x in 0..out.size { out[x] = Level((eights[2 * x] + eights[2 * x + 1]) / 16) }
}

// A short group has its last row repeated, and only `new_rows` count for light. The detail that
// comes out is `reach` rows above the rows that go in, and a stripe to their left.
simd fn Gauge.measure(edit self, rows: [u8], new_rows: Size, edit strip: [Detail]) -> Harvest {
  simd512.enable()
  (layout, count) = (@layout, @stripes.size)
  starts_tiles = @groups_added * group_height % @tiles.side == 0
  var harvest = Harvest {
    tile_sums: List.filled(if starts_tiles { 16 * count } else { 0 }, 0),
    eights: List.filled(32 * count, 0),
  }

  var padded = List<u8>(), sums = [u32(0); 16], squares = [u32(0); 16]
  edit detail = strip.chunk(@groups_added - @first_group, count * group_height)
  edit stripes = @stripes[..]
  is_whole = rows.size == group_height * layout.row_bytes()
  var before = [Columns {}; group_height]
  for number in 0..count {
    left = number * lanes - overhang - reach
    is_inside = is_whole and left >= 0 and left + lanes <= layout.width
    if not is_inside { pad(layout, rows, left, edit padded) }
    pixels = if is_inside { rows[left * layout.pixel_bytes()..] } else { padded[..] }
    fresh = sharpness.brightness(
      layout,
      pixels,
      if is_inside { layout.row_bytes() } else { lanes * layout.pixel_bytes() },
      @boost,
    )

    stripes.prefetch(number + 3)
    edit stripe = stripes[number]
    var levels = [[Level(0); lanes]; group_height + 2 * reach], tile = stripe.sums
    for y in 0..2 * reach { levels[y] = stripe.levels[y] }
    for y in 0..group_height { levels[2 * reach + y] = fresh[y] }
    for y in 0..2 * reach { stripe.levels[y] = levels[group_height + y] }

    // A lane's sums are moved to the light every 16 stripes, before they could wrap.
    lit = inside_mask(left, layout.width)
    for half in 0..2 {
      var fours = [i16(0); lanes]
      for y in 4 * half..4 * half + 4 {
        var counted = [i16(0); lanes]
        if y < new_rows {
          for k in 0..lanes { counted[k] = fresh[y][k] & lit[k] }
          for k in 0..lanes { fours[k] += counted[k] }
          for k in 0..16 {
            (even, odd) = (i32(counted[2 * k]), i32(counted[2 * k + 1]))
            squares[k] = squares[k] +% u32.wrap(even * even +% odd * odd)
          }
        }
      }

      var pairs = [u32(0); 16]
      for k in 0..16 { pairs[k] = u32(i32(fours[2 * k]) + i32(fours[2 * k + 1])) }

      for k in 0..16 { sums[k] = sums[k] +% pairs[k] }
      edit eights = harvest.eights.chunk(half * count + number, 16)
      for k in 0..16 { eights[k] = u16(pairs[k]) }
    }

    shown = inside_mask(left + reach - lanes, layout.width)
    for y in 0..group_height { detail.prefetch((number + 2) * group_height + y) }
    edit out = detail.chunk(number, group_height)
    for y in 0..group_height {
      if y == reach and starts_tiles {
        edit finished = harvest.tile_sums.chunk(number, 16)
        for k in 0..16 { finished[k] = tile[k] }
        tile = [0; 16]
      }

      columns = Columns.of(levels[y], levels[y + 1], levels[y + 2], levels[y + 3], levels[y + 4])
      var values = before[y].detail(columns)
      for k in 0..lanes { values[k] &= u16.wrap(shown[k]) }
      for k in 0..16 {
        tile[k] = tile[k] +% u32(values[2 * k]) +% u32(values[2 * k + 1])
      }

      (out[y], before[y]) = (values, columns)
    }

    stripe.sums = tile
    if number % 16 == 15 or number == count - 1 {
      harvest.light.add(Light { sum: total(sums), squares: total(squares) })
      (sums, squares) = ([0; 16], [0; 16])
    }
  }

  harvest
}

// It's all ones in the lanes whose pixels are inside the picture.
inline fn inside_mask(left: Int, width: Size) -> [i16; lanes] {
  (first, end) = (i16((-left).clamp(0, lanes)), i16((width - left).clamp(0, lanes)))
  var mask = [i16(0); lanes]
  for k in 0..lanes {
    mask[k] = if (first <= i16(k)) & (i16(k) < end) { -1 } else { 0 }
  }

  mask
}

inline fn total(sums: [u32; 16]) -> u64 {
  var sum = u64(0)
  for k in 0..16 { sum += u64(sums[k]) }
  sum
}

// Copies a stripe of the rows, with the nearest pixel in place of any that's outside them.
fn pad(layout: Layout, rows: [u8], left: Int, edit out: List<u8>) {
  size = layout.pixel_bytes()
  (first, end) = ((-left).clamp(0, lanes), (layout.width - left).clamp(0, lanes))
  out.clear()
  for row in rows.chunks(layout.row_bytes()) {
    start = out.size
    for _ in 0..first { out.extend(row[..size]) }
    if first < end { out.extend(row[(left + first) * size..(left + end) * size]) }

    // The filter reaches no further.
    for _ in end..min(end + reach, lanes) { out.extend(row.last_items(size)) }
    out.grow_to(start + lanes * size, 0)
  }

  last = out.size - lanes * size
  out.grow_to(group_height * lanes * size, 0)
  for start in last + lanes * size..out.size by lanes * size {
    out.copy_items(last, start, lanes * size)
  }
}
