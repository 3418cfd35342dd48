// Learns all that the first pass needs of one shot, as its rows go by. Each group of rows is shown
// to every part of this in turn, while it's still in the cache.

import ./gauge { Gauge, group_height }
import ./mask { Mask }
import ./picture { Layout, Rows }
import ./screening { Metering }
import ./sharpness { Detail, reach }
import ./tiler { Tiler }
import ./tiles { TileSums }
import ./twelve_bit { Boost }

pub type Observer {
  layout: Layout,
  gauge: Gauge,
  tiler: Tiler,
  strip_top: Size = 0,
  pub readonly mask: Mask = Mask(),
  is_twelve_bit: Bool = true,
}

// The tiles need to have cells if any shot of the stack has an empty pixel.
pub fn Observer.new(layout: Layout, boost: Boost = 0, has_cells: Bool = false) -> Observer {
  tiler = Tiler.new(layout, boost, has_cells)
  Observer { layout, gauge: Gauge.new(layout, boost, tiler.sums.side), tiler }
}

// Makes room for the detail of these rows, which come next.
pub fn Observer.start_strip(edit self, rows: Rows, edit detail: List<Detail>) {
  @gauge.start_strip(rows, edit detail)

  // This strip's contest may need the detail of the one above, and so the pixels that made that.
  @mask.forget_above(@layout, @strip_top - reach)
  @strip_top = rows.top
}

// Until the picture's last, the rows have to come in whole groups.
pub fn Observer.add_rows(edit self, rows: [u8], edit detail: [Detail]) {
  for group in rows.chunks(group_height * @layout.row_bytes()) {
    @mask.add_rows(@layout, group)
    harvest = @gauge.add_group(group, edit detail)
    @tiler.add(harvest, group, @mask)
    @is_twelve_bit = @is_twelve_bit and twelve_bit.fits(@layout, group)
  }

  if @gauge.flush(rows, edit detail) is some(harvest) { @tiler.add(harvest, [], @mask) }
}

// It's that of the rows so far.
pub fn Observer.metering(self) -> Metering {
  Metering { light: @gauge.light, is_twelve_bit: @is_twelve_bit }
}

pub fn Observer.into_tiles(take self) -> TileSums {
  Observer { gauge, tiler, .. } = take self
  tiler.finish(gauge.light.sum)
}
