// Measures one shot as its rows go by: the detail at each pixel, that of each tile, and the light.

import ./exposure { Light }
import ./picture { Layout }
import ./sharpness { Filter, shrink_factor }
import ./tiles { TileSums, tile_size }
import ./window { Radius, Rows }

// `detail` has the latest `depth` rows, and then a row of zeros. Each row has `margin` zeros before
// it, and enough after it for a vector that starts near its end.
pub type Gauge {
  layout: Layout,
  fine: Filter,
  coarse: Filter?,
  depth: Size,
  margin: Size,
  stride: Size,
  pub readonly detail: List<u16>,
  coarse_detail: List<u16>,
  tiles: TileSums,
  pub readonly light: Light = Light {},
}

pub fn Gauge.new(layout: Layout, radius: Radius, depth: Size) -> Gauge {
  Layout { width, height, .. } = layout
  margin = radius.round_up(32)
  stride = width.round_up(64) + 2 * margin
  has_tiles = min(width, height) >= tile_size
  Gauge {
    layout,
    fine: Filter.new(width, height),
    coarse: if has_tiles {
      Filter.new(width / shrink_factor, height / shrink_factor)
    } else {
      none
    },
    depth,
    margin,
    stride,
    detail: List.filled((depth + 1) * stride, 0),
    coarse_detail: List.filled((width / shrink_factor).round_up(32), 0),
    tiles: TileSums.new(width, height),
  }
}

// Where a row's first pixel is in `detail`. A row outside the picture has zeros.
fn Gauge.detail_start(self, y: Int) -> Size {
  slot = if 0 <= y < @layout.height { y % @depth } else { @depth }
  slot * @stride + @margin
}

// Where each row starts in `detail`, for these rows with a border of `radius` on every side.
pub fn Gauge.window_starts(self, rows: Rows, radius: Radius) -> List<Size> {
  List.filled_by(rows.count() + 2 * radius, k => @detail_start(rows.top - radius + k) - radius)
}

pub fn Gauge.into_tiles(take self) -> TileSums { take @tiles }

// A row's detail is known once two more have been added, or the last has.
pub fn Gauge.add_row(edit self, row: [u8]) {
  layout = @layout
  y = @fine.add((edit levels) => sharpness.convert_row(layout, row, edit levels))
  @light.add(exposure.row_light(@fine.row(y)))
  while @fine.next_ready() is some(ready) {
    edit detail = @detail[@detail_start(ready)..]
    @fine.write_detail(edit detail)
    @tiles.add_fine(ready, detail)
  }

  if y % shrink_factor != shrink_factor - 1 { return }
  edit coarse = @coarse else return
  fine = @fine
  _ = coarse.add((edit levels) => {
    sharpness.shrink_rows(
      fine.row(y - 3),
      fine.row(y - 2),
      fine.row(y - 1),
      fine.row(y),
      edit levels,
    )
  })

  while coarse.next_ready() is some(ready) {
    coarse.write_detail(edit @coarse_detail)
    @tiles.add_coarse(ready, @coarse_detail)
  }
}
