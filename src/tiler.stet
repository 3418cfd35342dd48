// Fills in one shot's tile sums from what its gauge finds, a group of rows at a time.

import ./flaws { Spoiled }
import ./gauge { Harvest }
import ./mask { Mask }
import ./picture { Layout }
import ./sharpness { DetailFilter, Level, lanes, shrink_factor }
import ./tiles { TileSums, cell_size, tile_size }
import ./twelve_bit { Boost }

// There's no filter for the coarse detail if the picture is too small to have a tile.
pub type Tiler {
  layout: Layout,
  boost: Boost,
  pub readonly sums: TileSums,
  coarse: DetailFilter?,
  coarse_detail: List<u16>,
  spoiled: Spoiled = Spoiled {},
}

pub fn Tiler.new(layout: Layout, boost: Boost, has_cells: Bool) -> Tiler {
  Layout { width, height, .. } = layout
  has_tiles = min(width, height) >= tile_size
  Tiler {
    layout,
    boost,
    sums: TileSums.new(width, height, has_cells),
    coarse: if has_tiles {
      DetailFilter.new(width / shrink_factor, height / shrink_factor)
    } else {
      none
    },
    coarse_detail: List.filled((width / shrink_factor).round_up(lanes), 0),
  }
}

// `pixels` has the harvest's rows, which are one row of cells, and `mask` has to cover them.
pub fn Tiler.add(edit self, harvest: Harvest, pixels: [u8], mask: Mask) {
  top = harvest.rows.top
  if 0 < top <= @layout.height and top % @sums.side == 0 {
    @sums.set_fine(top / @sums.side - 1, harvest.detail_above())
  }

  if pixels.is_empty() { return }
  if @sums.side == cell_size {
    flaws.spoil_cells(@layout, mask, harvest, edit @sums, edit @spoiled)
  }

  flaws.burn_cells(@layout, @boost, top / cell_size, pixels[..@layout.row_bytes()], edit @sums)

  edit coarse = @coarse else return
  for half in 0..harvest.rows.count() / shrink_factor {
    eights = harvest.brightness(half)
    @sums.add_light(top / shrink_factor + half, eights)
    coarse.add((edit levels) => shrink(eights, edit levels))
    while coarse.next_ready() is some(ready) {
      coarse.write_detail(edit @coarse_detail)
      @sums.add_coarse(ready, @coarse_detail)
    }
  }
}

// `light` is the sum of every pixel's brightness.
pub fn Tiler.finish(take self, light: u64) -> TileSums {
  var sums = take @sums
  pixels = @layout.width * @layout.height
  sums.is_all_empty = @spoiled.empty == pixels

  // The mean leaves out the spoiled cells. If that's all of them, no tile will be judged anyway.
  skipped = if @spoiled.pixels < pixels { @spoiled } else { Spoiled {} }
  sums.brightness = F64(light - skipped.light) / F64(pixels - skipped.pixels)
  sums
}

simd fn shrink(eights: [u16], edit out: [Level]) {
  require eights.size >= 2 * out.size

  for x in 0..out.size { out[x] = Level((eights[2 * x] + eights[2 * x + 1]) / 16) }
}
