// Marks the cells of a shot that would mislead the gap advice. An empty pixel spoils a cell, and
// too much light burns one out. Both take a row of cells at a time.

import ./block { block_width }
import ./gauge { Harvest }
import ./mask { Mask }
import ./picture { Depth, Layout }
import ./tiles { TileSums, cell_size }
import ./twelve_bit { Boost }

// The cells that have an empty pixel: their pixels, how many are empty, and their total brightness.
pub data Spoiled { pixels: Size = 0, empty: Size = 0, light: u64 = 0 }

// Marks those in the harvest's rows, and adds them to `spoiled`.
pub fn spoil_cells(
  layout: Layout,
  mask: Mask,
  harvest: Harvest,
  edit sums: TileSums,
  edit spoiled: Spoiled,
) {
  rows = harvest.rows
  for column in 0..block.columns(layout) {
    var empty = u64(0)
    for y in rows.top..rows.bottom {
      word = mask.word(layout, column, y)
      empty |= word
      spoiled.empty += word.count_ones()
    }

    if empty == 0 { continue }

    // A cell is 8 pixels wide, so it has one byte of the word.
    for k, byte in empty.le_bytes() {
      if byte == 0 { continue }

      left = column * block_width + k * cell_size
      sums.spoil(left / cell_size, rows.top / cell_size)
      spoiled.pixels += min(cell_size, layout.width - left) * rows.count()
      for half in 0..2 {
        spoiled.light += harvest.brightness(half)[left / 2..][..cell_size / 2].sum(sum => u64(sum))
      }
    }
  }
}

// One pixel of its top row stands for each cell, and `pixels` is that row. A cell is burnt out if
// its pixel isn't empty, and any of its colors is at the top of the range.
pub fn burn_cells(layout: Layout, boost: Boost, row: Size, pixels: [u8], edit sums: TileSums) {
  (size, step) = (layout.pixel_bytes(), Int(layout.depth.bytes))
  color_bytes = size - step * Int(layout.color.has_alpha)
  white = least_white(layout.depth, boost)
  for column in 0..layout.width / cell_size {
    pixel = pixels.chunk(column * cell_size + cell_size / 2, size)
    var brightest = 0
    for at in 0..color_bytes by step {
      brightest = max(brightest, if step == 1 { Int(pixel[at]) } else { Int(pixel.load_be16(at)) })
    }

    if brightest >= white and (color_bytes == size or pixel[color_bytes..].any(byte => byte != 0)) {
      sums.burn(column, row)
    }
  }
}

// The least sample that's at the top of the range. A deeper one is there if its highest 8 bits are
// all set, as an 8-bit one's are. In 12-bit data, those bits lie lower by the boost.
fn least_white(depth: Depth, boost: Boost) -> Int {
  match depth {
    :bits8 => 0xff
    :bits16 => 0xff00 >> boost
  }
}
