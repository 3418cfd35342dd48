// Records how the detail in each square tile of the picture changes from shot to shot. Gaps are
// found from this, so it's all that has to be kept of each shot.

import ./sharpness { shrink_factor }

// Part of a tile at the right or the bottom is left out.
pub const tile_size = 32
const shrunk_tile_size = tile_size / shrink_factor

// The mean detail at two scales. Blur takes away the fine detail well before the coarse.
pub data Reading { fine: F64, coarse: F64 }

// The position is counted in tiles. There's a reading for each shot.
pub data Tile { column: Size, row: Size, readings: List<Reading> = [] }

// One shot's detail in each tile, row by row. The lanes have the row of tiles that's under way. A
// tile has 1,024 values of 16 bits, so they never really wrap.
pub type TileSums {
  pub readonly columns: Size,
  fine: List<u32>,
  coarse: List<u32>,
  coarse_lanes: List<u32>,
  pub brightness: F64 = 0.0,  // It's the whole shot's, as it was measured.
}

pub fn TileSums.new(width: Size, height: Size) -> TileSums {
  (columns, rows) = (width / tile_size, height / tile_size)
  TileSums {
    columns,
    fine: List.filled(columns * rows, 0),
    coarse: List.filled(columns * rows, 0),
    coarse_lanes: List.filled(columns * shrunk_tile_size, 0),
  }
}

pub fn TileSums.count(self) -> Size { @fine.size }

pub fn TileSums.reading(self, tile: Size) -> Reading {
  Reading {
    fine: F64(@fine[tile]) / F64(tile_size * tile_size),
    coarse: F64(@coarse[tile]) / F64(shrunk_tile_size * shrunk_tile_size),
  }
}

// `pairs` has the detail in every two columns of this row of tiles.
pub simd fn TileSums.set_fine(edit self, row: Size, pairs: [u32]) {
  for column in 0..@columns {
    @fine[row * @columns + column] = total<16>(pairs.chunk(column, 16))
  }
}

// `y` counts the rows of the shrunk picture.
pub simd fn TileSums.add_coarse(edit self, y: Size, detail: [u16]) {
  require detail.size >= @coarse_lanes.size

  edit lanes = @coarse_lanes[..]
  for x in 0..lanes.size { lanes[x] = lanes[x] +% u32(detail[x]) }
  if y % shrunk_tile_size != shrunk_tile_size - 1 { return }
  for column in 0..@columns {
    @coarse[y / shrunk_tile_size * @columns + column] =
      total<shrunk_tile_size>(lanes.chunk(column, shrunk_tile_size))
  }

  lanes.fill(0)
}

inline fn total<count>(lanes: [u32]) -> u32 {
  var sum = u32(0)
  for k in 0..count { sum += lanes[k] }
  sum
}
