// Records how the detail in each square tile of the picture changes from shot to shot. Gaps are
// found from this, so it's all that has to be kept of each shot.

import cpu/simd512
import ./sharpness { shrink_factor }

// Part of a tile at the right or the bottom is left out.
pub const tile_size = 32
const shrunk_tile_size = tile_size / shrink_factor

// The mean detail at two scales. Blur takes away the fine detail well before the coarse.
pub data Reading { fine: F64, coarse: F64 }

// The position is counted in tiles. There's a reading for each shot.
pub data Tile { column: Size, row: Size, readings: List<Reading> = [] }

// One shot's detail in each tile, row by row. The lanes have the row of tiles that's under way. A
// tile has 1,024 values of 16 bits, so they never really wrap.
pub type TileSums {
  pub readonly columns: Size,
  fine: List<u32>,
  coarse: List<u32>,
  fine_lanes: List<[u32; 16]>,
  coarse_lanes: List<u32>,
}

pub fn TileSums.new(width: Size, height: Size) -> TileSums {
  (columns, rows) = (width / tile_size, height / tile_size)
  TileSums {
    columns,
    fine: List.filled(columns * rows, 0),
    coarse: List.filled(columns * rows, 0),
    fine_lanes: List.filled(columns, [0; 16]),
    coarse_lanes: List.filled(columns * shrunk_tile_size, 0),
  }
}

pub fn TileSums.count(self) -> Size { @fine.size }

pub fn TileSums.reading(self, tile: Size) -> Reading {
  Reading {
    fine: F64(@fine[tile]) / F64(tile_size * tile_size),
    coarse: F64(@coarse[tile]) / F64(shrunk_tile_size * shrunk_tile_size),
  }
}

pub simd fn TileSums.add_fine(edit self, y: Size, detail: [u16]) {
  require detail.size >= tile_size * @fine_lanes.size

  simd512.enable()
  edit lanes = @fine_lanes[..]
  for column in 0..lanes.size {
    var values = [u16(0); tile_size]
    for k in 0..tile_size { values[k] = detail[column * tile_size + k] }
    for k in 0..16 {
      lanes[column][k] = lanes[column][k] +% u32(values[2 * k]) +% u32(values[2 * k + 1])
    }
  }

  if y % tile_size != tile_size - 1 { return }
  for column, sums in lanes { @fine[y / tile_size * @columns + column] = total<16>(sums) }
  lanes.fill([0; 16])
}

// `y` counts the rows of the shrunk picture.
pub simd fn TileSums.add_coarse(edit self, y: Size, detail: [u16]) {
  require detail.size >= @coarse_lanes.size

  edit lanes = @coarse_lanes[..]
  for x in 0..lanes.size { lanes[x] = lanes[x] +% u32(detail[x]) }
  if y % shrunk_tile_size != shrunk_tile_size - 1 { return }
  for column in 0..@columns {
    @coarse[y / shrunk_tile_size * @columns + column] =
      total<shrunk_tile_size>(lanes.chunk(column, shrunk_tile_size))
  }

  lanes.fill(0)
}

inline fn total<count>(lanes: [u32]) -> u32 {
  var sum = u32(0)
  for k in 0..count { sum = sum +% lanes[k] }
  sum
}
