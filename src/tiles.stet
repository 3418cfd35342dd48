// Records how the detail in each square tile of the picture changes from shot to shot. Gaps are
// found from this, so it's all that has to be kept of each shot.

import ./sharpness { Brightness, shrink_factor }
import ./window { Plane, Rows }

// A strip's height is a multiple of this. Part of a tile at the right or the bottom is left out.
pub const tile_size = 32
const shrunk_tile_size = tile_size / shrink_factor

// The mean detail at two scales. Blur takes away the fine detail well before the coarse.
pub data Reading { fine: F64, coarse: F64 }

// The position is counted in tiles. There's a reading for each shot.
pub data Tile { column: Size, row: Size, readings: List<Reading> = [] }

// Returns a strip's tiles, row by row.
pub fn cover(width: Size, rows: Rows) -> List<Tile> {
  require rows.top % tile_size == 0

  var tiles = List<Tile>()
  for row in rows.top / tile_size..rows.bottom / tile_size {
    for column in 0..width / tile_size { tiles.push(Tile { column, row }) }
  }

  tiles
}

// Adds the next shot's readings to a strip's tiles. `fine` is the detail of `brightness`.
pub fn add_readings(edit tiles: [Tile], brightness: Brightness, fine: Plane) {
  if tiles.is_empty() { return }

  (first, last) = (tiles[0].row, tiles[tiles.size - 1].row)
  coarse = brightness.shrunk()
    .detail(Rows { top: first * shrunk_tile_size, bottom: (last + 1) * shrunk_tile_size })
  for edit tile in tiles {
    tile.readings.push(Reading {
      fine: mean<tile_size>(fine, tile.column, tile.row),
      coarse: mean<shrunk_tile_size>(coarse, tile.column, tile.row),
    })
  }
}

simd fn mean<size>(plane: Plane, column: Size, row: Size) -> F64 {
  var sums = [u32(0); size]
  for y in row * size..(row + 1) * size {
    values = plane.row(y).chunk(column, size)
    for k in 0..size { sums[k] = sums[k] +% u32(values[k]) }
  }

  F64(sums.sum()) / F64(size * size)
}
