// Records how the detail in each square tile of the picture changes from shot to shot. Gaps are
// found from this, so it's all that has to be kept of each shot.
//
// If a stack has empty pixels, each tile is added up in 16 cells. The shots are then compared on
// just the cells that are clear of empty pixels in all of them.

import ./sharpness { shrink_factor }

// Part of a tile at the right or the bottom is left out.
pub const tile_size = 32

// The coarse detail reaches this far, so an empty pixel spoils its own cell and those that touch
// it.
pub const cell_size = sharpness.reach * shrink_factor
const cells_across = tile_size / cell_size

// A bit for each of a tile's cells, row by row.
type Cells = u16
const all_cells: Cells = 0xffff

// It takes a quarter of a tile to judge it.
fn is_enough(cells: Cells) -> Bool { cells.count_ones() >= 4 }

// It takes this many tiles to show anything, since one or two may just be odd.
pub const min_tiles = 3

// The columns and rows of the tiles that touch this one, if there's no edge in the way.
pub fn neighbors(column: Size, row: Size) -> List<(Size, Size)> {
  var places = List<(Size, Size)>()
  for y in max(row - 1, 0)..=row + 1 {
    for x in max(column - 1, 0)..=column + 1 {
      if (x, y) != (column, row) { places.push((x, y)) }
    }
  }

  places
}

// The mean detail at two scales. Blur takes away the fine detail well before the coarse.
pub data Reading { fine: F64, coarse: F64 }

// Whether there's more coarse detail than noise would leave, given the noise's fine detail. Noise
// has a quarter as much coarse detail as fine.
pub fn is_detail(coarse: F64, noise: F64) -> Bool { coarse > noise / 2.0 }

// The position is counted in tiles. Each shot has a reading, unless too little of it is clear.
// If it `burns`, then in some shot there's a burnt-out area in it or within reach of it.
pub data Tile { column: Size, row: Size, readings: List<Reading?> = [], burns: Bool = false }

// `shots` has the sums of each one.
pub fn Tile.of(shots: [read TileSums], tile: Size) -> Tile {
  var shared = all_cells
  for sums in shots {
    if is_enough(sums.clear[tile]) { shared &= sums.clear[tile] }
  }

  readings = shots.map(sums => {
    if is_enough(sums.clear[tile] & shared) { some(sums.reading(tile, shared)) } else { none }
  })

  Tile {
    column: tile % shots[0].columns,
    row: tile / shots[0].columns,
    readings,
    burns: shots.any(sums => sums.is_burnt(tile)),
  }
}

pub fn Tile.most_coarse(self) -> F64 {
  var most = 0.0
  for reading in @readings { most = max(most, reading?.coarse else 0.0) }
  most
}

pub fn Tile.least_fine(self) -> F64 {
  var least = F64.infinity()
  for reading in @readings { least = min(least, reading?.fine else least) }
  least
}

// One shot's detail, row by row, in squares that are either tiles or cells. The lanes have the row
// of squares that's under way. A tile has 1,024 values of 16 bits, so they never really wrap.
// `lights` has each tile's brightness, and `burnt` counts the burnt cells in it and around it.
pub type TileSums {
  columns: Size,
  rows: Size,
  pub readonly side: Size,
  clear: List<Cells>,
  fine: List<u32>,
  coarse: List<u32>,
  coarse_lanes: List<u32>,
  lights: List<u32>,
  burnt: List<u8>,
  pub brightness: F64 = 0.0,
  pub is_all_empty: Bool = false,
}

pub fn TileSums.new(width: Size, height: Size, has_cells: Bool) -> TileSums {
  (columns, rows) = (width / tile_size, height / tile_size)
  squares = columns * rows * if has_cells { cells_across * cells_across } else { 1 }
  TileSums {
    columns,
    rows,
    side: if has_cells { cell_size } else { tile_size },
    clear: List.filled(columns * rows, all_cells),
    fine: List.filled(squares, 0),
    coarse: List.filled(squares, 0),
    coarse_lanes: List.filled(columns * tile_size / shrink_factor, 0),
    lights: List.filled(columns * rows, 0),
    burnt: List.filled(columns * rows, 0),
  }
}

pub fn TileSums.count(self) -> Size { @clear.size }

// Whether the tile's light says how bright the shot is. That of an empty or burnt pixel doesn't.
pub fn TileSums.shows_light(self, tile: Size) -> Bool {
  @clear[tile] == all_cells and not @is_burnt(tile)
}

pub fn TileSums.light(self, tile: Size) -> F64 { F64(@lights[tile]) }

// One or two burnt cells may only be glints.
fn TileSums.is_burnt(self, tile: Size) -> Bool { @burnt[tile] >= 3 }

// Notes that this cell of the picture is burnt out.
pub fn TileSums.burn(edit self, column: Size, row: Size) {
  for y in max(row - 1, 0) / cells_across..min((row + 1) / cells_across + 1, @rows) {
    for x in max(column - 1, 0) / cells_across..min((column + 1) / cells_across + 1, @columns) {
      @burnt[y * @columns + x] += 1
    }
  }
}

// Notes that there's an empty pixel in this cell of the picture.
pub fn TileSums.spoil(edit self, column: Size, row: Size) {
  for y in max(row - 1, 0)..min(row + 2, @rows * cells_across) {
    for x in max(column - 1, 0)..min(column + 2, @columns * cells_across) {
      cell = y % cells_across * cells_across + x % cells_across
      @clear[y / cells_across * @columns + x / cells_across] &= ~(u16(1) << cell)
    }
  }
}

fn TileSums.reading(self, tile: Size, cells: Cells) -> Reading {
  require @side == cell_size or cells == all_cells

  if @side == tile_size {
    return mean_of(@fine[tile], @coarse[tile], tile_size * tile_size)
  }

  (left, top) = (tile % @columns * cells_across, tile / @columns * cells_across)
  var fine = u32(0), coarse = u32(0)
  for k in 0..cells_across * cells_across {
    if (cells >> k) & 1 == 0 { continue }

    cell = (top + k / cells_across) * @columns * cells_across + left + k % cells_across
    (fine, coarse) = (fine + @fine[cell], coarse + @coarse[cell])
  }

  mean_of(fine, coarse, cells.count_ones() * cell_size * cell_size)
}

fn mean_of(fine: u32, coarse: u32, pixels: Int) -> Reading {
  Reading {
    fine: F64(fine) / F64(pixels),
    coarse: F64(coarse) / F64(pixels / (shrink_factor * shrink_factor)),
  }
}

// `pairs` has the detail in every two columns of this row of squares.
pub simd fn TileSums.set_fine(edit self, row: Size, pairs: [u32]) {
  if row * @side >= @rows * tile_size { return }
  add_up<2>(pairs, @side, edit @fine.chunk(row, @columns * tile_size / @side))
}

// `y` counts the rows of the shrunk picture.
pub simd fn TileSums.add_coarse(edit self, y: Size, detail: [u16]) {
  require detail.size >= @coarse_lanes.size

  edit lanes = @coarse_lanes[..]
  for x in 0..lanes.size { lanes[x] = lanes[x] +% u32(detail[x]) }
  shrunk_side = @side / shrink_factor
  if (y + 1) % shrunk_side != 0 or y >= @rows * tile_size / shrink_factor { return }

  add_up<shrink_factor>(lanes, @side, edit @coarse.chunk(y / shrunk_side, lanes.size / shrunk_side))
  lanes.fill(0)
}

// `pairs` has the brightness in every two columns, for the row `y` of the shrunk picture.
pub simd fn TileSums.add_light(edit self, y: Size, pairs: [u16]) {
  row = y * shrink_factor / tile_size
  if row >= @rows { return }

  for k, edit light in @lights.chunk(row, @columns) {
    var sum = u32(0)
    for pair in pairs.chunk(k, tile_size / 2) { sum += u32(pair) }
    light += sum
  }
}

// Adds up the lanes of each square. A lane is `width` pixels wide.
inline fn add_up<width>(lanes: [u32], side: Size, edit sums: [u32]) {
  for k, edit sum in sums {
    sum = if side == tile_size {
      total(lanes.chunk(k, tile_size / width))
    } else {
      total(lanes.chunk(k, cell_size / width))
    }
  }
}

inline fn total(lanes: [u32]) -> u32 {
  var sum = u32(0)
  for lane in lanes { sum += lane }
  sum
}
