// Works out what each tile shows by itself, and leaves out those that say nothing about focus.

import parallel
import ./lighting { Lighting }
import ./measures { Crispness, Strengths }
import ./tiles { Reading, Tile, neighbors }

// A tile with less than this share of a neighbor's coarse detail may only hold its blur.
const halo_share = 0.4

// A tile's fine detail is taken to be all noise if it's at most this many times its least.
const noise_spread = 1.15

// The crispness is that in the strongest shot. If the tile `is_skewed`, it burns in uneven light,
// which changes its strengths too.
pub data Finding {
  column: Size,
  row: Size,
  strengths: Strengths,
  crispness: Crispness,
  is_skewed: Bool,
}

// `coarsest` is the most coarse detail that the tile has in any shot. Even a tile with no finding
// can spill its blur into its neighbors.
data Examined { column: Size, row: Size, coarsest: F64, finding: Finding? }

// `tile_at` gives each of the `count` tiles, and `lit` has each shot's lighting.
pub fn among(count: Size, lit: [Lighting], tile_at: pure fn(Size) -> Tile) -> List<Finding> {
  without_halos(parallel.filled_by(count, k => examine(lighting.evened(tile_at(k), lit), lit)))
}

fn examine(tile: Tile, lit: [Lighting]) -> Examined {
  Examined {
    column: tile.column,
    row: tile.row,
    coarsest: tile.most_coarse(),
    finding: finding_of(tile, lit),
  }
}

fn without_halos(take examined: List<Examined>) -> List<Finding> {
  most_coarse = Map.of(examined, tile => ((tile.column, tile.row), tile.coarsest))
  var kept = List<Finding>()
  for edit tile in examined {
    finding = tile.finding.take() else continue
    is_halo = neighbors(tile.column, tile.row).any(place => {
      most_coarse.get(place) is some(amount) and tile.coarsest < halo_share * amount
    })

    if not is_halo { kept.push(finding) }
  }

  kept
}

// Returns none for a tile that doesn't change with focus, or that holds nothing but noise.
fn finding_of(tile: Tile, lit: [Lighting]) -> Finding? {
  floor = try noise_floor(tile, lit)
  by_shot = List.filled_by(lit.size, shot => {
    tile.readings[shot].map(reading => less_noise(reading, floor * lit[shot].noise)) else 0.0
  })

  strengths = Strengths(by_shot, shot => floor * lit[shot].noise)
  best = strengths.best

  // If a shot beside the best is empty here, that may be the one in which the tile is in focus.
  (first, end) = (max(best - 1, 0), min(best + 2, lit.size))
  if tile.readings[first..end].has(none) { return none }

  // A tile that burns can't show a change in its best shot if that's the dimmest.
  if not [best, first, end - 1].any(shot => stands_out(tile, shot, lit)) { return none }

  // Burning wipes out the noise too, so then there has to be detail even if all that's fine is
  // noise.
  noise = floor * lit[best].noise
  reading = try tile.readings[best]
  if not tiles.is_detail(reading.coarse, if tile.burns { reading.fine } else { noise }) {
    return none
  }

  is_skewed = tile.burns and lit.any(shot => shot.outshines(lit[best]) or lit[best].outshines(shot))
  Finding {
    column: tile.column,
    row: tile.row,
    strengths,
    crispness: Crispness.of(reading, noise),
    is_skewed,
  }
}

// Whether focus gives the tile clearly more detail in this shot than in some other. If it burns, a
// brighter shot can't show that, since the light alone may have taken the detail away.
fn stands_out(tile: Tile, shot: Size, lit: [Lighting]) -> Bool {
  strength = strength_of(tile.readings[shot] else panic("the shot has a reading"))
  for other, reading in tile.readings {
    if tile.burns and lit[other].outshines(lit[shot]) { continue }

    // Rounding to 8 bits accounts for about 32.
    if reading is some(weaker) and strength >= 1.25 * strength_of(weaker) + 32.0 { return true }
  }

  false
}

// What's left in the most blurred shots is taken to be noise. The very least would be too little,
// so this is their mean. It's none if the tile has no reading.
fn noise_floor(tile: Tile, lit: [Lighting]) -> F64? {
  var levels = List<F64>()
  for shot, reading in tile.readings {
    if reading is some(detail) { levels.push(detail.fine / lit[shot].noise) }
  }

  lowest = try levels.min_by(level => level)
  blurred = levels.filter(level => level <= noise_spread * lowest)
  blurred.sum() / F64(blurred.size)
}

fn strength_of(reading: Reading) -> F64 { reading.fine + reading.coarse }

// The square root of a small difference would swing wildly, so fine noise is just taken off.
fn less_noise(reading: Reading, noise: F64) -> F64 {
  max(reading.fine - noise, 0.0) + max(reading.coarse.powi(2) - (noise / 4.0).powi(2), 0.0).sqrt()
}
