// Judges each tile: which shot is its best, and is it still soft there?
//
// The amount of detail can't say, since a faint texture has little even in focus. So a tile is
// judged by its crispness, which is its fine detail as a share of its coarse detail.

import parallel
import ./lighting { Lighting }
import ./measures { Crispness, Strengths }
import ./ranking { median }
import ./tiles { Reading, Tile }

// A tile is soft if it has less than this share of the crispness of the stack's sharp tiles.
const soft_share = 0.6

// A clean edge in perfect focus is only this crisp. So a tile that reaches it is excused, unless it
// has less than the second share.
const edge_crispness = 0.25
const very_soft_share = 0.3

// If even a stack's sharp parts are less crisp than this, it's plainly blurred. But a few tiles
// that are surely as crisp as the second number show that it isn't.
const blurred_crispness = 0.2
const sure_crispness = 0.4

// A tile with less than this share of a neighbor's coarse detail may only hold its blur.
const halo_share = 0.4

// It takes this many tiles to show anything, since one or two may just be odd.
pub const min_tiles = 3

// A tile is only known to be crisp if it's this far above the limit for a soft one.
const crisp_margin = 1.15

// A tile's fine detail is taken to be all noise if it's at most this many times its least.
const noise_spread = 1.15

// How sharp a tile is in its best shot.
pub type Grade = soft | unclear | crisp

// If it `is_skewed`, it burns in uneven light, which changes its strengths too.
pub data Verdict {
  column: Size,
  row: Size,
  strengths: Strengths,
  crispness: Crispness,
  is_skewed: Bool = false,
  grade: Grade = :unclear,
}

pub fn Verdict.best(self) -> Size { @strengths.best }
pub fn Verdict.shot_count(self) -> Size { @strengths.by_shot.size }
pub fn Verdict.strength(self, shot: Size) -> F64 { @strengths.by_shot[shot] }

// The tile's detail in a shot, as a share of that in its best.
pub fn Verdict.share(self, shot: Size) -> F64 { @strength(shot) / @strength(@best()) }

fn Verdict.is_softer_than(self, limit: F64, is_any_sharp: Bool) -> Bool {
  // A very faint tile can't show this, since noise could hide all the fine detail of a crisp one.
  if @crispness.could_hide(limit, :pooled) { return false }

  // A burnt area's edge is only as crisp as any other edge, and the light changes it as focus
  // would.
  if @is_skewed and @crispness.value >= blurred_crispness { return false }

  // If nothing is sharp, the limit is so low that noise alone could take a tile under it.
  (if is_any_sharp { @crispness.value } else { @crispness.most(:usual) }) < limit
}

// What a tile shows by itself. `coarsest` is the most coarse detail that it has in any shot.
pub type Finding { column: Size, row: Size, coarsest: F64, verdict: Verdict? }

// `lit` has each shot's lighting.
pub fn examine(take measured: Tile, lit: [Lighting]) -> Finding {
  tile = lighting.evened(measured, lit)
  Finding {
    column: tile.column,
    row: tile.row,
    coarsest: tile.most_coarse(),
    verdict: first_verdict(tile, lit),
  }
}

// Leaves out the tiles that say nothing about focus.
pub fn judge(take findings: List<Finding>) -> List<Verdict> {
  most_coarse = Map.of(findings, tile => ((tile.column, tile.row), tile.coarsest))
  var verdicts = List<Verdict>()
  for edit tile in findings {
    verdict = tile.verdict.take() else continue
    is_halo = neighbors(tile.column, tile.row).any(place => {
      most_coarse.get(place) is some(amount) and tile.coarsest < halo_share * amount
    })

    if not is_halo { verdicts.push(verdict) }
  }

  if verdicts.is_empty() { return [] }
  pool_crispness(edit verdicts)
  found = sharp_crispness(verdicts)
  sharp = found else usual_crispness(verdicts, verdict => verdict.crispness.value)
  limit = edge_crispness.clamp(very_soft_share * sharp, soft_share * sharp)
  for edit verdict in verdicts {
    if verdict.is_softer_than(limit, is_any_sharp: found is not none) {
      verdict.grade = :soft
    } else if verdict.crispness.least(:pooled) >= crisp_margin * limit {
      verdict.grade = :crisp
    }
  }

  pool_strengths(edit verdicts)
  verdicts
}

// As far as noise leaves it in doubt, a tile is as crisp as most of those around it.
fn pool_crispness(edit verdicts: [Verdict]) {
  nearby = Nearby.of(verdicts, _ => true)
  pooled = parallel.map(verdicts, verdict => {
    verdict.crispness.toward(median(nearby.around(verdict).map(peer => peer.crispness.value)))
  })

  for k, edit verdict in verdicts { verdict.crispness = pooled[k] }
}

// A soft tile changes little from shot to shot. So as far as noise or burning leaves it in doubt,
// its strength rises and falls as that of the soft tiles around it does.
fn pool_strengths(edit verdicts: [Verdict]) {
  soft = Nearby.of(verdicts, verdict => verdict.grade is :soft and not verdict.is_skewed)
  pooled = parallel.map(verdicts, verdict => {
    if verdict.grade is :soft { strengths_among(verdict, soft.around(verdict)) } else { none }
  })

  for k, found in take pooled { verdicts[k].strengths = found else continue }
}

fn strengths_among(verdict: Verdict, peers: [read Verdict]) -> Strengths? {
  if peers.is_empty() { return none }

  own = verdict.strengths
  totals = List.filled_by(own.by_shot.size, shot => peers.sum(peer => peer.strengths.by_shot[shot]))
  own.following(totals, if verdict.is_skewed { F64.infinity() } else { own.doubt(:usual) })
}

// Finds some of the verdicts by their position.
type Nearby { verdicts: [Verdict], positions: Map<(Size, Size), Size> }

fn Nearby.of(verdicts: [Verdict], is_wanted: fn(Verdict) -> Bool) -> Nearby {
  var positions = Map<(Size, Size), Size>()
  for k, verdict in verdicts {
    if is_wanted(verdict) { positions[(verdict.column, verdict.row)] = k }
  }

  Nearby { verdicts, positions }
}

// Those at this tile, and at the ones that touch it.
fn Nearby.around(self, tile: Verdict) -> List<read Verdict> {
  var found = List<read Verdict>()
  for place in neighbors(tile.column, tile.row) + [(tile.column, tile.row)] {
    if @positions.get(place) is some(k) { found.push(@verdicts[k]) }
  }

  found
}

pub fn is_nothing_sharp(verdicts: [Verdict]) -> Bool { sharp_crispness(verdicts) is none }

// How crisp the stack's sharp parts are, if it has any.
fn sharp_crispness(verdicts: [Verdict]) -> F64? {
  if usual_crispness(verdicts, verdict => verdict.crispness.least(:pooled)) >= blurred_crispness {
    return usual_crispness(verdicts, verdict => verdict.crispness.value)
  }

  sure = verdicts.filter_map(verdict => {
    if verdict.crispness.least(:strict) >= sure_crispness { verdict.crispness.value } else { none }
  })

  if sure.size >= min_tiles { among_crispest(sure) } else { none }
}

// A soft background can outnumber the subject's tiles, but it's at its best in only a shot or two.
// So the tiles are also ranked shot by shot.
fn usual_crispness(verdicts: [Verdict], measure: fn(Verdict) -> F64) -> F64 {
  var by_shot = Map<Size, List<F64>>()
  for verdict in verdicts {
    by_shot.get_or_insert(verdict.strengths.best, []).push(measure(verdict))
  }

  max(
    among_crispest(verdicts.map(measure)),
    median(by_shot.map((_, tiles) => among_crispest(tiles))),
  )
}

// This still finds a sharp tile if most of them are soft.
fn among_crispest(tiles: [F64]) -> F64 {
  require tiles.size > 0

  tiles.sorted_by(crispness => crispness)[tiles.size * 4 / 5]
}

// The columns and rows of the tiles that touch this one, if there's no edge in the way.
pub fn neighbors(column: Size, row: Size) -> List<(Size, Size)> {
  var places = List<(Size, Size)>()
  for y in max(row - 1, 0)..=row + 1 {
    for x in max(column - 1, 0)..=column + 1 {
      if (x, y) != (column, row) { places.push((x, y)) }
    }
  }

  places
}

fn strength_of(reading: Reading) -> F64 { reading.fine + reading.coarse }

// The square root of a small difference would swing wildly, so fine noise is just taken off.
fn less_noise(reading: Reading, noise: F64) -> F64 {
  max(reading.fine - noise, 0.0) + max(reading.coarse.powi(2) - (noise / 4.0).powi(2), 0.0).sqrt()
}

// What's left in the most blurred shots is taken to be noise. The very least would be too little,
// so this is their mean. It's none if the tile has no reading.
fn noise_floor(tile: Tile, lit: [Lighting]) -> F64? {
  var levels = List<F64>()
  for shot, reading in tile.readings {
    if reading is some(detail) { levels.push(detail.fine / lit[shot].noise) }
  }

  lowest = try levels.min_by(level => level)
  blurred = levels.filter(level => level <= noise_spread * lowest)
  blurred.sum() / F64(blurred.size)
}

// Returns none for a tile that doesn't change with focus, or that holds nothing but noise.
fn first_verdict(tile: Tile, lit: [Lighting]) -> Verdict? {
  floor = try noise_floor(tile, lit)
  by_shot = List.filled_by(lit.size, shot => {
    tile.readings[shot].map(reading => less_noise(reading, floor * lit[shot].noise)) else 0.0
  })

  strengths = Strengths(by_shot, shot => floor * lit[shot].noise)
  best = strengths.best

  // If a shot beside the best is empty here, that may be the one in which the tile is in focus.
  (first, end) = (max(best - 1, 0), min(best + 2, lit.size))
  if tile.readings[first..end].has(none) { return none }

  // A tile that burns can't show a change in its best shot if that's the dimmest.
  if not [best, first, end - 1].any(shot => stands_out(tile, shot, lit)) { return none }

  // Burning wipes out the noise too, so then there has to be detail even if all that's fine is
  // noise.
  noise = floor * lit[best].noise
  reading = try tile.readings[best]
  if not tiles.is_detail(reading.coarse, if tile.burns { reading.fine } else { noise }) {
    return none
  }

  is_skewed = tile.burns and lit.any(shot => shot.outshines(lit[best]) or lit[best].outshines(shot))
  Verdict {
    column: tile.column,
    row: tile.row,
    strengths,
    crispness: Crispness.of(reading, noise),
    is_skewed,
  }
}

// Whether focus gives the tile clearly more detail in this shot than in some other. If it burns, a
// brighter shot can't show that, since the light alone may have taken the detail away.
fn stands_out(tile: Tile, shot: Size, lit: [Lighting]) -> Bool {
  strength = strength_of(tile.readings[shot] else panic("the shot has a reading"))
  for other, reading in tile.readings {
    if tile.burns and lit[other].outshines(lit[shot]) { continue }

    // Rounding to 8 bits accounts for about 32.
    if reading is some(weaker) and strength >= 1.25 * strength_of(weaker) + 32.0 { return true }
  }

  false
}
