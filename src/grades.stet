// Says whether a tile is soft, by comparing it with the stack's sharp parts.
//
// The amount of detail can't say, since a faint texture has little even in focus. So a tile is
// graded by its crispness.

import ./measures { Crispness }
import ./ranking { median }
import ./tiles { min_tiles }

// A tile is soft if it has less than this share of the crispness of the stack's sharp tiles.
const soft_share = 0.6

// A clean edge in perfect focus is only this crisp. So a tile that reaches it is excused, unless it
// has less than the second share.
const edge_crispness = 0.25
const very_soft_share = 0.3

// If even a stack's sharp parts are less crisp than this, it's plainly blurred. But a few tiles
// that are surely as crisp as the second number show that it isn't.
const blurred_crispness = 0.2
const sure_crispness = 0.4

// A tile is only known to be crisp if it's this far above the limit for a soft one.
const crisp_factor = 1.15

// How sharp a tile is in its best shot.
pub type Grade = soft | unclear | crisp

// A tile's crispness, and its best shot.
pub data Rating { crispness: Crispness, best: Size }

// What a stack's tiles are held to. One is soft if it's less crisp than `limit`.
pub type Standard { limit: F64, is_any_sharp: Bool }

// There has to be at least one tile.
pub fn Standard.of(ratings: [Rating]) -> Standard {
  found = sharp_parts(ratings)
  sharp = match found {
    :few(crispest) => crispest
    :usual | :absent => usual_crispness(ratings, crispness => crispness.value)
  }

  Standard {
    limit: edge_crispness.clamp(very_soft_share * sharp, soft_share * sharp),
    is_any_sharp: found is not :absent,
  }
}

// A tile `is_skewed` if it burns in uneven light.
pub fn Standard.grade(self, crispness: Crispness, is_skewed: Bool) -> Grade {
  if @is_soft(crispness, is_skewed) { return :soft }
  if crispness.least(:pooled) >= crisp_factor * @limit { :crisp } else { :unclear }
}

fn Standard.is_soft(self, crispness: Crispness, is_skewed: Bool) -> Bool {
  // A very faint tile can't show this, since noise could hide all the fine detail of a crisp one.
  if crispness.could_hide(@limit, :pooled) { return false }

  // A burnt area's edge is only as crisp as any other edge, and the light changes it as focus
  // would.
  if is_skewed and crispness.value >= blurred_crispness { return false }

  // If nothing is sharp, the limit is so low that noise alone could take a tile under it.
  (if @is_any_sharp { crispness.value } else { crispness.most(:usual) }) < @limit
}

// In a stack that's mostly blurred, a few tiles may still be surely sharp.
pub type SharpParts = usual | few(crispness: F64) | absent

pub fn sharp_parts(ratings: [Rating]) -> SharpParts {
  if usual_crispness(ratings, crispness => crispness.least(:pooled)) >= blurred_crispness {
    return :usual
  }

  sure = ratings.filter(tile => tile.crispness.least(:strict) >= sure_crispness)
  if sure.size < min_tiles { return :absent }
  :few(among_crispest(sure.map(tile => tile.crispness.value)))
}

// A soft background can outnumber the subject's tiles, but it's at its best in only a shot or two.
// So the tiles are also ranked shot by shot.
fn usual_crispness(ratings: [Rating], measure: fn(Crispness) -> F64) -> F64 {
  var by_shot = Map<Size, List<F64>>()
  for tile in ratings {
    by_shot.get_or_insert(tile.best, []).push(measure(tile.crispness))
  }

  max(
    among_crispest(ratings.map(tile => measure(tile.crispness))),
    median(by_shot.map((_, tiles) => among_crispest(tiles))),
  )
}

// This still finds a sharp tile if most of them are soft.
fn among_crispest(tiles: [F64]) -> F64 {
  require tiles.size > 0

  tiles.sorted_by(crispness => crispness)[tiles.size * 4 / 5]
}
