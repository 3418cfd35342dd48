// Judges each tile: which shot is its best, and is it still soft there?
//
// As far as noise leaves a tile's own finding in doubt, it goes by those of the tiles around it.
// That settles its crispness, which gives its grade, and then a soft tile's strengths.

import parallel
import ./findings { Finding }
import ./grades { Grade, Rating, Standard }
import ./measures { Strengths }
import ./ranking { median }
import ./tiles { neighbors }

pub data Verdict { column: Size, row: Size, grade: Grade, strengths: Strengths }

pub fn Verdict.best(self) -> Size { @strengths.best }
pub fn Verdict.shot_count(self) -> Size { @strengths.by_shot.size }
pub fn Verdict.strength(self, shot: Size) -> F64 { @strengths.by_shot[shot] }

// The tile's detail in a shot, as a share of that in its best.
pub fn Verdict.share(self, shot: Size) -> F64 { @strength(shot) / @strength(@best()) }

// It has a verdict for each finding.
pub data Judgment { verdicts: List<Verdict>, is_nothing_sharp: Bool }

// Returns none if there's nothing to judge.
pub fn judge(take findings: List<Finding>) -> Judgment? {
  if findings.is_empty() { return none }

  ratings = pooled_ratings(findings)
  standard = Standard.of(ratings)
  graded =
    List.filled_by(findings.size, k => standard.grade(ratings[k].crispness, findings[k].is_skewed))
  var pooled = pooled_strengths(findings, graded), verdicts = List<Verdict>()
  for k, finding in take findings {
    Finding { column, row, strengths: own, .. } = take finding
    verdicts.push(Verdict { column, row, grade: graded[k], strengths: pooled[k].take() else own })
  }

  // This can differ from what the standard found, since that counted each soft tile under the shot
  // that it favored by itself, and noise scatters those.
  settled = List.filled_by(ratings.size, k => Rating { ..ratings[k], best: verdicts[k].best() })
  Judgment { verdicts, is_nothing_sharp: grades.sharp_parts(settled) is :absent }
}

// A tile is taken to be as crisp as most of those around it.
fn pooled_ratings(findings: [Finding]) -> List<Rating> {
  nearby = Nearby.of(findings, _ => true)
  parallel.map(findings, tile => Rating {
    crispness: tile.crispness.toward(median(nearby.around(tile).map(peer => peer.crispness.value))),
    best: tile.strengths.best,
  })
}

// A soft tile changes little from shot to shot, so its strength is taken to rise and fall as that
// of the soft tiles around it does. It's none for a tile that keeps its own strengths.
fn pooled_strengths(findings: [Finding], graded: [Grade]) -> List<Strengths?> {
  soft = Nearby.of(findings, k => graded[k] is :soft and not findings[k].is_skewed)
  parallel.filled_by(findings.size, k => {
    if graded[k] is :soft { strengths_among(findings[k], soft.around(findings[k])) } else { none }
  })
}

fn strengths_among(tile: Finding, peers: [read Finding]) -> Strengths? {
  if peers.is_empty() { return none }

  own = tile.strengths
  totals = List.filled_by(own.by_shot.size, shot => peers.sum(peer => peer.strengths.by_shot[shot]))

  // Burning may have changed its own by any amount.
  own.following(totals, if tile.is_skewed { F64.infinity() } else { own.doubt(:usual) })
}

// Looks some of the findings up by their tile's position.
type Nearby { findings: [Finding], positions: Map<(Size, Size), Size> }

// `is_wanted` is given each finding's index.
fn Nearby.of(findings: [Finding], is_wanted: fn(Size) -> Bool) -> Nearby {
  var positions = Map<(Size, Size), Size>()
  for k, tile in findings {
    if is_wanted(k) { positions[(tile.column, tile.row)] = k }
  }

  Nearby { findings, positions }
}

// Those at this tile, and at the ones that touch it.
fn Nearby.around(self, tile: Finding) -> List<read Finding> {
  var found = List<read Finding>()
  for place in neighbors(tile.column, tile.row) + [(tile.column, tile.row)] {
    if @positions.get(place) is some(k) { found.push(@findings[k]) }
  }

  found
}
