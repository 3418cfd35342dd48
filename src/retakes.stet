// Finds the shots that only repeat the focus of the one before.
//
// Every tile is about as good in both of those. To the search for gaps, that would look like proof
// that a slice is covered, or that one is missing between the two.

import ./tiles { min_tiles }
import ./verdicts { Verdict }

// In a repeat, a tile has this share of its detail, once the shots' brightness is allowed for.
const same_share = 0.92

// A tile says something about a shot that has this share of its most detail.
const telling_share = 0.9

// A retake is preferred if it's this much brighter, since a dim shot's noise is fainter too.
const clearly_brighter = 1.03

// A run of shots at one focus, from `first` on. `chosen` stands for them all.
pub data Focus { first: Size, chosen: Size }

// Returns the runs in order. `brightness` has each shot's.
pub fn focuses(judged: [Verdict], brightness: [F64]) -> List<Focus> {
  var found: List<Focus> = [Focus { first: 0, chosen: 0 }]
  for shot in 1..brightness.size {
    edit latest = found[found.size - 1]
    if not is_repeat(judged, latest.first, shot) {
      found.push(Focus { first: shot, chosen: shot })
    } else if brightness[shot] > clearly_brighter * brightness[latest.chosen] {
      latest.chosen = shot
    }
  }

  found
}

// It takes crisp tiles to show this, since a soft one is also alike in two shots on either side of
// it.
fn is_repeat(judged: [Verdict], earlier: Size, later: Size) -> Bool {
  if judged.all(tile => tile.strength(earlier) == tile.strength(later)) { return true }

  var crisp = Agreement {}, soft = Agreement {}
  for tile in judged {
    if max(tile.share(earlier), tile.share(later)) < telling_share { continue }
    if tile.grade is :unclear { continue }

    (one, other) = (tile.strength(earlier), tile.strength(later))
    edit agreement = if tile.grade is :soft { soft } else { crisp }
    agreement.tiles += 1
    doubt = tile.strengths.doubt(:usual)
    agreement.alike += Int(min(one, other) + doubt >= same_share * max(one, other))
  }

  crisp.tiles >= min_tiles and crisp.is_broad() and soft.is_broad()
}

data Agreement { tiles: Int = 0, alike: Int = 0 }

// A few tiles differ by chance, or because something moved.
fn Agreement.is_broad(self) -> Bool { 5 * @alike >= 4 * @tiles }
