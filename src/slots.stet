// Works out where in the stack another shot would sharpen the soft tiles. A slot is a place for
// one, and its number is how many of the shots come before it.
//
// A soft tile's focus is on one side or the other of its best shot. The tile can seldom tell which,
// so that's decided by the tiles that lie midway between two shots, and are about as good in both.
// If those are crisp then the two shots overlap, and if they're soft then there's a gap.

import ./ranking { greatest }
import ./tiles { min_tiles, neighbors }
import ./verdicts { Verdict }

// A tile is midway between two shots if the weaker has this share of the stronger one's detail. In
// a narrow gap no tile may be, so two soft tiles that touch also count, if each favors one of the
// shots.
const midway_share = 0.9

// With this share, a tile is taken to be between the two even if no other tile agrees.
const tied_share = 0.95

// Two shots may overlap if a tile that's crisp in one has this share of its detail in the other.
const close_share = 0.65

// Two shots are far apart if some tiles have less than this share of one's detail in the other.
const apart_share = 0.6

// What the tiles that are midway across a slot show. A doubtful one looks open, but its shots may
// overlap. If they show nothing, all that's known is whether the shots are far apart.
type Slot = covered | open | doubtful | wide | unknown

// A soft tile, and the slot that its focus lies in.
pub data Placed { verdict: Verdict, slot: Size, is_sure: Bool }

// Leaves out the soft tiles that aren't in a clump, and those that another shot wouldn't help.
pub fn place_soft_tiles(judged: [Verdict], shot_count: Size) -> List<Placed> {
  soft = judged.filter(verdict => verdict.grade is :soft)
  soft_bests = Map.of(soft, verdict => ((verdict.column, verdict.row), verdict.best()))
  slots = List.filled_by(shot_count + 1, slot => examine(slot, judged, soft_bests))
  in_clumps = soft.filter(verdict => soft_neighbors(verdict, soft_bests).size >= min_tiles - 1)
  with_majority(in_clumps.filter_map(verdict => place(verdict, slots)))
}

// Returns the best shot of each soft tile that touches this one.
fn soft_neighbors(verdict: Verdict, soft_bests: Map<(Size, Size), Size>) -> List<Size> {
  neighbors(verdict.column, verdict.row).filter_map(position => soft_bests.get(position))
}

// The shot on the far side of a slot from the tile's best. It's none if the slot isn't beside that
// one, or is at an end of the stack.
fn shot_across(verdict: Verdict, slot: Size) -> Size? {
  if slot == verdict.best() and slot > 0 { return slot - 1 }
  if slot == verdict.best() + 1 and slot < verdict.shot_count() { slot } else { none }
}

// How many tiles favor the shot on each side of a slot.
data Sides { before: Int = 0, after: Int = 0 }

fn Sides.add(edit self, verdict: Verdict, slot: Size) {
  if verdict.best() < slot { @before += 1 } else { @after += 1 }
}

fn Sides.fewer(self) -> Int { min(@before, @after) }
fn Sides.total(self) -> Int { @before + @after }

fn examine(slot: Size, judged: [Verdict], soft_bests: Map<(Size, Size), Size>) -> Slot {
  var crisp = 0, are_close = false, soft = Sides {}, soft_midway = Sides {}
  for verdict in judged {
    other = shot_across(verdict, slot) else continue
    is_midway = verdict.share(other) >= midway_share
    if verdict.grade is :crisp {
      crisp += Int(is_midway)
      if verdict.share(other) >= close_share { are_close = true }
    } else if verdict.grade is :soft
        and (is_midway or soft_neighbors(verdict, soft_bests).has(other)) {
      soft.add(verdict, slot)
      if is_midway { soft_midway.add(verdict, slot) }
    }
  }

  // Something far outside the two shots is about equally blurred in both too. But apart from
  // strays, it favors the same one, unless they're so close that noise or light can tip it.
  favors_both = soft.fewer() > 0 and not has_only_strays(slot, judged)
  is_wide = are_far_apart(slot, judged)
  if favors_both and is_wide and 3 * soft.total() >= crisp {
    // Tiles also touch where a subject's outline crosses its background, and those may be on the
    // outer sides of the two shots.
    return if are_close and soft_midway.fewer() < min_tiles { :doubtful } else { :open }
  }

  // In a large soft area, noise makes a few tiles look crisp.
  if crisp >= min_tiles and crisp > soft_midway.total() { return :covered }
  if is_wide { :wide } else { :unknown }
}

// Any tile can show this, wherever its own focus is.
fn are_far_apart(slot: Size, judged: [Verdict]) -> Bool {
  if slot == 0 or slot == judged[0].shot_count() { return false }
  judged.count(verdict => {
    (before, after) = (verdict.strength(slot - 1), verdict.strength(slot))
    weaker = min(before, after)
    weaker > 0.0 and weaker + verdict.strengths.doubt(:strict) < apart_share * max(before, after)
  }) >= min_tiles
}

// Far beyond an end of the stack, a tile is so blurred that it may favor the next shot by chance.
// Such strays are much fewer and fainter than the soft tiles that favor the end shot.
fn has_only_strays(slot: Size, judged: [Verdict]) -> Bool {
  last = judged[0].shot_count() - 1
  (slot == 1 and are_strays(soft_strengths(1, judged), soft_strengths(0, judged)))
    or (slot == last and are_strays(soft_strengths(last - 1, judged), soft_strengths(last, judged)))
}

fn are_strays(inner: [F64], outer: [F64]) -> Bool {
  4 * inner.size <= outer.size and 2.0 * greatest(inner) <= greatest(outer)
}

// The strength of each soft tile that's best in this shot.
fn soft_strengths(shot: Size, judged: [Verdict]) -> List<F64> {
  judged.filter_map(verdict => {
    if verdict.grade is :soft and verdict.best() == shot { verdict.strength(shot) } else { none }
  })
}

// Returns none if the shots overlap on both sides of the tile's best. The subject itself is then
// smooth there, and another shot wouldn't help.
fn place(verdict: Verdict, slots: [Slot]) -> Placed? {
  sides = [verdict.best(), verdict.best() + 1].filter(slot => slots[slot] is not :covered)
  slot = try sides.max_by(side => likelihood(verdict, side, slots).sort_key())
  Placed { verdict, slot, is_sure: sides.size == 1 or slots[slot] is :open }
}

// Why a soft tile's focus may be in a slot, from the weakest reason to the strongest. So an end of
// the stack ranks below an inner slot that has evidence for it, and above one that has none.
type Reason = only_beside | at_an_end | tile_is_between | slot_is_open

// `closeness` is the tile's detail in the shot across the slot, as a share of that in its best.
data Likelihood { reason: Reason, is_wide: Bool = false, closeness: F64 = 0.0 }

// The reason decides which slot is likelier, and the other fields break a tie in turn.
fn Likelihood.sort_key(self) -> (Int, Bool, F64) { (Int(@reason), @is_wide, @closeness) }

fn likelihood(verdict: Verdict, slot: Size, slots: [Slot]) -> Likelihood {
  other = shot_across(verdict, slot) else return Likelihood { reason: :at_an_end }
  closeness = verdict.share(other)
  has_end_beside = verdict.best() == 0 or verdict.best() == verdict.shot_count() - 1
  reason: Reason = if slots[slot] is :open or (slots[slot] is :doubtful and not has_end_beside) {
    :slot_is_open
  } else if closeness >= tied_share or verdict.shot_count() == 2 {
    // With only two shots, a tile that's midway doesn't change with focus, so none is ever seen.
    :tile_is_between
  } else {
    :only_beside
  }

  Likelihood { reason, is_wide: slots[slot] is not :unknown, closeness }
}

// Chance can split the guesses that have the same best shot between its two sides, so that they
// look like two gaps, or are too few for one. So a small minority goes with the rest.
fn with_majority(take placed: List<Placed>) -> List<Placed> {
  var counts = Map<(Size, Size), Int>()
  for member in placed { counts.increment((member.verdict.best(), member.slot)) }
  for edit member in placed {
    best = member.verdict.best()
    other = if member.slot == best { Size(best + 1) } else { best }
    (here, there) = (counts.get((best, member.slot)) else 0, counts.get((best, other)) else 0)
    is_outvoted = (here, member.slot) < (there, other) and (here < min_tiles or 4 * here <= there)
    if is_outvoted and not member.is_sure { member.slot = other }
  }

  placed
}
