// Finds the gaps in a stack, from the detail that the first pass recorded in each tile.
//
// 1. Each shot's flash is allowed for (lighting.stet).
// 2. Each tile is examined by itself (findings.stet), and then judged with its neighbors, to see
//    whether it's soft even in its best shot (verdicts.stet).
// 3. If shots repeat a focus, the first two steps are taken again with one of each (retakes.stet).
// 4. Each soft tile is placed before or after its best shot (slots.stet), and enough of them in one
//    place make a gap.

import ./findings
import ./lighting { Lighting }
import ./picture { Area }
import ./retakes
import ./slots { Placed }
import ./tiles { Tile, TileSums, min_tiles, tile_size }
import ./verdicts { Judgment, Verdict }

pub data Gap {
  slot: Size,      // How many of the shots come before the missing one.
  is_guess: Bool,  // It may instead be on the other side of the nearest shot.
  soft_pixels: Int,
  bounds: Area,
}

// `gaps` is in focus order. It may be empty just because there's nothing sharp to compare with.
pub data Check { gaps: List<Gap>, is_nothing_sharp: Bool = false }

// Returns none if no part of the picture changes with focus.
pub fn find(shots: [read TileSums]) -> Check? {
  if shots.is_empty() { return none }

  lit = lighting.of(shots)
  judged = try judge_tiles(shots, lit)
  focuses = retakes.focuses(judged.verdicts, lit.map(shot => shot.gain))
  if focuses.size == shots.size { return locate(judged, shots.size) }

  // Only one shot at each focus counts, and a gap comes after all of them.
  var chosen = List<read TileSums>()
  for focus in focuses { chosen.push(shots[focus.chosen]) }
  var found = locate(try judge_tiles(chosen, lighting.of(chosen)), chosen.size)
  for edit gap in found.gaps { gap.slot = focuses.get(gap.slot)?.first else shots.size }
  found
}

fn judge_tiles(shots: [read TileSums], lit: [Lighting]) -> Judgment? {
  verdicts.judge(findings.among(shots[0].count(), lit, tile => Tile.of(shots, tile)))
}

fn locate(judged: Judgment, shot_count: Size) -> Check {
  placed = slots.place_soft_tiles(judged.verdicts, shot_count)
  var gaps = List<Gap>()
  for slot in 0..=shot_count {
    members = placed.filter(member => member.slot == slot)
    if members.size >= min_tiles { gaps.push(gap_of(slot, members)) }
  }

  // If nothing is sharp, no tile can really show that two shots overlap.
  is_nothing_sharp = judged.is_nothing_sharp
  for edit gap in gaps { gap.is_guess = gap.is_guess or is_nothing_sharp }
  Check { gaps, is_nothing_sharp }
}

fn gap_of(slot: Size, members: [Placed]) -> Gap {
  var bounds = area_of(members[0].verdict)
  for member in members { bounds = bounds.including(area_of(member.verdict)) }

  Gap {
    slot,
    is_guess: not members.any(member => member.is_sure),
    soft_pixels: members.size * tile_size * tile_size,
    bounds,
  }
}

fn area_of(verdict: Verdict) -> Area {
  (left, top) = (verdict.column * tile_size, verdict.row * tile_size)
  Area { left, top, right: left + tile_size - 1, bottom: top + tile_size - 1 }
}
