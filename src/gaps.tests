import ./merge
import ./rig
import ./scenes
import ./stack { Survey }
import ./tiles { Reading, Tile }

fn gaps_of(depths: [Int], noise: Int) -> List<Gap>? {
  merge.find_gaps(Survey.of(rig.job_of(scenes.shoot(depths, noise), 4, 2)))
}

fn find_among(tiles: [Tile], shot_count: Size) -> List<Gap>? {
  find(verdicts.judge(tiles.map(verdicts.examine)), shot_count)
}

fn slots_of(depths: [Int]) -> List<Size>? {
  gaps_of(depths, each(0, 4)).map(gaps => gaps.map(gap => gap.slot))
}

test "a complete stack has no gap, even with a shot repeated or to spare" {
  expect slots_of([0, 1, 2, 3, 4, 5, 6, 7]) == some([])
  expect slots_of([-1, 0, 1, 2, 3, 3, 4, 5, 6, 7]) == some([])
}

test "skipped shots are found, in either focus order" {
  expect slots_of([0, 1, 2, 5, 6, 7]) == some([3])
  expect slots_of([7, 6, 5, 4, 3, 0]) == some([5])
}

test "a gap's bounds are the part of the subject that no shot reaches" {
  some([gap]) = gaps_of([0, 1, 2, 6, 7], 2) else panic("expected one gap")
  expect 2 * 64 < gap.bounds.left < 4 * 64 < gap.bounds.right < 6 * 64
  expect (gap.bounds.top, gap.bounds.bottom) == (0, 63)
  expect not gap.is_guess
}

test "two gaps are both found" { expect slots_of([0, 3, 4, 7]) == some([1, 3]) }

test "a stack that starts late or stops early needs a shot at that end" {
  expect slots_of([3, 4, 5, 6, 7]) == some([0])
  expect slots_of([0, 1, 2, 3, 4]) == some([5])
}

test "two shots that are far apart need one between them" { expect slots_of([0, 7]) == some([1]) }

test "one shot, or one focus, says nothing about gaps" {
  expect slots_of([3]) is none
  expect slots_of([3, 3, 3]) is none
}

// A 2x2 patch of tiles at this depth, in shots at depths 0 to 4. Its fine detail is `crispness` of
// its coarse when it's in focus.
fn patch(column: Size, depth: F64, crispness: F64) -> List<Tile> {
  readings = List.filled_by(5, shot => {
    coarse = 1000.0 / (1.0 + (F64(shot) - depth).abs())
    Reading { fine: crispness * coarse, coarse }
  })

  List.filled_by(4, k => Tile { column: column + k % 2, row: k / 2, readings })
}

test "a smooth surface is only taken for a gap if the shots aren't seen to overlap" {
  (smooth, overlap_before, overlap_after) =
    (patch(0, 2.0, 0.1), patch(3, 1.5, 0.5), patch(6, 2.5, 0.5))
  expect find_among(smooth + overlap_before + overlap_after, 5) == some([])

  bounds = Area { left: 0, top: 0, right: 63, bottom: 63 }
  expect find_among(smooth + overlap_before, 5)
    == some([Gap { slot: 3, is_guess: false, soft_pixels: 4096, bounds }])
  expect find_among(patch(0, 1.9, 0.1) + patch(3, 0.0, 0.5), 5)
    == some([Gap { slot: 2, is_guess: true, soft_pixels: 4096, bounds }])
}

test "a soft tile or two isn't a gap" {
  expect find_among(patch(0, 1.5, 0.1)[..2].list() + patch(3, 0.0, 0.5), 5) == some([])
}
