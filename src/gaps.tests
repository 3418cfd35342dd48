import random
import ./lighting { Lighting }
import ./model
import ./picture { Color, Depth, Layout, Picture }
import ./rig
import ./scenes
import ./sessions { Borders, Bright, Noise, Session, Stack, Studio, Wall, three_cards }
import ./stack { Survey }
import ./tiles { Reading, Tile }
import ./waves { Camera, Take, takes }

// Every stack here has a sharp part.
fn gaps_in(shots: [Picture], keeps_dark: Bool = false) -> List<Gap>? {
  survey = Survey.of(stack.Job { ..rig.job_of(shots, 4, 2), keeps_dark })
  found = try find(survey.shown_tiles())
  expect not found.is_nothing_sharp
  found.gaps
}

// The slots are counted from the near end, whichever way the shots are taken. No shot is taken for
// dark because of its border, however much that hides.
fn Stack.gaps(self) -> List<Gap>? {
  found = try gaps_in(@shots(), keeps_dark: @borders is not none)
  if not @session.is_far_to_near { return found }
  found.reversed().map(gap => Gap { ..gap, slot: @takes.size - gap.slot })
}

fn slots_named(found: List<Gap>?) -> List<Size>? { found.map(gaps => gaps.map(gap => gap.slot)) }

// A gap that says it's a guess may be on the other side of a shot, as README.md allows.
fn Gap.may_be_at(self, slot: Size) -> Bool {
  @slot == slot or (@is_guess and (@slot - slot).abs() == 1)
}

// There has to be a warning, and each has to name this slot.
fn expect_only_gap(found: List<Gap>?, slot: Size) {
  gaps = found else panic("the subject changes with focus")
  expect not gaps.is_empty()
  for gap in gaps { expect gap.may_be_at(slot) }
}

// A test that calls this is run both without noise and with it.
fn slope_at(depths: [Int]) -> List<Picture> { scenes.shoot(depths, each(0, 4)) }

test "a complete stack has no gap, even with a shot repeated or to spare" {
  expect slots_named(gaps_in(slope_at([0, 1, 2, 3, 4, 5, 6, 7]))) == some([])
  expect slots_named(gaps_in(slope_at([-1, 0, 1, 2, 3, 3, 4, 5, 6, 7]))) == some([])
}

test "skipped shots are found, in either focus order" {
  expect slots_named(gaps_in(slope_at([0, 1, 2, 5, 6, 7]))) == some([3])
  expect slots_named(gaps_in(slope_at([7, 6, 5, 4, 3, 0]))) == some([5])
}

test "a gap's bounds are the part of the subject that no shot reaches" {
  some([gap]) = gaps_in(scenes.shoot([0, 1, 2, 6, 7], 2)) else panic("expected one gap")
  expect 2 * 64 < gap.bounds.left < 4 * 64 < gap.bounds.right < 6 * 64
  expect (gap.bounds.top, gap.bounds.bottom) == (0, 63)
  expect not gap.is_guess
}

test "two gaps are both found" {
  expect slots_named(gaps_in(slope_at([0, 3, 4, 7]))) == some([1, 3])
}

test "a stack that starts late or stops early needs a shot at that end" {
  expect slots_named(gaps_in(slope_at([3, 4, 5, 6, 7]))) == some([0])
  expect slots_named(gaps_in(slope_at([0, 1, 2, 3, 4]))) == some([5])
}

test "a stack that stops early needs a shot at that end, even if its last is there twice" {
  (shots, is_retaken) = (scenes.shoot([0, 1, 2, 3, 4, 4], 2), each(false, true))
  repeated = shots[..5] + [shots[4 + Int(is_retaken)]]
  expect slots_named(gaps_in(repeated)) == some([6])
}

test "two shots that are far apart need one between them" {
  expect slots_named(gaps_in(slope_at([0, 7]))) == some([1])
}

test "one shot, or one focus, says nothing about gaps" {
  expect gaps_in(slope_at([3])) is none
  expect gaps_in(slope_at([3, 3, 3])) is none
}

test "a skipped slice is named in a small subject before a large, soft wall" {
  focuses: List<Int> = [0, 64, 128, 320, 384, 448]
  var shots = scenes.shoot_columns(focuses, 2, 96, 1)
  scenes.add_wall(edit shots, focuses, 2, 560, 24)
  expect slots_named(gaps_in(shots)) == some([3, 6])
}

test "a stack whose shots overlap gets no warning" (session: Session) {
  set_time_limit(120s)
  expect slots_named(session.from(F64(session.seed % 36)).gaps()) == some([])
}

// These blur the worst column by 4 to 8 pixels, and by 6 to 14.
type Skip = Int where least_skip <= it < 320
type Shortfall = Int where 116 <= it <= 245

// From the first of these up to the second, the band that's blurred by 4 pixels is under half a
// tile wide.
const least_skip = 168
const least_sure_skip = 184

test "a skipped slice is named, and nothing else is" (session: Session, skip: Skip) {
  set_time_limit(120s)
  (stack, slot) = session.skipping_columns(skip)
  found = stack.gaps()

  // README.md allows a narrow one to be missed, but it still mustn't be misplaced.
  if skip < least_sure_skip and found == some([]) { return }
  expect_only_gap(found, slot)
}

// About one in a hundred is missed. The stacks are fixed, so this can't fail by chance.
test "nearly every narrow skipped slice is named" {
  set_time_limit(300s)
  var missed = 0
  for k in 0..100 {
    session = Session { noise: Noise(k % 5), is_far_to_near: k / 16 % 2 == 1, seed: u32(k) }
    (stack, slot) = session.skipping_columns(least_skip + k % (least_sure_skip - least_skip))
    found = stack.gaps()
    if found == some([]) { missed += 1 } else { expect_only_gap(found, slot) }
  }

  expect missed <= 2
}

test "a slice that's left off an end is named, and nothing else is" (
  session: Session,
  start: Shortfall,
) {
  set_time_limit(120s)
  expect slots_named(session.from(F64(start)).gaps()) == some([0])
}

// This blurs a band that's at least a tile wide by 4 pixels or more.
type WideSkip = Int where 200 <= it < 320

test "a skipped slice is named however much of the frame a wall fills, and however soft that is" (
  session: Session,
  skip: WideSkip,
  wall: Wall,
) {
  set_time_limit(120s)
  (stack, slot) = session.skipping_columns(skip)
  found = Stack { ..stack, wall }.gaps() else panic("the slope changes with focus")
  expect found.any(gap => gap.may_be_at(slot))

  // The only other warning may be for the wall.
  expect found.all(gap => gap.may_be_at(slot) or gap.may_be_at(stack.takes.size))
}

test "a soft wall isn't put between the last two shots because there's a gap before them" {
  session = Session { noise: 2, is_far_to_near: each(false, true), seed: 189_547 }
  stack = Stack { ..session.at([21, 69, 355, 421]), wall: Wall { behind: 147, size: 1 } }
  found = stack.gaps() else panic("the slope changes with focus")
  expect found.filter(gap => gap.bounds.bottom >= 192).map(gap => gap.slot) == [4]
  expect found.any(gap => gap.slot == 2) and found.all(gap => gap.slot == 4 or gap.may_be_at(2))
}

test "copies of the shots change nothing in the advice but the numbering" (
  noise: Noise,
  seed: u32,
) {
  set_time_limit(120s)
  var rng = random.new(seed)
  focuses = List.filled_by(1 + rng.below(6), _ => rng.below(scenes.slope.width)).sorted()
  (shots, copies) =
    (scenes.shoot_columns(focuses, noise, 96, seed), focuses.map(_ => 1 + rng.below(3)))
  copied = List.filled_by(shots.size, k => List.filled(copies[k], shots[k])).flatten()
  expected =
    gaps_in(shots).map(gaps => gaps.map(gap => Gap { ..gap, slot: copies[..gap.slot].sum() }))
  expect gaps_in(copied) == expected
}

type NearToFar = Session where not it.is_far_to_near

test "a stack whose shots overlap gets no warning, whatever its borders" (
  session: NearToFar,
  borders: Borders,
) {
  set_time_limit(120s)
  expect Stack { ..session.from(F64(session.seed % 36)), borders }.gaps() == some([])
}

test "a skipped slice is named, and nothing else is, whatever the borders" (
  session: NearToFar,
  skip: WideSkip,
  borders: Borders,
) {
  set_time_limit(120s)
  (stack, slot) = session.skipping_columns(skip, margins: (40, 40))
  expect_only_gap(Stack { ..stack, borders }.gaps(), slot)
}

test "shots that differ only in their borders say nothing about gaps" (
  session: NearToFar,
  borders: Borders,
) {
  set_time_limit(120s)
  shot = session.at([session.seed % scenes.slope.width]).shots()[0]
  expect gaps_in(borders.around([shot, shot, shot], session.seed), keeps_dark: true) is none
}

test "the shade that borders hide doesn't change the advice, even with retakes" (
  session: NearToFar,
  borders: Borders,
) {
  set_time_limit(120s)
  stack = Stack { ..session.at_a_few_depths(), borders }
  expect stack.gaps()
    == Stack { ..stack, borders: Borders { ..borders, hidden: ~borders.hidden } }.gaps()
}

test "a dark shot with an empty border doesn't change the advice for opaque ones" (
  session: NearToFar,
) {
  set_time_limit(120s)
  shots = session.at_a_few_depths().shots()
  dark = scenes.bordered(scenes.dimmed(shots[0], 30), 5, 0)
  expect gaps_in(shots.map(shot => scenes.bordered(shot, 0, 0)) + [dark]) == gaps_in(shots)
}

test "a shot that's wholly empty neither fills a gap nor hides it" {
  shots = scenes.shoot([0, 2, 4], 2).map(shot => scenes.bordered(shot, 0, 0))
  sharp = scenes.shoot([2], 2)[0]
  ghost =
    model.painted(shots[0].layout, (x, y, channel) => [model.sample(sharp, x, y, 0), 0][channel])
  expect gaps_in([shots[0], ghost, shots[2]]) == gaps_in([shots[0], shots[2]])
}

test "a shot that's too speckled with empty pixels to be judged doesn't count as missing" {
  var shots = scenes.shoot_columns(List.filled_by(6, k => 24 + 80 * k), 2, 96, 1)
    .map(shot => scenes.bordered(shot, 0, 0))
  (speckled, spacing) = (each(0..6), each(4, 16))
  expect gaps_in(shots) == some([])

  whole = copy shots[speckled]
  shots[speckled] = model.painted(whole.layout, (x, y, channel) => {
    if x % spacing == 0 and y % spacing == 0 { 0 } else { model.sample(whole, x, y, channel) }
  })

  expect gaps_in(shots) == some([])
}

// The same shot in a 16-bit file, with each sample `gain` times as large. It's opaque.
fn deepened(shot: Picture, color: Color, gain: Int) -> Picture {
  layout = Layout { ..shot.layout, color, depth: :bits16 }
  model.painted(layout, (x, y, channel) => {
    if model.is_alpha(layout, channel) { 65_535 } else { gain * model.sample(shot, x, y, 0) }
  })
}

// These make 9-bit to 12-bit data.
type Gain = Int where 2 <= it <= 16

test "12-bit data gets the advice that it would if it were 16 times as bright" (
  color: Color,
  gain: Gain,
  noise: Noise,
  seed: u32,
) {
  set_time_limit(120s)
  var rng = random.new(seed)
  focuses = List.filled_by(2 + rng.below(4), _ => 64 * rng.below(8)).sorted()
  shots = scenes.shoot_columns(focuses, noise, 64, seed)
    .map(shot => scenes.dimmed(shot, 90 + rng.below(11)))
  expect gaps_in(shots.map(shot => deepened(shot, color, gain)))
    == gaps_in(shots.map(shot => deepened(shot, color, 16 * gain)))
}

// A retake that's much darker than this is left out.
type RetakePercent = Int where 85 <= it <= 100

test "a missing slice is named, and nothing else is, if the shots beside it were retaken" (
  session: Session,
  skip: WideSkip,
  is_at_end: Bool,
  percent: RetakePercent,
) {
  set_time_limit(120s)
  (stack, slot) = session.skipping_columns(skip, margins: (100, 0))
  once = stack.columns()
  near = once[..slot] + [once[slot - 1]]
  focuses = if is_at_end { near } else { near + [once[slot]] + once[slot..] }
  found = Stack { ..session.at(focuses), retake_percent: percent }.gaps()
    else panic("the slope changes with focus")
  expect not found.is_empty()

  // A guess may be on the other side of both tries at a focus, but no gap is between them.
  for gap in found {
    expect focuses.get(gap.slot - 1) != focuses.get(gap.slot)
    expect Gap { ..gap, slot: Set.of(focuses[..gap.slot]).size }.may_be_at(slot)
  }
}

// Its soft tiles are in one column, and all favor the first shot.
test "a narrow gap beside an end shot may be put on its other side, but only as a guess" {
  (stack, _) = Session { noise: 0, seed: 9 }.skipping_columns(168)
  some([gap]) = stack.gaps() else panic("expected one gap")
  expect (gap.slot, gap.is_guess, gap.bounds.right - gap.bounds.left) == (0, true, 31)
}

test "a narrow gap isn't lost if its few tiles guess at different sides" {
  expect_only_gap(Session { noise: 0, seed: 2 }.at([28, 198, 253, 305, 336, 383, 424]).gaps(), 1)
}

test "stray tiles far beyond an end don't move its gap to between two shots" {
  stack = each(
    Session { noise: 2, seed: 127 }.at([240, 302, 335, 377, 423]),
    Session { noise: 2, is_far_to_near: true, seed: 192 }.at([193, 216, 252, 317, 347, 416]),
  )

  expect slots_named(stack.gaps()) == some([0])
}

test "a gap beside the end shot is still named if the subject goes on beyond that" {
  session = Session { noise: 2, is_far_to_near: each(false, true), seed: 1 }
  expect slots_named(session.at([200, 380, 430]).gaps()) is some(named) and named.has(1)
}

fn find_among(tiles: [Tile], shot_count: Size) -> List<Gap>? {
  lit = List.filled(shot_count, Lighting {})
  locate(try verdicts.judge(findings.among(tiles.size, lit, k => tiles[k])), shot_count).gaps
}

// A 2x2 patch of tiles at this depth, in shots at depths 0 to 4. Its fine detail is `crispness` of
// its coarse when it's in focus.
fn patch(column: Size, depth: F64, crispness: F64) -> List<Tile> {
  readings = List.filled_by(5, shot => {
    coarse = 1000.0 / (1.0 + (F64(shot) - depth).abs())
    some(Reading { fine: crispness * coarse, coarse })
  })

  List.filled_by(4, k => Tile { column: column + k % 2, row: k / 2, readings })
}

test "a smooth surface is only taken for a gap if the shots aren't seen to overlap" {
  (smooth, overlap_before, overlap_after) =
    (patch(0, 2.0, 0.1), patch(3, 1.5, 0.5), patch(6, 2.5, 0.5))
  expect find_among(smooth + overlap_before + overlap_after, 5) == some([])

  bounds = Area { left: 0, top: 0, right: 63, bottom: 63 }
  expect find_among(smooth + overlap_before, 5)
    == some([Gap { slot: 3, is_guess: false, soft_pixels: 4096, bounds }])
  expect find_among(patch(0, 1.9, 0.1) + patch(3, 0.0, 0.5), 5)
    == some([Gap { slot: 2, is_guess: true, soft_pixels: 4096, bounds }])
}

// Two soft patches touch between each pair of shots, and there's a crisp one at each shot.
fn gaps_throughout() -> List<Tile> {
  soft = List.filled_by(8, k => patch(2 * k, F64(k / 2) + [0.35, 0.65][k % 2], 0.1))
  (soft + List.filled_by(5, k => patch(20 + 3 * k, F64(k), 0.5))).flatten()
}

test "a gap isn't lost among the gaps on either side, even if its shots may overlap" {
  found = find_among(gaps_throughout() + patch(40, 1.3, 0.5), 5)
  expect slots_named(found) == some([1, 2, 3, 4])
}

test "every step that's too wide is named, whichever of them have a crisp patch inside" {
  var tiles = gaps_throughout()
  for k in 0..4 {
    if each(false, true) { tiles.append(patch(40 + 3 * k, F64(k) + 0.3, 0.5)) }
  }

  found = find_among(tiles, 5) else panic("the patches change with focus")
  for slot in 1..=4 { expect found.any(gap => gap.slot == slot) }
}

test "a soft tile or two isn't a gap" {
  expect find_among(patch(0, 1.5, 0.1)[..2].list() + patch(3, 0.0, 0.5), 5) == some([])
}

test "an unevenly lit slope has just the gap that it has in even light" {
  (stack, slot) = each(
    ("0 2 4 6 8 9 10 22 23 24 26 28 30 32", 7),
    ("0 2 4 6 8 9x1.08 10x.92 22x.92 23x1.08 24 26 28 30 32", 7),
    ("0 2 4 6 8 9x1.06 10x.94 22x.94 23x1.06 24 26 28 30 32", 7),
    ("0 2 4 6 8 9 9.5x1.03 10x.97 22x.97 22.5x1.03 23 24 26 28 30 32", 8),
  )

  expect slots_named(gaps_in(Camera {}.shoot(:slope, takes(stack)))) == some([slot])
}

// How far the nearest shot on one side is from the depth 16, in tenths of a pixel of blur.
type Miss = Int where 55 <= it <= 80

test "a stack whose shots overlap gets no warning, however it's shot" (
  session: Session,
  studio: Studio,
) {
  set_time_limit(300s)
  expect session.from(0.0, :waves(studio)).gaps() == some([])
}

test "a skipped slice is named, and nothing else is, however it's shot" (
  session: Session,
  studio: Studio,
  before: Miss,
  after: Miss,
) {
  set_time_limit(300s)
  (stack, slot) =
    session.skipping(16.0 - F64(before) / 10.0, 16.0 + F64(after) / 10.0, :waves(studio))
  found = stack.gaps()
  expect_only_gap(found, slot)

  // A slope runs right through the gap, so it shows which side that's on.
  expect not studio.is_slope or (slots_named(found) is some(named) and named.has(slot))
}

test "a backdrop that burns out in one shot raises no gap, and hides none" {
  (backdrop, gain) = each((250.0, 1.0), (250.0, 1.03), (200.0, 1.3))
  camera = Camera { noise: 2.0, is_noise_lit: true, backdrop }
  stack = List.filled_by(17, k => Take { focus: F64(2 * k), gain: if k == 8 { gain } else { 1.0 } })
  shots = camera.shoot(three_cards, stack)
  expect slots_named(gaps_in(shots)) == some([])
  expect slots_named(gaps_in(shots[..11])) == some([11])
}

test "the tiles beside a burnt backdrop don't raise a gap of their own near a real one" {
  (backdrop, seed, start, end) = each((252, 18, 10.5, 21.7), (260, 19, 8.6, 21.5))
  studio = Studio { is_slope: true, flash: 7, backdrop: Bright(backdrop) }
  (stack, slot) = Session { noise: 0, seed: u32(seed) }.skipping(start, end, :waves(studio))
  expect slots_named(stack.gaps()) == some([slot])
}

test "a backdrop raises no gap in any format, even if only its green burns out" {
  camera = Camera { noise: 3.0, is_noise_lit: true, backdrop: 250.0 }
  shots = camera.shoot(:cards([2.0]), takes("0 2 4x1.06 6 8"))
  (color, (depth, unit)) = (each(Color.all), each((Depth.bits8, 1), (:bits16, 16), (:bits16, 257)))
  layout = Layout { ..shots[0].layout, color, depth }
  converted = shots.map(shot => model.painted(layout, (x, y, channel) => {
    is_green = channel == Int(color is :rgb | :rgb_alpha)
    unit * if is_green { model.sample(shot, x, y, 0) } else { 100 }
  }))

  expect slots_named(gaps_in(converted)) == some([])
}

test "noise neither hides a flat card's gap nor moves it" {
  (noise, stack, slot) = each(
    (4.0, "0 2 4 6 8 9 10 22 23 24 26 28 30 32", 7),
    (4.0, "0 2 4 6 8 25 26 28 30 32", 5),
    (2.0, "0 2 4 6 8 10 12 21 23 25 27 29 32", 7),
  )

  camera = Camera { noise, seed: each(1..=3) }
  expect slots_named(gaps_in(camera.shoot(three_cards, takes(stack)))) == some([slot])
}
