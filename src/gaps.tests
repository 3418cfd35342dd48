import random
import ./lighting { Lighting }
import ./merge
import ./model
import ./picture { Color, Depth, Layout, Picture }
import ./rig
import ./scenes
import ./stack { Survey }
import ./tiles { Reading, Tile }
import ./waves { Camera, Subject, Take, takes }

// Every stack here has a sharp part.
fn gaps_in(shots: [Picture], keeps_dark: Bool = false) -> List<Gap>? {
  found = try merge.find_gaps(Survey.of(stack.Job { ..rig.job_of(shots, 4, 2), keeps_dark }))
  expect not found.is_nothing_sharp
  found.gaps
}

fn gaps_of(depths: [Int], noise: Int) -> List<Gap>? { gaps_in(scenes.shoot(depths, noise)) }

fn find_among(tiles: [Tile], shot_count: Size) -> List<Gap>? {
  lit = List.filled(shot_count, Lighting {})
  find(verdicts.judge(tiles.map(tile => verdicts.examine(tile, lit))), shot_count)?.gaps
}

fn slots_of(depths: [Int]) -> List<Size>? {
  gaps_of(depths, each(0, 4)).map(gaps => gaps.map(gap => gap.slot))
}

test "a complete stack has no gap, even with a shot repeated or to spare" {
  expect slots_of([0, 1, 2, 3, 4, 5, 6, 7]) == some([])
  expect slots_of([-1, 0, 1, 2, 3, 3, 4, 5, 6, 7]) == some([])
}

test "skipped shots are found, in either focus order" {
  expect slots_of([0, 1, 2, 5, 6, 7]) == some([3])
  expect slots_of([7, 6, 5, 4, 3, 0]) == some([5])
}

test "a gap's bounds are the part of the subject that no shot reaches" {
  some([gap]) = gaps_of([0, 1, 2, 6, 7], 2) else panic("expected one gap")
  expect 2 * 64 < gap.bounds.left < 4 * 64 < gap.bounds.right < 6 * 64
  expect (gap.bounds.top, gap.bounds.bottom) == (0, 63)
  expect not gap.is_guess
}

test "two gaps are both found" { expect slots_of([0, 3, 4, 7]) == some([1, 3]) }

test "a stack that starts late or stops early needs a shot at that end" {
  expect slots_of([3, 4, 5, 6, 7]) == some([0])
  expect slots_of([0, 1, 2, 3, 4]) == some([5])
}

test "a stack that stops early needs a shot at that end, even if its last is there twice" {
  (shots, is_retaken) = (scenes.shoot([0, 1, 2, 3, 4, 4], 2), each(false, true))
  repeated = shots[..5] + [shots[4 + Int(is_retaken)]]
  found = gaps_in(repeated)
  expect found.map(gaps => gaps.map(gap => gap.slot)) == some([6])
}

test "two shots that are far apart need one between them" { expect slots_of([0, 7]) == some([1]) }

test "one shot, or one focus, says nothing about gaps" {
  expect slots_of([3]) is none
  expect slots_of([3, 3, 3]) is none
}

test "a skipped slice is named in a small subject before a large, soft wall" {
  focuses: List<Int> = [0, 64, 128, 320, 384, 448]
  var shots = scenes.shoot_columns(focuses, 2, 96, 1)
  scenes.add_wall(edit shots, focuses, 2, 560, 24)
  found = gaps_in(shots)
  expect found.map(gaps => gaps.map(gap => gap.slot)) == some([3, 6])
}

// A stack of the slope, with its own texture and uneven steps of focus.
data Session { noise: Noise, is_far_to_near: Bool, seed: u32 }
type Noise = Int where 0 <= it <= 4

// It's `behind` the farthest focus, and `size` times as large in the frame as the subject.
data Wall { behind: Behind, size: WallSize }
type Behind = Int where 0 <= it <= 200
type WallSize = Int where 1 <= it <= 8

// A shot is sharp for 35 columns on each side of its focus, so with these steps, shots overlap.
const least_step = 20
const most_step = 70

// Returns `start` and overlapping focuses from there to an edge. `direction` is 1 or -1.
fn Session.sweep(self, start: Int, direction: Int) -> List<Int> {
  var rng = random.new(Int(@seed) + direction), focuses: List<Int> = [start], focus = start
  edge = if direction > 0 { scenes.slope.width - 1 } else { 0 }
  while scenes.blur_at(edge, focus) > 0 {
    focus += direction * (least_step + rng.below(most_step - least_step + 1))
    focuses.push(focus)
  }

  focuses.sorted()
}

// The slots are counted from the near end, whichever way the shots are taken. A shot at the same
// focus as the one before it has `retake_percent` of its brightness.
fn Session.gaps(self, focuses: [Int], wall: Wall? = none, retake_percent: Int = 100) -> List<Gap>? {
  order = if @is_far_to_near { focuses.reversed() } else { copy focuses }
  var shots = scenes.shoot_columns(order, @noise, 192, @seed)
  if wall is some(Wall { behind, size }) {
    scenes.add_wall(edit shots, order, @noise, focuses[focuses.size - 1] + behind, 6 * size)
  }

  for k in 1..shots.size {
    if order[k] == order[k - 1] { shots[k] = scenes.dimmed(shots[k], retake_percent) }
  }

  found = try gaps_in(shots)
  if not @is_far_to_near { return found }
  found.reversed().map(gap => Gap { ..gap, slot: shots.size - gap.slot })
}

fn Session.slots(self, focuses: [Int]) -> List<Size>? {
  @gaps(focuses).map(gaps => gaps.map(gap => gap.slot))
}

// A gap that says it's a guess may be on the other side of a shot, as NOTES.md allows.
fn Gap.may_be_at(self, slot: Size) -> Bool {
  @slot == slot or (@is_guess and (@slot - slot).abs() == 1)
}

// There has to be a warning, and each has to name this slot.
fn Session.expect_gap(self, focuses: [Int], slot: Size) {
  found = @gaps(focuses) else panic("the slope changes with focus")
  expect not found.is_empty()
  for gap in found { expect gap.may_be_at(slot) }
}

test "a stack whose shots overlap gets no warning" (session: Session) {
  set_time_limit(120s)
  expect session.slots(session.sweep(session.seed % 36, 1)) == some([])
}

// These blur the worst column by 4 to 8 pixels, and by 6 to 14.
type Skip = Int where 168 <= it < 320
type Shortfall = Int where 116 <= it <= 245

test "a skipped slice is named, and nothing else is" (session: Session, skip: Skip) {
  set_time_limit(120s)
  start = random.new(session.seed).below(scenes.slope.width - skip)
  (near, far) = (session.sweep(start, -1), session.sweep(start + skip, 1))

  // Below this, the band that's blurred by 4 pixels is under half a tile wide. README.md allows
  // that to be missed, as it is about once in a hundred, but it still mustn't be misplaced.
  if skip < 184 and session.slots(near + far) == some([]) { return }
  session.expect_gap(near + far, near.size)
}

test "a slice that's left off an end is named, and nothing else is" (
  session: Session,
  start: Shortfall,
) {
  set_time_limit(120s)
  expect session.slots(session.sweep(start, 1)) == some([0])
}

// This blurs a band that's at least a tile wide by 4 pixels or more.
type WideSkip = Int where 200 <= it < 320

test "a skipped slice is named however much of the frame a wall fills, and however soft that is" (
  session: Session,
  skip: WideSkip,
  wall: Wall,
) {
  set_time_limit(120s)
  start = random.new(session.seed).below(scenes.slope.width - skip)
  (near, far) = (session.sweep(start, -1), session.sweep(start + skip, 1))
  found = session.gaps(near + far, wall) else panic("the slope changes with focus")
  expect found.any(gap => gap.may_be_at(near.size))

  // The only other warning may be for the wall.
  expect found.all(gap => gap.may_be_at(near.size) or gap.may_be_at(near.size + far.size))
}

test "a soft wall isn't put between the last two shots because there's a gap before them" {
  session = Session { noise: 2, is_far_to_near: each(false, true), seed: 189_547 }
  found = session.gaps([21, 69, 355, 421], Wall { behind: 147, size: 1 })
    else panic("the slope changes with focus")
  expect found.filter(gap => gap.bounds.bottom >= 192).map(gap => gap.slot) == [4]
  expect found.any(gap => gap.slot == 2) and found.all(gap => gap.slot == 4 or gap.may_be_at(2))
}

test "copies of the shots change nothing in the advice but the numbering" (
  noise: Noise,
  seed: u32,
) {
  set_time_limit(120s)
  var rng = random.new(seed)
  focuses = List.filled_by(1 + rng.below(6), _ => rng.below(scenes.slope.width)).sorted()
  (shots, copies) =
    (scenes.shoot_columns(focuses, noise, 96, seed), focuses.map(_ => 1 + rng.below(3)))
  copied = List.filled_by(shots.size, k => List.filled(copies[k], shots[k])).flatten()
  expected =
    gaps_in(shots).map(gaps => gaps.map(gap => Gap { ..gap, slot: copies[..gap.slot].sum() }))
  expect gaps_in(copied) == expected
}

// Aligning leaves each shot an empty border of up to `widest` pixels, in which it hides a shade.
data Borders { widest: Widest, hidden: u8 }
type Widest = Int where 1 <= it <= 40

// No shot is taken for dark, however much of it is hidden.
fn Session.gaps_within(self, shots: [Picture], borders: Borders) -> List<Gap>? {
  var rng = random.new(@seed)
  aligned = shots.map(shot => scenes.bordered(shot, rng.below(borders.widest + 1), borders.hidden))
  gaps_in(aligned, keeps_dark: true)
}

fn Session.shoot(self, focuses: [Int]) -> List<Picture> {
  scenes.shoot_columns(focuses, @noise, 192, @seed)
}

test "a stack whose shots overlap gets no warning, whatever its borders" (
  session: Session,
  borders: Borders,
) {
  set_time_limit(120s)
  expect session.gaps_within(session.shoot(session.sweep(session.seed % 36, 1)), borders)
    == some([])
}

test "a skipped slice is named, and nothing else is, whatever the borders" (
  session: Session,
  skip: WideSkip,
  borders: Borders,
) {
  set_time_limit(120s)
  start = 40 + random.new(session.seed).below(scenes.slope.width - 80 - skip)
  (near, far) = (session.sweep(start, -1), session.sweep(start + skip, 1))
  found = session.gaps_within(session.shoot(near + far), borders)
    else panic("the slope changes with focus")
  expect not found.is_empty() and found.all(gap => gap.may_be_at(near.size))
}

test "shots that differ only in their borders say nothing about gaps" (
  session: Session,
  borders: Borders,
) {
  set_time_limit(120s)
  shot = session.shoot([session.seed % scenes.slope.width])[0]
  expect session.gaps_within([shot, shot, shot], borders) is none
}

test "the shade that borders hide doesn't change the advice, even with retakes" (
  session: Session,
  borders: Borders,
) {
  set_time_limit(120s)
  var rng = random.new(session.seed)
  shots = session.shoot(List.filled_by(2 + rng.below(4), _ => 64 * rng.below(8)).sorted())
  expect session.gaps_within(shots, borders)
    == session.gaps_within(shots, Borders { ..borders, hidden: ~borders.hidden })
}

test "a dark shot with an empty border doesn't change the advice for opaque ones" (
  session: Session,
) {
  set_time_limit(120s)
  var rng = random.new(session.seed)
  shots = session.shoot(List.filled_by(2 + rng.below(4), _ => 64 * rng.below(8)).sorted())
  dark = scenes.bordered(scenes.dimmed(shots[0], 30), 5, 0)
  expect gaps_in(shots.map(shot => scenes.bordered(shot, 0, 0)) + [dark]) == gaps_in(shots)
}

test "a shot that's wholly empty neither fills a gap nor hides it" {
  shots = scenes.shoot([0, 2, 4], 2).map(shot => scenes.bordered(shot, 0, 0))
  sharp = scenes.shoot([2], 2)[0]
  ghost =
    model.painted(shots[0].layout, (x, y, channel) => [model.sample(sharp, x, y, 0), 0][channel])
  expect gaps_in([shots[0], ghost, shots[2]]) == gaps_in([shots[0], shots[2]])
}

test "a shot that's too speckled with empty pixels to be judged doesn't count as missing" {
  var shots = scenes.shoot_columns(List.filled_by(6, k => 24 + 80 * k), 2, 96, 1)
    .map(shot => scenes.bordered(shot, 0, 0))
  (speckled, spacing) = (each(0..6), each(4, 16))
  expect gaps_in(shots) == some([])

  whole = copy shots[speckled]
  shots[speckled] = model.painted(whole.layout, (x, y, channel) => {
    if x % spacing == 0 and y % spacing == 0 { 0 } else { model.sample(whole, x, y, channel) }
  })

  expect gaps_in(shots) == some([])
}

// The same shot in a 16-bit file, with each sample `gain` times as large. It's opaque.
fn deepened(shot: Picture, color: Color, gain: Int) -> Picture {
  layout = Layout { ..shot.layout, color, depth: :bits16 }
  model.painted(layout, (x, y, channel) => {
    if model.is_alpha(layout, channel) { 65_535 } else { gain * model.sample(shot, x, y, 0) }
  })
}

// These make 9-bit to 12-bit data.
type Gain = Int where 2 <= it <= 16

test "12-bit data gets the advice that it would if it were 16 times as bright" (
  color: Color,
  gain: Gain,
  noise: Noise,
  seed: u32,
) {
  set_time_limit(120s)
  var rng = random.new(seed)
  focuses = List.filled_by(2 + rng.below(4), _ => 64 * rng.below(8)).sorted()
  shots = scenes.shoot_columns(focuses, noise, 64, seed)
    .map(shot => scenes.dimmed(shot, 90 + rng.below(11)))
  expect gaps_in(shots.map(shot => deepened(shot, color, gain)))
    == gaps_in(shots.map(shot => deepened(shot, color, 16 * gain)))
}

// A retake that's much darker than this is left out.
type RetakePercent = Int where 85 <= it <= 100

test "a missing slice is named, and nothing else is, if the shots beside it were retaken" (
  session: Session,
  skip: WideSkip,
  is_at_end: Bool,
  percent: RetakePercent,
) {
  set_time_limit(120s)
  start = 100 + random.new(session.seed).below(scenes.slope.width - 100 - skip)
  near = session.sweep(start, -1) + [start]
  far: List<Int> = if is_at_end { [] } else { session.sweep(start + skip, 1) + [start + skip] }
  focuses = near + far.sorted()
  found = session.gaps(focuses, retake_percent: percent) else panic("the slope changes with focus")
  expect not found.is_empty()

  // A guess may be on the other side of both tries at a focus, but no gap is between them.
  for gap in found {
    expect focuses.get(gap.slot - 1) != focuses.get(gap.slot)
    expect Gap { ..gap, slot: Set.of(focuses[..gap.slot]).size }.may_be_at(Set.of(near).size)
  }
}

// Its soft tiles are in one column, and all favor the first shot.
test "a narrow gap beside an end shot may be put on its other side, but only as a guess" {
  session = Session { noise: 0, is_far_to_near: false, seed: 9 }
  start = random.new(9).below(280)
  found = session.gaps(session.sweep(start, -1) + session.sweep(start + 168, 1))
  some([gap]) = found else panic("expected one gap")
  expect (gap.slot, gap.is_guess, gap.bounds.right - gap.bounds.left) == (0, true, 31)
}

test "a narrow gap isn't lost if its few tiles guess at different sides" {
  Session { noise: 0, is_far_to_near: false, seed: 2 }.expect_gap(
    [28, 198, 253, 305, 336, 383, 424],
    1,
  )
}

test "stray tiles far beyond an end don't move its gap to between two shots" {
  expect Session { noise: 2, is_far_to_near: false, seed: 127 }.slots([240, 302, 335, 377, 423])
    == some([0])
  expect Session { noise: 2, is_far_to_near: true, seed: 192 }.slots([193, 216, 252, 317, 347, 416])
    == some([0])
}

test "a gap beside the end shot is still named if the subject goes on beyond that" {
  session = Session { noise: 2, is_far_to_near: each(false, true), seed: 1 }
  expect session.slots([200, 380, 430]) is some(slots) and slots.has(1)
}

// A 2x2 patch of tiles at this depth, in shots at depths 0 to 4. Its fine detail is `crispness` of
// its coarse when it's in focus.
fn patch(column: Size, depth: F64, crispness: F64) -> List<Tile> {
  readings = List.filled_by(5, shot => {
    coarse = 1000.0 / (1.0 + (F64(shot) - depth).abs())
    some(Reading { fine: crispness * coarse, coarse })
  })

  List.filled_by(4, k => Tile { column: column + k % 2, row: k / 2, readings })
}

test "a smooth surface is only taken for a gap if the shots aren't seen to overlap" {
  (smooth, overlap_before, overlap_after) =
    (patch(0, 2.0, 0.1), patch(3, 1.5, 0.5), patch(6, 2.5, 0.5))
  expect find_among(smooth + overlap_before + overlap_after, 5) == some([])

  bounds = Area { left: 0, top: 0, right: 63, bottom: 63 }
  expect find_among(smooth + overlap_before, 5)
    == some([Gap { slot: 3, is_guess: false, soft_pixels: 4096, bounds }])
  expect find_among(patch(0, 1.9, 0.1) + patch(3, 0.0, 0.5), 5)
    == some([Gap { slot: 2, is_guess: true, soft_pixels: 4096, bounds }])
}

// Two soft patches touch between each pair of shots, and there's a crisp one at each shot.
fn gaps_throughout() -> List<Tile> {
  soft = List.filled_by(8, k => patch(2 * k, F64(k / 2) + [0.35, 0.65][k % 2], 0.1))
  (soft + List.filled_by(5, k => patch(20 + 3 * k, F64(k), 0.5))).flatten()
}

test "a gap isn't lost among the gaps on either side, even if its shots may overlap" {
  found = find_among(gaps_throughout() + patch(40, 1.3, 0.5), 5)
  expect found.map(gaps => gaps.map(gap => gap.slot)) == some([1, 2, 3, 4])
}

test "every step that's too wide is named, whichever of them have a crisp patch inside" {
  var tiles = gaps_throughout()
  for k in 0..4 {
    if each(false, true) { tiles.append(patch(40 + 3 * k, F64(k) + 0.3, 0.5)) }
  }

  found = find_among(tiles, 5) else panic("the patches change with focus")
  for slot in 1..=4 { expect found.any(gap => gap.slot == slot) }
}

test "a soft tile or two isn't a gap" {
  expect find_among(patch(0, 1.5, 0.1)[..2].list() + patch(3, 0.0, 0.5), 5) == some([])
}

fn slots_in(shots: [Picture]) -> List<Size>? {
  gaps_in(shots).map(gaps => gaps.map(gap => gap.slot))
}

test "an unevenly lit slope has just the gap that it has in even light" {
  (stack, slot) = each(
    ("0 2 4 6 8 9 10 22 23 24 26 28 30 32", 7),
    ("0 2 4 6 8 9x1.08 10x.92 22x.92 23x1.08 24 26 28 30 32", 7),
    ("0 2 4 6 8 9x1.06 10x.94 22x.94 23x1.06 24 26 28 30 32", 7),
    ("0 2 4 6 8 9 9.5x1.03 10x.97 22x.97 22.5x1.03 23 24 26 28 30 32", 8),
  )

  expect slots_in(Camera {}.shoot(:slope, takes(stack))) == some([slot])
}

// A stack with uneven steps of focus, in which each shot's flash is off by up to `flash` percent.
data Trial {
  is_slope: Bool,
  flash: Flash,
  noise: Noise,
  backdrop: Bright?,
  is_far_to_near: Bool,
  seed: u32,
}

type Flash = Int where 0 <= it <= 8

// A backdrop of this shade may burn out in none of the shots, in some or in all.
type Bright = Int where 230 <= it <= 280

// How far the nearest shot on one side is from the depth 16, in tenths of a pixel of blur.
type Miss = Int where 55 <= it <= 80

// Returns overlapping shots from `start` to the depth `end`, from near to far.
fn Trial.sweep(self, start: F64, end: F64) -> List<Take> {
  var rng = random.new(Int(@seed) + Int(end > start)), stack = List<Take>(), focus = start
  direction = if end > start { 1.0 } else { -1.0 }
  loop {
    error = F64(@flash) / 100.0 * [-1.0, 1.0, 2.0 * rng.float() - 1.0][rng.below(3)]
    stack.push(Take { focus, gain: 1.0 + error })
    if direction * (end - focus) < 0.5 { return stack.sorted_by(shot => shot.focus) }
    focus += direction * (0.5 + 2.0 * rng.float())
  }
}

// The slots are counted from the near end, whichever way the shots are taken.
fn Trial.gaps(self, stack: [Take]) -> List<Gap>? {
  subject: Subject = if @is_slope { :slope } else { three_cards }
  camera = Camera {
    noise: F64(@noise),
    is_noise_lit: @seed % 2 == 0,
    backdrop: @backdrop.map(shade => F64(shade)),
    seed: @seed,
  }

  shots = camera.shoot(subject, stack)
  if not @is_far_to_near { return gaps_in(shots) }
  found = try gaps_in(shots.reversed())
  found.reversed().map(gap => Gap { ..gap, slot: shots.size - gap.slot })
}

test "a stack whose shots overlap gets no warning, however it's shot" (trial: Trial) {
  set_time_limit(300s)
  expect trial.gaps(trial.sweep(0.0, 32.0)) == some([])
}

test "a skipped slice is named, and nothing else is, however it's shot" (
  trial: Trial,
  before: Miss,
  after: Miss,
) {
  set_time_limit(300s)
  near = trial.sweep(16.0 - F64(before) / 10.0, 0.0)
  found = trial.gaps(near + trial.sweep(16.0 + F64(after) / 10.0, 32.0))
    else panic("the subject changes with focus")
  expect not found.is_empty() and found.all(gap => gap.may_be_at(near.size))

  // A slope runs right through the gap, so it shows which side that's on.
  expect not trial.is_slope or found.any(gap => gap.slot == near.size)
}

const three_cards = Subject.cards([0.0, 16.0, 32.0])

test "a backdrop that burns out in one shot raises no gap, and hides none" {
  (backdrop, gain) = each((250.0, 1.0), (250.0, 1.03), (200.0, 1.3))
  camera = Camera { noise: 2.0, is_noise_lit: true, backdrop }
  stack = List.filled_by(17, k => Take { focus: F64(2 * k), gain: if k == 8 { gain } else { 1.0 } })
  shots = camera.shoot(three_cards, stack)
  expect slots_in(shots) == some([])
  expect slots_in(shots[..11]) == some([11])
}

test "the tiles beside a burnt backdrop don't raise a gap of their own near a real one" {
  (backdrop, seed, start, end) = each((252, 18, 10.5, 21.7), (260, 19, 8.6, 21.5))
  trial = Trial {
    is_slope: true,
    flash: 7,
    noise: 0,
    backdrop: Bright(backdrop),
    is_far_to_near: false,
    seed: u32(seed),
  }

  near = trial.sweep(start, 0.0)
  found = trial.gaps(near + trial.sweep(end, 32.0))
  expect found.map(gaps => gaps.map(gap => gap.slot)) == some([near.size])
}

test "a backdrop raises no gap in any format, even if only its green burns out" {
  camera = Camera { noise: 3.0, is_noise_lit: true, backdrop: 250.0 }
  shots = camera.shoot(:cards([2.0]), takes("0 2 4x1.06 6 8"))
  (color, (depth, unit)) = (each(Color.all), each((Depth.bits8, 1), (:bits16, 16), (:bits16, 257)))
  layout = Layout { ..shots[0].layout, color, depth }
  converted = shots.map(shot => model.painted(layout, (x, y, channel) => {
    is_green = channel == Int(color is :rgb | :rgb_alpha)
    unit * if is_green { model.sample(shot, x, y, 0) } else { 100 }
  }))

  expect slots_in(converted) == some([])
}

test "noise neither hides a flat card's gap nor moves it" {
  (noise, stack, slot) = each(
    (4.0, "0 2 4 6 8 9 10 22 23 24 26 28 30 32", 7),
    (4.0, "0 2 4 6 8 25 26 28 30 32", 5),
    (2.0, "0 2 4 6 8 10 12 21 23 25 27 29 32", 7),
  )

  camera = Camera { noise, seed: each(1..=3) }
  expect slots_in(camera.shoot(three_cards, takes(stack))) == some([slot])
}
