import random
import ./agenda { Agenda, Progress }
import ./exposure
import ./model
import ./moves { Move }
import ./picture { Color, Depth, Picture, Side }
import ./render
import ./rig { Cuts }
import ./scenes
import ./steps { Done, Track }
import ./vote { Winners }
import ./wide_model

// The long side crosses a strip, or several cells of the vote.
type Long = Int where 1 <= it <= 80
type Short = Int where 1 <= it <= 4
type SmallRadius = Int where 0 <= it <= 4
type SmallBorder = Int where 1 <= it <= 12
type ShotCount = Int where 1 <= it <= 4

data Sample { long: Long, short: Short, is_tall: Bool, color: Color, depth: Depth, seed: u32 }

fn Sample.layout(self) -> Layout {
  (width, height) = if @is_tall { (Int(@short), Int(@long)) } else { (Int(@long), Int(@short)) }
  Layout { width, height, color: @color, depth: @depth }
}

// Each shot is noise, with long stretches that are painted over in a shade of its own.
fn Sample.shots(self, count: Int) -> List<Picture> {
  List.filled_by(count, shot => {
    var rng = random.new(Int(@seed) + shot), bytes = model.noise(@layout(), rng.below(1000)).bytes
    var is_flat = rng.below(3) > 0
    size = bytes.size
    for edit byte in bytes {
      if rng.below(size) < 2 { is_flat = not is_flat }
      if is_flat { byte = u8(100 + 20 * shot) }
    }

    Picture { layout: @layout(), bytes }
  })
}

// The model's choices among the good shots, numbered among all of them.
fn model_choices(shots: [Picture], radius: Radius) -> (List<Shot>, List<Bool>) {
  good = exposure.good_shots(shots.map(model_light))
  (leaders, is_confident) = model.choices(model.scaled(good.map(shot => copy shots[shot])), radius)
  (leaders.map(leader => good[leader]), is_confident)
}

fn model_light(picture: Picture) -> exposure.Light {
  Layout { width, height, .. } = picture.layout
  levels = List.filled_by(width * height, at => model.brightness(picture, at % width, at / width))
  exposure.Light { sum: u64(levels.sum()), squares: u64(levels.sum(level => level * level)) }
}

test "confident pixels get their sharpest shot, and the rest get the vote's" (
  sample: Sample,
  count: ShotCount,
  radius: SmallRadius,
  cuts: Cuts,
) {
  shots = sample.shots(count)
  map = rig.merged(rig.job_of(shots, radius, 2, cuts)).map
  (leaders, is_confident) = model_choices(shots, radius)
  for pixel, shot in map {
    if is_confident[pixel] { expect shot == leaders[pixel] }
  }

  voted = model.vote(sample.layout().width, leaders, is_confident)
  expect map == model.without_holes(shots, leaders, voted)
}

// Where only one shot is named nearby, this says that the pixel is an exact copy.
test "a pixel is within the range of the shots that are named near it" (
  sample: Sample,
  count: ShotCount,
  soften: SmallRadius,
  cuts: Cuts,
) {
  (shots, layout) = (sample.shots(count), sample.layout())
  rig.Merged { map, picture, .. } = rig.merged(rig.job_of(shots, 2, soften, cuts))
  for pixel in 0..map.size {
    (x, y) = (pixel % layout.width, pixel / layout.width)
    named = model.window_around(layout, pixel, soften).map(neighbor => map[neighbor])
    for channel in 0..Int(layout.color.channels) {
      sources = named.map(shot => model.sample(shots[shot], x, y, channel))
      value = model.sample(picture, x, y, channel)
      expect sources.any(source => source <= value) and sources.any(source => source >= value)
    }
  }
}

test "identical shots return the same picture" (
  sample: Sample,
  count: ShotCount,
  radius: Radius,
  soften: Radius,
  cuts: Cuts,
  is_dim: Bool,
) {
  noise = model.noise(sample.layout(), sample.seed)
  picture = model.recolored(noise, value => if is_dim { value / 16 } else { value })
  merged = rig.merged(rig.job_of(List.filled(count, picture), radius, soften, cuts))
  expect merged.map.all(shot => shot == 0)
  expect merged.picture == picture
}

test "a picture may end at any row of a tile" {
  picture = model.noise(Layout { width: 33, height: each(30..=65), color: :gray, depth: :bits8 }, 1)
  expect rig.merged(rig.job_of([picture], 4, 2)).picture == picture
}

test "a shot's light counts each pixel once" (
  sample: Sample,
  count: ShotCount,
  radius: Radius,
  cuts: Cuts,
) {
  shots = sample.shots(count)
  job = rig.job_of(shots, radius, 2, cuts)
  pixels = List.filled_by(sample.long * sample.short, pixel => pixel)
  has_empty = shots.any(shot => pixels.any(pixel => model.is_empty(shot, pixel)))
  swept =
    Sweep.of(job, every_shot(count), Gauging { has_empty }, job.layout.height, is_guessing: true)
  expect swept.meterings().map(metering => metering.light) == shots.map(model_light)
}

// Each shot shows its own slanting slices of a subject, which has a plain backdrop above it and to
// its right. Of the last two, one is only seen to be dark some way down, and the other starts dark.
fn sliced_stack(color: Color, depth: Depth, seed: Int) -> List<Picture> {
  layout = Layout { width: 170, height: 45, color, depth }
  List.filled_by(5, shot => {
    var bytes = model.noise(layout, seed + shot).bytes
    for at in 0..bytes.size {
      (x, y) = (at % layout.row_bytes() / layout.pixel_bytes(), at / layout.row_bytes())
      if y < 10 or x > 140 or (x + y + seed) / 20 % 4 != min(shot, 3) { bytes[at] = 128 }
      if (shot == 3 and y > seed % 20) or (shot == 4 and y < seed % 7) { bytes[at] /= 4 }
    }

    Picture { layout, bytes }
  })
}

test "the whole merge agrees with the model, however the work is divided" (
  color: Color,
  depth: Depth,
  soften: SmallRadius,
  cuts: Cuts,
  seed: u16,
) {
  shots = sliced_stack(color, depth, seed)
  merged = rig.merged(rig.job_of(shots, 4, soften, cuts))
  (leaders, is_confident) = model_choices(shots, 4)
  expect merged.good_shots == [0, 1, 2, 4]
  expect merged.map == model.without_holes(shots, leaders, model.vote(170, leaders, is_confident))
  expect merged.picture == model.blend(shots, merged.map, soften)
}

type Bits = Int where 4 <= it <= 12

// One sample is set to `value`. It may be in any channel, and in a dark shot.
data Stray { shot: u8, place: u32, value: StrayValue }
type StrayValue = Int where 4095 <= it <= 4096

test "12-bit data is measured 16 times as bright, and is copied as it is" (
  color: Color,
  bits: Bits,
  stray: Stray,
  cuts: Cuts,
  seed: u16,
) {
  set_time_limit(120s)
  var shots = sliced_stack(color, :bits16, seed)
    .map(shot => model.recolored(shot, value => value >> (16 - bits)))
  var bytes = shots[stray.shot % 5].bytes
  bytes.store_be16(2 * random.new(stray.place).below(bytes.size / 2), u16(stray.value))
  shots[stray.shot % 5] = Picture { layout: shots[0].layout, bytes }

  merged = rig.merged(rig.job_of(shots, 4, 2, cuts))
  (leaders, is_confident) = model_choices(shots, 4)
  expect merged.good_shots == exposure.good_shots(shots.map(model_light))
  expect merged.map
    == model.without_holes(shots, leaders, wide_model.vote(170, leaders, is_confident))
  expect merged.picture == wide_model.blend(shots, merged.map, 2)
}

test "the wide model agrees with the plain one" (sample: Sample, count: ShotCount, radius: Radius) {
  (shots, width) = (sample.shots(count), sample.layout().width)
  (leaders, is_confident) = model.choices(shots, radius)
  expect wide_model.choices(shots, radius) == (leaders, is_confident)
  expect wide_model.vote(width, leaders, is_confident) == model.vote(width, leaders, is_confident)
  expect wide_model.blend(shots, leaders, radius) == model.blend(shots, leaders, radius)
}

// Three good shots show slanting slices of a subject, which ends two thirds of the way down. The
// last shot is the sharpest throughout, but fails below the row `lit_rows`. With much over a third
// of its rows lit, it wouldn't count as dark.
fn late_failing_stack(layout: Layout, lit_rows: Int, seed: Int) -> List<Picture> {
  List.filled_by(4, shot => {
    var bytes = model.noise(layout, seed + shot).bytes
    for at in 0..bytes.size {
      (x, y) = (at % layout.row_bytes() / layout.pixel_bytes(), at / layout.row_bytes())
      bytes[at] = if shot == 3 {
        if y < lit_rows { bytes[at] } else { bytes[at] / 3 }
      } else if (x + y + seed) / 50 % 3 == shot and 3 * y < 2 * layout.height {
        96 + bytes[at] / 4
      } else {
        u8(124 + 4 * shot)
      }
    }

    Picture { layout, bytes }
  })
}

fn expect_first_three_merged(shots: [Picture], radius: Radius, soften: Radius, cuts: Cuts) {
  merged = rig.merged(rig.job_of(shots, radius, soften, cuts))
  (leaders, is_confident) = wide_model.choices(shots[..3], radius)
  expect merged.good_shots == [0, 1, 2]
  voted = wide_model.vote(shots[0].layout.width, leaders, is_confident)
  expect merged.map == model.without_holes(shots, leaders, voted)
  expect merged.picture == wide_model.blend(shots[..3], merged.map, soften)
}

// At the largest options, a strip is 136 rows high, and only the last of these has blocks that are
// far enough from the edges to be blended in the first pass.
table Shape   | width: Side | height: Side {
  four_strips | 20          | 420
  two_parts   | 580         | 14
  roomy       | 200         | 240
}

fn Shape.layout(self, color: Color, depth: Depth) -> Layout {
  Layout { width: @width, height: @height, color, depth }
}

test "a shot that's only seen to be dark further down leaves no trace in a wide join" {
  set_time_limit(120s)
  shots = late_failing_stack(Shape.roomy.layout(:gray, :bits8), 50, 0)
  expect_first_three_merged(shots, 4, each(16, 33, 64), Cuts { blocks_per_strip: 1 })
}

test "two shots that are seen to be dark at different rows leave no trace" {
  layout = Shape.four_strips.layout(:gray, :bits8)
  shots = late_failing_stack(layout, 40, 0) + [late_failing_stack(layout, 130, 1)[3]]
  expect_first_three_merged(shots, 4, 2, Cuts {})
}

test "the whole merge agrees with the model at any radius and softening" (
  color: Color,
  depth: Depth,
  cuts: Cuts,
  seed: u32,
) {
  set_time_limit(120s)

  // Generated numbers lean toward the small ones, so these are drawn evenly.
  var rng = random.new(seed)
  layout = Shape.all[rng.below(3)].layout(color, depth)
  shots = late_failing_stack(layout, rng.below(layout.height / 3), seed)
  expect_first_three_merged(shots, rng.below(65), rng.below(65), cuts)
}

test "the whole merge agrees with the model at the options' limits" {
  set_time_limit(120s)
  layout = each(Shape.all).layout(:gray, :bits16)
  (radius, soften) = each((0, 64), (64, 0), (64, 64))
  shots = late_failing_stack(layout, layout.height / 3, 0)
  expect_first_three_merged(shots, radius, soften, Cuts { blocks_per_strip: 1 })
}

// Shots with alpha, each of which has an empty border, an empty patch and a few empty specks.
data Ragged { is_rgb: Bool, depth: Depth, is_tall: Bool, cuts: Cuts, seed: u32 }

// The shots show slanting slices of a faint subject. `hidden` chooses the colors of empty pixels.
fn Ragged.shots(self, hidden: Int) -> List<Picture> {
  var rng = random.new(@seed), colors = random.new(hidden), shots = List<Picture>()
  (width, height) = if @is_tall { (24, 150) } else { (150, 24) }
  layout = Layout {
    width,
    height,
    color: if @is_rgb { :rgb_alpha } else { :gray_alpha },
    depth: @depth,
  }

  unit = if @depth is :bits8 { 1 } else { 256 }
  for shot in 0..1 + rng.below(4) {
    (border, left, top, side) = (rng.below(10), rng.below(width), rng.below(height), rng.below(80))
    var alpha = List<Int>()
    for pixel in 0..width * height {
      (x, y) = (pixel % width, pixel / width)
      is_empty = min(min(x, width - 1 - x), min(y, height - 1 - y)) < border
        or ((x - left).abs() < side / 2 and (y - top).abs() < side / 2)
        or rng.below(500) == 0
      alpha.push(if is_empty { 0 } else { [1, unit, 255 * unit][rng.below(3)] })
    }

    shots.push(model.painted(layout, (x, y, channel) => {
      if model.is_alpha(layout, channel) { return alpha[y * width + x] }
      if alpha[y * width + x] == 0 { return colors.below(256 * unit) }
      if (x + y) / 30 % 5 == shot { 110 * unit + rng.below(30 * unit) } else { (124 + shot) * unit }
    }))
  }

  shots
}

// The radius and the softening are small in most stacks.
fn Ragged.job(self, shots: [Picture]) -> Job {
  var rng = random.new(Int(@seed) + 1)
  limit = [5, 5, 12, 65][rng.below(4)]
  Job { ..rig.job_of(shots, rng.below(limit), rng.below(limit), @cuts), keeps_dark: true }
}

test "the map names a shot that isn't empty, wherever there is one" (stack: Ragged) {
  shots = stack.shots(0)
  for pixel, named in rig.merged(stack.job(shots)).map {
    expect model.is_empty(shots[named], pixel) == shots.all(shot => model.is_empty(shot, pixel))
  }
}

test "the colors that empty pixels hide don't change the map" (stack: Ragged) {
  expect rig.merged(stack.job(stack.shots(0))).map == rig.merged(stack.job(stack.shots(1))).map
}

test "the picture is empty just where every shot is, and shows no hidden color" (stack: Ragged) {
  (shots, others) = (stack.shots(0), stack.shots(1))
  (picture, other) = (rig.merged(stack.job(shots)).picture, rig.merged(stack.job(others)).picture)
  size = picture.layout.pixel_bytes()
  for pixel in 0..picture.bytes.size / size {
    is_empty = shots.all(shot => model.is_empty(shot, pixel))
    expect model.is_empty(picture, pixel) == is_empty
    if not is_empty {
      expect picture.bytes.chunk(pixel, size) == other.bytes.chunk(pixel, size)
    }
  }
}

test "identical shots return the same picture, with the colors that it hides" (
  stack: Ragged,
  count: ShotCount,
) {
  picture = stack.shots(0)[0]
  expect rig.merged(stack.job(List.filled(count, picture))).picture == picture
}

test "the merge of shots with empty pixels agrees with the model" (stack: Ragged) {
  shots = stack.shots(0)
  job = stack.job(shots)
  (leaders, is_confident) = wide_model.choices(shots, job.radius)
  voted = wide_model.vote(job.layout.width, leaders, is_confident)
  merged = rig.merged(job)
  expect merged.map == model.without_holes(shots, leaders, voted)
  expect merged.picture == wide_model.blend(shots, merged.map, job.soften)
}

// Some of these leave little of a shot in the picture. The shot `reference` stays as it is.
fn some_moves(count: Size, reference: Size, seed: Int) -> List<Move> {
  var rng = random.new(seed), moves = List<Move>()
  for _ in 0..count {
    most = [300, 1000, 5000][rng.below(3)]
    (dx, dy) = (rng.below(2 * most) - most, rng.below(2 * most) - most)
    moves.push(Move { dx, dy, scale: 100_000 + 10 * (rng.below(2 * most) - most) })
  }

  moves[reference] = Move {}
  moves
}

// `good` has the shots that aren't dark.
fn expect_moved_as_modeled(job: Job, shots: [Picture], good: [Shot], seed: Int) {
  moves = some_moves(shots.size, good[(good.size - 1) / 2], seed)
  merged = rig.merged(rig.with_moves(job, moves))
  placed = List.filled_by(shots.size, k => model.moved(shots[k], moves[k]))
  measured = model.scaled(good.map(shot => copy shots[shot]))
  (best, is_confident) = wide_model.choices(
    List.filled_by(good.size, k => model.moved(measured[k], moves[good[k]])),
    job.radius,
  )

  leaders = best.map(leader => good[leader])
  voted = wide_model.vote(job.layout.width, leaders, is_confident)
  expect merged.good_shots == good
  expect merged.map == model.without_holes(placed, leaders, voted)
  expect merged.picture
    == model.restored(wide_model.blend(placed, merged.map, job.soften), job.layout)

  // Aligning makes no hole.
  for pixel, named in merged.map {
    expect model.is_empty(placed[named], pixel)
      == good.all(shot => model.is_empty(placed[shot], pixel))
  }
}

test "the merge of moved shots agrees with the model, and finds dark shots before the moves" (
  color: Color,
  depth: Depth,
  soften: SmallRadius,
  cuts: Cuts,
  seed: u16,
) {
  set_time_limit(120s)
  shots = sliced_stack(color, depth, seed)
  expect_moved_as_modeled(rig.job_of(shots, 4, soften, cuts), shots, [0, 1, 2, 4], seed)
}

test "the merge of moved shots with empty pixels of their own agrees with the model" (
  stack: Ragged,
) {
  set_time_limit(120s)
  shots = stack.shots(0)
  expect_moved_as_modeled(stack.job(shots), shots, every_shot(shots.size), stack.seed)
}

// A sample in the corner is often moved out of the picture.
test "12-bit data is found before the moves" (shot: u8, value: StrayValue, cuts: Cuts, seed: u16) {
  set_time_limit(120s)
  var shots = sliced_stack(:gray, :bits16, seed).map(it => model.recolored(it, level => level >> 8))
  var bytes = shots[shot % 5].bytes
  bytes.store_be16(0, u16(value))
  shots[shot % 5] = Picture { layout: shots[0].layout, bytes }
  good = exposure.good_shots(shots.map(model_light))
  expect_moved_as_modeled(rig.job_of(shots, 4, 2, cuts), shots, good, seed)
}

// The map is compared with the one that the job gives without a backdrop, which other tests check.
// `shots` are as they're moved, and `is_confident` is the model's.
fn expect_backdrop_taken(job: Job, shots: [Picture], is_confident: [Bool], backdrop: Shot) {
  (usual, merged) = (rig.merged(job), rig.merged(Job { ..job, backdrop }))
  expect merged.map == model.with_backdrop(shots, is_confident, usual.map, backdrop)
  expect merged.picture
    == model.restored(wide_model.blend(shots, merged.map, job.soften), job.picture_layout())
}

// The shots are lit differently, and in some stacks no pixel is confident.
test "pixels that aren't confident take the backdrop, and joins are softened as usual" (
  sample: Sample,
  count: ShotCount,
  backdrop: u8,
  radius: SmallRadius,
  soften: Radius,
  cuts: Cuts,
) {
  shots = sample.shots(count)
  job = Job { ..rig.job_of(shots, radius, soften, cuts), keeps_dark: true }
  (_, is_confident) = model.choices(model.scaled(shots), radius)
  expect_backdrop_taken(job, shots, is_confident, Shot(backdrop % count))
}

test "a shot that only starts dark can be the backdrop, and a dark one changes nothing" (
  color: Color,
  is_twelve_bit: Bool,
  cuts: Cuts,
  seed: u16,
) {
  set_time_limit(120s)
  shots = if is_twelve_bit {
    sliced_stack(color, :bits16, seed).map(shot => model.recolored(shot, value => value >> 4))
  } else {
    sliced_stack(color, :bits8, seed)
  }

  job = rig.job_of(shots, 4, 2, cuts)
  expect_backdrop_taken(job, shots, model_choices(shots, 4).1, 4)
  expect rig.merged(Job { ..job, backdrop: 3 }) == rig.merged(job)
}

test "the backdrop makes no hole, even if the shots are moved" (
  stack: Ragged,
  choice: u8,
  is_moved: Bool,
) {
  set_time_limit(120s)
  var shots = stack.shots(0)
  var job = stack.job(shots)
  if is_moved {
    moves = some_moves(shots.size, (shots.size - 1) / 2, stack.seed)
    job = rig.with_moves(job, moves)
    for k, edit shot in shots { shot = model.moved(shot, moves[k]) }
  }

  backdrop = Shot(choice % shots.size)
  expect_backdrop_taken(job, shots, wide_model.choices(shots, job.radius).1, backdrop)

  picture = rig.merged(Job { ..job, backdrop }).picture
  for pixel in 0..job.layout.width * job.layout.height {
    expect model.is_empty(picture, pixel) == shots.all(shot => model.is_empty(shot, pixel))
  }
}

test "identical shots return the same picture, whichever is the backdrop" (stack: Ragged) {
  picture = stack.shots(0)[0]
  merged = rig.merged(Job { ..stack.job(List.filled(3, picture)), backdrop: 2 })
  expect merged.picture == picture and merged.map.all(shot => shot == 2)
}

test "a sharp shot is chosen up to its rim, and a duller one's rim wins nothing" (
  border: SmallBorder,
  is_sharp_first: Bool,
  is_sharp_bordered: Bool,
  seed: u32,
) {
  layout = Layout { width: 70, height: 40, color: :gray, depth: :bits8 }
  noise = model.noise(layout, seed)
  (sharp_border, dull_border) = if is_sharp_bordered { (Int(border), 0) } else { (0, Int(border)) }
  sharp = scenes.bordered(model.recolored(noise, value => 96 + value / 4), sharp_border, 255)
  dull = scenes.bordered(model.recolored(noise, value => 124 + value / 32), dull_border, 255)
  shots = if is_sharp_first { [sharp, dull] } else { [dull, sharp] }
  for pixel, named in rig.merged(Job { ..rig.job_of(shots, 4, 2), keeps_dark: true }).map {
    expect ((named == 0) == is_sharp_first) != model.is_empty(sharp, pixel)
  }
}

test "a block is blended in the first pass if all around it is confident" {
  survey = Survey.of(rig.job_of(sliced_stack(:rgb, :bits8, 0), 4, 2))
  expect survey.kept[3][1] is :blended(_)
}

test "a shot that's different when it's read again is unusable" {
  (shots, cuts) =
    (sliced_stack(:gray, :bits8, 0), Cuts { batch_size: 1, is_png: each(false, true) })
  survey = Survey.of(rig.job_of(shots, 4, 2, cuts))
  var job = rig.job_of(shots, 4, 2, cuts)
  if edit job.sources[1].origin is :held(bytes) { bytes[100] ^= 1 }
  expect render.band(
    job,
    survey,
    Winners.of(170, survey.choices),
    job.schedule.bands()[0],
  ) fails Unusable { shot: 1 }
}

// Has several workers take steps, and finishes those in any order.
fn progress_of(job: Job, workers: Size, seed: Int) -> Progress {
  orders = agenda.Orders {
    schedule: job.schedule,
    parts: steps.part_count(job.layout),
    until: job.layout.height,
    is_guessing: true,
    is_last_batch: true,
    workers,
  }

  var board = Agenda.new(
    orders,
    List.filled_by(job.sources.size, shot => Track.new(job, Shot(shot), Gauging {})),
    Progress {},
  )
  var rng = random.new(seed), scratch = Scratch.new(), outcomes = List<Done?>.filled(workers, none)
  loop {
    // The last worker is the slowest.
    edit done = outcomes[rng.below(1 + rng.below(workers))]
    match take board.next(done.take()) {
      :step(step) => done = step.run(job, edit scratch)
      :wait(_) => expect outcomes.any(other => other is not none)
      :over => return board.take_results().0
    }
  }
}

test "it doesn't matter in which order the cores finish their steps" (cuts: Cuts, seed: u32) {
  layout = Layout { width: 1030, height: 50, color: :gray, depth: :bits8 }
  job = rig.job_of(List.filled_by(3, shot => model.noise(layout, shot)), 4, 2, cuts)
  expect progress_of(job, 2 + seed % 5, seed) == progress_of(job, 1, 0)
}
