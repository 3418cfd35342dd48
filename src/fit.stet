// Improves a rough estimate of how two shots lie, and says how well they then agree.
//
// It compares patches of their detail, from the coarse planes to the fine. A patch counts for more
// the more alike it is in both, so most of the say goes to those that are equally in focus.

import parallel
import ./pyramid { Grid, Plane, patch_size }

// What's at x, y from the center of one shot is at scale * x + dx, scale * y + dy in another.
pub data Estimate { dx: F64 = 0.0, dy: F64 = 0.0, scale: F64 = 1.0 }

// `next` goes on from the shot that this one leads to.
pub fn Estimate.then(self, next: Estimate) -> Estimate {
  Estimate {
    dx: next.scale * @dx + next.dx,
    dy: next.scale * @dy + next.dy,
    scale: next.scale * @scale,
  }
}

// These are in the plane's own pixels.
pub fn Estimate.x_in(self, plane: Plane, x: F64) -> F64 {
  plane.center_x + @scale * (x - plane.center_x) + @dx / F64(plane.step)
}

pub fn Estimate.y_in(self, plane: Plane, y: F64) -> F64 {
  plane.center_y + @scale * (y - plane.center_y) + @dy / F64(plane.step)
}

// How far apart two shots may be: a shift in pixels each way, and a change of scale.
pub data Leeway { shift: F64, scale: F64 }

// A patch, by its first pixel.
pub data Patch { left: Int, top: Int, energy: F64 }

pub fn Patch.middle(self) -> (F64, F64) {
  (F64(@left) + F64(patch_size - 1) / 2.0, F64(@top) + F64(patch_size - 1) / 2.0)
}

// Returns up to `count` patches, with the most energy first. Half are the best of all, which finds
// a small subject. The rest are the best in each part of the plane, which shows the scale.
pub fn pick(energies: Grid, count: Size, weigh: fn(Patch) -> F64) -> List<Patch> {
  var all = List<Patch>()
  for at, energy in energies.values {
    (left, top) = (at % energies.width * patch_size, at / energies.width * patch_size)
    weighed = weigh(Patch { left, top, energy })
    if weighed > 0.0 { all.push(Patch { left, top, energy: weighed }) }
  }

  all.sort_by(patch => -patch.energy)
  side = patch_size * ((2 * energies.values.size).ceil_div(count).isqrt() + 1)
  var picked = List<Patch>(), parts = Set<(Int, Int)>()
  for patch in all {
    is_first_in_part = parts.add((patch.left / side, patch.top / side))
    if is_first_in_part or 2 * picked.size < count or all.size <= count { picked.push(patch) }
    if picked.size == count { break }
  }

  picked
}

const patches_per_plane = 256
const patch_area = F64(patch_size * patch_size)

fn shared_patches(first: Plane, second: Plane, estimate: Estimate) -> List<Patch> {
  pick(first.energies, patches_per_plane, patch => {
    (x, y) = patch.middle()
    other = second.energies.at(
      whole(estimate.x_in(first, x)).floor_div(patch_size),
      whole(estimate.y_in(first, y)).floor_div(patch_size),
    )

    (patch.energy * F64(pyramid.or_zero(other))).sqrt()
  })
}

pub fn whole(position: F64) -> Int {
  position.floor().to_int() else panic("an estimate stays near the picture")
}

// Detail that's fainter than these may only be the steps between levels, or the grain of a
// backdrop. The first is for each pixel, and the second is a share of the strongest patch's energy.
const faintest = 0.02
const faintest_share = 0.003

pub fn least_energy(patches: [Patch], share: F64) -> F64 {
  faintest * patch_area + share * (patches.first()?.energy else 0.0)
}

// These are in the order dx, dy, scale.
type Triple = [F64; 3]

// What's known of the three numbers. `firmness` is the inverse of their covariance, and `pull` is
// that times the change which they call for.
data Knowledge { firmness: [Triple; 3] = [[0.0; 3]; 3], pull: Triple = [0.0; 3] }

fn Knowledge.add(edit self, other: Knowledge, weight: F64) {
  for i in 0..3 {
    @pull[i] += weight * other.pull[i]
    for j in 0..3 { @firmness[i][j] += weight * other.firmness[i][j] }
  }
}

fn dot(a: Triple, b: Triple) -> F64 { a[0] * b[0] + a[1] * b[1] + a[2] * b[2] }

fn cross(a: Triple, b: Triple) -> Triple {
  [a[1] * b[2] - a[2] * b[1], a[2] * b[0] - a[0] * b[2], a[0] * b[1] - a[1] * b[0]]
}

// Returns what has to be multiplied by the firmness to give `pull`.
fn Knowledge.solve(self, pull: Triple) -> Triple {
  (a, b, c) = (@firmness[0], @firmness[1], @firmness[2])
  volume = dot(a, cross(b, c))
  [
    dot(pull, cross(b, c)) / volume,
    dot(pull, cross(c, a)) / volume,
    dot(pull, cross(a, b)) / volume,
  ]
}

// The same knowledge, once the estimate has changed by this much.
fn Knowledge.after(self, change: Triple) -> Knowledge {
  var pull = @pull
  for i in 0..3 { pull[i] -= dot(@firmness[i], change) }
  Knowledge { ..self, pull }
}

fn Estimate.plus(self, change: Triple, share: F64 = 1.0) -> Estimate {
  Estimate {
    dx: @dx + share * change[0],
    dy: @dy + share * change[1],
    scale: @scale + share * change[2],
  }
}

// A patch has a border of one pixel here, for its slopes.
const bordered = patch_size + 2
type Samples = [F32; bordered * bordered]

fn samples_of(plane: Plane, patch: Patch, estimate: Estimate) -> Samples {
  var samples = [F32(0.0); bordered * bordered], columns = [(0, F32(0.0)); bordered]
  for i in 0..bordered {
    columns[i] = split(estimate.x_in(plane, F64(patch.left - 1 + i)))
  }

  for j in 0..bordered {
    (y, down) = split(estimate.y_in(plane, F64(patch.top - 1 + j)))
    for i, (x, across) in columns {
      upper = between(plane.detail.at(x, y), plane.detail.at(x + 1, y), across)
      lower = between(plane.detail.at(x, y + 1), plane.detail.at(x + 1, y + 1), across)
      samples[j * bordered + i] = between(upper, lower, down)
    }
  }

  samples
}

fn split(position: F64) -> (Int, F32) { (whole(position), F32(position - position.floor())) }

inline fn between(first: F32, second: F32, share: F32) -> F32 {
  if share == 0.0 { first } else { first + share * (second - first) }
}

// `likeness` is the correlation of a patch's detail in two shots. `freedom` is about how many
// independent values that's from.
data Comparison { energy: F64, likeness: F64, freedom: F64, knowledge: Knowledge }

// Returns none if too little of the patch is known in both.
fn compare(
  first: Plane,
  second: Plane,
  patch: Patch,
  estimate: Estimate,
  least: F64,
) -> Comparison? {
  (a, b) = (samples_of(first, patch, Estimate {}), samples_of(second, patch, estimate))
  var known = List<Size>(), sum_a = 0.0, sum_b = 0.0, aa = 0.0, bb = 0.0, ab = 0.0
  known.reserve(patch_size * patch_size)
  for j in 1..=patch_size {
    for at in j * bordered + 1..=j * bordered + patch_size {
      (slope_a, slope_b) = (slope(a, at), slope(b, at))
      if (F64(a[at] + b[at]) + slope_a.0 + slope_a.1 + slope_b.0 + slope_b.1).is_nan() { continue }

      known.push(at)
      (p, q) = (F64(a[at]), F64(b[at]))
      (sum_a, sum_b, aa, bb, ab) = (sum_a + p, sum_b + q, aa + p * p, bb + q * q, ab + p * q)
    }
  }

  if 8 * known.size < patch_size * patch_size { return none }

  count = F64(known.size)
  (mean_a, mean_b, floor) = (sum_a / count, sum_b / count, least * count / patch_area)
  (energy_a, energy_b) = (aa - sum_a * mean_a + floor, bb - sum_b * mean_b + floor)
  (unit_a, unit_b) = (1.0 / energy_a.sqrt(), 1.0 / energy_b.sqrt())
  var knowledge = Knowledge {}
  for at in known {
    (slope_a, slope_b) = (slope(a, at), slope(b, at))
    across = (unit_a * slope_a.0 + unit_b * slope_b.0) / 2.0
    down = (unit_a * slope_a.1 + unit_b * slope_b.1) / 2.0
    x = F64(patch.left - 1 + at % bordered) - first.center_x
    y = F64(patch.top - 1 + at / bordered) - first.center_y
    effect = [across / F64(first.step), down / F64(first.step), across * x + down * y]
    error = unit_a * (F64(a[at]) - mean_a) - unit_b * (F64(b[at]) - mean_b)
    for i in 0..3 {
      knowledge.pull[i] += effect[i] * error
      for j in 0..3 { knowledge.firmness[i][j] += effect[i] * effect[j] }
    }
  }

  // Smooth detail has fewer independent values than fine.
  steepness = (knowledge.firmness[0][0] + knowledge.firmness[1][1]) * F64(first.step * first.step)
  Comparison {
    energy: max(energy_a, energy_b),
    likeness: (ab - sum_a * mean_b) * unit_a * unit_b,
    freedom: count * steepness / 5.0,
    knowledge,
  }
}

inline fn slope(samples: Samples, at: Size) -> (F64, F64) {
  (
    F64(samples[at + 1] - samples[at - 1]) / 2.0,
    F64(samples[at + bordered] - samples[at - bordered]) / 2.0,
  )
}

// Noise alone is seldom this alike.
const least_likeness = 0.5

// No patch is trusted more than one that's this alike.
const most_likeness = 0.99

fn Comparison.weight(self) -> F64 {
  likeness = @likeness.clamp(least_likeness, most_likeness)
  @freedom * (likeness - least_likeness) / (1.0 - likeness)
}

fn compare_all(
  first: Plane,
  second: Plane,
  patches: [Patch],
  estimate: Estimate,
) -> List<Comparison> {
  least = least_energy(patches, faintest_share)
  parallel
    .map(patches, patch => compare(first, second, patch, estimate, least))
    .filter_map(compared => compared)
}

const most_rounds = 8

// A plane is left once a round moves nothing by more than this many of its pixels.
const settled = 0.02

// `rough` has to be within about a pixel of the last of these planes. Returns none if the estimate
// strays far beyond the leeway.
pub fn refine(first: [Plane], second: [Plane], rough: Estimate, leeway: Leeway) -> Estimate? {
  var estimate = rough, known = prior(leeway).after([rough.dx, rough.dy, rough.scale - 1.0])
  for level, plane in reverse first {
    patches = shared_patches(plane, second[level], estimate)
    for round in 1..=most_rounds {
      var total = copy known
      for compared in compare_all(plane, second[level], patches, estimate) {
        total.add(compared.knowledge, compared.weight())
      }

      change = total.solve(total.pull)
      estimate = estimate.plus(change)
      if not leeway.allows(estimate) { return none }

      shift = max(change[0].abs(), change[1].abs()) / F64(plane.step)
      growth = change[2].abs() * max(plane.center_x, plane.center_y)
      if shift + growth < settled or round == most_rounds {
        known = total.after(change)
        break
      }

      known = known.after(change)
    }
  }

  without_doubtful_scale(estimate, known)
}

// On a small subject the scale is hard to tell, and a slight error would move the rest of the frame
// a long way. So a change has to be this many standard deviations to be believed.
const least_growth = 2.5

fn without_doubtful_scale(estimate: Estimate, known: Knowledge) -> Estimate {
  (growth, doubt) = (estimate.scale - 1.0, known.solve([0.0, 0.0, 1.0]))
  is_doubtful = growth.abs() < least_growth * doubt[2].sqrt()
  if is_doubtful { estimate.plus(doubt, -growth / doubt[2]) } else { estimate }
}

// Where the detail says nothing, as along stripes, this keeps the shots as they are.
fn prior(leeway: Leeway) -> Knowledge {
  (shift, scale) = (1.0 / leeway.shift.powi(2), 1.0 / leeway.scale.powi(2))
  Knowledge { firmness: [[shift, 0.0, 0.0], [0.0, shift, 0.0], [0.0, 0.0, scale]] }
}

fn Leeway.allows(self, estimate: Estimate) -> Bool {
  estimate.dx.abs() < 2.0 * @shift
    and estimate.dy.abs() < 2.0 * @shift
    and (estimate.scale - 1.0).abs() < 2.0 * @scale
}

// How much more alike two planes are than chance would make them, in standard deviations. Strong
// patches count for more, or the grain of a backdrop could outvote a small subject.
pub fn agreement(first: Plane, second: Plane, estimate: Estimate) -> F64 {
  var sum = 0.0, squares = 0.0
  for compared in compare_all(first, second, shared_patches(first, second, estimate), estimate) {
    likeness = compared.likeness.clamp(-most_likeness, most_likeness)
    sum += compared.energy * likeness.atanh() * compared.freedom.sqrt()
    squares += compared.energy * compared.energy
  }

  if squares > 0.0 { sum / squares.sqrt() } else { 0.0 }
}
