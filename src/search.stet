// Finds how two shots lie, by trying every shift and scale on a few patches.

import parallel
import ./fit { Estimate, Leeway, Patch, whole }
import ./picture { Layout }
import ./pyramid { Plane, or_zero, patch_size }

// Neighbors may differ by 5% of the shorter side, and by 2% in scale. These have a margin, since a
// move's shift is also scaled by the moves before it.
const shift_share = 0.06
const scale_share = 0.03

// The leeway adds up for shots that are further apart, as far as this.
pub const most_apart = 4

// `apart` is 1 for neighbors.
pub fn leeway_of(layout: Layout, apart: Size) -> Leeway {
  steps = F64(min(apart, most_apart))
  Leeway {
    shift: steps * shift_share * F64(min(layout.width, layout.height)) + 1.0,
    scale: steps * scale_share,
  }
}

// Unrelated shots seldom have this much agreement in any plane.
const least_agreement = 6.0

// Returns none if they can't be matched. Blur leaves only the coarse planes alike, and a small
// subject only shows in the fine, so each plane gets to propose.
pub fn find(first: [Plane], second: [Plane], leeway: Leeway) -> Estimate? {
  var found = List<(Estimate, F64)>()
  for level, plane in reverse first {
    rough = propose(plane, second[level], leeway) else continue
    if found.any(((known, _)) => rough.is_near(known, plane)) { continue }

    estimate = fit.refine(first[..=level], second[..=level], rough.estimate, leeway) else continue
    agreements = List.filled_by(first.size, k => fit.agreement(first[k], second[k], estimate))
    if agreements.any(agreement => agreement >= least_agreement) {
      found.push((estimate, agreements.sum()))
    }
  }

  found.max_by(((_, agreement)) => agreement)?.0
}

// It's only good to about a pixel of its plane, and only near the patches that it goes by.
data Proposal { estimate: Estimate, strongest: Patch }

fn Proposal.is_near(self, other: Estimate, plane: Plane) -> Bool {
  (x, y) = @strongest.middle()
  (@estimate.x_in(plane, x) - other.x_in(plane, x)).abs() < 1.5
    and (@estimate.y_in(plane, y) - other.y_in(plane, y)).abs() < 1.5
}

// A plane gets as many patches as this many multiplications allow, or is passed over.
const budget = 120_000_000
const fewest_patches = 3
const most_patches = 32

// With so few patches, the faint ones have to be kept from drowning a small subject's.
const faintest_share = 0.05

// Of two places that match about as well, the nearer is preferred by up to this much.
const nearness = 0.03

fn propose(first: Plane, second: Plane, leeway: Leeway) -> Proposal? {
  shift = whole(leeway.shift / F64(first.step)) + 1
  reach_x = shift + whole(leeway.scale * (first.center_x + F64(patch_size))) + 1
  reach_y = shift + whole(leeway.scale * (first.center_y + F64(patch_size))) + 1
  count = budget / (patch_size * patch_size) / (2 * reach_x + 1) / (2 * reach_y + 1)
  if count < fewest_patches { return none }

  patches = fit.pick(first.energies, min(count, most_patches), patch => patch.energy)
  least = fit.least_energy(patches, faintest_share)
  surfaces =
    parallel.map(patches, patch => likenesses(first, second, patch, reach_x, reach_y, F32(least)))
  offsets =
    patches.map(patch => (patch.middle().0 - first.center_x, patch.middle().1 - first.center_y))

  // From one scale to the next, no patch moves by more than a pixel.
  farthest = try offsets.map(((x, y)) => max(x.abs(), y.abs())).max_by(distance => distance)
  (steps, side) = (whole(leeway.scale * farthest) + 1, 2 * shift + 1)
  var best: Estimate? = none, best_score = 0.0, scores = List<F32>.filled(side * side, 0.0)
  for step in -steps..=steps {
    share = F64(step) / F64(steps)
    scores.fill(0.0)
    for k, (x, y) in offsets {
      left = reach_x - shift + whole(share * leeway.scale * x + 0.5)
      top = reach_y - shift + whole(share * leeway.scale * y + 0.5)
      add_square(surfaces[k], top * (2 * reach_x + 1) + left, 2 * reach_x + 1, side, edit scores)
    }

    for at, sum in scores {
      if F64(sum) <= best_score { continue }

      (dx, dy) = (F64(at % side - shift), F64(at / side - shift))
      distance = (dx * dx + dy * dy) / F64(shift * shift) + share * share
      score = F64(sum) * (1.0 - nearness * distance)
      if score > best_score {
        best_score = score
        best = Estimate {
          dx: dx * F64(first.step),
          dy: dy * F64(first.step),
          scale: 1.0 + share * leeway.scale,
        }
      }
    }
  }

  Proposal { estimate: try best, strongest: patches[0] }
}

simd fn add_square(values: [F32], start: Size, stride: Size, side: Size, edit sums: [F32]) {
  for y in 0..side {
    row = values[start + y * stride..][..side]
    edit out = sums.chunk(y, side)
    for x in 0..side { out[x] += row[x] }
  }
}

const lanes = 32

// How alike the patch is to the second plane at each offset within reach, row by row.
simd fn likenesses(
  first: Plane,
  second: Plane,
  patch: Patch,
  reach_x: Size,
  reach_y: Size,
  least: F32,
) -> List<F32> {
  (width, height) = (2 * reach_x + 1, 2 * reach_y + 1)
  stride = width.round_up(lanes) + patch_size
  pattern = cut(first, patch.left, patch.top, patch_size, patch_size)
  around = cut(second, patch.left - reach_x, patch.top - reach_y, stride, height + patch_size)
  energy = F32(patch.energy) + least
  var found = List<F32>(), columns = List<F32>.filled(stride, 0.0)
  for y in 0..height {
    columns.fill(0.0)
    for j in 0..patch_size {
      row = around.chunk(y + j, stride)
      for x in 0..stride { columns[x] += row[x] * row[x] }
    }

    for left in 0..width by lanes {
      var products = [F32(0.0); lanes], energies = [least; lanes]
      for j in 0..patch_size {
        row = around[(y + j) * stride + left..][..lanes + patch_size]
        for i, value in pattern.chunk(j, patch_size) {
          for k in 0..lanes { products[k] += value * row[i + k] }
        }

        part = columns[left + j..][..lanes]
        for k in 0..lanes { energies[k] += part[k] }
      }

      // Squaring has one close match outweigh several loose ones.
      for k in 0..lanes { products[k] *= products[k].abs() / (energy * energies[k]) }
      found.extend(products[..min(lanes, width - left)])
    }
  }

  found
}

// Detail is 0 on average, so that stands for whatever isn't known.
fn cut(plane: Plane, left: Int, top: Int, width: Size, height: Size) -> List<F32> {
  var values = List<F32>()
  values.reserve(width * height)
  for y in top..top + height {
    for x in left..left + width { values.push(or_zero(plane.detail.at(x, y))) }
  }

  values
}
