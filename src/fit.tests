import random
import ./model
import ./picture { Layout, Picture }
import ./scenes

const leeway = Leeway { shift: 8.0, scale: 0.03 }

fn view(focus: Int, seed: Int, moved: Estimate) -> List<Plane> {
  shot = scenes.shoot_columns([focus], 2, 128, seed)[0]
  pyramid.planes_of(scenes.framed(shot, 200, 100, moved))
}

test "a rough estimate is refined to a small part of a pixel" (seed: u32) {
  var rng = random.new(seed)
  (dx, dy) = (4.0 * rng.float() - 2.0, 4.0 * rng.float() - 2.0)
  truth = Estimate { dx, dy, scale: 0.98 + 0.04 * rng.float() }
  (first, second) = (view(200, seed, Estimate {}), view(250, seed, truth))
  found = refine(first, second, Estimate {}, leeway) else panic("they share detail")
  expect scenes.disagreement(found, truth, 100.0, 50.0) < 0.3
  expect agreement(first[0], second[0], found) > 20.0
}

test "unrelated shots agree no more than chance would have them" (seed: u32) {
  (first, second) = (view(200, seed, Estimate {}), view(200, Int(seed) + 9, Estimate {}))
  for level, plane in first { expect agreement(plane, second[level], Estimate {}) < 5.0 }
}

test "an estimate isn't changed along stripes" {
  layout = Layout { width: 128, height: 100, color: :gray, depth: :bits8 }
  shades = model.noise(layout, 1).bytes
  stripes: Picture = model.painted(layout, (x, _, _) => shades[x / 3])
  first = pyramid.planes_of(scenes.framed(stripes, 100, 64, Estimate {}))
  second = pyramid.planes_of(scenes.framed(stripes, 100, 64, Estimate { dx: 1.0, dy: 3.0 }))
  found = refine(first, second, Estimate {}, leeway) else panic("they share detail")
  expect scenes.disagreement(found, Estimate { dx: 1.0 }, 50.0, 32.0) < 0.1
}

test "one estimate goes on from another" {
  first = Estimate { dx: 4.0, dy: -2.0, scale: 2.0 }
  expect first.then(Estimate { dx: 1.0, dy: 3.0, scale: 0.5 })
    == Estimate { dx: 3.0, dy: 2.0, scale: 1.0 }
}

test "a faint part of the plane still has a patch picked" {
  energies = Grid { width: 8, height: 8, values: List.filled_by(64, at => F32(64 - at)) }
  picked = pick(energies, 8, patch => patch.energy).map(patch => patch.energy)
  expect picked == [64.0, 63.0, 62.0, 61.0, 59.0, 24.0, 19.0]
}
