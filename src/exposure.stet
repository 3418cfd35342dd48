// Tells the good shots from the dark ones, whose flash failed.
//
// Focus spreads light around without changing how much there is. So it leaves a shot's mean
// brightness alone if the samples are linear, and its root mean square if they follow a camera's
// curve. On a small bright subject it can change the other measure a lot, so a dark shot is one
// that falls short in both.

import ./contest { Shot }

// The vote and the gap advice take a rise in detail of a quarter for a change of focus. So a shot
// with less than this much of the others' brightness makes them all look sharper.
const min_percent = 80

// The sum of the pixels' brightness, and of its square.
pub data Light { sum: u64 = 0, squares: u64 = 0 }

pub fn Light.add(edit self, other: Light) {
  @sum += other.sum
  @squares += other.squares
}

// Returns the shots that aren't dark, in order. `lights` has each shot's.
pub fn good_shots(lights: [Light]) -> List<Shot> {
  require lights.size > 0

  // There's always something left to merge.
  claim result.size > 0

  // An evenly lit stack keeps every shot, however dim it is.
  claim if is_evenly_lit(lights) { result.size == lights.size }

  // A shot is never used if it has at most 60% of the brightness of most of the shots.
  claim every shot in result {
    2 * lights.count(other => outshines(other, lights[shot])) <= lights.size
  }

  // Blur lowers the squares of linear samples, so beside their median a sharp but dark shot could
  // pass.
  usual = Light {
    sum: median(lights.map(light => light.sum)),
    squares: lights.map(light => light.squares).max() else panic("there's at least one shot"),
  }

  // Two majorities overlap, so if most shots outshine one, then so does one at or below the median.
  prove 2 * lights.count(other => other.sum <= usual.sum) > lights.size
  prove every light in lights {
    if 2 * lights.count(other => outshines(other, light)) > lights.size { is_dark(light, usual) }
  }

  List.filled_by(lights.size, k => Shot(k)).filter(shot => not is_dark(lights[shot], usual))
}

// Of two middle values, it's the higher.
fn median(values: [u64]) -> u64 {
  require values.size > 0
  claim values.has(result)
  claim 2 * values.count(value => value <= result) > values.size

  values.sorted()[values.size / 2]
}

fn is_dark(light: Light, usual: Light) -> Bool {
  100 * i128(light.sum) < min_percent * i128(usual.sum)
    and 100 * 100 * i128(light.squares) < min_percent * min_percent * i128(usual.squares)
}

// By either measure, no shot is over a fifth darker than another.
spec fn is_evenly_lit(lights: [Light]) -> Bool {
  (every a in lights {
    every b in lights { 5 * a.sum >= 4 * b.sum }
  })
    or (every a in lights {
      every b in lights { 25 * a.squares >= 16 * b.squares }
    })
}

spec fn outshines(good: Light, failed: Light) -> Bool {
  good.sum > 0
    and good.squares > 0
    and 10 * failed.sum <= 6 * good.sum
    and 100 * failed.squares <= 36 * good.squares
}
