// Tells the good shots from the dark ones, whose flash failed.
//
// Focus spreads light around without changing how much there is. So it leaves a shot's mean
// brightness alone if the samples are linear, and its root mean square if they follow a camera's
// curve. On a small bright subject it can change the other measure a lot, so a dark shot is one
// that falls short in both.

import ./contest { Shot, is_in_order }

// The vote and the gap advice take a rise in detail of a quarter for a change of focus. So a shot
// with less than this much of the others' brightness makes them all look sharper.
const min_percent = 80

// The sum of the pixels' brightness, and of its square.
pub data Light { sum: u64 = 0, squares: u64 = 0 }

pub fn Light.add(edit self, other: Light) {
  @sum += other.sum
  @squares += other.squares
}

// Returns the shots that aren't dark, in order. `lights` has each shot's.
pub fn good_shots(lights: [Light]) -> List<Shot> {
  require lights.size > 0

  // There's always something left to merge.
  claim result.size > 0

  // An evenly lit stack keeps every shot, however dim it is.
  claim if is_evenly_lit(lights) { result.size == lights.size }

  // The shots are in order, and none is there twice.
  claim every shot in result { shot < lights.size }
  claim is_in_order(result)

  // A shot is kept if by either measure it has 80% of the brightest, however many are dark.
  claim every shot, light in lights {
    if is_well_lit(light, lights) { is_among(shot, result) }
  }

  // So is one that has 80% of the mean of most of the shots, however bright the rest are.
  claim every shot, light in lights {
    if 2 * lights.count(other => 5 * light.sum >= 4 * other.sum) > lights.size {
      is_among(shot, result)
    }
  }

  // A shot is never used if it has at most 60% of the brightness of most of the shots.
  claim every shot in result {
    2 * lights.count(other => outshines(other, lights[shot])) <= lights.size
  }

  // However many were left out, no shot is used that's dark beside most of the others that are.
  claim every shot in result {
    2 * result.count(other => is_dark_beside(lights[shot], lights[other])) <= result.size
  }

  // Blur lowers the squares of linear samples, so beside their median a sharp but dark shot could
  // pass.
  usual = Light {
    sum: median(lights.map(light => light.sum)),
    squares: lights.map(light => light.squares).max() else panic("there's at least one shot"),
  }

  // Two majorities overlap, so if most shots outshine one, then so does one at or below the median.
  prove 2 * lights.count(other => other.sum <= usual.sum) > lights.size
  prove every light in lights {
    if 2 * lights.count(other => outshines(other, light)) > lights.size { is_dark(light, usual) }
  }

  // Likewise, if it's nearly as bright as most, then one of those is at or above the median.
  prove 2 * lights.count(other => other.sum >= usual.sum) >= lights.size
  prove every light in lights {
    if 2 * lights.count(other => 5 * light.sum >= 4 * other.sum) > lights.size {
      not is_dark(light, usual)
    }
  }

  shots_not_dark(lights, usual)
}

fn shots_not_dark(lights: [Light], usual: Light) -> List<Shot> {
  claim is_in_order(result)
  claim result.size == lights.count(light => not is_dark(light, usual))
  claim every shot in result { shot < lights.size and not is_dark(lights[shot], usual) }
  claim every shot, light in lights { is_dark(light, usual) or is_among(shot, result) }

  var shots = List<Shot>()
  for shot, light in lights {
    if not is_dark(light, usual) { shots.push(Shot(shot)) }
  }

  shots
}

// Of two middle values, it's the higher.
fn median(values: [u64]) -> u64 {
  require values.size > 0
  claim values.has(result)
  claim 2 * values.count(value => value <= result) > values.size
  claim 2 * values.count(value => value >= result) >= values.size

  values.sorted()[values.size / 2]
}

fn is_dark(light: Light, usual: Light) -> Bool {
  100 * i128(light.sum) < min_percent * i128(usual.sum)
    and 100 * 100 * i128(light.squares) < min_percent * min_percent * i128(usual.squares)
}

spec fn is_among(shot: Int, shots: [Shot]) -> Bool {
  any other in shots { other == shot }
}

// By either measure, no shot is over a fifth darker than another.
spec fn is_evenly_lit(lights: [Light]) -> Bool {
  (every a in lights {
    every b in lights { 5 * a.sum >= 4 * b.sum }
  })
    or (every a in lights {
      every b in lights { 25 * a.squares >= 16 * b.squares }
    })
}

spec fn is_well_lit(light: Light, lights: [Light]) -> Bool {
  (every other in lights { 5 * light.sum >= 4 * other.sum })
    or (every other in lights { 25 * light.squares >= 16 * other.squares })
}

spec fn is_dark_beside(light: Light, other: Light) -> Bool {
  5 * light.sum < 4 * other.sum and 25 * light.squares < 16 * other.squares
}

spec fn outshines(good: Light, failed: Light) -> Bool {
  good.sum > 0
    and good.squares > 0
    and 10 * failed.sum <= 6 * good.sum
    and 100 * failed.squares <= 36 * good.squares
}
