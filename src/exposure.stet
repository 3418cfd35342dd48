// Tells the good shots from the dark ones, whose flash failed.
//
// Focus spreads light around without changing how much there is. So it leaves a shot's mean
// brightness alone if the samples are linear, and its root mean square if they follow a camera's
// curve. On a small bright subject it can change the other measure a lot, so a dark shot is one
// that falls short in both.

import ./shot { Shot, is_in_order }

// The vote and the gap advice take a rise in detail of a quarter for a change of focus. So a shot
// with less than this much of the others' brightness makes them all look sharper.
const min_percent = 80

// The sum of the pixels' brightness, and of its square.
pub data Light { sum: u64 = 0, squares: u64 = 0 }

pub fn Light.add(edit self, other: Light) {
  @sum += other.sum
  @squares += other.squares
}

// Returns the shots that aren't dark, in order. `lights` has each shot's.
pub fn good_shots(lights: [Light]) -> List<Shot> {
  require lights.size > 0

  // There's always something left to merge, and it's at least half of the shots.
  claim result.size > 0 and 2 * result.size >= lights.size

  // An evenly lit stack keeps every shot, however dim it is.
  claim if is_evenly_lit(lights) { result.size == lights.size }

  // The shots are in order, and none is there twice.
  claim every shot in result { shot < lights.size }
  claim is_in_order(result)

  // A shot is kept if by either measure it has 80% of the brightest, however many are dark.
  claim every shot, light in lights {
    if is_well_lit(light, lights) { is_among(shot, result) }
  }

  // So is one that has 80% of the mean of most of the shots that are used.
  claim every shot, light in lights {
    if 2 * lights_of(result, lights).count(other => 5 * light.sum >= 4 * other.sum) > result.size {
      is_among(shot, result)
    }
  }

  // A shot is never used if it has at most 60% of the brightness of most of the shots.
  claim every shot in result {
    2 * lights.count(other => outshines(other, lights[shot])) <= lights.size
  }

  // If most shots are well lit, none is used that's dark beside most of the others that are used.
  claim if is_mostly_lit(lights) {
    every shot in result {
      2 * lights_of(result, lights).count(other => is_dark_beside(lights[shot], other))
        <= result.size
    }
  }

  // Blur lowers the squares of linear samples, so beside their median a sharp but dark shot could
  // pass.
  overall = Light {
    sum: median(lights.map(light => light.sum)),
    squares: lights.map(light => light.squares).max() else panic("there's at least one shot"),
  }

  // Two majorities overlap, so if most shots outshine one, then so does one at or below the median.
  prove 2 * lights.count(other => other.sum <= overall.sum) > lights.size
  prove every light in lights {
    if 2 * lights.count(other => outshines(other, light)) > lights.size { is_dark(light, overall) }
  }

  usual = among_good(lights, overall)
  shots = shots_not_dark(lights, usual)

  prove every light in lights {
    if is_well_lit(light, lights) { not is_dark(light, usual) }
  }

  prove if is_evenly_lit(lights) {
    every light in lights { not is_dark(light, usual) }
  }

  // The same goes for the shots that are used.
  spec used = lights_of(shots, lights)
  prove 2 * used.count(other => other.sum >= usual.sum) >= shots.size
  prove every light in lights {
    if 2 * used.count(other => 5 * light.sum >= 4 * other.sum) > shots.size {
      not is_dark(light, usual)
    }
  } by {
    near_most_is_not_dark(light, used, usual)
  }

  prove every shot in shots {
    if is_mostly_lit(lights) {
      2 * used.count(other => is_dark_beside(lights[shot], other)) <= shots.size
    }
  } by {
    prove every other in used { other.squares <= usual.squares }
    dark_beside_most_is_dark(lights[shot], used, usual)
  }

  shots
}

// Returns the rest of a stack of `count` shots.
pub fn left_out(good: [Shot], count: Size) -> List<Shot> {
  claim every shot: Shot { result.has(shot) == (shot < count and not good.has(shot)) }

  used = Set.of(good)
  List.filled_by(count, shot => Shot(shot)).filter(shot => not used.has(shot))
}

proof fn near_most_is_not_dark(light: Light, used: [Light], usual: Light) {
  require 2 * used.count(other => other.sum >= usual.sum) >= used.size
  claim if 2 * used.count(other => 5 * light.sum >= 4 * other.sum) > used.size {
    not is_dark(light, usual)
  }
}

proof fn dark_beside_most_is_dark(light: Light, used: [Light], usual: Light) {
  require every other in used { other.squares <= usual.squares }
  claim if 2 * used.count(other => other.sum <= usual.sum) > used.size
      and 2 * used.count(other => is_dark_beside(light, other)) > used.size {
    is_dark(light, usual)
  }
}

// Dark shots drag the median down. This raises it until it's that of the shots which it keeps, so
// long as those are most of the stack.
fn among_good(lights: [Light], overall: Light) -> Light {
  proved require any light in lights { light.sum == overall.sum }
  proved require 2 * lights.count(light => light.sum >= overall.sum) >= lights.size
  claim result.sum >= overall.sum and result.squares == overall.squares
  claim any light in lights { light.sum == result.sum }
  claim 2 * kept_by(result, lights).size >= lights.size
  claim 2 * kept_by(result, lights).count(light => light.sum >= result.sum)
    >= kept_by(result, lights).size
  claim if is_mostly_lit(lights) {
    2 * kept_by(result, lights).count(light => light.sum <= result.sum)
      > kept_by(result, lights).size
  }

  var usual = copy overall
  loop {
    invariant usual.sum >= overall.sum and usual.squares == overall.squares
    invariant any light in lights { light.sum == usual.sum }
    invariant 2 * lights.count(light => not is_dark(light, usual)) >= lights.size
    invariant 2 * lights.count(light => light.sum >= usual.sum)
      >= lights.count(light => not is_dark(light, usual))

    good = lights.filter(light => not is_dark(light, usual))
    raised = Light { ..usual, sum: median(good.map(light => light.sum)) }
    if raised.sum <= usual.sum { return usual }

    left = lights.count(light => not is_dark(light, raised))
    prove any light in lights { light.sum == raised.sum }
    prove lights.count(light => is_near_brightest(light, lights)) <= left
    if 2 * left <= lights.size { return usual }

    prove left <= good.size
    prove 2 * good.count(light => light.sum >= raised.sum) >= good.size
    prove good.count(light => light.sum >= raised.sum)
      <= lights.count(light => light.sum >= raised.sum)
    usual = raised
  }
}

fn shots_not_dark(lights: [Light], usual: Light) -> List<Shot> {
  claim is_in_order(result)
  claim result.size == lights.count(light => not is_dark(light, usual))
  claim lights_of(result, lights) == kept_by(usual, lights)
  claim every shot in result { shot < lights.size and not is_dark(lights[shot], usual) }
  claim every shot, light in lights { is_dark(light, usual) or is_among(shot, result) }

  var shots = List<Shot>()
  for shot, light in lights {
    if not is_dark(light, usual) { shots.push(Shot(shot)) }
  }

  shots
}

// Of two middle values, it's the higher.
fn median(values: [u64]) -> u64 {
  require values.size > 0
  claim values.has(result)
  claim 2 * values.count(value => value <= result) > values.size
  claim 2 * values.count(value => value >= result) >= values.size

  values.sorted()[values.size / 2]
}

fn is_dark(light: Light, usual: Light) -> Bool {
  100 * i128(light.sum) < min_percent * i128(usual.sum)
    and 100 * 100 * i128(light.squares) < min_percent * min_percent * i128(usual.squares)
}

spec fn is_among(shot: Int, shots: [Shot]) -> Bool {
  any other in shots { other == shot }
}

// By either measure, no shot is over a fifth darker than another.
spec fn is_evenly_lit(lights: [Light]) -> Bool {
  (every a in lights {
    every b in lights { 5 * a.sum >= 4 * b.sum }
  })
    or (every a in lights {
      every b in lights { 25 * a.squares >= 16 * b.squares }
    })
}

spec fn is_well_lit(light: Light, lights: [Light]) -> Bool {
  (every other in lights { 5 * light.sum >= 4 * other.sum })
    or (every other in lights { 25 * light.squares >= 16 * other.squares })
}

spec fn is_near_brightest(light: Light, lights: [Light]) -> Bool {
  every other in lights { 5 * light.sum >= 4 * other.sum }
}

spec fn is_mostly_lit(lights: [Light]) -> Bool {
  2 * lights.count(light => is_near_brightest(light, lights)) > lights.size
}

spec fn lights_of(shots: [Shot], lights: [Light]) -> [Light] {
  shots.map(shot => lights.get(shot) else Light {})
}

spec fn kept_by(usual: Light, lights: [Light]) -> [Light] {
  lights.filter(light => not is_dark(light, usual))
}

spec fn is_dark_beside(light: Light, other: Light) -> Bool {
  5 * light.sum < 4 * other.sum and 25 * light.squares < 16 * other.squares
}

spec fn outshines(good: Light, failed: Light) -> Bool {
  good.sum > 0
    and good.squares > 0
    and 10 * failed.sum <= 6 * good.sum
    and 100 * failed.squares <= 36 * good.squares
}
