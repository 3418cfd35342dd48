// The two things that the gap advice measures in a tile, and how far noise leaves each in doubt.

import ./tiles { Reading }

// From shot to shot, what noise adds to a tile varies by up to about this share of its fine detail.
// The change that this makes to a measure is its swing.
const swing_share = 0.1

// How many swings of noise to allow for.
pub table Margin | swings: F64 {
  pooled         | 1.0 / 3.0  // what's left once a tile has gone by its neighbors
  usual          | 1.0
  strict         | 2.0  // where a few tiles have to show something by themselves
}

// A tile's detail in each shot, at both scales together, less the noise. It's 0 in a shot that has
// no reading. The `best` shot has the most.
pub type Strengths { pub readonly by_shot: List<F64>, pub readonly best: Size, swing: F64 }

// `noise_in` gives the fine detail that noise adds to the tile in a shot.
pub fn Strengths.new(take by_shot: List<F64>, noise_in: fn(Size) -> F64) -> Strengths {
  best = strongest_shot(by_shot)
  Strengths { by_shot, best, swing: swing_share * noise_in(best) }
}

fn strongest_shot(by_shot: [F64]) -> Size {
  by_shot.find_max_by(strength => strength) else panic("there's at least one shot")
}

// How much noise may have changed any one of them by.
pub fn Strengths.doubt(self, margin: Margin) -> F64 { margin.swings * @swing }

// Returns strengths that rise and fall as `shape` does, as far as that changes none of these by
// more than `leeway`. They may have another best shot.
pub fn Strengths.following(self, shape: [F64], leeway: F64) -> Strengths {
  scale = @by_shot.sum() / shape.sum()
  by_shot = List.filled_by(shape.size, shot => {
    (scale * shape[shot]).clamp(@by_shot[shot] - leeway, @by_shot[shot] + leeway)
  })

  best = strongest_shot(by_shot)
  Strengths { by_shot, best, swing: @swing }
}

// A tile's fine detail, less the noise, as a share of its coarse. Noise and detail are independent,
// so it's their squares that add, and the swing is that of the square.
pub type Crispness { pub readonly value: F64, squared_swing: F64 }

// `noise` is the fine detail that noise adds to the reading.
pub fn Crispness.of(reading: Reading, noise: F64) -> Crispness {
  Reading { fine, coarse } = reading
  Crispness {
    value: max(fine * fine - noise * noise, 0.0).sqrt() / coarse,
    squared_swing: swing_share * (noise / coarse).powi(2),
  }
}

fn Crispness.squared_doubt(self, margin: Margin) -> F64 { margin.swings * @squared_swing }

pub fn Crispness.least(self, margin: Margin) -> F64 {
  max(@value.powi(2) - @squared_doubt(margin), 0.0).sqrt()
}

pub fn Crispness.most(self, margin: Margin) -> F64 {
  (@value.powi(2) + @squared_doubt(margin)).sqrt()
}

// Whether the tile is so faint that noise could hide all of this much crispness.
pub fn Crispness.could_hide(self, amount: F64, margin: Margin) -> Bool {
  @squared_doubt(margin) >= amount * amount
}

// Returns the nearest to `target` that noise allows.
pub fn Crispness.toward(self, target: F64) -> Crispness {
  Crispness { ..self, value: target.clamp(@least(:usual), @most(:usual)) }
}
