// A pretend camera for the gap advice, whose subjects are textured with waves. A step of 1 in focus
// is a pixel of blur, which is a Gaussian's deviation of half a pixel.
import random
import ./picture { Layout, Picture }

// `gain` is how bright the flash was.
pub data Take { focus: F64, gain: F64 = 1.0 }

// Reads a list such as "0 2x1.08 4", which has each focus, and any gain after an x.
pub fn takes(list: Str) -> List<Take> {
  list.words().map(word => {
    (focus, gain) = word.cut('x')
    Take { focus: number(focus), gain: number(gain else "1") }
  })
}

fn number(text: Str) -> F64 { text.to_float() else panic("it isn't a number") }

// The slope's depth rises from 0 to 32. The cards are flat, and lie side by side at these depths.
pub type Subject = slope | cards(List<F64>)

// `noise` is a deviation in 8-bit levels. It may follow the flash, or be the same in every shot.
// `backdrop` is the shade of 256 plain rows below the subject.
pub data Camera {
  noise: F64 = 0.0,
  is_noise_lit: Bool = false,
  backdrop: F64? = none,
  seed: Int = 1,
}

pub fn Camera.shoot(self, subject: Subject, stack: [Take]) -> List<Picture> {
  var rng = random.new(@seed), shots = List<Picture>()
  for Take { focus, gain } in stack {
    (width, shades) = match subject {
      :slope => (slope_width, slope(focus))
      :cards(depths) => (card_side * depths.size, cards(depths, focus))
    }

    noise = if @is_noise_lit { gain * @noise } else { @noise }
    below: List<F64> = if @backdrop is some(shade) { List.filled(256 * width, shade) } else { [] }
    bytes = (shades + below).map(shade => {
      u8((gain * shade + noise * bell(edit rng)).round().to_int_clamped(0, 255))
    })

    layout = Layout { width, height: bytes.size / width, color: :gray, depth: :bits8 }
    shots.push(Picture { layout, bytes })
  }

  shots
}

// This is close to a normal distribution with a deviation of 1.
fn bell(edit rng: random.Rng) -> F64 {
  bits = rng.below(1 << 24)
  (F64((bits & 255) + ((bits >> 8) & 255) + (bits >> 16)) - 382.5) / 128.0
}

// What a blur of this deviation leaves of a wave.
fn fade(pitch: F64, blur: F64) -> F64 { (-(pitch * blur).powi(2) / 2.0).exp() }

const slope_width = 1024

fn slope(focus: F64) -> List<F64> {
  var shades = List.filled(slope_width * 128, 110.0)
  for pitch in [1.3, 0.8, 0.5, 0.3, 0.2] {
    wave = List.filled_by(slope_width, at => (pitch * F64(at)).sin())
    heights = List.filled_by(slope_width, x => 9.0 * fade(pitch, (F64(x) / 32.0 - focus) / 2.0))
    for at, edit shade in shades {
      shade += heights[at % slope_width] * (wave[at % slope_width] + wave[at / slope_width])
    }
  }

  shades
}

// Each card has a margin of 40 pixels, in which the shade is 200.
const card_side = 256

fn cards(depths: [F64], focus: F64) -> List<F64> {
  profiles = depths.map(depth => profile((0.25 + ((depth - focus) / 2.0).powi(2)).sqrt()))
  var shades = List<F64>()
  for y in 0..card_side {
    for card in profiles {
      for (cover, wave) in card {
        shades.push(200.0 + cover * card[y].0 * (6.0 * (wave + card[y].1) - 100.0))
      }
    }
  }

  shades
}

// Across a blurred card, how much of each pixel it covers, and the height of its waves there.
fn profile(blur: F64) -> List<(F64, F64)> {
  List.filled_by(card_side, at => {
    x = F64(at)
    cover = ((0.85 * (x - 40.0) / blur).tanh() - (0.85 * (x - 216.0) / blur).tanh()) / 2.0
    (cover, [1.9, 1.3, 0.8, 0.5, 0.3, 0.2].sum(pitch => fade(pitch, blur) * (pitch * x).sin()))
  })
}
