// Decides, from a first reading of the shots, which are good and whether they're 12-bit data.

import ./exposure { Light }
import ./shot { Shot, every_shot }
import ./twelve_bit { Boost }

// What reading a shot through, as it was given, shows of its samples.
pub data Metering { light: Light, is_twelve_bit: Bool }

// The good shots are in order, and have to be measured with this boost.
pub data Screening { good_shots: List<Shot>, boost: Boost }

// `meterings` has each shot's. A dark shot has no say in the boost.
pub fn Screening.of(meterings: [Metering], keeps_dark: Bool) -> Screening {
  good_shots = if keeps_dark {
    every_shot(meterings.size)
  } else {
    exposure.good_shots(meterings.map(metering => metering.light))
  }

  is_twelve_bit = good_shots.all(shot => meterings[shot].is_twelve_bit)
  Screening { good_shots, boost: if is_twelve_bit { twelve_bit.boost } else { 0 } }
}
