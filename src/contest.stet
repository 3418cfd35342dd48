// Finds each pixel's sharpest shot, and decides whether that choice is confident. A pixel's score
// in a shot is the sum of the detail in a window around it.

import ./window { Plane, Radius, Rows, span }

// A shot's position in the stack, from 0.
pub type Shot = u16

// These are amounts of detail for each pixel of a window. Rounding to 8 bits gives about the first,
// and the noise of a poor sensor varies from shot to shot by about the second.
const rounding_noise = 32
const sensor_noise = 256

// Whether the sharpest shot leads the dullest by more than noise could explain. A faint score has
// to double, while a strong one only has to rise by a quarter.
inline fn is_clear_lead(sharpest: u32, dullest: u32, area: u16) -> Bool {
  // Where every shot scores the same, there's nothing to be confident about.
  claim if result { sharpest > dullest }

  low = Int(dullest)
  needed = rounding_noise * Int(area) + min(low, low / 4 + sensor_noise * Int(area))
  Int(sharpest) - low > needed
}

// The standings for some of a picture's rows.
pub type Contest {
  pub readonly rows: Rows,
  width: Size,
  radius: Radius,
  pub readonly leaders: List<Shot>,
  sharpest: List<u32>,
  dullest: List<u32>,
}

pub fn Contest.new(width: Size, rows: Rows, radius: Radius) -> Contest {
  pixels = width * rows.count()
  Contest {
    rows,
    width,
    radius,
    leaders: List.filled(pixels, 0),
    sharpest: List.filled(pixels, 0),
    dullest: List.filled(pixels, u32.max_value()),
  }
}

// `detail` has to have all of the picture's rows that are within the radius of the contest's.
pub fn Contest.enter(edit self, shot: Shot, detail: Plane) {
  (rows, width) = (@rows, @width)
  detail.slide(rows, @radius, (y, scores) => {
    line = y - rows.top
    enter_row(
      shot,
      scores,
      edit @leaders.chunk(line, width),
      edit @sharpest.chunk(line, width),
      edit @dullest.chunk(line, width),
    )
  })
}

simd fn enter_row(
  shot: Shot,
  scores: [u32],
  edit leaders: [Shot],
  edit sharpest: [u32],
  edit dullest: [u32],
) {
  require leaders.size == scores.size, sharpest.size == scores.size, dullest.size == scores.size

  // A shot takes the lead exactly where it beats all the earlier ones.
  claim every x in 0..scores.size {
    leaders[x] == if scores[x] > (old sharpest)[x] { shot } else { (old leaders)[x] }
  }

  claim every x in 0..scores.size { sharpest[x] == max((old sharpest)[x], scores[x]) }
  claim every x in 0..scores.size { dullest[x] == min((old dullest)[x], scores[x]) }

  for x in 0..scores.size {
    leaders[x] = if scores[x] > sharpest[x] { shot } else { leaders[x] }
    sharpest[x] = max(sharpest[x], scores[x])
    dullest[x] = min(dullest[x], scores[x])
  }
}

// Returns whether each pixel's leader is a confident choice. `height` is the whole picture's.
pub fn Contest.confidence(self, height: Size) -> List<Bool> {
  var is_confident = List.filled(@leaders.size, false)
  for y in @rows.top..@rows.bottom {
    window_height = span(y, @radius, height)
    for x in 0..@width {
      at = (y - @rows.top) * @width + x
      area = u16(window_height * span(x, @radius, @width))
      is_confident[at] = is_clear_lead(@sharpest[at], @dullest[at], area)
    }
  }

  is_confident
}
