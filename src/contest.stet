// Finds each pixel's sharpest shot, and decides whether that choice is confident. A pixel's score
// in a shot is the sum of the detail in a window around it.

import masks
import cpu/simd512
import ./block { Block, block_height, block_width }
import ./choices { Choices }
import ./picture { Layout }
import ./window { Radius, slid, span }

// A shot's position in the stack, from 0.
pub type Shot = u16

// These are amounts of detail for each pixel of a window. Rounding to 8 bits gives about the first,
// and the noise of a poor sensor varies from shot to shot by about the second.
const rounding_noise = 32
const sensor_noise = 256

// Whether the sharpest shot leads the dullest by more than noise could explain. A faint score has
// to double, while a strong one only has to rise by a quarter.
inline fn is_clear_lead(sharpest: u32, dullest: u32, area: u16) -> Bool {
  // Where every shot scores the same, there's nothing to be confident about.
  claim if result { sharpest > dullest }

  needed = rounding_noise * u32(area) + min(dullest, dullest / 4 + sensor_noise * u32(area))
  max(sharpest, dullest) - dullest > needed
}

// The standings in one row of a block.
data Line {
  leaders: [Shot; block_width],
  sharpest: [u32; block_width],
  dullest: [u32; block_width],
}

// The standings for some rows of one column of blocks, which is little enough to stay in the cache.
pub type Contest { radius: Radius, lines: List<Line> }

// `first` is the first shot to enter, which leads even where it scores 0.
pub fn Contest.new(first: Shot, height: Size, radius: Radius) -> Contest {
  line = Line {
    leaders: [first; block_width],
    sharpest: [0; block_width],
    dullest: [u32.max_value(); block_width],
  }

  Contest { radius, lines: List.filled(height, line) }
}

// `detail` has a row at each of `starts`, with a border of the radius on every side. `upcoming` is
// the next shot's, which is fetched from memory meanwhile.
pub fn Contest.enter(edit self, shot: Shot, detail: [u16], starts: [Size], upcoming: [u16]) {
  if @radius == 4 {
    return enter_nines(shot, detail, starts, upcoming, edit @lines)
  }

  edit lines = @lines
  window.slide(detail, starts, block_width, @radius, (y, scores) => {
    for x in 0..=block_width by 32 { upcoming.prefetch(starts[y] + x) }
    enter_line(shot, scores, edit lines[y])
  })
}

simd fn enter_line(shot: Shot, scores: [u32], edit line: Line) {
  enter_row(shot, scores, edit line.leaders, edit line.sharpest, edit line.dullest)
}

// The usual window, 9 pixels each way, is added up in registers. Its sums never really wrap.
simd fn enter_nines(
  shot: Shot,
  detail: [u16],
  starts: [Size],
  upcoming: [u16],
  edit lines: [Line],
) {
  require starts.size == lines.size + 8

  simd512.enable()
  var columns = [[u32(0); 16]; 5]
  for start in starts[..8] {
    entering = detail[start..start + 80]
    for x in 0..3 { upcoming.prefetch(start + 32 * x + 8) }
    for part in 0..5 {
      for k in 0..16 {
        columns[part][k] = columns[part][k] +% u32(entering[16 * part + k])
      }
    }
  }

  for y in 0..lines.size {
    (entering, leaving) = (detail[starts[y + 8]..][..80], detail[starts[y]..][..80])
    for x in 0..3 { upcoming.prefetch(starts[y + 8] + 32 * x + 8) }
    for part in 0..5 {
      for k in 0..16 {
        columns[part][k] = columns[part][k] +% u32(entering[16 * part + k])
      }
    }

    var threes = [[u32(0); 16]; 5], scores = [u32(0); block_width]
    for part in 0..5 {
      threes[part] = sum_of_3(columns[part], columns[(part + 1) % 5], 1)
    }

    for part in 0..4 {
      nines = sum_of_3(threes[part], threes[part + 1], 3)
      for k in 0..16 { scores[16 * part + k] = nines[k] }
    }

    edit line = lines[y]
    enter_row(shot, scores, edit line.leaders, edit line.sharpest, edit line.dullest)
    for part in 0..5 {
      for k in 0..16 {
        columns[part][k] = columns[part][k] -% u32(leaving[16 * part + k])
      }
    }
  }
}

// Adds to each lane the next two that are `apart` from it.
inline fn sum_of_3(first: [u32; 16], second: [u32; 16], apart: Int) -> [u32; 16] {
  (near, far) = (slid(first, second, apart), slid(first, second, 2 * apart))
  var sums = [u32(0); 16]
  for k in 0..16 { sums[k] = first[k] +% near[k] +% far[k] }
  sums
}

inline fn enter_row(
  shot: Shot,
  scores: [u32],
  edit leaders: [Shot],
  edit sharpest: [u32],
  edit dullest: [u32],
) {
  require leaders.size == scores.size, sharpest.size == scores.size, dullest.size == scores.size

  // A shot takes the lead exactly where it beats all the earlier ones.
  claim every x in 0..scores.size {
    leaders[x] == if scores[x] > (old sharpest)[x] { shot } else { (old leaders)[x] }
  }

  claim every x in 0..scores.size { sharpest[x] == max((old sharpest)[x], scores[x]) }
  claim every x in 0..scores.size { dullest[x] == min((old dullest)[x], scores[x]) }

  for x in 0..scores.size {
    leaders[x] = if scores[x] > sharpest[x] { shot } else { leaders[x] }
    sharpest[x] = max(sharpest[x], scores[x])
    dullest[x] = min(dullest[x], scores[x])
  }
}

// Returns the choices in one of the blocks. `top` is the first of the contest's rows.
pub simd fn Contest.result(self, layout: Layout, block: Block, top: Size) -> Choices {
  simd512.enable()
  var widths = [u8(2 * @radius + 1); block_width]
  if block.left < @radius or block.left + block_width + @radius > layout.width {
    for x in 0..block.width { widths[x] = u8(span(block.left + x, @radius, layout.width)) }
  }

  var leaders = [[Shot(0); block_width]; block_height], confident = [u64(0); block_height]
  for y in 0..block.height {
    line = @lines[block.top - top + y]
    height = u8(span(block.top + y, @radius, layout.height))
    leaders[y] = line.leaders
    confident[y] = masks.bitmask_x64(
      x => is_clear_lead(line.sharpest[x], line.dullest[x], u16(height) * widths[x])
    )
  }

  Choices.new(block.width, leaders[..block.height], confident[..block.height])
}
