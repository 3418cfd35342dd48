// Finds each pixel's sharpest shot, and decides whether that choice is confident. A pixel's score
// in a shot is the sum of the detail in a window around it. A shot doesn't compete where it's
// empty.

import masks
import cpu/simd512
import ./block { Block, block_height, block_width }
import ./choices { Choices, Holes, has_bit }
import ./gauge { RowStart, group_height, overhang }
import ./mask { Mask }
import ./picture { Layout, Rows }
import ./sharpness { Detail, lanes, reach }
import ./shot { Shot }
import ./window { Radius, slid, span }

// These are amounts of detail for each pixel of a window. Rounding to 8 bits gives about the first,
// and the noise of a poor sensor varies from shot to shot by about the second.
const rounding_noise = 32
const sensor_noise = 256

// Whether the sharpest shot leads the dullest by more than noise could explain. A faint score has
// to double, while a strong one only has to rise by a quarter.
spec fn beats_noise(sharpest: Int, dullest: Int, area: Int) -> Bool {
  rise = sharpest - dullest - rounding_noise * area
  rise > dullest or rise > dullest / 4 + sensor_noise * area
}

inline fn is_clear_lead(sharpest: u32, dullest: u32, area: u16) -> Bool {
  claim result == beats_noise(sharpest, dullest, area)

  // Where every shot scores the same, there's nothing to be confident about.
  claim if result { sharpest > dullest }

  needed = rounding_noise * u32(area) + min(dullest, dullest / 4 + sensor_noise * u32(area))
  max(sharpest, dullest) - dullest > needed
}

// The standings in one row of a block.
data Standings {
  leaders: [Shot; block_width],
  sharpest: [u32; block_width],
  dullest: [u32; block_width],
}

// The standings for some rows of one column of blocks, which is little enough to stay in the cache.
// `vacant` has a bit for each pixel that's been empty in every shot so far, and is empty if none
// has.
pub type Contest {
  radius: Radius,
  first: Shot,
  top: Size,
  lines: List<Standings>,
  vacant: List<u64> = [],
  holes: List<Holes> = [],
}

// `first` is the first shot to enter, which leads even where it scores 0.
pub fn Contest.new(first: Shot, rows: Rows, radius: Radius) -> Contest {
  line = Standings {
    leaders: [first; block_width],
    sharpest: [0; block_width],
    dullest: [u32.max_value(); block_width],
  }

  Contest { radius, first, top: rows.top, lines: List.filled(rows.count(), line) }
}

// A shot's detail in the latest strip and in the one above it.
pub data Entrant { shot: Shot, detail: [Detail], earlier: [Detail], mask: read Mask }

// Passes on the detail that has this row, and where the row is in it.
inline fn Entrant.with_row(self, start: RowStart, visit: fn([Detail], Size)) {
  match start {
    :in_strip(at) | :in_earlier(at) =>
      visit(if start is :in_strip(_) { @detail } else { @earlier }, at)
    :outside => {}
  }
}

// Returns the detail within `radius` of a column of blocks, and where each row begins in that.
inline fn Entrant.gather(
  self,
  starts: [RowStart],
  layout: Layout,
  column: Size,
  radius: Radius,
) -> (List<u16>, List<Size>) {
  left = column * block_width - radius + overhang
  (first, end) = (left.floor_div(lanes), (left + block_width + 2 * radius).ceil_div(lanes))
  var values = List<u16>.filled(starts.size * (end - first) * lanes, 0)
  for vector in max(first, 0)..min(end, (layout.width + overhang).ceil_div(lanes)) {
    for y, start in starts {
      edit part = values.chunk(y * (end - first) + vector - first, lanes)
      @with_row(start, (detail, at) => {
        detail.prefetch(at + (vector + 2) * group_height)
        for k in 0..lanes { part[k] = detail[at + vector * group_height][k] }
      })
    }
  }

  rows = List.filled_by(starts.size, y => Size(y * (end - first) * lanes + left.floor_mod(lanes)))
  (values, rows)
}

// The entrants have to be in order. `starts` has where each row begins in their detail, from the
// radius above the contest's rows to the radius below.
pub fn Contest.enter(
  edit self,
  entrants: [Entrant],
  starts: [RowStart],
  layout: Layout,
  column: Size,
) {
  if @vacant.is_empty() and not entrants.any(entrant => @is_near_empty(entrant, layout, column)) {
    return @enter_whole(entrants, starts, layout, column)
  }

  for k, entrant in entrants {
    if @vacant.is_empty() and not @is_near_empty(entrant, layout, column) {
      @enter_whole(entrants[k..=k], starts, layout, column)
    } else {
      @enter_partial(entrant, starts, layout, column)
    }
  }
}

fn Contest.is_near_empty(self, entrant: Entrant, layout: Layout, column: Size) -> Bool {
  rows = Rows { top: @top, bottom: @top + @lines.size }
  entrant.mask.has_any_near(layout, column, rows, @radius + reach)
}

fn Contest.enter_whole(
  edit self,
  entrants: [Entrant],
  starts: [RowStart],
  layout: Layout,
  column: Size,
) {
  if @radius != overhang {
    for entrant in entrants { @enter_any(entrant, starts, layout, column) }
    return
  }

  // Entering the last shot twice changes nothing.
  (last, offset) = (entrants.size - 1, column * block_width / lanes * group_height)
  for k in 0..entrants.size by 2 {
    enter_nines(entrants[k], entrants[min(k + 1, last)], starts, offset, edit @lines)
  }
}

simd fn Contest.enter_any(
  edit self,
  entrant: Entrant,
  starts: [RowStart],
  layout: Layout,
  column: Size,
) {
  (values, rows) = entrant.gather(starts, layout, column, @radius)
  edit lines = @lines
  window.slide(
    values,
    rows,
    block_width,
    @radius,
    (y, scores) => enter_line(entrant.shot, scores, edit lines[y]),
  )
}

simd fn enter_line(shot: Shot, scores: [u32], edit line: Standings) {
  enter_row(shot, scores, edit line.leaders, edit line.sharpest, edit line.dullest)
}

// Near empty pixels only a part of each window can be measured, and that stands for the whole. So a
// shot neither wins nor loses a pixel by its rim.
simd fn Contest.enter_partial(
  edit self,
  entrant: Entrant,
  starts: [RowStart],
  layout: Layout,
  column: Size,
) {
  simd512.enable()
  (shot, radius, top) = (entrant.shot, @radius, @top)
  empty = List.filled_by(@lines.size, y => entrant.mask.word(layout, column, top + y))
  if empty.any(bits => bits != 0) { @holes.push(Holes { shot, rows: empty }) }

  // Where all the earlier shots are empty, this one leads whatever it scores.
  if shot == @first { @vacant = empty }
  for y, edit bits in @vacant {
    for x in 0..block_width {
      if ((bits & ~empty[y]) >> x) & 1 == 1 { @lines[y].leaders[x] = shot }
    }

    bits &= empty[y]
  }

  if @vacant.all(bits => bits == 0) { @vacant = [] }

  var (values, rows) = entrant.gather(starts, layout, column, radius)
  var marks = List<u16>.filled(values.size, 0)
  for y, start in rows {
    entrant.mask.mark_measurable(
      layout,
      column,
      top - radius + y,
      edit marks[start..][..block_width + 2 * radius],
    )
  }

  for at in 0..values.size {
    values[at] = if marks[at] == 0 { 0 } else { values[at] }
  }

  var counts = List<u32>()
  window.slide(marks, rows, block_width, radius, (_, sums) => counts.extend(sums))
  edit lines = @lines
  window.slide(values, rows, block_width, radius, (y, sums) => {
    edit line = lines[y]
    height = span(top + y, radius, layout.height)
    for x in 0..min(block_width, layout.width - column * block_width) {
      count = counts[y * block_width + x]
      if count == 0 or (empty[y] >> x) & 1 == 1 { continue }

      area = height * span(column * block_width + x, radius, layout.width)
      score = [u32(Int(sums[x]) * area / count)]
      enter_row(
        shot,
        score,
        edit line.leaders[x..=x],
        edit line.sharpest[x..=x],
        edit line.dullest[x..=x],
      )
    }
  })
}

// The usual window, 9 pixels each way, is added up in registers. Two shots share each trip to the
// standings, and the detail of the next column is fetched from memory meanwhile.
simd fn enter_nines(
  first: Entrant,
  second: Entrant,
  starts: [RowStart],
  offset: Size,
  edit lines: [Standings],
) {
  require starts.size == lines.size + 8

  simd512.enable()
  var one = Nines {}, other = Nines {}
  for y, start in starts {
    first.with_row(start, (detail, at) => one.add(detail, at + offset))
    second.with_row(start, (detail, at) => other.add(detail, at + offset))
    if y < 8 { continue }

    var line = lines[y - 8]
    enter_row(first.shot, one.scores(), edit line.leaders, edit line.sharpest, edit line.dullest)
    enter_row(second.shot, other.scores(), edit line.leaders, edit line.sharpest, edit line.dullest)
    lines[y - 8] = line
    first.with_row(starts[y - 8], (detail, at) => one.remove(detail, at + offset))
    second.with_row(starts[y - 8], (detail, at) => other.remove(detail, at + offset))
  }
}

// The sums of up to nine rows, from four pixels left of the block. They never really wrap.
data Nines { columns: [[u32; 16]; 5] = [[0; 16]; 5] }

inline fn Nines.add(edit self, detail: [Detail], at: Int) {
  for vector in 3..5 { detail.prefetch(at + vector * group_height) }
  @move(detail, at, (sum, value) => sum +% value)
}

inline fn Nines.remove(edit self, detail: [Detail], at: Int) {
  @move(detail, at, (sum, value) => sum -% value)
}

inline fn Nines.move(edit self, detail: [Detail], at: Int, change: fn(u32, u32) -> u32) {
  require 0 <= at, at + 2 * group_height < detail.size

  for part in 0..5 {
    for k in 0..16 {
      @columns[part][k] =
        change(@columns[part][k], detail[at + part / 2 * group_height][part % 2 * 16 + k])
    }
  }
}

inline fn Nines.scores(self) -> [u32; block_width] {
  var threes = [[u32(0); 16]; 5], scores = [u32(0); block_width]
  for part in 0..5 {
    threes[part] = sum_of_3(@columns[part], @columns[(part + 1) % 5], 1)
  }

  for part in 0..4 {
    nines = sum_of_3(threes[part], threes[part + 1], 3)
    for k in 0..16 { scores[16 * part + k] = nines[k] }
  }

  scores
}

// Adds to each lane the next two that are `apart` from it.
inline fn sum_of_3(first: [u32; 16], second: [u32; 16], apart: Int) -> [u32; 16] {
  (near, far) = (slid(first, second, apart), slid(first, second, 2 * apart))
  var sums = [u32(0); 16]
  for k in 0..16 { sums[k] = first[k] +% near[k] +% far[k] }
  sums
}

inline fn enter_row(
  shot: Shot,
  scores: [u32],
  edit leaders: [Shot],
  edit sharpest: [u32],
  edit dullest: [u32],
) {
  require leaders.size == scores.size, sharpest.size == scores.size, dullest.size == scores.size

  // A shot takes the lead exactly where it beats all the earlier ones.
  claim every x in 0..scores.size {
    leaders[x] == if scores[x] > (old sharpest)[x] { shot } else { (old leaders)[x] }
  }

  claim every x in 0..scores.size { sharpest[x] == max((old sharpest)[x], scores[x]) }
  claim every x in 0..scores.size { dullest[x] == min((old dullest)[x], scores[x]) }

  for x in 0..scores.size {
    leaders[x] = if scores[x] > sharpest[x] { shot } else { leaders[x] }
    sharpest[x] = max(sharpest[x], scores[x])
    dullest[x] = min(dullest[x], scores[x])
  }
}

// Returns the choices in one of the blocks.
pub simd fn Contest.result(self, layout: Layout, block: Block) -> Choices {
  require block.left + block.width <= layout.width, block.top + block.height <= layout.height
  require @top <= block.top, block.top + block.height <= @top + @lines.size

  // Each pixel's leader is stored, and is marked as confident just if its lead beats the noise.
  claim every y in 0..block.height {
    every x in 0..block.width {
      result.leader(x, y) == @lines[block.top - @top + y].leaders[x]
    }
  }

  claim every y in 0..block.height {
    every x in 0..block.width {
      result.is_confident(x, y) == beats_noise(
        @lines[block.top - @top + y].sharpest[x],
        @lines[block.top - @top + y].dullest[x],
        window.area(layout, block.left + x, block.top + y, @radius),
      )
    }
  }

  simd512.enable()
  var widths = [u8(2 * @radius + 1); block_width]
  if block.left < @radius or block.left + block_width + @radius > layout.width {
    for x in 0..block.width { widths[x] = u8(span(block.left + x, @radius, layout.width)) }
  }

  var leaders = [[Shot(0); block_width]; block_height], confident = [u64(0); block_height]
  for y in 0..block.height {
    invariant every j in 0..y {
      every x in 0..block.width {
        has_bit(confident[j], x) == beats_noise(
          @lines[block.top - @top + j].sharpest[x],
          @lines[block.top - @top + j].dullest[x],
          window.area(layout, block.left + x, block.top + j, @radius),
        )
      }
    }

    line = @lines[block.top - @top + y]
    height = u8(span(block.top + y, @radius, layout.height))
    leaders[y] = line.leaders
    confident[y] = masks.bitmask_x64(
      x => is_clear_lead(line.sharpest[x], line.dullest[x], u16(height) * widths[x])
    )
  }

  holes = @holes_in(block, confident)
  Choices.new(block.width, leaders[..block.height], confident[..block.height], holes)
}

// They only matter where the vote decides, and some shot isn't empty.
fn Contest.holes_in(self, block: Block, confident: [u64; block_height]) -> List<Holes> {
  first = block.top - @top
  @holes.filter_map(holes => {
    rows = List.filled_by(block.height, y => {
      vacant = if @vacant.is_empty() { 0 } else { @vacant[first + y] }
      holes.rows[first + y] & ~confident[y] & ~vacant
    })

    if rows.any(bits => bits != 0) { Holes { shot: holes.shot, rows } } else { none }
  })
}
