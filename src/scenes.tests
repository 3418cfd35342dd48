// A pretend camera, whose subject slopes away from it. The depth rises by 1 every 64 columns, from
// 0 to 7, and a shot has a box blur that grows with the distance from its focus.
import random
import ./fit { Estimate }
import ./model
import ./picture { Layout, Picture, Side }

pub const slope = Layout { width: 448, height: 64, color: :gray, depth: :bits8 }

// Like a real surface, it has detail at many scales.
fn texture(height: Int, seed: Int) -> List<Int> {
  var rng = random.new(seed), shades = List.filled(slope.width * height, 28)
  for size in [1, 2, 5, 11, 23] {
    blocks = List.filled_by(shades.size, _ => rng.below(40))
    for at in 0..shades.size {
      shades[at] += blocks[at / slope.width / size * slope.width + at % slope.width / size]
    }
  }

  shades
}

// Each entry is the sum of the texture above it and to its left.
fn corner_sums(height: Int, seed: Int) -> List<Int> {
  stride = slope.width + 1
  var sums = List.filled(stride * (height + 1), 0)
  for at, shade in texture(height, seed) {
    corner = (at / slope.width + 1) * stride + at % slope.width + 1
    sums[corner] = shade + sums[corner - 1] + sums[corner - stride] - sums[corner - stride - 1]
  }

  sums
}

// Returns a shot focused at each of these depths. Each has noise of up to `noise` levels.
pub fn shoot(depths: [Int], noise: Int) -> List<Picture> {
  shoot_columns(depths.map(depth => 64 * depth), noise, slope.height, 1)
}

// How many pixels a column is blurred by, in a shot that's focused on another.
pub fn blur_at(column: Int, focus: Int) -> Int { max((column - focus).abs() - 20, 0) / 16 }

// Returns a shot focused on each of these columns. The seed chooses the texture and the noise.
pub fn shoot_columns(focuses: [Int], noise: Int, height: Side, seed: Int) -> List<Picture> {
  shoot_surface(focuses, noise, height, seed, column => column)
}

// Adds `strips` of 32 rows below each shot, which show a wall as far away as the column `distance`.
pub fn add_wall(edit shots: [Picture], focuses: [Int], noise: Int, distance: Int, strips: Int) {
  for k, wall in shoot_surface(focuses, noise, 32, 0, _ => distance) {
    var bytes = shots[k].bytes
    for _ in 0..strips { bytes.extend(wall.bytes) }
    shots[k] = Picture { layout: Layout { ..slope, height: bytes.size / slope.width }, bytes }
  }
}

// `distance` gives the focus that's best for a column.
fn shoot_surface(
  focuses: [Int],
  noise: Int,
  height: Side,
  seed: Int,
  distance: fn(Int) -> Int,
) -> List<Picture> {
  (sums, stride) = (corner_sums(height, seed), slope.width + 1)
  var rng = random.new(seed + 1), shots = List<Picture>()
  for focus in focuses {
    var bytes = List<u8>()
    for at in 0..slope.width * height {
      (x, y) = (at % slope.width, at / slope.width)
      blur = blur_at(distance(x), focus)
      (left, right) = (max(x - blur, 0), min(x + blur + 1, slope.width))
      (top, bottom) = (max(y - blur, 0), min(y + blur + 1, height))
      sum = sums[bottom * stride + right]
        - sums[bottom * stride + left]
        - sums[top * stride + right]
        + sums[top * stride + left]
      bytes.push(u8(sum / ((right - left) * (bottom - top)) + rng.below(2 * noise + 1) - noise))
    }

    shots.push(Picture { layout: Layout { ..slope, height }, bytes })
  }

  shots
}

// Adds 32 rows of plain backdrop, with a little noise, below a shot of the slope.
pub fn above_backdrop(picture: Picture, shade: Int, seed: Int) -> Picture {
  var rng = random.new(seed), bytes = picture.bytes
  for _ in 0..32 * slope.width { bytes.push(u8(shade + rng.below(5))) }
  Picture { layout: Layout { ..slope, height: slope.height + 32 }, bytes }
}

// What a camera that has moved like this would see of the middle of an 8-bit gray shot.
pub fn framed(shot: Picture, width: Side, height: Side, moved: Estimate) -> Picture {
  model.painted(Layout { ..shot.layout, width, height }, (x, y, _) => {
    across = (F64(x) - F64(width - 1) / 2.0 - moved.dx) / moved.scale
    down = (F64(y) - F64(height - 1) / 2.0 - moved.dy) / moved.scale
    shade_at(
      shot,
      across + F64(shot.layout.width - 1) / 2.0,
      down + F64(shot.layout.height - 1) / 2.0,
    )
  })
}

// It mixes the four nearest pixels.
fn shade_at(shot: Picture, x: F64, y: F64) -> Int {
  var sum = 0.0
  for corner in 0..4 {
    (column, row) = (x.floor() + F64(corner % 2), y.floor() + F64(corner / 2))
    shade = model.sample(
      shot,
      column.to_int_clamped(0, shot.layout.width - 1),
      row.to_int_clamped(0, shot.layout.height - 1),
      0,
    )

    sum += F64(shade) * (1.0 - (x - column).abs()) * (1.0 - (y - row).abs())
  }

  sum.round().to_int_clamped(0, 255)
}

// The most that two estimates differ by, within these distances of the center.
pub fn disagreement(a: Estimate, b: Estimate, across: F64, down: F64) -> F64 {
  growth = (a.scale - b.scale).abs()
  max((a.dx - b.dx).abs() + growth * across, (a.dy - b.dy).abs() + growth * down)
}

// A plain backdrop hides all of a gray shot but a square of it, which reaches this far from its
// center.
pub fn cut_out(shot: Picture, reach: Int, shade: Int) -> Picture {
  Layout { width, height, .. } = shot.layout
  model.painted(shot.layout, (x, y, _) => {
    is_subject = max((x - width / 2).abs(), (y - height / 2).abs()) < reach
    if is_subject { model.sample(shot, x, y, 0) } else { shade }
  })
}

// Adds up to two levels of noise to an 8-bit shot.
pub fn grainy(shot: Picture, seed: Int) -> Picture {
  var rng = random.new(seed)
  model.recolored(shot, value => (value + rng.below(5) - 2).clamp(0, 255))
}

// The same 8-bit shot, with this much of its brightness.
pub fn dimmed(picture: Picture, percent: Int) -> Picture {
  Picture { layout: picture.layout, bytes: picture.bytes.map(byte => u8(byte * percent / 100)) }
}

// The same gray shot with alpha, and an empty border that hides the shade `hidden`.
pub fn bordered(shot: Picture, border: Int, hidden: Int) -> Picture {
  Layout { width, height, .. } = shot.layout
  model.painted(Layout { ..shot.layout, color: :gray_alpha }, (x, y, channel) => {
    is_inside = border <= x < width - border and border <= y < height - border
    if is_inside { [model.sample(shot, x, y, 0), 255][channel] } else { [hidden, 0][channel] }
  })
}

// How a file's samples stand for light. A camera's curve is close to the square root.
pub type Curve = linear | square_root

// A bright square on black, whose light is spread over `blur` pixels on every side.
pub fn spot(side: Int, blur: Int, curve: Curve) -> Picture {
  bytes = List.filled_by(40 * 40, at => {
    lit = overlap(at % 40, side, blur) * overlap(at / 40, side, blur)
    area = (2 * blur + 1) * (2 * blur + 1)
    u8(if curve is :linear { 250 * lit / area } else { (250 * 250 * lit / area).isqrt() })
  })

  Picture { layout: Layout { ..slope, width: 40, height: 40 }, bytes }
}

// How many of the square's columns are within `blur` of this one.
fn overlap(column: Int, side: Int, blur: Int) -> Int {
  max(min(column + blur + 1, 16 + side) - max(column - blur, 16), 0)
}
