// Slow and obvious versions of the merge's stages, for the tests to compare against. They share no
// code with the real ones.
import random
import ./moves { Move }
import ./picture { Layout, Picture }

// Every sample is random.
pub fn noise(layout: Layout, seed: Int) -> Picture {
  var rng = random.new(seed), bytes = List<u8>.filled(layout.row_bytes() * layout.height, 0)
  for edit byte in bytes { byte = u8(rng.below(256)) }
  Picture { layout, bytes }
}

pub fn sample(picture: Picture, x: Int, y: Int, channel: Int) -> Int {
  at = (y * picture.layout.width + x) * picture.layout.color.channels + channel
  match picture.layout.depth {
    :bits8 => picture.bytes[at]
    :bits16 => picture.bytes.load_be16(2 * at)
  }
}

// `value` is given each pixel's position and a channel.
pub fn painted(layout: Layout, value: fn(Int, Int, Int) -> Int) -> Picture {
  var bytes = List<u8>()
  for pixel in 0..layout.width * layout.height {
    for channel in 0..Int(layout.color.channels) {
      found = value(pixel % layout.width, pixel / layout.width, channel)
      if layout.depth is :bits8 { bytes.push(u8(found)) } else { bytes.put_be16(u16(found)) }
    }
  }

  Picture { layout, bytes }
}

pub fn is_alpha(layout: Layout, channel: Int) -> Bool {
  (layout.color, channel) is (:gray_alpha, 1) | (:rgb_alpha, 3)
}

pub fn is_empty(picture: Picture, pixel: Int) -> Bool {
  Layout { width, color, .. } = picture.layout
  last = Int(color.channels) - 1
  is_alpha(picture.layout, last) and sample(picture, pixel % width, pixel / width, last) == 0
}

// Applies `change` to each gray or color sample.
pub fn recolored(picture: Picture, change: fn(Int) -> Int) -> Picture {
  painted(picture.layout, (x, y, channel) => {
    value = sample(picture, x, y, channel)
    if is_alpha(picture.layout, channel) { value } else { change(value) }
  })
}

// What's measured in place of these good shots.
pub fn scaled(shots: [Picture]) -> List<Picture> {
  is_twelve_bit = shots.all(shot => {
    shot.layout.depth is :bits16 and recolored(shot, value => min(value, 4095)) == shot
  })

  shots.map(shot => recolored(shot, value => if is_twelve_bit { 16 * value } else { value }))
}

// The shot's column or row that's nearest to c + S(at - c) + D. A half rounds up.
pub fn nearest(at: Int, size: Int, hundredths: Int, scale: Int) -> Int {
  center = 500_000 * (size - 1)
  millionths = center + scale * (1_000_000 * at - center) / 100_000 + 10_000 * hundredths
  millionths.floor_div(1_000_000) + Int(millionths.floor_mod(1_000_000) >= 500_000)
}

// The shot with this move. It has alpha, whether or not the shot does.
pub fn moved(shot: Picture, move: Move) -> Picture {
  Layout { width, height, color, depth } = shot.layout
  layout = Layout {
    ..shot.layout,
    color: if color.channels < 3 { :gray_alpha } else { :rgb_alpha },
  }

  painted(layout, (x, y, channel) => {
    column = nearest(x, width, move.dx, move.scale)
    row = nearest(y, height, move.dy, move.scale)
    if not (0 <= column < width and 0 <= row < height) { return 0 }
    if channel < color.channels { return sample(shot, column, row, channel) }
    if depth is :bits8 { 255 } else { 65_535 }
  })
}

// Drops the channels that this layout doesn't have.
pub fn restored(picture: Picture, layout: Layout) -> Picture {
  painted(layout, (x, y, channel) => sample(picture, x, y, channel))
}

// From 0 to 4095. Outside the picture, it's that of the nearest pixel inside.
pub fn brightness(picture: Picture, x: Int, y: Int) -> Int {
  layout = picture.layout
  (column, row) = (x.clamp(0, layout.width - 1), y.clamp(0, layout.height - 1))
  weights: List<Int> = if layout.color.channels < 3 { [256] } else { [77, 150, 29] }
  var sum = 0
  for channel, weight in weights { sum += weight * sample(picture, column, row, channel) }
  if layout.depth is :bits8 { sum / 16 } else { sum / 4096 }
}

// The modified Laplacian of the blurred brightness, for each pixel.
pub fn detail(picture: Picture) -> List<Int> {
  (width, height) = (picture.layout.width, picture.layout.height)
  stride = width + 2
  blurred = List.filled_by(stride * (height + 2), at => {
    var sum = 0
    for k in 0..9 {
      sum += brightness(picture, at % stride + k % 3 - 2, at / stride + k / 3 - 2)
    }

    sum
  })

  List.filled_by(width * height, pixel => {
    at = (pixel / width + 1) * stride + pixel % width + 1
    across = 2 * blurred[at] - blurred[at - 1] - blurred[at + 1]
    down = 2 * blurred[at] - blurred[at - stride] - blurred[at + stride]
    across.abs() + down.abs()
  })
}

// Each pixel that isn't confident polls the confident ones in the 3x3 cells around it, with ever
// larger cells, until it has heard from 64 of them or from all.
pub fn vote(width: Int, leaders: [u16], is_confident: [Bool]) -> List<u16> {
  voters = List.filled_by(leaders.size, at => at).filter(at => is_confident[at])
  List.filled_by(leaders.size, at => {
    if is_confident[at] or voters.is_empty() { return leaders[at] }
    poll(width, leaders, voters, at)
  })
}

// `voters` has the positions of the confident pixels.
pub fn poll(width: Int, leaders: [u16], voters: [Int], at: Int) -> u16 {
  var ballots = List<u16>(), cell = 8
  while ballots.size < min(64, voters.size) {
    ballots.clear()
    for voter in voters {
      across = voter % width / cell - at % width / cell
      down = voter / width / cell - at / width / cell
      if across.abs() <= 1 and down.abs() <= 1 { ballots.push(leaders[voter]) }
    }

    cell *= 2
  }

  var winner = ballots[0], most = 0
  for shot in Set.of(ballots).keys().sorted() {
    votes = ballots.count(ballot => ballot == shot)
    if votes > most { (winner, most) = (shot, votes) }
  }

  winner
}

// The positions of the pixels within `radius` of one, as far as the picture goes.
pub fn window_around(layout: Layout, pixel: Int, radius: Int) -> List<Int> {
  (x, y) = (pixel % layout.width, pixel / layout.width)
  var found = List<Int>()
  for row in max(y - radius, 0)..min(y + radius + 1, layout.height) {
    for column in max(x - radius, 0)..min(x + radius + 1, layout.width) {
      found.push(row * layout.width + column)
    }
  }

  found
}

// Each neighbor of a pixel names a shot, and the pixel is the mean of what those shots have there.
// Those that are empty there are left out, unless they all are.
pub fn blend(shots: [Picture], map: [u16], radius: Int) -> Picture {
  layout = shots[0].layout
  var bytes = List<u8>()
  for pixel in 0..map.size {
    (x, y) = (pixel % layout.width, pixel / layout.width)
    around = window_around(layout, pixel, radius)
    shown = around.filter(neighbor => not is_empty(shots[map[neighbor]], pixel))
    neighbors = if shown.is_empty() { around } else { shown }
    for channel in 0..Int(layout.color.channels) {
      sum = neighbors.sum(neighbor => sample(shots[map[neighbor]], x, y, channel))
      mean = (2 * sum + neighbors.size) / (2 * neighbors.size)
      if layout.depth is :bits8 { bytes.push(u8(mean)) } else { bytes.put_be16(u16(mean)) }
    }
  }

  Picture { layout, bytes }
}

// Where the vote's winner is empty, a pixel keeps its leader, unless that's empty too.
pub fn without_holes(shots: [Picture], leaders: [u16], voted: [u16]) -> List<u16> {
  List.filled_by(voted.size, pixel => {
    (leader, winner) = (leaders[pixel], voted[pixel])
    if is_empty(shots[winner], pixel) and not is_empty(shots[leader], pixel) {
      leader
    } else {
      winner
    }
  })
}

// Every pixel that has no confident choice takes the backdrop shot in place of what's in `map`,
// unless that would make a hole.
pub fn with_backdrop(
  shots: [Picture],
  is_confident: [Bool],
  map: [u16],
  backdrop: u16,
) -> List<u16> {
  List.filled_by(map.size, pixel => {
    is_hole = is_empty(shots[backdrop], pixel) and shots.any(shot => not is_empty(shot, pixel))
    if is_confident[pixel] or is_hole { map[pixel] } else { backdrop }
  })
}

// It has 1 for each pixel whose detail is made without any empty one, and 0 for the rest.
pub fn measurable(picture: Picture) -> List<Int> {
  var marks = List.filled(picture.layout.width * picture.layout.height, 1)
  for pixel in 0..marks.size {
    if not is_empty(picture, pixel) { continue }
    for neighbor in window_around(picture.layout, pixel, 2) { marks[neighbor] = 0 }
  }

  marks
}

// The detail in each pixel's window, going by the part that can be measured. It's none if no part
// can. `window_sums` adds values up over each window.
fn scores(picture: Picture, areas: [Int], window_sums: fn([Int]) -> List<Int>) -> List<Int?> {
  (values, marks) = (detail(picture), measurable(picture))
  sums = window_sums(List.filled_by(values.size, pixel => values[pixel] * marks[pixel]))
  counts = window_sums(marks)
  List.filled_by(values.size, pixel => {
    if counts[pixel] > 0 { some(sums[pixel] * areas[pixel] / counts[pixel]) } else { none }
  })
}

// Returns each pixel's sharpest shot, and whether that's a confident choice.
pub fn choices(shots: [Picture], radius: Int) -> (List<u16>, List<Bool>) {
  choices_by(shots, values => List.filled_by(values.size, pixel => {
    window_around(shots[0].layout, pixel, radius).sum(neighbor => values[neighbor])
  }))
}

pub fn choices_by(
  shots: [Picture],
  window_sums: fn([Int]) -> List<Int>,
) -> (List<u16>, List<Bool>) {
  areas = window_sums(List.filled(shots[0].layout.width * shots[0].layout.height, 1))
  by_shot = shots.map(shot => scores(shot, areas, window_sums))
  var leaders = List<u16>(), is_confident = List<Bool>()
  for pixel, area in areas {
    shown = List.filled_by(shots.size, k => k).filter(k => not is_empty(shots[k], pixel))
    rivals = shown.filter_map(k => by_shot[k][pixel])
    (best, worst) = (rivals.max() else 0, rivals.min() else 0)
    leaders.push(u16(shown.first_where(k => (by_shot[k][pixel] else 0) == best) else 0))
    is_confident.push(best > 2 * worst + 32 * area or best > worst + worst / 4 + 288 * area)
  }

  (leaders, is_confident)
}

// A gray picture, in which each pixel has the mean brightness of a 4x4 block.
pub fn shrunk(picture: Picture) -> Picture {
  (width, height) = (picture.layout.width / 4, picture.layout.height / 4)
  var bytes = List<u8>()
  for pixel in 0..width * height {
    (left, top) = (pixel % width * 4, pixel / width * 4)
    var sum = 0
    for k in 0..16 { sum += brightness(picture, left + k % 4, top + k / 4) }
    bytes.put_be16(u16(sum / 16 * 16))
  }

  Picture { layout: Layout { width, height, color: :gray, depth: :bits16 }, bytes }
}
