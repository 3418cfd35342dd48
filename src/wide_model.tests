// The model takes too long on wide windows and large pictures. This gives the same answers, from
// tables of running sums. It shares no code with the real stages either.
import ./model
import ./picture { Layout, Picture }

// The sum of the values within `radius` of each pixel.
fn window_sums(layout: Layout, values: [Int], radius: Int) -> List<Int> {
  Layout { width, height, .. } = layout

  // Each corner has the sum of the values above it and to its left.
  var corners = List.filled(height + 1, List.filled(width + 1, 0))
  for at, value in values {
    (x, y) = (at % width, at / width)
    corners[y + 1][x + 1] = value + corners[y + 1][x] + corners[y][x + 1] - corners[y][x]
  }

  List.filled_by(values.size, at => {
    (left, right) = (max(at % width - radius, 0), min(at % width + radius + 1, width))
    (top, bottom) = (max(at / width - radius, 0), min(at / width + radius + 1, height))
    corners[bottom][right] - corners[bottom][left] - corners[top][right] + corners[top][left]
  })
}

pub fn choices(shots: [Picture], radius: Int) -> (List<u16>, List<Bool>) {
  model.choices_by(shots, values => window_sums(shots[0].layout, values, radius))
}

// The pixels of a cell all poll the same voters.
pub fn vote(width: Int, leaders: [u16], is_confident: [Bool]) -> List<u16> {
  voters = List.filled_by(leaders.size, at => at).filter(at => is_confident[at])
  var map = copy leaders, winners = Map<(Int, Int), u16>()
  for at in 0..map.size {
    if is_confident[at] or voters.is_empty() { continue }
    cell = (at % width / 8, at / width / 8)
    map[at] = winners.get_or_insert_by(cell, () => model.poll(width, leaders, voters, at))
  }

  map
}

pub fn blend(shots: [Picture], map: [u16], radius: Int) -> Picture {
  layout = shots[0].layout
  weights = List.filled_by(shots.size, shot => {
    window_sums(layout, map.map(named => Int(named == shot)), radius)
  })

  var bytes = List<u8>()
  every_shot = List.filled_by(shots.size, k => k)
  for at in 0..map.size {
    shown = every_shot.filter(k => weights[k][at] > 0 and not model.is_empty(shots[k], at))
    mixed = if shown.is_empty() { every_shot[..] } else { shown[..] }
    area = mixed.sum(k => weights[k][at])
    for channel in 0..Int(layout.color.channels) {
      sum = mixed.sum(
        k => weights[k][at] * model.sample(shots[k], at % layout.width, at / layout.width, channel)
      )
      mean = (2 * sum + area) / (2 * area)
      if layout.depth is :bits8 { bytes.push(u8(mean)) } else { bytes.put_be16(u16(mean)) }
    }
  }

  Picture { layout, bytes }
}
