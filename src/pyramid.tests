import ./model
import ./picture { Color, Depth, Picture }

pub fn planes_of(shot: Picture, boost: Boost = 0, most_pixels: Size = max_pixels) -> List<Plane> {
  var builder = Builder.new(shot.layout, boost, most_pixels)
  for y in 0..shot.layout.height { builder.add(shot.row(y)) }
  builder.finish()
}

// NaN isn't equal to itself, but its bits are.
fn bits_of(planes: [Plane]) -> List<(Size, List<u32>)> {
  planes.map(plane => (plane.step, plane.detail.values.map(value => value.bits())))
}

const layout = Layout { width: 71, height: 66, color: :gray_alpha, depth: :bits8 }

test "planes are halved until they're narrower than a patch" {
  expect planes_of(model.noise(layout, 1)).map(it => (it.step, it.detail.width, it.center_x))
    == [(1, 71, 35.0), (2, 35, 17.25), (4, 17, 8.375)]
  expect planes_of(model.noise(Layout { ..layout, height: 15 }, 1)).is_empty()
}

test "a large shot only loses its finest planes" {
  (shot, lost) = (model.noise(layout, 1), each(1, 2))
  expect bits_of(planes_of(shot, 0, 5000 >> (2 * lost))) == bits_of(planes_of(shot)[lost..])
}

test "a bright dot has the same detail in any layout" {
  shape = Layout { ..layout, color: each(Color.all), depth: each(Depth.all) }
  unit = if shape.depth is :bits8 { 1 } else { 256 }
  dot = model.painted(shape, (x, y, channel) => {
    unit * if model.is_alpha(shape, channel) or (x, y) == (20, 30) { 196 } else { 0 }
  })

  detail = planes_of(dot)[0].detail
  expect [20, 21, 22, 23, 24].map(x => detail.at(x, 30)) == [45.0, 20.5, -4.0, -4.0, 0.0]
  expect [29, 27, 26].map(y => detail.at(20, y)) == [20.5, -4.0, 0.0]
}

test "12-bit data has the planes that it would if it were 16 times as bright" (
  color: Color,
  seed: u32,
) {
  shot =
    model.recolored(model.noise(Layout { ..layout, color, depth: :bits16 }, seed), it => it / 16)
  expect bits_of(planes_of(shot, 4)) == bits_of(planes_of(model.recolored(shot, it => 16 * it)))
}

test "an empty area, its rim and what it hides leave no detail" (left: u8, top: u8, seed: u32) {
  noise = model.noise(layout, seed)
  shot = model.painted(layout, (x, y, channel) => {
    distance = max(x - left % 30, y - top % 30)
    if channel == 1 {
      return if distance <= 8 { 0 } else { 255 }
    }

    if distance <= 10 { model.sample(noise, x, y, 0) } else { 200 }
  })

  planes = planes_of(shot)
  expect planes.all(plane => plane.energies.values.all(energy => energy == 0.0))
  expect planes[0].detail.at(60, 60) == 0.0
}
