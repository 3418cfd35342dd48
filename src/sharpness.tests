import ./model
import ./picture { Color, Depth }

type Width = Int where 1 <= it <= 40
type Height = Int where 1 <= it <= 8

fn detail_of(picture: Picture, rows: Rows) -> List<Int> {
  Brightness.of(picture, rows).detail(rows).values.map(value => Int(value))
}

test "any rows of any layout have the model's detail" (
  width: Width,
  height: Height,
  skipped: u8,
  color: Color,
  depth: Depth,
  seed: u32,
) {
  picture = model.noise(Layout { width, height, color, depth }, seed)
  top = Int(skipped) % height
  expect detail_of(picture, Rows { top, bottom: height }) == model.detail(picture)[top * width..]
}

test "a flat picture has no detail" {
  layout = Layout { width: 9, height: 3, color: each(Color.all), depth: each(Depth.all) }
  white = Picture { layout, bytes: List.filled(layout.row_bytes() * 3, 255) }
  expect detail_of(white, Rows { top: 0, bottom: 3 }).all(value => value == 0)
}

test "the strongest detail fits in its lane" {
  layout = Layout { width: 5, height: 5, color: :gray, depth: :bits16 }
  square = Picture {
    layout,
    bytes: List.filled_by(50, at => if 1 <= at / 10 <= 3 and 1 <= at / 2 % 5 <= 3 {
      255
    } else {
      0
    }),
  }

  expect detail_of(square, Rows { top: 2, bottom: 3 })[2] == 12 * 4095
}
