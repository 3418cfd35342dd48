import ./model
import ./picture { Color, Depth, Picture }
import ./tiles { tile_size }

type Width = Int where 1 <= it <= 70
type Height = Int where 1 <= it <= 18

fn measured(picture: Picture) -> (Gauge, List<Detail>) {
  var gauge = Gauge.new(picture.layout, 0, tile_size), detail = List<Detail>()
  gauge.start_strip(Rows { top: 0, bottom: picture.layout.height }, edit detail)
  for rows in picture.bytes.chunks(group_height * picture.layout.row_bytes()) {
    _ = gauge.add_group(rows, edit detail)
    _ = gauge.flush(rows, edit detail)
  }

  (gauge, detail)
}

// Returns the detail from the row `top` down.
fn detail_of(picture: Picture, top: Size) -> List<Int> {
  Layout { width, height, .. } = picture.layout
  (_, detail) = measured(picture)
  row_starts(picture.layout, 0, height, Rows { top, bottom: height }, 0).flat_map(start => {
    :in_strip(at) = start else panic("there's only one strip")
    List.filled_by(
      width,
      x => Int(detail[at + (x + overhang) / lanes * group_height][(x + overhang) % lanes]),
    )
  })
}

test "any rows of any layout have the model's detail" (
  width: Width,
  height: Height,
  skipped: u8,
  color: Color,
  depth: Depth,
  seed: u32,
) {
  picture = model.noise(Layout { width, height, color, depth }, seed)
  top = Int(skipped) % height
  expect detail_of(picture, top) == model.detail(picture)[top * width..]
}

test "a flat picture has no detail" {
  layout = Layout { width: 9, height: 3, color: each(Color.all), depth: each(Depth.all) }
  white = Picture { layout, bytes: List.filled(layout.row_bytes() * 3, 255) }
  expect detail_of(white, 0).all(value => value == 0)
}

test "the strongest detail fits in its lane" {
  layout = Layout { width: 5, height: 5, color: :gray, depth: :bits16 }
  bytes =
    List<u8>.filled_by(50, at => if 1 <= at / 10 <= 3 and 1 <= at / 2 % 5 <= 3 { 255 } else { 0 })
  expect detail_of(Picture { layout, bytes }, 2)[2] == 12 * 4095
}

test "the light of long white rows is added up without wrapping" {
  layout = Layout { width: 9001, height: each(1, 9), color: :gray, depth: :bits16 }
  pixels = 9001 * layout.height
  expect measured(Picture { layout, bytes: List.filled(2 * pixels, 255) }).0.light
    == Light { sum: u64(pixels * 4095), squares: u64(pixels * 4095 * 4095) }
}
