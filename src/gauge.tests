import random
import ./model
import ./picture { Color, Depth, Picture }

type Width = Int where 1 <= it <= 70
type Height = Int where 1 <= it <= 18

fn measured(picture: Picture, has_cells: Bool = false) -> (Gauge, List<Detail>) {
  var gauge = Gauge.new(picture.layout, 0, has_cells), detail = List<Detail>()
  gauge.start_strip(Rows { top: 0, bottom: picture.layout.height }, edit detail)
  for rows in picture.bytes.chunks(group_height * picture.layout.row_bytes()) {
    gauge.add_rows(rows, edit detail)
  }

  (gauge, detail)
}

// Returns the detail from the row `top` down.
fn detail_of(picture: Picture, top: Size) -> List<Int> {
  Layout { width, height, .. } = picture.layout
  (_, detail) = measured(picture)
  row_starts(picture.layout, 0, height, Rows { top, bottom: height }, 0).flat_map(start => {
    :in_strip(at) = start else panic("there's only one strip")
    List.filled_by(
      width,
      x => Int(detail[at + (x + overhang) / lanes * group_height][(x + overhang) % lanes]),
    )
  })
}

test "any rows of any layout have the model's detail" (
  width: Width,
  height: Height,
  skipped: u8,
  color: Color,
  depth: Depth,
  seed: u32,
) {
  picture = model.noise(Layout { width, height, color, depth }, seed)
  top = Int(skipped) % height
  expect detail_of(picture, top) == model.detail(picture)[top * width..]
}

test "a flat picture has no detail" {
  layout = Layout { width: 9, height: 3, color: each(Color.all), depth: each(Depth.all) }
  white = Picture { layout, bytes: List.filled(layout.row_bytes() * 3, 255) }
  expect detail_of(white, 0).all(value => value == 0)
}

test "the strongest detail fits in its lane" {
  layout = Layout { width: 5, height: 5, color: :gray, depth: :bits16 }
  bytes =
    List<u8>.filled_by(50, at => if 1 <= at / 10 <= 3 and 1 <= at / 2 % 5 <= 3 { 255 } else { 0 })
  expect detail_of(Picture { layout, bytes }, 2)[2] == 12 * 4095
}

test "the light of long white rows is added up without wrapping" {
  layout = Layout { width: 9001, height: each(1, 9), color: :gray, depth: :bits16 }
  pixels = 9001 * layout.height
  expect measured(Picture { layout, bytes: List.filled(2 * pixels, 255) }).0.light
    == Light { sum: u64(pixels * 4095), squares: u64(pixels * 4095 * 4095) }
}

fn mean_of_square(values: [Int], width: Int, tile: Size, size: Int) -> F64 {
  var sum = 0
  for y in 0..size {
    for x in 0..size {
      sum += values[(tile / 2 * size + y) * width + tile % 2 * size + x]
    }
  }

  F64(sum) / F64(size * size)
}

test "each whole tile records the mean of the model's detail at both scales, and its light" {
  layout = Layout { width: 71, height: each(31, 95, 96, 102, 133), color: :gray, depth: :bits8 }
  picture = model.noise(layout, each(1, 2))
  found = measured(picture, each(false, true)).0.tiles
  expect found.count() == layout.height / 32 * 2

  (fine, coarse) = (model.detail(picture), model.detail(model.shrunk(picture)))
  levels = picture.bytes.map(byte => 16 * Int(byte))
  for tile in 0..found.count() {
    [some(reading)] = tiles.Tile.of([found], tile).readings else panic("no pixel is empty")
    expect reading.fine == mean_of_square(fine, 71, tile, 32)
    expect reading.coarse == mean_of_square(coarse, 17, tile, 8)
    expect found.light(tile) == 1024.0 * mean_of_square(levels, 71, tile, 32)
  }
}

// Its alpha is 0 at these pixels, which hide the shade `hidden`.
fn pierced(layout: Layout, holes: [u16], hidden: Int) -> Picture {
  (noise, pixels) = (model.noise(layout, 1), layout.width * layout.height)
  empty = holes.map(hole => random.new(hole).below(pixels))
  model.painted(layout, (x, y, channel) => {
    is_empty = empty.has(y * layout.width + x)
    if is_empty { [hidden, 0][channel] } else { [model.sample(noise, x, y, 0), 255][channel] }
  })
}

type Holes = List<u16> where it.size <= 8

test "nothing that's recorded for the advice depends on what empty pixels hide" (
  holes: Holes,
  extra_width: Height,
  extra_height: Height,
) {
  layout = Layout {
    width: 63 + extra_width,
    height: 63 + extra_height,
    color: :gray_alpha,
    depth: :bits8,
  }

  (black, white) = (
    measured(pierced(layout, holes, 0), true).0.into_tiles(),
    measured(pierced(layout, holes, 255), true).0.into_tiles(),
  )

  expect black.brightness == white.brightness
  for tile in 0..4 {
    expect tiles.Tile.of([black], tile) == tiles.Tile.of([white], tile)
  }
}

test "a white area burns the tiles that it's in or beside, unless it's empty" {
  layout = Layout { width: 128, height: 32, color: :gray_alpha, depth: each(Depth.all) }
  (white, alpha) = (if layout.depth is :bits8 { 255 } else { 65_535 }, each(0, 1))
  picture =
    model.painted(layout, (x, _, channel) => if x < 32 { [white, alpha][channel] } else { 254 })
  found = measured(picture, true).0.tiles
  expect List.filled_by(4, tile => tiles.Tile.of([found], tile).burns)
    == [alpha > 0, alpha > 0, false, false]
}
