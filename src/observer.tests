import random
import ./model
import ./picture { Depth, Picture }
import ./tiles { Tile }

fn tiles_of(picture: Picture, has_cells: Bool) -> TileSums {
  var observer = Observer.new(picture.layout, 0, has_cells), detail = List<Detail>()
  observer.start_strip(Rows { top: 0, bottom: picture.layout.height }, edit detail)
  for rows in picture.bytes.chunks(group_height * picture.layout.row_bytes()) {
    observer.add_rows(rows, edit detail)
  }

  observer.into_tiles()
}

fn mean_of_square(values: [Int], width: Int, tile: Size, size: Int) -> F64 {
  var sum = 0
  for y in 0..size {
    for x in 0..size {
      sum += values[(tile / 2 * size + y) * width + tile % 2 * size + x]
    }
  }

  F64(sum) / F64(size * size)
}

test "each whole tile records the mean of the model's detail at both scales, and its light" {
  layout = Layout { width: 71, height: each(31, 95, 96, 102, 133), color: :gray, depth: :bits8 }
  picture = model.noise(layout, each(1, 2))
  found = tiles_of(picture, each(false, true))
  expect found.count() == layout.height / 32 * 2

  (fine, coarse) = (model.detail(picture), model.detail(model.shrunk(picture)))
  levels = picture.bytes.map(byte => 16 * Int(byte))
  for tile in 0..found.count() {
    [some(reading)] = Tile.of([found], tile).readings else panic("no pixel is empty")
    expect reading.fine == mean_of_square(fine, 71, tile, 32)
    expect reading.coarse == mean_of_square(coarse, 17, tile, 8)
    expect found.light(tile) == 1024.0 * mean_of_square(levels, 71, tile, 32)
  }
}

// Its alpha is 0 at these pixels, which hide the shade `hidden`.
fn pierced(layout: Layout, holes: [u16], hidden: Int) -> Picture {
  (noise, pixels) = (model.noise(layout, 1), layout.width * layout.height)
  empty = holes.map(hole => random.new(hole).below(pixels))
  model.painted(layout, (x, y, channel) => {
    is_empty = empty.has(y * layout.width + x)
    if is_empty { [hidden, 0][channel] } else { [model.sample(noise, x, y, 0), 255][channel] }
  })
}

type Holes = List<u16> where it.size <= 8
type Extra = Int where 1 <= it <= 18

test "nothing that's recorded for the advice depends on what empty pixels hide" (
  holes: Holes,
  extra_width: Extra,
  extra_height: Extra,
) {
  layout = Layout {
    width: 63 + extra_width,
    height: 63 + extra_height,
    color: :gray_alpha,
    depth: :bits8,
  }

  (black, white) =
    (tiles_of(pierced(layout, holes, 0), true), tiles_of(pierced(layout, holes, 255), true))

  expect black.brightness == white.brightness
  for tile in 0..4 { expect Tile.of([black], tile) == Tile.of([white], tile) }
}

test "a white area burns the tiles that it's in or beside, unless it's empty" {
  layout = Layout { width: 128, height: 32, color: :gray_alpha, depth: each(Depth.all) }
  (white, alpha) = (if layout.depth is :bits8 { 255 } else { 65_535 }, each(0, 1))
  picture =
    model.painted(layout, (x, _, channel) => if x < 32 { [white, alpha][channel] } else { 254 })
  found = tiles_of(picture, true)
  expect List.filled_by(4, tile => Tile.of([found], tile).burns)
    == [alpha > 0, alpha > 0, false, false]
}
