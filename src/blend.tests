import random
import ./block { block_height }
import ./model
import ./picture { Color, Picture, Rows }

// The long side crosses several blocks.
type Long = Int where 1 <= it <= 140
type Short = Int where 1 <= it <= 5
type SmallRadius = Int where 0 <= it <= 11

fn blend_of(shots: [Picture], map: [Shot], radius: Radius) -> Picture {
  layout = shots[0].layout
  (columns, rows) = (block.columns(layout), Rows { top: 0, bottom: layout.height })
  chart = Chart.filled_by(layout, 0, columns, rows, radius, (column, y) => {
    var named = [Shot(0); block_width]
    for x, shot in map.chunk(y, layout.width).chunk_up_to(column, block_width) { named[x] = shot }
    named
  })

  var bytes = List<u8>.filled(shots[0].bytes.size, 0)
  for at in 0..columns * layout.height.ceil_div(block_height) {
    part = Block.at(layout, at % columns, at / columns)
    var blend = Blend.new(layout, part)
    for shot, picture in shots {
      blend.add(
        chart,
        Shot(shot),
        picture.bytes,
        part.start_in(layout, bytes.size),
        layout.row_bytes(),
      )
    }

    part.paste(layout, blend.finish(chart), part.width * layout.pixel_bytes(), edit bytes)
  }

  Picture { layout, bytes }
}

test "the blend agrees with the model" (
  long: Long,
  short: Short,
  is_tall: Bool,
  color: Color,
  depth: Depth,
  radius: SmallRadius,
  seed: u32,
) {
  (width, height) = if is_tall { (Int(short), Int(long)) } else { (Int(long), Int(short)) }
  shots = List.filled_by(3, k => model.noise(Layout { width, height, color, depth }, Int(seed) + k))
  var rng = random.new(seed), map = List<Shot>(), shot = Shot(0)
  for _ in 0..width * height {
    if rng.below(30) == 0 { shot = Shot(rng.below(3)) }
    map.push(shot)
  }

  expect blend_of(shots, map, radius) == model.blend(shots, map, radius)
}

test "a join is a straight ramp, and the rest is copied" {
  layout = Layout { width: 10, height: 1, color: :gray, depth: :bits8 }
  shots = [
    Picture { layout, bytes: List.filled(10, 0) },
    Picture { layout, bytes: List.filled(10, 100) },
  ]
  map: List<Shot> = [0, 0, 0, 0, 0, 1, 1, 1, 1, 1]
  expect blend_of(shots, map, 2).bytes == [0, 0, 0, 20, 40, 60, 80, 100, 100, 100]
  expect blend_of(shots, map, 0).bytes == [0, 0, 0, 0, 0, 100, 100, 100, 100, 100]
}

test "a join mixes the shots that aren't empty in their usual proportions, or else all of them" {
  layout = Layout { width: 4, height: 1, color: :gray_alpha, depth: :bits8 }
  shots = [
    Picture { layout, bytes: [10, 255, 10, 255, 10, 0, 10, 0] },
    Picture { layout, bytes: [40, 255, 40, 0, 40, 0, 40, 0] },
    Picture { layout, bytes: [100, 255, 100, 30, 100, 1, 100, 0] },
  ]
  expect blend_of(shots, [0, 0, 2, 1], 3).bytes == [40, 255, 40, 180, 100, 1, 40, 0]
}

test "16-bit white stays white in the widest join" {
  layout = Layout { width: 130, height: 130, color: :gray, depth: :bits16 }
  white = Picture { layout, bytes: List.filled(2 * 130 * 130, 255) }
  map = List.filled_by(130 * 130, at => Shot(at % 2))
  expect blend_of([white, white], map, 64) == white
}
