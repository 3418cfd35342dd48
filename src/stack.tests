import random
import ./blend { Blend }
import ./model
import ./picture { Color, Depth }

// The long side crosses a strip, or several cells of the vote.
type Long = Int where 1 <= it <= 80
type Short = Int where 1 <= it <= 4
type SmallRadius = Int where 0 <= it <= 3
type ShotCount = Int where 1 <= it <= 4

data Sample { long: Long, short: Short, is_tall: Bool, color: Color, depth: Depth, seed: u32 }

fn Sample.layout(self) -> Layout {
  (width, height) = if @is_tall { (Int(@short), Int(@long)) } else { (Int(@long), Int(@short)) }
  Layout { width, height, color: @color, depth: @depth }
}

// Each shot is noise, with long stretches that are painted over in a shade of its own.
fn Sample.shots(self, count: Int) -> List<Picture> {
  List.filled_by(count, shot => {
    var rng = random.new(Int(@seed) + shot), bytes = model.noise(@layout(), rng.below(1000)).bytes
    var is_flat = rng.below(3) > 0
    size = bytes.size
    for edit byte in bytes {
      if rng.below(size) < 2 { is_flat = not is_flat }
      if is_flat { byte = u8(60 * shot) }
    }

    Picture { layout: @layout(), bytes }
  })
}

fn map_of(shots: [Picture], radius: Radius) -> List<Shot> {
  var survey = Survey.new(shots[0].layout, radius)
  for picture in shots { survey.add(picture) }
  survey.into_map()
}

fn merged(shots: [Picture], map: [Shot], soften: Radius) -> Picture {
  var blend = Blend.new(shots[0].layout, soften, map)
  for shot, picture in shots { blend.add(Shot(shot), picture) }
  blend.finish()
}

test "confident pixels get their sharpest shot, and the rest get the vote's" (
  sample: Sample,
  count: ShotCount,
  radius: SmallRadius,
) {
  shots = sample.shots(count)
  map = map_of(shots, radius)
  (leaders, is_confident) = model.choices(shots, radius)
  for pixel, shot in map {
    if is_confident[pixel] { expect shot == leaders[pixel] }
  }

  expect map == model.vote(sample.layout().width, leaders, is_confident)
}

// Where only one shot is named nearby, this says that the pixel is an exact copy.
test "a pixel is within the range of the shots that are named near it" (
  sample: Sample,
  count: ShotCount,
  soften: SmallRadius,
) {
  (shots, layout) = (sample.shots(count), sample.layout())
  map = map_of(shots, 2)
  picture = merged(shots, map, soften)
  for pixel in 0..map.size {
    (x, y) = (pixel % layout.width, pixel / layout.width)
    named = model.window_around(layout, pixel, soften).map(neighbor => map[neighbor])
    for channel in 0..Int(layout.color.channels) {
      sources = named.map(shot => model.sample(shots[shot], x, y, channel))
      value = model.sample(picture, x, y, channel)
      expect sources.any(source => source <= value) and sources.any(source => source >= value)
    }
  }
}

test "identical shots return the same picture" (
  sample: Sample,
  count: ShotCount,
  radius: Radius,
  soften: Radius,
) {
  picture = model.noise(sample.layout(), sample.seed)
  shots = List.filled(count, picture)
  map = map_of(shots, radius)
  expect map.all(shot => shot == 0)
  expect merged(shots, map, soften) == picture
}

test "a shot's light counts each pixel once" (sample: Sample, count: ShotCount, radius: Radius) {
  (shots, layout) = (sample.shots(count), sample.layout())
  var survey = Survey.new(layout, radius)
  for picture in shots { survey.add(picture) }

  expect survey.lights() == shots.map(picture => {
    levels = List.filled_by(layout.width * layout.height, at => {
      model.brightness(picture, at % layout.width, at / layout.width)
    })

    Light { sum: u64(levels.sum()), squares: u64(levels.sum(level => level * level)) }
  })
}

fn mean_of_square(values: [Int], width: Int, tile: Tile, size: Int) -> F64 {
  var sum = 0
  for y in 0..size {
    for x in 0..size {
      sum += values[(tile.row * size + y) * width + tile.column * size + x]
    }
  }

  F64(sum) / F64(size * size)
}

test "each whole tile records the mean of the model's detail, at both scales" {
  layout = Layout { width: 71, height: each(96, 102, 133), color: :gray, depth: :bits8 }
  shots = [model.noise(layout, 1), model.noise(layout, 2)]
  var survey = Survey.new(layout, each(0, 11))
  for picture in shots { survey.add(picture) }

  found = survey.tiles()
  expect found.map(tile => 2 * tile.row + tile.column)
    == List.filled_by(layout.height / 32 * 2, k => k)
  for shot, picture in shots {
    (fine, coarse) = (model.detail(picture), model.detail(model.shrunk(picture)))
    for tile in found {
      expect tile.readings[shot].fine == mean_of_square(fine, 71, tile, 32)
      expect tile.readings[shot].coarse == mean_of_square(coarse, 17, tile, 8)
    }
  }
}
