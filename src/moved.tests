import random
import ./model
import ./picture { Color, Depth, Picture, Unreadable }
import ./rig { Cuts }

type Length = Int where 1 <= it <= 70

// Reads the whole moved shot, in strips of this height, over pixels that were in use before.
fn read_all(source: Source, inspection: Inspection, move: Move, strip_height: Size) -> Picture {
  layout = layout_of(source.layout)
  var position = copy source.start, scratch = Scratch.new()
  var bytes = List<u8>.filled(layout.row_bytes() * layout.height, 7)
  for top in 0..layout.height by strip_height {
    rows = Rows { top, bottom: min(top + strip_height, layout.height) }
    edit into = bytes[top * layout.row_bytes()..]
    read(source, inspection, move, edit position, rows, edit into, edit scratch)
  }

  expect source.display(position) == []
  Picture { layout, bytes }
}

fn source_of(shot: Picture, is_png: Bool) -> Source {
  rig.job_of([shot], 4, 2, Cuts { is_png }).sources[0]
}

fn expect_as_modeled(shot: Picture, move: Move, is_png: Bool, strip_height: Size) {
  source = source_of(shot, is_png)
  expect read_all(source, Inspection.of(source), move, strip_height) == model.moved(shot, move)
}

test "a moved shot is as the model has it, in any strips" (
  width: Length,
  height: Length,
  color: Color,
  depth: Depth,
  is_png: Bool,
  strip_height: Length,
  seed: u32,
) {
  var rng = random.new(seed)
  stretch = [0, 3000, 90_000][rng.below(3)]
  move = Move {
    dx: rng.below(100 * width) - 50 * width,
    dy: 50 * (rng.below(2 * height) - height),
    scale: 100_000 - stretch + rng.below(2 * stretch + 1),
  }

  shot = model.noise(Layout { width, height, color, depth }, seed)
  expect_as_modeled(shot, move, is_png, strip_height)
}

test "a shot with any move at all is as the model has it" (
  move: Move,
  is_png: Bool,
  strip_height: Length,
) {
  shot = model.noise(Layout { width: 5, height: 71, color: :rgb, depth: :bits8 }, 1)
  expect_as_modeled(shot, move, is_png, strip_height)
}

test "a shot that's only given alpha is restored as it was" {
  layout = Layout { width: 67, height: 3, color: each(Color.all), depth: each(Depth.all) }
  shot = model.noise(layout, 1)
  expect restore(layout, model.moved(shot, Move {}).bytes) == shot.bytes
}

test "a shot that has changed since it was inspected can't be read" {
  layout = Layout { width: 5, height: 40, color: :gray, depth: :bits8 }
  (shot, is_png) = (model.noise(layout, 1), each(false, true))
  var bytes = shot.bytes
  bytes[each(0, 199)] ^= 1
  changed = source_of(Picture { layout, bytes }, is_png)
  expect read_all(
    changed,
    Inspection.of(source_of(shot, is_png)),
    Move {},
    8,
  ) fails Unreadable.damaged
}
