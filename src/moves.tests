const layout = Layout { width: 200, height: 100, color: :gray, depth: :bits8 }

test "a line has the shot's number in the map, and every digit of its move" {
  expect Move { dx: -300, dy: 200, scale: 100_250 }.line(3) == "4 -3.00 2.00 1.00250\n"
  expect Move { dx: -5, dy: 12_345, scale: 98_001 }.line(0) == "1 -0.05 123.45 0.98001\n"
  expect Move {}.line(65_534) == "65535 0.00 0.00 1.00000\n"
}

test "halves round up, on either side of 0" {
  expect [-151, -150, -51, -50, 49, 50].map(dx => Move { dx }.across(layout).source(0))
    == [-2, -1, -1, 0, 0, 1]
}

test "a scale is about the center" {
  doubled = Axis { size: 4, shift: 0, scale: 2 * unscaled }
  expect [0, 1, 2, 3].map(at => doubled.source(at)) == [-1, 1, 3, 5]
  expect [0, 1, 2].map(at => Axis { ..doubled, size: 3 }.source(at)) == [-1, 1, 3]
}

test "the covered area is what's inside every shot" {
  shaken = [Move { dx: 400, dy: -100 }, Move { dx: -300, dy: 200 }, Move { dx: -100, dy: -200 }]
  expect covered(shaken, layout) == Area { left: 3, top: 2, right: 195, bottom: 97 }

  grown = [Move { scale: 98_000 }, Move { scale: 102_000 }]
  expect covered(grown, layout) == Area { left: 2, top: 1, right: 197, bottom: 98 }
  expect covered([Move { dy: 4900 }, Move { dy: -5000 }], layout)
    == Area { left: 0, top: 50, right: 199, bottom: 50 }
  expect covered([Move { dy: 5000 }, Move { dy: -5000 }], layout) is none
}
