const labels: List<Text> = [label(0, "a.png"), label(1, "b.png"), label(2, "c.png")]
const layout = Layout { width: 1000, height: 1000, color: :rgb, depth: :bits8 }

test position {
  0, labels => "before shot 1 (a.png)"
  1, labels => "between shot 1 (a.png) and shot 2 (b.png)"
  2, labels => "between shot 2 (b.png) and shot 3 (c.png)"
  3, labels => "beyond shot 3 (c.png)"
}

test "each gap says where to focus and what's soft, and admits to a guess" {
  bounds = Area { left: 32, top: 64, right: 95, bottom: 127 }
  gaps: List<Gap> = [
    Gap { slot: 1, is_guess: false, soft_pixels: 120_000, bounds },
    Gap { slot: 3, is_guess: true, soft_pixels: 3072, bounds },
  ]

  expect advise(Check { gaps }, labels, layout).lines() == [
    "Gap: take another shot focused between shot 1 (a.png) and shot 2 (b.png).",
    "  About 12% of the picture is soft, within x 32-95, y 64-127.",
    "Gap: take another shot focused beyond shot 3 (c.png).",
    "  About 1% of the picture is soft, within x 32-95, y 64-127.",
    "  The direction is a guess. If it doesn't help, try the other side of that area's best shot.",
  ]
}

test "a stack that couldn't be judged isn't called complete" {
  expect advise(Check { gaps: [] }, labels, layout) == "No gap found.\n"
  expect advise(none, labels, layout).starts_with("Can't check for gaps")
  expect advise(Check { gaps: [], is_nothing_sharp: true }, labels, layout)
    .starts_with("Can't check for gaps")
}

test "a gap is still named if nothing is sharp" {
  bounds = Area { left: 32, top: 64, right: 95, bottom: 127 }
  check = Check { gaps: [Gap { slot: 1, is_guess: true, soft_pixels: 4096, bounds }] }
  expect advise(Check { ..check, is_nothing_sharp: true }, labels, layout)
    == advise(check, labels, layout)
}

test "the covered area comes after the shots that couldn't be aligned, unless it's everything" {
  named = "Couldn't align: shot 1 (a.png).\nCouldn't align: shot 2 (b.png).\n"
  whole = Area { left: 0, top: 0, right: 999, bottom: 999 }
  expect tell_of_aligning(labels[..2], whole, layout) == named
  expect tell_of_aligning(labels[..2], none, layout)
    == named + "No pixel is covered by every shot.\n"
  expect tell_of_aligning([], Area { ..whole, bottom: 998 }, layout)
    == "Every shot covers x 0-999, y 0-998. Outside that, the picture may be soft.\n"
}
