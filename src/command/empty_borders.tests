// Shots that another program's aligning left with transparent borders.
import server/scenarios
import ../pnm
import ../scenes
import ./harness { Results, results_of, saved, with_files, write_all, write_shot }
import ./stacks { complete_shots, gapped_shots }

// Merges the complete stack, with empty black borders from 0 to 8 pixels wide.
fn results_with_borders() -> Results {
  shots = List.filled_by(5, k => scenes.bordered(pnm.decode(saved("{k + 1}.pgm")), 2 * k, 0))
  results_of(write_all("bordered", shots))
}

test "the map names no shot in its empty border" with scenarios {
  with_files(complete_shots, () => {
    for pixel, number in results_with_borders().numbers {
      (x, y) = (pixel % 160, pixel / 160)
      expect min(min(x, 159 - x), min(y, 127 - y)) >= 2 * (number - 1)
    }
  })
}

test "empty borders leave no hole in the picture, even at a join" with scenarios {
  with_files(complete_shots, () => {
    expect results_with_borders().photo.picture.bytes.chunks(2).all(pixel => pixel[1] == 255)
  })
}

test "empty borders raise no warning" with scenarios {
  with_files(complete_shots, () => {
    results = results_with_borders()
    expect (results.advice, results.dark) == ("No gap found.\n", [])
  })
}

test "empty borders hide no gap" with scenarios {
  with_files(gapped_shots, () => {
    for name, border in Map.of_pairs([("near", each(0, 3)), ("far", 6)]) {
      write_shot(name, scenes.bordered(pnm.decode(saved("{name}.pgm")), border, 0))
    }

    [warning, area] = results_of(["near", "far"]).advice.lines() else panic("expected one gap")
    expect warning == "Gap: take another shot focused between shot 1 (near) and shot 2 (far)."
    expect area.ends_with("within x 64-127, y 0-63.")
  })
}
