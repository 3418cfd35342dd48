// What --backdrop does.
import server/scenarios { CommandResult, run_command }
import ../model
import ../pnm
import ../scenes
import ./harness {
  Results, cant_check, is_folder, results_of, saved, with_files, write_all, write_plain,
}
import ./stacks { gapped_shots, shaken_cover, shaken_names, shaken_shots }

// A subject above a plain card, which the flash lit a little differently in each shot.
const flashed_shots = embed "../../test/flashed/"
const flashed_names: List<Text> = ["f1.pgm", "f2.pgm", "f3.pgm", "f4.pgm", "f5.pgm"]

test "--backdrop takes the card from one shot, where the vote takes it from all five"
    with scenarios {
  with_files(flashed_shots, () => {
    (voted, even) = (results_of(flashed_names), results_of(flashed_names, "--backdrop 2"))
    expect Set.of(voted.numbers[67 * 160..]) == Set.of([1, 2, 3, 4, 5])
    expect even.numbers[67 * 160..].all(number => number == 2)
    expect even.photo.picture.bytes[69 * 160..] == pnm.decode(saved("f2.pgm")).bytes[69 * 160..]
    for results in [voted, even] {
      expect (results.advice, results.dark) == ("No gap found.\n", [])
    }
  })
}

test "--backdrop overrules no confident choice, whatever the other options" with scenarios {
  with_files(flashed_shots, () => {
    (number, (radius, soften)) = (each(1, 5), each((4, 2), (1, 0), (2, 5)))
    results = results_of(flashed_names, "--backdrop {number} --radius {radius} --soften {soften}")
    shots = flashed_names.map(name => pnm.decode(saved(name)))
    (leaders, is_confident) = model.choices(shots, radius)
    map = model.with_backdrop(shots, is_confident, leaders, u16(number - 1))
    expect results.numbers == map.map(named => u8(named + 1))
    expect results.photo.picture == model.blend(shots, map, soften)
  })
}

test "the backdrop is taken even if no pixel is confident" with scenarios {
  with_files(flashed_shots, () => {
    results = results_of(["f1.pgm", "f1.pgm", "f1.pgm"], "--backdrop 3")
    expect (results.advice, results.dark) == (cant_check, [])
    expect results.photo.picture == pnm.decode(saved("f1.pgm"))
    expect results.numbers.all(number => number == 3)
  })
}

test "the backdrop's number counts the dark shots" with scenarios {
  with_files(flashed_shots, () => {
    write_plain("black.pgm", 160, 96, 1)
    even = results_of(flashed_names, "--backdrop 2")
    expect results_of(["black.pgm"] + flashed_names, "--backdrop 3")
      == Results { ..even, numbers: even.numbers.map(number => number + 1), dark: ["black.pgm"] }
  })
}

test "a dark backdrop is named as left out, and changes nothing" with scenarios {
  with_files(flashed_shots, () => {
    write_plain("black.pgm", 160, 96, 1)
    (names, options) = (flashed_names + ["black.pgm"], each("", "--align"))
    results = results_of(names, "{options} --backdrop 6")
    expect results == results_of(names, options) and results.dark == ["black.pgm"]
  })
}

// Beside a black shot, the card's noise is a confident choice, so only the dim one gets the card.
test "with --keep-dark, a dark shot can be the backdrop" with scenarios {
  with_files(flashed_shots, () => {
    percent = each(0, 70)
    good = flashed_names.map(name => pnm.decode(saved(name)))
    shots = good + [scenes.dimmed(good[1], percent)]
    numbers = results_of(write_all("", shots), "--backdrop 6 --keep-dark").numbers
    (leaders, is_confident) = model.choices(shots, 4)
    expect numbers == model.with_backdrop(shots, is_confident, leaders, 5).map(k => u8(k + 1))
    expect (numbers[90 * 160 + 80] == 6) == (percent == 70)
  })
}

test "--backdrop hides no gap" with scenarios {
  with_files(gapped_shots, () => {
    results = results_of(["near.pgm", "far.pgm"], "--backdrop 2")
    expect results.advice
      == "Gap: take another shot focused between shot 1 (near.pgm) and shot 2 (far.pgm).\n"
        + "  About 17% of the picture is soft, within x 64-127, y 0-63.\n"
    expect results.numbers[68 * 192..].all(number => number == 2)
  })
}

test "--backdrop changes no move" with scenarios {
  with_files(shaken_shots, () => {
    expect run_command("--out usual --align {shaken_names}").exit_code == 0
    expect run_command("--out shaken --align --backdrop {each(1..=5)} {shaken_names}")
      == CommandResult { stdout: "No gap found.\n{shaken_cover}" }
    expect saved("shaken/moves.txt") == saved("usual/moves.txt")
  })
}

test "a backdrop that isn't a shot's number is refused, and nothing is written" with scenarios {
  with_files(flashed_shots, () => {
    number = each("0", "6", "-1", "65538", "99999999999999999999", "1.5", "two", "")
    outcome = run_command("--out out --backdrop {number} {flashed_names.join(" ")}")
    expect (outcome.exit_code, outcome.stdout) == (2, "")
    expect outcome.stderr.lines()[0].contains("--backdrop") and not is_folder("out")
  })
}
