// Shots whose flash failed, and --keep-dark.
import server/scenarios { CommandResult, run_command }
import ../model
import ../picture { Layout, Picture }
import ../png
import ../pnm
import ../rig
import ../scenes
import ./harness {
  cant_check, dark_line, hint, results_of, saved, with_files, write_all, write_plain, write_shot,
}
import ./stacks { LitPercent, complete_shots, gapped_shots }

test "dark shots raise no warning, and leave the picture as it was" with scenarios {
  with_files(complete_shots, () => {
    write_plain("black.pgm", 160, 128, 9)
    no_gap = CommandResult { stdout: "No gap found.\n" }
    expect run_command("--out good 1.pgm 2.pgm 3.pgm 4.pgm 5.pgm") == no_gap

    (shots, dark) = each(
      ("1.pgm 2.pgm black.pgm 3.pgm 4.pgm 5.pgm", dark_line(3, "black.pgm")),
      ("1.pgm 2.pgm dim.pgm 3.pgm 4.pgm 5.pgm", dark_line(3, "dim.pgm")),
      (
        "black.pgm 1.pgm 2.pgm dim.pgm 3.pgm 4.pgm 5.pgm black.pgm",
        dark_line(1, "black.pgm") + dark_line(4, "dim.pgm") + dark_line(8, "black.pgm"),
      ),
    )
    expect run_command("--out dark {shots}")
      == CommandResult { stdout: no_gap.stdout + dark + hint }
    expect saved("dark/merged.png") == saved("good/merged.png")
  })
}

test "a dark shot hides no gap, and the good shots on either side are named" with scenarios {
  with_files(gapped_shots, () => {
    write_plain("black.pgm", 192, 128, 9)
    area = "  About 17% of the picture is soft, within x 64-127, y 0-63.\n"
    warning = "Gap: take another shot focused between shot"
    expect run_command("--out gap near.pgm far.pgm")
      == CommandResult { stdout: "{warning} 1 (near.pgm) and shot 2 (far.pgm).\n{area}" }

    (shots, near, black) =
      each(("black.pgm near.pgm far.pgm", 2, 1), ("near.pgm black.pgm far.pgm", 1, 2))
    gap = "{warning} {near} (near.pgm) and shot 3 (far.pgm).\n{area}"
    expect run_command("--out dark {shots}")
      == CommandResult { stdout: gap + dark_line(black, "black.pgm") + hint }
    expect saved("dark/merged.png") == saved("gap/merged.png")
  })
}

test "identical shots come back as they were, however dark" with scenarios {
  with_files(complete_shots, () => {
    write_plain("black.pgm", 160, 128, 9)
    write_plain("zero.pgm", 160, 128, 0)
    name = each("dim.pgm", "black.pgm", "zero.pgm")
    expect run_command("--out alike {name} {name} {name}") == CommandResult { stdout: cant_check }
    expect png.decode(saved("alike/merged.png")).picture == pnm.decode(saved(name))
  })
}

type FailedPercent = Int where 0 <= it <= 60

// A failed try at one of the good shots, which may be anywhere in the list.
data Misfire { source: u8, place: u8, percent: FailedPercent }

// The misfires have to be named, and otherwise only the numbering may show that they were there. It
// leaves out as many of them as it takes for most shots to be good.
fn expect_no_harm(good: [Picture], misfires: [Misfire]) {
  with_files([], () => {
    good_names = write_all("good", good)
    var names = copy good_names
    for k, misfire in misfires.first_items(good.size - 1) {
      write_shot("dark{k}", scenes.dimmed(good[misfire.source % good.size], misfire.percent))
      names.insert(misfire.place % (names.size + 1), "dark{k}")
    }

    var expected = results_of(good_names)
    numbers = good_names.map(name => 1 + (names.find(name) else panic("no good shot is removed")))
    for edit number in expected.numbers { number = u8(numbers[number - 1]) }
    for k, name in good_names {
      expected.advice = expected.advice.replace("{k + 1} ({name})", "{numbers[k]} ({name})")
    }

    expected.dark = names.filter(name => name.starts_with("dark") or expected.dark.has(name))
    expect results_of(names) == expected
  })
}

type Depths = List<Depth> where 2 <= it.size <= 5
type Depth = Int where 0 <= it <= 7
type Shade = Int where 0 <= it <= 250

test "failed shots change nothing but the numbering, wherever they are" (
  depths: Depths,
  backdrop: Shade,
  first: Misfire,
  others: List<Misfire>,
) with scenarios {
  shots = scenes.shoot(depths.sorted(), 2)
  good = List.filled_by(shots.size, k => scenes.above_backdrop(shots[k], backdrop, k))
  expect_no_harm(good, [first] + others)
}

test "a black shot doesn't bring a weakly lit one back in" with scenarios {
  shots = scenes.shoot([0, 2, 4, 6], 2)
  uneven = List.filled_by(4, k => scenes.dimmed(shots[k], [100, 90, 100, 75][k]))
  expect_no_harm(uneven, [Misfire { source: 0, place: 4, percent: 0 }])
}

type SpotSide = Int where 3 <= it <= 12
type Blur = Int where 0 <= it <= 8
type Blurs = List<Blur> where 1 <= it.size <= 6

test "failed shots do no harm to a small bright subject on black" (
  side: SpotSide,
  blurs: Blurs,
  misfires: List<Misfire>,
) with scenarios {
  expect_no_harm(blurs.map(blur => scenes.spot(side, blur, :linear)), misfires)
}

// With this curve, blur makes a shot brighter on average, so a blurred one at 60% can pass as good.
test "with a camera's curve, a black shot and a failed sharpest one do a small subject no harm" (
  side: SpotSide,
  blurs: Blurs,
  sharpest: Misfire,
  black: Misfire,
) with scenarios {
  good = blurs.sorted().map(blur => scenes.spot(side, blur, :square_root))
  expect_no_harm(good, [Misfire { ..sharpest, source: 0 }, Misfire { ..black, percent: 0 }])
}

fn expect_every_shot_counts(shots: [Picture]) {
  with_files([], () => {
    names = write_all("shot", shots)
    merged = rig.merged(rig.job_of(shots, 4, 2))
    expect merged.good_shots.size == shots.size
    expect results_of(names).numbers == merged.map.map(shot => u8(shot + 1))
  })
}

test "every shot of a small bright subject on black counts, however it's blurred" (
  side: SpotSide,
  blurs: Blurs,
  curve: scenes.Curve,
) with scenarios {
  expect_every_shot_counts(blurs.map(blur => scenes.spot(side, blur, curve)))
}

test "every shot counts in a stack that's dim throughout" with scenarios {
  percent = each(1, 2, 10, 40)
  expect_every_shot_counts(scenes.shoot([0, 2, 4, 6], 2).map(shot => scenes.dimmed(shot, percent)))
}

// A shiny subject on black. Its sharpest shots, s3.pgm to s5.pgm, lose light to blown highlights.
const shiny_shots = embed "../../test/shiny/"
const shiny_names = "s1.pgm s2.pgm s3.pgm s4.pgm s5.pgm s6.pgm s7.pgm"

test "the shots of a shiny subject that are taken for dark are named" with scenarios {
  with_files(shiny_shots, () => {
    advice = cant_check
      + "Left out as dark: shot 3 (s3.pgm).\n"
      + "Left out as dark: shot 4 (s4.pgm).\n"
      + "Left out as dark: shot 5 (s5.pgm).\n"
      + hint
    expect run_command("--out shiny {shiny_names}") == CommandResult { stdout: advice }
    expect saved("shiny/advice.txt") == advice.bytes
  })
}

test "--keep-dark brings a shiny subject's sharpest shots back" with scenarios {
  with_files(shiny_shots, () => {
    results = results_of(shiny_names.words().map(name => "{name}"), "--keep-dark")
    expect (results.advice, results.dark) == (cant_check, [])
    expect results.numbers[15 * 30 + 15] == 3
  })
}

test "with --keep-dark, a dark shot counts for the advice too" with scenarios {
  with_files([], () => {
    var shots = scenes.shoot([0, 1, 2, 3, 4, 5, 6, 7], 2)
    for edit shot in shots[3..5] { shot = scenes.dimmed(shot, 70) }
    names = write_all("", shots)
    expect results_of(names).advice.contains("between shot 3 (2) and shot 6 (5)")
    expect results_of(names, "--keep-dark").advice == "No gap found.\n"
  })
}

type LitPercents = List<LitPercent> where 1 <= it.size <= 7

// Each shot has a slice that no other shows, so the map names every shot that's used.
fn write_slices(percents: [LitPercent]) -> List<Text> {
  wide = Layout { width: 140, height: 4, color: :gray, depth: :bits8 }
  write_all("slice", List.filled_by(percents.size, k => {
    var bytes = model.noise(wide, k).bytes
    for at in 0..bytes.size {
      if at % 140 / 20 != k { bytes[at] = 128 }
    }

    scenes.dimmed(Picture { layout: wide, bytes }, percents[k])
  }))
}

test "each shot is either used or named as dark, however they're lit" (percents: LitPercents)
    with scenarios {
  with_files([], () => {
    names = write_slices(percents)
    results = results_of(names)
    for k, name in names {
      expect results.dark.has(name) != results.numbers.has(u8(k + 1))
    }
  })
}

test "with --keep-dark, every shot is used, however they're lit" (percents: LitPercents)
    with scenarios {
  with_files([], () => {
    names = write_slices(percents)
    results = results_of(names, "--keep-dark")
    shots = names.map(name => png.decode(saved(name)).picture)
    (leaders, is_confident) = model.choices(shots, 4)
    map = model.vote(140, leaders, is_confident)
    expect results.numbers == map.map(named => u8(named + 1))
    expect results.photo.picture == model.blend(shots, map, 2)
    expect results.dark == []
  })
}
