// What --align does.
import random
import server/scenarios { CommandResult, read_file_bytes, run_command, write_file }
import ../fit { Estimate }
import ../model
import ../moves { Move }
import ../picture { Color, Layout, Picture }
import ../png { Photo }
import ../pnm
import ../scenes
import ./harness {
  cant_check, dark_line, gap_line, hint, results_of, saved, with_files, write_all, write_plain,
  write_shot,
}
import ./stacks { shaken_cover, shaken_names, shaken_shots }

// Each line's shot number and move.
fn saved_moves(folder: Str) -> List<(Int, Move)> {
  saved("{folder}/moves.txt").utf8_lossy().lines().map(line => {
    [number, dx, dy, scale] = line.split(' ').list() else panic("a line has four numbers")
    (digits(number, 0), Move { dx: digits(dx, 2), dy: digits(dy, 2), scale: digits(scale, 5) })
  })
}

fn digits(number: Str, places: Int) -> Int {
  expect (number.cut('.').1?.size else 0) == places
  number.replace(".", "").to_int() else panic("it isn't a number")
}

// Each move has to be less than half a pixel from the true one, all over the picture.
fn expect_moves(folder: Str, truths: [Move]) {
  Layout { width, height, .. } = png.decode(saved("{folder}/merged.png")).picture.layout
  found = saved_moves(folder)
  expect found.size == truths.size
  for k, (number, move) in found {
    growth = (move.scale - truths[k].scale).abs()
    expect 2000 * (move.dx - truths[k].dx).abs() + growth * (width - 1) < 100_000
    expect 2000 * (move.dy - truths[k].dy).abs() + growth * (height - 1) < 100_000
    expect number == k + 1 and (k != (found.size - 1) / 2 or move == Move {})
  }
}

fn shifts(pixels: [(Int, Int)]) -> List<Move> {
  pixels.map(((dx, dy)) => Move { dx: 100 * dx, dy: 100 * dy })
}

test "--align lines up a shaken stack, and says where to crop" with scenarios {
  with_files(shaken_shots, () => {
    advice = "No gap found.\n{shaken_cover}"
    expect run_command("--out shaken --align {shaken_names}") == CommandResult { stdout: advice }
    expect saved("shaken/advice.txt") == advice.bytes
    expect saved("shaken/moves.txt").contains("\n3 0.00 0.00 1.00000\n")
    expect_moves("shaken", shifts([(4, -1), (2, 1), (0, 0), (-3, 2), (-1, -2)]))
  })
}

test "--align lines up a subject that grows" with scenarios {
  with_files(shaken_shots, () => {
    write_file("b3.pgm", saved("a3.pgm"))
    expect run_command("--out grown --align b1.pgm b2.pgm b3.pgm b4.pgm b5.pgm") == CommandResult {
      stdout: "No gap found.\nEvery shot covers x 2-197, y 1-98. Outside that, the picture may be soft.\n",
    }

    expect_moves("grown", List.filled_by(5, k => Move { scale: 98_000 + 1000 * k }))
  })
}

test "dark shots change no move, and their lines come last" with scenarios {
  with_files(shaken_shots, () => {
    write_plain("black.pgm", 200, 100, 0)
    expect run_command("--out shaken --align {shaken_names}").exit_code == 0

    shots = "black.pgm black.pgm a1.pgm black.pgm a2.pgm a3.pgm a4.pgm a5.pgm"
    dark = [1, 2, 4].map(number => dark_line(number, "black.pgm")).join("")
    expect run_command("--out dark --align {shots}")
      == CommandResult { stdout: "No gap found.\n{shaken_cover}{dark}{hint}" }
    expect saved("dark/merged.png") == saved("shaken/merged.png")
    expect saved_moves("dark")
      == saved_moves("shaken").map(((number, move)) => ([3, 5, 6, 7, 8][number - 1], move))
  })
}

test "a shot that can't be aligned is named, and takes its neighbor's move" with scenarios {
  with_files(shaken_shots, () => {
    write_plain("blank.pgm", 200, 100, 80)
    expect run_command("--out blank --align {shaken_names} blank.pgm") == CommandResult {
      stdout: "No gap found.\nCouldn't align: shot 6 (blank.pgm).\n{shaken_cover}",
    }

    found = saved_moves("blank")
    expect found[5] == (6, found[4].1)
  })
}

test "identical shots come back as they were with --align, even in two formats" with scenarios {
  with_files(shaken_shots, () => {
    write_plain("black.pgm", 200, 100, 0)
    write_plain("blank.pgm", 200, 100, 80)
    name = each("a1.pgm", "blank.pgm", "black.pgm")
    write_shot("copy.png", pnm.decode(saved(name)))
    expect run_command("--out alike --align {name} {name} {each(name, "copy.png")}")
      == CommandResult { stdout: cant_check }
    expect png.decode(saved("alike/merged.png")).picture == pnm.decode(saved(name))
    expect saved("alike/moves.txt")
      == "1 0.00 0.00 1.00000\n2 0.00 0.00 1.00000\n3 0.00 0.00 1.00000\n".bytes
  })
}

test "without --align, moves.txt is neither written nor removed" with scenarios {
  with_files(shaken_shots, () => {
    expect run_command("--out plain {shaken_names}") == CommandResult { stdout: "No gap found.\n" }
    expect read_file_bytes("plain/moves.txt") is none

    write_file("old/moves.txt", saved("a2.pgm"))
    expect run_command("--out old a1.pgm old/moves.txt a3.pgm").exit_code == 0
    expect saved("old/moves.txt") == saved("a2.pgm")
  })
}

type TinySide = Int where 1 <= it <= 40

test "shots of any size can be given --align" (width: TinySide, height: TinySide, seed: u32)
    with scenarios {
  with_files([], () => {
    subject = scenes.shoot_columns([224], 0, 48, seed)[0]
    shots = [0.0, 1.0].map(dx => scenes.framed(subject, width, height, Estimate { dx }))
    advice = results_of(write_all("", shots.list()), "--align --keep-dark").advice
    if advice.contains("Couldn't align") or shots[0] == shots[1] {
      expect saved_moves("out") == [(1, Move {}), (2, Move {})]
    } else {
      expect_moves("out", shifts([(0, 0), (1, 0)]))
    }
  })
}

// Shots of the slope, from a camera that shakes by up to 4 pixels while the subject grows.
fn shaken(focuses: [Int], seed: Int) -> List<Picture> {
  var rng = random.new(seed), shots = scenes.shoot_columns(focuses, 2, 208, seed)
  for k, edit shot in shots {
    (dx, dy) = (8.0 * rng.float() - 4.0, 8.0 * rng.float() - 4.0)
    shot = scenes.framed(shot, 432, 192, Estimate { dx, dy, scale: 1.0 + 0.004 * F64(k) })
  }

  shots
}

test "the results are just what the moves in moves.txt give" (
  color: Color,
  is_deep: Bool,
  seed: u32,
) with scenarios {
  set_time_limit(120s)
  with_files([], () => {
    shape = Layout { width: 240, height: 96, color, depth: if is_deep { :bits16 } else { :bits8 } }
    unit = if is_deep { 250 } else { 1 }
    shots = shaken([100, 160, 340], seed).map(shot => model.painted(shape, (x, y, channel) => {
      if model.is_alpha(shape, channel) { return Int(x + y > 20) }
      unit * (model.sample(shot, x + 96, y + 48, 0) + channel)
    }))

    aligned = results_of(write_all("shots/", shots), "--align")
    placed = saved_moves("out").map(((number, move)) => model.moved(shots[number - 1], move))
    plain = results_of(write_all("shots/", placed), "--keep-dark")
    expect aligned.numbers == plain.numbers and aligned.advice.starts_with(plain.advice)
    expect aligned.photo
      == Photo { ..plain.photo, picture: model.restored(plain.photo.picture, shape) }
  })
}

test "a gap is still named between shots that are aligned" with scenarios {
  with_files(shaken_shots, () => {
    expect run_command("--out gap --align near.pgm jolted.pgm") == CommandResult {
      stdout: "Gap: take another shot focused between shot 1 (near.pgm) and shot 2 (jolted.pgm).\n"
        + "  About 13% of the picture is soft, within x 64-127, y 0-63.\n"
        + "Every shot covers x 0-188, y 2-127. Outside that, the picture may be soft.\n",
    }

    expect_moves("gap", shifts([(0, 0), (3, -2)]))
  })
}

test "a shaken stack whose shots overlap gets no warning once it's aligned" (seed: u32)
    with scenarios {
  set_time_limit(120s)
  with_files([], () => {
    names = write_all("", shaken(List.filled_by(8, k => 14 + 60 * k), seed))
    expect results_of(names, "--align").advice.starts_with("No gap found.\nEvery shot covers ")
  })
}

fn expect_skipped_slice_named(seed: u32) {
  with_files([], () => {
    slot = 1 + Int(seed) % 3
    focuses = List.filled_by(5, k => 14 + 60 * k + if k < slot { 0 } else { 180 })
    lines = results_of(write_all("", shaken(focuses, seed)), "--align").advice.lines()
    expect lines.has(gap_line(slot))

    // As README.md allows, a part of the gap may be guessed to be on the other side of a shot.
    for k, line in lines {
      if line.starts_with("Gap:") and line != gap_line(slot) {
        expect line == gap_line(slot - 1) or line == gap_line(slot + 1)
        expect lines[k + 2].starts_with("  The direction is a guess.")
      }
    }
  })
}

test "a skipped slice is still named in a shaken stack" (seed: u32) with scenarios {
  set_time_limit(120s)
  expect_skipped_slice_named(seed)
}

test "a shaken stack's gap beside its first shot is named, though a part is guessed to be before it"
    with scenarios {
  expect_skipped_slice_named(18)
}
