// Bad shots, shots that change during a run, and shots that a result would overwrite.
import crc
import sim
import server/scenarios { read_file_bytes, run_command, write_file }
import ../model
import ../picture { Color, Layout }
import ../png { Chunk }
import ../pnm
import ../scenes
import ./harness { deny, is_folder, refusal, saved, with_files, write_all, write_plain }
import ./stacks {
  LitPercent, complete_shots, crowded_arguments, half_sharp, halves, halves_layout, shaken_shots,
  write_crowded_shots,
}

test "a bad shot is refused by name, and nothing is written" with scenarios {
  with_files(halves, () => {
    write_file("small.pgm", "P5 1 1 255\na")
    write_file("cut.png", saved("near.png")[..100])
    write_file("notes", "hello")
    expect run_command("-o out near.png small.pgm")
      == refusal("small.pgm: it's 1x1, 8-bit gray, but the first shot is 40x4, 8-bit RGB")
    expect run_command("-o out near.png cut.png") == refusal("cut.png: it's cut short")
    expect run_command("-o out notes") == refusal("notes: it isn't a PNG, or a binary PGM or PPM")
    expect run_command("-o out near.png gone") == refusal("\"gone\": no such file or folder")
    expect read_file_bytes("out/merged.png") is none
  })
}

test "a PPM after a PGM, or a PGM with an odd maximum, is refused, and no folder is made"
    with scenarios {
  with_files([], () => {
    write_plain("gray.pgm", 192, 64, 75)
    write_file("color.ppm", "P6\n# one shot\n2 1\n255\nabcdef")
    write_file("ten.pgm", concat(["P5\n1 1\n1023\n", [1, 'a']]))
    expect run_command("--out out gray.pgm color.ppm")
      == refusal("color.ppm: it's 2x1, 8-bit RGB, but the first shot is 192x64, 8-bit gray")
    expect run_command("--out out ten.pgm")
      == refusal("ten.pgm: its largest sample value has to be 255 or 65535")
    expect not is_folder("out")
  })
}

test "a dark shot that's damaged or mismatched is still refused" with scenarios {
  with_files(complete_shots, () => {
    write_plain("black.pgm", 192, 128, 9)
    write_file("cut.pgm", saved("dim.pgm")[..100])
    options = each("-o out", "-o out --keep-dark")
    expect run_command("{options} 1.pgm cut.pgm 2.pgm") == refusal("cut.pgm: it's cut short")
    expect run_command("{options} 1.pgm black.pgm 2.pgm")
      == refusal("black.pgm: it's 192x128, 8-bit gray, but the first shot is 160x128, 8-bit gray")
    expect read_file_bytes("out/merged.png") is none
  })
}

// These are met at different times: on opening a shot, in its first rows, or after its last.
table Damage | message: Str {
  missing    | "no such file or folder"
  forbidden  | "access is denied"
  a_result   | "the result would overwrite it"
  foreign    | "it isn't a PNG, or a binary PGM or PPM"
  mismatched | "it's 1x1, 8-bit gray, but the first shot is 40x4, 8-bit RGB"
  scrambled  | "its data is damaged"
  cut        | "it's cut short"
}

fn write_damaged(name: Str, damage: Damage) {
  good = saved("near.png")
  match damage {
    :missing => {}
    :forbidden => {
      write_file(name, good)
      deny(name)
    }
    :a_result => write_file(name, good)
    :foreign => write_file(name, "hello")
    :mismatched => write_file(name, "P5 1 1 255\na")
    :scrambled => write_file(name, concat([good[..100], [~good[100]], good[101..]]))
    :cut => write_file(name, good[..good.size - 1])
  }
}

test "of two damaged shots, the first is named" with scenarios {
  set_time_limit(120s)
  with_files(halves, () => {
    (damage, other) = (each(Damage.all), each(Damage.all))
    first: Text = if damage is :a_result { "out/map.pgm" } else { "first" }
    second: Text = if other is :a_result { "out/advice.txt" } else { "second" }
    write_damaged(first, damage)
    write_damaged(second, other)
    name = if damage is :missing | :forbidden { "\"first\"" } else { first }
    expect simulate(only: [], () => run_command("-o out near.png {first} {second} far.ppm"))
      == refusal("{name}: {damage.message}")
    expect read_file_bytes("out/merged.png") is none
  })
}

test "with --align, the first damaged shot is named, and nothing is written" with scenarios {
  with_files(halves, () => {
    (damage, other) = (each(Damage.foreign, :mismatched, :scrambled, :cut), each(Damage.all))
    write_damaged("first", damage)
    write_damaged("second", other)
    expect run_command("-o out --align near.png first second far.ppm")
      == refusal("first: {damage.message}")
    expect not is_folder("out")
  })
}

test "a damaged shot is named before a later one that would be overwritten" with scenarios {
  with_files(halves, () => {
    write_damaged("first", :cut)
    write_file("out/map.pgm", saved("near.png"))
    expect run_command("-o out first out/map.pgm") == refusal("first: it's cut short")
  })
}

test "a shot is never overwritten" with scenarios {
  with_files(halves, () => {
    name = each("merged.png", "map.pgm", "advice.txt")
    write_file(name, saved("near.png"))
    expect run_command("-o . far.ppm {name}") == refusal("{name}: the result would overwrite it")
    expect saved(name) == saved("near.png")
  })
}

test "moves.txt is never saved over a shot" with scenarios {
  with_files(shaken_shots, () => {
    write_file("old/moves.txt", saved("a2.pgm"))
    expect run_command("--out old --align a1.pgm old/moves.txt a3.pgm")
      == refusal("old/moves.txt: the result would overwrite it")
    expect saved("old/moves.txt") == saved("a2.pgm") and read_file_bytes("old/map.pgm") is none
  })
}

const transparent_color = Chunk { name: "tRNS".bytes, body: [0, 0] }
const convert_it = "it has a transparent color (tRNS), so convert it to a PNG with an alpha channel"

test "borders that are transparent by tRNS are refused" with scenarios {
  with_files(complete_shots, () => {
    for k in 0..5 {
      gray = pnm.decode(saved("{k + 1}.pgm"))
      bordered = scenes.bordered(gray, 2 * k, 0)
      picture = model.painted(gray.layout, (x, y, _) => model.sample(bordered, x, y, 0))
      write_file("{k + 1}.png", png.encode(picture, [transparent_color]))
    }

    expect run_command("-o out 1.png 2.png 3.png 4.png 5.png") == refusal("1.png: {convert_it}")
    expect not is_folder("out")
  })
}

// Gives a PNG file the chunk, before its rows or after them.
fn with_chunk(file: [u8], chunk: Chunk, is_late: Bool) -> List<u8> {
  at = if is_late { file.size - 12 } else { png.head_size }
  concat([file[..at], chunk_bytes(chunk), file[at..]])
}

fn chunk_bytes(chunk: Chunk) -> List<u8> {
  contents = chunk.name + chunk.body
  concat([u32(chunk.body.size).be_bytes(), contents, crc.crc32(0, contents).be_bytes()])
}

test "any shot that has a transparent color is refused, wherever that is, and even if it's dark" (
  color: Color,
  is_deep: Bool,
  place: u8,
  percent: LitPercent,
  is_late: Bool,
  aligns: Bool,
) with scenarios {
  with_files([], () => {
    good = model.noise(
      Layout { ..halves_layout, color, depth: if is_deep { :bits16 } else { :bits8 } },
      1,
    )
    names = write_all("shot", [good, good, good])
    name = names[place % 3]
    file = png.encode(scenes.dimmed(good, percent), [])
    write_file(name, with_chunk(file, transparent_color, is_late))
    expect run_command("-o out {if aligns { "--align" } else { "" }} {names.join(" ")}")
      == refusal("{name}: {convert_it}")
    expect not is_folder("out")
  })
}

test "a transparent color is what's refused, even in a PNG that couldn't be read anyway"
    with scenarios {
  with_files(halves, () => {
    kind = each([u8(8), 3, 0, 0, 0], [4, 0, 0, 0, 0], [8, 2, 0, 0, 1])
    header = Chunk { name: "IHDR".bytes, body: concat([[0, 0, 0, 40, 0, 0, 0, 4], kind]) }
    file = concat([png.signature, chunk_bytes(header), saved("near.png")[png.head_size..]])
    write_file("odd.png", with_chunk(file, transparent_color, false))
    expect run_command("-o out near.png odd.png") == refusal("odd.png: {convert_it}")
  })
}

// Runs a merge again and again, and changes the shot `name` just before each file operation in
// turn. Returns the pictures that come out, with none for a refusal, and leaves out repeats.
fn merged_while_changing(shots: Str, name: Str, change: concurrent fn()) -> List<List<u8>?> {
  original = saved(name)
  var pictures = List<List<u8>?>()
  loop {
    operation = pictures.size + 1
    write_file(name, original)
    (outcome, changed) = sim.pause_at_file_operation(
      operation,
      1m,
      () => run_command("-o out{operation} {shots}"),
      _ => change(),
    )

    if changed is none { break }
    picture = read_file_bytes("out{operation}/merged.png")
    if picture is none {
      expect outcome == refusal("{name}: it changed during the merge")
      expect read_file_bytes("out{operation}/map.pgm") is none
    } else {
      expect outcome.exit_code == 0
    }

    pictures.push(picture)
  }

  pictures.dedup()
  pictures
}

fn merged_from(shots: Str) -> List<u8>? {
  expect run_command("-o out {shots}").exit_code == 0
  saved("out/merged.png")
}

fn write_keeping_time(name: Str, bytes: [u8]) {
  scenarios.main_host().edit_disk((edit disk) => disk.files[name] = copy bytes)
}

// No pixel changes, so no checksum can notice.
test "a shot is refused if its size or time changes during the first pass, even if it's dark"
    with scenarios {
  with_files(halves, () => {
    (name, is_longer) = (each("near.png", "dark.png"), each(false, true))
    write_file("dark.png", png.encode(scenes.dimmed(half_sharp(0, 20), 30), []))
    shots = "near.png dark.png far.ppm"
    usual = merged_from(shots)
    pictures = merged_while_changing(shots, name, () => if is_longer {
      write_keeping_time(name, saved(name) + [0])
    } else {
      scenarios.wait(1s)
      write_file(name, saved(name))
    })

    expect pictures == [usual, none, usual]
  })
}

// The failed shot looks good throughout the first strip, so that strip's contest is held again.
test "two versions of a shot aren't mixed when the first pass is made again" with scenarios {
  with_files(halves, () => {
    tall = Layout { width: 2, height: 2100, color: :gray, depth: :bits8 }
    (header, gray) = ("P5 2 2100 255\n", List<u8>.filled(2100, 128))
    (before, after) =
      (concat([header, model.noise(tall, 1).bytes]), concat([header, model.noise(tall, 2).bytes]))
    write_file("flat", concat([header, gray, gray]))
    write_file("failed", concat([header, gray, List<u8>.filled(2100, 0)]))
    write_file("sharp", before)
    write_file("retaken", after)

    (original, retaken) = (merged_from("failed flat sharp"), merged_from("failed flat retaken"))
    expect merged_while_changing(
      "failed flat sharp",
      "sharp",
      () => write_keeping_time("sharp", after),
    ) == [retaken, none, original]
  })
}

test "two versions of a shot aren't mixed while it's aligned" with scenarios {
  set_time_limit(120s)
  with_files(shaken_shots, () => {
    (shots, after) = ("--align a3.pgm a4.pgm", saved("a2.pgm"))
    (original, retaken) = (merged_from(shots), merged_from("--align a3.pgm a2.pgm"))
    pictures = merged_while_changing(shots, "a4.pgm", () => write_keeping_time("a4.pgm", after))
    expect pictures == [retaken, none, original]
  })
}

// The first pass can't notice a change that keeps the time, so that refusal is the second's.
test "a refused run leaves the folders as they were, at every level" with scenarios {
  set_time_limit(120s)
  with_files(halves, () => {
    _ = write_crowded_shots()
    (original, is_removed) = (saved("19"), each(false, true))
    (old_levels, ending) = each((0, ""), (1, ""), (2, ""), (2, "/"), (2, "/."), (3, ""))
    var refusals = 0
    for operation in 1..1000 by 10 {
      levels: List<Text> = ["a{operation}", "a{operation}/b", "a{operation}/b/c"]
      write_file("19", original)
      for level in levels[..old_levels] {
        scenarios.main_host().edit_disk((edit disk) => disk.folders[level] = true)
      }

      (outcome, changed) = sim.pause_at_file_operation(
        operation,
        1m,
        () => run_command("-o {levels[2]}{ending} {crowded_arguments}"),
        _ => if is_removed {
          scenarios.main_host().edit_disk((edit disk) => _ = disk.files.swap_remove("19"))
        } else {
          write_keeping_time("19", saved("18"))
        },
      )

      if changed is none { break }
      if outcome.exit_code == 0 {
        _ = png.decode(saved("{levels[2]}/merged.png"))
        continue
      }

      refusals += 1
      for k, level in levels { expect is_folder(level) == (k < old_levels) }
      expect outcome.exit_code == 2 and outcome.stderr.contains("19")
    }

    expect refusals > 0
  })
}
