// These tests run the real main on a simulated machine, for a plain merge and its exit codes. Those
// of each other subject have a file in command/.
import server/scenarios { CommandResult, run_command, write_file }
import ./model
import ./png { Photo }
import ./command/harness { cant_check, deny, is_folder, saved, with_files }
import ./command/stacks { crowded_arguments, half_sharp, halves, profile, write_crowded_shots }

test "merges two shots, and writes the map that it used" with scenarios {
  with_files(halves, () => {
    expect run_command("-o out near.png far.ppm").exit_code == 0

    numbers = saved("out/map.pgm").strip_prefix("P5\n40 4\n2\n") else panic("wrong header")
    for row in numbers.chunks(40) {
      expect row[..18].all(number => number == 1) and row[22..].all(number => number == 2)
    }

    picture = model.blend(
      [half_sharp(0, 20), half_sharp(20, 40)],
      numbers.map(number => u16(number - 1)),
      2,
    )
    expect png.decode(saved("out/merged.png")) == Photo { picture, display: [profile] }
  })
}

test "the options set the window and the softening" with scenarios {
  with_files(halves, () => {
    expect run_command("-o out --radius 1 --soften 5 near.png far.ppm").exit_code == 0

    shots = [half_sharp(0, 20), half_sharp(20, 40)]
    (leaders, is_confident) = model.choices(shots, 1)
    expect png.decode(saved("out/merged.png")).picture
      == model.blend(shots, model.vote(40, leaders, is_confident), 5)
  })
}

test "a picture of several bands is saved as the model has it" with scenarios {
  with_files(halves, () => {
    shots = write_crowded_shots()
    expect simulate(only: [], () => run_command("-o out {crowded_arguments}")).exit_code == 0

    (leaders, is_confident) = model.choices(shots, 0)
    map = model.vote(16, leaders, is_confident)
    expect saved("out/map.pgm") == concat(["P5\n16 100\n20\n", map.map(named => u8(named + 1))])
    expect png.decode(saved("out/merged.png")).picture == model.blend(shots, map, 2)
  })
}

test "one shot, or the same shot again, comes back as it was" with scenarios {
  with_files(halves, () => {
    expect run_command("-o out {"near.png ".repeat(each(1, 9))}").exit_code == 0
    expect saved("out/merged.png") == saved("near.png")
  })
}

test "the folders above --out are made too" with scenarios {
  with_files([], () => {
    write_file("color.ppm", "P6\n# one shot\n2 1\n255\nabcdef")
    expect run_command("--out a/b/c color.ppm") == CommandResult { stdout: cant_check }
    expect png.decode(saved("a/b/c/merged.png")).picture.bytes == "abcdef".bytes
    expect saved("a/b/c/map.pgm") == concat(["P5\n2 1\n1\n", [1, 1]])
  })
}

test "an option that's out of range is named, and nothing is written" with scenarios {
  with_files(halves, () => {
    outcome = run_command("--out over --soften 65 near.png")
    expect (outcome.exit_code, outcome.stdout) == (2, "")
    expect outcome.stderr.lines()[0].contains("--soften") and not is_folder("over")
  })
}

test "a wrong command line exits with 2" with scenarios {
  with_files(halves, () => {
    expect run_command(each("near.png", "-o out", "-o out --soften 65 near.png")).exit_code == 2
  })
}

test "a result that can't be saved exits with 3, whatever is in the way" with scenarios {
  with_files(halves, () => {
    path = "out/{each(merged_name, map_name, advice_name)}"
    match each("folder", "forbidden file", "forbidden folder") {
      "folder" => write_file("{path}/in-the-way", "")
      "forbidden file" => {
        write_file(path, "")
        deny(path)
      }
      else => {
        write_file(path, "")
        deny("out")
      }
    }

    expect run_command("-o out near.png").exit_code == 3
  })
}

test "if moves.txt can't be saved, the run exits with 3" with scenarios {
  with_files(halves, () => {
    write_file("out/moves.txt/in-the-way", "")
    expect run_command("-o out --align near.png").exit_code == 3
  })
}
