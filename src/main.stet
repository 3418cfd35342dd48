// focusstack --out FOLDER SHOT...
import cli
import io
import system
import ./advice { advise, label }
import ./frame_map { max_shots }
import ./merge { Merged }
import ./png
import ./shot_files { BadShot }
import ./window { Radius }

// Merges aligned shots, given in focus order, into one sharp picture, and warns of gaps.
data Options {
  shots: Shots,        // a PNG, PGM or PPM file
  out: cli.File,       // where to write merged.png, map.pgm and advice.txt
  radius: Radius = 4,  // measure sharpness this many pixels around each pixel
  soften: Radius = 2,  // blend this many pixels on each side of a join
}

type Shots = List<cli.File> where 1 <= it.size <= max_shots, "give from 1 to 65,535 shots"

Options is cli.Cli { shots as "SHOT", out as "-o --out FOLDER" }

const merged_name = "merged.png"
const map_name = "map.pgm"
const advice_name = "advice.txt"

// A pattern such as *.png easily picks up an earlier run's result.
fn refuse_overwriting(shots: [cli.File], folder: Path) {
  for shot in shots {
    for name in [merged_name, map_name, advice_name] {
      if io.is_same_file(shot.path(), "{folder}/{name}") {
        fail BadShot { name: shot.text(), problem: "the result would overwrite it" }
      }
    }
  }
}

fn merge_shots(options: Options) -> Merged {
  refuse_overwriting(options.shots, options.out.path())
  merge.merge(options.shots, options.radius, options.soften)
}

fn save(folder: Path, merged: Merged, shot_count: Size, advice: Str) {
  picture = merged.photo.picture
  io.make_folders(folder)
  io.save("{folder}/{merged_name}", png.encode(picture, merged.photo.display))
  io.save("{folder}/{map_name}", frame_map.encode(picture.layout, merged.map, shot_count))
  io.save("{folder}/{advice_name}", advice)
}

fn main() -> u8 {
  options = cli.read<Options>("focusstack") catch e { return cli.report(e) }
  merged = merge_shots(options) catch e {
    return match e {
      BadShot(bad) => io.report(2, "focusstack: {bad.name}: {system.unquoted_line(bad.problem)}")
      io.Error(reason) => io.report(2, "focusstack: {reason}")
    }
  }

  labels = merged.good_shots.map(shot => label(shot, options.shots[shot].text()))
  advice = advise(merged.gaps, labels, merged.photo.picture.layout)
  save(options.out.path(), merged, options.shots.size, advice) catch e {
    return io.report(3, "focusstack: {e}")
  }

  Stdout.write(advice)
  0
}
