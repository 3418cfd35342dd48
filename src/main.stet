// focusstack --out FOLDER SHOT...
import cli
import cores
import file_changes { save_by_writer }
import file_details
import io
import system
import ./advice { advise, label, tell_of_aligning, tell_of_dark }
import ./exposure
import ./frame_map { max_shots }
import ./merge { Part, Plan }
import ./moves
import ./shot { Shot }
import ./shot_files { BadShot }
import ./window { Radius }

// Merges shots, given in focus order, into one sharp picture, and warns of gaps.
data Options {
  shots: Shots,        // a PNG, PGM or PPM file
  out: cli.File,       // where to write merged.png, map.pgm and advice.txt
  radius: Radius = 4,  // measure sharpness this many pixels around each pixel
  soften: Radius = 2,  // blend this many pixels on each side of a join
  keep_dark: Bool,     // use every shot, even one that looks as if its flash failed
  align: Bool,         // line the shots up first, and write their moves to moves.txt
  backdrop: Int?,      // use this shot, counting from 1, wherever no choice is confident
} where 1 <= (backdrop else 1) <= shots.size, "--backdrop has to be from 1 to the number of shots"

type Shots = List<cli.File> where 1 <= it.size <= max_shots, "give from 1 to 65,535 shots"

Options is cli.Cli { shots as "SHOT", out as "-o --out FOLDER" }

const merged_name = "merged.png"
const map_name = "map.pgm"
const advice_name = "advice.txt"
const moves_name = "moves.txt"

// The files that saving would replace.
fn earlier_results(folder: Path, aligns: Bool) -> List<io.Stat> {
  var names: List<Text> = [merged_name, map_name, advice_name]
  if aligns { names.push(moves_name) }
  names.filter_map(name => io.stat("{folder}/{name}"))
}

fn advice_for(plan: Plan, files: [cli.File]) -> Text {
  dark = exposure.left_out(plan.survey.good_shots, files.size)
  advise(plan.gaps, labels_of(plan.survey.shown_shots(), files), plan.job.layout)
    + aligning_advice(plan, files)
    + tell_of_dark(labels_of(dark, files))
}

fn aligning_advice(plan: Plan, files: [cli.File]) -> Text {
  lineup = plan.job.lineup else return ""
  covered =
    moves.covered(lineup.screening.good_shots.map(shot => lineup.moves[shot]), plan.job.layout)
  tell_of_aligning(labels_of(lineup.unmatched, files), covered, plan.job.layout)
}

fn labels_of(shots: [Shot], files: [cli.File]) -> List<Text> {
  shots.map(shot => label(shot, files[shot].text()))
}

// A shot can still be refused in the second pass, and that mustn't leave a new folder.
fn save(folder: Path, plan: Plan, shots: [cli.File], advice: Str) {
  file_details.make_folder(folder, 0o777, durable: false) catch e {
    // This program may not remove the folders above its own, so those aren't made until the pass
    // is over. Any other trouble is met again as the results are written.
    ready: List<Part> = if e.reason is :missing { plan.all_parts(shots) } else { [] }
    return write_results(folder, plan, shots, ready, advice)
  }

  write_results(folder, plan, shots, [], advice) catch BadShot(bad) {
    _ = io.remove_folder_if_empty(folder)
    fail bad
  }
}

fn write_results(folder: Path, plan: Plan, shots: [cli.File], ready: [Part], advice: Str) {
  io.make_folders(folder)
  save_by_writer("{folder}/{map_name}", (edit map) => {
    save_by_writer(
      "{folder}/{merged_name}",
      (edit picture) => plan.write(shots, ready, edit picture, edit map),
    )
  })

  if plan.job.lineup is some(lineup) { io.save("{folder}/{moves_name}", lineup.listing()) }
  io.save("{folder}/{advice_name}", advice)
}

fn refuse(bad: BadShot) -> u8 {
  io.report(2, "focusstack: {bad.name}: {system.unquoted_line(bad.problem)}")
}

fn main() -> u8 {
  // Nothing is written until the shots have been read through, and none is one of the results.
  claim before save(_, _, _, _) { earlier_results returned _ and merge.make_plan returned _ }
  claim never uses files except [files.read, save]

  cores.use_huge_pages()
  options = cli.read<Options>("focusstack") catch e { return cli.report(e) }
  results = earlier_results(options.out.path(), options.align) catch e {
    return io.report(3, "focusstack: {e}")
  }

  plan = merge.make_plan(
    options.shots,
    results,
    options.radius,
    options.soften,
    options.keep_dark,
    options.align,
    options.backdrop.map(number => Shot(number - 1)),
  ) catch e {
    return match e {
      BadShot(bad) => refuse(bad)
      io.Error(reason) => io.report(2, "focusstack: {reason}")
    }
  }

  advice = advice_for(plan, options.shots)
  save(options.out.path(), plan, options.shots, advice) catch e {
    return match e {
      BadShot(bad) => refuse(bad)
      io.Error(reason) => io.report(3, "focusstack: {reason}")
    }
  }

  Stdout.write(advice)
  0
}
