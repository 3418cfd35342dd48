// Runs the real main on a simulated machine, and reads what it leaves there.
import server/scenarios { CommandResult, read_file_bytes, run_command, write_file }
import ../main
import ../picture { Layout, Picture }
import ../png { Chunk, Photo }

pub fn with_files(files: [(Str, [u8])], scene: fn()) {
  scenarios.run(main.main, autostart: false, () => {
    for (name, bytes) in files { write_file("{name}", bytes) }
    scene()
  })
}

// Each file gets a profile of its own, so that the result shows whose it kept.
pub fn write_shot(name: Str, picture: Picture) {
  write_file(name, png.encode(picture, [Chunk { name: "iCCP".bytes, body: name.bytes }]))
}

// Returns their names, which count from 0.
pub fn write_all(prefix: Str, shots: [Picture]) -> List<Text> {
  names = List.filled_by(shots.size, k => "{prefix}{k}")
  for k, picture in shots { write_shot(names[k], picture) }
  names
}

// An 8-bit PGM that's all one shade.
pub fn write_plain(name: Str, width: Int, height: Int, shade: u8) {
  write_file(name, concat(["P5 {width} {height} 255\n", List.filled(width * height, shade)]))
}

pub fn saved(path: Str) -> List<u8> { read_file_bytes(path) else panic("the file wasn't written") }

pub fn is_folder(path: Str) -> Bool {
  scenarios.main_host().edit_disk((edit disk) => disk.is_folder(path))
}

pub fn deny(path: Str) {
  scenarios.main_host().edit_disk((edit disk) => disk.denied.push(path))
}

pub fn refusal(message: Str) -> CommandResult {
  CommandResult { exit_code: 2, stderr: "focusstack: {message}\n" }
}

pub const cant_check =
  "Can't check for gaps: no part of the picture is clearly sharper in one shot than in another.\n"

pub const hint = "  If the flash didn't fail, merge again with --keep-dark.\n"

pub fn dark_line(number: Int, name: Str) -> Text { "Left out as dark: shot {number} ({name}).\n" }

// The warning of a gap after `slot` shots, whose names count from 0.
pub fn gap_line(slot: Int) -> Text {
  place = if slot == 0 { "before" } else { "between shot {slot} ({slot - 1}) and" }
  "Gap: take another shot focused {place} shot {slot + 1} ({slot})."
}

// `numbers` is the frame map. `advice` is about gaps, and `dark` has the shots that are named after
// it.
pub data Results { photo: Photo, numbers: List<u8>, advice: Text, dark: List<Text> }

// Merges the shots that have these names.
pub fn results_of(names: [Text], options: Str = "") -> Results {
  outcome = run_command("-o out {options} {names.join(" ")}")
  expect (outcome.exit_code, outcome.stderr) == (0, "")

  photo = png.decode(saved("out/merged.png"))
  Layout { width, height, .. } = photo.picture.layout
  numbers = saved("out/map.pgm").strip_prefix("P5\n{width} {height}\n{names.size}\n")
    else panic("wrong header")
  expect saved("out/advice.txt") == outcome.stdout.bytes

  var dark = List<Text>(), ending = ""
  for k, name in names {
    if outcome.stdout.contains(dark_line(k + 1, name)) {
      dark.push(name)
      ending.add(dark_line(k + 1, name))
    }
  }

  if not dark.is_empty() { ending.add(hint) }
  advice = outcome.stdout.strip_suffix(ending) else panic("the dark shots come last, in order")
  expect not advice.contains("--keep-dark")
  Results { photo, numbers, advice, dark }
}
