// The gap advice as it's printed. src/gaps.tests tries the search for gaps on many more stacks.
import random
import server/scenarios { CommandResult, run_command, write_file }
import ../png
import ../scenes
import ../waves { Camera, Take }
import ./harness { dark_line, gap_line, hint, results_of, saved, with_files, write_all }

test "a gap is a warning, which is printed and saved, and which goes once it's filled"
    with scenarios {
  with_files([], () => {
    _ = write_all("", scenes.shoot([0, 1, 2, 3, 4, 5, 6, 7], 2))
    warned = run_command("-o out 0 1 2 6 7")
    expect warned.exit_code == 0
    expect warned.stdout.starts_with(
      "Gap: take another shot focused between shot 3 (2) and shot 4 (6).\n"
    )
    expect saved("out/advice.txt") == warned.stdout.bytes

    expect run_command("-o out 0 1 2 3 4 5 6 7") == CommandResult { stdout: "No gap found.\n" }
    expect saved("out/advice.txt") == "No gap found.\n".bytes
  })
}

// Three cards side by side. Each shot is named for its focus, and none reaches the nearest card.
const late_shots = embed "../../test/late/"

test "a flat part beyond an end of the stack is a guess at that end, in either focus order"
    with scenarios {
  with_files(late_shots, () => {
    (shots, place) = each(
      ("e06.pgm e08.pgm e12.pgm e16.pgm", "before shot 1 (e06.pgm)"),
      ("e16.pgm e12.pgm e08.pgm e06.pgm", "beyond shot 4 (e06.pgm)"),
    )

    expect run_command("--out late {shots}") == CommandResult {
      stdout: "Gap: take another shot focused {place}.\n"
        + "  About 34% of the picture is soft, within x 0-63, y 0-63.\n"
        + "  The direction is a guess. If it doesn't help, try the other side of that area's best shot.\n",
    }
  })
}

// Three cards side by side, of which the middle one is 6 pixels of blur from k10.pgm and k22.pgm.
const card_shots = embed "../../test/cards/"

test "the options don't move a gap, and copies of the shots beside it only renumber it"
    with scenarios {
  with_files(card_shots, () => {
    (options, shots, before) = each(
      ("--radius 0 --soften 64", "k00 k04 k10 k22 k28 k32", 3),
      ("", "k00 k04 k10 k10 k22 k22 k28 k32", 4),
    )

    expect results_of(shots.words().map(name => "{name}.pgm"), options).advice
      == "Gap: take another shot focused between shot {before} (k10.pgm) and shot {before + 1} (k22.pgm).\n"
        + "  About 34% of the picture is soft, within x 64-127, y 0-63.\n"
  })
}

// e1.pgm to e8.pgm have a gap. u3.pgm to u6.pgm are four of them, 8% brighter or darker.
const uneven_shots = embed "../../test/uneven/"

test "an uneven flash doesn't move a gap, in either focus order" with scenarios {
  with_files(uneven_shots, () => {
    (shots, before, after) = each(
      ("e1 e2 e3 e4 e5 e6 e7 e8", "e4", "e5"),
      ("e1 e2 u3 u4 u5 u6 e7 e8", "u4", "u5"),
      ("e8 e7 u6 u5 u4 u3 e2 e1", "u5", "u4"),
    )

    expect results_of(shots.words().map(name => "{name}.pgm")).advice
      == "Gap: take another shot focused between shot 4 ({before}.pgm) and shot 5 ({after}.pgm).\n"
        + "  About 50% of the picture is soft, within x 64-191, y 0-63.\n"
  })
}

// n1.pgm to n9.pgm are a complete stack, with noise of 4 levels.
const noisy_shots = embed "../../test/noisy/"

test "noise raises no warning" with scenarios {
  with_files(noisy_shots, () => {
    expect results_of(List.filled_by(9, k => "n{k + 1}.pgm")).advice == "No gap found.\n"
  })
}

// Two shots with a gap between them, whose 16-bit samples are all under 4096.
const twelve_bit_shots = embed "../../test/twelve_bit/"
const twelve_bit_header = "P5\n192 64\n65535\n"

test "a gap is found in 12-bit data, even if a dark shot has a hot pixel" with scenarios {
  with_files(twelve_bit_shots, () => {
    warning = "Gap: take another shot focused between shot 1 (near12.pgm) and shot"
    area = "  About 34% of the picture is soft, within x 64-127, y 0-63.\n"
    gap = CommandResult { stdout: "{warning} 2 (far12.pgm).\n{area}" }
    expect run_command("--out twelve near12.pgm far12.pgm") == gap
    expect run_command("--out even --keep-dark near12.pgm far12.pgm") == gap

    var black = List<u8>.filled(2 * 192 * 64, 0)
    black[6000] = 127
    write_file("black16.pgm", concat([twelve_bit_header, black]))
    expect run_command("--out hot near12.pgm black16.pgm far12.pgm") == CommandResult {
      stdout: "{warning} 3 (far12.pgm).\n{area}{dark_line(2, "black16.pgm")}{hint}",
    }

    picture = saved("twelve/merged.png")
    expect saved("even/merged.png") == picture and saved("hot/merged.png") == picture
    expect png.decode(picture).picture.bytes.chunks(2).all(sample => sample[0] < 16)
  })
}

test "one sample of 4096 has a stack measured as 16-bit data" with scenarios {
  with_files(twelve_bit_shots, () => {
    rest = saved("far12.pgm")[twelve_bit_header.size + 2..].list()
    write_file("over.pgm", concat([twelve_bit_header, [16, 0], rest]))
    expect run_command("--out over near12.pgm over.pgm")
      == CommandResult { stdout: "No gap found.\n" }
  })
}

// A flat subject that's in focus in c16.pgm. dim.pgm is a failed try at that.
const coin_shots = embed "../../test/coin/"

const nothing_sharp =
  "Can't check for gaps: nothing is sharp in any shot. Check that the shots reach the subject.\n"

test "a subject that no shot reaches isn't called complete" with scenarios {
  with_files(coin_shots, () => {
    (shots, advice) = each(
      ("c00 c04 c08 c24 c28 c32", nothing_sharp),
      ("c00 c04 c08", nothing_sharp),
      ("c00 c04 c08 dim c24 c28 c32", nothing_sharp + dark_line(4, "dim.pgm") + hint),
      ("c00 c04 c08 c12 c16 c20 c24 c28 c32", "No gap found.\n"),
    )

    names = shots.words().map(name => "{name}.pgm").join(" ")
    expect run_command("--out coin {names}") == CommandResult { stdout: "{advice}" }
    expect saved("coin/advice.txt") == advice.bytes
  })
}

// How far from a card a shot is focused, in tenths of a pixel of blur.
type Distance = Int where 60 <= it <= 100
type Grain = Int where 0 <= it <= 4

// The flash varies by 8% either way.
fn advice_on_cards(depths: List<F64>, focuses: [F64], noise: Grain, seed: u32) -> Text {
  var rng = random.new(seed)
  stack = focuses.map(focus => Take { focus, gain: 0.92 + 0.16 * rng.float() })
  camera = Camera { noise: F64(noise), is_noise_lit: seed % 2 == 0, seed }
  results_of(write_all("", camera.shoot(:cards(depths), stack))).advice
}

test "if no shot reaches a flat subject, I'm told where it is or that nothing is sharp" (
  before: Distance,
  after: Distance?,
  noise: Grain,
  seed: u32,
) with scenarios {
  set_time_limit(120s)
  with_files([], () => {
    var focuses = List.filled_by(4, k => -F64(before) / 10.0 - F64(6 - 2 * k))
    if after is some(tenths) {
      focuses += List.filled_by(3, k => F64(tenths) / 10.0 + F64(2 * k))
    }

    advice = advice_on_cards([0.0], focuses, noise, seed)
    expect advice == nothing_sharp or (advice.starts_with("Gap:") and advice.contains("shot 4 (3)"))

    focuses.insert(4, 0.0)
    expect advice_on_cards([0.0], focuses, noise, seed) == "No gap found.\n"
  })
}

test "if a small part is sharp, the gap is named however much is blurred" with scenarios {
  with_files([], () => {
    depths = List.filled_by(each(2, 7), k => if k == 0 { 0.0 } else { 16.0 })
    advice = advice_on_cards(depths, [0.0, 4.0, 8.0, 24.0, 28.0], 2, 1)
    expect advice.lines().filter(line => not line.starts_with(" ")) == [gap_line(3)]
  })
}
