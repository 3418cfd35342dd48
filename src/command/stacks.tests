// The stacks that the command's tests of several subjects share.
import server/scenarios { write_file }
import ../model
import ../picture { Layout, Picture }
import ../png { Chunk }

pub const halves_layout = Layout { width: 40, height: 4, color: :rgb, depth: :bits8 }
pub const profile = Chunk { name: "iCCP".bytes, body: "wide gamut".bytes }

// The same subject in every shot, but only these columns are sharp, and the rest are gray.
pub fn half_sharp(left: Int, right: Int) -> Picture {
  subject = model.noise(halves_layout, 1).bytes
  bytes =
    List.filled_by(subject.size, at => if left <= at / 3 % 40 < right { subject[at] } else { 128 })
  Picture { layout: halves_layout, bytes }
}

const near_png = png.encode(half_sharp(0, 20), [profile])
const far_ppm = concat(["P6 40 4 255\n", half_sharp(20, 40).bytes])

// Each shows one half of the subject.
pub const halves = [("near.png", near_png[..]), ("far.ppm", far_ppm[..])]

// The first band names more of these shots than are kept for a block, so it has to read some again.
pub const crowded_arguments = "--radius 0 {List.filled_by(20, k => "{k}").join(" ")}"

pub fn write_crowded_shots() -> List<Picture> {
  shots = List.filled_by(20, k => {
    var picture = model.noise(Layout { ..halves_layout, width: 16, height: 100, color: :gray }, k)
    picture.bytes[16 * 16..].fill(128)
    picture
  })

  for k, picture in shots {
    write_file("{k}", concat(["P5 16 100 255\n", picture.bytes]))
  }

  shots
}

// 1.pgm to 5.pgm are a complete stack of a subject above a plain card, and dim.pgm is a failed shot
// of it.
pub const complete_shots = embed "../../test/complete/"

// near.pgm and far.pgm have a gap between them, and a plain card below the subject.
pub const gapped_shots = embed "../../test/gapped/"

// a1.pgm to a5.pgm are a stack whose camera shook. In b1.pgm to b5.pgm the subject grows, and
// b3.pgm is a3.pgm. near.pgm and jolted.pgm have a gap between them.
pub const shaken_shots = embed "../../test/shaken/"
pub const shaken_names = "a1.pgm a2.pgm a3.pgm a4.pgm a5.pgm"

pub const shaken_cover =
  "Every shot covers x 3-195, y 2-97. Outside that, the picture may be soft.\n"

// How much of its light a shot has.
pub type LitPercent = Int where 20 <= it <= 100
