// A picture in memory, whichever format it came from, and the ways to name a part of one.

// This is the most that PNG allows.
pub type Side = Int where 1 <= it < 1 << 31

pub table Color | channels: u8 | has_alpha: Bool | label: Str {
  gray          | 1            | false           | "gray"
  gray_alpha    | 2            | true            | "gray with alpha"
  rgb           | 3            | false           | "RGB"
  rgb_alpha     | 4            | true            | "RGB with alpha"
}

pub table Depth | bytes: u8 {
  bits8         | 1
  bits16        | 2
}

pub data Layout { width: Side, height: Side, color: Color, depth: Depth }

pub fn Layout.pixel_bytes(self) -> Size { Int(@color.channels) * @depth.bytes }
pub fn Layout.row_bytes(self) -> Size { @width * @pixel_bytes() }

pub spec fn Layout.has(self, x: Int, y: Int) -> Bool { 0 <= x < @width and 0 <= y < @height }

pub fn Layout.describe(self) -> Text {
  "{@width}x{@height}, {8 * Int(@depth.bytes)}-bit {@color.label}"
}

// The rows from `top` up to `bottom`.
pub data Rows { top: Size, bottom: Size } where top <= bottom

pub fn Rows.count(self) -> Size { @bottom - @top }

// Returns these rows and `margin` more on each side, as far as a picture of this height has them.
pub fn Rows.widened(self, margin: Size, height: Size) -> Rows {
  require @top <= height

  Rows { top: max(@top - margin, 0), bottom: min(@bottom + margin, height) }
}

// In pixels. `right` and `bottom` are the last ones inside.
pub data Area { left: Int, top: Int, right: Int, bottom: Int }

pub fn Area.including(self, other: Area) -> Area {
  Area {
    left: min(@left, other.left),
    top: min(@top, other.top),
    right: max(@right, other.right),
    bottom: max(@bottom, other.bottom),
  }
}

// The rows run from the top down, with no padding. A 16-bit sample has its high byte first, as it
// does in both PNG and PPM.
pub data Picture { layout: Layout, bytes: List<u8> }
  where i128(bytes.size) == i128(layout.row_bytes()) * layout.height

pub fn Picture.row(self, y: Int) -> [u8] {
  require 0 <= y < @layout.height

  @bytes.chunk(y, @layout.row_bytes())
}

// Why a file can't be read as a picture.
pub table Unreadable | message: Str {
  unknown_format     | "it isn't a PNG, or a binary PGM or PPM"
  bad_header         | "its header is damaged"
  truncated          | "it's cut short"
  damaged            | "its data is damaged"
  unsupported_png    | "a PNG has to be gray or RGB, 8 or 16 bits deep, and not interlaced"
  transparent_color  | "it has a transparent color (tRNS), so convert it to a PNG with an alpha channel"
  extra_data         | "it has more data than its header says"
  odd_maximum        | "its largest sample value has to be 255 or 65535"
}
