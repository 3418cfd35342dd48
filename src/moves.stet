// A move lines a shot up with the reference. It's held in the very digits that moves.txt shows, and
// applied in whole numbers, so anyone can work out where a pixel came from.

import ./picture { Area, Layout, Side }
import ./shot { Shot }

// These ranges only keep the arithmetic in 64 bits. A shift can be 5 times the largest side, and a
// scale can be 1,000.
pub type Hundredths = Int where -(1 << 40) <= it <= 1 << 40
pub type Scale = Int where 1 <= it <= 1000 * unscaled
pub const unscaled = 100_000

pub data Move { dx: Hundredths = 0, dy: Hundredths = 0, scale: Scale = unscaled }

// What a move does along one side of the picture.
pub data Axis { size: Side, shift: Hundredths, scale: Scale }

pub fn Move.across(self, layout: Layout) -> Axis {
  Axis { size: layout.width, shift: @dx, scale: @scale }
}

pub fn Move.down(self, layout: Layout) -> Axis {
  Axis { size: layout.height, shift: @dy, scale: @scale }
}

// It's c + S(at - c) + D, in 200,000ths of a pixel, where c is (size - 1) / 2.
spec fn Axis.exact(self, at: Int) -> Int {
  100_000 * (@size - 1) + @scale * (2 * at - (@size - 1)) + 2000 * @shift
}

// Which of the shot's columns or rows the moved shot has at this one. It may be outside the shot.
pub fn Axis.source(self, at: Int) -> Int {
  require 0 <= at < @size

  // It's the nearest, and halves round up.
  claim -100_000 < 200_000 * result - @exact(at) <= 100_000

  // The reference stays as it is.
  claim if @shift == 0 and @scale == 100_000 { result == at }

  @half_beyond(at).floor_div(2 * unscaled)
}

// Half a pixel beyond the exact position, in units that leave no fraction.
fn Axis.half_beyond(self, at: Int) -> Int {
  @scale * (2 * at + 1 - @size) + unscaled * @size + 2 * unscaled / 100 * @shift
}

// How many pixels from this one on come from consecutive pixels of the shot.
pub fn Axis.run_from(self, at: Int) -> Int {
  require 0 <= at < @size
  claim 0 < result <= @size - at
  claim every next in at..at + result { @source(next) - next == @source(at) - at }

  (drift, past) = (2 * (@scale - unscaled), @half_beyond(at).floor_mod(2 * unscaled))
  if drift == 0 { return @size - at }
  room = if drift > 0 { 2 * unscaled - 1 - past } else { past }
  min(1 + room / drift.abs(), @size - at)
}

pub spec fn Axis.has(self, at: Int) -> Bool { -100_000 <= @exact(at) < 200_000 * @size - 100_000 }

// The pixels that fall inside every shot, or none if there aren't any.
pub fn covered(moves: [Move], layout: Layout) -> Area? {
  claim every x in 0..layout.width {
    every y in 0..layout.height {
      (result is some(area) and area.left <= x <= area.right and area.top <= y <= area.bottom)
        == every move in moves { move.across(layout).has(x) and move.down(layout).has(y) }
    }
  }

  claim if result is some(area) {
    0 <= area.left <= area.right < layout.width and 0 <= area.top <= area.bottom < layout.height
  }

  var columns = Span { first: 0, end: layout.width }, rows = Span { first: 0, end: layout.height }
  for move in moves {
    columns = move.across(layout).inside(columns)
    rows = move.down(layout).inside(rows)
  }

  if columns.first == columns.end or rows.first == rows.end { return none }
  Area { left: columns.first, top: rows.first, right: columns.end - 1, bottom: rows.end - 1 }
}

pub data Span { first: Size, end: Size } where first <= end

// The part of a span that falls inside the shot.
pub fn Axis.inside(self, span: Span) -> Span {
  require span.end <= @size
  claim span.first <= result.first and result.end <= span.end
  claim every at in span.first..span.end { (result.first <= at < result.end) == @has(at) }

  var first = span.first, end = span.end
  while first < end and @source(first) < 0 { first += 1 }
  while first < end and @source(end - 1) >= @size { end -= 1 }
  Span { first, end }
}

// A line of moves.txt.
pub fn Move.line(self, shot: Shot) -> Text {
  "{Int(shot) + 1} {decimal(@dx, 2)} {decimal(@dy, 2)} {decimal(@scale, 5)}\n"
}

fn decimal(digits: Int, places: Size) -> Text {
  (sign, one) = (if digits < 0 { "-" } else { "" }, Int(10).pow(places))
  "{sign}{digits.abs() / one}.{(digits.abs() % one).zero_pad(places)}"
}
