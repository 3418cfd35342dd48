// Puts the gaps, the aligning and the dark shots into words. Shots are numbered from 1, as they are
// in the frame map.

import printf
import ./gaps { Check, Gap }
import ./picture { Area, Layout }

// `found` is none if nothing could be judged. `labels` has the `label` of each shot that the gaps
// were found among.
pub fn advise(found: Check?, labels: [Text], layout: Layout) -> Text {
  Check { gaps, is_nothing_sharp } = found
    else return "Can't check for gaps: no part of the picture is clearly sharper in one shot than in another.\n"

  if gaps.is_empty() and is_nothing_sharp {
    return "Can't check for gaps: nothing is sharp in any shot. Check that the shots reach the subject.\n"
  }

  if gaps.is_empty() { return "No gap found.\n" }
  gaps.map(gap => describe(gap, labels, layout)).join("")
}

fn describe(gap: Gap, labels: [Text], layout: Layout) -> Text {
  Area { left, top, right, bottom } = gap.bounds

  // Rounding up keeps a small patch from being called 0%.
  percent = (100 * gap.soft_pixels).ceil_div(layout.width * layout.height)
  var text = "Gap: take another shot focused {position(gap.slot, labels)}.\n"
  text.add(
    "  About {percent}% of the picture is soft, within x {left}-{right}, y {top}-{bottom}.\n"
  )
  if gap.is_guess {
    text.add(
      "  The direction is a guess. If it doesn't help, try the other side of that area's best shot.\n"
    )
  }

  text
}

fn position(slot: Size, labels: [Text]) -> Text {
  if slot == 0 { return "before {labels[0]}" }
  if slot == labels.size { return "beyond {labels[slot - 1]}" }
  "between {labels[slot - 1]} and {labels[slot]}"
}

// `unmatched` has the `label` of each shot that couldn't be aligned. `covered` is what's inside
// every shot, if anything is.
pub fn tell_of_aligning(unmatched: [Text], covered: Area?, layout: Layout) -> Text {
  named = unmatched.map(shot => "Couldn't align: {shot}.\n").join("")
  Area { left, top, right, bottom } =
    covered else return named + "No pixel is covered by every shot.\n"

  if (left, top, right, bottom) == (0, 0, layout.width - 1, layout.height - 1) { return named }
  named
    + "Every shot covers x {left}-{right}, y {top}-{bottom}. Outside that, the picture may be soft.\n"
}

// `labels` has the `label` of each shot that was left out.
pub fn tell_of_dark(labels: [Text]) -> Text {
  if labels.is_empty() { return "" }
  labels.map(shot => "Left out as dark: {shot}.\n").join("")
    + "  If the flash didn't fail, merge again with --keep-dark.\n"
}

pub fn label(shot: Size, name: Str) -> Text {
  "shot {shot + 1} ({printf.replace_control_chars(name)})"
}
