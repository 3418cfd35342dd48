// Finds each good shot's move. Only shots near each other in focus share detail, so it works
// outward from the reference, and matches each shot with one that has its move already.

import cores
import ./fit { Estimate }
import ./inflate { Scratch }
import ./lineup { Lineup }
import ./moves { Hundredths, Move, Scale, unscaled }
import ./picture { Layout, Rows }
import ./pyramid { Builder, Plane }
import ./search
import ./shot { Shot }
import ./source { Source, Unusable }

// Reads and checks every shot.
pub fn line_up(sources: [Source], keeps_dark: Bool) -> Lineup {
  var lineup = Lineup.unmoved(sources, keeps_dark)
  good = copy lineup.screening.good_shots
  middle = (good.size - 1) / 2
  reference = Guide { planes: planes_of(sources, lineup, good[middle]) }
  walk(sources, reference, good[..=middle].reversed(), edit lineup)
  walk(sources, reference, good[middle..], edit lineup)
  lineup.unmatched.sort()
  lineup
}

// Each of these takes about 90 MB at most while it's read.
const shots_at_once = 4

// `shots` begins with the reference, and goes on to one end of the stack.
fn walk(sources: [Source], reference: Guide, shots: [Shot], edit lineup: Lineup) {
  runs = lineup.runs_of_copies(shots)
  var chain = Chain { layout: sources[0].layout, guides: [reference] }
  for batch in runs[1..].chunks(shots_at_once) {
    for k, planes in cores.map(batch, run => planes_of(sources, lineup, run[0])) {
      added = chain.add(planes)
      if not added.is_matched { lineup.unmatched.push(batch[k][0]) }
      for shot in batch[k] { lineup.moves[shot] = added.move }
    }
  }
}

fn planes_of(sources: [Source], lineup: Lineup, shot: Shot) -> Frozen<List<Plane>> {
  source = sources[shot]
  var builder = Builder.new(source.layout, lineup.screening.boost)
  var position = copy source.start, scratch = Scratch.new()
  lineup.inspections[shot].read_again(
    source,
    edit position,
    Rows { top: 0, bottom: source.layout.height },
    edit scratch,
    (_, row) => builder.add(row),
  ) catch _ {
    fail Unusable { shot }
  }

  Frozen.of(builder.finish())
}

// A shot that later ones can be matched with. `estimate` leads to it from the reference, which is
// `distance` shots away. It's anchored if every step of that was a match.
data Guide {
  planes: Frozen<List<Plane>>,
  distance: Size = 0,
  estimate: Estimate = Estimate {},
  move: Move = Move {},
  is_matched: Bool = true,
  is_anchored: Bool = true,
}

// `guides` has the latest shots, newest first, and ends with the latest anchored one if that's
// older.
data Chain { layout: Layout, guides: List<Guide> }

fn Chain.add(edit self, planes: Frozen<List<Plane>>) -> Guide {
  neighbor = @guides[0]
  distance = neighbor.distance + 1
  added = @matched(planes, distance)
    else Guide { ..neighbor, planes, distance, is_matched: false, is_anchored: false }

  @guides.insert(0, added)
  older = @guides.split_off(min(search.most_apart, @guides.size))
  if not @guides.any(guide => guide.is_anchored) {
    @guides.push(older.first_where(guide => guide.is_anchored) else panic("one is always kept"))
  }

  added
}

// The move of a shot that wasn't matched is only a guess, so those are tried last.
fn Chain.matched(self, planes: Frozen<List<Plane>>, distance: Size) -> Guide? {
  for guide in @guides.sorted_by(guide => not guide.is_matched) {
    leeway = search.leeway_of(@layout, distance - guide.distance)
    estimate = guide.estimate.then(search.find(guide.planes, planes, leeway) else continue)
    move = rounded(estimate) else continue
    return Guide { planes, distance, estimate, move, is_anchored: guide.is_anchored }
  }

  none
}

// Returns none if hundreds of shots have added up to more than a move can hold.
fn rounded(estimate: Estimate) -> Move? {
  Move {
    dx: try Hundredths.of(try (100.0 * estimate.dx).round().to_int()),
    dy: try Hundredths.of(try (100.0 * estimate.dy).round().to_int()),
    scale: try Scale.of(try (F64(unscaled) * estimate.scale).round().to_int()),
  }
}
