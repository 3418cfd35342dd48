// What's settled about a stack before its shots are moved, and then their moves.

import cores
import ./exposure
import ./inspection { Inspection }
import ./moves { Move }
import ./shot { Shot }
import ./source { Source, Unusable }
import ./twelve_bit { Boost }

// `inspections` and `moves` have an item for each shot, even a dark one. `unmatched` has the shots
// that only took their neighbor's move, in order.
pub data Lineup {
  inspections: List<Inspection>,
  good_shots: List<Shot>,
  boost: Boost,
  moves: List<Move>,
  unmatched: List<Shot> = [],
}

// Reads and checks every shot, and moves none yet.
pub fn Lineup.unmoved(sources: [Source], keeps_dark: Bool) -> Lineup {
  every_shot = List.filled_by(sources.size, shot => Shot(shot))
  inspections = cores.map(every_shot, shot => {
    Inspection.of(sources[shot]) catch _ { fail Unusable { shot } }
  })

  lights = inspections.map(found => found.light)
  good_shots = if keeps_dark { every_shot } else { exposure.good_shots(lights) }
  is_twelve_bit = good_shots.all(shot => inspections[shot].is_twelve_bit)
  Lineup {
    inspections,
    good_shots,
    boost: if is_twelve_bit { twelve_bit.boost } else { 0 },
    moves: List.filled(sources.size, Move {}),
  }
}

// What moves.txt holds.
pub fn Lineup.listing(self) -> Text { @good_shots.map(shot => @moves[shot].line(shot)).join("") }

// Groups each of these shots with the exact copies that follow it.
pub fn Lineup.runs_of_copies(self, shots: [Shot]) -> List<List<Shot>> {
  var runs = List<List<Shot>>()
  for k, shot in shots {
    if k == 0 or @inspections[shot] != @inspections[shots[k - 1]] { runs.push([]) }
    runs[runs.size - 1].push(shot)
  }

  runs
}
