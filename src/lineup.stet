// What's settled about a stack before its shots are moved, and then their moves.

import cores
import ./inspection { Inspection }
import ./moves { Move }
import ./screening { Screening }
import ./shot { Shot, every_shot }
import ./source { Source, Unusable }

// `inspections` and `moves` have an item for each shot, even a dark one. `unmatched` has the shots
// that only took their neighbor's move, in order.
pub data Lineup {
  inspections: List<Inspection>,
  screening: Screening,
  moves: List<Move>,
  unmatched: List<Shot> = [],
}

// Reads and checks every shot, and moves none yet.
pub fn Lineup.unmoved(sources: [Source], keeps_dark: Bool) -> Lineup {
  inspections = cores.map(every_shot(sources.size), shot => {
    Inspection.of(sources[shot]) catch _ { fail Unusable { shot } }
  })

  screening = Screening.of(inspections.map(found => found.metering), keeps_dark)
  Lineup { inspections, screening, moves: List.filled(sources.size, Move {}) }
}

// What moves.txt holds.
pub fn Lineup.listing(self) -> Text {
  @screening.good_shots.map(shot => @moves[shot].line(shot)).join("")
}

// Groups each of these shots with the exact copies that follow it.
pub fn Lineup.runs_of_copies(self, shots: [Shot]) -> List<List<Shot>> {
  var runs = List<List<Shot>>()
  for k, shot in shots {
    if k == 0 or @inspections[shot] != @inspections[shots[k - 1]] { runs.push([]) }
    runs[runs.size - 1].push(shot)
  }

  runs
}
