// Reads some shots side by side, a strip of rows at a time, so that each strip's contest is over
// while its pixels are still at hand. The first pass is one sweep, or sometimes more.

import cores
import parallel
import tasks
import ./agenda { Agenda, Guess, Progress }
import ./choices { ChoiceLine }
import ./inflate { Scratch }
import ./keep { Kept }
import ./screening { Metering }
import ./shot { Shot }
import ./stack { Job }
import ./steps { Done, Gauging, Record, Track }

// `choices` and `kept` have each row of blocks, and `records` has each shot that was read, in
// order.
pub data Sweep {
  choices: List<ChoiceLine>,
  kept: List<List<Kept>>,
  records: List<Record>,
  guesses: List<Guess>,
}

locked port Board = Agenda { next, changes, abandon, take_results }

// Reads on until it has dealt with the blocks above the row `until`. If it's guessing, it leaves
// the shots that look dark so far out of each contest.
pub fn Sweep.of(
  job: Job,
  shots: [Shot],
  gauging: Gauging,
  until: Size,
  is_guessing: Bool = false,
) -> Sweep {
  var progress = Progress {}, records = List<Record>()
  workers = if job.schedule.is_small { 1 } else { cores.count() }
  for batch in shots.chunks(job.schedule.batch_size) {
    orders = agenda.Orders {
      schedule: job.schedule,
      parts: steps.part_count(job.layout),
      until: min(until, job.layout.height),
      is_guessing,
      is_last_batch: batch.last() == shots.last(),
      workers,
    }

    started = parallel.map(batch, shot => Track.new(job, shot, gauging))
    with Board = Agenda.new(orders, started, progress) {
      cores.each(workers, _ => work(job))
      (ended, tracks) = Board.take_results()
      progress = ended
      for track in take tracks { records.push(track.into_record()) }
    }
  }

  Progress { choices, kept, guesses, .. } = take progress
  Sweep { choices, kept, records, guesses }
}

pub fn Sweep.meterings(self) -> List<Metering> { @records.map(record => record.metering) }

fn work(job: Job) {
  var done: Done? = none, scratch = Scratch.new()
  loop {
    match take Board.next(done.take()) {
      :step(step) => done = step.run(job, edit scratch) catch fault {
        Board.abandon()
        fail fault
      }
      :wait(changes) => await_change(changes)
      :over => return
    }
  }
}

// On a busy machine, waking a core takes longer than most waits last. So a core looks for a step
// this many times before it sleeps.
const eager_looks = 100_000

fn await_change(seen: Size) {
  for _ in 0..eager_looks {
    if Board.changes() != seen { return }
  }

  while Board.changes() == seen and tasks.sleep(200us) is :woke {}
}
