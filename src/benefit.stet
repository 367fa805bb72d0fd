// Measures the benefit of adding memory, by playing the same schedule with other amounts of it.
import parallel
import ./outcome { Outcome }
import ./schedule { Schedule, max_total }
import ./simulation { Setup, simulate_all }

const unlimited: Size = max_total

pub data Trial { memory: Int, outcome: Outcome }

// `trials` are in order of memory, and include `given` and `enough`. That's the least memory that
// every gap always fits in, so any more changes nothing.
pub data Comparison { given: Trial, enough: Size, trials: List<Trial> }

// No memory at all shows how much is saved just by viewers who happen to be in step.
pub fn usual_amounts(memory: Size) -> List<Int> { [0, memory * 3 / 2, memory * 2, memory * 4] }

pub fn compare(schedule: Schedule, setup: Setup, other_amounts: [Int]) -> Comparison {
  asked = Set.of([Int(setup.memory)] + other_amounts).keys()
  var trials = parallel.map([Int(unlimited)] + asked, memory => {
    // A multiple of the given memory can be more than all the shows, and then the rest goes unused.
    usable = min(memory, unlimited)
    Trial { memory, outcome: simulate_all(schedule, Setup { ..setup, memory: usable }) }
  })

  given = copy trial_with(trials, setup.memory)

  // No gap was turned down in the unlimited trial, and none would be with just what it reserved.
  // So it stands for a trial with that much.
  edit ample = trial_with(edit trials, unlimited)
  enough = ample.outcome.peaks.reserved
  ample.memory = enough

  trials.sort_by(trial => trial.memory)
  trials.dedup_by(trial => trial.memory)
  Comparison { given, enough, trials }
}

fn trial_with(trials: [Trial], memory: Int) -> edit Trial {
  trials.first_where(trial => trial.memory == memory) else panic("that amount was tried")
}
