// Measures the benefit of adding memory, by playing the same schedule with other amounts of it.
import parallel
import ./schedule { Schedule, max_total_length }
import ./simulation { Outcome, Setup, simulate_all }

const unlimited: Size = max_total_length

pub data Trial { memory: Size, outcome: Outcome }

// `trials` are in order of memory, and include `given` and `enough`. That's the least memory that
// every gap always fits in, so any more changes nothing.
pub data Comparison { given: Trial, enough: Size, trials: List<Trial> }

// No memory at all shows how much is saved just by viewers who happen to be in step.
pub fn usual_amounts(memory: Size) -> List<Size> { [0, memory * 3 / 2, memory * 2, memory * 4] }

pub fn compare(schedule: Schedule, setup: Setup, other_amounts: [Size]) -> Comparison {
  var amounts: List<Size> = [unlimited, setup.memory]
  for amount in other_amounts { amounts.push_unique(amount) }
  var trials = parallel.map(amounts, memory => {
    Trial { memory, outcome: simulate_all(schedule, Setup { ..setup, memory }) }
  })

  // No gap was turned down in the unlimited trial, and none would be with what it reserved.
  enough = trials[0].outcome.peak_reserved
  trials[0].memory = enough
  given = copy trials[1]
  trials.sort_by(trial => trial.memory)
  trials.dedup_by(trial => trial.memory)
  Comparison { given, enough, trials }
}
