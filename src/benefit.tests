import ./samples { random_schedule }

test "each trial is what a run with that much memory gives" (seed: u64, memory: u8, streams: u8) {
  schedule = random_schedule(seed)
  setup = Setup { memory: memory % 32, streams: simulation.Streams.of(streams % 6) }
  comparison = compare(schedule, setup, usual_amounts(setup.memory))
  expect comparison.given == Trial { memory: setup.memory, outcome: simulate_all(schedule, setup) }
  expect comparison.trials.map(trial => trial.memory)
    == Set.of(usual_amounts(setup.memory) + [setup.memory, comparison.enough]).keys().sorted()

  for trial in comparison.trials {
    expect trial.outcome == simulate_all(schedule, Setup { ..setup, memory: trial.memory })
  }
}

test "more than enough memory changes nothing" (seed: u64, extra: u8, streams: u8) {
  schedule = random_schedule(seed)
  setup = Setup { memory: 0, streams: simulation.Streams.of(streams % 6) }
  enough = compare(schedule, setup, []).enough
  expect simulate_all(schedule, Setup { ..setup, memory: enough + extra })
    == simulate_all(schedule, Setup { ..setup, memory: enough })
}
