import ./gaps
import ./rate
import ./samples { mixed_schedule, random_schedule }

test "each trial is what a run with that much memory gives" (seed: u64, memory: u8, streams: u8) {
  schedule = random_schedule(seed)
  setup = Setup { memory: memory % 32, streams: simulation.Streams.of(streams % 6) }
  comparison = compare(schedule, setup, usual_amounts(setup.memory))
  expect comparison.given == Trial { memory: setup.memory, outcome: simulate_all(schedule, setup) }
  expect comparison.trials.map(trial => trial.memory)
    == Set.of(usual_amounts(setup.memory) + [setup.memory, comparison.enough]).keys().sorted()

  for trial in comparison.trials {
    expect trial.outcome == simulate_all(schedule, Setup { ..setup, memory: trial.memory })
  }
}

test "more than enough memory changes nothing" (seed: u64, extra: u8, streams: u8) {
  schedule = random_schedule(seed)
  setup = Setup { memory: 0, streams: simulation.Streams.of(streams % 6) }
  enough = compare(schedule, setup, []).enough
  expect simulate_all(schedule, Setup { ..setup, memory: enough + extra })
    == simulate_all(schedule, Setup { ..setup, memory: enough })
}

test "with a mix of rates, enough memory does as well as any more" (
  seed: u64,
  extra: u16,
  ranking: gaps.Ranking,
) {
  schedule = mixed_schedule(seed)
  setup = Setup { memory: 0, link: rate.parse("12kbps"), ranking }
  comparison = compare(schedule, setup, [])
  best = comparison.trials.last() else panic("there's a trial with enough memory")
  expect best.outcome == simulate_all(schedule, Setup { ..setup, memory: comparison.enough })
  expect best.outcome
    == simulate_all(schedule, Setup { ..setup, memory: comparison.enough + extra })
}

type Scale = Int where 50 <= it <= 56

test "enough memory is the sum of the gaps, for the longest shows that are accepted" (
  scales: [Scale; 3],
) {
  var text = ""
  for id, scale in scales {
    text.add("show s{id} {1 << scale}\n0 leader{id} start s{id} {(1 << scale) - 5}\n")
    text.add("0 follower{id} start s{id}\n9 follower{id} leave\n")
  }

  plan = schedule.parse(text) catch _ {
    expect scales.sum(scale => 1 << scale) > unlimited
    return
  }

  expect compare(plan, Setup { memory: 0 }, []).enough == scales.sum(scale => (1 << scale) - 5)
}

test "the given memory can be as much as the unlimited trial's" {
  plan = schedule.parse("show news 9\n0 ann start news\n2 bob start news")
  comparison = compare(plan, Setup { memory: unlimited }, [])
  expect comparison.given.memory == unlimited and comparison.enough == 2
  expect comparison.trials.map(trial => trial.memory) == [2, unlimited]
}
