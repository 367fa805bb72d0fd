// The reasons to refuse a run whose schedule has been read. Each check fails with its Refusal.
import ./benefit { Comparison }
import ./outcome { Outcome }
import ./report { size_text }
import ./schedule { Schedule }
import ./simulation { Setup, simulate_all }
import ./slots { max_stored_bytes }

// Why a run stopped, in words for the user.
pub data Refusal { message: Text }

pub fn check_chunks_fit_dump(plan: Schedule, viewer: Size) {
  show = plan.shows_started_by(viewer)
      .first_where(each => plan.shows[each].chunk_bytes > max_stored_bytes)
    else return
  fail Refusal {
    message: "the show {plan.shows[show].name} has chunks of over "
      + "{max_stored_bytes.with_commas()} bytes, which is too large for --dump",
  }
}

pub fn check_shows_fit_link(plan: Schedule, setup: Setup) {
  show = setup.unplayable_show(plan) else return
  fail Refusal { message: "the show {plan.shows[show].name} has a higher rate than --link" }
}

// For a run that prints as it goes. If it may have no end, this plays it through first.
pub fn check_run_ends(plan: Schedule, setup: Setup) {
  if plan.may_strand() {
    check_nobody_is_stranded(plan, simulate_all(plan, setup), "")
  }
}

// The error names a trial only if the run with the given memory is fine.
pub fn check_trials_end(plan: Schedule, comparison: Comparison) {
  check_nobody_is_stranded(plan, comparison.given.outcome, "")
  for trial in comparison.trials {
    memory = size_text(plan.in_bytes(trial.memory))
    check_nobody_is_stranded(plan, trial.outcome, " in the trial with {memory} of memory")
  }
}

// Rule 5. Nobody stalls for ever, so a run in which they would is refused.
fn check_nobody_is_stranded(plan: Schedule, outcome: Outcome, trial: Str) {
  stranded = outcome.stranded else return
  last = plan.link_changes.last() else panic("only a link line can strand a viewer")
  fail Refusal {
    message: "line {last.line}: the link never recovers enough for {plan.shows[stranded.show].name}, "
      + "so {plan.viewers[stranded.viewer]} would stall for ever{trial}",
  }
}
