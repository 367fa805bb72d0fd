// For testing that a run-time check really stops the program.
import runtime
import sim
import tasks

// Returns the message that `work` panics with, or none if it finishes.
pub fn panic_of(work: concurrent fn()) -> Text? {
  sim.allow_panics(1)
  tasks.isolated(() => work()) catch _ { return runtime.last_stop()?.message }
  none
}
