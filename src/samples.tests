// Schedules for other modules' tests.
import random
import ./schedule { Schedule, parse }

pub fn random_schedule(seed: u64) -> Schedule { parse(random_schedule_text(seed)) }

// A crowded schedule of short shows, in which viewers keep running into each other.
pub fn random_schedule_text(seed: u64) -> Text {
  var rng = random.new(seed), text = ""
  lengths = List.filled_by(1 + rng.below(3), _ => 1 + rng.below(50))
  for show, length in lengths { text.add("show s{show} {length}\n") }
  for viewer in 0..1 + rng.below(12) {
    var time = rng.below(30), length: Int? = none
    for _ in 0..1 + rng.below(7) {
      kind = rng.below(10)
      if length is some(end) and kind > 0 {
        action = match kind {
          1..=3 => "pause"
          4..=6 => "resume"
          7..=8 => "seek {rng.below(end + 1)}"
          else => "leave"
        }

        text.add("{time} v{viewer} {action}\n")
        if action == "leave" { length = none }
      } else {
        show = rng.below(lengths.size)
        position = if rng.below(3) == 0 { rng.below(lengths[show] + 1) } else { 0 }
        text.add("{time} v{viewer} start s{show} {position}\n")
        length = lengths[show]
      }

      time += rng.below(12)
    }
  }

  text
}
