// Schedules for other modules' tests.
import random
import ./schedule { Schedule, parse }

pub fn random_schedule(seed: u64) -> Schedule { parse(random_schedule_text(seed)) }

// Its chunks have 125 to 1,000 bytes.
pub fn mixed_schedule(seed: u64) -> Schedule { parse(random_schedule_text(seed, "kbps"), 300) }

// A mixed schedule whose link fades, often below a show's rate, and may never recover.
pub fn stormy_schedule(seed: u64) -> Schedule {
  parse(random_schedule_text(seed, "kbps") + random_weather(seed, "kbps"), 300)
}

// Its shows last a few seconds, so events often come just as someone finishes one.
pub fn short_schedule(seed: u64) -> Schedule { parse(random_schedule_text(seed, longest: 14)) }

// Link lines in no order, some of them with the same time.
pub fn random_weather(seed: u64, rate_unit: Str) -> Text {
  var rng = random.new(~seed), text = ""
  for _ in 0..1 + rng.below(8) {
    rate = if rng.below(5) == 0 { "full" } else { "{1 + rng.below(1 + rng.below(20))}{rate_unit}" }
    text.add("link {3 * rng.below(30)} {rate}\n")
  }

  text
}

// A crowded schedule of short shows, in which viewers keep running into each other. With a
// unit, such as "kbps", most of the shows have a rate of 1 to 8 of those.
pub fn random_schedule_text(seed: u64, rate_unit: Str? = none, longest: Int = 50) -> Text {
  var rng = random.new(seed), text = ""
  lengths = List.filled_by(1 + rng.below(3), _ => 1 + rng.below(longest))
  for show, length in lengths {
    rate = if rate_unit is some(unit) {
      ["", "1{unit}", "2{unit}", "3{unit}", "8{unit}"][rng.below(5)]
    } else {
      ""
    }

    text.add("show s{show} {length} {rate}\n")
  }

  for viewer in 0..1 + rng.below(12) {
    var time = rng.below(30), length: Int? = none
    for _ in 0..1 + rng.below(7) {
      kind = rng.below(10)
      if length is some(end) and kind > 0 {
        action = match kind {
          1..=3 => "pause"
          4..=6 => "resume"
          7..=8 => "seek {rng.below(end + 1)}"
          else => "leave"
        }

        text.add("{time} v{viewer} {action}\n")
        if action == "leave" { length = none }
      } else {
        show = rng.below(lengths.size)
        position = if rng.below(3) == 0 { rng.below(lengths[show] + 1) } else { 0 }
        text.add("{time} v{viewer} start s{show} {position}\n")
        length = lengths[show]
      }

      time += rng.below(12)
    }
  }

  text
}
