// Follows the groups through a simulation, as they split and join.
import ./lane { Group }
import ./schedule { Schedule, time_text }
import ./simulation { Setup, Simulation }

// Gives `print` a line for a show each time that its groups change.
pub fn run(schedule: Schedule, setup: Setup, print: fn(Str)) {
  var simulation = Simulation.new(schedule, setup), before = Map<Size, List<Group>>()
  while not simulation.is_over() {
    time = simulation.step((_, _) => {})
    after = simulation.groups_by_show()
    for show in Set.of(before.keys() + after.keys()).keys().sorted() {
      if before.get(show) == after.get(show) { continue }
      groups = if after.get(show) is some(all) { describe(schedule, all) } else { "nobody" }
      print("{time_text(time)}  {schedule.shows[show].name}  {groups}")
    }

    before = after
  }
}

fn describe(schedule: Schedule, groups: [Group]) -> Text {
  groups
    .map(group => {
      names = group.map(member => {
        "{schedule.viewers[member.viewer]}{if member.is_paused { "(paused)" } else { "" }}"
      })

      "[{names.join(" ")}]"
    })
    .join(" ")
}
