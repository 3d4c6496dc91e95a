// Says why someone's calendar wouldn't accept a time.
import ../../src/calendars { Availability }
import ../../src/clashes { Clash }
import ../../src/finder { Obstacle }
import ./wording { range_text, span_text }

pub fn obstacle_text(obstacle: Obstacle) -> Text {
  if obstacle.is_you { return own_obstacle_text(obstacle.reason, obstacle.clash) }
  if obstacle.clash is some(clash) { return "{obstacle.name} has {clash_text(clash)}." }
  match obstacle.reason {
    :busy => "{obstacle.name} has another meeting."
    :off_hours => "It's outside {obstacle.name}'s hours."
    else => "{obstacle.name}'s work wouldn't fit."
  }
}

pub fn own_obstacle_text(reason: Availability, clash: Clash?) -> Text {
  if clash is some(known) { return "You have {clash_text(known)}." }
  match reason {
    :busy => "You have another meeting."
    :off_hours => "It's outside your hours."
    else => "Your work wouldn't fit."
  }
}

fn clash_text(clash: Clash) -> Text {
  when = if clash.begins_that_day { range_text(clash.local) } else { span_text(clash.local) }
  "“{clash.title}”, {when}"
}
