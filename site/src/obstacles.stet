// Says why someone's calendar wouldn't accept a time.
import ../../share/direction { isolated, quoted }
import ../../src/calendars { Availability }
import ../../src/clashes { Clash }
import ../../src/parties { Obstacle }
import ./time_range { TimeRange }
import ./wording { day_text, range_text }

pub fn own_obstacle(reason: Availability, clash: Clash?) -> Obstacle {
  Obstacle { name: "You", is_you: true, reason, clash }
}

pub fn obstacle_text(obstacle: Obstacle) -> Text {
  if obstacle.clash is some(clash) {
    return "{opening(obstacle, clash)} {range_text(clash.local)}."
  }

  name = isolated(obstacle.name)
  match obstacle.reason {
    _ if obstacle.is_you => own_obstacle_text(obstacle.reason)
    :busy => "{name} has another meeting."
    :off_hours => "It's outside {name}'s hours."
    else => "{name}'s work wouldn't fit."
  }
}

// The same words, with a meeting's time kept on one line.
pub view ObstacleText(obstacle: Obstacle) {
  if obstacle.clash is some(clash) {
    "{opening(obstacle, clash)} " <TimeRange span={clash.local}/> "."
  } else {
    {obstacle_text(obstacle)}
  }
}

table own_obstacle_text(reason: Availability) -> Str {
  :busy      => "You have another meeting."
  :off_hours => "It's outside your hours."
  else       => "Your work wouldn't fit."
}

// What comes before the time of a meeting that's in the way.
fn opening(obstacle: Obstacle, clash: Clash) -> Text {
  subject = if obstacle.is_you { "You have" } else { "{isolated(obstacle.name)} has" }
  day = if clash.begins_that_day { "" } else { " {day_text(clash.local.start.date)}," }
  "{subject} {quoted(clash.title)},{day}"
}
