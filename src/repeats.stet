// The dates on which a meeting repeats.
import calls
import time { Date }
import zone { Zone }
import ../share/wall_time { WallTime }
import ./slots { Span }
import ./zones

pub type Repeat = weekdays | weekly | fortnightly

// `last_day` is by the organizer's clock, and needn't be one of the dates.
pub data Pattern { first: Span, repeat: Repeat, last_day: Date }

// Each date's time, earliest first. The first is just as it was picked, even in the second round of
// a repeated hour, and the rest have its time on the clock.
pub fn Pattern.spans(self, in_zone: Zone) -> List<Span> {
  start = zones.start_of(in_zone, @first.start)
  if @repeat is :weekdays and not is_weekday(start.date) {
    fail calls.invalid("A series on every weekday has to start on one, from Monday to Friday.")
  }

  if @last_day < start.date {
    fail calls.invalid("The last day can't be before the first.")
  }

  // This only bounds the work. The dates that are too far off may yet be skipped.
  if days_between(start.date, @last_day) > 2 * slots.horizon_days { fail too_far_off() }

  days = start.date.through(@last_day).filter(day => falls_on(@repeat, start.date, day))
  days.map(date => {
    if date == start.date { return @first }
    Span { ..@first, start: zones.slot_at(in_zone, WallTime { ..start, date }) }
  })
}

pub fn too_far_off() -> calls.CallError {
  calls.invalid("Every date has to be in the next two years. Choose an earlier last day.")
}

fn falls_on(repeat: Repeat, first: Date, day: Date) -> Bool {
  match repeat {
    :weekdays => is_weekday(day)
    :weekly => days_between(first, day) % 7 == 0
    :fortnightly => days_between(first, day) % 14 == 0
  }
}

fn is_weekday(day: Date) -> Bool { day.weekday() <= 5 }
fn days_between(first: Date, last: Date) -> Int { Int(last.day_number()) - first.day_number() }
