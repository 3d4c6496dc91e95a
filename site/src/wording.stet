// How the page words dates, times and people.
import locale
import time { Date, TimeOfDay }
import ../../share/wall_time { minutes_in_a_day, WallTime }
import ../../src/repeats { Repeat }
import ../../src/zones { Turn, WallSpan }

pub fn clock_text(minute: Int) -> Text {
  // "12:00 AM" would read as the start of the day.
  if minute == minutes_in_a_day { return "midnight" }
  locale.time(TimeOfDay.from_ms_since_midnight(minute * 60_000))
}

// A time of day, and which of the two it is if the clocks repeat it.
pub fn turn_text(minute: Int, turn: Turn) -> Text {
  match turn {
    :only_time => clock_text(minute)
    :first_time => "{clock_text(minute)} (1st)"
    :second_time => "{clock_text(minute)} (2nd)"
  }
}

// This is only for a day under its week's heading, which has the year.
pub fn day_in_week_text(date: Date) -> Text {
  "{locale.date(date, :short_weekday)}, {locale.date(date, :month_and_day)}"
}

pub fn day_text(date: Date) -> Text { "{day_in_week_text(date)}, {date.year}" }

pub fn when_text(wall: WallTime, turn: Turn) -> Text {
  "{day_text(wall.date)}, {turn_text(wall.minute, turn)}"
}

pub fn range_text(span: WallSpan) -> Text {
  start = turn_text(span.start.minute, span.start_turn)
  end = turn_text(span.end.minute, span.end_turn)
  "{start} – {end}"
}

pub fn span_text(span: WallSpan) -> Text { "{day_text(span.start.date)}, {range_text(span)}" }

// Each name has to be `isolated` already.
pub fn company_text(names: [Text]) -> Text {
  if names.is_empty() { "Just you" } else { "With {locale.list(names)}" }
}

pub table repeat_text(repeat: Repeat) -> Str {
  :weekdays    => "Every weekday"
  :weekly      => "Every week"
  :fortnightly => "Every two weeks"
}
