// How the page words dates and times.
import locale
import time { Date, TimeOfDay }
import ../../share/wall_time { minutes_in_a_day, WallTime }

pub fn clock_text(minute: Int) -> Text {
  // "12:00 AM" would read as the start of the day.
  if minute == minutes_in_a_day { return "midnight" }
  locale.time(TimeOfDay.from_ms_since_midnight(minute * 60_000))
}

// This is only for a day under its week's heading, which has the year.
pub fn day_in_week_text(date: Date) -> Text {
  "{locale.date(date, :short_weekday)}, {locale.date(date, :month_and_day)}"
}

pub fn day_text(date: Date) -> Text { "{day_in_week_text(date)}, {date.year}" }

pub fn when_text(wall: WallTime) -> Text { "{day_text(wall.date)}, {clock_text(wall.minute)}" }

pub fn hours_text(start: Int, end: Int) -> Text { "{clock_text(start)} – {clock_text(end)}" }

pub fn span_text(start: WallTime, end: WallTime) -> Text {
  "{day_text(start.date)}, {hours_text(start.minute, end.minute)}"
}
