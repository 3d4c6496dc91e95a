// Days and times, written as a test would say them.
import time { Date }
import ../../share/wall_time { WallTime }
import ../slots { Slot, Span }

pub fn day_of(text: Str) -> Date { Date.parse(text) else panic("no such day") }

pub fn wall_on(day: Str, minute: Int) -> WallTime { WallTime { date: day_of(day), minute } }

// A time in UTC, such as "2027-01-11 10:00".
pub fn span_at(text: Str, length: slots.Length = 2) -> Span {
  moment = time.parse("{text.replace(" ", "T")}:00Z") else panic("no such time")
  Span { start: slots.slot_at(moment), length }
}

// ## Days of March

// Scenes begin on Monday, March 1, 2027, just after 09:00 in UTC.
pub fn march(day: Int) -> Date { Date.of(2027, 3, day) else panic("no such day") }

pub fn wall(day: Int, clock: Str) -> WallTime {
  parsed = time.TimeOfDay.parse(clock) else panic("no such time")
  WallTime { date: march(day), minute: parsed.hour * 60 + parsed.minute }
}

// The slot that begins at this time in UTC, on this day of March.
pub fn utc(day: Int, clock: Str) -> Slot {
  slots.slot_at(march(day).start_of_day()) + wall(day, clock).minute / 30
}
