// Converts between slots and what a person's clock shows.
import time { Date, TimeOfDay }
import zone { LocalTime, Zone }
import ../share/wall_time { Minute, minutes_in_a_day, WallTime }
import ./slots { Slot, Span }

pub fn wall_time(in_zone: Zone, moment: Moment) -> WallTime {
  local = in_zone.to_local(moment)
  WallTime { date: local.date, minute: local.time.hour * 60 + local.time.minute }
}

pub fn start_of(in_zone: Zone, slot: Slot) -> WallTime { wall_time(in_zone, slots.start_of(slot)) }

// The same moment for something that ends then, so midnight belongs to the day before.
pub fn ending_at(in_zone: Zone, slot: Slot) -> WallTime {
  wall = start_of(in_zone, slot)
  if wall.minute > 0 { return wall }
  WallTime { date: wall.date.plus_days(-1) else wall.date, minute: minutes_in_a_day }
}

// The minute of the day at which its first half hour begins. That's 15 in a zone such as Nepal's.
pub fn first_minute(in_zone: Zone, now: Moment) -> Minute {
  start_of(in_zone, slots.slot_at(now)).minute % 30
}

// The slot that this time falls in. When the clocks change, a time that they repeat is taken the
// first time, and one that they skip moves forward.
pub fn slot_at(in_zone: Zone, wall: WallTime) -> Slot {
  date = wall.date.plus_days(wall.minute / minutes_in_a_day) else wall.date
  of_day = TimeOfDay.from_ms_since_midnight(wall.minute * 60_000)
  match in_zone.to_moment(LocalTime { date, time: of_day }) {
    :unique(moment) | :ambiguous(moment, _) | :skipped(_, moment) => slots.slot_at(moment)
  }
}

// When the clocks go back, they show some times twice.
pub type Turn = only_time | first_time | second_time

pub fn turn_of(in_zone: Zone, slot: Slot) -> Turn {
  start = slots.start_of(slot)
  :ambiguous(first, _) = in_zone.to_moment(in_zone.to_local(start)) else return :only_time
  if start == first { :first_time } else { :second_time }
}

// A meeting's time by one person's clock. The turns tell apart times that it shows twice.
pub data WallSpan { start: WallTime, start_turn: Turn, end: WallTime, end_turn: Turn }

pub fn wall_span(in_zone: Zone, span: Span) -> WallSpan {
  WallSpan {
    start: start_of(in_zone, span.start),
    start_turn: turn_of(in_zone, span.start),
    end: ending_at(in_zone, span.end()),
    end_turn: turn_of(in_zone, span.end()),
  }
}

// There are 46 or 50 of these on a day when the clocks change.
pub fn slots_on(in_zone: Zone, date: Date) -> List<Slot> {
  first = slots.first_open(in_zone.start_of_day(date))
  end = slots.first_open(in_zone.start_of_day(date.plus_days(1) else date))
  List.filled_by(end - first, i => first + i)
}

// Monday to Sunday.
pub fn week_of(date: Date) -> List<Date> {
  monday = date.monday()
  monday.through(monday.plus_days(6) else date)
}
