// When a person works.
import time { Date }
import tzdata
import zone { Zone }
import ../share/wall_time { Minute, WallTime }
import ./slots { Slot, Span }
import ./zones

pub data Period { start: Minute, end: Minute }
  where start < end, "The end has to be after the start."

// A day that isn't worked keeps its hours, in case it's switched on again.
pub data WorkDay { is_worked: Bool, hours: Period }

pub type WorkDays = List<WorkDay> where it.size == 7  // Monday comes first.

// A person's usual week.
pub data Routine { zone_name: Text, days: WorkDays, takes_lunch: Bool, lunch: Period }

pub data TimeOff { first: Date, last: Date }
  where first <= last, "The last day can't be before the first."

pub data WorkingTime { routine: Routine, time_off: List<TimeOff> = [] }

// What everyone starts with: nine to five on weekdays, with an hour for lunch at noon.
pub fn usual(zone_name: Str) -> WorkingTime {
  hours = Period { start: 9 * 60, end: 17 * 60 }
  days = List.filled_by(7, day => WorkDay { is_worked: day < 5, hours })
  lunch = Period { start: 12 * 60, end: 13 * 60 }
  WorkingTime { routine: Routine { zone_name, days, takes_lunch: true, lunch } }
}

pub fn WorkingTime.zone(self) -> Zone {
  tzdata.load(@routine.zone_name) else panic("only a known zone is saved")
}

pub fn WorkingTime.is_off_on(self, date: Date) -> Bool {
  @time_off.any(off => off.first <= date <= off.last)
}

pub fn WorkingTime.today(self, now: Moment) -> Date { zones.wall_time(@zone(), now).date }

pub fn WorkingTime.time_off_to_come(self, now: Moment) -> List<TimeOff> {
  today = @today(now)
  @time_off.filter(off => off.last >= today)
}

// Whether they work during one minute of a day, by their own clock.
spec fn WorkingTime.works_during(self, date: Date, minute: Int) -> Bool {
  (day, lunch) = (@routine.days[date.weekday() - 1], @routine.lunch)
  day.is_worked
    and day.hours.start <= minute < day.hours.end
    and not (@routine.takes_lunch and lunch.start <= minute < lunch.end)
    and every off in @time_off { date < off.first or off.last < date }
}

// Whether they work for all of the half hour that begins then.
pub fn WorkingTime.works_at(self, start: WallTime) -> Bool {
  claim result
    == every minute in start.minute..start.minute + 30 { @works_during(start.date, minute) }

  (day, lunch) = (@routine.days[start.date.weekday() - 1], @routine.lunch)
  end = start.minute + 30
  is_in_hours = day.is_worked and day.hours.start <= start.minute and end <= day.hours.end
  is_at_lunch = @routine.takes_lunch and start.minute < lunch.end and lunch.start < end
  prove is_in_hours
    or not @works_during(start.date, start.minute)
    or not @works_during(start.date, end - 1)
  prove if is_at_lunch {
    not @works_during(start.date, max(start.minute, lunch.start))
  }

  is_in_hours and not is_at_lunch and not @is_off_on(start.date)
}

pub spec fn WorkingTime.works_in(self, slot: Slot) -> Bool {
  opaque
  @works_at(zones.start_of(@zone(), slot))
}

// The slots that they work, from `first` up to but not including `end`.
pub fn WorkingTime.slots_between(self, first: Slot, end: Slot) -> List<Slot> {
  claim every slot in result { first <= slot < end and @works_in(slot) }
  claim every slot in first..end { result.has(slot) or not @works_in(slot) }
  claim slots.are_in_order(result)

  in_zone = @zone()
  var worked = List<Slot>()
  for slot in first..end {
    if @works_at(zones.start_of(in_zone, slot)) { worked.push(slot) }
  }

  worked
}

pub fn WorkingTime.works_through(self, span: Span) -> Bool {
  claim result == every slot: Slot { @works_in(slot) or not span.covers(slot) }

  in_zone = @zone()
  for slot in span.start..span.end() {
    if not @works_at(zones.start_of(in_zone, slot)) { return false }
  }

  true
}
