// One week of a person's own calendar, ready to draw.
import time { Date }
import zone { Zone }
import server/backend { Now, Request, User }
import server/members { Members }
import ../share/meeting_state { is_request }
import ../share/wall_time { Minute, WallTime }
import ./access
import ./calendars { Calendar }
import ./my_meetings { ListedMeeting }
import ./my_tasks { ListedTask }
import ./planner { Placement }
import ./slots { Slot }
import ./state { database, State }
import ./zones { Turn }

// Some half hours in a row, within one day, during which the clocks don't change.
pub data Stretch { first: Slot, start: Minute, length: Int, turn: Turn }

// A request holds no time, so it may lie over other entries.
pub type Kind = focus | meeting | request

pub data Entry { kind: Kind, id: Text, stretch: Stretch }  // `id` is a task's or a meeting's.

// `spare` counts the half hours of working time that are still ahead, and have nothing in them.
pub data Day {
  key date: Date,
  is_off: Bool,
  working: List<Stretch>,
  entries: List<Entry>,
  spare: Int,
}

pub data Week {
  monday: Date,
  now: WallTime,
  zone_name: Text,
  days: List<Day>,
  tasks: List<ListedTask>,  // These are all the unfinished ones, whenever they're due.
  meetings: List<ListedMeeting>,
}

// `week` is any day in the week, or none for this one.
export query get(user: User, request: Request, now: Now, week: Date?) -> Week {
  everyone = database.members()
  database.read(request, db => week_in(db, everyone, user, now, week))
}

pub fn week_in(db: State, everyone: Members, user: User, now: Moment, week: Date?) -> Week {
  calendar = Calendar(db, user.id, now)
  (plan, local_now) = (calendar.plan(), zones.wall_time(calendar.working.zone(), now))
  dates = zones.week_of(week else local_now.date)
  meetings = meetings_on(db, everyone, user, now, calendar, dates)
  Week {
    monday: dates[0],
    now: local_now,
    zone_name: calendar.working.routine.zone_name,
    days: dates.map(date => day_of(calendar, plan, meetings, date)),
    tasks: my_tasks.describe_all(db, user, now).filter(task => task.status is not :done),
    meetings,
  }
}

fn meetings_on(
  db: State,
  everyone: Members,
  user: User,
  now: Moment,
  calendar: Calendar,
  dates: [Date],
) -> List<ListedMeeting> {
  in_zone = calendar.working.zone()
  shown = dates.flat_map(date => zones.slots_on(in_zone, date))
  [first, .., last] = shown else return []
  found = access.meetings(db, user, ending_after: first)
    .filter(((_, saved)) => saved.span.start <= last and not saved.is_canceled)
  my_meetings.describe_all(db, everyone, user, now, calendar, found)
}

fn day_of(
  calendar: Calendar,
  plan: Map<Text, Placement>,
  meetings: [ListedMeeting],
  date: Date,
) -> Day {
  in_zone = calendar.working.zone()
  all_day = zones.slots_on(in_zone, date)
  worked = all_day.filter(slot => calendar.working.works_at(zones.start_of(in_zone, slot)))
  var entries = List<Entry>(), spare = worked.filter(slot => slot >= calendar.first_open)
  for (kind, id, held) in contents_of(all_day, plan, meetings) {
    for stretch in stretches(in_zone, held) { entries.push(Entry { kind, id, stretch }) }
    if kind is not :request { spare.retain(slot => not held.has(slot)) }
  }

  Day {
    date,
    is_off: calendar.working.is_off_on(date),
    working: stretches(in_zone, worked),
    entries: entries.sorted_by(entry => entry.stretch.first),
    spare: spare.size,
  }
}

// Which of a day's slots each task and meeting has.
fn contents_of(
  all_day: [Slot],
  plan: Map<Text, Placement>,
  meetings: [ListedMeeting],
) -> List<(Kind, Text, List<Slot>)> {
  var contents = List<(Kind, Text, List<Slot>)>()
  for id, placement in plan {
    contents.push((:focus, id, placement.pieces.filter(slot => all_day.has(slot))))
  }

  for meeting in meetings {
    kind = kind_of(meeting) else continue
    contents.push((kind, meeting.id, all_day.filter(slot => meeting.span.covers(slot))))
  }

  contents
}

fn kind_of(meeting: ListedMeeting) -> Kind? {
  if is_request(meeting.my_answer, meeting.stage) { return :request }
  if meeting.my_answer is :accepted | :forced { :meeting } else { none }
}

// Joins the slots that follow one another.
fn stretches(in_zone: Zone, in_order: [Slot]) -> List<Stretch> {
  var joined = List<Stretch>()
  for slot in in_order {
    (start, turn) = (zones.start_of(in_zone, slot).minute, zones.turn_of(in_zone, slot))
    next = Stretch { first: slot, start, length: 1, turn }
    if joined.last() is some(last) and last.runs_into(next) {
      joined[joined.size - 1].length += 1
    } else {
      joined.push(next)
    }
  }

  joined
}

fn Stretch.runs_into(self, next: Stretch) -> Bool {
  next.first == @first + @length and next.start == @start + @length * 30 and next.turn == @turn
}
