// Finds the times at which some people could meet.
import time { Date }
import zone { Zone }
import server/backend { Now, Request, User }
import server/members { Members }
import ./access
import ./account { name_of }
import ./clashes { Overlaps }
import ./meeting { GuestIds }
import ./parties { load_parties, Obstacle, Party }
import ./slots { Length, Span }
import ./state { database, State }
import ./working_time { WorkingTime }
import ./zones { WallSpan }

pub data Colleague { key id: Text, name: Text }

export query colleagues(user: User) -> List<Colleague> {
  others = database.members().list().items.filter(member => access.may_invite(user, member))
  others.map(member => Colleague { id: member.id, name: name_of(database.state(), member.id) })
}

// `week` is any day in the week, or none for this one. `moving` is the id of a meeting that's being
// moved, whose own time then counts as free.
pub data Search {
  guest_ids: GuestIds,
  length: Length,
  week: Date? = none,
  any_hour: Bool = false,
  moving: Text? = none,
}

// The time is possible for everyone if there are no obstacles.
pub data Choice { span: Span, local: WallSpan, obstacles: List<Obstacle> }

pub data DayChoices { key date: Date, choices: List<Choice> }
pub data WeekChoices { monday: Date, today: Date, zone_name: Text, days: List<DayChoices> }

export query times(user: User, request: Request, now: Now, search: Search) -> WeekChoices {
  everyone = database.members()
  database.read(request, db => times_in(db, everyone, user, now, search))
}

pub fn times_in(
  db: State,
  everyone: Members,
  user: User,
  now: Moment,
  search: Search,
) -> WeekChoices {
  // Nobody is told when someone who's disabled is free.
  claim if succeeds {
    every id in search.guest_ids { id == user.id or everyone.get(id)?.disabled == false }
  }

  if search.moving is some(id) { _ = access.organized_meeting(db, user, id) }
  ids = access.attendees(db, everyone, user, search.guest_ids)
  parties = load_parties(db, user, now, ids, search.moving)
  choices_for(db, user, parties, access.hours(db, user), now, search)
}

fn choices_for(
  db: State,
  user: User,
  parties: [Party],
  working: WorkingTime,
  now: Moment,
  search: Search,
) -> WeekChoices {
  in_zone = working.zone()
  today = zones.wall_time(in_zone, now).date
  dates = zones.week_of(search.week else today)
  days = dates.map(date => {
    spans = zones.slots_on(in_zone, date).map(start => Span { start, length: search.length })
    offered = spans.filter(
      span => slots.is_bookable(span.start, now)
        and (search.any_hour or working.works_through(span))
    )
    choices = offered.map(
      span => choice_at(span, parties, Overlaps(db, user, span, search.moving), in_zone)
    )
    DayChoices { date, choices }
  })

  WeekChoices { monday: dates[0], today, zone_name: working.routine.zone_name, days }
}

fn choice_at(span: Span, parties: [Party], overlaps: Overlaps, in_zone: Zone) -> Choice {
  obstacles = parties.filter_map(
    party => party.obstacle(party.calendar.availability(span), overlaps, in_zone)
  )
  Choice { span, local: zones.wall_span(in_zone, span), obstacles }
}
