// Booking a meeting that repeats.
import calls { Seen }
import server/backend { Now, Request, Tx, User }
import server/members { Members }
import ./access
import ./account { name_of }
import ./calendars { Calendar, Reply }
import ./costs { Shortfall }
import ./finder { Obstacle }
import ./limits
import ./meeting { GuestIds, Meeting, Series }
import ./organizing { Agenda }
import ./repeats { Pattern }
import ./slots { Span }
import ./state { database, State }
import ./zones { WallSpan }

const most_dates = 260

// Why the organizer's own calendar leaves a date out.
pub type Skip = time_off | busy

pub data PlannedDate { span: Span, local: WallSpan, skip: Skip?, obstacles: List<Obstacle> }

// What an organizer agrees to: the dates that remain, and what they cost between them.
pub data SeriesTerms { spans: List<Span>, shortfalls: List<Shortfall> }

pub data Preview { dates: List<PlannedDate>, terms: SeriesTerms }

// The booking form follows this from the start, so it has no pattern until one is filled in.
export query preview(
  user: User,
  request: Request,
  now: Now,
  guest_ids: GuestIds,
  pattern: Pattern?,
) -> Preview? {
  (chosen, everyone) = (try pattern, database.members())
  database.read(request, db => draw_up(db, everyone, user, now, guest_ids, chosen).preview(user))
}

// Returns the series' id. This forces it if the terms have any shortfalls.
export mutation book(
  user: User,
  edit db: State,
  edit tx: Tx,
  guest_ids: GuestIds,
  pattern: Pattern,
  seen: Seen<SeriesTerms>,
  agenda: Agenda,
) -> Text {
  plan = draw_up(db, tx.members, user, tx.now, guest_ids, pattern)
  seen.check_unchanged(
    plan.terms,
    message: "The dates, or what they would cost your tasks, have changed. Please look again.",
  )

  series = Series { id: tx.new_id(), repeat: pattern.repeat }
  Agenda { title, note } = agenda
  for turn, span in plan.terms.spans {
    answers = Map.of(plan.parties, party => (party.id, party.replies[turn].answer))
    date = Meeting { organizer_id: user.id, title, note, span, answers, series }
    db.meetings.insert(tx.new_id(), date)
  }

  series.id
}

// One person's replies to the dates that remain.
pub type Party { id: Text, name: Text, replies: List<Reply> }

pub type Plan { dates: List<PlannedDate>, terms: SeriesTerms, parties: List<Party> }

// Decides on a new series. This is all that `preview` and `book` read.
pub fn draw_up(
  db: State,
  everyone: Members,
  user: User,
  now: Moment,
  guest_ids: GuestIds,
  pattern: Pattern,
) -> Plan {
  ids = access.attendees(db, everyone, user, guest_ids)
  costs.check_bookable(pattern.first, now)
  dates = dates_in(Calendar(db, user.id, now), pattern)
  spans = remaining(dates, now)
  limits.check_room_for_dates(db, user.id, now, spans.size)
  terms = SeriesTerms { spans, shortfalls: costs.of_dates(db, user, now, spans) }
  Plan { dates, terms, parties: ask_everyone(db, user, now, ids, spans) }
}

// These have no obstacles yet.
fn dates_in(calendar: Calendar, pattern: Pattern) -> List<PlannedDate> {
  in_zone = calendar.working.zone()
  pattern.spans(in_zone).map(span => {
    local = zones.wall_span(in_zone, span)
    skip: Skip? = if calendar.working.is_off_on(local.start.date) {
      :time_off
    } else if calendar.availability(span) is :busy {
      :busy
    } else {
      none
    }

    PlannedDate { span, local, skip, obstacles: [] }
  })
}

fn remaining(dates: [PlannedDate], now: Moment) -> List<Span> {
  spans = dates.filter(date => date.skip is none).map(date => date.span)
  if not spans.all(span => slots.is_bookable(span.start, now)) { fail repeats.too_far_off() }
  if 2 <= spans.size <= most_dates { return spans }

  skipped = dates.size - spans.size
  why = if skipped == 0 {
    ""
  } else {
    ", with {skipped} skipped for your time off or other meetings"
  }

  fail calls.invalid("A series needs from 2 to {most_dates} dates. This has {spans.size}{why}.")
}

pub fn ask_everyone(db: State, user: User, now: Moment, ids: [Text], spans: [Span]) -> List<Party> {
  ids.map(id => Party {
    id,
    name: name_of(db, id),
    replies: calendars.replies_of(db, id, now, spans, is_own_choice: id == user.id),
  })
}

fn Plan.preview(self, user: User) -> Preview {
  dates = @dates.map(date => {
    turn = @terms.spans.find(date.span) else return date
    answers = @parties.map(party => Obstacle {
      name: party.name,
      is_you: party.id == user.id,
      reason: party.replies[turn].availability,
    })

    PlannedDate { ..date, obstacles: answers.filter(answer => answer.reason is not :possible) }
  })

  Preview { dates, terms: @terms }
}
