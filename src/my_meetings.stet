// The meetings that a person is in.
import calls { Seen }
import server/backend { Now, Request, User }
import server/members { Members }
import ../share/meeting_state { Answer, Stage }
import ./access
import ./account { name_of }
import ./agendas { Agenda }
import ./calendars { Calendar }
import ./costs { Cost, Shortfall }
import ./meeting { Meeting, Series }
import ./organizing { Occasion }
import ./slots { Span }
import ./state { database, State }
import ./zones { WallSpan }

// `answer` is none while their account is disabled.
pub data Attendee { key id: Text, name: Text, is_you: Bool, answer: Answer? }

pub data ListedMeeting {
  key id: Text,
  agenda: Agenda,
  span: Span,
  local: WallSpan,
  stage: Stage,
  series: Series?,
  ends_series: Bool,
  organizer: Text,
  is_organizer: Bool,
  is_organizer_disabled: Bool,
  attendees: List<Attendee>,
  my_answer: Answer,
  cost: Cost?,  // This is there if the user hasn't accepted the meeting, and still could.
}

// Lists the meetings that haven't ended, soonest first.
export query upcoming(user: User, request: Request, now: Now) -> List<ListedMeeting> {
  everyone = database.members()
  database.read(request, db => upcoming_in(db, everyone, user, now))
}

pub fn upcoming_in(db: State, everyone: Members, user: User, now: Moment) -> List<ListedMeeting> {
  calendar = Calendar(db, user.id, now)
  found = access.meetings(db, user, ending_after: slots.slot_at(now))
  describe_all(db, everyone, user, now, calendar, found).sorted_by(it => it.span.start)
}

export query to_move(user: User, request: Request, now: Now, id: Text) -> ListedMeeting {
  everyone = database.members()
  database.read(request, db => to_move_in(db, everyone, user, now, id))
}

pub fn to_move_in(db: State, everyone: Members, user: User, now: Moment, id: Str) -> ListedMeeting {
  saved = access.organized_meeting(db, user, id)
  saved.check_still_on(now)
  describe(db, everyone, user, now, Calendar(db, user.id, now), id, saved)
}

pub fn describe_all(
  db: State,
  everyone: Members,
  user: User,
  now: Moment,
  calendar: Calendar,
  found: [(Text, Meeting)],
) -> List<ListedMeeting> {
  claim result.size == found.size
  claim every i, (id, saved) in found {
    describe(db, everyone, user, now, calendar, id, saved) returns _
      and identical(result[i], describe(db, everyone, user, now, calendar, id, saved))
  }

  found.map(((id, saved)) => describe(db, everyone, user, now, calendar, id, saved))
}

pub fn describe(
  db: State,
  everyone: Members,
  user: User,
  now: Moment,
  calendar: Calendar,
  id: Str,
  saved: Meeting,
) -> ListedMeeting {
  // Nobody is told that someone who's disabled is going, and nobody else's answer is held back.
  claim every attendee in result.attendees {
    (attendee.answer is none) == (everyone.get(attendee.id) is some(member) and member.disabled)
  }

  (in_zone, stage) = (calendar.working.zone(), saved.stage(now))
  is_open = stage is :ahead and not saved.books(user.id)
  ListedMeeting {
    id,
    agenda: Agenda { title: saved.title, note: saved.note },
    span: saved.span,
    local: zones.wall_span(in_zone, saved.span),
    stage,
    series: saved.series,
    ends_series: saved.ends_series,
    organizer: name_of(db, saved.organizer_id),
    is_organizer: saved.organizer_id == user.id,
    is_organizer_disabled: access.is_disabled(everyone, saved.organizer_id),
    attendees: saved.answers.map((person_id, answer) => Attendee {
      id: person_id,
      name: name_of(db, person_id),
      is_you: person_id == user.id,
      answer: access.shown_answer(everyone, user, person_id, answer),
    }),
    my_answer: saved.answers.get(user.id) else panic("the user is in it"),
    cost: if is_open { costs.to_user(db, user, calendar, saved.span) } else { none },
  }
}

// What a guest agrees to: the meeting, its time, and what it costs them.
pub data Terms { occasion: Occasion, shortfalls: List<Shortfall> }

// This forces the meeting if the terms have any shortfalls.
export mutation accept(user: User, edit db: State, now: Now, seen: Seen<Terms>) {
  // If this books the user, it's at the time and the cost that they saw.
  claim if succeeds
      and (old db).meetings.row(seen.value.occasion.id) is some(was)
      and not was.books(user.id) {
    was.span == seen.value.occasion.span
      and costs.of_booking(old db, user, now, was.span).shortfalls == seen.value.shortfalls
  }

  claim if succeeds {
    db.meetings.row(seen.value.occasion.id) is some(saved) and saved.books(user.id)
  }

  id = seen.value.occasion.id
  var saved = access.attended_meeting(db, user, id)
  if saved.books(user.id) { return }
  saved.check_still_on(now)
  if saved.stage(now) is :begun { fail calls.invalid("That meeting has already begun.") }

  cost = costs.of_booking(db, user, now, saved.span)
  terms = Terms { occasion: Occasion { id, span: saved.span }, shortfalls: cost.shortfalls }
  seen.check_unchanged(
    terms,
    message: "The meeting's time or its cost has changed. Please look again.",
  )
  saved.answers[user.id] = cost.agree()
  db.meetings.put(id, saved)
}

export mutation decline(user: User, edit db: State, now: Now, seen: Seen<Occasion>) {
  id = seen.value.id
  var saved = access.invitation(db, user, id)
  saved.check_still_on(now)
  organizing.check_not_moved(seen, saved)
  saved.answers[user.id] = :declined
  db.meetings.put(id, saved)
}
