// Changing several dates of a series at once. Each date alone is an ordinary meeting.
import calls { Edit, Seen }
import server/backend { Now, User }
import ./access
import ./calendars { Availability, Reply }
import ./costs { Shortfall }
import ./meeting { Meeting }
import ./organizing { Agenda, check_not_moved, Occasion }
import ./state { State }
import ./zones { WallSpan }

// ## Accepting all

// A date that's `:busy` is left waiting.
pub data Requested { key id: Text, local: WallSpan, availability: Availability }

// What a guest agrees to: the dates, their times, and what they cost between them.
pub data AllTerms { occasions: List<Occasion>, shortfalls: List<Shortfall> }

pub data Offer { dates: List<Requested>, terms: AllTerms }

export query offer(user: User, db: State, now: Now, series_id: Text) -> Offer {
  Requests { dates, replies, terms } = requests_in(db, user, now, series_id)
  in_zone = access.hours(db, user).zone()
  shown = List.filled_by(dates.size, turn => Requested {
    id: dates[turn].0,
    local: zones.wall_span(in_zone, replies[turn].span),
    availability: replies[turn].availability,
  })

  Offer { dates: shown, terms }
}

// This forces the dates if the terms have any shortfalls.
export mutation accept_all(
  user: User,
  edit db: State,
  now: Now,
  series_id: Text,
  seen: Seen<AllTerms>,
) {
  Requests { dates, replies, terms } = requests_in(db, user, now, series_id)
  seen.check_unchanged(
    terms,
    message: "The dates, or what they would cost your tasks, have changed. Please look again.",
  )

  for turn, (id, saved) in dates {
    if not replies[turn].is_taken() { continue }
    var answered = copy saved
    answered.answers[user.id] = replies[turn].answer
    db.meetings.put(id, answered)
  }
}

// The dates that wait for the user's answer, earliest first, and what accepting them would do.
pub type Requests { dates: List<(Text, Meeting)>, replies: List<Reply>, terms: AllTerms }

pub fn requests_in(db: State, user: User, now: Moment, series_id: Str) -> Requests {
  dates = access.attended_series(db, user, now, series_id).filter(
    ((_, saved)) => saved.stage(now) is :ahead
      and saved.answers.get(user.id) is some(:waiting | :asked_again)
  )

  spans = dates.map(((_, saved)) => saved.span)
  replies = calendars.replies_of(db, user.id, now, spans, is_own_choice: true)
  var occasions = List<Occasion>()
  for turn, (id, saved) in dates {
    if replies[turn].is_taken() { occasions.push(Occasion { id, span: saved.span }) }
  }

  terms = AllTerms { occasions, shortfalls: costs.of_dates(db, user, now, spans) }
  Requests { dates, replies, terms }
}

// ## This and later

// Which dates are later depends on the chosen one's time, so each of these takes the time seen.
export mutation decline_onward(user: User, edit db: State, now: Now, seen: Seen<Occasion>) {
  chosen = access.invitation(db, user, seen.value.id)
  for (id, saved) in this_and_later(db, user, now, seen, chosen) {
    if saved.is_canceled { continue }
    var declined = copy saved
    declined.answers[user.id] = :declined
    db.meetings.put(id, declined)
  }
}

export mutation edit_onward(
  user: User,
  edit db: State,
  now: Now,
  seen: Seen<Occasion>,
  change: Edit<Agenda>,
) -> Agenda {
  chosen = access.organized_meeting(db, user, seen.value.id)
  dates = this_and_later(db, user, now, seen, chosen)
  agenda = change.over(Agenda { title: chosen.title, note: chosen.note })
  for (id, saved) in dates {
    if saved.is_canceled { continue }
    db.meetings.put(id, Meeting { ..saved, title: agenda.title, note: agenda.note })
  }

  agenda
}

// The chosen date's row stays, so that the guests can see what became of the series.
export mutation cancel_onward(user: User, edit db: State, now: Now, seen: Seen<Occasion>) {
  chosen = access.organized_meeting(db, user, seen.value.id)
  for (id, _) in this_and_later(db, user, now, seen, chosen) { db.meetings.remove(id) }
  db.meetings.put(seen.value.id, Meeting { ..chosen, is_canceled: true, ends_series: true })
}

fn this_and_later(
  db: State,
  user: User,
  now: Moment,
  seen: Seen<Occasion>,
  chosen: Meeting,
) -> List<(Text, Meeting)> {
  chosen.check_still_on(now)
  check_not_moved(seen, chosen)
  var dates = access.later_dates(db, user, chosen)
  dates.push((seen.value.id, chosen))
  dates
}
