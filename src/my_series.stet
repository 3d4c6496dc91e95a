// Changing several dates of a series at once. Each date alone is an ordinary meeting.
part proofs/my_series

import calls { Edit, Seen }
import server/backend { Now, User }
import ../share/meeting_state { is_request }
import ./access
import ./agendas { Agenda, is_edit_of, keeps_what_was_left_alone, takes_changes }
import ./calendars { Availability, is_spared, Reply }
import ./clashes { Clash }
import ./costs { Shortfall }
import ./meeting { Meeting }
import ./meeting_rules { books_fairly }
import ./organizing { check_not_moved, Occasion }
import ./state { State }
import ./zones { WallSpan }

// ## Accepting all

// A date that's `:busy` is left waiting.
pub data Requested { key id: Text, local: WallSpan, availability: Availability, clash: Clash? }

// What a guest agrees to: the dates, their times, and what they cost between them.
pub data AllTerms { occasions: List<Occasion>, shortfalls: List<Shortfall> }

pub data Offer { dates: List<Requested>, terms: AllTerms }

export query offer(user: User, db: State, now: Now, series_id: Text) -> Offer {
  Requests { dates, replies, terms } = requests_in(db, user, now, series_id)
  in_zone = access.hours(db, user).zone()
  shown = List.filled_by(dates.size, turn => Requested {
    id: dates[turn].0,
    local: zones.wall_span(in_zone, replies[turn].span),
    availability: replies[turn].availability,
    clash: clashes.own(db, user, in_zone, replies[turn].span),
  })

  Offer { dates: shown, terms }
}

// This forces the dates if the terms have any shortfalls.
export mutation accept_all(
  user: User,
  edit db: State,
  now: Now,
  series_id: Text,
  seen: Seen<AllTerms>,
) {
  claim if succeeds {
    requests_in(old db, user, now, series_id).terms == seen.value
  }

  // It books the user for just the dates that they saw, at the times that they saw.
  claim if succeeds {
    every date in seen.value.occasions {
      db.meetings.row(date.id) is some(saved) and saved.span == date.span and saved.books(user.id)
    }
  }

  claim every id: Text {
    identical(db.meetings.row(id), (old db).meetings.row(id))
      or any date in seen.value.occasions { date.id == id }
  }

  // Between them, the dates cost no work unless the user saw a cost.
  claim if succeeds and seen.value.shortfalls.is_empty() { is_spared(old db, db, user.id, now) }

  // It only changes the user's answer to dates of this series that were waiting for it.
  claim every id: Text {
    identical(db.meetings.row(id), (old db).meetings.row(id))
      or ((old db).meetings.row(id) is some(was)
        and is_request_in(was, user, now, series_id)
        and db.meetings.row(id) is some(saved)
        and saved.books(user.id)
        and saved.only_differs_in_answer(was, user.id))
  }

  requests = requests_in(db, user, now, series_id)
  seen.check_unchanged(
    requests.terms,
    message: "The dates, or what they would cost your tasks, have changed. Please look again.",
  )

  requests.save(edit db, user)
  proof saving_is_fair(requests, old db, db, user, now, series_id)
}

// The dates that wait for the user's answer, earliest first, and what accepting them would do.
pub type Requests { dates: List<(Text, Meeting)>, replies: List<Reply>, terms: AllTerms }

pub fn requests_in(db: State, user: User, now: Moment, series_id: Str) -> Requests {
  claim if succeeds { result.are_drawn_from(db, user, now, series_id) }

  dates = access.attended_series(db, user, now, series_id).filter(
    ((_, saved)) => saved.answers.get(user.id) is some(answer)
      and is_request(answer, saved.stage(now))
  )

  prove every (id, saved) in dates {
    identical(db.meetings.row(id), some(saved)) and is_request_in(saved, user, now, series_id)
  }

  spans = dates.map(((_, saved)) => saved.span)
  replies = calendars.replies_of(db, user.id, now, spans, is_own_choice: true)
  terms = AllTerms {
    occasions: taken(dates, replies),
    shortfalls: costs.of_dates(db, user, now, spans),
  }

  Requests { dates, replies, terms }
}

fn taken(dates: [(Text, Meeting)], replies: [Reply]) -> List<Occasion> {
  proved require replies.size == dates.size
  claim are_those_taken(result, dates, replies)

  var occasions = List<Occasion>()
  for turn, (id, saved) in dates {
    if replies[turn].is_taken() { occasions.push(Occasion { id, span: saved.span }) }
  }

  occasions
}

fn Requests.save(self, edit db: State, user: User) {
  proved require @are_rows_of(db) and calendars.are_apart(@replies)
  claim @has_saved(@dates.size, old db, db, user)

  for turn, (id, saved) in @dates {
    invariant @has_saved(turn, old db, db, user)

    if @replies[turn].is_taken() {
      db.meetings.put(id, saved.with_answer(user.id, @replies[turn].answer))
    }
  }
}

// ## This and later

// Which dates are later depends on the chosen one's time, so each of these takes the time seen.
export mutation decline_onward(user: User, edit db: State, now: Now, seen: Seen<Occasion>) {
  claim every id: Text {
    if succeeds
        and is_onward(old db, user, seen.value.id, id)
        and (old db).meetings.row(id) is some(was)
        and not was.is_canceled {
      db.meetings.row(id) is some(saved)
        and saved.answers.get(user.id) is some(:declined)
        and saved.only_differs_in_answer(was, user.id)
    } else {
      identical(db.meetings.row(id), (old db).meetings.row(id))
    }
  }

  chosen = access.invitation(db, user, seen.value.id)
  dates = this_and_later(db, user, now, seen, chosen)
  for done, (id, saved) in dates {
    invariant every i in 0..done {
      dates[i].1.is_canceled
        or (db.meetings.row(dates[i].0) is some(declined)
          and declined.answers.get(user.id) is some(:declined)
          and declined.only_differs_in_answer(dates[i].1, user.id))
    }

    invariant every other: Text {
      identical(db.meetings.row(other), (old db).meetings.row(other))
        or any i in 0..done { dates[i].0 == other and not dates[i].1.is_canceled }
    }

    if not saved.is_canceled { db.meetings.put(id, saved.with_answer(user.id, :declined)) }
  }
}

// `over` refuses a form that didn't show what's saved, so a field was changed if it now differs.
export mutation edit_onward(
  user: User,
  edit db: State,
  now: Now,
  seen: Seen<Occasion>,
  change: Edit<Agenda>,
) -> Agenda {
  claim keeps_what_was_left_alone(change, old db, db)

  // What was changed goes to each of the dates.
  claim if succeeds { is_edit_of(change, old db, seen.value.id, result) }
  claim every id: Text {
    if succeeds
        and is_onward(old db, user, seen.value.id, id)
        and (old db).meetings.row(id) is some(was)
        and not was.is_canceled {
      (old db).meetings.row(seen.value.id) is some(shown)
        and takes_changes(was, db.meetings.row(id), shown, result)
    } else {
      identical(db.meetings.row(id), (old db).meetings.row(id))
    }
  }

  chosen = access.organized_meeting(db, user, seen.value.id)
  dates = this_and_later(db, user, now, seen, chosen)
  agenda = change.over(Agenda { title: chosen.title, note: chosen.note })
  for done, (id, saved) in dates {
    invariant every i in 0..done {
      dates[i].1.is_canceled
        or takes_changes(dates[i].1, db.meetings.row(dates[i].0), chosen, agenda)
    }

    if saved.is_canceled { continue }
    title = if agenda.title == chosen.title { saved.title } else { agenda.title }
    note = if agenda.note == chosen.note { saved.note } else { agenda.note }
    db.meetings.put(id, Meeting { ..saved, title, note })
  }

  agenda
}

// The chosen date's row stays, so that the guests can see what became of the series.
export mutation cancel_onward(user: User, edit db: State, now: Now, seen: Seen<Occasion>) {
  claim every id: Text {
    if fails or not is_onward(old db, user, seen.value.id, id) {
      identical(db.meetings.row(id), (old db).meetings.row(id))
    } else if id == seen.value.id {
      db.meetings.row(id) is some(saved) and saved.is_canceled and saved.ends_series
    } else {
      db.meetings.row(id) is none
    }
  }

  chosen = access.organized_meeting(db, user, seen.value.id)
  for (id, _) in this_and_later(db, user, now, seen, chosen) { db.meetings.remove(id) }
  db.meetings.put(seen.value.id, Meeting { ..chosen, is_canceled: true, ends_series: true })
}

// It's the chosen date, or one of the user's that now begins after it in the same series. This
// doesn't call `Meeting.follows`, so that a slip there can't change the claims too.
spec fn is_onward(db: State, user: User, chosen_id: Str, id: Str) -> Bool {
  (some(chosen), some(date)) = (db.meetings.row(chosen_id), db.meetings.row(id)) else return false
  id == chosen_id
    or (date.series is some(series)
      and chosen.series?.id == series.id
      and date.organizer_id == chosen.organizer_id
      and date.answers.has(user.id)
      and date.span.start > chosen.span.start)
}

fn this_and_later(
  db: State,
  user: User,
  now: Moment,
  seen: Seen<Occasion>,
  chosen: Meeting,
) -> List<(Text, Meeting)> {
  proved require identical(db.meetings.row(seen.value.id), some(chosen))
  claim if succeeds {
    every (id, saved) in result {
      identical(db.meetings.row(id), some(saved)) and is_onward(db, user, seen.value.id, id)
    }
  }

  claim if succeeds {
    every id: Text {
      if is_onward(db, user, seen.value.id, id) {
        any found in result { found.0 == id }
      }
    }
  }

  chosen.check_still_on(now)
  check_not_moved(seen, chosen)
  var dates = access.later_dates(db, user, chosen)
  dates.push((seen.value.id, chosen))
  dates
}
