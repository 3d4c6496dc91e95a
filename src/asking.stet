// Asks everyone's calendar about one meeting, as it's booked or moved. Nothing here saves.
import calls { Seen }
import server/backend { User }
import server/members { Members }
import ../share/direction { isolated }
import ../share/meeting_state { Answer }
import ./access { may_include }
import ./calendars { can_meet, is_clear }
import ./clashes { Overlaps }
import ./costs { Shortfall }
import ./limits
import ./meeting { GuestIds, Meeting }
import ./parties { load_parties, Party }
import ./slots { Span }
import ./state { State }

// Decides on a new meeting. This is all that `book` reads.
pub fn first_answers(
  db: State,
  everyone: Members,
  user: User,
  now: Moment,
  guest_ids: GuestIds,
  span: Span,
  seen: Seen<List<Shortfall>>,
) -> Map<Text, Answer> {
  claim if succeeds {
    every id, _ in result {
      id == user.id or (guest_ids.has(id) and may_include(everyone, user, id))
    }
  }

  claim if succeeds {
    every id in guest_ids {
      id == user.id or result.get(id) == answer_for_guest(db, id, now, span, none, :waiting)
    }
  }

  guests = access.attendees(db, everyone, user, guest_ids).filter(id => id != user.id)
  limits.check_may_organize(db, user.id, now, count: 1)
  costs.check_bookable(span, now)
  own_answer = answer_for_self(db, user, now, span, seen)
  var answers = ask_guests(db, user, now, guests, span)
  answers[user.id] = own_answer
  answers
}

// Decides on a new time for the meeting that's saved under `id`.
pub fn answers_after_move(
  db: State,
  everyone: Members,
  user: User,
  now: Moment,
  id: Text,
  saved: Meeting,
  span: Span,
  seen: Seen<List<Shortfall>>,
) -> Map<Text, Answer> {
  claim if succeeds {
    every person_id, _ in result { person_id == user.id or saved.answers.has(person_id) }
  }

  claim if succeeds {
    every guest_id, given in saved.answers {
      guest_id == user.id
        or result.get(guest_id)
          == if may_include(everyone, user, guest_id) {
            answer_for_guest(db, guest_id, now, span, id, given)
          } else {
            Answer.asked_again
          }
    }
  }

  costs.check_bookable(span, now)
  own_answer = answer_for_self(db, user, now, span, seen, without: id)
  asked = ask_guests(db, user, now, guests_still_in(everyone, user, saved), span, without: id)
  var answers = in_saved_order(user, saved, asked)
  answers[user.id] = own_answer
  answers
}

// The guests who weren't asked keep their places, and are only invited to think again.
fn in_saved_order(organizer: User, saved: Meeting, asked: Map<Text, Answer>) -> Map<Text, Answer> {
  claim every id, answer in result {
    saved.answers.has(id) and answer == (asked.get(id) else Answer.asked_again)
  }

  claim every id, _ in saved.answers { id == organizer.id or result.has(id) }

  var answers = Map<Text, Answer>()
  for id, _ in saved.answers {
    if id != organizer.id { answers[id] = asked.get(id) else :asked_again }
  }

  answers
}

// A guest who has been disabled counts as having declined.
pub fn guests_still_in(everyone: Members, organizer: User, saved: Meeting) -> List<Text> {
  claim every id: Text {
    result.has(id)
      == (id != organizer.id
        and saved.answers.get(id) is some(:waiting | :accepted | :forced)
        and may_include(everyone, organizer, id))
  }

  var ids = List<Text>()
  for id, given in saved.answers {
    if id != organizer.id and not given.is_out() and may_include(everyone, organizer, id) {
      ids.push(id)
    }
  }

  ids
}

fn answer_for_self(
  db: State,
  user: User,
  now: Moment,
  span: Span,
  seen: Seen<List<Shortfall>>,
  without: Text? = none,
) -> Answer {
  proved require span.start >= slots.first_open(now)

  cost = costs.of_booking(db, user, now, span, without)
  answer = cost.agree()
  seen.check_unchanged(
    cost.shortfalls,
    message: "What this would cost your tasks has changed. Please look again.",
  )
  answer
}

// Returns their calendars' answers in the same order, or refuses for the first who's busy.
fn ask_guests(
  db: State,
  user: User,
  now: Moment,
  ids: [Text],
  span: Span,
  without: Text? = none,
) -> Map<Text, Answer> {
  proved require span.start >= slots.first_open(now)
  claim succeeds == every id in ids { is_clear(db, id, span, without) }
  claim if succeeds {
    every id, _ in result { ids.has(id) }
  }

  claim if succeeds {
    every id in ids {
      result.get(id) == answer_for_guest(db, id, now, span, without, :waiting)
    }
  }

  answers_from(load_parties(db, user, now, ids, without), span, Overlaps(db, user, span, without))
}

fn answers_from(guests: [Party], span: Span, overlaps: Overlaps) -> Map<Text, Answer> {
  claim fails == any guest in guests { guest.calendar.availability(span) is :busy }
  claim if succeeds {
    every guest in guests { result.has(guest.id) }
  }

  claim if succeeds {
    every id, answer in result {
      any guest in guests {
        guest.id == id
          and answer
            == if guest.calendar.availability(span) is :possible {
              Answer.accepted
            } else {
              Answer.waiting
            }
      }
    }
  }

  var answers = Map<Text, Answer>()
  for guest in guests {
    answers[guest.id] = match guest.calendar.availability(span) {
      :possible => :accepted
      :tight | :off_hours => :waiting
      :busy => {
        title = overlaps.title_for(guest.id)
        fail calls.invalid("{isolated(guest.name)} already has {clashes.mention(title)} then.")
      }
    }
  }

  answers
}

// ## The words that claims about booking use

// What a guest's calendar should answer, if `given` is their answer so far.
pub spec fn answer_for_guest(
  db: State,
  guest_id: Str,
  now: Moment,
  span: Span,
  without: Text?,
  given: Answer,
) -> Answer {
  if given is :declined | :asked_again { return :asked_again }
  if can_meet(db, guest_id, now, span, without) { :accepted } else { :waiting }
}
