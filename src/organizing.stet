// What a meeting's organizer does.
import calls { Edit, Seen }
import server/backend { Now, Tx, User }
import server/members { Members }
import ../share/direction { isolated }
import ../share/meeting_state { Answer }
import ./access { may_include }
import ./account { name_of }
import ./calendars { Availability, Calendar, can_meet, has_room, is_clear }
import ./clashes { Overlaps }
import ./costs { Shortfall }
import ./limits
import ./meeting { GuestIds, Meeting, Note }
import ./slots { Span }
import ./state { State, Title }

pub data Agenda { title: Title, note: Note = "" }

// A meeting, at the time that a person's screen showed for it.
pub data Occasion { key id: Text, span: Span }

pub fn check_not_moved(seen: Seen<Occasion>, saved: Meeting) {
  current = Occasion { id: seen.value.id, span: saved.span }
  seen.check_unchanged(current, message: "The meeting has been moved. Please look again.")
}

// The organizer's own calendar is protected too. `seen` is what they were told that the meeting
// would cost them, so sending a list that isn't empty is how they force it.
export mutation book(
  user: User,
  edit db: State,
  edit tx: Tx,
  guest_ids: GuestIds,
  span: Span,
  seen: Seen<List<Shortfall>>,
  agenda: Agenda,
) -> Text {
  claim if succeeds {
    costs.of_booking(old db, user, old tx.now, span).shortfalls == seen.value
  }

  // It's accepted for just those guests who can meet then, and the rest are asked.
  claim if succeeds {
    db.meetings.row(result) is some(saved)
      and saved.span == span
      and saved.books(user.id)
      and every id in guest_ids {
        id == user.id
          or saved.answers.get(id) == answer_for_guest(old db, id, old tx.now, span, none, :waiting)
      }
  }

  // Nobody else is in it.
  claim if succeeds {
    db.meetings.row(result) is some(saved)
      and every id, _ in saved.answers { id == user.id or guest_ids.has(id) }
  }

  // It's never refused if it costs the organizer nothing, they're within their limit, and everyone
  // is free and can be invited.
  spec is_valid = slots.is_bookable(span.start, old tx.now)
    and limits.organized_by(old db, user.id, old tx.now) < 1_000
    and seen.value.is_empty()
    and has_room(old db, user.id, old tx.now, span, none)
    and is_clear(old db, user.id, span, none)
    and every id in guest_ids {
      (old db).names.has(id)
        and may_include(old tx.members, user, id)
        and is_clear(old db, id, span, none)
    }

  claim if is_valid { succeeds }

  answers = first_answers(db, tx.members, user, tx.now, guest_ids, span, seen)
  id = tx.new_id()
  Agenda { title, note } = agenda
  db.meetings.insert(id, Meeting { organizer_id: user.id, title, note, span, answers })
  id
}

// Every calendar is asked afresh, so having forced the old time doesn't force the new one. A guest
// who had declined is only invited to think again, however often it moves.
export mutation move(
  user: User,
  edit db: State,
  edit tx: Tx,
  id: Text,
  span: Span,
  seen: Seen<List<Shortfall>>,
) {
  claim if succeeds {
    costs.of_booking(old db, user, old tx.now, span, id).shortfalls == seen.value
  }

  claim if succeeds {
    (old db).meetings.row(id) is some(was)
      and db.meetings.row(id) is some(moved)
      and moved.span == span
      and moved.books(user.id)
      and (every person_id, _ in moved.answers { was.answers.has(person_id) })
      and every guest_id, given in was.answers {
        guest_id == user.id
          or moved.answers.get(guest_id)
            == if may_include(old tx.members, user, guest_id) {
              answer_for_guest(old db, guest_id, old tx.now, span, id, given)
            } else {
              Answer.asked_again
            }
      }
  }

  // Its organizer can always move it to a time that costs them nothing, if everyone is free.
  spec is_valid = (old db).meetings.row(id) is some(was)
    and was.organizer_id == user.id
    and was.answers.has(user.id)
    and was.stage(old tx.now) is :ahead | :begun
    and was.span != span
    and slots.is_bookable(span.start, old tx.now)
    and seen.value.is_empty()
    and has_room(old db, user.id, old tx.now, span, id)
    and every person_id, _ in was.answers { is_clear(old db, person_id, span, id) }
  claim if is_valid { succeeds }

  saved = access.organized_meeting(db, user, id)
  saved.check_still_on(tx.now)
  if span == saved.span { fail calls.invalid("The meeting is already at that time.") }

  costs.check_bookable(span, tx.now)
  own_answer = answer_for_self(db, user, tx.now, span, seen, without: id)
  guests = answers_so_far(tx.members, user, saved)
  var answers = ask_guests(db, user, tx.now, guests, span, without: id)
  answers[user.id] = own_answer
  db.meetings.put(id, Meeting { ..saved, span, answers })
}

export mutation set_agenda(
  user: User,
  edit db: State,
  now: Now,
  id: Text,
  change: Edit<Agenda>,
) -> Agenda {
  claim keeps_what_was_left_alone(change, old db, db)
  claim if succeeds {
    is_edit_of(change, old db, id, result)
      and db.meetings.row(id) is some(edited)
      and (edited.title, edited.note) == (result.title, result.note)
  }

  saved = access.organized_meeting(db, user, id)
  saved.check_still_on(now)
  agenda = change.over(Agenda { title: saved.title, note: saved.note })
  db.meetings.put(id, Meeting { ..saved, title: agenda.title, note: agenda.note })
  agenda
}

// The form showed this meeting's saved title and note, and was sent with `typed`.
pub spec fn is_edit_of(change: Edit<Agenda>, db: State, id: Str, typed: Agenda) -> Bool {
  db.meetings.row(id) is some(shown)
    and change.over(Agenda { title: shown.title, note: shown.note }) returns sent
    and sent == typed
}

// If a field of the form was sent as it was shown, that field hasn't changed in any meeting.
pub spec fn keeps_what_was_left_alone(change: Edit<Agenda>, before: State, after: State) -> Bool {
  every shown: Agenda, id: Text {
    if change.over(shown) returns typed {
      (was, saved) = (before.meetings.row(id), after.meetings.row(id))
      (typed.title != shown.title or saved?.title == was?.title)
        and (typed.note != shown.note or saved?.note == was?.note)
    }
  }
}

// The row stays, so that the guests can see what became of the meeting.
export mutation cancel(user: User, edit db: State, now: Now, seen: Seen<Occasion>) {
  saved = access.organized_meeting(db, user, seen.value.id)
  saved.check_still_on(now)
  check_not_moved(seen, saved)
  db.meetings.put(seen.value.id, Meeting { ..saved, is_canceled: true })
}

// Decides on a new meeting. This is all that `book` reads.
pub fn first_answers(
  db: State,
  everyone: Members,
  user: User,
  now: Moment,
  guest_ids: GuestIds,
  span: Span,
  seen: Seen<List<Shortfall>>,
) -> Map<Text, Answer> {
  claim if succeeds {
    every id, _ in result {
      id == user.id or (guest_ids.has(id) and may_include(everyone, user, id))
    }
  }

  claim if succeeds {
    every id in guest_ids {
      id == user.id or result.get(id) == answer_for_guest(db, id, now, span, none, :waiting)
    }
  }

  _ = access.attendees(db, everyone, user, guest_ids)
  limits.check_may_organize(db, user.id, now, count: 1)
  costs.check_bookable(span, now)
  own_answer = answer_for_self(db, user, now, span, seen)
  var answers = ask_guests(db, user, now, unasked(user, guest_ids), span)
  answers[user.id] = own_answer
  answers
}

// A guest who has been disabled counts as having declined.
pub fn answers_so_far(everyone: Members, organizer: User, saved: Meeting) -> Map<Text, Answer> {
  claim every id, _ in result { id != organizer.id and saved.answers.has(id) }
  claim every id, given in saved.answers {
    id == organizer.id
      or result.get(id)
        == if may_include(everyone, organizer, id) { given } else { Answer.declined }
  }

  var answers = Map<Text, Answer>()
  for id, given in saved.answers {
    if id == organizer.id { continue }
    answers[id] = if may_include(everyone, organizer, id) { given } else { :declined }
  }

  answers
}

// Lists each guest once, with no answer yet.
pub fn unasked(user: User, guest_ids: [Text]) -> Map<Text, Answer> {
  claim every id in guest_ids { id == user.id or result.get(id) is some(:waiting) }
  claim every id, _ in result { guest_ids.has(id) }

  Map.of(guest_ids.filter(id => id != user.id), id => (id, Answer.waiting))
}

fn answer_for_self(
  db: State,
  user: User,
  now: Moment,
  span: Span,
  seen: Seen<List<Shortfall>>,
  without: Text? = none,
) -> Answer {
  proved require span.start >= slots.first_open(now)

  cost = costs.of_booking(db, user, now, span, without)
  answer = cost.agree()
  seen.check_unchanged(
    cost.shortfalls,
    message: "What this would cost your tasks has changed. Please look again.",
  )
  answer
}

// What a guest's calendar should answer, if `given` is their answer so far.
spec fn answer_for_guest(
  db: State,
  guest_id: Str,
  now: Moment,
  span: Span,
  without: Text?,
  given: Answer,
) -> Answer {
  if given is :declined | :asked_again { return :asked_again }
  if can_meet(db, guest_id, now, span, without) { :accepted } else { :waiting }
}

// Takes the guests' answers so far, and returns their calendars' answers for this time.
fn ask_guests(
  db: State,
  user: User,
  now: Moment,
  guests: Map<Text, Answer>,
  span: Span,
  without: Text? = none,
) -> Map<Text, Answer> {
  proved require span.start >= slots.first_open(now)
  claim if succeeds {
    every id, answer in result {
      guests.has(id) and answer is :waiting | :accepted | :asked_again
    }
  }

  claim if succeeds {
    every id, answer in result {
      answer is not :accepted or can_meet(db, id, now, span, without)
    }
  }

  claim succeeds == every id, given in guests { given.is_out() or is_clear(db, id, span, without) }
  claim if succeeds {
    every id, given in guests {
      result.get(id) == answer_for_guest(db, id, now, span, without, given)
    }
  }

  answers_from(look_up_guests(db, now, guests, span, without), Overlaps(db, user, span, without))
}

// All that an organizer's request learns from one guest's calendar.
pub type Guest { id: Text, name: Text, given: Answer, availability: Availability }

pub fn look_up_guests(
  db: State,
  now: Moment,
  guests: Map<Text, Answer>,
  span: Span,
  without: Text?,
) -> List<Guest> {
  claim every guest in result { guests.get(guest.id) == guest.given }
  claim every id, _ in guests {
    any guest in result { guest.id == id }
  }

  claim result.all_distinct(guest => guest.id)
  claim if span.start >= slots.first_open(now) {
    every guest in result {
      (guest.availability is not :busy) == is_clear(db, guest.id, span, without)
        and (guest.availability is :possible) == can_meet(db, guest.id, now, span, without)
    }
  }

  guests.map((id, given) => Guest {
    id,
    name: name_of(db, id),
    given,
    availability: availability_of(db, id, now, span, without),
  })
}

pub fn availability_of(
  db: State,
  guest_id: Str,
  now: Moment,
  span: Span,
  without: Text?,
) -> Availability {
  claim if span.start >= slots.first_open(now) {
    (result is not :busy) == is_clear(db, guest_id, span, without)
      and (result is :possible) == can_meet(db, guest_id, now, span, without)
  }

  Calendar(db, guest_id, now, without).availability(span)
}

fn answers_from(guests: [Guest], overlaps: Overlaps) -> Map<Text, Answer> {
  proved require guests.all_distinct(guest => guest.id)
  claim fails == any guest in guests { not guest.given.is_out() and guest.availability is :busy }
  claim if succeeds {
    every guest in guests {
      result.get(guest.id)
        == if guest.given.is_out() {
          Answer.asked_again
        } else if guest.availability is :possible {
          Answer.accepted
        } else {
          Answer.waiting
        }
    }
  }

  claim if succeeds {
    every id, _ in result {
      any guest in guests { guest.id == id }
    }
  }

  var answers = Map<Text, Answer>()
  for guest in guests {
    answers[guest.id] = match guest.availability {
      _ if guest.given.is_out() => :asked_again
      :possible => :accepted
      :tight | :off_hours => :waiting
      :busy => {
        title = overlaps.title_for(guest.id)
        fail calls.invalid("{isolated(guest.name)} already has {clashes.mention(title)} then.")
      }
    }
  }

  answers
}
