// What a meeting's organizer does.
import calls { Edit, Seen }
import server/backend { Now, Tx, User }
import ./access
import ./account { name_of }
import ./calendars { Calendar, can_meet, has_room, is_clear }
import ./costs { Shortfall }
import ./meeting { Answer, GuestIds, Meeting, Note }
import ./slots { Span }
import ./state { State, Title }

pub data Agenda { title: Title, note: Note = "" }

// A meeting, at the time that a person's screen showed for it.
pub data Occasion { key id: Text, span: Span }

pub fn check_not_moved(seen: Seen<Occasion>, saved: Meeting) {
  current = Occasion { id: seen.value.id, span: saved.span }
  seen.check_unchanged(current, message: "The meeting has been moved. Please look again.")
}

// The organizer's own calendar is protected too. `seen` is what they were told that the meeting
// would cost them, so sending a list that isn't empty is how they force it.
export mutation book(
  user: User,
  edit db: State,
  edit tx: Tx,
  guest_ids: GuestIds,
  span: Span,
  seen: Seen<List<Shortfall>>,
  agenda: Agenda,
) -> Text {
  guests = access.attendees(db, user, guest_ids).filter(id => id != user.id)
  for id in guests {
    if not (tx.members.get(id) is some(member) and access.may_invite(user, member)) {
      fail calls.invalid("{name_of(db, id)} can't be invited, since their account isn't active.")
    }
  }

  costs.check_bookable(span, tx.now)
  own_answer = answer_for_self(db, user, tx.now, span, seen)
  var answers = ask_guests(db, tx.now, Map.of(guests, id => (id, Answer.waiting)), span)
  answers[user.id] = own_answer

  id = tx.new_id()
  Agenda { title, note } = agenda
  db.meetings.insert(id, Meeting { organizer_id: user.id, title, note, span, answers })
  id
}

// Every calendar is asked afresh, so having forced the old time doesn't force the new one. A guest
// who had declined is only invited to think again.
export mutation move(
  user: User,
  edit db: State,
  now: Now,
  id: Text,
  span: Span,
  seen: Seen<List<Shortfall>>,
) {
  saved = access.organized_meeting(db, user, id)
  saved.check_still_on(now)
  if span == saved.span { fail calls.invalid("The meeting is already at that time.") }

  costs.check_bookable(span, now)
  own_answer = answer_for_self(db, user, now, span, seen, without: id)
  var guests = saved.answers
  guests.retain((guest_id, _) => guest_id != user.id)
  var answers = ask_guests(db, now, guests, span, without: id)
  answers[user.id] = own_answer
  db.meetings.put(id, Meeting { ..saved, span, answers })
}

export mutation set_agenda(
  user: User,
  edit db: State,
  now: Now,
  id: Text,
  change: Edit<Agenda>,
) -> Agenda {
  saved = access.organized_meeting(db, user, id)
  saved.check_still_on(now)
  agenda = change.over(Agenda { title: saved.title, note: saved.note })
  db.meetings.put(id, Meeting { ..saved, title: agenda.title, note: agenda.note })
  agenda
}

// The row stays, so that the guests can see what became of the meeting.
export mutation cancel(user: User, edit db: State, now: Now, seen: Seen<Occasion>) {
  saved = access.organized_meeting(db, user, seen.value.id)
  saved.check_still_on(now)
  check_not_moved(seen, saved)
  db.meetings.put(seen.value.id, Meeting { ..saved, is_canceled: true })
}

fn answer_for_self(
  db: State,
  user: User,
  now: Moment,
  span: Span,
  seen: Seen<List<Shortfall>>,
  without: Text? = none,
) -> Answer {
  proved require span.start >= slots.first_open(now)

  cost = costs.of_booking(db, user, now, span, without)
  answer = cost.agree()
  seen.check_unchanged(
    cost.shortfalls,
    message: "What this would cost your tasks has changed. Please look again.",
  )
  answer
}

// Takes the guests' answers so far, and returns their calendars' answers for this time.
fn ask_guests(
  db: State,
  now: Moment,
  guests: Map<Text, Answer>,
  span: Span,
  without: Text? = none,
) -> Map<Text, Answer> {
  proved require span.start >= slots.first_open(now)
  claim if succeeds {
    every _, answer in result { answer is :waiting | :accepted }
  }

  claim if succeeds {
    every id, answer in result { answer is :waiting or can_meet(db, id, now, span, without) }
  }

  var answers = Map<Text, Answer>()
  for id, given in guests {
    is_accepted = given is not :declined and calendar_accepts(db, id, now, span, without)
    answers[id] = if is_accepted { :accepted } else { :waiting }
  }

  answers
}

fn calendar_accepts(db: State, guest_id: Str, now: Moment, span: Span, without: Text?) -> Bool {
  proved require span.start >= slots.first_open(now)
  claim succeeds == is_clear(db, guest_id, span, without)
  claim if succeeds { result == can_meet(db, guest_id, now, span, without) }

  match Calendar(db, guest_id, now, without).availability(span) {
    :possible => true
    :tight | :off_hours => false
    :busy => fail calls.invalid("{name_of(db, guest_id)} already has a meeting then.")
  }
}
