// What a meeting's organizer does.
import calls { Edit, Seen }
import server/backend { Now, Tx, User }
import ./access
import ./account { name_of }
import ./calendars { Calendar }
import ./costs { Shortfall }
import ./meeting { Answer, GuestIds, Meeting, Note }
import ./slots { Span }
import ./state { State, Title }

pub data Agenda { title: Title, note: Note = "" }

// A meeting, at the time that a person's screen showed for it.
pub data Occasion { key id: Text, span: Span }

pub fn check_not_moved(seen: Seen<Occasion>, saved: Meeting) {
  current = Occasion { id: seen.value.id, span: saved.span }
  seen.check_unchanged(current, message: "The meeting has been moved. Please look again.")
}

// The organizer's own calendar is protected too. `seen` is what they were told that the meeting
// would cost them, so sending a list that isn't empty is how they force it.
export mutation book(
  user: User,
  edit db: State,
  edit tx: Tx,
  guest_ids: GuestIds,
  span: Span,
  seen: Seen<List<Shortfall>>,
  agenda: Agenda,
) -> Text {
  guests = access.attendees(db, user, guest_ids).filter(id => id != user.id)
  for id in guests {
    if not (tx.members.get(id) is some(member) and access.may_invite(user, member)) {
      fail calls.invalid("{name_of(db, id)} can't be invited, since their account isn't active.")
    }
  }

  costs.check_bookable(span, tx.now)
  own_answer = answer_for_self(db, user, Calendar(db, user.id, tx.now), span, seen)
  var answers = ask_calendars(db, tx.now, guests, span)
  answers[user.id] = own_answer

  id = tx.new_id()
  Agenda { title, note } = agenda
  db.meetings.insert(id, Meeting { organizer_id: user.id, title, note, span, answers })
  id
}

fn answer_for_self(
  db: State,
  user: User,
  calendar: Calendar,
  span: Span,
  seen: Seen<List<Shortfall>>,
) -> Answer {
  cost = costs.to_user(db, user, calendar, span)
  answer = cost.agree()
  seen.check_unchanged(
    cost.shortfalls,
    message: "What this would cost your tasks has changed. Please look again.",
  )
  answer
}

fn ask_calendars(db: State, now: Moment, guests: [Text], span: Span) -> Map<Text, Answer> {
  claim if succeeds {
    every _, answer in result { answer is :waiting | :accepted }
  }

  var answers = Map<Text, Answer>()
  for id in guests {
    answers[id] = match Calendar(db, id, now).availability(span) {
      :possible => :accepted
      :tight | :off_hours => :waiting
      :busy => fail calls.invalid("{name_of(db, id)} already has a meeting then.")
    }
  }

  answers
}
