// What a meeting's organizer does.
import calls { Edit, Seen }
import server/backend { Now, Tx, User }
import ../share/meeting_state { Answer }
import ./access { may_include }
import ./agendas { Agenda, is_edit_of, keeps_what_was_left_alone }
import ./asking { answer_for_guest, answers_after_move, first_answers }
import ./calendars { has_room, is_clear }
import ./costs { Shortfall }
import ./limits
import ./meeting { GuestIds, Meeting }
import ./slots { Span }
import ./state { State }

// A meeting, at the time that a person's screen showed for it.
pub data Occasion { key id: Text, span: Span }

pub fn check_not_moved(seen: Seen<Occasion>, saved: Meeting) {
  current = Occasion { id: seen.value.id, span: saved.span }
  seen.check_unchanged(current, message: "The meeting has been moved. Please look again.")
}

// The organizer's own calendar is protected too. `seen` is what they were told that the meeting
// would cost them, so sending a list that isn't empty is how they force it.
export mutation book(
  user: User,
  edit db: State,
  edit tx: Tx,
  guest_ids: GuestIds,
  span: Span,
  seen: Seen<List<Shortfall>>,
  agenda: Agenda,
) -> Text {
  claim if succeeds {
    costs.of_booking(old db, user, old tx.now, span).shortfalls == seen.value
  }

  // It's accepted for just those guests who can meet then, and the rest are asked.
  claim if succeeds {
    db.meetings.row(result) is some(saved)
      and saved.span == span
      and saved.books(user.id)
      and every id in guest_ids {
        id == user.id
          or saved.answers.get(id) == answer_for_guest(old db, id, old tx.now, span, none, :waiting)
      }
  }

  // Nobody else is in it.
  claim if succeeds {
    db.meetings.row(result) is some(saved)
      and every id, _ in saved.answers { id == user.id or guest_ids.has(id) }
  }

  // It's never refused if it costs the organizer nothing, they're within their limit, and everyone
  // is free and can be invited.
  spec is_valid = slots.is_bookable(span.start, old tx.now)
    and limits.organized_by(old db, user.id, old tx.now) < 1_000
    and seen.value.is_empty()
    and has_room(old db, user.id, old tx.now, span, none)
    and is_clear(old db, user.id, span, none)
    and every id in guest_ids {
      (old db).names.has(id)
        and may_include(old tx.members, user, id)
        and is_clear(old db, id, span, none)
    }

  claim if is_valid { succeeds }

  answers = first_answers(db, tx.members, user, tx.now, guest_ids, span, seen)
  id = tx.new_id()
  Agenda { title, note } = agenda
  db.meetings.insert(id, Meeting { organizer_id: user.id, title, note, span, answers })
  id
}

// Every calendar is asked afresh, so having forced the old time doesn't force the new one. A guest
// who had declined is only invited to think again, however often it moves.
export mutation move(
  user: User,
  edit db: State,
  edit tx: Tx,
  id: Text,
  span: Span,
  seen: Seen<List<Shortfall>>,
) {
  claim if succeeds {
    costs.of_booking(old db, user, old tx.now, span, id).shortfalls == seen.value
  }

  claim if succeeds {
    (old db).meetings.row(id) is some(was)
      and db.meetings.row(id) is some(moved)
      and moved.span == span
      and moved.books(user.id)
      and (every person_id, _ in moved.answers { was.answers.has(person_id) })
      and every guest_id, given in was.answers {
        guest_id == user.id
          or moved.answers.get(guest_id)
            == if may_include(old tx.members, user, guest_id) {
              answer_for_guest(old db, guest_id, old tx.now, span, id, given)
            } else {
              Answer.asked_again
            }
      }
  }

  // Its organizer can always move it to a time that costs them nothing, if everyone is free.
  spec is_valid = (old db).meetings.row(id) is some(was)
    and was.organizer_id == user.id
    and was.answers.has(user.id)
    and was.stage(old tx.now) is :ahead | :begun
    and was.span != span
    and slots.is_bookable(span.start, old tx.now)
    and seen.value.is_empty()
    and has_room(old db, user.id, old tx.now, span, id)
    and every person_id, _ in was.answers { is_clear(old db, person_id, span, id) }
  claim if is_valid { succeeds }

  saved = access.organized_meeting(db, user, id)
  saved.check_still_on(tx.now)
  if span == saved.span { fail calls.invalid("The meeting is already at that time.") }

  answers = answers_after_move(db, tx.members, user, tx.now, id, saved, span, seen)
  db.meetings.put(id, Meeting { ..saved, span, answers })
}

export mutation set_agenda(
  user: User,
  edit db: State,
  now: Now,
  id: Text,
  change: Edit<Agenda>,
) -> Agenda {
  claim keeps_what_was_left_alone(change, old db, db)
  claim if succeeds {
    is_edit_of(change, old db, id, result)
      and db.meetings.row(id) is some(edited)
      and (edited.title, edited.note) == (result.title, result.note)
  }

  saved = access.organized_meeting(db, user, id)
  saved.check_still_on(now)
  agenda = change.over(Agenda { title: saved.title, note: saved.note })
  db.meetings.put(id, Meeting { ..saved, title: agenda.title, note: agenda.note })
  agenda
}

// The row stays, so that the guests can see what became of the meeting.
export mutation cancel(user: User, edit db: State, now: Now, seen: Seen<Occasion>) {
  saved = access.organized_meeting(db, user, seen.value.id)
  saved.check_still_on(now)
  check_not_moved(seen, saved)
  db.meetings.put(seen.value.id, Meeting { ..saved, is_canceled: true })
}
