// What an organizer types for a meeting, and the words that claims about editing it use.
import calls { Edit }
import ./meeting { Meeting, Note }
import ./state { State, Title }

pub data Agenda { title: Title, note: Note = "" }

// The form showed this meeting's saved title and note, and was sent with `typed`.
pub spec fn is_edit_of(change: Edit<Agenda>, db: State, id: Str, typed: Agenda) -> Bool {
  db.meetings.row(id) is some(shown)
    and change.over(Agenda { title: shown.title, note: shown.note }) returns sent
    and sent == typed
}

// If a field of the form was sent as it was shown, that field hasn't changed in any meeting.
pub spec fn keeps_what_was_left_alone(change: Edit<Agenda>, before: State, after: State) -> Bool {
  every shown: Agenda, id: Text {
    if change.over(shown) returns typed {
      (was, saved) = (before.meetings.row(id), after.meetings.row(id))
      (typed.title != shown.title or saved?.title == was?.title)
        and (typed.note != shown.note or saved?.note == was?.note)
    }
  }
}

// It has each field in which `typed` differs from `shown`, and only its title and note may be new.
pub spec fn takes_changes(was: Meeting, row: Meeting?, shown: Meeting, typed: Agenda) -> Bool {
  row is some(saved)
    and (typed.title == shown.title or saved.title == typed.title)
    and (typed.note == shown.note or saved.note == typed.note)
    and identical(Meeting { ..saved, title: was.title, note: was.note }, was)
}
