// What the page says of where a meeting or a series stands for this person.
import ../../share/meeting_state { is_request }
import ../../src/my_meetings { ListedMeeting }

pub fn needs_answer(meeting: ListedMeeting) -> Bool { is_request(meeting.my_answer, meeting.stage) }

pub fn has_lost_organizer(meeting: ListedMeeting) -> Bool {
  meeting.is_organizer_disabled and meeting.stage is :ahead | :begun
}

// The one thing that's most worth knowing about it.
pub type Status =
  | canceled
  | you_declined
  | to_answer
  | lapsed
  | organizer_disabled
  | forced
  | guests_declined(count: Int)
  | guests_waiting(count: Int)
  | guests_disabled(count: Int)
  | confirmed
  | dates_to_answer(count: Int)
  | dates_confirmed(count: Int, total: Int)

pub fn status_of(meeting: ListedMeeting) -> Status {
  waiting = meeting.attendees.count(it => it.answer is some(given) and given.is_pending())
  declined = meeting.attendees.count(it => it.answer is some(:declined))
  disabled = meeting.attendees.count(it => it.answer is none)
  if meeting.stage is :canceled { return :canceled }
  match meeting.my_answer {
    :declined => :you_declined
    _ if needs_answer(meeting) => :to_answer
    :waiting | :asked_again => :lapsed
    _ if has_lost_organizer(meeting) => :organizer_disabled
    :forced => :forced
    :accepted if declined > 0 => :guests_declined(declined)
    :accepted if waiting > 0 => :guests_waiting(waiting)
    :accepted if disabled > 0 => :guests_disabled(disabled)
    :accepted => :confirmed
  }
}

// This takes the dates that remain, soonest first. A series isn't confirmed until they all are.
pub fn status_of_series(dates: [ListedMeeting]) -> Status {
  next = dates.first() else return :canceled
  if has_lost_organizer(next) { return :organizer_disabled }
  asking = dates.count(needs_answer)
  if asking > 0 { return :dates_to_answer(asking) }

  statuses = dates.map(status_of)
  if statuses.all(it => it == statuses[0]) { return statuses[0] }
  :dates_confirmed(statuses.count(it => it is :confirmed), statuses.size)
}

pub view StatusBadge(status: Status) {
  <span class="badge {tone_of(status)}">{text_of(status)}</span>
}

fn text_of(status: Status) -> Text {
  match status {
    :canceled => "Canceled"
    :you_declined => "You declined"
    :to_answer => "To answer"
    :lapsed => "You didn't answer"
    :organizer_disabled => "Organizer disabled"
    :forced => "Forced in"
    :guests_declined(count) => "{count} declined"
    :guests_waiting(count) => "Waiting for {count}"
    :guests_disabled(count) => "{count} disabled"
    :confirmed => "Confirmed"
    :dates_to_answer(count) => "{count} to answer"
    :dates_confirmed(count, total) => "{count} of {total} confirmed"
  }
}

fn tone_of(status: Status) -> Literal {
  match status {
    :confirmed => "success"
    :forced => "danger"
    :to_answer | :dates_to_answer(_) | :organizer_disabled => "warning"
    :guests_declined(_) | :guests_waiting(_) | :guests_disabled(_) => "warning"
    :canceled | :you_declined | :lapsed | :dates_confirmed(_, _) => "muted"
  }
}

// This draws nothing unless the meeting has lost its organizer.
pub view OrganizerNotice(meeting: ListedMeeting) {
  if has_lost_organizer(meeting) {
    <p class="alert warning">"The organizer's account is disabled. Declining frees your time."</p>
  }
}
