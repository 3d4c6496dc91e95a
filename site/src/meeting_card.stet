// One meeting, with whatever this person can do about it.
import avatar { Avatar }
import calls
import icons { Icon }
import widgets/dialog
import ../../share/direction { isolated, quoted }
import ../../share/meeting_state { Answer }
import ../../src/my_meetings { Attendee, ListedMeeting, Terms }
import ../../src/my_series
import ../../src/organizing { Occasion }
import ./agreeing { AgreeButton, Agreement, cost_to_agree }
import ./cost_notice { Shortfalls, TimeWarning }
import ./meeting_status { OrganizerNotice }
import ./organizer_tools { OrganizerTools }
import ./wording { day_text, repeat_text, span_text }

pub view MeetingDialog(meeting: ListedMeeting, is_end: Bool = false, on.close) {
  <dialog.Dialog aria-label="Meeting" on.close={on.close()}>
    <button class="ghost icon close" aria-label="Close" on.click={on.close()}>
      <Icon name={icons.x}/>
    </button>
    <MeetingCard meeting={meeting} is_end={is_end}/>
  </dialog.Dialog>
}

// `is_end` says that its series was canceled from this date on.
pub view MeetingCard(meeting: ListedMeeting, is_end: Bool = false) {
  <div class="stack meeting">
    <hgroup>
      <h3>{meeting.agenda.title}</h3>
      <p>"{span_text(meeting.local)} · Organized by {isolated(meeting.organizer)}"</p>
      if meeting.series is some(series) {
        <p>"Repeats {repeat_text(series.repeat).lower_ascii()}"</p>
      }
    </hgroup>
    if not meeting.agenda.note.is_blank() { <p class="note">{meeting.agenda.note}</p> }
    <ul class="attendees">
      for attendee in meeting.attendees { <AttendeeRow attendee={attendee}/> }
    </ul>
    if meeting.cost is some(cost) { <TimeWarning cost={cost}/> }
    if cost_to_agree(meeting.cost) is some(cost) {
      <Shortfalls shortfalls={cost.shortfalls} cause={Agreement.accept.cause}/>
    }
    <OrganizerNotice meeting={meeting}/>
    match meeting.stage {
      :canceled if is_end => <p class="alert">
        "This meeting has been canceled, and the series ends here."
      </p>
      :canceled => <p class="alert">"This meeting has been canceled."</p>
      :over => <p class="alert">"This meeting is over."</p>
      else => if meeting.is_organizer {
        <OrganizerTools meeting={meeting}/>
      } else {
        <GuestButtons meeting={meeting}/>
      }
    }
  </div>
}

view AttendeeRow(attendee: Attendee) {
  <li>
    <Avatar name={attendee.name}/>
    <span class="name">
      {if attendee.is_you { "You" } else { attendee.name }}
    </span>
    <AnswerBadge answer={attendee.answer}/>
  </li>
}

view AnswerBadge(answer: Answer?) {
  match answer {
    none => <span class="badge">"Account disabled"</span>
    some(:waiting | :asked_again) => <span class="badge warning">"No answer yet"</span>
    some(:accepted) => <span class="badge success">"Going"</span>
    some(:forced) => <span class="badge danger">"Forced in"</span>
    some(:declined) => <span class="badge">"Declined"</span>
  }
}

// Each button sends back what the person saw, so they can't agree to a time or a cost unseen.
view GuestButtons(meeting: ListedMeeting) {
  live shortfalls = meeting.cost?.shortfalls else []
  live occasion = Occasion { id: meeting.id, span: meeting.span }
  live declining = calls.deciding_on(@occasion)
  live accepting = calls.deciding_on(Terms { occasion: @occasion, shortfalls: @shortfalls })

  <div class="row">
    if cost_to_agree(meeting.cost) is not none {
      <AgreeButton
        agreement={:accept}
        shortfalls={@shortfalls}
        on.click={await Server.my_meetings.accept(@accepting.seen)}
      />
    }
    if meeting.my_answer is not :declined {
      <button on.click={await Server.my_meetings.decline(@declining.seen)}>"Decline"</button>
    }
    if meeting.series is not none {
      <button
        on.click={
          question = "Decline {quoted(meeting.agenda.title)} on {day_text(meeting.local.start.date)}, and every later date?"
          if await dialog.confirm(question, accept: "Decline them", decline: "Keep them") {
            await Server.my_series.decline_onward(@declining.seen)
          }
        }
      >
        "Decline this and later"
      </button>
    }
  </div>
}
