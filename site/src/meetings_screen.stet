// The requests that need a person's answer, and the rest of their meetings.
import locale
import ../../src/my_meetings { ListedMeeting }
import ./meeting_card { has_lost_organizer, MeetingCard, MeetingDialog, needs_answer }
import ./shell { Shell }
import ./wording { span_text }

view MeetingsScreen() at "/meetings" in Shell {
  live meetings = await Server.my_meetings.upcoming()
  live requests = @meetings.filter(needs_answer)
  live others = @meetings.filter(meeting => not needs_answer(meeting))
  var open_id: Text? = none

  <title>"Meetings"</title>
  <main class="flow">
    <header><h1>"Meetings"</h1><a class="button" href="/meet">"New meeting"</a></header>
    <div class="columns">
      <section>
        <h2>"Waiting for your answer"</h2>
        if @requests.is_empty() {
          <p class="empty">
            "Nothing needs you. Meetings that fit around your work are accepted for you."
          </p>
        }
        for meeting in @requests {
          <article class="card"><MeetingCard meeting={meeting}/></article>
        }
      </section>
      <section>
        <h2>"Coming up"</h2>
        if @others.is_empty() { <p class="empty">"You have no meetings coming up."</p> }
        <ul class="list">
          for meeting in @others {
            <MeetingRow meeting={meeting} on.open={@open_id = meeting.id}/>
          }
        </ul>
      </section>
    </div>
  </main>
  if @meetings.first_where(meeting => meeting.id == @open_id) is some(meeting) {
    <MeetingDialog meeting={meeting} on.close={@open_id = none}/>
  }
}

view MeetingRow(meeting: ListedMeeting, on.open) {
  live names = meeting.attendees
    .filter(it => not it.is_you)
    .map(it => if it.answer is none { "{it.name} (account disabled)" } else { it.name })
  live summary = summary_of(meeting)

  <li>
    <div>
      <strong>{meeting.agenda.title}</strong>
      <small>
        "{span_text(meeting.local)} · "
        if @names.is_empty() { "Just you" } else { "With {locale.list(@names)}" }
      </small>
    </div>
    <span class="badge {@summary.1}">{@summary.0}</span>
    <button class="ghost" aria-label="Open {meeting.agenda.title}" on.click={on.open()}>
      "Open"
    </button>
  </li>
}

// The one thing that's most worth knowing about a meeting, and the tone to show it in.
fn summary_of(meeting: ListedMeeting) -> (Text, Literal) {
  waiting = meeting.attendees.count(it => it.answer is some(:waiting | :asked_again))
  declined = meeting.attendees.count(it => it.answer is some(:declined))
  disabled = meeting.attendees.count(it => it.answer is none)
  if meeting.stage is :canceled { return ("Canceled", "muted") }
  match meeting.my_answer {
    :declined => ("You declined", "muted")
    :waiting | :asked_again => ("You didn't answer", "muted")
    _ if has_lost_organizer(meeting) => ("Organizer disabled", "warning")
    :forced => ("Forced in", "danger")
    :accepted if declined > 0 => ("{declined} declined", "warning")
    :accepted if waiting > 0 => ("Waiting for {waiting}", "warning")
    :accepted if disabled > 0 => ("{disabled} disabled", "warning")
    :accepted => ("Confirmed", "success")
  }
}
