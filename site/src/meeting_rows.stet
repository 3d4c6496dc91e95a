// A meeting, a series or one of its dates, as a row in a list.
import ../../share/direction { isolated }
import ../../src/my_meetings { ListedMeeting }
import ../../src/repeats { Repeat }
import ./groups { Group }
import ./meeting_card { has_lost_organizer, needs_answer }
import ./time_range { DayAndRange }
import ./wording { company_text, repeat_text, span_text }

pub view MeetingRow(meeting: ListedMeeting, on.open) {
  live summary = summary_of(meeting)

  <li>
    <div>
      <strong>{meeting.agenda.title}</strong>
      <small>"{span_text(meeting.local)} · {company_of(meeting)}"</small>
    </div>
    <span class="badge {@summary.1}">{@summary.0}</span>
    <button class="ghost" aria-label="Open {meeting.agenda.title}" on.click={on.open()}>
      "Open"
    </button>
  </li>
}

pub view SeriesRow(series: Group, repeat: Repeat, on.open) {
  live next = series.next()
  live summary = summary_of_series(series)

  <li>
    <div>
      <strong>{@next.agenda.title}</strong>
      <small>"{repeat_text(repeat)} · {series.remaining_text()} · {company_of(@next)}"</small>
      if @next.stage is not :canceled { <small>"Next: {span_text(@next.local)}"</small> }
    </div>
    <span class="badge {@summary.1}">{@summary.0}</span>
    <button class="ghost" aria-label="Open {@next.agenda.title}" on.click={on.open()}>
      "Open"
    </button>
  </li>
}

// One of a series' dates, with its state. Its children go under its time.
pub view DateRow(date: ListedMeeting, children: view(), on.open) {
  live summary = summary_of(date)

  <li>
    <div><DayAndRange span={date.local}/>children()</div>
    <span class="badge {@summary.1}">{@summary.0}</span>
    <button class="ghost" aria-label="Open {span_text(date.local)}" on.click={on.open()}>
      "Open"
    </button>
  </li>
}

fn company_of(meeting: ListedMeeting) -> Text {
  names = meeting.attendees
    .filter(it => not it.is_you)
    .map(it => isolated(it.name) + if it.answer is none { " (account disabled)" } else { "" })
  company_text(names)
}

// A series isn't called confirmed while one of the dates that remain isn't.
fn summary_of_series(series: Group) -> (Text, Literal) {
  if has_lost_organizer(series.next()) { return ("Organizer disabled", "warning") }
  asking = series.dates.count(needs_answer)
  if asking > 0 { return ("{asking} to answer", "warning") }

  summaries = series.remaining().map(summary_of)
  first = summaries.first() else return ("Canceled", "muted")
  if summaries.all(it => it.0 == first.0) { return first }
  ("{summaries.count(it => it.0 == "Confirmed")} of {summaries.size} confirmed", "muted")
}

// The one thing that's most worth knowing about a meeting, and the tone to show it in.
fn summary_of(meeting: ListedMeeting) -> (Text, Literal) {
  waiting = meeting.attendees.count(it => it.answer is some(:waiting | :asked_again))
  declined = meeting.attendees.count(it => it.answer is some(:declined))
  disabled = meeting.attendees.count(it => it.answer is none)
  if meeting.stage is :canceled { return ("Canceled", "muted") }
  match meeting.my_answer {
    :declined => ("You declined", "muted")
    _ if needs_answer(meeting) => ("To answer", "warning")
    :waiting | :asked_again => ("You didn't answer", "muted")
    _ if has_lost_organizer(meeting) => ("Organizer disabled", "warning")
    :forced => ("Forced in", "danger")
    :accepted if declined > 0 => ("{declined} declined", "warning")
    :accepted if waiting > 0 => ("Waiting for {waiting}", "warning")
    :accepted if disabled > 0 => ("{disabled} disabled", "warning")
    :accepted => ("Confirmed", "success")
  }
}
