// A meeting, a series or one of its dates, as a row in a list.
import ../../share/direction { isolated }
import ../../src/my_meetings { ListedMeeting }
import ../../src/repeats { Repeat }
import ./groups { Group }
import ./meeting_status { status_of, status_of_series, StatusBadge }
import ./time_range { DayAndRange }
import ./wording { company_text, repeat_text, span_text }

pub view MeetingRow(meeting: ListedMeeting, on.open) {
  <li>
    <div>
      <strong>{meeting.agenda.title}</strong>
      <small>"{span_text(meeting.local)} · {company_of(meeting)}"</small>
    </div>
    <StatusBadge status={status_of(meeting)}/>
    <button class="ghost" aria-label="Open {meeting.agenda.title}" on.click={on.open()}>
      "Open"
    </button>
  </li>
}

pub view SeriesRow(series: Group, repeat: Repeat, on.open) {
  live next = series.next()

  <li>
    <div>
      <strong>{@next.agenda.title}</strong>
      <small>"{repeat_text(repeat)} · {series.remaining_text()} · {company_of(@next)}"</small>
      if @next.stage is not :canceled { <small>"Next: {span_text(@next.local)}"</small> }
    </div>
    <StatusBadge status={status_of_series(series.remaining())}/>
    <button class="ghost" aria-label="Open {@next.agenda.title}" on.click={on.open()}>
      "Open"
    </button>
  </li>
}

// One of a series' dates, with its state. Its children go under its time.
pub view DateRow(date: ListedMeeting, children: view(), on.open) {
  <li>
    <div><DayAndRange span={date.local}/>children()</div>
    <StatusBadge status={status_of(date)}/>
    <button class="ghost" aria-label="Open {span_text(date.local)}" on.click={on.open()}>
      "Open"
    </button>
  </li>
}

fn company_of(meeting: ListedMeeting) -> Text {
  names = meeting.attendees
    .filter(it => not it.is_you)
    .map(it => isolated(it.name) + if it.answer is none { " (account disabled)" } else { "" })
  company_text(names)
}
