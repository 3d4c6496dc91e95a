// What's drawn for one entry in the calendar.
import icons { Icon }
import widgets/menus
import ../../share/direction { isolated }
import ../../share/half_hours { length_text }
import ../../src/my_meetings { ListedMeeting }
import ../../src/my_tasks { ListedTask }
import ../../src/my_week { Entry, Stretch, Week }
import ./meeting_status { needs_answer }
import ./wording { clock_text }

pub view Block(week: Week, entry: Entry, on.open) {
  if week.tasks.first_where(it => it.id == entry.id) is some(task) {
    <FocusBlock task={task} stretch={entry.stretch} on.open={on.open()}/>
  } else if week.meetings.first_where(it => it.id == entry.id) is some(meeting) {
    <MeetingBlock meeting={meeting} stretch={entry.stretch} on.open={on.open()}/>
  }
}

view FocusBlock(task: ListedTask, stretch: Stretch, on.open) {
  <menus.Menu class="plain block focus color-{task.color}">
    view label() {
      <BlockText title={task.details.title} stretch={stretch}/>
    }
    <menus.MenuItem on.click={await Server.my_tasks.record(task.id, stretch.length)}>
      "Record {length_text(stretch.length)} as finished"
    </menus.MenuItem>
    <menus.MenuItem on.click={on.open()}>"Edit task"</menus.MenuItem>
  </menus.Menu>
}

view MeetingBlock(meeting: ListedMeeting, stretch: Stretch, on.open) {
  live repeats = meeting.series is not none

  <button
    class="plain block {if needs_answer(meeting) { "waiting" } else { "accepted" }}"
    data-tip={meeting.agenda.title}
    on.click={on.open()}
  >
    if needs_answer(meeting) {
      <BlockTitle title={meeting.agenda.title} stretch={stretch} repeats={@repeats}/>
      <small>"{isolated(meeting.organizer)} asks for {clock_text(stretch.start)}"</small>
    } else {
      <BlockText title={meeting.agenda.title} stretch={stretch} repeats={@repeats}/>
    }
  </button>
}

view BlockTitle(title: Str, stretch: Stretch, repeats: Bool) {
  <b class.roomy={stretch.length > 1}>
    if repeats {
      <span class="repeats" role="img" aria-label="Repeating"><Icon name={icons.repeat}/></span>
    }
    {title}
  </b>
}

view BlockText(title: Str, stretch: Stretch, repeats: Bool = false) {
  <BlockTitle title={title} stretch={stretch} repeats={repeats}/>
  <small class.one-line={stretch.length == 1}>
    <time>"{clock_text(stretch.start)} –"</time> " "
    <time>{clock_text(stretch.start + stretch.length * 30)}</time>
  </small>
}
