// Several dates of one series, each of which opens as a meeting.
import icons { Icon }
import widgets/dialog
import ../../share/direction { isolated }
import ./groups { Group }
import ./meeting_rows { DateRow }
import ./meeting_status { OrganizerNotice }
import ./obstacles { ObstacleText, own_obstacle }
import ./wording { repeat_text }

pub view SeriesDialog(series: Group, on.open: Text, on.close) {
  <dialog.Dialog aria-label="Series" on.close={on.close()}>
    <button class="ghost icon close" aria-label="Close the series" on.click={on.close()}>
      <Icon name={icons.x}/>
    </button>
    <div class="stack series">
      <Heading series={series} count={series.remaining_text()}/>
      <ul class="list dates">
        for date in series.dates {
          <DateRow date={date} on.open={on.open(date.id)}>
            if date.agenda.title != series.next().agenda.title {
              <small>{date.agenda.title}</small>
            }
            if series.ends_with(date) { <small>"The series ends here."</small> }
          </DateRow>
        }
      </ul>
    </div>
  </dialog.Dialog>
}

// All the dates of a series that wait for this person's answer.
pub view RequestsCard(requests: Group, on.open: Text, on.accept_all) {
  <div class="stack series">
    <Heading series={requests} count="{requests.dates.size} dates to answer"/>
    <ul class="list dates">
      for date in requests.dates {
        <DateRow date={date} on.open={on.open(date.id)}>
          if date.cost is some(cost) and cost.availability is not :possible {
            <small><ObstacleText obstacle={own_obstacle(cost.availability, cost.clash)}/></small>
          }
        </DateRow>
      }
    </ul>
    <div class="row"><button class="primary" on.click={on.accept_all()}>"Accept all…"</button></div>
  </div>
}

view Heading(series: Group, count: Str) {
  live next = series.next()

  <hgroup>
    <h3>{@next.agenda.title}</h3>
    if series.repeat is some(repeat) {
      <p>"{repeat_text(repeat)} · {count} · Organized by {isolated(@next.organizer)}"</p>
    }
  </hgroup>
  <OrganizerNotice meeting={@next}/>
}
