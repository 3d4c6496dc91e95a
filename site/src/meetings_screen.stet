// The requests that need a person's answer, and the rest of their meetings.
import ../../src/my_meetings
import ./accept_all_dialog { AcceptAllDialog }
import ./groups { coming_up, requests_among }
import ./meeting_card { MeetingCard, MeetingDialog }
import ./meeting_rows { MeetingRow, SeriesRow }
import ./series_cards { RequestsCard, SeriesDialog }
import ./shell { Shell }

view MeetingsScreen() at "/meetings" in Shell {
  live meetings = await Server.my_meetings.upcoming()
  live requests = requests_among(@meetings)
  live others = coming_up(@meetings)
  var accepting_id: Text? = none
  var open_series_id: Text? = none
  var open_id: Text? = none

  <title>"Meetings"</title>
  <main class="flow">
    <header><h1>"Meetings"</h1><a class="button" href="/meet">"New meeting"</a></header>
    <div class="columns">
      <section>
        <h2>"Waiting for your answer"</h2>
        if @requests.is_empty() {
          <p class="empty">
            "Nothing needs you. Meetings that fit around your work are accepted for you."
          </p>
        }
        for group in @requests {
          <article class="card">
            if group.dates is [meeting] {
              <MeetingCard meeting={meeting}/>
            } else {
              <RequestsCard
                requests={group}
                on.open={@open_id = value}
                on.accept_all={@accepting_id = group.id}
              />
            }
          </article>
        }
      </section>
      <section>
        <h2>"Coming up"</h2>
        if @others.is_empty() { <p class="empty">"You have no meetings coming up."</p> }
        <ul class="list">
          for group in @others {
            if group.repeat is some(repeat) {
              <SeriesRow series={group} repeat={repeat} on.open={@open_series_id = group.id}/>
            } else {
              <MeetingRow meeting={group.next()} on.open={@open_id = group.id}/>
            }
          }
        </ul>
      </section>
    </div>
  </main>
  if @others.first_where(group => group.id == @accepting_id) is some(series) {
    <AcceptAllDialog series={series} on.close={@accepting_id = none}/>
  }
  if @others.first_where(group => group.id == @open_series_id) is some(series) {
    <SeriesDialog series={series} on.open={@open_id = value} on.close={@open_series_id = none}/>
  }
  if @meetings.first_where(meeting => meeting.id == @open_id) is some(meeting) {
    <MeetingDialog
      meeting={meeting}
      is_end={@others.any(group => group.ends_with(meeting))}
      on.close={@open_id = none}
    />
  }
}
