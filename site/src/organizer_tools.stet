// What an organizer can do to their meeting.
import calls { Seen }
import editing { Draft }
import widgets/dialog
import ../../share/direction { quoted }
import ../../src/my_meetings { ListedMeeting }
import ../../src/my_series
import ../../src/organizing { Occasion }
import ./layout { Field }
import ./wording { day_text }

type Reach = one_date | onward

pub view OrganizerTools(meeting: ListedMeeting) {
  live decision = calls.deciding_on(Occasion { id: meeting.id, span: meeting.span })
  live day = day_text(meeting.local.start.date)
  var editing: Reach? = none

  if @editing is some(reach) {
    <AgendaForm meeting={meeting} reach={reach} seen={@decision.seen} on.close={@editing = none}/>
  } else {
    <div class="row">
      <a class="button" href="/meetings/{meeting.id}/move">"Move"</a>
      <button on.click={@editing = :one_date}>"Edit"</button>
      <button
        class="ghost danger end"
        on.click={
          which = if meeting.series is none { "" } else { " on {@day}" }
          question = "Cancel {quoted(meeting.agenda.title)}{which} for everyone?"
          if await dialog.confirm(
            question,
            accept: "Cancel it",
            decline: "Keep it",
            is_destructive: true,
          ) {
            await Server.organizing.cancel(@decision.seen)
          }
        }
      >
        "Cancel meeting"
      </button>
    </div>
    if meeting.series is not none {
      <div class="row">
        <button on.click={@editing = :onward}>"Edit this and later"</button>
        <button
          class="ghost danger end"
          on.click={
            if await dialog.confirm(
              "End {quoted(meeting.agenda.title)} for everyone?",
              detail: "{@day} will be canceled, and every later date removed.",
              accept: "Cancel them",
              decline: "Keep them",
              is_destructive: true,
            ) {
              await Server.my_series.cancel_onward(@decision.seen)
            }
          }
        >
          "Cancel this and later"
        </button>
      </div>
    }
  }
}

view AgendaForm(meeting: ListedMeeting, reach: Reach, seen: Seen<Occasion>, on.close) {
  var draft = Draft.of(meeting.agenda)

  <form
    edits={edit @draft}
    key={meeting.id}
    on.submit={
      match reach {
        :one_date => await Server.organizing.set_agenda(meeting.id, form)
        :onward => await Server.my_series.edit_onward(seen, form)
      }

      on.close()
    }
  >
    <Field label="Title" value={edit @draft.title} required autofocus/>
    <label>"Note" <textarea value={edit @draft.note}></textarea></label>
    if reach is :onward {
      <small>
        "A title or note that you change here replaces that of this date and every later one."
      </small>
    }
    <footer>
      <button type="button" on.click={on.close()}>"Back"</button>
      <button class="primary">"Save"</button>
    </footer>
  </form>
}
