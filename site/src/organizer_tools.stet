// What an organizer can do to their meeting.
import calls
import editing { Draft }
import widgets/dialog
import ../../src/my_meetings { ListedMeeting }
import ../../src/organizing { Occasion }
import ./layout { Field }

pub view OrganizerTools(meeting: ListedMeeting) {
  live decision = calls.deciding_on(Occasion { id: meeting.id, span: meeting.span })
  var is_editing = false

  if @is_editing {
    <AgendaForm meeting={meeting} on.close={@is_editing = false}/>
  } else {
    <div class="row">
      <a class="button" href="/meetings/{meeting.id}/move">"Move"</a>
      <button on.click={@is_editing = true}>"Edit"</button>
      <button
        class="ghost danger end"
        on.click={
          question = "Cancel “{meeting.agenda.title}” for everyone?"
          if await dialog.confirm(
            question,
            accept: "Cancel it",
            decline: "Keep it",
            is_destructive: true,
          ) {
            await Server.organizing.cancel(@decision.seen)
          }
        }
      >
        "Cancel meeting"
      </button>
    </div>
  }
}

view AgendaForm(meeting: ListedMeeting, on.close) {
  var draft = Draft.of(meeting.agenda)

  <form
    edits={edit @draft}
    key={meeting.id}
    on.submit={
      await Server.organizing.set_agenda(meeting.id, form)
      on.close()
    }
  >
    <Field label="Title" value={edit @draft.title} required autofocus/>
    <label>"Note" <textarea value={edit @draft.note}></textarea></label>
    <footer>
      <button type="button" on.click={on.close()}>"Back"</button>
      <button class="primary">"Save"</button>
    </footer>
  </form>
}
