// The last look at a time, before a meeting is booked there or moved there.
import router
import time { Date }
import widgets/dialog
import widgets/toasts
import ../../src/finder { Choice }
import ../../src/meeting { GuestIds }
import ../../src/new_series
import ../../src/organizing
import ../../src/repeats { Repeat }
import ./consequences { Consequences, meeting_terms }
import ./layout { Field }
import ./series_preview { RepeatFields, series_terms, SeriesPreview }
import ./wording { company_text, span_text }

// It's for one meeting while `repeat` is none, and otherwise for a series.
pub view BookingDialog(
  choice: Choice,
  guest_ids: GuestIds,
  guest_names: [Text],
  has_inactive_guest: Bool,
  on.close,
) {
  var repeat: Repeat? = none
  var last_day: Date? = none

  // Both last as long as the form, so that switching between them can't hide a change of cost.
  live single = meeting_terms(choice, moving: none)
  live series = series_terms(choice.span, @repeat, @last_day, guest_ids, has_inactive_guest)

  <dialog.Dialog aria-label="New meeting" on.close={on.close()}>
    <form
      on.submit={
        message = if @repeat is none {
          _ = await Server.organizing.book(guest_ids, choice.span, @single.seen, form)
          "The meeting is in your calendar."
        } else {
          pattern = @series.pattern else return
          _ = await Server.new_series.book(guest_ids, pattern, @series.seen, form)
          "The series is in your calendar."
        }

        await on.close()
        finish(message)
      }
    >
      <hgroup>
        <h2>"New meeting"</h2>
        <p>{span_text(choice.local)}</p>
        <p class="company">{company_text(guest_names)}</p>
      </hgroup>
      <Field label="Title" name="title" required autofocus/>
      <label>
        "Note" <textarea name="note" placeholder="An agenda, a room or a link"></textarea>
      </label>
      <RepeatFields
        first_day={choice.local.start.date}
        repeat={edit @repeat}
        last_day={edit @last_day}
      />
      if @repeat is none {
        <Consequences choice={choice} terms={@single} agreement={:book} on.close={on.close()}/>
      } else {
        <SeriesPreview series={@series} on.close={on.close()}/>
      }
    </form>
  </dialog.Dialog>
}

pub view MoveDialog(choice: Choice, id: Text, on.close) {
  live terms = meeting_terms(choice, moving: id)

  <dialog.Dialog aria-label="Move meeting" on.close={on.close()}>
    <form
      on.submit={
        await Server.organizing.move(id, choice.span, @terms.seen)
        await on.close()
        finish("The meeting has been moved.")
      }
    >
      <hgroup><h2>"Move it here?"</h2><p>{span_text(choice.local)}</p></hgroup>
      <Consequences choice={choice} terms={@terms} agreement={:move} on.close={on.close()}/>
    </form>
  </dialog.Dialog>
}

fn finish(message: Str) {
  toasts.show(message, kind: :success)
  router.push("/meetings")
}
