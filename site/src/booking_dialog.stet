// The last look at a time, before a meeting is booked there or moved there.
import calls
import router
import time { Date }
import widgets/dialog
import widgets/toasts
import ../../src/costs { Cost, Shortfall }
import ../../src/finder { Choice }
import ../../src/meeting { GuestIds }
import ../../src/new_series { SeriesTerms }
import ../../src/organizing
import ../../src/repeats { Pattern, Repeat }
import ./agreeing { AgreeFooter, Agreement, cost_to_agree }
import ./cost_notice { TimeWarning }
import ./layout { Field }
import ./series_preview { RepeatFields, SeriesPreview }
import ./obstacles { obstacle_text }
import ./wording { company_text, span_text }

pub view BookingDialog(
  choice: Choice,
  guest_ids: GuestIds,
  guest_names: [Text],
  has_inactive_guest: Bool,
  on.close,
) {
  live cost = Server.costs.of_time(choice.span, none)
  live decision = calls.deciding_on(@cost?.shortfalls else List<Shortfall>())

  var repeat: Repeat? = none
  var last_day: Date? = none
  live pattern = pattern_of(choice, @repeat, @last_day)
  live latest = Server.new_series.preview(guest_ids, @pattern)
  live preview = @latest else none
  live series_decision =
    calls.deciding_on(@preview?.terms else SeriesTerms { spans: [], shortfalls: [] })

  // A preview that's refused as it's refreshed keeps its last result, which says when they're free.
  live problem: Text? = if has_inactive_guest {
    "Go back and remove the inactive account."
  } else {
    @latest.failure?.message
  }

  <dialog.Dialog aria-label="New meeting" on.close={on.close()}>
    <form
      on.submit={
        if @pattern is some(pattern) {
          _ = await Server.new_series.book(guest_ids, pattern, @series_decision.seen, form)
        } else {
          _ = await Server.organizing.book(guest_ids, choice.span, @decision.seen, form)
        }

        message = "The {if @repeat is none { "meeting" } else { "series" }} is in your calendar."
        await on.close()
        finish(message)
      }
    >
      <hgroup>
        <h2>"New meeting"</h2>
        <p>{span_text(choice.local)}</p>
        <p class="company">{company_text(guest_names)}</p>
      </hgroup>
      <Field label="Title" name="title" required autofocus/>
      <label>
        "Note" <textarea name="note" placeholder="An agenda, a room or a link"></textarea>
      </label>
      <RepeatFields
        first_day={choice.local.start.date}
        repeat={edit @repeat}
        last_day={edit @last_day}
      />
      if @repeat is none {
        <Consequences
          choice={choice}
          cost={@cost}
          problem={@cost.failure?.message}
          agreement={:book}
          on.close={on.close()}
        />
      } else {
        <SeriesPreview preview={@preview} problem={@problem} on.close={on.close()}/>
      }
    </form>
  </dialog.Dialog>
}

fn pattern_of(choice: Choice, repeat: Repeat?, last_day: Date?) -> Pattern? {
  Pattern { first: choice.span, repeat: try repeat, last_day: try last_day }
}

pub view MoveDialog(choice: Choice, id: Text, on.close) {
  live cost = Server.costs.of_time(choice.span, id)
  live decision = calls.deciding_on(@cost?.shortfalls else List<Shortfall>())

  <dialog.Dialog aria-label="Move meeting" on.close={on.close()}>
    <form
      on.submit={
        await Server.organizing.move(id, choice.span, @decision.seen)
        await on.close()
        finish("The meeting has been moved.")
      }
    >
      <hgroup><h2>"Move it here?"</h2><p>{span_text(choice.local)}</p></hgroup>
      <Consequences
        choice={choice}
        cost={@cost}
        problem={@cost.failure?.message}
        agreement={:move}
        on.close={on.close()}
      />
    </form>
  </dialog.Dialog>
}

fn finish(message: Str) {
  toasts.show(message, kind: :success)
  router.push("/meetings")
}

// The end of the form: who will have to be asked, what it costs the organizer, and the buttons.
view Consequences(choice: Choice, cost: Cost?, problem: Text?, agreement: Agreement, on.close) {
  live obstacles = choice.obstacles.filter(it => not it.is_you).map(obstacle_text)
  live to_agree = cost_to_agree(cost)

  if not @obstacles.is_empty() {
    <p class="alert warning">"{@obstacles.join(" ")} They'll be asked, and may decline."</p>
  }
  <AgreeFooter
    agreement={agreement}
    shortfalls={@to_agree?.shortfalls else []}
    can_agree={@to_agree is not none}
    problem={problem}
    on.back={on.close()}
  >
    if cost is some(known) { <TimeWarning cost={known}/> }
  </AgreeFooter>
}
