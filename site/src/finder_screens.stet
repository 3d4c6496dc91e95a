// Choosing a time for a meeting.
import text_search
import time { Date }
import unicode
import widgets/combobox { MultiSelect, Option }
import ../../share/direction { isolated, quoted }
import ../../src/finder { Choice, Colleague }
import ../../src/meeting { GuestIds }
import ../../src/my_meetings
import ../../src/slots { Length }
import ./booking_dialog { BookingDialog, MoveDialog }
import ./shell { Shell }
import ./time_picker { LengthField, TimePicker }
import ./wording { span_text }

view FinderScreen(
  edit guests: List<Text> = [],
  edit length: Length = 2,
  edit week: Date? = none,
) at "/meet" in Shell {
  live colleagues = await Server.finder.colleagues()
  live has_inactive_guest = @guests.any(id => not @colleagues.any(it => it.id == id))

  // A guest who's no longer a colleague stops the search, so there has to be a way to remove them.
  live chosen = @guests.map(id => Option {
    value: id,
    label: isolated(@colleagues.first_where(it => it.id == id)?.name else "Inactive account"),
  })

  var typed = ""
  var is_typing = false
  live unpicked = unicode.trim(@typed)
  var picked: Choice? = none

  fn pick(choice: Choice) {
    if @unpicked.is_empty() {
      @picked = choice
    } else {
      // On some phones, a tap on a button leaves the focus in the field.
      @is_typing = false
      Window.scroll_into_view("search")
    }
  }

  <title>"Find a time"</title>
  <main class="flow">
    <hgroup>
      <h1>"Find a time"</h1>
      <p>"Choose who to meet. With nobody else, you're setting time aside for yourself."</p>
    </hgroup>
    <div id="search" class="search">
      <GuestField
        colleagues={@colleagues}
        chosen={@chosen}
        typed={@typed}
        on.search={@typed = value}
        on.focus={@is_typing = true}
        on.blur={@is_typing = false}
        on.change={@guests = value}
      />
      <LengthField length={edit @length}/>
      if not @unpicked.is_empty() {
        <p class="unpicked warning" class.held-back={@is_typing} role="alert">
          "{quoted(@unpicked)} hasn't been added. Pick a name from the list, or clear the field."
        </p>
      }
    </div>
    if GuestIds.of(@guests) is some(guest_ids) {
      <TimePicker
        guest_ids={guest_ids}
        has_inactive_guest={@has_inactive_guest}
        length={@length}
        is_on_hold={not @unpicked.is_empty()}
        week={edit @week}
        on.pick={pick(value)}
      />
      if @picked is some(choice) {
        <BookingDialog
          choice={choice}
          guest_ids={guest_ids}
          guest_names={@chosen.map(it => it.label)}
          has_inactive_guest={@has_inactive_guest}
          on.close={@picked = none}
        />
      }
    } else {
      <p class="alert warning">"Invite up to 50 people."</p>
    }
  </main>
}

view GuestField(
  colleagues: [Colleague],
  chosen: [Option],
  typed: Str,
  on.search: Text,
  on.focus,
  on.blur,
  on.change: List<Text>,
) {
  live everyone = colleagues.map(it => Option { value: it.id, label: it.name })
  live matches = @everyone.filter(it => text_search.contains(it.label, typed))

  <div class="guests">
    <label for="guests">"With"</label>
    <MultiSelect
      id="guests"
      placeholder="Add a colleague"
      chosen={chosen}
      options={@matches[..min(@matches.size, 100)]}
      on.search={on.search(value)}
      on.focus={on.focus()}
      on.blur={on.blur()}
      on.change={on.change(value.map(it => it.value))}
    />
  </div>
}

view MoveScreen(id: Text) at "/meetings/{id}/move" in Shell {
  live moved = await Server.my_meetings.to_move(id)

  // Someone who has declined or left has no say in the new time.
  live guests = @moved.attendees.filter(
    guest => not guest.is_you and guest.answer is not none | some(:declined | :asked_again)
  )
  var length: Length = @moved.span.length
  var week: Date? = @moved.local.start.date
  var picked: Choice? = none

  <title>"Move a meeting"</title>
  <main class="flow">
    <header>
      <hgroup>
        <h1>"Move {quoted(@moved.agenda.title)}"</h1>
        <p>"It's now on {span_text(@moved.local)}. Everyone's calendar will be asked again."</p>
      </hgroup>
      <LengthField length={edit @length}/>
    </header>
    <TimePicker
      guest_ids={@guests.map(it => it.id)}
      length={@length}
      week={edit @week}
      moving={id}
      on.pick={@picked = value}
    />
    if @picked is some(choice) {
      <MoveDialog choice={choice} id={id} on.close={@picked = none}/>
    }
  </main>
}
