// Choosing a time for a meeting.
import text_search
import time { Date }
import widgets/combobox { MultiSelect, Option }
import ../../src/finder { Choice, Colleague }
import ../../src/meeting { GuestIds }
import ../../src/my_meetings
import ../../src/slots { Length }
import ./booking_dialog { BookingDialog, MoveDialog }
import ./shell { Shell }
import ./time_picker { LengthField, TimePicker }
import ./wording { span_text }

view FinderScreen(
  edit guests: List<Text> = [],
  edit length: Length = 2,
  edit week: Date? = none,
) at "/meet" in Shell {
  live colleagues = await Server.finder.colleagues()
  live has_inactive_guest = @guests.any(id => not @colleagues.any(it => it.id == id))
  var picked: Choice? = none

  <title>"Find a time"</title>
  <main class="flow">
    <hgroup>
      <h1>"Find a time"</h1>
      <p>"Choose who to meet. With nobody else, you're setting time aside for yourself."</p>
    </hgroup>
    <div class="search">
      <GuestField colleagues={@colleagues} guest_ids={edit @guests}/>
      <LengthField length={edit @length}/>
    </div>
    if GuestIds.of(@guests) is some(guest_ids) {
      <TimePicker
        guest_ids={guest_ids}
        has_inactive_guest={@has_inactive_guest}
        length={@length}
        week={edit @week}
        on.pick={@picked = value}
      />
      if @picked is some(choice) {
        <BookingDialog
          choice={choice}
          guest_ids={guest_ids}
          has_inactive_guest={@has_inactive_guest}
          on.close={@picked = none}
        />
      }
    } else {
      <p class="alert warning">"Invite up to 50 people."</p>
    }
  </main>
}

view GuestField(colleagues: [Colleague], edit guest_ids: List<Text>) {
  var typed = ""
  live everyone = colleagues.map(it => Option { value: it.id, label: it.name })
  live matches = @everyone.filter(it => text_search.contains(it.label, @typed))

  // A guest who's no longer a colleague stops the search, so there has to be a way to remove them.
  live chosen = @guest_ids.map(id => @everyone.first_where(it => it.value == id)
    else Option { value: id, label: "Inactive account" })

  <div class="guests">
    <label for="guests">"With"</label>
    <MultiSelect
      id="guests"
      placeholder="Add a colleague"
      chosen={@chosen}
      options={@matches[..min(@matches.size, 100)]}
      on.search={@typed = value}
      on.change={@guest_ids = value.map(it => it.value)}
    />
  </div>
}

view MoveScreen(id: Text) at "/meetings/{id}/move" in Shell {
  live moved = await Server.my_meetings.to_move(id)

  // Someone who has declined or left has no say in the new time.
  live guests = @moved.attendees.filter(
    guest => not guest.is_you and guest.answer is not none | some(:declined | :asked_again)
  )
  var length: Length = @moved.span.length
  var week: Date? = @moved.local.start.date
  var picked: Choice? = none

  <title>"Move a meeting"</title>
  <main class="flow">
    <header>
      <hgroup>
        <h1>"Move “{@moved.agenda.title}”"</h1>
        <p>"It's now on {span_text(@moved.local)}. Everyone's calendar will be asked again."</p>
      </hgroup>
      <LengthField length={edit @length}/>
    </header>
    <TimePicker
      guest_ids={@guests.map(it => it.id)}
      length={@length}
      week={edit @week}
      moving={id}
      on.pick={@picked = value}
    />
    if @picked is some(choice) {
      <MoveDialog choice={choice} id={id} on.close={@picked = none}/>
    }
  </main>
}
