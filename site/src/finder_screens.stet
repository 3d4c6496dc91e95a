// Choosing a time for a meeting.
import text_search
import time { Date }
import widgets/combobox { MultiSelect, Option }
import ../../src/finder { Choice, Colleague }
import ../../src/meeting { GuestIds }
import ../../src/slots { Length }
import ./booking_dialog { BookingDialog }
import ./shell { Shell }
import ./time_picker { LengthField, TimePicker }

view FinderScreen(
  edit guests: List<Text> = [],
  edit length: Length = 2,
  edit week: Date? = none,
) at "/meet" in Shell {
  live colleagues = await Server.finder.colleagues()
  var picked: Choice? = none

  <title>"Find a time"</title>
  <main class="flow">
    <hgroup>
      <h1>"Find a time"</h1>
      <p>"Choose who to meet. With nobody else, you're setting time aside for yourself."</p>
    </hgroup>
    <div class="search">
      <GuestField colleagues={@colleagues} guest_ids={edit @guests}/>
      <LengthField length={edit @length}/>
    </div>
    if GuestIds.of(@guests) is some(guest_ids) {
      <TimePicker
        guest_ids={guest_ids}
        length={@length}
        week={edit @week}
        on.pick={@picked = value}
      />
      if @picked is some(choice) {
        <BookingDialog choice={choice} guest_ids={guest_ids} on.close={@picked = none}/>
      }
    } else {
      <p class="alert warning">"Invite up to 50 people."</p>
    }
  </main>
}

view GuestField(colleagues: [Colleague], edit guest_ids: List<Text>) {
  var typed = ""
  live everyone = colleagues.map(it => Option { value: it.id, label: it.name })
  live chosen = @guest_ids.filter_map(id => @everyone.first_where(it => it.value == id))
  live matches = @everyone.filter(it => text_search.contains(it.label, @typed))

  <div class="guests">
    <label for="guests">"With"</label>
    <MultiSelect
      id="guests"
      placeholder="Add a colleague"
      chosen={@chosen}
      options={@matches[..min(@matches.size, 100)]}
      on.search={@typed = value}
      on.change={@guest_ids = value.map(it => it.value)}
    />
  </div>
}
