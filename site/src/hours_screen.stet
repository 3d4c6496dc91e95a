// A person's working hours, time zone and time off.
import editing { Draft }
import locale
import text_search
import widgets/combobox
import widgets/toasts
import ../../src/my_hours
import ../../src/working_time { Period, Routine, TimeOff }
import ./layout { Field }
import ./shell { Shell }
import ./time_select { TimeSelect }
import ./wording { day_text }

view HoursScreen() at "/hours" in Shell {
  live hours = await Server.my_hours.get()

  <title>"Working hours"</title>
  <main class="flow">
    <hgroup>
      <h1>"Working hours"</h1>
      <p>
        "Your tasks are laid into these hours. Outside them, colleagues have to ask before they can meet you."
      </p>
    </hgroup>
    <div class="columns">
      <section><h2>"Your usual week"</h2><RoutineForm routine={@hours.routine}/></section>
      <section><h2>"Time off"</h2><TimeOffList time_off={@hours.time_off}/><TimeOffForm/></section>
    </div>
  </main>
}

view RoutineForm(routine: Routine) {
  var draft = Draft.of(routine)

  <form
    edits={edit @draft}
    key={1}
    on.submit={
      await Server.my_hours.set_routine(form)
      toasts.show("Your hours are saved.", kind: :success)
    }
  >
    <ZoneField zone_name={edit @draft.zone_name}/>
    <div class="periods">
      for day in 0..7 {
        <PeriodRow
          label={locale.weekday_name(day + 1)}
          is_on={edit @draft.days[day].is_worked}
          period={edit @draft.days[day].hours}
        />
      }
      <PeriodRow label="Lunch break" is_on={edit @draft.takes_lunch} period={edit @draft.lunch}/>
    </div>
    <footer><button class="primary">"Save hours"</button></footer>
  </form>
}

view ZoneField(edit zone_name: Draft<Text>) {
  live names = Server.my_hours.zone_names()
  live typed = @zone_name.text().replace(" ", "_")
  live matches = (@names else []).filter(name => text_search.contains(name, @typed))

  <label>
    "Time zone"
    <combobox.Combobox
      aria-label="Time zone"
      placeholder="Type a city"
      mode={:auto_highlight}
      text={@zone_name.text()}
      options={@matches[..min(@matches.size, 50)]}
      on.input={@zone_name.set(value)}
      on.pick={@zone_name.set(value)}
    >
      view row(name) { {name} }
    </combobox.Combobox>
  </label>
}

view PeriodRow(label: Str, edit is_on: Draft<Bool>, edit period: Draft<Period>) {
  <div class="period" class.off={@is_on.value() != true}>
    <label><input type="checkbox" role="switch" checked={edit @is_on}/>{label}</label>
    <div class="from-to">
      <TimeSelect aria-label="{label} starts" minute={edit @period.start}/>
      <span class="muted">"to"</span>
      <TimeSelect aria-label="{label} ends" minute={edit @period.end}/>
    </div>
  </div>
}

view TimeOffList(time_off: [TimeOff]) {
  if time_off.is_empty() { <p class="muted">"You have no time off coming up."</p> }
  <ul class="list" tabindex="-1">
    for off in time_off key off.first {
      days = if off.first == off.last {
        day_text(off.first)
      } else {
        "{day_text(off.first)} to {day_text(off.last)}"
      }
      <li>
        <p>{days}</p>
        <button
          class="ghost"
          aria-label="Remove {days}"
          on.click={await Server.my_hours.remove_time_off(off)}
        >
          "Remove"
        </button>
      </li>
    }
  </ul>
}

view TimeOffForm() {
  <form
    on.submit={
      await Server.my_hours.add_time_off(form)
      form.reset()
    }
  >
    <div class="field-pair">
      <Field label="First day" name="first" type="date" required/>
      <Field label="Last day" name="last" type="date" required/>
    </div>
    <footer><button>"Add time off"</button></footer>
  </form>
}
