// A week of times at which some people could meet.
import calls
import time { Date }
import widgets/menus
import ../../share/half_hours { length_text }
import ../../src/finder { Choice, DayChoices, Search }
import ../../src/meeting { GuestIds }
import ../../src/slots { Length }
import ./obstacles { obstacle_text, ObstacleText }
import ./week_stepper { week_text, WeekStepper }
import ./wording { day_in_week_text, turn_text }

table Outlook | word: Str | meaning: Str {
  possible    | ""        | "Everyone's work still fits"
  ask         | "Ask"     | "Someone has to agree first"
  busy        | "Busy"    | "Someone has another meeting"
}

fn outlook_of(choice: Choice) -> Outlook {
  if choice.obstacles.any(it => it.reason is :busy) { return :busy }
  if choice.obstacles.is_empty() { :possible } else { :ask }
}

pub view LengthField(edit length: Length) {
  <label>
    "Length"
    <select value={edit @length}>
      for halves in 1..=16 { <option value={halves}>{length_text(halves)}</option> }
    </select>
  </label>
}

pub view TimePicker(
  guest_ids: GuestIds,
  length: Length,
  edit week: Date?,
  moving: Text? = none,
  has_inactive_guest: Bool = false,
  is_on_hold: Bool = false,
  on.pick: Choice,
) {
  var any_hour = false
  live latest =
    Server.finder.times(Search { guest_ids, length, week: @week, any_hour: @any_hour, moving })
  live shown = calls.keep_previous(@latest)

  if @latest.failure is some(failure) {
    <p class="alert danger">{failure.message}</p>
  } else if has_inactive_guest {
    // A search that's refused as it's refreshed keeps its last result, which has their times in it.
    <p class="alert warning">"Remove the inactive account to see the times."</p>
  } else if @shown.value is some(found) {
    <section class="stack" class.on-hold={is_on_hold} aria-busy={@shown.is_stale}>
      <div class="row">
        <h2>{week_text(found.monday)}</h2>
        <WeekStepper monday={found.monday} week={edit @week}/>
        <label class="end">
          <input type="checkbox" role="switch" checked={edit @any_hour}/>"Outside my hours too"
        </label>
      </div>
      <Legend zone_name={found.zone_name}/>
      <TimeGrid
        days={found.days.filter(day => not day.choices.is_empty())}
        on.pick={if not @shown.is_stale { on.pick(value) }}
      />
    </section>
  }
}

view Legend(zone_name: Str) {
  <div class="row legend muted">
    for outlook in Outlook.all {
      <span><i class="swatch {outlook.name}"></i>{outlook.meaning}</span>
    }
    <span class="end">"Times are in {zone_name}"</span>
  </div>
}

// Rows are in the order of these keys. A repeated hour's second round follows the whole of its
// first.
fn row_of(day: DayChoices, choice: Choice) -> (Int, Int) {
  if choice.local.start_turn is not :second_time { return (choice.local.start.minute, 0) }
  last = day.choices.last_where(it => it.local.start_turn is :second_time) else choice
  (last.local.start.minute, choice.span.start)
}

view TimeGrid(days: [DayChoices], on.pick: Choice) {
  // Each time of day has a row, so that the days line up.
  live rows =
    Set.of(days.flat_map(day => day.choices.map(it => row_of(day, it)))).into_list().sorted()

  if days.is_empty() {
    <p class="empty">
      "This week has no such time left. Try another week or length, or look outside your hours."
    </p>
  }
  <div class="times">
    for day in days {
      <div class="day" role="group" aria-label={day_in_week_text(day.date)}>
        <h3>{day_in_week_text(day.date)}</h3>
        for choice in day.choices key choice.span.start {
          <TimeButton
            choice={choice}
            row={(@rows.find(row_of(day, choice)) else 0) + 2}
            on.pick={on.pick(choice)}
          />
        }
      </div>
    }
  </div>
}

view TimeButton(choice: Choice, row: Int, on.pick) {
  live clock = turn_text(choice.local.start.minute, choice.local.start_turn)
  live outlook = outlook_of(choice)
  live reasons = choice.obstacles.map(obstacle_text)
  live name = (["{day_in_week_text(choice.local.start.date)}, {@clock}"] + @reasons).join(". ")
  live tip: Text? = if @reasons.is_empty() { none } else { @reasons.join(" ") }

  if @outlook is :busy {
    // It can't be picked. A finger gets no tooltip, so a press shows the reasons instead.
    <menus.Popover
      class="plain time busy"
      style.--row={row}
      aria-label={@name}
      data-tip={@tip}
      popup_label="What's in the way"
    >
      view label() { <span>{@clock}</span><small>{@outlook.word}</small> }
      <ul class="reasons">
        for i, obstacle in choice.obstacles key i { <li><ObstacleText obstacle={obstacle}/></li> }
      </ul>
    </menus.Popover>
  } else {
    <button
      class="plain time {@outlook.name}"
      style.--row={row}
      aria-label={@name}
      data-tip={@tip}
      on.click={on.pick()}
    >
      <span>{@clock}</span>
      <small>{@outlook.word}</small>
    </button>
  }
}
