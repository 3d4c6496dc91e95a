import icons { Icon }
import locale
import time { Date }

pub fn week_text(monday: Date) -> Text {
  "{locale.date(monday, :month_and_day)} – {locale.date(monday.plus_days(6) else monday)}"
}

// `week` is none for whichever week it is now.
pub view WeekStepper(monday: Date, edit week: Date?) {
  <div class="row" style.gap="0.25rem">
    <button
      class="ghost icon"
      aria-label="Previous week"
      on.click={@week = (@week else monday).plus_days(-7)}
    >
      <Icon name={icons.chevron_left}/>
    </button>
    <button class="ghost" on.click={@week = none}>"This week"</button>
    <button
      class="ghost icon"
      aria-label="Next week"
      on.click={@week = (@week else monday).plus_days(7)}
    >
      <Icon name={icons.chevron_right}/>
    </button>
  </div>
}
