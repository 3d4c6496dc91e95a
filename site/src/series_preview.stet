// The parts of the booking form that make a meeting repeat.
import calls
import time { Date }
import ../../src/meeting { GuestIds }
import ../../src/new_series { PreviewedDate, Preview, SeriesTerms }
import ../../src/repeats { Pattern, Repeat }
import ../../src/slots { Span }
import ./agreeing { AgreeFooter }
import ./layout { Field }
import ./obstacles { ObstacleText, own_obstacle }
import ./time_range { DayAndRange }
import ./wording { repeat_text }

// There's no pattern or preview until both fields are filled in. `seen` is for the call that books.
pub helper series_terms(
  first: Span,
  repeat: Repeat?,
  last_day: Date?,
  guest_ids: GuestIds,
  has_inactive_guest: Bool,
) {
  pub live pattern = pattern_of(first, repeat, last_day)
  live latest = Server.new_series.preview(guest_ids, @pattern)
  pub live preview = @latest else none
  live decision = calls.deciding_on(@preview?.terms else SeriesTerms { spans: [], shortfalls: [] })
  pub live seen = @decision.seen

  // A preview that's refused as it's refreshed keeps its last result, which says when they're free.
  pub live problem: Text? = if has_inactive_guest {
    "Go back and remove the inactive account."
  } else {
    @latest.failure?.message
  }
}

fn pattern_of(first: Span, repeat: Repeat?, last_day: Date?) -> Pattern? {
  Pattern { first, repeat: try repeat, last_day: try last_day }
}

pub view RepeatFields(first_day: Date, edit repeat: Repeat?, edit last_day: Date?) {
  <div class="field-pair">
    <label>
      "Repeat"
      <select value={edit @repeat}>
        <option value="">"Just once"</option>
        for choice in Repeat.all if choice is not :weekdays or first_day.weekday() <= 5 {
          <option value={choice.name}>{repeat_text(choice)}</option>
        }
      </select>
    </label>
    if @repeat is not none {
      <Field label="Last day" type="date" min="{first_day}" value={edit @last_day} required/>
    }
  </div>
}

// The end of the form: every date, what they cost the organizer between them, and the buttons.
pub view SeriesPreview(series: series_terms, on.close) {
  if series.problem is some(message) {
    <p class="alert danger">{message}</p>
  } else if series.preview is some(known) {
    <p role="status">{summary_of(known)}</p>
    <ul class="list dates" aria-label="Dates" tabindex="0">
      for date in known.dates key date.span.start { <PreviewedRow date={date}/> }
    </ul>
  }
  <AgreeFooter
    agreement={:book_series}
    shortfalls={series.preview?.terms.shortfalls else []}
    can_agree={series.preview is not none and series.problem is none}
    on.back={on.close()}
  />
}

fn asks_a_guest(date: PreviewedDate) -> Bool { date.obstacles.any(it => not it.is_you) }

fn summary_of(preview: Preview) -> Text {
  skipped = preview.dates.count(date => date.skip is not none)
  asking = preview.dates.count(asks_a_guest)
  var summary = "{preview.terms.spans.size} dates will be booked"
  summary.add(if skipped == 0 { "." } else { ", and {skipped} skipped." })
  if asking > 0 {
    summary.add(" On {asking} of them, someone will be asked, and may decline.")
  }

  summary
}

view PreviewedRow(date: PreviewedDate) {
  <li>
    <div>
      <DayAndRange span={date.local}/>
      match date.skip {
        some(:time_off) => <small>"You have time off."</small>
        some(:busy) => <small><ObstacleText obstacle={own_obstacle(:busy, date.clash)}/></small>
        none => if not date.obstacles.is_empty() {
          <small>
            for i, obstacle in date.obstacles key i {
              if i > 0 { " " }
              <ObstacleText obstacle={obstacle}/>
            }
          </small>
        }
      }
    </div>
    if date.skip is not none {
      <span class="badge">"Skipped"</span>
    } else if asks_a_guest(date) {
      <span class="badge warning">"Ask"</span>
    }
  </li>
}
