// Books and changes series, and reads their dates back.
import calls { Edit, Seen }
import server/scenarios { TestClient }
import ../agendas { Agenda }
import ../costs { Shortfall }
import ../my_meetings { ListedMeeting }
import ../my_series
import ../new_series { Preview }
import ../organizing { Occasion }
import ../repeats { Pattern, Repeat }
import ../slots
import ../zones { WallSpan }
import ./meetings { ids_of, moving, occasion_for }
import ./times { day_of, span_at }

pub fn pattern_of(first: Str, repeat: Repeat, last_day: Str, length: slots.Length = 2) -> Pattern {
  Pattern { first: span_at(first, length), repeat, last_day: day_of(last_day) }
}

// The four from January 11 to February 1, at 10 AM.
pub fn mondays(length: slots.Length = 2) -> Pattern {
  pattern_of("2027-01-11 10:00", :weekly, "2027-02-01", length)
}

pub fn previewed(organizer: TestClient, guests: [Str], pattern: Pattern) -> Preview {
  organizer.send(Server.new_series.preview(ids_of(organizer, guests), pattern))
    else panic("it has a pattern")
}

// The call that books a series on the terms that the organizer is shown now.
pub fn series_booking(
  organizer: TestClient,
  guests: [Str],
  pattern: Pattern,
  title: Str = "Sync",
) -> calls.ExportCall<Text> {
  seen = Seen.of(previewed(organizer, guests, pattern).terms)
  Server.new_series.book(ids_of(organizer, guests), pattern, seen, Agenda { title })
}

pub fn ask_series(
  organizer: TestClient,
  guests: [Str],
  pattern: Pattern,
  title: Str = "Sync",
) -> Text {
  organizer.send(series_booking(organizer, guests, pattern, title))
}

pub fn dates_of(person: TestClient, series_id: Str) -> List<ListedMeeting> {
  person.send(Server.my_meetings.upcoming()).filter(it => it.series?.id == series_id)
}

pub fn month_and_day(local: WallSpan) -> Text { Text("{local.start.date}"[5..]) }

// This is a day such as "01-18".
pub fn date_on(person: TestClient, series_id: Str, day: Str) -> ListedMeeting {
  dates_of(person, series_id).first_where(it => month_and_day(it.local) == day)
    else panic("no date then")
}

// This person's own answer on each date.
pub fn states(person: TestClient, series_id: Str) -> Text {
  dates_of(person, series_id)
    .map(
      it => "{month_and_day(it.local)} {if it.stage is :canceled { "canceled" } else { it.my_answer.name }}"
    )
    .join(", ")
}

pub fn cost_text(shortfalls: [Shortfall]) -> Text {
  shortfalls.map(it => "{it.title} {it.short_before} to {it.short_after}").join(", ")
}

pub fn occasion_on(person: TestClient, series_id: Str, day: Str) -> Seen<Occasion> {
  occasion_for(person, date_on(person, series_id, day).id)
}

// The call that accepts all on the terms that the guest is shown now.
pub fn accepting_all(guest: TestClient, series_id: Str) -> calls.ExportCall<()> {
  terms = guest.send(Server.my_series.offer(series_id)).terms
  Server.my_series.accept_all(series_id, Seen.of(terms))
}

pub fn move_date(organizer: TestClient, series_id: Str, day: Str, to: Str) {
  id = date_on(organizer, series_id, day).id
  organizer.send(moving(id, span_at(to)))
}

pub fn retitling(
  person: TestClient,
  series_id: Str,
  day: Str,
  title: Str,
) -> calls.ExportCall<Agenda> {
  change = Edit.of(date_on(person, series_id, day).agenda, Agenda { title, note: "Room 2" })
  Server.my_series.edit_onward(occasion_on(person, series_id, day), change)
}
