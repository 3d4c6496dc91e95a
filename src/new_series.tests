// The numbered cases are those of the ticket for repeating meetings.
import calls { Edit }
import server/scenarios { move_clock, TestClient }
import ../share/half_hours { Hours }
import ../share/wall_time { WallTime }
import ./account { joined, signed_in }
import ./finder { ids_of }
import ./main { play }
import ./my_hours
import ./my_tasks { add_task }
import ./organizing { ask }
import ./people
import ./repeats { day_of, Repeat, span_at }
import ./working_time { TimeOff }

with scenarios

// Starts at 5 PM on Friday, January 8, 2027, which is 105 working hours before Report is due.
pub fn play_in_january(scene: fn()) {
  play(() => {
    move_clock(-24h * 52 + 8h)
    scene()
  })
}

pub fn add_report(owner: TestClient, estimate: Hours) -> Text {
  add_task(owner, "Report", estimate, WallTime { date: day_of("2027-01-29"), minute: 17 * 60 })
}

pub fn pattern_of(first: Str, repeat: Repeat, last_day: Str, length: slots.Length = 2) -> Pattern {
  Pattern { first: span_at(first, length), repeat, last_day: day_of(last_day) }
}

pub fn mondays(length: slots.Length = 2) -> Pattern {
  pattern_of("2027-01-11 10:00", :weekly, "2027-02-01", length)
}

pub fn previewed(organizer: TestClient, guests: [Str], pattern: Pattern) -> Preview {
  organizer.send(Server.new_series.preview(ids_of(organizer, guests), pattern))
}

pub fn take_off(person: TestClient, first: Str, last: Str) {
  person.send(Server.my_hours.add_time_off(TimeOff { first: day_of(first), last: day_of(last) }))
}

pub fn month_and_day(local: WallSpan) -> Text { Text("{local.start.date}"[5..]) }

// Each date, with why it's skipped or who would be asked.
fn outline(shown: Preview) -> List<Text> {
  shown.dates.map(date => {
    reasons = date.obstacles.map(it => " {it.name} {it.reason.name}").join("")
    "{month_and_day(date.local)}{date.skip.map(it => " skipped {it.name}") else ""}{reasons}"
  })
}

pub fn cost_text(shortfalls: [Shortfall]) -> Text {
  shortfalls.map(it => "{it.title} {it.short_before} to {it.short_after}").join(", ")
}

test "the organizer is told who would be asked on which date, and why" {
  play_in_january(() => {
    (ann, bo, cy, di) = (joined("ann"), joined("bo"), joined("cy"), joined("di"))
    _ = add_report(bo, 103)
    take_off(cy, "2027-01-18", "2027-01-18")
    _ = ask(di, ["cy"], span_at("2027-01-11 10:30"))
    shown = previewed(ann, ["bo", "cy", "bo"], mondays())
    expect outline(shown) == ["01-11 cy busy", "01-18 cy off_hours", "01-25 bo tight", "02-01"]
    expect shown.terms.spans.size == 4 and shown.terms.shortfalls.is_empty()
  })
}

test "the organizer is told what the dates that remain cost between them" {
  play_in_january(() => {
    ann = joined("ann")
    _ = add_report(ann, 103)
    expect cost_text(previewed(ann, [], mondays(4)).terms.shortfalls) == "Report 0 to 8"

    _ = ask(ann, [], span_at("2027-01-18 11:30", 1))
    shown = previewed(ann, [], mondays(4))
    expect outline(shown) == ["01-11 ann tight", "01-18 skipped busy", "01-25 ann tight", "02-01"]
    expect cost_text(shown.terms.shortfalls) == "Report 0 to 5"
  })
}

fn count_through(person: TestClient, repeat: Repeat, last_day: Str) -> Int {
  previewed(person, [], pattern_of("2027-01-11 10:00", repeat, last_day)).terms.spans.size
}

test "case 7: from 2 to 260 dates must remain, all within two years" {
  play_in_january(() => {
    ann = joined("ann")
    expect count_through(ann, :fortnightly, "2027-01-24") fails e
      and e.message == "A series needs from 2 to 260 dates. This has 1."
    expect count_through(ann, :fortnightly, "2027-01-25") == 2
    expect count_through(ann, :weekdays, "2028-01-07") == 260
    expect count_through(ann, :weekdays, "2028-01-10") fails e and e.message.contains("has 261")
    expect count_through(ann, :weekly, "2029-01-08") == 105
    expect count_through(ann, :weekly, "2029-01-14") == 105
    expect count_through(ann, :weekly, "2029-01-15") fails e and e.message.contains("two years")
  })
}

test "a date that's skipped counts toward no limit" {
  play_in_january(() => {
    ann = joined("ann")
    take_off(ann, "2027-01-11", "2027-01-11")
    take_off(ann, "2029-01-05", "9999-12-31")
    expect count_through(ann, :fortnightly, "2027-01-25") fails e
      and e.message.ends_with("This has 1, with 1 skipped for your time off or other meetings.")
    expect count_through(ann, :weekdays, "2028-01-10") == 260
    expect count_through(ann, :weekly, "2029-01-15") == 103
  })
}

test "a series can't start in the past or far off" {
  play_in_january(() => {
    ann = joined("ann")
    expect previewed(ann, [], pattern_of("2027-01-04 10:00", :weekly, "2027-02-01")) fails e
      and e.message == "That time has already passed."
    far = Pattern { ..mondays(), first: Span { start: 200_000_000, length: 16 } }
    expect previewed(ann, [], far) fails e and e.message.contains("two years")
  })
}
