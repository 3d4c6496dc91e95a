// The numbered cases are those of the ticket for repeating meetings.
import calls { Edit }
import server/scenarios { move_clock, TestClient }
import ./account { joined, signed_in }
import ./my_hours
import ./my_meetings { occasion_for }
import ./my_tasks { figures }
import ./new_series {
  add_report, ask_series, cost_text, date_on, dates_of, mondays, month_and_day, pattern_of,
  play_in_january, set_estimate, states,
}
import ./organizing { answers, ask }
import ./repeats { span_at }
import ./working_time

with scenarios

// The call that accepts all on the terms that the guest is shown now.
pub fn accepting_all(guest: TestClient, series_id: Str) -> calls.ExportCall<()> {
  terms = guest.send(Server.my_series.offer(series_id)).terms
  Server.my_series.accept_all(series_id, Seen.of(terms))
}

pub fn occasion_on(person: TestClient, series_id: Str, day: Str) -> Seen<Occasion> {
  occasion_for(person, date_on(person, series_id, day).id)
}

pub fn move_date(organizer: TestClient, series_id: Str, day: Str, to: Str) {
  id = date_on(organizer, series_id, day).id
  organizer.send(Server.organizing.move(id, span_at(to), Seen.of(List<Shortfall>())))
}

fn offered(guest: TestClient, series_id: Str) -> Text {
  shown = guest.send(Server.my_series.offer(series_id))
  dates = shown.dates.map(it => "{month_and_day(it.local)} {it.availability.name}")
  "{dates.join(", ")}; {cost_text(shown.terms.shortfalls)}"
}

fn set_zone(person: TestClient, zone_name: Str) {
  routine = person.send(Server.my_hours.get()).routine
  changed = working_time.Routine { ..routine, zone_name }
  _ = person.send(Server.my_hours.set_routine(Edit.of(routine, changed)))
}

// When each date starts on this person's clock, in minutes.
fn clocks(person: TestClient, series_id: Str) -> List<Int> {
  dates_of(person, series_id).map(it => Int(it.local.start.minute))
}

test "case 4: dates keep their time on the organizer's clock, and a guest accepts two at once" {
  play_in_january(() => {
    (ann, bo) = (joined("ann"), joined("bo"))
    set_zone(ann, "America/New_York")
    set_zone(bo, "Europe/Berlin")
    id = ask_series(ann, ["bo"], pattern_of("2027-03-08 16:00", :weekly, "2027-03-29"))
    expect clocks(ann, id) == [660, 660, 660, 660] and clocks(bo, id) == [1_020, 960, 960, 1_020]
    expect states(bo, id) == "03-08 waiting, 03-15 accepted, 03-22 accepted, 03-29 waiting"
    expect offered(bo, id) == "03-08 off_hours, 03-29 off_hours; "
    bo.send(accepting_all(bo, id))
    expect states(bo, id) == "03-08 accepted, 03-15 accepted, 03-22 accepted, 03-29 accepted"

    own = ask_series(ann, [], pattern_of("2027-03-07 07:30", :weekly, "2027-03-21", 1))
    expect clocks(ann, own) == [150, 210, 150]
    set_zone(ann, "UTC")
    expect clocks(bo, id) == [1_020, 960, 960, 1_020] and clocks(ann, id) == [960, 900, 900, 900]
  })
}

test "case 5: accepting all forces the requests at their combined cost, and leaves a decline" {
  play_in_january(() => {
    (ann, bo) = (joined("ann"), joined("bo"))
    _ = add_report(bo, 105)
    id = ask_series(ann, ["bo"], mondays())
    expect states(bo, id) == "01-11 waiting, 01-18 waiting, 01-25 waiting, 02-01 accepted"
    bo.send(Server.my_meetings.decline(occasion_on(bo, id, "01-18")))
    expect offered(bo, id) == "01-11 tight, 01-25 tight; Report 0 to 4"

    bo.send(accepting_all(bo, id))
    expect states(bo, id) == "01-11 forced, 01-18 declined, 01-25 forced, 02-01 accepted"
    expect figures(bo) == ["Report 0/206/4"]
    expect dates_of(ann, id).map(it => answers(ann, it.id).ends_with("bo declined"))
      == [false, true, false, false]
    expect dates_of(ann, id).all(it => not answers(ann, it.id).contains("forced"))
  })
}

test "accepting all goes by the dates' present times, and only marks those that don't fit" {
  play_in_january(() => {
    (ann, bo) = (joined("ann"), joined("bo"))
    _ = add_report(bo, 105)
    id = ask_series(ann, ["bo"], mondays())
    bo.send(Server.my_meetings.decline(occasion_on(bo, id, "01-25")))
    move_date(ann, id, "01-25", "2027-01-11 09:00")
    move_date(ann, id, "01-18", "2027-01-12 09:00")
    set_estimate(bo, 104)
    bo.send(accepting_all(bo, id))
    expect states(bo, id) == "01-11 accepted, 01-11 forced, 01-12 forced, 02-01 accepted"
  })
}

test "accepting all leaves dates that have begun, are canceled, clash or are of another series" {
  play_in_january(() => {
    (ann, bo) = (joined("ann"), joined("bo"))
    id = ask_series(ann, ["bo"], pattern_of("2027-01-08 18:00", :weekly, "2027-02-05", 4))
    other = ask_series(ann, ["bo"], pattern_of("2027-01-11 18:00", :weekly, "2027-01-18"))
    ann.send(Server.organizing.cancel(occasion_on(ann, id, "01-15")))
    _ = ask(bo, [], span_at("2027-01-22 19:30"))
    move_clock(1h)
    expect offered(bo, id) == "01-22 busy, 01-29 off_hours, 02-05 off_hours; "
    bo.send(accepting_all(bo, id))
    expect states(bo, id)
      == "01-08 waiting, 01-15 canceled, 01-22 waiting, 01-29 accepted, 02-05 accepted"
    expect states(bo, other) == "01-11 waiting, 01-18 waiting"
  })
}

test "nothing is accepted if the dates or their cost have changed since the guest looked" {
  play_in_january(() => {
    (ann, bo) = (joined("ann"), joined("bo"))
    _ = add_report(bo, 105)
    id = ask_series(ann, ["bo"], mondays())
    accepting = accepting_all(bo, id)
    match each(0, 1, 2) {
      0 => set_estimate(bo, 106)
      1 => move_date(ann, id, "01-18", "2027-01-19 10:00")
      else => move_date(ann, id, "02-01", "2027-02-01 19:00")
    }

    expect bo.send(accepting) fails e and e.message.contains("Please look again.")
    expect not states(bo, id).contains("forced")
  })
}

test "someone who isn't in a series can't tell that it exists" {
  play_in_january(() => {
    (ann, bo) = (joined("ann"), joined("bo"))
    id = ask_series(ann, ["bo"], pattern_of("2027-01-11 18:00", :weekly, "2027-01-18"))
    for outsider in [joined("cy"), signed_in("admin")] {
      expect outsider.send(Server.my_series.offer(id)) fails e and e.kind is :not_found
      expect outsider.send(accepting_all(bo, id)) fails e and e.kind is :not_found
    }
  })
}
