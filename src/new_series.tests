import calls { Edit }
import tasks
import test_tabs { BrowserTab, css }
import server/saved_state { fake_tx }
import server/scenarios { kill, move_clock, start, TestClient, wait }
import ./account { joined, signed_in }
import ./helpers/meetings { answers, ask, decline, flooded, ids_of, occasion_for, terms_for }
import ./helpers/planning { add_report, add_task, figures, set_estimate, take_off }
import ./helpers/screens { open_form, repeat_through }
import ./helpers/series {
  ask_series, cost_text, date_on, dates_of, mondays, month_and_day, pattern_of, previewed,
  series_booking, states,
}
import ./helpers/times { day_of, span_at, wall_on }
import ./main { play, play_in_january }
import ./my_meetings { ListedMeeting }
import ./organizing
import ./people
import ./repeats { Repeat }
import ./working_time { TimeOff }

with scenarios

// Each date, with why it's skipped or who would be asked.
fn outline(shown: Preview) -> List<Text> {
  shown.dates.map(date => {
    reasons = date.obstacles.map(it => " {it.name} {it.reason.name}").join("")
    "{month_and_day(date.local)}{date.skip.map(it => " skipped {it.name}") else ""}{reasons}"
  })
}

test "the organizer is told who would be asked on which date, and why" {
  play_in_january(() => {
    (ann, bo, cy, di) = (joined("ann"), joined("bo"), joined("cy"), joined("di"))
    _ = add_report(bo, 103)
    take_off(cy, "2027-01-18", "2027-01-18")
    _ = ask(di, ["cy"], span_at("2027-01-11 10:30"))
    shown = previewed(ann, ["bo", "cy", "bo"], mondays())
    expect outline(shown) == ["01-11 cy busy", "01-18 cy off_hours", "01-25 bo tight", "02-01"]
    expect shown.terms.spans.size == 4 and shown.terms.shortfalls.is_empty()
  })
}

test "the organizer is told what the dates that remain cost between them" {
  play_in_january(() => {
    ann = joined("ann")
    _ = add_report(ann, 103)
    expect cost_text(previewed(ann, [], mondays(4)).terms.shortfalls) == "Report 0 to 8"

    _ = ask(ann, [], span_at("2027-01-18 11:30", 1))
    shown = previewed(ann, [], mondays(4))
    expect outline(shown) == ["01-11 ann tight", "01-18 skipped busy", "01-25 ann tight", "02-01"]
    expect cost_text(shown.terms.shortfalls) == "Report 0 to 5"
  })
}

fn count_through(person: TestClient, repeat: Repeat, last_day: Str) -> Int {
  previewed(person, [], pattern_of("2027-01-11 10:00", repeat, last_day)).terms.spans.size
}

test "from 2 to 260 dates must remain, all within two years" {
  play_in_january(() => {
    ann = joined("ann")
    expect count_through(ann, :fortnightly, "2027-01-24") fails e
      and e.message == "A series needs from 2 to 260 dates. This has 1."
    expect count_through(ann, :fortnightly, "2027-01-25") == 2
    expect count_through(ann, :weekdays, "2028-01-07") == 260
    expect count_through(ann, :weekdays, "2028-01-10") fails e and e.message.contains("has 261")
    expect count_through(ann, :weekly, "2029-01-08") == 105
    expect count_through(ann, :weekly, "2029-01-14") == 105
    expect count_through(ann, :weekly, "2029-01-15") fails e and e.message.contains("two years")
  })
}

test "a date that's skipped counts toward no limit" {
  play_in_january(() => {
    ann = joined("ann")
    take_off(ann, "2027-01-11", "2027-01-11")
    take_off(ann, "2029-01-05", "9999-12-31")
    expect count_through(ann, :fortnightly, "2027-01-25") fails e
      and e.message.ends_with("This has 1, with 1 skipped for your time off or other meetings.")
    expect count_through(ann, :weekdays, "2028-01-10") == 260
    expect count_through(ann, :weekly, "2029-01-15") == 103
  })
}

test "a series can't start in the past or far off" {
  play_in_january(() => {
    ann = joined("ann")
    expect previewed(ann, [], pattern_of("2027-01-04 10:00", :weekly, "2027-02-01")) fails e
      and e.message == "That time has already passed."
    far = Pattern { ..mondays(), first: Span { start: 200_000_000, length: 16 } }
    expect previewed(ann, [], far) fails e and e.message.contains("two years")
  })
}

// ## Booking

test "a guest's calendar takes the dates that fit together, and asks about the rest" {
  play_in_january(() => {
    (ann, bo) = (joined("ann"), joined("bo"))
    _ = add_report(bo, 103)
    previewing = Server.new_series.preview(ids_of(ann, ["bo"]), mondays())
    expect outline(previewed(ann, ["bo"], mondays()))
      == ["01-11", "01-18", "01-25 bo tight", "02-01"]
    expect not ann.post_call(previewing).body.contains("Report")

    id = ask_series(ann, ["bo"], mondays())
    expect states(bo, id) == "01-11 accepted, 01-18 accepted, 01-25 waiting, 02-01 accepted"
    expect figures(bo) == ["Report 0/206/0"]
    expect date_on(bo, id, "01-25").cost.map(it => cost_text(it.shortfalls)) == "Report 0 to 2"
  })
}

test "an organizer forces a series at the cost they saw, which marks the dates that don't fit" {
  play_in_january(() => {
    ann = joined("ann")
    _ = add_report(ann, 103)
    at_old_cost = series_booking(ann, [], mondays(4))
    if each(true, false) {
      id = ann.send(at_old_cost)
      expect states(ann, id) == "01-11 accepted, 01-18 forced, 01-25 forced, 02-01 accepted"
      expect figures(ann) == ["Report 0/198/8"]
      return
    }

    set_estimate(ann, 104)
    expect ann.send(at_old_cost) fails e and e.message.contains("Please look again.")
    expect ann.send(Server.my_meetings.upcoming()).is_empty()
    expect cost_text(previewed(ann, [], mondays(4)).terms.shortfalls) == "Report 0 to 10"
    id = ask_series(ann, [], mondays(4))
    expect states(ann, id) == "01-11 forced, 01-18 forced, 01-25 forced, 02-01 accepted"
    expect figures(ann) == ["Report 0/198/10"]
  })
}

test "nothing is booked if the dates have changed since the organizer looked" {
  play_in_january(() => {
    (ann, bo) = (joined("ann"), joined("bo"))
    errand = ask(ann, [], span_at("2027-01-18 10:00"))
    booking = series_booking(ann, ["bo"], mondays())

    // The second way, there are as many dates as before.
    take_off(ann, "2027-01-25", "2027-01-25")
    if each(false, true) {
      ann.send(Server.organizing.cancel(occasion_for(ann, errand)))
    }

    expect ann.send(booking) fails e and e.message.contains("Please look again.")
    expect bo.send(Server.my_meetings.upcoming()).is_empty()
  })
}

test "the organizer's days off and meetings are skipped, and a busy guest is asked" {
  play_in_january(() => {
    (ann, bo, cy, di) = (joined("ann"), joined("bo"), joined("cy"), joined("di"))
    take_off(ann, "2027-01-13", "2027-01-13")
    _ = ask(ann, [], span_at("2027-01-14 09:00"))
    dis = ask(di, ["cy"], span_at("2027-01-12 09:00"))
    daily = pattern_of("2027-01-11 09:00", :weekdays, "2027-01-18", 1)
    expect outline(previewed(ann, ["bo", "cy"], daily)) == [
      "01-11",
      "01-12 cy busy",
      "01-13 skipped time_off",
      "01-14 skipped busy",
      "01-15",
      "01-18",
    ]

    id = ask_series(ann, ["bo", "cy"], daily)
    expect states(bo, id) == "01-11 accepted, 01-12 accepted, 01-15 accepted, 01-18 accepted"
    expect states(cy, id) == "01-11 accepted, 01-12 waiting, 01-15 accepted, 01-18 accepted"
    clashing = date_on(cy, id, "01-12").id
    accepting = Server.my_meetings.accept(terms_for(cy, clashing))
    expect cy.send(accepting) fails e and e.message == "You already have “Sync” then."
    decline(cy, dis)
    cy.send(accepting)
    expect answers(ann, clashing) == "ann accepted, bo accepted, cy accepted"
  })
}

test "each date counts toward the organizer's 1,000 meetings" {
  var db = flooded(998), tx = fake_tx("bo", slots.start_of(span_at("2027-01-08 17:00").start))
  user = backend.fake_user("bo")
  three = pattern_of("2027-01-11 10:00", :weekly, "2027-01-25")
  terms = SeriesTerms { spans: three.spans(working_time.usual("UTC").zone()), shortfalls: [] }
  expect book(user, edit db, edit tx, [], three, Seen.of(terms), Agenda {
    title: "Sync",
  }) fails calls.CallError(e) and e.message.ends_with("These 3 dates would take you past 1,000.")

  two = Pattern { ..three, last_day: day_of("2027-01-18") }
  seen = Seen.of(SeriesTerms { ..terms, spans: terms.spans[..2] })
  _ = book(user, edit db, edit tx, [], two, seen, Agenda { title: "Sync" })
  expect limits.organized_by(db, "bo", tx.now) == 1_000
}

test "two series race for Bo's two spare hours, and only get two between them" {
  play_in_january(() => {
    (ann, bo, cy) = (joined("ann"), joined("bo"), joined("cy"))
    _ = add_report(bo, 103)
    tuesdays = pattern_of("2027-01-12 10:00", :weekly, "2027-01-26")
    racers = [
      (copy ann, series_booking(ann, ["bo"], Pattern { ..mondays(), last_day: tuesdays.last_day })),
      (copy cy, series_booking(cy, ["bo"], tuesdays)),
    ]

    simulate(only: [], () => {
      _ = tasks.map_index(2, i => racers[i].0.post_call(racers[i].1))
    })

    listed = bo.send(Server.my_meetings.upcoming())
    expect listed.size == 6 and listed.count(it => it.my_answer is :accepted) == 2
    expect figures(bo) == ["Report 0/206/0"]
  })
}

test "a series is booked whole and once, whether the server crashes, its disk fails or a reply is lost" {
  play_in_january(() => {
    (ann, bo) = (joined("ann"), joined("bo"))
    (call, same_call) =
      (series_booking(ann, ["bo"], mondays()), ann.with_header("idempotency-key", "k1"))
    _ = simulate(() => same_call.post_call(call))
    expect bo.send(Server.my_meetings.upcoming()).size is 0 | 4
    id = same_call.send(call)
    kill()
    start([])
    expect dates_of(bo, id).size == 4 and bo.send(Server.my_meetings.upcoming()).size == 4
  })
}

// ## Through the page

test "the form lists every date, with why it's skipped or who would be asked" with test_tabs {
  play_in_january(() => {
    (ann, bo, cy, di) = (joined("ann"), joined("bo"), joined("cy"), joined("di"))
    take_off(ann, "2027-01-13", "2027-01-13")
    _ = ask(ann, [], span_at("2027-01-14 09:00"))
    _ = ask(di, ["cy"], span_at("2027-01-12 09:00"))
    _ = add_task(bo, "Secret", 34.5, wall_on("2027-01-15", 17 * 60))
    tab = open_form(ann, ["bo", "cy"], 1, "9:00 AM")
    repeat_through(tab, "Every weekday", "2027-01-18")
    expect tab.texts(css(".dates :is(span, small)")) == [
      "Mon, Jan 11, 2027, 9:00 AM – 9:30 AM",
      "Tue, Jan 12, 2027, 9:00 AM – 9:30 AM",
      "bo's work wouldn't fit. cy has another meeting.",
      "Ask",
      "Wed, Jan 13, 2027, 9:00 AM – 9:30 AM",
      "You have time off.",
      "Skipped",
      "Thu, Jan 14, 2027, 9:00 AM – 9:30 AM",
      "You have “Sync”, 9:00 AM – 10:00 AM.",
      "Skipped",
      "Fri, Jan 15, 2027, 9:00 AM – 9:30 AM",
      "bo's work wouldn't fit.",
      "Ask",
      "Mon, Jan 18, 2027, 9:00 AM – 9:30 AM",
    ]

    expect tab.is_visible(
      "4 dates will be booked, and 2 skipped. On 2 of them, someone will be asked, and may decline."
    )
    tab.click("Book them")
    expect tab.address() == "/meetings" and not tab.received_text().contains("Secret")
    expect cy.send(Server.my_meetings.upcoming())
        .count(it => it.agenda.title == "Sync" and it.series is not none)
      == 4
  })
}

test "the form shows the combined cost, and stops a press once that has changed" with test_tabs {
  play_in_january(() => {
    ann = joined("ann")
    _ = add_report(ann, 103)
    tab = open_form(ann, [], 4, "10:00 AM")
    repeat_through(tab, "Every week", "2027-02-01")
    expect tab.texts(css(".shortfalls strong")) == ["Report", "4h short"]
    set_estimate(ann, 104)
    wait(5s)
    tab.click("Force them in")
    expect ann.send(Server.my_meetings.upcoming()).is_empty()
    expect tab.texts(css(".shortfalls strong")) == ["Report", "5h short"]
    tab.click("Force them in")
    expect figures(ann) == ["Report 0/198/10"]
  })
}

test "the form books what it last showed, however often its choices change" with test_tabs {
  play_in_january(() => {
    ann = joined("ann")
    tab = open_form(ann, [], 2, "10:00 AM")
    tab.type("Repeat", "Every two weeks")
    expect tab.is_disabled("Book them")
    tab.type("Last day", "2027-01-24")
    expect tab.is_visible("A series needs from 2 to 260 dates. This has 1.")
    expect tab.is_disabled("Book them")
    tab.type("Last day", "2027-02-08")
    expect tab.is_visible("3 dates will be booked.")
    tab.type("Last day", "2027-01-25")
    is_repeating = each(true, false)
    if not is_repeating { tab.type("Repeat", "Just once") }
    tab.click(if is_repeating { "Book them" } else { "Book it" })
    expect ann.send(Server.my_meetings.upcoming()).size == if is_repeating { 2 } else { 1 }
  })
}

test "an open form stops saying when a guest is free once they're disabled" with test_tabs {
  play_in_january(() => {
    (ann, _) = (joined("ann"), joined("bo"))
    tab = open_form(ann, ["bo"], 2, "10:00 AM")
    repeat_through(tab, "Every week", "2027-02-01")
    expect tab.count(css(".dates li")) == 4
    signed_in("admin").send(Server.people.set_disabled(ids_of(ann, ["bo"])[0], true))
    wait(5s)
    expect tab.count(css(".dates li")) == 0 and tab.is_disabled("Book them")
  })
}
