import calls { Edit }
import tasks
import test_tabs { BrowserTab, css }
import server/scenarios { kill, move_clock, start, TestClient, wait }
import ./account { joined, signed_in }
import ./helpers/meetings { answers, ask, ids_of, moving, occasion_for, terms_for }
import ./helpers/planning { add_report, figures, set_estimate, set_zone }
import ./helpers/screens { blocks_on, rows }
import ./helpers/series {
  accepting_all, ask_series, cost_text, date_on, dates_of, mondays, month_and_day, move_date,
  occasion_on, pattern_of, retitling, series_booking, states,
}
import ./helpers/times { span_at }
import ./main { play_in_january }
import ./my_meetings
import ./new_series
import ./organizing
import ./people

with scenarios

fn offered(guest: TestClient, series_id: Str) -> Text {
  shown = guest.send(Server.my_series.offer(series_id))
  dates = shown.dates.map(it => "{month_and_day(it.local)} {it.availability.name}")
  "{dates.join(", ")}; {cost_text(shown.terms.shortfalls)}"
}

// When each date starts on this person's clock, in minutes.
fn clocks(person: TestClient, series_id: Str) -> List<Int> {
  dates_of(person, series_id).map(it => Int(it.local.start.minute))
}

test "dates keep their time on the organizer's clock, and a guest accepts two at once" {
  play_in_january(() => {
    (ann, bo) = (joined("ann"), joined("bo"))
    set_zone(ann, "America/New_York")
    set_zone(bo, "Europe/Berlin")
    id = ask_series(ann, ["bo"], pattern_of("2027-03-08 16:00", :weekly, "2027-03-29"))
    expect clocks(ann, id) == [660, 660, 660, 660] and clocks(bo, id) == [1_020, 960, 960, 1_020]
    expect states(bo, id) == "03-08 waiting, 03-15 accepted, 03-22 accepted, 03-29 waiting"
    expect offered(bo, id) == "03-08 off_hours, 03-29 off_hours; "
    bo.send(accepting_all(bo, id))
    expect states(bo, id) == "03-08 accepted, 03-15 accepted, 03-22 accepted, 03-29 accepted"

    own = ask_series(ann, [], pattern_of("2027-03-07 07:30", :weekly, "2027-03-21", 1))
    expect clocks(ann, own) == [150, 210, 150]
    set_zone(ann, "UTC")
    expect clocks(bo, id) == [1_020, 960, 960, 1_020] and clocks(ann, id) == [960, 900, 900, 900]
  })
}

test "accepting all forces the requests at their combined cost, and leaves a decline" {
  play_in_january(() => {
    (ann, bo) = (joined("ann"), joined("bo"))
    _ = add_report(bo, 105)
    id = ask_series(ann, ["bo"], mondays())
    expect states(bo, id) == "01-11 waiting, 01-18 waiting, 01-25 waiting, 02-01 accepted"
    bo.send(Server.my_meetings.decline(occasion_on(bo, id, "01-18")))
    expect offered(bo, id) == "01-11 tight, 01-25 tight; Report 0 to 4"

    bo.send(accepting_all(bo, id))
    expect states(bo, id) == "01-11 forced, 01-18 declined, 01-25 forced, 02-01 accepted"
    expect figures(bo) == ["Report 0/206/4"]
    expect dates_of(ann, id).map(it => answers(ann, it.id).ends_with("bo declined"))
      == [false, true, false, false]
    expect dates_of(ann, id).all(it => not answers(ann, it.id).contains("forced"))
  })
}

test "accepting all goes by the dates' present times, and only marks those that don't fit" {
  play_in_january(() => {
    (ann, bo) = (joined("ann"), joined("bo"))
    _ = add_report(bo, 105)
    id = ask_series(ann, ["bo"], mondays())
    bo.send(Server.my_meetings.decline(occasion_on(bo, id, "01-25")))
    move_date(ann, id, "01-25", "2027-01-11 09:00")
    move_date(ann, id, "01-18", "2027-01-12 09:00")
    set_estimate(bo, 104)
    bo.send(accepting_all(bo, id))
    expect states(bo, id) == "01-11 accepted, 01-11 forced, 01-12 forced, 02-01 accepted"
  })
}

test "accepting all leaves dates that have begun, are canceled, clash or are of another series" {
  play_in_january(() => {
    (ann, bo) = (joined("ann"), joined("bo"))
    id = ask_series(ann, ["bo"], pattern_of("2027-01-08 18:00", :weekly, "2027-02-05", 4))
    other = ask_series(ann, ["bo"], pattern_of("2027-01-11 18:00", :weekly, "2027-01-18"))
    ann.send(Server.organizing.cancel(occasion_on(ann, id, "01-15")))
    _ = ask(bo, [], span_at("2027-01-22 19:30"))
    move_clock(1h)
    expect offered(bo, id) == "01-22 busy, 01-29 off_hours, 02-05 off_hours; "
    bo.send(accepting_all(bo, id))
    expect states(bo, id)
      == "01-08 waiting, 01-15 canceled, 01-22 waiting, 01-29 accepted, 02-05 accepted"
    expect states(bo, other) == "01-11 waiting, 01-18 waiting"
  })
}

test "nothing is accepted if the dates or their cost have changed since the guest looked" {
  play_in_january(() => {
    (ann, bo) = (joined("ann"), joined("bo"))
    _ = add_report(bo, 105)
    id = ask_series(ann, ["bo"], mondays())
    accepting = accepting_all(bo, id)
    match each(0, 1, 2) {
      0 => set_estimate(bo, 106)
      1 => move_date(ann, id, "01-18", "2027-01-19 10:00")
      else => move_date(ann, id, "02-01", "2027-02-01 19:00")
    }

    expect bo.send(accepting) fails e and e.message.contains("Please look again.")
    expect not states(bo, id).contains("forced")
  })
}

test "someone who isn't in a series can't tell that it exists" {
  play_in_january(() => {
    (ann, bo) = (joined("ann"), joined("bo"))
    id = ask_series(ann, ["bo"], pattern_of("2027-01-11 18:00", :weekly, "2027-01-18"))
    for outsider in [joined("cy"), signed_in("admin")] {
      expect outsider.send(Server.my_series.offer(id)) fails e and e.kind is :not_found
      expect outsider.send(accepting_all(bo, id)) fails e and e.kind is :not_found
    }
  })
}

// ## This and later

fn titles(person: TestClient, series_id: Str) -> Text {
  dates_of(person, series_id).map(it => "{it.agenda.title}/{it.agenda.note}").join(", ")
}

test "this and later goes by the dates' present times" {
  play_in_january(() => {
    (ann, bo) = (joined("ann"), joined("bo"))
    id = ask_series(ann, ["bo"], pattern_of("2027-01-11 10:00", :weekly, "2027-02-08"))
    move_date(ann, id, "01-18", "2027-01-26 10:00")
    bo.send(Server.my_series.decline_onward(occasion_on(bo, id, "01-25")))
    expect states(bo, id)
      == "01-11 accepted, 01-25 declined, 01-26 declined, 02-01 declined, 02-08 declined"
    move_date(ann, id, "02-01", "2027-02-01 14:00")
    expect date_on(bo, id, "02-01").my_answer is :asked_again

    _ = ann.send(retitling(ann, id, "01-26", "Plan"))
    expect titles(bo, id) == "Sync/, Sync/, Plan/Room 2, Plan/Room 2, Plan/Room 2"
    canceling = Server.my_series.cancel_onward(occasion_on(ann, id, "01-26"))
    expect bo.send(retitling(bo, id, "01-11", "Mine")) fails e and e.kind is :forbidden
    expect bo.send(canceling) fails e and e.kind is :forbidden

    ann.send(canceling)
    expect states(ann, id) == "01-11 accepted, 01-25 accepted, 01-26 canceled"
    expect states(bo, id) == "01-11 accepted, 01-25 declined, 01-26 canceled"
    expect dates_of(bo, id).map(it => it.ends_series) == [false, false, true]
    expect ann.send(Server.my_meetings.upcoming()).count(it => it.is_organizer) == 3
  })
}

test "a guest frees their time from a series whose organizer is disabled" {
  play_in_january(() => {
    (ann, bo, cy) = (joined("ann"), joined("bo"), joined("cy"))
    id = ask_series(ann, ["bo", "cy"], mondays())
    (anns_id, evenings) =
      (ids_of(bo, ["ann"]), pattern_of("2027-01-11 19:00", :weekly, "2027-01-18"))
    with_ann = series_booking(bo, ["ann"], evenings)
    signed_in("admin").send(Server.people.set_disabled(anns_id[0], true))
    expect dates_of(bo, id).all(it => it.is_organizer_disabled)

    _ = add_report(bo, 105)
    expect figures(bo) == ["Report 0/204/6"]
    bo.send(Server.my_series.decline_onward(occasion_on(bo, id, "01-11")))
    expect figures(bo) == ["Report 0/210/0"]
    expect states(bo, id) == "01-11 declined, 01-18 declined, 01-25 declined, 02-01 declined"
    expect states(cy, id) == "01-11 accepted, 01-18 accepted, 01-25 accepted, 02-01 accepted"

    refusal = "ann can't be invited, since their account isn't active."
    expect bo.send(Server.new_series.preview(anns_id, evenings)) fails e and e.message == refusal
    expect bo.send(with_ann) fails e and e.message == refusal
  })
}

test "declining and editing pass over a canceled date, and canceling removes it" {
  play_in_january(() => {
    (ann, bo) = (joined("ann"), joined("bo"))
    id = ask_series(ann, ["bo"], mondays())
    ann.send(Server.my_series.cancel_onward(occasion_on(ann, id, "02-01")))
    ann.send(Server.organizing.cancel(occasion_on(ann, id, "01-18")))
    bo.send(Server.my_series.decline_onward(occasion_on(bo, id, "01-11")))
    _ = ann.send(retitling(ann, id, "01-11", "Plan"))
    expect dates_of(bo, id).map(it => it.my_answer) == [:declined, :accepted, :declined, :accepted]
    expect titles(bo, id) == "Plan/Room 2, Sync/, Plan/Room 2, Sync/"

    expect ann.send(retitling(ann, id, "01-18", "Again")) fails e and e.message.contains("canceled")
    ann.send(Server.my_series.cancel_onward(occasion_on(ann, id, "01-11")))
    expect states(bo, id) == "01-11 canceled"
  })
}

type Onward = decline | retitle | cancel

// Bo declines, or Ann retitles or cancels, from this day on.
fn onward(
  change: Onward,
  ann: TestClient,
  bo: TestClient,
  seen: Seen<Occasion>,
) -> scenarios.Reply {
  retitled = Edit.of(Agenda { title: "Sync" }, Agenda { title: "Plan" })
  match change {
    :decline => bo.post_call(Server.my_series.decline_onward(seen))
    :retitle => ann.post_call(Server.my_series.edit_onward(seen, retitled))
    :cancel => ann.post_call(Server.my_series.cancel_onward(seen))
  }
}

fn any_change() -> Onward { each(Onward.decline, Onward.retitle, Onward.cancel) }

test "this and later changes no earlier date, other series or single meeting" {
  play_in_january(() => {
    (ann, bo) = (joined("ann"), joined("bo"))
    id = ask_series(ann, ["bo"], mondays())
    _ = ask_series(ann, ["bo"], pattern_of("2027-01-11 14:00", :weekly, "2027-02-01"))
    single = ask(ann, ["bo"], span_at("2027-01-27 10:00"))
    chosen = date_on(ann, id, "01-18").id
    move_date(ann, id, "02-01", "2027-01-18 09:00")
    before = bo.send(Server.my_meetings.upcoming())
    change = any_change()
    expect onward(change, ann, bo, occasion_for(ann, single)).body.contains("doesn't repeat")
    expect onward(change, ann, bo, occasion_for(ann, chosen)).status() < 300

    after = bo.send(Server.my_meetings.upcoming())
    expect before.filter(it => not after.has(it)).map(it => it.span)
      == [span_at("2027-01-18 10:00"), span_at("2027-01-25 10:00")]
  })
}

test "this and later is refused if the chosen date has moved, or isn't this person's to change" {
  play_in_january(() => {
    (ann, bo, cy) = (joined("ann"), joined("bo"), joined("cy"))
    (id, change) = (ask_series(ann, ["bo"], mondays()), any_change())
    seen = occasion_on(ann, id, "01-25")
    expect onward(change, cy, cy, seen).status() == 404
    expect onward(change, bo, ann, seen).status() == 403
    move_date(ann, id, "01-25", "2027-01-12 10:00")
    before = bo.send(Server.my_meetings.upcoming())
    expect onward(change, ann, bo, seen).body.contains("has been moved")
    expect bo.send(Server.my_meetings.upcoming()) == before
  })
}

test "several dates change whole or not at all, whether the server crashes or its disk fails" {
  play_in_january(() => {
    (ann, bo) = (joined("ann"), joined("bo"))
    id = ask_series(ann, ["bo"], pattern_of("2027-01-11 19:00", :weekly, "2027-01-25"))
    (seen, accepting) = (occasion_on(ann, id, "01-11"), accepting_all(bo, id))
    (before, change) = (
      dates_of(bo, id),
      each(none, some(Onward.decline), some(Onward.retitle), some(Onward.cancel)),
    )
    _ = simulate(() => {
      if change is some(it) { _ = onward(it, ann, bo, seen) } else { _ = bo.post_call(accepting) }
    })

    kill()
    start([])
    after = dates_of(bo, id)
    expect before.count(it => after.has(it)) is 0 | 3
  })
}

test "a guest who accepts all as the organizer cancels the rest is left in none of the later dates" {
  play_in_january(() => {
    (ann, bo) = (joined("ann"), joined("bo"))
    id = ask_series(ann, ["bo"], pattern_of("2027-01-11 19:00", :weekly, "2027-01-25"))
    var racers = [
      (copy bo, accepting_all(bo, id)),
      (copy ann, Server.my_series.cancel_onward(occasion_on(ann, id, "01-18"))),
    ]

    if each(false, true) { racers.reverse() }
    statuses =
      simulate(only: [], () => tasks.map_index(2, i => racers[i].0.post_call(racers[i].1).status()))
    first = if statuses.has(400) { "waiting" } else { "accepted" }
    expect states(bo, id) == "01-11 {first}, 01-18 canceled"
  })
}

// ## Through the page

// What the open series says of each date, without its time.
fn dates_listed(tab: BrowserTab) -> Text {
  tab.texts(css("dialog[aria-label=Series] .dates :is(span, small)"))
    .map(it => Text(it.cut_text(", 2027").0))
    .join(" | ")
}

test "a series is one row, in the order of its next date, and opens to the dates that aren't over"
    with test_tabs {
  play_in_january(() => {
    (ann, bo) = (joined("ann"), joined("bo"))
    id = ask_series(ann, ["bo"], pattern_of("2027-01-08 17:30", :weekly, "2027-02-05", 1))
    bo.send(Server.my_series.decline_onward(occasion_on(bo, id, "01-29")))
    ann.send(Server.organizing.cancel(occasion_on(ann, id, "01-15")))
    move_date(ann, id, "01-22", "2027-01-21 10:00")
    _ = ask(bo, [], span_at("2027-01-18 10:00"), "Errand")
    move_clock(1h)
    tab = bo.open_tab("/meetings")
    expect rows(tab) == [
      "Errand",
      "Mon, Jan 18, 2027, 10:00 AM – 11:00 AM · Just you",
      "Confirmed",
      "Sync",
      "Every week · 3 dates left · With ann",
      "Next: Thu, Jan 21, 2027, 10:00 AM – 11:00 AM",
      "1 of 3 confirmed",
    ]

    tab.click("Open Sync")
    expect dates_listed(tab)
      == "Fri, Jan 15 | Canceled | Thu, Jan 21 | Confirmed | Fri, Jan 29 | You declined | Fri, Feb 5 | You declined"
    tab.click("Open Thu, Jan 21, 2027, 10:00 AM – 11:00 AM")
    expect tab.is_visible("Repeats every week") and tab.is_visible("Decline")
  })
}

test "a lone request in a series is a card with its own cost" with test_tabs {
  play_in_january(() => {
    (ann, bo) = (joined("ann"), joined("bo"))
    _ = add_report(bo, 103)
    _ = ask_series(ann, ["bo"], mondays())
    tab = bo.open_tab("/meetings")
    expect tab.texts(css("article hgroup p"))
      == ["Mon, Jan 25, 2027, 10:00 AM – 11:00 AM · Organized by ann", "Repeats every week"]
    expect tab.texts(css("article .shortfalls strong")) == ["Report", "1h short"]
    expect rows(tab).last() == "1 to answer"
    expect rows(ann.open_tab("/meetings")).last() == "3 of 4 confirmed"
  })
}

test "a series' row says what all of its dates say, if that's the same" with test_tabs {
  play_in_january(() => {
    (ann, bo) = (joined("Ann"), joined("Bo"))
    id = ask_series(ann, ["Bo"], pattern_of("2027-01-11 19:00", :weekly, "2027-01-25"))
    (hers, his) = (ann.open_tab("/meetings"), bo.open_tab("/meetings"))
    expect rows(hers).last() == "Waiting for 1" and rows(his).last() == "3 to answer"
    bo.send(Server.my_series.decline_onward(occasion_on(bo, id, "01-11")))
    wait(5s)
    expect rows(hers).last() == "1 declined" and rows(his).last() == "You declined"
  })
}

test "a series' row counts its confirmed dates if they wait for different numbers of people"
    with test_tabs {
  play_in_january(() => {
    (ann, bo, _) = (joined("Ann"), joined("Bo"), joined("Cy"))
    id = ask_series(ann, ["Bo", "Cy"], pattern_of("2027-01-11 19:00", :weekly, "2027-01-18"))
    bo.send(Server.my_meetings.accept(terms_for(bo, date_on(bo, id, "01-11").id)))
    expect rows(ann.open_tab("/meetings")).last() == "0 of 2 confirmed"
  })
}

test "each series' requests are one card, and count once in the badge" with test_tabs {
  play_in_january(() => {
    (ann, bo) = (joined("ann"), joined("bo"))
    _ = add_report(bo, 105)
    _ = ask_series(ann, ["bo"], mondays())
    tab = bo.open_tab("/meetings")
    expect tab.count(css("article")) == 1 and tab.texts(css("nav .badge")) == ["1"]
    expect tab.texts(css("article hgroup p"))
      == ["Every week · 3 dates to answer · Organized by ann"]
    expect tab.count(css("article small", text: "Your work wouldn't fit.")) == 3

    _ = ask_series(ann, ["bo"], pattern_of("2027-01-11 19:00", :weekdays, "2027-01-12"), "Dinner")
    _ = ask(ann, ["bo"], span_at("2027-01-13 19:00"), "Supper")
    wait(5s)
    expect tab.texts(css("article h3")) == ["Sync", "Dinner", "Supper"]
    expect tab.texts(css("nav .badge")) == ["3"]
  })
}

test "the date from which a series was canceled says that it ends there, for as long as it does"
    with test_tabs {
  play_in_january(() => {
    (ann, bo) = (joined("ann"), joined("bo"))
    id = ask_series(ann, ["bo"], mondays())
    ann.send(Server.my_series.cancel_onward(occasion_on(ann, id, "01-18")))
    tab = bo.open_tab("/meetings")
    tab.click("Open Sync")
    expect dates_listed(tab)
      == "Mon, Jan 11 | Confirmed | Mon, Jan 18 | The series ends here. | Canceled"
    tab.click("Open Mon, Jan 18, 2027, 10:00 AM – 11:00 AM")
    expect tab.is_visible("This meeting has been canceled, and the series ends here.")

    move_date(ann, id, "01-11", "2027-01-19 10:00")
    wait(5s)
    expect not tab.screen().contains("ends here")
    ann.send(Server.organizing.cancel(occasion_on(ann, id, "01-19")))
    wait(5s)
    tab.click("Close")
    tab.click("Close the series")
    expect rows(tab) == ["Sync", "Every week · 0 dates left · With ann", "Canceled"]
  })
}

test "a series says that its organizer is disabled" with test_tabs {
  play_in_january(() => {
    (ann, bo) = (joined("ann"), joined("bo"))
    _ = ask_series(ann, ["bo"], mondays())
    signed_in("admin").send(Server.people.set_disabled(ids_of(bo, ["ann"])[0], true))
    tab = bo.open_tab("/meetings")
    expect rows(tab).last() == "Organizer disabled"
    tab.click("Open Sync")
    expect tab.is_visible("The organizer's account is disabled. Declining frees your time.")
  })
}

test "the week marks each date as repeating, whether it's accepted or asked for" with test_tabs {
  play_in_january(() => {
    (ann, bo) = (joined("ann"), joined("bo"))
    id = ask_series(ann, ["bo"], pattern_of("2027-01-11 10:00", :weekdays, "2027-01-13"))
    move_date(ann, id, "01-13", "2027-01-13 19:00")
    _ = ask(ann, ["bo"], span_at("2027-01-14 10:00"), "Once")
    tab = bo.open_tab("/?week=2027-01-11")
    marked = ["Mon, Jan 11", "Tue, Jan 12", "Wed, Jan 13", "Thu, Jan 14"].map(
      day => tab.count(css(".day[aria-label='{day}'] .block [aria-label=Repeating]"))
    )
    expect marked == [1, 1, 1, 0]
    expect blocks_on(tab, "Tue, Jan 12") == ["Sync 10:00 AM – 11:00 AM"]
  })
}

test "a guest declines one request, and forces the rest at their combined cost" with test_tabs {
  play_in_january(() => {
    (ann, bo) = (joined("ann"), joined("bo"))
    _ = add_report(bo, 105)
    id = ask_series(ann, ["bo"], mondays())
    tab = bo.open_tab("/meetings")
    tab.click("Open Mon, Jan 18, 2027, 10:00 AM – 11:00 AM")
    tab.click("Decline")
    tab.click("Close")
    tab.click("Accept all…")
    expect tab.texts(css("dialog .dates span"))
      == ["Mon, Jan 11, 2027, 10:00 AM – 11:00 AM", "Mon, Jan 25, 2027, 10:00 AM – 11:00 AM"]
    expect tab.texts(css("dialog .shortfalls strong")) == ["Report", "2h short"]
    tab.click("Force them in")
    expect tab.count(css("article, nav .badge, dialog[aria-label='Accept all']")) == 0
    tab.click("Open Sync")
    expect dates_listed(tab)
      == "Mon, Jan 11 | Forced in | Mon, Jan 18 | You declined | Mon, Jan 25 | Forced in | Mon, Feb 1 | Confirmed"

    anns = ann.open_tab("/meetings")
    anns.click("Open Sync")
    anns.click("Open Mon, Jan 25, 2027, 10:00 AM – 11:00 AM")
    expect anns.texts(css(".attendees .badge")) == ["Going", "Going"]

    // A later request doesn't bring the dialog back.
    move_date(ann, id, "02-01", "2027-02-01 19:00")
    wait(5s)
    expect tab.count(css("dialog[aria-label='Accept all']")) == 0
  })
}

test "accepting all says which dates it leaves, and stops a press once the terms have changed"
    with test_tabs {
  play_in_january(() => {
    (ann, bo) = (joined("ann"), joined("bo"))
    id = ask_series(ann, ["bo"], pattern_of("2027-01-11 19:00", :weekly, "2027-01-25"))
    _ = ask(bo, [], span_at("2027-01-18 19:30"))
    tab = bo.open_tab("/meetings")
    tab.click("Accept all…")
    expect tab.texts(css("dialog .dates :is(small, .badge)")) == [
      "It's outside your hours.",
      "You have “Sync”, 7:30 PM – 8:30 PM.",
      "Left waiting",
      "It's outside your hours.",
    ]
    move_date(ann, id, "01-25", "2027-01-26 22:00")
    wait(5s)
    tab.click("Accept them")
    expect states(bo, id) == "01-11 waiting, 01-18 waiting, 01-26 waiting"
    tab.click("Accept them")
    expect states(bo, id) == "01-11 accepted, 01-18 waiting, 01-26 accepted"
    expect tab.count(css("dialog[aria-label='Accept all']")) == 0
  })
}

test "this and later is declined, edited and canceled from a date's own card" with test_tabs {
  play_in_january(() => {
    (ann, bo) = (joined("ann"), joined("bo"))
    id = ask_series(ann, ["bo"], mondays())
    (anns, bos) = (ann.open_tab("/?week=2027-01-18"), bo.open_tab("/?week=2027-01-25"))
    bos.click(css(".block"))
    expect not bos.is_visible("Edit this and later") and not bos.is_visible("Cancel this and later")
    bos.click("Decline this and later")
    bos.click("Decline them")
    expect states(bo, id) == "01-11 accepted, 01-18 accepted, 01-25 declined, 02-01 declined"

    anns.click(css(".block"))
    anns.click("Edit")
    anns.type("Title", "Plan")
    anns.click("Save")
    expect titles(bo, id) == "Sync/, Plan/, Sync/, Sync/"

    anns.click("Edit this and later")
    anns.type("Title", "Review")
    anns.click("Save")
    expect titles(bo, id) == "Sync/, Review/, Review/, Review/"

    anns.click("Cancel this and later")
    anns.click("Cancel them")
    expect states(bo, id) == "01-11 accepted, 01-18 canceled"
  })
}

test "nothing is canceled or declined until that's confirmed" with test_tabs {
  play_in_january(() => {
    (ann, bo) = (joined("Ann"), joined("Bo"))
    _ = ask_series(ann, ["Bo"], pattern_of("2027-01-11 10:00", :weekly, "2027-01-25"))
    (hers, his) = (ann.open_tab("/meetings"), bo.open_tab("/meetings"))
    for tab in [copy hers, copy his] {
      tab.click("Open Sync")
      tab.click("Open Mon, Jan 18, 2027, 10:00 AM – 11:00 AM")
    }

    for button in ["Cancel meeting", "Keep it", "Cancel this and later", "Keep them"] {
      hers.click(button)
    }

    for button in ["Decline this and later", "Keep them"] { his.click(button) }
    wait(5s)
    next = "Next: Mon, Jan 11, 2027, 10:00 AM – 11:00 AM"
    expect rows(his) == ["Sync", "Every week · 3 dates left · With Ann", next, "Confirmed"]

    for button in ["Cancel this and later", "Cancel them"] { hers.click(button) }
    wait(5s)
    expect rows(his) == ["Sync", "Every week · 1 date left · With Ann", next, "Confirmed"]
  })
}

test "a single meeting offers nothing about later dates" with test_tabs {
  play_in_january(() => {
    (ann, bo) = (joined("ann"), joined("bo"))
    _ = ask(ann, ["bo"], span_at("2027-01-11 10:00"))
    tab = each(ann, bo).open_tab("/meetings")
    tab.click("Open Sync")
    expect not tab.screen().contains("later") and not tab.screen().contains("Repeats")
  })
}

// ## Editing only what was changed

fn edit_date(tab: BrowserTab, day: Str, button: Str, changes: [(Str, Str)]) {
  tab.visit("/?week=2027-{day}")
  tab.click(css(".block"))
  tab.click(button)
  for (field, text) in changes { tab.type(field, text) }
  tab.click("Save")
}

// A weekly series with the note "Room 2", whose second date has its own note, and third its own
// title.
fn with_two_edits(ann: TestClient) -> (Text, BrowserTab) {
  id = ask_series(ann, ["bo"], mondays())
  _ = ann.send(retitling(ann, id, "01-11", "Sync"))
  tab = ann.open_tab("/")
  edit_date(tab, "01-18", "Edit", [("Note", "Budget figures")])
  edit_date(tab, "01-25", "Edit", [("Title", "Retro")])
  (id, tab)
}

test "a new title for this and later leaves each date its own note" with test_tabs {
  play_in_january(() => {
    (ann, bo) = (joined("ann"), joined("bo"))
    (id, tab) = with_two_edits(ann)
    edit_date(tab, "01-11", "Edit this and later", [("Title", "Team sync")])
    for person in [ann, bo] {
      expect titles(person, id)
        == "Team sync/Room 2, Team sync/Budget figures, Team sync/Room 2, Team sync/Room 2"
    }

    tab.click("Edit this and later")
    expect tab.is_visible(
      "A title or note that you change here replaces that of this date and every later one."
    )
  })
}

test "a new or emptied note leaves each date its own title, and no change changes nothing"
    with test_tabs {
  play_in_january(() => {
    (ann, bo) = (joined("ann"), joined("bo"))
    (id, tab) = with_two_edits(ann)
    edit_date(tab, "01-18", "Edit this and later", [])
    expect titles(bo, id) == "Sync/Room 2, Sync/Budget figures, Retro/Room 2, Sync/Room 2"
    edit_date(tab, "01-18", "Edit this and later", [("Note", "Room 5")])
    expect titles(bo, id) == "Sync/Room 2, Sync/Room 5, Retro/Room 5, Sync/Room 5"
    edit_date(tab, "01-18", "Edit this and later", [("Note", "")])
    expect titles(bo, id) == "Sync/Room 2, Sync/, Retro/, Sync/"
  })
}

fn set_agenda_on(ann: TestClient, series_id: Str, day: Str, agenda: Agenda) {
  date = date_on(ann, series_id, day)
  _ = ann.send(Server.organizing.set_agenda(date.id, Edit.of(date.agenda, agenda)))
}

test "a note that's changed elsewhere while the form is open isn't passed on" with test_tabs {
  play_in_january(() => {
    (ann, bo) = (joined("ann"), joined("bo"))
    (id, tab) = with_two_edits(ann)
    tab.click("Edit this and later")
    tab.type("Title", "Review")
    set_agenda_on(ann, id, "01-25", Agenda { title: "Retro", note: "Room 9" })
    if each(false, true) { wait(5s) }

    // The first press only points out the other change.
    tab.click("Save")
    tab.click("Save")
    expect titles(bo, id) == "Sync/Room 2, Sync/Budget figures, Review/Room 9, Review/Room 2"
  })
}

test "text that a field would respell doesn't count as changed" with test_tabs {
  play_in_january(() => {
    (ann, bo) = (joined("ann"), joined("bo"))
    id = ask_series(ann, ["bo"], mondays())
    set_agenda_on(ann, id, "01-11", Agenda { title: " Two\nlines ", note: "\nOne\r\nTwo " })
    before = titles(bo, id)
    edit_date(ann.open_tab("/"), "01-11", "Edit this and later", [])
    expect titles(bo, id) == before
  })
}
