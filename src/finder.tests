import calls { Seen }
import test_tabs { BrowserTab, css }
import server/scenarios { TestClient, wait }
import ./account { joined, signed_in }
import ./helpers/meetings { answers, ask, decline, ids_of, moving, outlook }
import ./helpers/planning { add_report, add_task, figures }
import ./helpers/screens { rows }
import ./helpers/times { march, span_at, wall }
import ./main { play, play_in_january }
import ./my_hours
import ./people

with scenarios

test "a time is possible only if the guest's work can slide aside" {
  play(() => {
    (ann, bo) = (joined("ann"), joined("bo"))
    _ = add_task(ann, "Report", 2, wall(1, "12:00"))
    guest_ids = ids_of(bo, ["ann"])

    // Ann can spare half an hour of what's left of the morning, but not an hour.
    expect outlook(bo, Search { guest_ids, length: 1 }, 0) == "............."
    expect outlook(bo, Search { guest_ids, length: 2 }, 0) == "tttt......."
    expect outlook(bo, Search { guest_ids, length: 2 }, 5) == ""
  })
}

test "a guest's hours are by their own clock" {
  play(() => {
    (ann, bo) = (joined("ann"), joined("bo"))
    ann.send(Server.my_hours.start_in("America/New_York"))
    guest_ids = ids_of(bo, ["ann"])
    expect outlook(bo, Search { guest_ids, length: 2 }, 1) == "ooooooo....."
    expect outlook(bo, Search { guest_ids, length: 2, week: march(17) }, 1) == "ooooo.....oo"
    expect outlook(bo, Search { guest_ids, length: 2, any_hour: true }, 5) == "o".repeat(48)
  })
}

test "nothing is offered in the past, or years ahead" {
  play(() => {
    week = Date.parse(each("0000-01-01", "2027-02-24", "2030-01-01", "9999-12-31"))
    found = joined("ann").send(Server.finder.times(Search { guest_ids: [], length: 1, week }))
    expect found.days.all(day => day.choices.is_empty())
  })
}

test "someone who has left, or hasn't joined yet, isn't a colleague" {
  play(() => {
    (ann, _, admin) = (joined("ann"), joined("bo"), signed_in("admin"))
    admin.send(Server.people.invite("cy", "cy@example.com", :member))
    admin.send(Server.people.set_disabled(ids_of(ann, ["bo"])[0], true))
    expect ann.send(Server.finder.colleagues()).map(it => it.name) == ["Admin"]
  })
}

// ## Through the page

fn monday_times(tab: BrowserTab, class: Str) -> List<Text> {
  tab.texts(css(".day:first-child .time.{class} span"))
}

test "Bo sees which times are possible for Ann, and asks for one that isn't" with test_tabs {
  play(() => {
    (ann, bo) = (joined("ann"), joined("bo"))
    _ = add_task(ann, "Secret task", 2, wall(1, "12:00"))
    _ = ask(ann, [], span_at("2027-03-01 14:00"), "Secret dentist")
    tab = bo.open_tab("/meet")
    tab.type("With", "an")
    tab.click("ann")
    expect monday_times(tab, "ask") == ["9:30 AM", "10:00 AM", "10:30 AM", "11:00 AM"]
    expect monday_times(tab, "busy") == ["1:30 PM", "2:00 PM", "2:30 PM"]
    expect monday_times(tab, "possible") == ["1:00 PM", "3:00 PM", "3:30 PM", "4:00 PM"]

    tab.click("Mon, Mar 1, 10:00 AM. ann's work wouldn't fit.")
    expect tab.is_visible("ann's work wouldn't fit. They'll be asked, and may decline.")
    tab.type("Title", "Sync")
    tab.click("Book it")
    expect tab.address() == "/meetings" and tab.is_visible("Waiting for 1")
    expect not tab.received_text().contains("Secret")
  })
}

test "an organizer is shown their own cost, and forces the meeting" with test_tabs {
  play(() => {
    ann = joined("ann")
    _ = add_task(ann, "Report", 2, wall(1, "12:00"))
    tab = ann.open_tab("/meet")
    tab.type("Length", "3")
    tab.click("Mon, Mar 1, 10:00 AM. Your work wouldn't fit.")
    expect tab.texts(css(".shortfalls strong")) == ["Report", "1h short"]
    tab.type("Title", "Dentist")
    tab.click("Force it in")
    expect figures(ann) == ["Report 0/2/2"]
  })
}

test "a clash that comes and goes can't get a meeting forced at a cost that was never shown"
    with test_tabs {
  play(() => {
    (ann, bo) = (joined("ann"), joined("bo"))
    _ = add_task(ann, "Report", 1.5, wall(1, "12:00"))
    tab = ann.open_tab("/meet")
    tab.click("Mon, Mar 1, 11:00 AM")
    tab.type("Title", "Dentist")
    id = ask(bo, ["ann"], span_at("2027-03-01 10:30"))
    wait(5s)
    expect tab.is_visible("You have “Sync”, 10:30 AM – 11:30 AM.") and not tab.is_visible("Report")

    tab.press_in("Title", "enter")
    tab.set_network(:late_request(5s), optional: true)
    tab.press_in("Title", "enter")
    earlier = Span { ..span_at("2027-03-01 09:30"), length: 1 }
    bo.send(moving(id, earlier))
    wait(1m)
    expect figures(ann) == ["Report 0/3/0"]
  })
}

test "a time that's taken while the form is open is refused, and the typing stays" with test_tabs {
  play(() => {
    (ann, bo) = (joined("ann"), joined("bo"))
    tab = bo.open_tab("/meet?guests={ids_of(bo, ["ann"])[0]}")
    tab.click("Next week")
    tab.click("Tue, Mar 9, 10:00 AM")
    tab.type("Title", "Sync")
    _ = ask(ann, [], span_at("2027-03-09 10:30"))
    tab.click("Book it")
    expect tab.is_visible("ann already has a meeting then.") and tab.value("Title") == "Sync"
  })
}

test "an organizer moves a meeting by half an hour, and makes it longer" with test_tabs {
  play(() => {
    (ann, bo) = (joined("ann"), joined("bo"))
    _ = ask(bo, ["ann"], span_at("2027-03-08 10:00"))
    _ = ask(ann, [], span_at("2027-03-08 16:00"))
    tab = bo.open_tab("/meetings")
    tab.click("Open Sync")
    tab.click("Move")
    expect monday_times(tab, "busy") == ["3:30 PM", "4:00 PM"]
    tab.type("Length", "3")
    tab.click("Mon, Mar 8, 10:30 AM")
    tab.click("Move it")
    expect tab.is_visible("Mon, Mar 8, 2027, 10:30 AM – 12:00 PM · With ann")
      and tab.is_visible("Confirmed")
  })
}

test "a guest who declined is never in the way of a move, and can still accept" with test_tabs {
  play(() => {
    (ann, bo) = (joined("ann"), joined("bo"))
    id = ask(bo, ["ann"], span_at("2027-03-08 10:00"))
    _ = ask(ann, [], span_at("2027-03-08 16:00"), "Dentist")
    decline(ann, id)
    bos = bo.open_tab("/meetings")
    for clock in ["2:00 PM", "4:00 PM", "11:00 AM"] {
      bos.visit("/meetings/{id}/move")
      bos.click("Mon, Mar 8, {clock}")
      bos.click("Move it")
      expect bos.is_visible("Waiting for 1")
    }

    anns = ann.open_tab("/?week=2027-03-08")
    expect anns.texts(css("nav .badge")) == ["1"]
    anns.click(css(".block.waiting"))
    anns.click("Accept")
    expect answers(bo, id) == "ann accepted, bo accepted"
  })
}

test "a move neither books a guest who has left, nor is stopped by their meetings" with test_tabs {
  play(() => {
    (ann, bo) = (joined("ann"), joined("bo"))
    id = ask(bo, ["ann"], span_at("2027-03-08 10:00"))
    _ = ask(ann, [], span_at("2027-03-08 16:00"), "Dentist")
    (admin, ann_id) = (signed_in("admin"), copy ids_of(bo, ["ann"])[0])
    admin.send(Server.people.set_disabled(ann_id, true))
    tab = bo.open_tab("/meetings/{id}/move")
    tab.click("Mon, Mar 8, {each("2:00 PM", "4:00 PM")}")
    tab.click("Move it")
    expect answers(bo, id) == "ann disabled, bo accepted"
    admin.send(Server.people.set_disabled(ann_id, false))
    expect answers(bo, id) == "ann asked_again, bo accepted"
  })
}

test "an organizer forces a move at the cost that the form shows" with test_tabs {
  play_in_january(() => {
    (ann, bo) = (joined("Ann"), joined("Bo"))
    _ = ask(ann, ["Bo"], span_at("2027-01-11 10:00"))
    _ = add_report(ann, 104)
    tab = ann.open_tab("/meetings")
    tab.click("Open Sync")
    tab.click("Move")
    tab.type("Length", "4")
    tab.click(css(".time[aria-label^='Tue, Jan 12, 2:00 PM']"))
    expect tab.texts(css(".shortfalls :is(strong, small)"))
      == ["Report", "1h short", "Due Fri, Jan 29, 2027, 5:00 PM", "Fits without it"]
    tab.click("Force it in")
    expect rows(tab).last() == "Forced in" and rows(bo.open_tab("/meetings")).last() == "Confirmed"
    expect figures(ann) == ["Report 0/206/2"]
  })
}

test "a week whose working hours are over says so, and the next has its times" with test_tabs {
  play_in_january(() => {
    tab = joined("Ann").open_tab("/meet")
    expect tab.texts(css("main h2")) == ["Jan 4 – Jan 10, 2027"] and tab.count(css(".time")) == 0
    expect tab.is_visible(
      "This week has no such time left. Try another week or length, or look outside your hours."
    )
    tab.click("Next week")
    expect tab.count(css(".time")) == 60
  })
}
