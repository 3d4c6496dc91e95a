import calls { Edit, Seen }
import test_tabs { BrowserTab, css }
import server/scenarios { TestClient, wait }
import ./account { joined }
import ./agendas { Agenda }
import ./helpers/meetings { ask, decline, ids_of, moving, occasion_for, set_aside, terms_for }
import ./helpers/planning { take_off }
import ./helpers/screens { open_form, open_grid, repeat_through }
import ./helpers/series { ask_series, pattern_of, states }
import ./helpers/times { span_at }
import ./main { play_in_january }
import ./my_hours
import ./my_meetings
import ./organizing

with scenarios

// ## Refusals

test "a refusal to book, move or accept gives the title of the user's own meeting" {
  play_in_january(() => {
    (ann, bo, late) = (joined("Ann"), joined("Bo"), span_at("2027-01-11 19:30"))
    request = ask(bo, ["Ann"], late)
    _ = set_aside(ann, "Dentist", "2027-01-11 19:00")
    errand = set_aside(ann, "Errand", "2027-01-11 20:00")
    refusal = "You already have “Dentist” then."
    expect ask(ann, [], late) fails e and e.message == refusal
    expect ann.send(moving(errand, late)) fails e and e.message == refusal
    expect ann.send(Server.my_meetings.accept(terms_for(ann, request))) fails e
      and e.message == refusal
  })
}

test "a refusal passes over the meeting that's being moved, though it's the earliest" {
  play_in_january(() => {
    (ann, bo, cy) = (joined("Ann"), joined("Bo"), joined("Cy"))
    id = ask(ann, ["Bo"], span_at("2027-01-11 09:00"))
    budget = ask(cy, ["Ann", "Bo"], span_at("2027-01-11 10:00"), "Budget")
    later = span_at("2027-01-11 09:30")
    expect ann.send(moving(id, later)) fails e and e.message == "You already have “Budget” then."
    decline(ann, budget)
    expect ann.send(moving(id, later)) fails e and e.message == "Bo already has “Budget” then."
    decline(bo, budget)
    ann.send(moving(id, later))
  })
}

test "a refusal only names a guest's meeting to someone who's in it" {
  play_in_january(() => {
    (ann, bo, cy) = (joined("Ann"), joined("Bo"), joined("Cy"))
    _ = set_aside(bo, "Interview", "2027-01-11 09:00")
    both_hours = span_at("2027-01-11 09:00", 4)
    expect ask(ann, ["Bo"], both_hours) fails e and e.message == "Bo already has a meeting then."
    decline(ann, ask(cy, ["Ann", "Bo"], span_at("2027-01-11 10:00"), "Budget"))
    expect ask(ann, ["Bo"], both_hours) fails e and e.message == "Bo already has “Budget” then."
  })
}

test "the longest meeting is named from its first half hour to its last" {
  play_in_january(() => {
    ann = joined("Ann")
    _ = set_aside(ann, "Offsite", "2027-01-11 09:00", 16)
    span = each(span_at("2027-01-11 08:30"), span_at("2027-01-11 16:30"))
    expect ask(ann, [], span) fails e and e.message == "You already have “Offsite” then."
  })
}

// ## The grid of times

// `when` is a day and a time, such as "Mon, Jan 11, 9:30 AM".
fn time_button(when: Str) -> Text { css(".time[aria-label^='{when}']") }

// What a time's tooltip says, which is nothing if it's possible.
fn tip(tab: BrowserTab, when: Str) -> Text { tab.attribute(time_button(when), "data-tip") else "" }

test "each time that overlaps a meeting names it, unless it's being moved" with test_tabs {
  play_in_january(() => {
    ann = joined("Ann")
    id = set_aside(ann, "Dentist", "2027-01-11 10:00")
    (tab, dentist) = (open_grid(ann, [], 2), "You have “Dentist”, 10:00 AM – 11:00 AM.")
    tips = ["9:00", "9:30", "10:00", "10:30", "11:00"].map(it => tip(tab, "Mon, Jan 11, {it} AM"))
    expect tips == ["", dentist, dentist, dentist, ""]
    expect tab.is_visible("Mon, Jan 11, 9:30 AM. {dentist}")
    expect ask(ann, [], span_at("2027-01-11 10:30")) fails e
      and e.message == "You already have “Dentist” then."

    _ = set_aside(ann, "Gym", "2027-01-11 14:00")
    tab.visit("/meetings/{id}/move")
    expect tip(tab, "Mon, Jan 11, 2:30 PM") == "You have “Gym”, 2:00 PM – 3:00 PM."
    tab.click("Mon, Jan 11, 10:30 AM")
    tab.click("Move it")
    expect tab.is_visible("Mon, Jan 11, 2027, 10:30 AM – 11:30 AM · Just you")
  })
}

test "the earliest meeting is named, and never a canceled one" with test_tabs {
  play_in_january(() => {
    ann = joined("Ann")
    _ = set_aside(ann, "Late", "2027-01-11 10:00", 1)
    early = set_aside(ann, "Early", "2027-01-11 09:30", 1)
    (tab, late) = (open_grid(ann, [], 4), "You have “Late”, 10:00 AM – 10:30 AM.")
    expect tip(tab, "Mon, Jan 11, 9:00 AM") == "You have “Early”, 9:30 AM – 10:00 AM."
    expect tip(tab, "Mon, Jan 11, 10:00 AM") == late
    ann.send(Server.organizing.cancel(occasion_for(ann, early)))
    wait(5s)
    expect tip(tab, "Mon, Jan 11, 9:00 AM") == late
  })
}

test "a meeting is only named for those who are going to it" with test_tabs {
  play_in_january(() => {
    (ann, bo, cy) = (joined("Ann"), joined("Bo"), joined("Cy"))
    id = ask(cy, ["Ann", "Bo"], span_at("2027-01-12 14:00"), "Budget")
    tab = open_grid(ann, ["Bo"], 2)
    expect tip(tab, "Tue, Jan 12, 2:00 PM")
      == "You have “Budget”, 2:00 PM – 3:00 PM. Bo has “Budget”, 2:00 PM – 3:00 PM."
    decline(ann, id)
    wait(5s)
    expect tip(tab, "Tue, Jan 12, 2:00 PM") == "Bo has “Budget”, 2:00 PM – 3:00 PM."
    expect ask(ann, ["Bo"], span_at("2027-01-12 14:00")) fails e
      and e.message == "Bo already has “Budget” then."
    decline(bo, id)
    wait(5s)
    expect tip(tab, "Tue, Jan 12, 2:00 PM") == ""
  })
}

test "the grid names no meeting that the viewer isn't in" with test_tabs {
  play_in_january(() => {
    (ann, bo, _) = (joined("Ann"), joined("Bo"), joined("Cy"))
    _ = ask(bo, ["Cy"], span_at("2027-01-11 09:00"), "Secret")
    _ = ask(bo, ["Ann"], span_at("2027-01-11 10:00"), "Budget")
    tab = open_grid(ann, ["Bo", "Cy"], 2)
    expect tip(tab, "Mon, Jan 11, 9:00 AM") == "Bo has another meeting. Cy has another meeting."
    expect tip(tab, "Mon, Jan 11, 9:30 AM")
      == "You have “Budget”, 10:00 AM – 11:00 AM. Bo has “Budget”, 10:00 AM – 11:00 AM. Cy has another meeting."
    expect not tab.received_text().contains("Secret")
  })
}

test "a meeting has its present title, and its time on the viewer's clock" with test_tabs {
  play_in_january(() => {
    (ann, bo) = (joined("Ann"), joined("Bo"))
    bo.send(Server.my_hours.start_in("Europe/Berlin"))
    id = ask(ann, ["Bo"], span_at("2027-01-11 10:00"), "Plan")
    tab = open_grid(bo, [], 1)
    expect tip(tab, "Mon, Jan 11, 11:00 AM") == "You have “Plan”, 11:00 AM – 12:00 PM."
    retitled = Edit.of(Agenda { title: "Plan" }, Agenda { title: "Roadmap" })
    _ = ann.send(Server.organizing.set_agenda(id, retitled))
    wait(5s)
    expect tip(tab, "Mon, Jan 11, 11:00 AM") == "You have “Roadmap”, 11:00 AM – 12:00 PM."
  })
}

test "a meeting that begins on another day has its date" with test_tabs {
  play_in_january(() => {
    ann = joined("Ann")
    _ = set_aside(ann, "Release", "2027-01-11 23:00", 4)
    tab = open_grid(ann, [], 1)
    tab.click("Outside my hours too")
    expect tip(tab, "Mon, Jan 11, 11:30 PM") == "You have “Release”, 11:00 PM – 1:00 AM."
    expect tip(tab, "Tue, Jan 12, 12:30 AM")
      == "You have “Release”, Mon, Jan 11, 2027, 11:00 PM – 1:00 AM."

    // That may be a later day, too.
    _ = set_aside(ann, "Backup", "2027-01-14 00:00")
    tab.type("Length", "2")
    expect tip(tab, "Wed, Jan 13, 11:30 PM")
      == "You have “Backup”, Thu, Jan 14, 2027, 12:00 AM – 1:00 AM."
  })
}

test "tapping a busy time says what's in the way, and doesn't pick it" with test_tabs {
  play_in_january(() => {
    (ann, bo) = (joined("Ann"), joined("Bo"))
    id = set_aside(ann, "Dentist", "2027-01-11 10:00")
    _ = set_aside(bo, "Secret", "2027-01-11 10:00")
    tab = open_grid(ann, ["Bo"], 2)
    tab.tap(time_button("Mon, Jan 11, 10:30 AM"))
    expect tab.texts(css(".reasons li"))
      == ["You have “Dentist”, 10:00 AM – 11:00 AM.", "Bo has another meeting."]
    expect not tab.is_visible("Book it")

    ann.send(Server.organizing.cancel(occasion_for(ann, id)))
    wait(5s)
    expect tab.texts(css(".reasons li")) == ["Bo has another meeting."]
    tab.tap("Mon, Jan 11, 9:00 AM")
    expect tab.count(css(".reasons")) == 0 and tab.is_visible("Book it")
  })
}

test "on a phone, a long list of what's in the way scrolls, and stays in the window"
    with test_tabs {
  set_time_limit(2m)
  play_in_january(() => {
    ann = joined("Ann")
    guests: [Str] = ["Bo", "Cy", "Di", "Ed", "Flo"]
    for name in guests { _ = joined(name) }
    _ = ask(ann, guests, span_at("2027-01-11 10:00"), "W".repeat(120))
    tab = open_grid(ann, guests, 2)
    tab.resize(390, 700)
    tab.tap(time_button("Mon, Jan 11, 10:00 AM"))
    tab.scroll_by(css(".reasons li:first-child"), 0.0, 2_000.0)
    (panel, last) =
      (tab.bounding_box(css(".floating-panel")), tab.bounding_box(css(".reasons li:last-child")))
    expect panel.y >= 0.0 and panel.y + panel.height <= 700.0 and panel.x + panel.width <= 390.0
    expect panel.y <= last.y and last.y + last.height <= panel.y + panel.height
    expect not tab.overflows_horizontally(css(".reasons"))
  })
}

// ## Series and requests

test "a preview names the meeting that a date is skipped for" with test_tabs {
  play_in_january(() => {
    ann = joined("Ann")
    _ = set_aside(ann, "Dentist", "2027-01-14 09:00")
    take_off(ann, "2027-01-13", "2027-01-13")
    tab = open_form(ann, [], 1, "9:00 AM")
    repeat_through(tab, "Every weekday", "2027-01-15")
    expect tab.texts(css(".dates li:nth-child(3) small")) == ["You have time off."]
    expect tab.texts(css(".dates li:nth-child(4) :is(small, .badge)"))
      == ["You have “Dentist”, 9:00 AM – 10:00 AM.", "Skipped"]
    tab.click("Book them")
    expect ann.send(Server.my_meetings.upcoming()).count(it => it.series is not none) == 3
  })
}

test "a preview only names a guest's meeting to someone who's in it" with test_tabs {
  play_in_january(() => {
    (ann, bo, _) = (joined("Ann"), joined("Bo"), joined("Cy"))
    decline(ann, ask(bo, ["Ann", "Cy"], span_at("2027-01-12 09:00"), "Budget"))
    _ = set_aside(bo, "Secret", "2027-01-13 09:00")
    tab = open_form(ann, ["Bo", "Cy"], 1, "9:00 AM")
    repeat_through(tab, "Every weekday", "2027-01-13")
    expect tab.texts(css(".dates small")) == [
      "Bo has “Budget”, 9:00 AM – 10:00 AM. Cy has “Budget”, 9:00 AM – 10:00 AM.",
      "Bo has another meeting.",
    ]
    expect not tab.received_text().contains("Secret")
  })
}

test "the card of requests, the request and accept all each name the meeting" with test_tabs {
  play_in_january(() => {
    (ann, bo) = (joined("Ann"), joined("Bo"))
    id = ask_series(ann, ["Bo"], pattern_of("2027-01-11 19:00", :weekly, "2027-01-25"))
    _ = set_aside(bo, "Choir", "2027-01-18 19:30")
    (choir, outside) = ("You have “Choir”, 7:30 PM – 8:30 PM.", "It's outside your hours.")
    tab = bo.open_tab("/meetings")
    expect tab.texts(css("article .dates small")) == [outside, choir, outside]
    tab.click("Open Mon, Jan 18, 2027, 7:00 PM – 8:00 PM")
    expect tab.texts(css("dialog .alert")) == [choir]
    tab.click("Close")
    tab.click("Accept all…")
    expect tab.texts(css("dialog .dates small")) == [outside, choir, outside]
    tab.click("Accept them")
    expect states(bo, id) == "01-11 accepted, 01-18 waiting, 01-25 accepted"
  })
}

test "a request in the week names a meeting that's in the next week" with test_tabs {
  play_in_january(() => {
    (ann, bo) = (joined("Ann"), joined("Bo"))
    _ = ask(ann, ["Bo"], span_at("2027-01-17 23:30"))
    _ = set_aside(bo, "Flight", "2027-01-18 00:00")
    tab = bo.open_tab("/?week=2027-01-11")
    tab.click(css(".block.waiting"))
    expect tab.texts(css("dialog .alert"))
      == ["You have “Flight”, Mon, Jan 18, 2027, 12:00 AM – 1:00 AM."]
  })
}
