// A meeting is booked with exactly the people that the screen showed.
import random
import test_tabs { BrowserTab, css }
import server/scenarios { TestClient }
import ./account { joined }
import ./helpers/meetings { ask }
import ./helpers/screens { repeat_through }
import ./helpers/times { span_at }
import ./main { play_in_january }
import ./my_meetings

with scenarios, test_tabs

fn not_added(typed: Str) -> Text {
  "“{typed}” hasn't been added. Pick a name from the list, or clear the field."
}

fn is_form_open(tab: BrowserTab) -> Bool { tab.is_visible(css("dialog[aria-label='New meeting']")) }

// Who the form says that the meeting is with.
fn company(tab: BrowserTab) -> List<Text> { tab.texts(css("dialog .company")) }

fn add_guest(tab: BrowserTab, name: Str) {
  tab.type("With", name)
  tab.click(css("[role=option]", text: name))
}

fn titles(person: TestClient) -> List<Text> {
  person.send(Server.my_meetings.upcoming()).map(it => Text(it.agenda.title))
}

test "no time can be picked until the name that was typed has been picked" {
  set_time_limit(2m)
  play_in_january(() => {
    (ann, cy) = (joined("Ann"), joined("Cy"))
    _ = ask(cy, [], span_at("2027-01-13 14:00"), "Dentist")
    tab = ann.open_tab("/meet?week=2027-01-11")
    tab.type("With", "Cy")
    expect not tab.is_visible(not_added("Cy"))
    tab.press("tab")
    expect tab.is_visible(not_added("Cy"))
    tab.click("Wed, Jan 13, 2:00 PM")
    expect not is_form_open(tab)

    tab.click("With")
    tab.click(css("[role=option]", text: "Cy"))
    expect not tab.screen().contains("been added")
    expect tab.texts(css(".day[aria-label='Wed, Jan 13'] .busy span"))
      == ["1:30 PM", "2:00 PM", "2:30 PM"]
    tab.click("Wed, Jan 13, 3:00 PM")
    expect company(tab) == ["With Cy"]
    tab.type("Title", "Sync")
    tab.click("Book it")
    expect titles(ann) == ["Sync"] and titles(cy) == ["Dentist", "Sync"]
  })
}

test "a time can't be pressed straight from the field, unless it's empty or has only spaces" {
  set_time_limit(2m)
  play_in_january(() => {
    (ann, _) = (joined("Ann"), joined("Bo"))
    tab = ann.open_tab("/meet?week=2027-01-11")
    add_guest(tab, "Bo")
    tab.type("With", "Zed")
    tab.click("Mon, Jan 11, 10:00 AM")
    expect not is_form_open(tab) and tab.is_visible(not_added("Zed"))

    tab.type("With", "")
    tab.click("Mon, Jan 11, 10:00 AM")
    expect company(tab) == ["With Bo"]
    tab.click("Back")

    tab.click("Remove: Bo")
    tab.type("With", each("  ", "\u{a0}\u{3000}"))
    tab.click("Mon, Jan 11, 10:00 AM")
    expect company(tab) == ["Just you"] and not tab.screen().contains("been added")
  })
}

test "text that comes back after a reload still stops the booking, and says so" {
  play_in_january(() => {
    (ann, _) = (joined("Ann"), joined("Cy"))
    tab = ann.open_tab("/meet?week=2027-01-11")
    tab.type("With", "Cy")
    tab.press("tab")
    tab.reload()
    expect tab.value("With") == "Cy" and tab.is_visible(not_added("Cy"))
    expect not press_a_time(tab)
  })
}

test "on a phone, leaving the field moves nothing, and a press on a time shows why it's refused" {
  set_time_limit(2m)
  play_in_january(() => {
    tab = joined("Ann").open_tab("/meet?week=2027-01-11")
    tab.resize(320, 568)
    tab.type("With", "W".repeat(40))
    before = tab.bounding_box("Next week")
    tab.press("tab")
    expect tab.bounding_box("Next week") == before and not tab.overflows_horizontally(css("html"))
    tab.tap("Fri, Jan 15, 4:00 PM")
    (message, header) =
      (tab.bounding_box(css(".unpicked")), tab.bounding_box(css(".shell > header")))
    expect header.y + header.height <= message.y and message.y + message.height <= 500.0
  })
}

// ## Any use of the field

// The names in the chips, which are before the field's own text.
fn chips(tab: BrowserTab) -> List<Text> {
  ["Admin", "Bo", "Cy", "Di"]
    .filter(name => tab.is_visible("Remove: {name}"))
    .map(name => Text(name))
}

// It opens the form exactly when the field has no text, and otherwise says why not.
fn press_a_time(tab: BrowserTab) -> Bool {
  typed = tab.value("With")
  tab.click(css(".time[aria-label$='Jan 11, 10:00 AM']"))
  expect is_form_open(tab) == typed.is_blank()
  expect tab.is_visible(not_added(typed.trim())) != typed.is_blank()
  is_form_open(tab)
}

fn take_step(tab: BrowserTab, edit rng: random.Rng) {
  entries: [Str] = ["Bo", "Cy", "d", " Di ", "Zed", "Bo, Cy", " ", ""]
  keys: [Str] = ["enter", "enter", "enter", "tab", "escape", "backspace", "down"]
  match rng.below(14) {
    0..=3 => tab.type("With", entries[rng.below(entries.size)])
    4..=7 => tab.press_in("With", keys[rng.below(keys.size)])
    8 => if chips(tab).first() is some(name) {
      tab.press_in("With", "escape")
      tab.click("Remove: {name}")
    }
    9 => tab.reload()
    10 => {
      tab.click("Hours")
      tab.back()
    }
    11 if not chips(tab).has("Cy") => add_guest(tab, "Cy")
    else => if press_a_time(tab) { tab.click("Back") }
  }
}

// Most runs need Chromium, and take several seconds.
type Seed = u32 where it < 32

test "however the field is used, the form names its people, and just they are booked" (seed: Seed) {
  set_time_limit(2m)
  var rng = random.new(seed)
  play_in_january(() => {
    (ann, _, _, _) = (joined("Ann"), joined("Bo"), joined("Cy"), joined("Di"))
    tab = ann.open_tab("/meet?week=2027-01-11")
    for _ in 0..12 { take_step(tab, edit rng) }

    shown = chips(tab)
    if not press_a_time(tab) {
      tab.type("With", "")
      expect press_a_time(tab)
    }

    is_series = rng.below(2) == 0
    if is_series { repeat_through(tab, "Every week", "2027-01-18") }
    [promised] = company(tab) else panic("the form doesn't say who it's with")
    tab.type("Title", "Sync")
    tab.click(if is_series { "Book them" } else { "Book it" })

    expect tab.texts(css("section > .list small"))[0].ends_with(" · {promised}")
    dates = ann.send(Server.my_meetings.upcoming())
    expect dates.size == if is_series { 2 } else { 1 }
    for date in dates {
      expect date.attendees.filter(it => not it.is_you).map(it => it.name).sorted() == shown
    }
  })
}
