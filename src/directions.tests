// A title or a name that's written from right to left stays in its place among other words.
import calls { Edit }
import test_tabs { BoundingBox, BrowserTab, css, open_blank_tab }
import server/scenarios { TestClient, wait }
import ../share/direction { isolated }
import ./account { joined, sign_in_by_form, signed_in }
import ./helpers/meetings { ask, booking, ids_of, listed }
import ./helpers/planning { add_task, take_off }
import ./helpers/screens { repeat_through }
import ./helpers/series { ask_series, pattern_of }
import ./helpers/times { span_at, wall_on }
import ./main { play_in_january }
import ./people

with scenarios, test_tabs

// The box of the time in a sentence, measured from the sentence's corner.
fn place_of_time(tab: BrowserTab, sentence: Str) -> BoundingBox {
  (whole, range) = (tab.bounding_box(css(sentence)), tab.bounding_box(css("{sentence} time")))
  BoundingBox { ..range, x: range.x - whole.x, y: range.y - whole.y }
}

// `plain` is the same time after a title of one Latin letter. After a longer title it's further
// right, or on the next line, and it's only wider if it's drawn on both sides of that title.
fn check_follows_title(found: BoundingBox, plain: BoundingBox) {
  expect found.x > plain.x + 30.0 or found.y > plain.y + 10.0
  expect (found.width - plain.width).abs() < 1.0
}

test "the time of a meeting that's in the way is drawn in one piece, after its title" {
  set_time_limit(2m)
  (title, language) = (each("רופא שיניים", "اجتماع الميزانية"), each("en-US", "en-GB"))
  play_in_january(() => {
    ann = joined("Ann")
    id = ask(ann, [], span_at("2027-01-12 09:00"), title)
    _ = ask(ann, [], span_at("2027-01-14 09:00"), "I")
    expect listed(ann, id).agenda.title == title

    tab = open_blank_tab()
    tab.set_language(language)
    tab.visit("/meet?week=2027-01-11")
    sign_in_by_form(tab, "Ann", "a-password")
    [pressed, plain] = [2, 4].map(day => {
      tab.click(css(".day:nth-child({day}) .time:first-of-type"))
      place = place_of_time(tab, ".reasons li")
      tab.press("escape")
      place
    }) else panic("there are two")

    check_follows_title(pressed, plain)

    tab.click(css(".day:first-child .time:first-of-type"))
    repeat_through(tab, "Every weekday", "2027-01-14")
    check_follows_title(
      place_of_time(tab, ".dates li:nth-child(2) small"),
      place_of_time(tab, ".dates li:nth-child(4) small"),
    )
  })
}

// ## Everywhere

const organizer_name = "דנה"
const guest_name = "يوسف"
const meeting_title = "اجتماع الميزانية"
const task_title = "דוח שנתי"
const right_to_left: [Str] = [organizer_name, guest_name, meeting_title, task_title]

// How often the word comes without Unicode's marks that isolate it from the words around it.
fn bare_count(text: Str, word: Str) -> Int {
  text.replace("\u{2068}{word}\u{2069}", "").split_text(word).list().size - 1
}

// Each title or name on the screen is either isolated, or is all that its element says.
fn check_screen(tab: BrowserTab) {
  text = tab.texts(css("body")).join("")
  expect right_to_left.any(word => text.contains("\u{2068}{word}\u{2069}"))
  for word in right_to_left {
    alone = tab.texts(css("body :not(:has(*)), .task-title, .block b")).count(it => it == word)
    expect (word, bare_count(text, word)) == (word, alone)
  }
}

fn check_after(tab: BrowserTab, target: Str) {
  tab.click(target)
  check_screen(tab)
}

fn check_tip(tab: BrowserTab, target: Str) {
  tab.hover(target)
  wait(1s)
  expect tab.is_visible(css("[role=tooltip]"))
  check_screen(tab)
}

// The guest has a series to answer, whose second date clashes, a single request, a meeting of their
// own on Tuesday, no time to spare on Monday, and Wednesday off.
fn meet_in_january(scene: fn(TestClient, TestClient)) {
  play_in_january(() => {
    (ann, bo) = (joined("Ann"), joined("Bo"))
    _ = ann.send(Server.account.rename(Edit.of("Ann", organizer_name)))
    _ = bo.send(Server.account.rename(Edit.of("Bo", guest_name)))
    _ = add_task(bo, task_title, 7, wall_on("2027-01-11", 17 * 60))
    take_off(bo, "2027-01-13", "2027-01-13")
    evenings = pattern_of("2027-01-11 19:00", :weekly, "2027-01-25")
    _ = ask_series(ann, [guest_name], evenings, meeting_title)
    _ = ask(ann, [guest_name], span_at("2027-01-11 14:00"), meeting_title)
    _ = ask(ann, [guest_name], span_at("2027-01-14 10:00"), meeting_title)
    for start in ["2027-01-12 10:00", "2027-01-18 19:00"] {
      _ = ask(bo, [], span_at(start), meeting_title)
    }

    scene(ann, bo)
  })
}

test "every title and name is kept apart on a guest's screens" {
  meet_in_january((_, bo) => {
    tab = bo.open_tab("/meetings")
    check_screen(tab)
    check_after(tab, "Accept all…")
    tab.click("Back")
    check_after(tab, "Open Mon, Jan 18, 2027, 7:00 PM – 8:00 PM")
    check_after(tab, "Decline this and later")

    tab.visit("/?week=2027-01-11")
    check_screen(tab)
    check_tip(tab, css(".deadline"))
    tab.visit("/tasks")
    tab.click("Edit {task_title}")
    check_after(tab, "Delete task")
  })
}

test "every title and name is kept apart on an organizer's screens" {
  meet_in_january((ann, _) => {
    tab = ann.open_tab("/meetings")
    check_screen(tab)
    check_after(tab, css("section > .list li:nth-child(2) button"))
    check_after(tab, "Open Mon, Jan 11, 2027, 7:00 PM – 8:00 PM")
    for button in ["Cancel meeting", "Cancel this and later"] {
      check_after(tab, button)
      tab.press("escape")
    }

    check_after(tab, "Move")
  })
}

test "every title and name is kept apart in Find a time" {
  meet_in_january((ann, bo) => {
    tab = ann.open_tab("/meet?week=2027-01-11&guests={ids_of(ann, [guest_name])[0]}")
    for day in ["Mon, Jan 11", "Tue, Jan 12", "Wed, Jan 13", "Thu, Jan 14"] {
      button = css(".time[aria-label^='{day}, 10:00 AM']")
      check_tip(tab, button)
      check_after(tab, button)
      tab.press("escape")
    }

    tab.click(css(".time[aria-label^='Mon, Jan 11, 10:00 AM']"))
    repeat_through(tab, "Every weekday", "2027-01-15")
    check_screen(tab)
    tab.click("Back")

    tab.click("Fri, Jan 15, 10:00 AM")
    tab.type("Title", "Sync")
    _ = ask(bo, [], span_at("2027-01-15 10:00"))
    check_after(tab, "Book it")
    expect tab.has_text(css(".form-error"), "already has")
    tab.click("Back")

    tab.type("With", organizer_name)
    tab.press("tab")
    check_screen(tab)
  })
}

fn is_kept_apart(message: Str) -> Bool {
  right_to_left.any(word => message.contains(word))
    and right_to_left.all(word => bare_count(message, word) == 0)
}

test "every title and name is kept apart in the list of people, and in refusals" {
  meet_in_january((ann, _) => {
    (admin, guest_ids) = (signed_in("admin"), ids_of(ann, [guest_name]))
    check_screen(admin.open_tab("/people"))
    for start in ["2027-01-12 10:00", "2027-01-14 10:00"] {
      expect ann.send(booking(guest_ids, span_at(start))) fails e and is_kept_apart(e.message)
    }

    admin.send(Server.people.set_disabled(guest_ids[0], true))
    expect ann.send(booking(guest_ids, span_at("2027-01-15 10:00"))) fails e
      and is_kept_apart(e.message)
    check_screen(ann.open_tab("/meetings"))
  })
}

// ## Any text

test "text that's all from left to right is left as it is" {
  text = each("", "Sync", "Ann’s 1:1", "Встреча", "会議 🎉", "Two\nlines")
  expect isolated(text) == text
}

test "nothing in a title can end its isolation early, or keep it open" (picks: List<u8>) {
  words: [Str] = ["a", "9", "ש", "م", "٣", "\u{1e900}", "\u{200f}", "\u{202e}", "\u{202c}"]
  escapes: [Str] = ["\u{2066}", "\u{2067}", "\u{2068}", "\u{2069}", "\n", "\u{85}", "\u{2029}"]
  var text = "ש", kept = "ש"
  for pick in picks {
    if pick % 2 == 0 {
      text.add(words[pick / 2 % 9])
      kept.add(words[pick / 2 % 9])
    } else {
      text.add(escapes[pick / 2 % 7])
    }
  }

  expect isolated(text).replace(" ", "") == "\u{2068}{kept}\u{2069}"
}
