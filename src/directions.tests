// A title or a name that's written from right to left stays in its place among other words.
import test_tabs { BoundingBox, BrowserTab, css, open_blank_tab }
import server/scenarios
import ./account { joined, sign_in_by_form }
import ./new_series { play_in_january, repeat_through }
import ./organizing { ask, listed }
import ./repeats { span_at }

with scenarios, test_tabs

// The box of the time in a sentence, measured from the sentence's corner.
fn place_of_time(tab: BrowserTab, sentence: Str) -> BoundingBox {
  (whole, range) = (tab.bounding_box(css(sentence)), tab.bounding_box(css("{sentence} time")))
  BoundingBox { ..range, x: range.x - whole.x, y: range.y - whole.y }
}

// `plain` is the same time after a title of one Latin letter. After a longer title it's further
// right, or on the next line, and it's only wider if it's drawn on both sides of that title.
fn check_follows_title(found: BoundingBox, plain: BoundingBox) {
  expect found.x > plain.x + 30.0 or found.y > plain.y + 10.0
  expect (found.width - plain.width).abs() < 1.0
}

test "the time of a meeting that's in the way is drawn in one piece, after its title" {
  set_time_limit(2m)
  (title, language) = (each("רופא שיניים", "اجتماع الميزانية"), each("en-US", "en-GB"))
  play_in_january(() => {
    ann = joined("Ann")
    id = ask(ann, [], span_at("2027-01-12 09:00"), title)
    _ = ask(ann, [], span_at("2027-01-14 09:00"), "I")
    expect listed(ann, id).agenda.title == title

    tab = open_blank_tab()
    tab.set_language(language)
    tab.visit("/meet?week=2027-01-11")
    sign_in_by_form(tab, "Ann", "a-password")
    [pressed, plain] = [2, 4].map(day => {
      tab.click(css(".day:nth-child({day}) .time:first-of-type"))
      place = place_of_time(tab, ".reasons li")
      tab.press("escape")
      place
    }) else panic("there are two")

    check_follows_title(pressed, plain)

    tab.click(css(".day:first-child .time:first-of-type"))
    repeat_through(tab, "Every weekday", "2027-01-14")
    check_follows_title(
      place_of_time(tab, ".dates li:nth-child(2) small"),
      place_of_time(tab, ".dates li:nth-child(4) small"),
    )
  })
}
