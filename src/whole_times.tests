// Every time can be read in full, in windows from a small phone's upward.
import test_tabs { BrowserTab, css }
import server/scenarios
import ./account { joined }
import ./my_hours
import ./new_series { play_in_january }
import ./organizing { ask }
import ./repeats { span_at }

with scenarios, test_tabs

// A menu of times needs this many pixels to show "10:30 AM" beside its arrow. It can't be asked
// whether its text is cut off.
const menu_width = 103.0

fn check_inside(tab: BrowserTab, selector: Str, width: Int) {
  expect (width, tab.overflows_horizontally(css("html, {selector}"))) == (width, false)
  for box in tab.bounding_boxes(css(selector)) {
    expect box.x >= 0.0 and box.x + box.width <= F64(width)
  }
}

fn check_menus(tab: BrowserTab, selector: Str, width: Int) {
  for box in tab.bounding_boxes(css(selector)) { expect box.width >= menu_width }
  check_inside(tab, selector, width)
}

test "on a phone, Hours shows each time in full" {
  play_in_january(() => {
    tab = joined("Ann").open_tab("/hours")
    tab.type("Monday starts", "10:30 AM")
    tab.type("Monday ends", "10:30 PM")
    for width in [320, 360, 390] {
      tab.resize(width, 700)
      check_menus(tab, ".period select", width)
    }
  })
}

test "on a phone, the grid of times fits in a week that has a meeting" {
  play_in_january(() => {
    ann = joined("Ann")
    _ = ask(ann, [], span_at("2027-01-12 10:00", 4))
    tab = ann.open_tab("/meet?week=2027-01-11")
    for width in [320, 360, 390] {
      tab.resize(width, 700)
      check_inside(tab, ".time", width)
    }
  })
}

test "the grid of times has room for both rounds of a repeated hour" {
  play_in_january(() => {
    ann = joined("Ann")
    ann.send(Server.my_hours.start_in("America/New_York"))
    tab = ann.open_tab("/meet?week=2027-11-01")
    tab.click("Outside my hours too")
    expect tab.texts(css(".day:last-child .time span", showing: "("))
      == ["1:00 AM (1st)", "1:30 AM (1st)", "1:00 AM (2nd)", "1:30 AM (2nd)"]
    for (width, height) in [(1_280, 800), (320, 568)] {
      tab.resize(width, height)
      check_inside(tab, ".time", width)
    }
  })
}
