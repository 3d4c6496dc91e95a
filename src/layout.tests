// How series are laid out, in windows from a laptop's down to a small phone's.
import test_tabs { BrowserTab, css }
import server/scenarios
import ./account { joined }
import ./new_series { ask_series, open_form, pattern_of, play_in_january, repeat_through }
import ./organizing { ask }
import ./repeats { span_at }

with scenarios, test_tabs

const windows: [(Int, Int)] = [(1_280, 800), (390, 700), (320, 568)]

fn check_ranges(tab: BrowserTab, list: Str) {
  for (width, height) in windows {
    tab.resize(width, height)
    ranges = tab.bounding_boxes(css("{list} time"))
    expect ranges.size >= 3 and ranges.all(range => range.height < 24.0)
    expect not tab.overflows_horizontally(css("{list}, {list} li > div"))
  }
}

test "each list of a series' dates keeps a time range on one line" {
  set_time_limit(2m)
  play_in_january(() => {
    (ann, bo) = (joined("ann"), joined("bo"))
    _ = ask(bo, [], span_at("2027-01-12 11:30"), "W".repeat(120))
    _ = ask_series(ann, ["bo"], pattern_of("2027-01-11 11:30", :weekdays, "2027-01-13"))
    tab = bo.open_tab("/meetings")
    check_ranges(tab, "article .dates")
    tab.click("Accept all…")
    check_ranges(tab, "dialog .dates")
    tab.click("Back")
    tab.click("Open Sync")
    check_ranges(tab, "dialog .dates")

    form = open_form(bo, [], 2, "11:00 AM")
    repeat_through(form, "Every weekday", "2027-01-13")
    check_ranges(form, "dialog .dates")
  })
}
