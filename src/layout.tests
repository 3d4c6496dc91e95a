// How series are laid out, in windows from a laptop's down to a small phone's.
import test_tabs { BrowserTab, css }
import server/scenarios { TestClient, wait }
import ./account { joined }
import ./helpers/meetings { ask }
import ./helpers/planning { add_report, add_task, take_off }
import ./helpers/screens { open_form, repeat_through }
import ./helpers/series { ask_series, pattern_of }
import ./helpers/times { span_at, wall_on }
import ./main { play_in_january }

with scenarios, test_tabs

const windows: [(Int, Int)] = [(1_280, 800), (390, 700), (320, 568)]

fn check_ranges(tab: BrowserTab, list: Str) {
  for (width, height) in windows {
    tab.resize(width, height)
    ranges = tab.bounding_boxes(css("{list} time"))
    expect ranges.size >= 3 and ranges.all(range => range.height < 24.0)
    expect not tab.overflows_horizontally(css("{list}, {list} li > div"))
  }
}

test "each list of a series' dates keeps a time range on one line" {
  set_time_limit(2m)
  play_in_january(() => {
    (ann, bo) = (joined("ann"), joined("bo"))
    _ = ask(bo, [], span_at("2027-01-12 11:30"), "W".repeat(120))
    _ = ask_series(ann, ["bo"], pattern_of("2027-01-11 11:30", :weekdays, "2027-01-13"))
    tab = bo.open_tab("/meetings")
    check_ranges(tab, "article .dates")
    tab.click("Accept all…")
    check_ranges(tab, "dialog .dates")
    tab.click("Back")
    tab.click("Open Sync")
    check_ranges(tab, "dialog .dates")

    form = open_form(bo, [], 2, "11:00 AM")
    repeat_through(form, "Every weekday", "2027-01-13")
    check_ranges(form, "dialog .dates")
  })
}

// This leaves no time to spare, and a series then cuts into more tasks than a window can list.
fn fill_january(owner: TestClient) {
  _ = add_report(owner, 97)
  due = wall_on("2027-01-29", 17 * 60)
  for number in 0..16 { _ = add_task(owner, "Memo {number}", 0.5, due) }
}

fn check_in_view(tab: BrowserTab, targets: [Str]) {
  dialog = tab.bounding_box(css("dialog[open]"))
  for target in targets {
    box = tab.bounding_box(target)
    expect dialog.y <= box.y and box.y + box.height <= dialog.y + dialog.height
  }
}

fn check_forcing(tab: BrowserTab, verb: Str) {
  for (width, height) in windows {
    tab.resize(width, height)
    check_in_view(tab, ["Back", verb, css("dialog .shortfalls")])
  }
}

test "a form's buttons stay in view, and so does the cost that they agree to" {
  set_time_limit(2m)
  play_in_january(() => {
    (ann, bo) = (joined("ann"), joined("bo"))
    fill_january(ann)
    _ = ask_series(bo, ["ann"], pattern_of("2027-01-11 14:00", :weekdays, "2027-01-29"))
    requests = ann.open_tab("/meetings")
    requests.click("Accept all…")
    check_forcing(requests, "Force them in")

    tab = open_form(ann, ["bo"], 2, "10:00 AM")
    check_forcing(tab, "Force it in")
    repeat_through(tab, "Every weekday", "2027-01-29")
    check_forcing(tab, "Force them in")

    // A refusal comes after the buttons, and has to be seen too.
    take_off(ann, "2027-01-13", "2027-01-13")
    wait(5s)
    tab.press_in("Title", "enter")
    check_in_view(tab, ["Force them in", css(".form-error")])
  })
}
