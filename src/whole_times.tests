// Every time can be read in full, in windows from a small phone's upward.
import test_tabs { BoundingBox, BrowserTab, css, open_blank_tab }
import server/scenarios
import ./account { joined, sign_in_by_form }
import ./helpers/meetings { ask, ids_of }
import ./helpers/times { span_at }
import ./main { play_in_january }
import ./my_hours

with scenarios, test_tabs

type Pointer = mouse | finger

// A menu can't be asked whether its text is cut off, so this is the room that it needs to show
// "10:30 AM" beside its arrow. A touch screen has larger text.
table menu_width(pointer: Pointer) -> F64 {
  :mouse  => 100.0
  :finger => 114.0
}

fn check_inside(tab: BrowserTab, selector: Str, width: Int) {
  expect (width, tab.overflows_horizontally(css("html, {selector}"))) == (width, false)
  for box in tab.bounding_boxes(css(selector)) {
    expect box.x >= 0.0 and box.x + box.width <= F64(width)
  }
}

fn check_menus(tab: BrowserTab, selector: Str, width: Int, pointer: Pointer = :mouse) {
  for box in tab.bounding_boxes(css(selector)) { expect box.width >= menu_width(pointer) }
  check_inside(tab, selector, width)
}

test "on a phone, Hours shows each time in full" {
  set_time_limit(2m)
  play_in_january(() => {
    tab = joined("Ann").open_tab("/hours")
    tab.type("Monday starts", "10:30 AM")
    tab.type("Monday ends", "10:30 PM")
    for width in [320, 360, 390] {
      tab.resize(width, 700)
      check_menus(tab, ".period select", width)
    }
  })
}

test "on a phone, the grid of times fits in a week that has a meeting" {
  set_time_limit(2m)
  play_in_january(() => {
    ann = joined("Ann")
    _ = ask(ann, [], span_at("2027-01-12 10:00", 4))
    tab = ann.open_tab("/meet?week=2027-01-11")
    for width in [320, 360, 390] {
      tab.resize(width, 700)
      check_inside(tab, ".time", width)
    }
  })
}

test "the grid of times has room for both rounds of a repeated hour" {
  set_time_limit(2m)
  play_in_january(() => {
    ann = joined("Ann")
    ann.send(Server.my_hours.start_in("America/New_York"))
    tab = ann.open_tab("/meet?week=2027-11-01")
    tab.click("Outside my hours too")
    expect tab.texts(css(".day:last-child .time span", showing: "("))
      == ["1:00 AM (1st)", "1:30 AM (1st)", "1:00 AM (2nd)", "1:30 AM (2nd)"]
    for (width, height) in [(1_280, 800), (320, 568)] {
      tab.resize(width, height)
      check_inside(tab, ".time", width)
    }
  })
}

// ## At any width

// These are spread from 320 upward, and include both sides of each width at which a layout changes.
const widths: [Int] = [
  320, 340, 360, 375, 390, 420, 448, 449, 520, 600, 703, 704, 768, 769, 800, 895, 896, 1_023, 1_024,
  1_087, 1_088, 1_280,
]

fn open_as_ann(pointer: Pointer, address: Str) -> BrowserTab {
  tab = open_blank_tab()
  if pointer is :finger { tab.add_touch_screen() }
  tab.visit(address)
  sign_in_by_form(tab, "Ann", "a-password")
  tab
}

fn holds(outer: BoundingBox, inner: BoundingBox) -> Bool {
  outer.x <= inner.x
    and inner.x + inner.width <= outer.x + outer.width
    and outer.y <= inner.y
    and inner.y + inner.height <= outer.y + outer.height
}

test "every menu of times is wide enough at any width" {
  set_time_limit(2m)
  pointer = each(Pointer.mouse, Pointer.finger)
  play_in_january(() => {
    _ = joined("Ann")
    tab = open_as_ann(pointer, "/hours")
    for width in widths {
      tab.resize(width, 700)
      check_menus(tab, ".period select", width, pointer)
      expect not tab.overflows_horizontally(css("section"))
    }

    tab.visit("/tasks")
    tab.click("Add task")
    for width in widths {
      tab.resize(width, 700)
      check_menus(tab, "dialog select", width, pointer)
    }
  })
}

test "the fullest grid of times fits at any width, with each time inside its button" {
  set_time_limit(2m)
  pointer = each(Pointer.mouse, Pointer.finger)
  play_in_january(() => {
    (ann, _) = (joined("Ann"), joined("Bo"))
    ann.send(Server.my_hours.start_in("America/New_York"))

    // Each day has its widest times busy, and on Sunday they include the repeated hour.
    for day in 1..=7 { _ = ask(ann, [], span_at("2027-11-0{day} 04:00", 6)) }
    tab = open_as_ann(pointer, "/meet?week=2027-11-01&guests={ids_of(ann, ["Bo"])[0]}")
    tab.click("Outside my hours too")
    for width in widths {
      tab.resize(width, 700)
      check_inside(tab, ".time", width)
      (buttons, times) = (tab.bounding_boxes(css(".time")), tab.bounding_boxes(css(".time span")))
      expect buttons.size == 7 * 48 + 2
      for i, button in buttons {
        expect holds(button, times[i]) and not buttons[..i].any(it => it.overlaps(button))
      }

      for word in tab.bounding_boxes(css(".time:not(.possible) small")) {
        expect buttons.any(it => holds(it, word))
      }
    }
  })
}

test "a block in a full week cuts no time short, at any width" {
  set_time_limit(2m)
  pointer = each(Pointer.mouse, Pointer.finger)
  play_in_january(() => {
    ann = joined("Ann")
    for day in 11..=17 {
      _ = ask(ann, [], span_at("2027-01-{day} 10:30", 1 + day % 3))
    }

    tab = open_as_ann(pointer, "/?week=2027-01-11")
    for width in widths {
      tab.resize(width, 700)
      check_inside(tab, ".block small", width)
    }
  })
}
