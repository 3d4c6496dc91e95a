// The example in README.md, step by step.
import test_tabs { BrowserTab, css, open_tab }
import server/scenarios { move_clock, wait }
import ./account { join_by_form }
import ./helpers/screens { blocks_on, rows }
import ./helpers/times { march }
import ./main { play }

fn book_on_monday(tab: BrowserTab, clock: Str, title: Str) {
  tab.click("Find a time")
  tab.type("With", "Ann")
  tab.press("enter")
  tab.click("Next week")
  tab.click(css(".day:first-child .time span", text: clock))
  tab.type("Title", title)
}

fn next_monday(tab: BrowserTab) -> List<Text> {
  tab.click("Week")
  tab.click("Next week")
  blocks_on(tab, "Mon, Mar 8")
}

test "the example runs as shown on any day of the week, early or late" with scenarios, test_tabs {
  set_time_limit(2m)
  play(() => {
    day = each(1..=7)
    (hours, is_forcing) = each((-8, false), (14, true))
    move_clock(24h * (day - 1) + 1h * hours)
    (ann, bo) = (open_tab("/"), open_tab("/", browser: "private"))
    join_by_form(ann, "Ann")
    join_by_form(bo, "Bo")

    ann.click("Hours")
    ann.type("First day", "{march(day)}")
    ann.type("Last day", "{march(7)}")
    ann.click("Add time off")
    ann.click("Week")
    ann.click("Add task")
    ann.type("Title", "Report")
    ann.type("Hours needed", "6")
    ann.type("Due on", "{march(8)}")
    ann.click("Plan it")
    expect next_monday(ann) == ["Report 9:00 AM – 12:00 PM", "Report 1:00 PM – 4:00 PM"]

    book_on_monday(bo, "10:00 AM", "Catch-up")
    bo.click("Book it")
    expect rows(bo).last() == "Confirmed"
    expect next_monday(ann) == [
      "Report 9:00 AM – 10:00 AM",
      "Catch-up 10:00 AM – 11:00 AM",
      "Report 11:00 AM – 12:00 PM",
      "Report 1:00 PM – 5:00 PM",
    ]

    book_on_monday(bo, "2:00 PM", "Budget")
    expect bo.is_visible(css(".day:first-child .time.ask span", text: "2:00 PM"))
    expect bo.is_visible("Ann's work wouldn't fit. They'll be asked, and may decline.")
    bo.click("Book it")
    expect rows(bo).last() == "Waiting for 1" and not bo.received_text().contains("Report")

    wait(5s)
    expect ann.texts(css("nav .badge")) == ["1"]
    ann.click(css("nav a[href='/meetings']"))
    expect ann.texts(css(".shortfalls strong")) == ["Report", "1h short"]
    ann.click(if is_forcing { "Force it in" } else { "Decline" })
    wait(5s)
    expect rows(bo).last() == if is_forcing { "Confirmed" } else { "1 declined" }
    ann.click("Week")
    expect ann.texts(css(".figures"))
      == [if is_forcing { "5h scheduled · 1h unplaced" } else { "6h scheduled" }]
  })
}
