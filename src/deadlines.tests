// A deadline is kept as a half hour, and has to read as the moment at which that begins.
import calls { Edit }
import test_tabs { BrowserTab, css }
import time { Date }
import server/scenarios { checkpoint, move_clock, TestClient }
import ./account { joined }
import ./helpers/planning { add_task, set_zone }
import ./helpers/times { wall_on }
import ./main { play }
import ./my_tasks

with scenarios, test_tabs

fn set_clock(text: Str) {
  move_clock((time.parse(text) else panic("no such moment")) - Moment.from_ms(checkpoint().at))
}

// What the table of tasks has under Due.
fn dues(tab: BrowserTab) -> List<Text> {
  tab.visit("/tasks")
  tab.texts(css("tbody :is(th, td)")).chunks(8).map(cells => cells[1])
}

test "a deadline that's entered in UTC reads as the same moment in Nepal, and stays there" {
  play(() => {
    set_clock("2027-01-08T09:00:00Z")
    cy = joined("cy")
    _ = add_task(cy, "Report", 100, wall_on("2027-01-12", 12 * 60))
    set_zone(cy, "Asia/Kathmandu")
    tab = cy.open_tab("/?week=2027-01-12")
    expect tab.is_visible("Due Tue, Jan 12, 2027, 5:45 PM")
    expect tab.attribute(css(".deadline"), "aria-label") == "Report is due at 5:45 PM"

    tab.visit("/meet?week=2027-01-12")
    tab.click(css(".day:first-child .time span", text: "10:15 AM"))
    expect tab.texts(css(".shortfalls small"))[0] == "Due Tue, Jan 12, 2027, 5:45 PM"

    expect dues(tab) == ["Tue, Jan 12, 2027, 5:45 PM"]
    tab.click("Edit Report")
    expect tab.value("Due at") == "{17 * 60 + 45}"
    tab.type("Title", "Memo")
    tab.click("Save")
    expect tab.is_visible("Edit Memo") and dues(tab) == ["Tue, Jan 12, 2027, 5:45 PM"]
    set_zone(cy, "UTC")
    expect dues(tab) == ["Tue, Jan 12, 2027, 12:00 PM"]
  })
}

test "in Nepal, a new task is due at 4:45 PM, and is overdue just then" {
  play(() => {
    set_clock("2027-01-08T09:00:00Z")
    cy = joined("cy")
    set_zone(cy, "Asia/Kathmandu")
    tab = cy.open_tab(each("/", "/tasks"))
    tab.click("Add task")
    expect tab.value("Due at") == "{16 * 60 + 45}"
    tab.type("Title", "Report")
    tab.type("Hours needed", "1")
    tab.type("Due on", "2027-01-12")
    tab.click("Plan it")
    _ = add_task(cy, "Memo", 1, wall_on("2027-01-12", 17 * 60))
    expect dues(tab) == ["Tue, Jan 12, 2027, 4:45 PM", "Tue, Jan 12, 2027, 4:45 PM"]

    for (clock, overdue) in [("10:59:50", 0), ("11:00:00", 2)] {
      set_clock("2027-01-12T{clock}Z")
      expect cy.send(Server.my_tasks.list()).count(it => it.status is :overdue) == overdue
    }
  })
}

test "the form offers the times at which half hours begin, and starts at the last up to 5 PM" {
  (zone_name, first, last, count, preset) = each(
    ("UTC", "12:00 AM", "midnight", 49, 1_020),
    ("Asia/Kolkata", "12:00 AM", "midnight", 49, 1_020),
    ("Asia/Kathmandu", "12:15 AM", "11:45 PM", 48, 1_005),
    ("Pacific/Chatham", "12:15 AM", "11:45 PM", 48, 1_005),
  )
  play(() => {
    cy = joined("cy")
    set_zone(cy, zone_name)
    tab = cy.open_tab("/tasks")
    tab.click("Add task")
    offered = tab.texts(css("dialog option"))
    expect offered.size == count and offered[0] == first and offered[count - 1] == last
    expect tab.value("Due at") == "{preset}"
  })
}

test "a deadline in a repeated hour's second round says so, and stays there" {
  play(() => {
    set_clock("2027-11-01T09:00:00Z")
    cy = joined("cy")
    _ = add_task(cy, "Report", 100, wall_on("2027-11-07", 6 * 60 + 30))
    set_zone(cy, "America/New_York")
    tab = cy.open_tab("/?week=2027-11-07")
    expect tab.is_visible("Due Sun, Nov 7, 2027, 1:30 AM (2nd)")
    expect tab.attribute(css(".deadline"), "aria-label") == "Report is due at 1:30 AM (2nd)"

    tab.visit("/meet")
    tab.click(css(".day:first-child .time span", text: "10:00 AM"))
    expect tab.texts(css(".shortfalls small"))[0] == "Due Sun, Nov 7, 2027, 1:30 AM (2nd)"

    tab.visit("/tasks")
    tab.click("Edit Report")
    expect tab.is_visible("The clocks show that time twice. It's due at 1:30 AM (2nd).")
    tab.type("Title", "Memo")
    tab.click("Save")
    _ = add_task(cy, "Typed here", 1, wall_on("2027-11-07", 90))
    expect dues(tab) == ["Sun, Nov 7, 2027, 1:30 AM (1st)", "Sun, Nov 7, 2027, 1:30 AM (2nd)"]
  })
}
