import test_tabs { BrowserTab, css, open_tab }
import time
import tzdata
import server/scenarios { anonymous, kill, start, TestClient, wait }
import ./account { join_by_form, joined, signed_in }
import ./helpers/planning { add_task, figures }
import ./helpers/times { march, utc, wall }
import ./main { play }
import ./my_hours
import ./working_time { TimeOff }

with scenarios

fn first_task(owner: TestClient) -> ListedTask { copy owner.send(Server.my_tasks.list())[0] }

test "the earliest deadline goes first, and then the older task" {
  play(() => {
    ann = joined("ann")
    _ = add_task(ann, "Older", 4, wall(1, "17:00"))
    _ = add_task(ann, "Newer", 2, wall(1, "17:00"))
    _ = add_task(ann, "Urgent", 2, wall(1, "12:00"))
    expect figures(ann) == ["Urgent 0/4/0", "Older 0/8/0", "Newer 0/1/3"]
    expect ann.send(Server.my_tasks.list()).map(task => task.color) == [3, 1, 2]
  })
}

test "work that isn't recorded slides on as time passes, until it's overdue" {
  play(() => {
    ann = joined("ann")
    id = add_task(ann, "Report", 2, wall(1, "12:00"))
    wait(1h)
    expect figures(ann) == ["Report 0/3/1"] and first_task(ann).status is :short
    ann.send(Server.my_tasks.record(id, 1))
    expect figures(ann) == ["Report 1/3/0"] and first_task(ann).status is :on_track
    wait(2h)
    expect figures(ann) == ["Report 1/0/3"] and first_task(ann).status is :overdue

    saved = first_task(ann).details
    _ = ann.send(Server.my_tasks.update(id, Edit.of(saved, Details { ..saved, title: "Late" })))
    expect ann.send(Server.my_tasks.record(id, 4)) fails e
      and e.message == "That task has only 1h 30m left."
    ann.send(Server.my_tasks.record(id, 3))
    expect figures(ann) == ["Late 4/0/0"] and first_task(ann).status is :done
  })
}

test "a deadline is by its owner's clock, and their time off isn't planned" {
  play(() => {
    ann = joined("ann")
    ann.send(Server.my_hours.start_in("America/New_York"))
    _ = add_task(ann, "Report", 12, wall(2, "12:00"))
    expect figures(ann) == ["Report 0/20/4"]
    ann.send(Server.my_hours.add_time_off(TimeOff { first: march(2), last: march(2) }))
    expect figures(ann) == ["Report 0/14/10"]
  })
}

test "a deadline rounds down to a time at which a half hour begins" {
  (zone_name, typed, day, minute) = each(
    ("UTC", 1_020, 2, 1_020),
    ("UTC", 1_049, 2, 1_020),
    ("UTC", 1_440, 2, 1_440),
    ("Asia/Kathmandu", 1_005, 2, 1_005),
    ("Asia/Kathmandu", 1_020, 2, 1_005),
    ("Asia/Kathmandu", 1_440, 2, 1_425),
    ("Asia/Kathmandu", 0, 1, 1_425),
  )
  play(() => {
    ann = joined("ann")
    ann.send(Server.my_hours.start_in(zone_name))
    _ = add_task(ann, "Report", 1, WallTime { date: march(2), minute: typed })
    expect first_task(ann).details.due == WallTime { date: march(day), minute }
  })
}

type SlotsAhead = Int where 0 <= it <= slots.horizon

test "in every zone, a task becomes overdue at just the time that it shows" (ahead: SlotsAhead) {
  (ann, due) = (backend.fake_user("ann"), utc(1, "09:00") + ahead)
  var db = State {}
  task = Task { title: "Report", color: 1, work: Work { estimate: 1, finished: 0, due } }
  db.tasks.put(("ann", "1"), Private("ann", task))
  for zone_name in tzdata.names() {
    db.working_times.put("ann", working_time.usual(zone_name))
    moment = slots.start_of(due)
    (before, after) = (describe_all(db, ann, moment - 1ms), describe_all(db, ann, moment))
    expect before[0].status is not :overdue and after[0].status is :overdue

    // Midnight is shown as the end of the day before, so this compares counts of minutes.
    offset = db.working_time_of("ann").zone().offset_at(moment)
    shown = before[0].details.due
    expect shown.date.start_of_day() + 1m * shown.minute == moment + 1s * offset.seconds
  }
}

test "a task needs some time, and a deadline that's neither past nor years away" {
  play(() => {
    ann = joined("ann")
    distant = WallTime { date: time.Date.of(9999, 12, 31) else panic("a date"), minute: 1_440 }
    expect add_task(ann, "A", 0, wall(2, "17:00")) fails e and e.message.contains("half an hour")
    expect add_task(ann, "B", 1, wall(1, "09:00")) fails e and e.message.contains("already passed")
    expect add_task(ann, "C", 1, distant) fails e and e.message.contains("two years")
  })
}

test "a task is out of reach of a colleague, an admin and a visitor" {
  play(() => {
    ann = joined("ann")
    id = add_task(ann, "Report", 2, wall(2, "17:00"))
    details = first_task(ann).details
    for other in [joined("bo"), signed_in("admin")] {
      expect figures(other).is_empty()
      expect other.send(Server.my_tasks.record(id, 1)) fails e and e.kind is :not_found
      expect other.send(Server.my_tasks.update(id, Edit.of(details, details))) fails e
        and e.kind is :not_found
      expect other.send(Server.my_tasks.delete(Seen.of(OwnTask { id, details }))) fails e
        and e.kind is :not_found
    }

    expect anonymous().send(Server.my_tasks.list()) fails e and e.kind is :signed_out
  })
}

test "time is recorded once, even if it's sent again after a restart" {
  play(() => {
    ann = joined("ann")
    id = add_task(ann, "Report", 2, wall(2, "17:00"))
    same_call = ann.with_header("idempotency-key", "k1")
    same_call.send(Server.my_tasks.record(id, 1))
    kill()
    start([])
    same_call.send(Server.my_tasks.record(id, 1))
    expect figures(ann) == ["Report 1/3/0"]
  })
}

test "a screen that's behind can't undo recorded time, or delete the task" {
  play(() => {
    ann = joined("ann")
    id = add_task(ann, "Report", 2, wall(2, "17:00"))
    details = first_task(ann).details
    ann.send(Server.my_tasks.record(id, 1))
    renamed = Edit.of(details, Details { ..details, title: "Memo" })
    expect ann.send(Server.my_tasks.update(id, renamed)) fails e and e.code == "changed_elsewhere"
    expect ann.send(Server.my_tasks.delete(Seen.of(OwnTask { id, details }))) fails e
      and e.code == "changed_elsewhere"
  })
}

// ## Through the page

fn table_rows(tab: BrowserTab) -> List<Text> {
  tab.texts(css("tbody :is(th, td)")).chunks(8).map(cells => cells[..7].join(" | "))
}

test "the table shows where each task's time has gone" with test_tabs {
  play(() => {
    ann = joined("ann")
    _ = add_task(ann, "Report", 8, wall(1, "17:00"))
    _ = add_task(ann, "Memo", 1.5, wall(1, "12:00"))
    tab = ann.open_tab("/tasks")
    tab.click("Record 30m on Report")
    tab.click("Record 30m on Report")
    expect table_rows(tab) == [
      "Memo | Mon, Mar 1, 2027, 12:00 PM | 0h | 1h 30m | 0h | 1h 30m | On track",
      "Report | Mon, Mar 1, 2027, 5:00 PM | 1h | 5h | 2h | 8h | 2h short",
    ]

    tab.click("Finish Memo")
    expect table_rows(tab)
      == ["Report | Mon, Mar 1, 2027, 5:00 PM | 1h | 6h 30m | 30m | 8h | 30m short"]
    tab.click("Completed")
    expect table_rows(tab)
      == ["Memo | Mon, Mar 1, 2027, 12:00 PM | 1h 30m | 0h | 0h | 1h 30m | Done"]
  })
}

test "a newcomer adds, edits and deletes a task, and is told of their mistakes" with test_tabs {
  play(() => {
    tab = open_tab("/tasks")
    join_by_form(tab, "ann")
    expect tab.is_visible("There are no tasks here yet.")
    tab.click("Add task")
    tab.type("Title", "Report")
    tab.type("Hours needed", "1.25")
    tab.type("Due on", "2027-03-03")
    tab.click("Plan it")
    expect tab.is_visible("Enter whole or half hours, such as 2 or 2.5, up to 1,000.")
    tab.type("Hours needed", "2.5")
    tab.click("Plan it")

    tab.click("Edit Report")
    tab.type("Hours finished", "3")
    tab.click("Save")
    expect tab.is_visible("You can't have finished more hours than the task needs.")
    tab.type("Hours finished", "1")
    tab.type("Due at", "1440")
    tab.click("Save")
    expect table_rows(tab)
      == ["Report | Wed, Mar 3, 2027, midnight | 1h | 1h 30m | 0h | 2h 30m | On track"]

    tab.click("Edit Report")
    tab.click("Delete task")
    tab.click("Delete")
    expect tab.is_visible("There are no tasks here yet.")
  })
}
