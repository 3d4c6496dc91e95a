// The days on which the clocks change. New York's skip 02:00 to 03:00 on March 14, 2027, and repeat
// 01:00 to 02:00 on November 7. Both days are Sundays.
import calls { Edit }
import test_tabs { css }
import server/scenarios { move_clock, TestClient }
import ./account { joined }
import ./finder { Search }
import ./helpers/meetings { answers, ask, ids_of, occasion_for, outlook }
import ./helpers/planning { add_task, figures }
import ./helpers/screens { blocks_on }
import ./helpers/times { day_of, wall, wall_on }
import ./main { play }
import ./my_hours
import ./my_tasks
import ./organizing
import ./slots { Span }
import ./working_time { Period, Routine, usual, WorkDay }

fn november_7(minute: Int) -> WallTime { wall_on("2027-11-07", minute) }

// The first half hour of that day in New York.
fn long_day_start() -> Slot { slots.slot_at(day_of("2027-11-07").start_of_day() + 4h) }

test "each half hour belongs to just one day, even where the clocks change at midnight" {
  (zone_name, text, count) = each(
    ("America/New_York", "2027-03-14", 46),
    ("America/New_York", "2027-11-07", 50),
    ("Atlantic/Azores", "2027-03-28", 46),
    ("Atlantic/Azores", "2027-10-31", 50),
    ("Africa/Cairo", "2027-10-28", 50),
    ("Australia/Lord_Howe", "2027-04-04", 49),
  )
  (in_zone, date) = (usual(zone_name).zone(), day_of(text))
  all_day = slots_on(in_zone, date)
  expect all_day.size == count and all_day.all(slot => start_of(in_zone, slot).date == date)
  expect start_of(in_zone, all_day[0] - 1).date < date
  expect start_of(in_zone, all_day[0] + count).date > date
  expect slot_at(in_zone, WallTime { date, minute: 1_440 }) == all_day[0] + count
}

// Someone in New York who only works on Sundays, between these minutes.
fn night_worker(name: Str, start: Int, end: Int) -> TestClient {
  person = joined(name)
  days = List.filled_by(7, day => WorkDay { is_worked: day == 6, hours: Period { start, end } })
  saved = usual("UTC").routine
  _ = person.send(Server.my_hours.set_routine(Edit.of(saved, Routine {
    ..saved,
    zone_name: "America/New_York",
    days,
  })))

  person
}

// This goes to Monday, November 1.
fn skip_to_november() { move_clock(24h * 245) }

test "a repeated hour is worked twice, and a deadline in it is the first time round"
    with scenarios {
  play(() => {
    skip_to_november()
    ann = night_worker("ann", 0, 240)
    (due, expected) = each((90, "Report 0/3/7"), (120, "Report 0/6/4"), (240, "Report 0/10/0"))
    _ = add_task(ann, "Report", 5, november_7(due))
    expect figures(ann) == [expected]
    expect ann.send(Server.my_tasks.list())[0].details.due == november_7(due)
  })
}

test "a repeated hour can be booked each time round" with scenarios {
  play(() => {
    skip_to_november()
    (ann, bo) = (night_worker("ann", 0, 180), night_worker("bo", 0, 180))
    _ = add_task(ann, "Report", 2, november_7(180))
    search = Search { guest_ids: ids_of(bo, ["ann"]), length: 1 }
    _ = ask(bo, ["ann"], Span { start: long_day_start() + 2, length: 2 })
    expect outlook(bo, search, 6) == "..bb...."
    second = ask(bo, ["ann"], Span { start: long_day_start() + 4, length: 2 })
    expect answers(bo, second) == "ann accepted, bo accepted"
    expect outlook(bo, search, 6) == "ttbbbbtt"
  })
}

// ## Through the page

test "two stretches of work can begin at the same minute" with scenarios, test_tabs {
  play(() => {
    skip_to_november()
    ann = night_worker("ann", 60, 90)
    _ = add_task(ann, "Report", 1, november_7(240))
    tab = ann.open_tab("/")
    expect tab.count(css(".working")) == 2
    expect blocks_on(tab, "Sun, Nov 7") == ["Report 1:00 AM – 1:30 AM", "Report 1:00 AM – 1:30 AM"]
    tab.visit("/meet")
    tab.type("Length", "1")
    expect tab.texts(css(".time span")) == ["1:00 AM (1st)", "1:00 AM (2nd)"]
  })
}

test "blocks are in order and by the clock when it goes back, and none hides another"
    with scenarios, test_tabs {
  play(() => {
    skip_to_november()
    ann = night_worker("ann", 0, 240)
    _ = ask(ann, [], Span { start: long_day_start() + 3, length: 2 })
    _ = add_task(ann, "Report", 4, november_7(240))
    tab = ann.open_tab("/")
    expect blocks_on(tab, "Sun, Nov 7") == [
      "Report 12:00 AM – 1:00 AM",
      "Report 1:00 AM – 1:30 AM",
      "Sync 1:30 AM – 2:00 AM",
      "Sync 1:00 AM – 1:30 AM",
      "Report 1:30 AM – 2:00 AM",
      "Report 2:00 AM – 4:00 AM",
    ]
    expect tab.texts(css(".entry.first_time b")) == ["Report", "Sync"]
    expect tab.texts(css(".entry.second_time b")) == ["Sync", "Report"]
    expect tab.texts(css(".totals b")) == ["4h", "1h", "0h"]
  })
}

test "a block ends by the clock when it goes forward" with scenarios, test_tabs {
  play(() => {
    ann = night_worker("ann", 60, 240)
    _ = add_task(ann, "Report", 5, wall(14, "04:00"))
    tab = ann.open_tab("/")
    tab.click("Next week")
    expect blocks_on(tab, "Sun, Mar 14") == ["Report 1:00 AM – 2:00 AM", "Report 3:00 AM – 4:00 AM"]
  })
}

test "no two meetings around a change of the clocks read the same" with scenarios, test_tabs {
  set_time_limit(2m)
  (zone_name, change) = each(
    ("America/New_York", "2027-11-07T06:00:00Z"),
    ("America/New_York", "2027-03-14T07:00:00Z"),
    ("Atlantic/Azores", "2027-10-31T01:00:00Z"),
    ("Africa/Cairo", "2027-10-28T21:00:00Z"),
    ("Australia/Lord_Howe", "2027-04-03T15:00:00Z"),
  )
  changed_at = slots.slot_at(time.parse(change) else panic("no such moment"))
  play(() => {
    ann = joined("ann")
    ann.send(Server.my_hours.start_in(zone_name))
    for start in changed_at - 3..changed_at + 3 {
      for length in 1..=4 {
        // A canceled meeting frees its time, and is still listed.
        id = ask(ann, [], Span { start, length })
        ann.send(Server.organizing.cancel(occasion_for(ann, id)))
      }
    }

    expect Set.of(ann.open_tab("/meetings").texts(css(".list small"))).size == 6 * 4
  })
}
