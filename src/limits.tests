// These tests break each limit on purpose, which no mutation does.
import server/saved_state
import ./helpers/meetings { flooded }
import ./helpers/times { march, utc }
import ./working_time { TimeOff, usual }

fn is_allowed(before: State, after: State) -> Bool {
  var tx = saved_state.fake_tx("bo", slots.start_of(utc(1, "09:00")))
  saved_state.run_rules(before, after, edit tx)
  tx.broken_rule is none
}

fn with_days_off(count: Int) -> State {
  time_off = List.filled_by(count, i => {
    day = march(1).plus_days(i) else panic("it's a date")
    TimeOff { first: day, last: day }
  })

  var db = State {}
  db.working_times.put("bo", WorkingTime { ..usual("UTC"), time_off })
  db
}

test "no change takes an organizer past 1,000 meetings, but any can still be edited" {
  expect is_allowed(flooded(999), flooded(1_000))
  expect not is_allowed(flooded(1_000), flooded(1_001))

  var renamed = flooded(1_001)
  _ = renamed.meetings.update("0", saved => { saved.title = "Renamed" })
  expect is_allowed(flooded(1_001), renamed)
}

test "no change takes someone past 1,000 spells of time off, but any can still be removed" {
  expect is_allowed(with_days_off(999), with_days_off(1_000))
  expect not is_allowed(with_days_off(1_000), with_days_off(1_001))
  expect is_allowed(with_days_off(1_002), with_days_off(1_001))
}

test "a refusal says how many meetings there are, and what a series would add" {
  now = slots.start_of(utc(1, "09:00"))
  so_far = "meetings that are still to come, counting canceled ones."
  check_may_organize(flooded(998), "bo", now, 2)
  expect check_may_organize(flooded(999), "bo", now, 2) fails e
    and e.message == "You've organized 999 {so_far} These 2 dates would take you past 1,000."
  expect check_may_organize(flooded(each(1_000, 1_001)), "bo", now, 1) fails e
    and e.message == "You've organized 1,000 {so_far} You can book more as their times pass."
}
