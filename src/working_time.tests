import ./helpers/times { march, utc, wall }

fn worked_on(working: WorkingTime, day: Int) -> List<Slot> {
  working.slots_between(utc(day, "00:00"), utc(day + 1, "00:00"))
}

test "the usual week has seven hours on each weekday, around lunch" {
  monday = worked_on(usual("UTC"), 1)
  expect monday.size == 14 and monday[0] == utc(1, "09:00") and monday[13] == utc(1, "16:30")
  expect monday[5] == utc(1, "11:30") and monday[6] == utc(1, "13:00")
  expect worked_on(usual("UTC"), each(6, 7)).is_empty()
}

test "time off includes its first and last days" {
  away = WorkingTime { ..usual("UTC"), time_off: [TimeOff { first: march(2), last: march(3) }] }
  expect [1, 2, 3, 4].map(day => worked_on(away, day).size) == [14, 0, 0, 14]
}

test "working hours follow the person's clock when it changes" {
  expect worked_on(usual("America/New_York"), 12)[0] == utc(12, "14:00")
  expect worked_on(usual("America/New_York"), 15)[0] == utc(15, "13:00")
}

test "in a zone that's a quarter of an hour off, no slot spills out of working hours" {
  monday = worked_on(usual("Asia/Kathmandu"), 1)
  expect monday.size == 12 and monday[0] == utc(1, "03:30")
}

test "a time that the clocks skip, and the end of a day, each have a slot" {
  new_york = usual("America/New_York").zone()
  expect zones.slot_at(new_york, wall(14, "02:30")) == utc(14, "07:30")
  expect zones.slot_at(new_york, WallTime { date: march(14), minute: 1_440 }) == utc(15, "04:00")
}
