import tzdata
import ./helpers/times { day_of, span_at }

// Each date's start in UTC, such as "01-11 10:00".
fn starts(zone_name: Str, first: Str, repeat: Repeat, last_day: Str) -> List<Text> {
  in_zone = tzdata.load(zone_name) else panic("no such zone")
  spans = Pattern { first: span_at(first, 3), repeat, last_day: day_of(last_day) }.spans(in_zone)
  expect spans.all(span => span.length == 3)
  spans.map(span => "{slots.start_of(span.start)}"[5..16].replace("T", " "))
}

test "a meeting repeats through its last day, which needn't be one of the dates" {
  expect starts("UTC", "2027-01-14 09:00", :weekdays, "2027-01-18")
    == ["01-14 09:00", "01-15 09:00", "01-18 09:00"]
  expect starts("UTC", "2027-01-16 09:00", :weekly, "2027-01-29") == ["01-16 09:00", "01-23 09:00"]
  expect starts("UTC", "2027-01-11 10:00", :fortnightly, "2027-01-24") == ["01-11 10:00"]
  expect starts("UTC", "2027-12-27 10:00", :fortnightly, "2028-01-10")
    == ["12-27 10:00", "01-10 10:00"]
}

test "weekdays and the last day go by the organizer's clock" {
  expect starts("Asia/Tokyo", "2027-01-10 23:00", :weekdays, "2027-01-12")
    == ["01-10 23:00", "01-11 23:00"]
  expect starts("Asia/Tokyo", "2027-01-15 23:00", :weekdays, "2027-01-29") fails e
    and e.message.contains("has to start on one")
}

test "a time that the clocks skip moves forward, on that date alone" {
  // These are 2:30 AM, 3:30 AM and 2:30 AM.
  expect starts("America/New_York", "2027-03-07 07:30", :weekly, "2027-03-21")
    == ["03-07 07:30", "03-14 07:30", "03-21 06:30"]
}

test "a time that the clocks repeat means the first round, unless the second was picked" {
  expect starts("America/New_York", "2027-10-31 05:30", :weekly, "2027-11-14")
    == ["10-31 05:30", "11-07 05:30", "11-14 06:30"]
  expect starts("America/New_York", "2027-11-07 06:30", :weekly, "2027-11-14")
    == ["11-07 06:30", "11-14 06:30"]
}

test "a last day that's before the first, or far off, is refused" {
  expect starts("UTC", "2027-01-11 10:00", :weekly, each("2027-01-10", "0000-01-01")) fails e
    and e.message == "The last day can't be before the first."
  expect starts("UTC", "2027-01-11 10:00", :weekdays, "9999-12-31") fails e
    and e.message.contains("two years")
}
