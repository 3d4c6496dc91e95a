// Everything is planned in half hours.

// An amount of time, as a count of half hours.
pub type Halves = Int where 0 <= it <= 2_000

// An amount of time as a person types it. A form shows the message that follows the `where`.
pub type Hours = Hundredths
  where 0 <= it.units <= 100_000 and it.units % 50 == 0,
    "Enter whole or half hours, such as 2 or 2.5, up to 1,000."

pub type Hundredths = Decimal(2)

pub fn halves_in(hours: Hours) -> Halves { hours.units / 50 }
pub fn hours_in(halves: Halves) -> Hours { Hundredths.units(halves * 50) }

pub fn length_text(halves: Int) -> Text {
  if halves == 1 { return "30m" }
  if halves % 2 == 0 { "{halves / 2}h" } else { "{halves / 2}h 30m" }
}

expect [0, 1, 2, 5].map(length_text) == ["0h", "30m", "1h", "2h 30m"]
expect halves_in(2.5) == 5 and hours_in(5) == 2.5
