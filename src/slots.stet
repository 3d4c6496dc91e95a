// The timeline that everyone shares, whatever their time zone.

// One particular half hour, counted from the start of 1970 in UTC. The range covers every date.
pub type Slot = Int where -200_000_000 <= it <= 200_000_000

const slot_ms = 1_800_000
const slot_micros = slot_ms * 1_000

pub const slots_in_a_day = 48

// Nothing is planned more than two years ahead. That bounds the planner's work, and it also catches
// a mistyped year.
pub const horizon_days = 731
pub const horizon = horizon_days * slots_in_a_day

pub fn slot_at(moment: Moment) -> Slot { moment.ms().floor_div(slot_ms) }
pub fn start_of(slot: Slot) -> Moment { Moment.from_ms(slot * slot_ms) }

// The first half hour that can still be planned. One that has begun can't, since counting it would
// promise time that's partly gone.
pub fn first_open(now: Moment) -> Slot {
  claim (result - 1) * slot_micros < now.micros() <= result * slot_micros

  now.micros().ceil_div(slot_micros)
}

pub fn is_bookable(slot: Slot, now: Moment) -> Bool {
  // The claims about booking call this too, so they wouldn't notice if it allowed too little.
  claim result == (0 <= slot - first_open(now) <= 731 * 48)

  first_open(now) <= slot <= first_open(now) + horizon
}

expect first_open(start_of(7)) == 7 and first_open(start_of(7) + 1s) == 8
expect slot_at(start_of(7) + 29m) == 7

pub spec fn are_in_order(listed: [Slot]) -> Bool {
  every j in 0..listed.size {
    every i in 0..j { listed[i] < listed[j] }
  }
}

pub type Length = Int where 1 <= it <= 16, "A meeting lasts from 30 minutes to 8 hours."

pub const longest: Length = 16

// The slots that a meeting takes.
pub data Span { start: Slot, length: Length }

pub fn Span.end(self) -> Int { @start + @length }
pub fn Span.covers(self, slot: Int) -> Bool { @start <= slot < @end() }

pub fn Span.overlaps(self, other: Span) -> Bool {
  claim result == (@covers(other.start) or other.covers(@start))

  @start < other.end() and other.start < @end()
}

pub spec fn are_ahead(spans: [Span], now: Moment) -> Bool {
  every span in spans { now.micros() <= span.start * slot_micros }
}
