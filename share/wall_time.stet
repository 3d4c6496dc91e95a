// What one person's calendar and clock show. The server converts to this, so that the page needs
// to know nothing of time zones.
import time { Date }

pub const minutes_in_a_day = 1_440

// Minutes since midnight. The end of a day is 1,440.
pub type Minute = Int where 0 <= it <= minutes_in_a_day

pub data WallTime { date: Date, minute: Minute }

pub WallTime is Ordered
