// A person's own working hours and time off. These are theirs to change, even if work then no
// longer fits.
import calls { Edit }
import tzdata
import server/backend { Now, User }
import ../share/wall_time { Minute }
import ./access
import ./slots
import ./state { State }
import ./working_time { Routine, TimeOff }
import ./zones

// `time_off` leaves out what's over. Half hours begin at `first_minute`, and every 30 after it.
pub data MyHours { routine: Routine, time_off: List<TimeOff>, first_minute: Minute }

export query get(user: User, db: State, now: Now) -> MyHours {
  working = access.hours(db, user)
  MyHours {
    routine: working.routine,
    time_off: working.time_off_to_come(now),
    first_minute: zones.first_minute(working.zone(), now),
  }
}

export query are_saved(user: User, db: State) -> Bool { db.working_times.has(user.id) }

export query zone_names(_user: User) -> List<Text> { tzdata.names() }

// The page sends its device's zone on a person's first visit. It never replaces one that's saved.
export mutation start_in(user: User, edit db: State, zone_name: Text) {
  if db.working_times.has(user.id) or tzdata.load(zone_name) is none { return }
  db.working_times.put(user.id, working_time.usual(zone_name))
}

export mutation set_routine(user: User, edit db: State, change: Edit<Routine>) -> Routine {
  var working = access.hours(db, user)
  working.routine = change.over(working.routine)
  if tzdata.load(working.routine.zone_name) is none {
    fail calls.invalid("Choose a time zone from the list.")
  }

  db.working_times.put(user.id, working)
  working.routine
}

export mutation add_time_off(user: User, edit db: State, now: Now, time_off: TimeOff) {
  var working = access.hours(db, user)
  if time_off.last < working.today(now) { fail calls.invalid("Those days have already passed.") }

  if working.today(now).plus_days(slots.horizon_days) is some(latest) and time_off.first > latest {
    fail calls.invalid("Choose a first day in the next two years.")
  }

  if working.time_off.any(off => off.first <= time_off.last and time_off.first <= off.last) {
    fail calls.invalid("You already have some of those days off.")
  }

  working.time_off.push(time_off)
  working.time_off.sort_by(off => off.first)
  db.working_times.put(user.id, working)
}

export mutation remove_time_off(user: User, edit db: State, time_off: TimeOff) {
  var working = access.hours(db, user)
  working.time_off.retain(off => off != time_off)
  db.working_times.put(user.id, working)
}
