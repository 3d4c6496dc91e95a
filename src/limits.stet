// How much one account may pile up. Its meetings are in its guests' lists, and all saves wait while
// a calendar is read, so without these it could slow everyone down.
import calls
import ./slots
import ./state { State }
import ./working_time { WorkingTime }

// One meeting on every weekday for two years is about 520.
pub const most_to_come = 1_000

// This counts canceled meetings too, since they stay in the guests' lists.
pub fn organized_by(db: State, person_id: Str, now: Moment) -> Int {
  to_come = db.meetings_of(person_id, ending_after: slots.slot_at(now))
  to_come.count(((_, saved)) => saved.organizer_id == person_id)
}

pub fn check_room_for_meeting(db: State, person_id: Str, now: Moment) {
  if organized_by(db, person_id, now) >= most_to_come {
    fail calls.invalid(
      "You've organized {most_to_come.with_commas()} meetings that are still to come, counting canceled ones. You can book more as their times pass."
    )
  }
}

pub fn check_room_for_dates(db: State, person_id: Str, now: Moment, count: Int) {
  organized = organized_by(db, person_id, now)
  if count > most_to_come - organized {
    fail calls.invalid(
      "You've organized {organized.with_commas()} meetings that are still to come, counting canceled ones. These {count} dates would take you past {most_to_come.with_commas()}."
    )
  }
}

// ## The tests in `State.rules`

// A change that adds nothing is always allowed, so nobody is stuck with what they have.
pub fn allow_meetings(before: State, after: State, now: Moment) -> Bool {
  var organizer_ids = Set<Text>()
  _ = after.meetings.all_changes(before.meetings, (_, was, changed) => {
    was_counted = was is some(saved) and saved.span.end() > slots.slot_at(now)
    if changed is some(added) and not was_counted { organizer_ids.add(added.organizer_id) }
    true
  })

  organizer_ids.all(id => organized_by(after, id, now) <= most_to_come)
}

pub fn allow_time_off(now: Moment, before: WorkingTime?, after: WorkingTime?) -> Bool {
  count = after?.time_off_to_come(now).size else 0
  count <= most_to_come or count <= (before?.time_off_to_come(now).size else 0)
}
