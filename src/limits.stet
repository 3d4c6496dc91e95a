// How much one account may pile up. Its meetings are in its guests' lists, and all saves wait while
// a calendar is read, so without these it could slow everyone down.
import calls
import ./slots
import ./state { State }
import ./working_time { WorkingTime }

// One meeting on every weekday for two years is about 520.
pub const most_to_come = 1_000

// This counts canceled meetings too, since they stay in the guests' lists.
pub fn organized_by(db: State, person_id: Str, now: Moment) -> Int {
  to_come = db.meetings_of(person_id, ending_after: slots.slot_at(now))
  to_come.count(((_, saved)) => saved.organizer_id == person_id)
}

// `count` is 1 for a single meeting, and more for a series.
pub fn check_may_organize(db: State, person_id: Str, now: Moment, count: Int) {
  organized = organized_by(db, person_id, now)
  if count <= most_to_come - organized { return }

  limit = most_to_come.with_commas()
  (shown, advice) = if count == 1 {
    (copy limit, "You can book more as their times pass.")
  } else {
    (organized.with_commas(), "These {count} dates would take you past {limit}.")
  }

  fail calls.invalid(
    "You've organized {shown} meetings that are still to come, counting canceled ones. {advice}"
  )
}

// ## The tests in `State.rules`

// A change that adds nothing is always allowed, so nobody is stuck with what they have.
pub fn allow_meetings(before: State, after: State, now: Moment) -> Bool {
  organizers_adding(before, after, now).all(id => organized_by(after, id, now) <= most_to_come)
}

// Those to whom a change gives a meeting that didn't count before.
fn organizers_adding(before: State, after: State, now: Moment) -> Set<Text> {
  var organizer_ids = Set<Text>()

  // A table only shows its changed rows to a test, so this one passes them all and takes notes.
  _ = after.meetings.all_changes(before.meetings, (_, was, changed) => {
    was_counted = was is some(saved) and saved.span.end() > slots.slot_at(now)
    if changed is some(added) and not was_counted { organizer_ids.add(added.organizer_id) }
    true
  })

  organizer_ids
}

pub fn allow_time_off(now: Moment, before: WorkingTime?, after: WorkingTime?) -> Bool {
  count = after?.time_off_to_come(now).size else 0
  count <= most_to_come or count <= (before?.time_off_to_come(now).size else 0)
}
