// Who may see and do what. Queries and mutations get their rows from these functions, and don't
// test the user themselves.
import calls
import server/backend { User }
import server/members { Member, Members }
import server/private_rows { Private }
import ../share/direction { isolated }
import ../share/meeting_state { Answer }
import ./account { name_of }
import ./meeting { Meeting }
import ./planner { Work }
import ./slots { Span }
import ./state { State, Task }
import ./working_time { WorkingTime }

// ## Working time

pub fn hours(db: State, user: User) -> WorkingTime { db.working_time_of(user.id) }

// ## Tasks

// This is the only way to a task's name. It returns none if the task is someone else's.
pub fn own_task(user: User, stored: Private<Task>) -> read Task? {
  from stored

  claim (result is not none) == (stored.owner == user.id)

  stored.read(private_rows.read_as(user.id))
}

// A person's rows by task id, oldest first.
pub fn stored_tasks(db: State, person_id: Str) -> List<(Text, Private<Task>)> {
  claim every (id, stored) in result { identical(db.tasks.row((person_id, id)), some(stored)) }
  claim every id: Text {
    db.tasks.row((person_id, id)) is none or any found in result { found.0 == id }
  }

  claim result.strictly_sorted((x, y) => x.0 < y.0)

  keys = db.tasks.keys_in(:under(person_id))
  prove every key in keys { key.0 == person_id }
  prove every i in 1..keys.size { keys[i - 1].1 < keys[i].1 }
  keys.map(key => (key.1, db.tasks.get(key) else panic("the key was just listed")))
}

// The user's tasks and their ids, in the order in which they're planned.
pub fn tasks(db: State, user: User) -> List<(Text, Task)> {
  own_by_deadline(user, stored_tasks(db, user.id))
}

fn own_by_deadline(user: User, rows: [(Text, Private<Task>)]) -> List<(Text, Task)> {
  var found = List<(Text, Task)>()
  for (id, stored) in rows {
    if own_task(user, stored) is some(task) { found.push((id, task)) }
  }

  found.sorted_by(((_, task)) => task.work.due)
}

pub fn find_task(db: State, user: User, id: Str) -> Task? {
  stored = try db.tasks.get((user.id, id))
  try own_task(user, stored)
}

pub fn task(db: State, user: User, id: Str) -> Task {
  find_task(db, user, id) else fail calls.not_found("That task has been deleted.")
}

// Deciding on a meeting takes the size and the deadline of each guest's tasks, and nothing more.
pub fn work_in(stored: Private<Task>) -> Work {
  // The claims about calendars call this too, so they wouldn't notice if it got the figures wrong.
  claim every owner: User {
    if own_task(owner, stored) is some(task) { result == task.work }
  }

  stored.read(private_rows.read_as(stored.owner))?.work else panic("its owner can read a row")
}

// What's saved about one of a person's tasks, or none if it's finished or there's no such task.
pub spec fn work_left(db: State, person_id: Str, id: Str) -> Work? {
  work = work_in(try db.tasks.row((person_id, id)))
  if work.finished < work.estimate { work } else { none }
}

// A person's unfinished work by task id, oldest first.
pub fn unfinished_work(db: State, person_id: Str) -> List<(Text, Work)> {
  claim every (id, work) in result { work_left(db, person_id, id) == some(work) }
  claim every id: Text {
    work_left(db, person_id, id) is none or any found in result { found.0 == id }
  }

  claim result.strictly_sorted((x, y) => x.0 < y.0)

  // This follows from their order, but the proof of `Calendar.new` needs it said.
  claim result.all_distinct(found => found.0)

  all_work = stored_tasks(db, person_id).map(((id, stored)) => (id, work_in(stored)))
  prove all_work.strictly_sorted((x, y) => x.0 < y.0)
  prove all_work.all_distinct(found => found.0)
  all_work.filter(((_, work)) => work.remaining() > 0)
}

// ## Colleagues

fn is_active(member: Member) -> Bool { not member.disabled and not member.invited }

pub fn may_invite(user: User, member: Member) -> Bool { member.id != user.id and is_active(member) }

pub fn is_disabled(everyone: Members, person_id: Str) -> Bool {
  everyone.get(person_id)?.disabled == true
}

// A user may put themselves in a meeting, and anyone whose account is active.
pub fn may_include(everyone: Members, user: User, person_id: Str) -> Bool {
  // The claims about booking call this too, so they wouldn't notice if it allowed the wrong people.
  claim result
    == (person_id == user.id
      or (everyone.get(person_id) is some(member) and not (member.disabled or member.invited)))

  person_id == user.id or (everyone.get(person_id) is some(member) and is_active(member))
}

// The user and then their guests, each listed once. Only these people's calendars may be asked.
pub fn attendees(db: State, everyone: Members, user: User, guest_ids: [Text]) -> List<Text> {
  claim succeeds == every id in guest_ids { db.names.has(id) and may_include(everyone, user, id) }

  claim if succeeds {
    every id: Text { result.has(id) == (id == user.id or guest_ids.has(id)) }
  }

  if not guest_ids.all(id => db.names.has(id)) {
    fail calls.not_found("One of those people has no account.")
  }

  if guest_ids.first_where(id => not may_include(everyone, user, id)) is some(id) {
    fail calls.invalid(
      "{isolated(name_of(db, id))} can't be invited, since their account isn't active."
    )
  }

  listed_once(user, guest_ids)
}

pub fn listed_once(user: User, guest_ids: [Text]) -> List<Text> {
  var ids: List<Text> = [user.id]
  for id in guest_ids {
    if not ids.has(id) { ids.push(id) }
  }

  ids
}

// ## Meetings

pub fn meetings(db: State, user: User, ending_after: Int) -> List<(Text, Meeting)> {
  db.meetings_of(user.id, ending_after)
}

// The meetings that the user is in, and that overlap a time.
pub fn meetings_during(db: State, user: User, span: Span) -> List<(Text, Meeting)> {
  claim every (id, saved) in result {
    identical(db.meetings.row(id), some(saved))
      and saved.answers.has(user.id)
      and saved.span.overlaps(span)
  }

  claim every id: Text {
    if db.meetings.row(id) is some(saved)
        and saved.answers.has(user.id)
        and saved.span.overlaps(span) {
      any found in result { found.0 == id }
    }
  }

  // Meetings are indexed by when they end. One that overlaps the span begins before that's over, so
  // it ends less than the longest meeting's length afterward.
  var near = List<(Text, Meeting)>()
  for end in span.start + 1..span.end() + slots.longest {
    invariant every (id, saved) in near { identical(db.meetings.row(id), some(saved)) }
    invariant every id: Text {
      if db.meetings.row(id) is some(saved)
          and saved.answers.has(user.id)
          and span.start < saved.span.end() < end {
        any found in near { found.0 == id }
      }
    }

    near.append(db.meetings_ending_at(user.id, end))
  }

  near.filter(((_, saved)) => saved.answers.has(user.id) and saved.span.overlaps(span))
}

// Someone who's disabled isn't coming, whatever they answered, so this is none for them. That
// someone forced a meeting would tell the others that they're going to miss a deadline.
pub fn shown_answer(everyone: Members, user: User, person_id: Str, answer: Answer) -> Answer? {
  if is_disabled(everyone, person_id) { return none }
  if answer is :forced and person_id != user.id { :accepted } else { answer }
}

// Someone who isn't in a meeting can't tell that it exists.
pub fn attended_meeting(db: State, user: User, id: Str) -> Meeting {
  claim if succeeds { result.answers.has(user.id) }

  if db.meetings.get(id) is some(found) and found.answers.has(user.id) { return found }
  fail calls.not_found("There's no such meeting.")
}

pub fn organized_meeting(db: State, user: User, id: Str) -> Meeting {
  found = attended_meeting(db, user, id)
  if found.organizer_id != user.id {
    fail calls.forbidden("Only its organizer can change this meeting.")
  }

  found
}

// A meeting at which the user is a guest.
pub fn invitation(db: State, user: User, id: Str) -> Meeting {
  found = attended_meeting(db, user, id)
  if found.organizer_id == user.id {
    fail calls.forbidden("You organized this meeting, so move it or cancel it instead.")
  }

  found
}

// ## Series

// The dates that aren't over, earliest first. Someone who isn't in it can't tell that it exists.
pub fn attended_series(
  db: State,
  user: User,
  now: Moment,
  series_id: Str,
) -> List<(Text, Meeting)> {
  found = meetings(db, user, ending_after: slots.slot_at(now))
    .filter(((_, saved)) => saved.series?.id == series_id and saved.answers.has(user.id))
  if found.is_empty() { fail calls.not_found("There's no such series.") }
  found.sorted_by(((_, saved)) => saved.span.start)
}

// The dates of its series that now begin after one that the user is in, including canceled ones.
pub fn later_dates(db: State, user: User, chosen: Meeting) -> List<(Text, Meeting)> {
  if chosen.series is none { fail calls.invalid("That meeting doesn't repeat.") }
  meetings(db, user, ending_after: chosen.span.start)
    .filter(((_, saved)) => saved.follows(chosen) and saved.answers.has(user.id))
}
