// Who may see and do what. Queries and mutations get their rows from these functions, and don't
// test the user themselves.
import calls
import server/backend { User }
import server/members { Member }
import server/private_rows { Private }
import ./meeting { Answer, Meeting }
import ./planner { Work }
import ./state { State, Task }
import ./working_time { WorkingTime }

// ## Working time

pub fn hours(db: State, user: User) -> WorkingTime { db.working_time_of(user.id) }

// ## Tasks

// This is the only way to a task's name. It returns none if the task is someone else's.
pub fn own_task(user: User, stored: Private<Task>) -> read Task? {
  from stored

  claim (result is not none) == (stored.owner == user.id)

  stored.read(private_rows.read_as(user.id))
}

// The user's tasks and their ids, in the order in which they're planned.
pub fn tasks(db: State, user: User) -> List<(Text, Task)> {
  var found = List<(Text, Task)>()
  for row in db.tasks.all().under(user.id) {
    stored = row.value()
    if own_task(user, stored) is some(task) { found.push((row.key().1, task)) }
  }

  found.sorted_by(((_, task)) => task.work.due)
}

pub spec fn title_of(db: State, user: User, id: Str) -> Text? {
  stored = try db.tasks.row((user.id, id))
  own_task(user, stored)?.title
}

pub fn task(db: State, user: User, id: Str) -> Task {
  if db.tasks.get((user.id, id)) is some(stored) and own_task(user, stored) is some(found) {
    return found
  }

  fail calls.not_found("That task has been deleted.")
}

// Deciding on a meeting takes the size and the deadline of each guest's tasks, and nothing more.
pub fn work_in(stored: Private<Task>) -> Work {
  stored.read(private_rows.read_as(stored.owner))?.work else panic("its owner can read a row")
}

// What's saved about one of a person's tasks, or none if it's finished or there's no such task.
pub spec fn work_left(db: State, person_id: Str, id: Str) -> Work? {
  work = work_in(try db.tasks.row((person_id, id)))
  if work.finished < work.estimate { work } else { none }
}

// A person's unfinished work by task id, oldest first.
pub fn unfinished_work(db: State, person_id: Str) -> List<(Text, Work)> {
  claim every (id, work) in result { work_left(db, person_id, id) == some(work) }
  claim every id: Text {
    work_left(db, person_id, id) is none or any found in result { found.0 == id }
  }

  claim result.all_distinct(found => found.0)

  rows = db.tasks.all().under(person_id).to_list()
  prove every row in rows { row.0.0 == person_id }
  prove every j in 0..rows.size {
    every i in 0..j { rows[i].0 != rows[j].0 }
  }

  all_work = rows.map(((key, stored)) => (key.1, work_in(stored)))
  prove all_work.all_distinct(found => found.0)
  all_work.filter(((_, work)) => work.remaining() > 0)
}

// ## Colleagues

pub fn may_invite(user: User, member: Member) -> Bool {
  member.id != user.id and not member.disabled and not member.invited
}

// The user and then their guests, each listed once.
pub fn attendees(db: State, user: User, guest_ids: [Text]) -> List<Text> {
  claim succeeds == every id in guest_ids { db.names.has(id) }
  claim if succeeds {
    every id: Text { result.has(id) == (id == user.id or guest_ids.has(id)) }
  }

  var ids: List<Text> = [user.id]
  for id in guest_ids {
    if not db.names.has(id) { fail calls.not_found("One of those people has no account.") }
    if not ids.has(id) { ids.push(id) }
  }

  ids
}

// ## Meetings

pub fn meetings(db: State, user: User, ending_after: Int) -> List<(Text, Meeting)> {
  db.meetings_of(user.id, ending_after)
}

// That someone forced a meeting would tell the others that they're going to miss a deadline.
pub fn shown_answer(user: User, person_id: Str, answer: Answer) -> Answer {
  if answer is :forced and person_id != user.id { :accepted } else { answer }
}

// Someone who isn't in a meeting can't tell that it exists.
pub fn attended_meeting(db: State, user: User, id: Str) -> Meeting {
  claim if succeeds { result.answers.has(user.id) }

  if db.meetings.get(id) is some(found) and found.answers.has(user.id) { return found }
  fail calls.not_found("There's no such meeting.")
}

pub fn organized_meeting(db: State, user: User, id: Str) -> Meeting {
  found = attended_meeting(db, user, id)
  if found.organizer_id != user.id {
    fail calls.forbidden("Only its organizer can change this meeting.")
  }

  found
}

// A meeting at which the user is a guest.
pub fn invitation(db: State, user: User, id: Str) -> Meeting {
  found = attended_meeting(db, user, id)
  if found.organizer_id == user.id {
    fail calls.forbidden("You organized this meeting, so move it or cancel it instead.")
  }

  found
}
