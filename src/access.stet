// Who may see and do what. Queries and mutations get their rows from these functions, and don't
// test the user themselves.
import calls
import server/backend { User }
import server/private_rows { Private }
import ./planner { Work }
import ./state { State, Task }
import ./working_time { WorkingTime }

// ## Working time

pub fn hours(db: State, user: User) -> WorkingTime { db.working_time_of(user.id) }

// ## Tasks

// This is the only way to a task's name. It returns none if the task is someone else's.
pub fn own_task(user: User, stored: Private<Task>) -> read Task? {
  from stored

  claim (result is not none) == (stored.owner == user.id)

  stored.read(private_rows.read_as(user.id))
}

// The user's tasks and their ids, in the order in which they're planned.
pub fn tasks(db: State, user: User) -> List<(Text, Task)> {
  var found = List<(Text, Task)>()
  for row in db.tasks.all().under(user.id) {
    stored = row.value()
    if own_task(user, stored) is some(task) { found.push((row.key().1, task)) }
  }

  found.sorted_by(((_, task)) => task.work.due)
}

pub fn task(db: State, user: User, id: Str) -> Task {
  if db.tasks.get((user.id, id)) is some(stored) and own_task(user, stored) is some(found) {
    return found
  }

  fail calls.not_found("That task has been deleted.")
}

// Deciding on a meeting takes the size and the deadline of each guest's tasks, and nothing more.
pub fn work_in(stored: Private<Task>) -> Work {
  stored.read(private_rows.read_as(stored.owner))?.work else panic("its owner can read a row")
}

// A person's unfinished work by task id, oldest first.
pub fn unfinished_work(db: State, person_id: Str) -> List<(Text, Work)> {
  all_work = db.tasks.all().under(person_id).map(row => (row.key().1, work_in(row.value())))
  all_work.filter(((_, work)) => work.remaining() > 0)
}
