// Who may see and do what. Queries and mutations get their rows from these functions, and don't
// test the user themselves.
import server/backend { User }
import server/private_rows { Private }
import ./state { State, Task }
import ./working_time { WorkingTime }

// ## Working time

pub fn hours(db: State, user: User) -> WorkingTime { db.working_time_of(user.id) }

// ## Tasks

// This is the only way to a task's name. It returns none if the task is someone else's.
pub fn own_task(user: User, stored: Private<Task>) -> read Task? {
  from stored

  claim (result is not none) == (stored.owner == user.id)

  stored.read(private_rows.read_as(user.id))
}

// The user's tasks and their ids, in the order in which they're planned.
pub fn tasks(db: State, user: User) -> List<(Text, Task)> {
  var found = List<(Text, Task)>()
  for row in db.tasks.all().under(user.id) {
    stored = row.value()
    if own_task(user, stored) is some(task) { found.push((row.key().1, task)) }
  }

  found.sorted_by(((_, task)) => task.work.due)
}
