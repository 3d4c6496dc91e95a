// A person's own tasks.
import calls { Edit, Seen }
import zone { Zone }
import server/backend { Now, Tx, User }
import server/private_rows { Private }
import ../share/half_hours { Halves, halves_in, Hours, hours_in, length_text }
import ../share/wall_time { WallTime }
import ./access
import ./calendars { Calendar }
import ./planner { Placement, Work }
import ./slots { Slot }
import ./state { Color, State, Task, Title }
import ./zones { Turn }

// What a person types.
pub data Details { title: Title, estimate: Hours, finished: Hours = 0, due: WallTime }

pub data OwnTask { key id: Text, details: Details }

pub data Progress { estimate: Halves, finished: Halves, scheduled: Halves, unplaced: Halves }
  where finished + scheduled + unplaced == estimate

pub type Status = overdue | short | on_track | done

pub data ListedTask {
  key id: Text,
  details: Details,
  due_turn: Turn,
  color: Color,
  progress: Progress,
  status: Status,
}

// Lists the earliest deadline first.
export query list(user: User, db: State, now: Now) -> List<ListedTask> {
  describe_all(db, user, now)
}

pub fn describe_all(db: State, user: User, now: Moment) -> List<ListedTask> {
  calendar = Calendar(db, user.id, now)
  (plan, in_zone) = (calendar.plan(), calendar.working.zone())
  access.tasks(db, user).map(((id, task)) => {
    progress = progress_of(task.work, plan.get(id) else Placement { pieces: [], unplaced: 0 })
    status = status_of(progress, is_late: slots.start_of(task.work.due) <= now)
    ListedTask {
      id,
      details: details_of(task, in_zone),
      due_turn: zones.turn_of(in_zone, task.work.due),
      color: task.color,
      progress,
      status,
    }
  })
}

fn progress_of(work: Work, placement: Placement) -> Progress {
  Work { estimate, finished, .. } = work
  Progress { estimate, finished, scheduled: placement.pieces.size, unplaced: placement.unplaced }
}

fn status_of(progress: Progress, is_late: Bool) -> Status {
  if progress.finished == progress.estimate { return :done }
  if is_late { return :overdue }
  if progress.unplaced > 0 { :short } else { :on_track }
}

fn details_of(task: Task, in_zone: Zone) -> Details {
  Details {
    title: task.title,
    estimate: hours_in(task.work.estimate),
    finished: hours_in(task.work.finished),
    due: zones.ending_at(in_zone, task.work.due),
  }
}

// A task is saved even if it doesn't fit, since the work is there either way.
export mutation add(user: User, edit db: State, edit tx: Tx, details: Details) -> Text {
  due = deadline(access.hours(db, user).zone(), details.due, tx.now)
  task = Task { title: details.title, color: rarest_color(db, user), work: work_of(details, due) }
  id = tx.new_id()
  db.tasks.insert((user.id, id), Private(user.id, task))
  id
}

export mutation update(
  user: User,
  edit db: State,
  now: Now,
  id: Text,
  change: Edit<Details>,
) -> Details {
  (task, in_zone) = (access.task(db, user, id), access.hours(db, user).zone())
  saved = details_of(task, in_zone)
  details = change.over(saved)

  // An overdue task can be edited without being given a new deadline.
  due = if details.due == saved.due { task.work.due } else { deadline(in_zone, details.due, now) }
  edited = Task { ..task, title: details.title, work: work_of(details, due) }
  db.tasks.put((user.id, id), Private(user.id, edited))
  details_of(edited, in_zone)
}

// Adds to the time that's finished.
export mutation record(user: User, edit db: State, id: Text, halves: Halves) {
  task = access.task(db, user, id)
  left = task.work.remaining()
  if left == 0 { fail calls.invalid("That task is already finished.") }
  if halves > left {
    fail calls.invalid("That task has only {length_text(left)} left.")
  }

  work = Work { ..task.work, finished: task.work.finished + halves }
  db.tasks.put((user.id, id), Private(user.id, Task { ..task, work }))
}

export mutation delete(user: User, edit db: State, seen: Seen<OwnTask>) {
  id = seen.value.id
  details = details_of(access.task(db, user, id), access.hours(db, user).zone())
  seen.check_unchanged(OwnTask { id, details })
  db.tasks.remove((user.id, id))
}

fn deadline(in_zone: Zone, typed: WallTime, now: Moment) -> Slot {
  due = zones.slot_at(in_zone, typed)
  if slots.start_of(due) <= now { fail calls.invalid("That deadline has already passed.") }
  if due > slots.first_open(now) + slots.horizon {
    fail calls.invalid("Choose a deadline in the next two years.")
  }

  due
}

fn work_of(details: Details, due: Slot) -> Work {
  (estimate, finished) = (halves_in(details.estimate), halves_in(details.finished))
  if estimate == 0 { fail calls.invalid("A task needs at least half an hour.") }
  if finished > estimate {
    fail calls.invalid("You can't have finished more hours than the task needs.")
  }

  Work { estimate, finished, due }
}

// Tasks that are on the calendar together should look different, for as long as colors last.
fn rarest_color(db: State, user: User) -> Color {
  unfinished = access.tasks(db, user).filter(((_, task)) => task.work.remaining() > 0)
  colors: [Color] = [1, 2, 3, 4, 5, 6]
  colors.min_by(color => unfinished.count(((_, task)) => task.color == color)) else 1
}
