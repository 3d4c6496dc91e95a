// One person's time, as it stands at one moment. A plan is never saved. It's worked out from this
// whenever it's needed, so it can't be out of date.
import ./access
import ./planner { Placement, Work }
import ./slots { Slot }
import ./state { State }
import ./working_time { WorkingTime }

// This has no task's name in it, so it's safe to load a colleague's.
pub type Calendar {
  pub readonly working: WorkingTime,
  pub readonly first_open: Slot,

  // The unfinished tasks, earliest deadline first. The two lists are in the same order.
  task_ids: List<Text>,
  work: List<Work>,

  free: List<Slot>,  // This goes as far as the last deadline.
}
  claim @task_ids.size == @work.size
  claim every i in 1..@work.size { @work[i - 1].due <= @work[i].due }
  claim every i in 1..@free.size { @free[i - 1] < @free[i] }
  claim every slot in @free { slot >= @first_open }

pub fn Calendar.new(db: State, person_id: Str, now: Moment) -> Calendar {
  (working, first_open) = (db.working_time_of(person_id), slots.first_open(now))

  // The sort is stable, so the older of two tasks with the same deadline goes first.
  tasks = access.unfinished_work(db, person_id).sorted_by(task => task.1.due)
  last_due = tasks.last()?.1.due else first_open
  Calendar {
    working,
    first_open,
    task_ids: tasks.map(task => task.0),
    work: tasks.map(task => task.1),
    free: working.slots_between(first_open, last_due),
  }
}

// Where each unfinished task's time goes, by the task's id.
pub fn Calendar.plan(self) -> Map<Text, Placement> {
  var plan = Map<Text, Placement>()
  for i, placement in planner.lay_out(@work, @free) { plan[@task_ids[i]] = placement }
  plan
}
