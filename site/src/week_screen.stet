// The first screen: a person's week, beside the tasks that are laid into it.
import icons { Icon }
import time { Date }
import ../../share/half_hours { length_text }
import ../../src/my_hours
import ../../src/my_tasks { ListedTask }
import ../../src/my_week { Kind, Week }
import ./meeting_card { MeetingDialog }
import ./shell { Shell }
import ./task_dialogs { EditTaskDialog, NewTaskDialog }
import ./task_parts { progress_text, ProgressBar, RecordButton, StatusBadge }
import ./week_grid { WeekGrid }
import ./week_stepper { week_text, WeekStepper }
import ./wording { when_text }

view WeekScreen(edit week: Date? = none) at "/" in Shell {
  live shown = await Server.my_week.get(@week)
  live hours = await Server.my_hours.get()
  var is_adding = false
  var open_id: Text? = none  // This is a task's or a meeting's.

  <title>"Your week"</title>
  <main class="week">
    <header class="row">
      <h1>{week_text(@shown.monday)}</h1>
      <WeekStepper monday={@shown.monday} week={edit @week}/>
      <Totals week={@shown}/>
    </header>
    <WeekGrid week={@shown} on.open={@open_id = value}/>
    <aside>
      <div class="row">
        <h2>"Deadlines"</h2>
        <button class="primary end" on.click={@is_adding = true}>
          <Icon name={icons.plus}/>"Add task"
        </button>
      </div>
      <TaskList tasks={@shown.tasks} on.open={@open_id = value}/>
      <small>"Times are in " <a href="/hours">{@shown.zone_name}</a> "."</small>
    </aside>
  </main>
  if @is_adding {
    <NewTaskDialog first_minute={@hours.first_minute} on.close={@is_adding = false}/>
  }
  if @shown.tasks.first_where(it => it.id == @open_id) is some(task) {
    <EditTaskDialog task={task} first_minute={@hours.first_minute} on.close={@open_id = none}/>
  }
  if @shown.meetings.first_where(it => it.id == @open_id) is some(meeting) {
    <MeetingDialog meeting={meeting} on.close={@open_id = none}/>
  }
}

fn total_of(week: Week, kind: Kind) -> Int {
  week.days.flat_map(day => day.entries).filter(it => it.kind == kind).sum(it => it.stretch.length)
}

view Totals(week: Week) {
  <p class="totals end">
    <span><b>{length_text(total_of(week, :focus))}</b> " of focus"</span>
    <span><b>{length_text(total_of(week, :meeting))}</b> " of meetings"</span>
    <span><b>{length_text(week.days.sum(day => day.spare))}</b> " to spare"</span>
  </p>
}

view TaskList(tasks: [ListedTask], on.open: Text) {
  live unplaced = tasks.sum(task => Int(task.progress.unplaced))

  if tasks.is_empty() {
    <p class="empty">
      "Add a task with its hours and its deadline. It's laid into your week, and meetings have to fit around it."
    </p>
  }
  if @unplaced > 0 {
    <p class="alert danger">
      "{length_text(@unplaced)} of your work has no room before its deadline."
    </p>
  }
  <ul class="tasks" tabindex="-1">
    for task in tasks {
      <li>
        <div class="line">
          <button
            class="plain title"
            aria-label="Edit {task.details.title}"
            on.click={on.open(task.id)}
          >
            {task.details.title}
          </button>
          <RecordButton task={task}/>
        </div>
        <div class="line">
          <small>"Due {when_text(task.details.due, task.due_turn)}"</small>
          if task.status is not :on_track { <StatusBadge task={task}/> }
        </div>
        <ProgressBar task={task}/>
        <small class="figures">{progress_text(task.progress)}</small>
      </li>
    }
  </ul>
}
