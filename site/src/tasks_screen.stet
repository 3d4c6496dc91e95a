// A table of a person's own tasks, with where each one's time has gone.
import fields
import icons { Icon }
import extra/data_table { column }
import widgets/tabs
import ../../share/half_hours { length_text }
import ../../src/my_hours
import ../../src/my_tasks { ListedTask }
import ./shell { Shell }
import ./task_dialogs { EditTaskDialog, NewTaskDialog }
import ./task_parts { ProgressBar, RecordButton, StatusBadge }
import ./wording { when_text }

view TasksScreen(edit done: Bool = false) at "/tasks" in Shell {
  live listed = await Server.my_tasks.list()
  live hours = await Server.my_hours.get()
  var is_adding = false
  var edited_id: Text? = none

  <title>"Tasks"</title>
  <main class="flow">
    <header>
      <hgroup>
        <h1>"Tasks"</h1><p>"The earliest deadline is planned first. Only you can see these."</p>
      </hgroup>
      <button class="primary" on.click={@is_adding = true}>
        <Icon name={icons.plus}/>"Add task"
      </button>
    </header>
    <tabs.Tabs
      id="tasks"
      aria-label="Which tasks"
      items={[false, true]}
      selected={@done}
      on.select={@done = value}
    >
      view label(is_done) {
        if is_done { "Completed" } else { "To do" }
      }
    </tabs.Tabs>
    <tabs.Panel id="tasks" class="stack">
      <TaskTable
        tasks={@listed.filter(task => (task.status is :done) == @done)}
        on.open={@edited_id = value}
      />
    </tabs.Panel>
  </main>
  if @is_adding {
    <NewTaskDialog first_minute={@hours.first_minute} on.close={@is_adding = false}/>
  }
  if @listed.first_where(task => task.id == @edited_id) is some(task) {
    <EditTaskDialog task={task} first_minute={@hours.first_minute} on.close={@edited_id = none}/>
  }
}

// The server lists tasks by deadline, so `due` is a task's place in that list.
data TaskRow { due: Int, task: ListedTask }

TaskRow is fields.Fields

view TaskTable(tasks: List<ListedTask>, on.open: Text) {
  live columns = [
    column("task.details.title", "Task", cell_class: "wrap"),
    column("due", "Due"),
    column("task.progress.finished", "Finished"),
    column("task.progress.scheduled", "Scheduled"),
    column("task.progress.unplaced", "Unplaced"),
    column("task.progress.estimate", "Estimate"),
    column("task.status", "Status"),
    data_table.actions_column("Actions", width: 170),
  ]
  live rows = List.filled_by(tasks.size, i => TaskRow { due: i, task: tasks[i] })
  live table = data_table.table(@rows, row => row.task.id, @columns, default_sort: "due")

  <data_table.Table table={@table} label="Your tasks" empty="There are no tasks here yet.">
    view cell(row, field) {
      <TaskCell task={row.task} field={field} on.open={on.open(row.task.id)}/>
    }
  </data_table.Table>
  if not tasks.is_empty() { <data_table.Footer table={@table}/> }
}

view TaskCell(task: ListedTask, field: Str, on.open) {
  match field {
    "task.details.title" => <div class="task-title">
      {task.details.title}<ProgressBar task={task}/>
    </div>
    "due" => "{when_text(task.details.due, task.due_turn)}"
    "task.progress.finished" => "{length_text(task.progress.finished)}"
    "task.progress.scheduled" => "{length_text(task.progress.scheduled)}"
    "task.progress.unplaced" => "{length_text(task.progress.unplaced)}"
    "task.progress.estimate" => <strong>{length_text(task.progress.estimate)}</strong>
    "task.status" => <StatusBadge task={task}/>
    else => <TaskButtons task={task} on.open={on.open()}/>
  }
}

view TaskButtons(task: ListedTask, on.open) {
  live left = task.progress.estimate - task.progress.finished

  <div class="task-buttons">
    if @left > 0 {
      <RecordButton task={task}/>
      <button
        class="ghost icon small"
        aria-label="Finish {task.details.title}"
        data-tip="Record the rest as finished"
        on.click={await Server.my_tasks.record(task.id, @left)}
      >
        <Icon name={icons.check}/>
      </button>
    }
    <button
      class="ghost icon small"
      aria-label="Edit {task.details.title}"
      data-tip="Edit"
      on.click={on.open()}
    >
      <Icon name={icons.pencil}/>
    </button>
  </div>
}
