// The dialogs that add a task and edit one.
import calls
import editing { Draft }
import widgets/dialog
import ../../share/direction { quoted }
import ../../share/wall_time { Minute }
import ../../src/my_tasks { Details, ListedTask, OwnTask }
import ./layout { Field }
import ./task_parts { progress_text, ProgressBar }
import ./time_select { TimeSelect }
import ./wording { turn_text }

// The last time at which a half hour begins that isn't after 5 PM.
fn usual_due(first_minute: Minute) -> Minute { 17 * 60 - (17 * 60 - first_minute).floor_mod(30) }

pub view NewTaskDialog(first_minute: Minute, on.close) {
  var draft =
    Draft<Details>.blank().preset((edit new) => new.due.minute.set(usual_due(first_minute)))

  <dialog.Dialog aria-label="New task" on.close={on.close()}>
    <form
      edits={edit @draft}
      key={1}
      on.submit={
        _ = await Server.my_tasks.add(form)
        on.close()
      }
    >
      <h2>"New task"</h2>
      <Field
        label="Title"
        value={edit @draft.title}
        placeholder="Only you will see this"
        required
        autofocus
      />
      <Field
        label="Hours needed"
        value={edit @draft.estimate}
        inputmode="decimal"
        placeholder="Such as 2.5"
        required
      />
      <DeadlineFields details={edit @draft} first_minute={first_minute}/>
      <footer>
        <button type="button" on.click={on.close()}>"Cancel"</button>
        <button class="primary">"Plan it"</button>
      </footer>
    </form>
  </dialog.Dialog>
}

pub view EditTaskDialog(task: ListedTask, first_minute: Minute, on.close) {
  var draft = Draft.of(task.details)

  <dialog.Dialog aria-label="Edit task" on.close={on.close()}>
    <form
      edits={edit @draft}
      key={task.id}
      on.submit={
        await Server.my_tasks.update(task.id, form)
        await on.close()
      }
    >
      <hgroup><h2>"Edit task"</h2><p>{progress_text(task.progress)}</p></hgroup>
      <ProgressBar task={task}/>
      <Field label="Title" value={edit @draft.title} required/>
      <div class="field-pair">
        <Field label="Hours needed" value={edit @draft.estimate} inputmode="decimal" required/>
        <Field label="Hours finished" value={edit @draft.finished} inputmode="decimal" required/>
      </div>
      <DeadlineFields details={edit @draft} first_minute={first_minute}/>
      if task.due_turn is not :only_time and @draft.due.value() == task.details.due {
        due_at = turn_text(task.details.due.minute, task.due_turn)
        <p class="muted">"The clocks show that time twice. It's due at {due_at}."</p>
      }
      <footer>
        <DeleteButton task={OwnTask { id: task.id, details: task.details }}/>
        <button type="button" on.click={on.close()}>"Cancel"</button>
        <button class="primary">"Save"</button>
      </footer>
    </form>
  </dialog.Dialog>
}

view DeadlineFields(edit details: Draft<Details>, first_minute: Minute) {
  <div class="field-pair">
    <Field label="Due on" type="date" value={edit @details.due.date} required/>
    <label>
      "Due at" <TimeSelect minute={edit @details.due.minute} first_minute={first_minute}/>
    </label>
  </div>
}

view DeleteButton(task: OwnTask) {
  live decision = calls.deciding_on(task)

  <button
    type="button"
    class="ghost danger apart"
    on.click={
      if await dialog.confirm(
        "Delete {quoted(task.details.title)}?",
        accept: "Delete",
        is_destructive: true,
      ) {
        await Server.my_tasks.delete(@decision.seen)
      }
    }
  >
    "Delete task"
  </button>
}
