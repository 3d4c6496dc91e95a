// Small views of a task, which several screens share.
import ../../share/half_hours { length_text }
import ../../src/my_tasks { ListedTask, Progress }

pub view StatusBadge(task: ListedTask) {
  match task.status {
    :overdue => <span class="badge danger">"Overdue"</span>
    :short => <span class="badge danger">"{length_text(task.progress.unplaced)} short"</span>
    :on_track => <span class="badge success">"On track"</span>
    :done => <span class="badge">"Done"</span>
  }
}

pub fn progress_text(progress: Progress) -> Text {
  parts: [(Int, Str)] = [
    (progress.finished, "finished"),
    (progress.scheduled, "scheduled"),
    (progress.unplaced, "unplaced"),
  ]
  parts.filter(part => part.0 > 0).map(part => "{length_text(part.0)} {part.1}").join(" · ")
}

// The whole bar is the estimate.
pub view ProgressBar(task: ListedTask) {
  <span class="progress color-{task.color}" role="img" aria-label={progress_text(task.progress)}>
    <span class="finished" style.--halves={task.progress.finished}></span>
    <span class="scheduled" style.--halves={task.progress.scheduled}></span>
    <span class="unplaced" style.--halves={task.progress.unplaced}></span>
  </span>
}

// Every press counts, so that two quick ones record an hour.
pub view RecordButton(task: ListedTask) {
  action record() {
    queue if running

    await Server.my_tasks.record(task.id, 1)
  }

  <button
    class="small"
    aria-label="Record 30m on {task.details.title}"
    data-tip="Record half an hour as finished"
    on.click={record()}
  >
    "+30m"
  </button>
}
