// Draws a week as columns of blocks. On a phone, its styles turn those into a list for each day.
import icons { Icon }
import locale
import ../../share/direction { isolated }
import ../../share/wall_time { minutes_in_a_day }
import ../../src/my_tasks { ListedTask }
import ../../src/my_week { Day, Stretch, Week }
import ./week_blocks { Block }
import ./wording { clock_text, day_in_week_text, turn_text }

pub view WeekGrid(week: Week, on.open: Text) {
  live hours = hours_in_use(week)

  <div class="calendar" style.--first={@hours.0 * 60} style.--last={@hours.1 * 60}>
    <div class="hours" aria-hidden="true">
      for hour in @hours.0..@hours.1 { <span>{clock_text(hour * 60)}</span> }
    </div>
    for day in week.days if is_worth_showing(week, day) {
      <DayColumn week={week} day={day} on.open={on.open(value)}/>
    }
  </div>
}

fn hours_in_use(week: Week) -> (Int, Int) {
  stretches = week.days.flat_map(day => day.working + day.entries.map(it => it.stretch))
  first = stretches.map(it => Int(it.start)).min() else (9 * 60)
  last = stretches.map(it => it.start + it.length * 30).max() else (17 * 60)
  (first / 60, min(last, minutes_in_a_day).ceil_div(60))
}

fn due_on(week: Week, day: Day) -> List<ListedTask> {
  week.tasks.filter(task => task.details.due.date == day.date)
}

// An empty weekend is left out, to give the other days more room.
fn is_worth_showing(week: Week, day: Day) -> Bool {
  is_empty = day.working.is_empty() and day.entries.is_empty() and due_on(week, day).is_empty()
  day.date.weekday() <= 5 or day.date == week.now.date or not is_empty
}

// Requests may share a time, so each takes the first lane that's free when it begins. This returns
// a lane for each of the day's entries, which are in order.
fn lanes_of(day: Day) -> List<Int> {
  var lanes = List.filled(day.entries.size, 0), free_from = List<Int>()
  for i, entry in day.entries {
    if entry.kind is not :request { continue }
    lanes[i] = free_from.find_where(slot => slot <= entry.stretch.first) else free_from.size
    end = entry.stretch.first + entry.stretch.length
    if lanes[i] == free_from.size { free_from.push(end) } else { free_from[lanes[i]] = end }
  }

  lanes
}

view DayColumn(week: Week, day: Day, on.open: Text) {
  live lanes = lanes_of(day)
  live lane_count = (@lanes.max() else 0) + 1

  <div
    class="day"
    class.today={day.date == week.now.date}
    class.past={day.date < week.now.date}
    role="group"
    aria-label={day_in_week_text(day.date)}
  >
    <div class="heading">
      <h3>"{locale.date(day.date, :short_weekday)} " <b>{day.date.day}</b></h3>
      if day.is_off { <span class="badge">"Time off"</span> }
      for task in due_on(week, day) { <Deadline task={task} on.open={on.open(task.id)}/> }
    </div>
    <div class="track">
      for i, stretch in day.working key i {
        <Placed class="working" stretch={stretch}></Placed>
      }
      // A block's key is its task and its turn in the day, so that it slides when its time changes.
      for i, entry in day.entries
          key "{entry.id} {day.entries[..i].count(it => it.id == entry.id)}" {
        <Placed
          class="entry {entry.kind.name} {entry.stretch.turn.name}"
          stretch={entry.stretch}
          style.--lane={@lanes[i]}
          style.--lanes={@lane_count}
        >
          <Block week={week} entry={entry} on.open={on.open(entry.id)}/>
        </Placed>
      }
      if day.date == week.now.date { <div class="now" style.--start={week.now.minute}></div> }
      if day.entries.is_empty() { <small class="nothing">"Nothing planned"</small> }
    </div>
  </div>
}

view Placed(stretch: Stretch, children: view(), ...div) {
  <div style.--start={stretch.start} style.--length={stretch.length} ...>children()</div>
}

view Deadline(task: ListedTask, on.open) {
  live description =
    "{isolated(task.details.title)} is due at {turn_text(task.details.due.minute, task.due_turn)}"

  <button
    class="plain deadline color-{task.color}"
    class.missed={task.progress.unplaced > 0}
    aria-label={@description}
    data-tip={@description}
    on.click={on.open()}
  >
    <Icon name={if task.progress.unplaced > 0 { icons.triangle_alert } else { icons.flag }}/>
    <span>{task.details.title}</span>
  </button>
}
