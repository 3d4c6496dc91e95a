// Gives people tasks and hours, and reads what's planned for them.
import calls { Edit }
import server/scenarios { TestClient }
import ../../share/half_hours { Hours }
import ../../share/wall_time { WallTime }
import ../my_hours
import ../my_tasks { Details, Progress }
import ../working_time { Routine, TimeOff }
import ./times { day_of, wall_on }

// A scene begins just after 09:00, so its Monday has 2.5 hours left before lunch, and 4 after.
pub fn add_task(owner: TestClient, title: Str, estimate: Hours, due: WallTime) -> Text {
  owner.send(Server.my_tasks.add(Details { title, estimate, due }))
}

// `play_in_january` starts 105 working hours before this is due.
pub fn add_report(owner: TestClient, estimate: Hours) -> Text {
  add_task(owner, "Report", estimate, wall_on("2027-01-29", 17 * 60))
}

pub fn set_estimate(owner: TestClient, estimate: Hours) {
  task = owner.send(Server.my_tasks.list())[0]
  change = Edit.of(task.details, Details { ..task.details, estimate })
  _ = owner.send(Server.my_tasks.update(task.id, change))
}

// Each task's finished, scheduled and unplaced half hours.
pub fn figures(owner: TestClient) -> List<Text> {
  owner.send(Server.my_tasks.list()).map(task => {
    Progress { finished, scheduled, unplaced, .. } = task.progress
    "{task.details.title} {finished}/{scheduled}/{unplaced}"
  })
}

pub fn set_zone(person: TestClient, zone_name: Str) {
  routine = person.send(Server.my_hours.get()).routine
  changed = Routine { ..routine, zone_name }
  _ = person.send(Server.my_hours.set_routine(Edit.of(routine, changed)))
}

pub fn take_off(person: TestClient, first: Str, last: Str) {
  person.send(Server.my_hours.add_time_off(TimeOff { first: day_of(first), last: day_of(last) }))
}
