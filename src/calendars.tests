// Three colleagues take generated steps, and the brief's promises are checked after each one
// against what their own screens would show.
import calls { Seen }
import random
import server/private_rows { Private }
import server/scenarios { TestClient, wait }
import ../share/half_hours { hours_in }
import ./account { joined }
import ./helpers/meetings { ask, decline, moving, terms_for }
import ./helpers/planning { add_task }
import ./helpers/times { utc, wall }
import ./main { play }
import ./my_meetings
import ./my_tasks
import ./my_week
import ./planner { work }
import ./state { Task }
import ./working_time
import ./zones

const names: [Str] = ["ann", "bo", "cy"]

type Person = Int where 0 <= it <= 2
type Amount = Int where 1 <= it <= 4

// Everything falls on Monday, so that tasks and meetings compete.
type MondaySlot = Int where 0 <= it <= 15

type Action = add_task | ask_for_meeting | force | decline | move | let_time_pass
data Step { action: Action, actor: Person, guest: Person, slot: MondaySlot, amount: Amount }

fn take_step(actor: TestClient, step: Step) {
  span = Span { start: utc(1, "09:30") + step.slot, length: step.amount }
  latest_id = actor.send(Server.my_meetings.upcoming()).max_by(it => it.id[..])?.id
  match (step.action, latest_id) {
    (:add_task, _) => {
      due = zones.start_of(working_time.usual("UTC").zone(), span.end())
      _ = add_task(actor, "Task", hours_in(step.amount * 2), due)
    }
    (:ask_for_meeting, _) if step.guest != step.actor => _ = ask(actor, [names[step.guest]], span)
    (:force, some(id)) => actor.send(Server.my_meetings.accept(terms_for(actor, id)))
    (:decline, some(id)) => decline(actor, id)
    (:move, some(id)) => actor.send(moving(id, span))
    (:let_time_pass, _) => wait(20m)
    else => {}
  }
}

fn unplaced(person: TestClient) -> List<Int> {
  person.send(Server.my_tasks.list()).map(task => Int(task.progress.unplaced))
}

fn check_week(person: TestClient) {
  week = person.send(Server.my_week.get(none))
  entries = week.days[0].entries.filter(it => it.kind is not :request)
  for i in 1..entries.size {
    earlier = entries[i - 1].stretch
    expect earlier.start + earlier.length * 30 <= entries[i].stretch.start
  }

  for task in week.tasks {
    drawn = entries.filter(it => it.id == task.id).sum(it => it.stretch.length)
    expect task.progress.finished + drawn + task.progress.unplaced == task.progress.estimate
  }
}

test "no meeting costs a task any time, unless its owner forces it" (seed: u32) with scenarios {
  set_time_limit(5m)
  play(() => {
    people = names.map(name => joined(name))

    // Each begins with an hour to spare, so that few meetings fit.
    for person in people { _ = add_task(person, "Report", 5.5, wall(1, "17:00")) }
    var rng = random.new(seed)
    for _ in 0..40 {
      step = Step {
        action: Action.all[rng.below(6)],
        actor: rng.below(3),
        guest: rng.below(3),
        slot: rng.below(16),
        amount: 1 + rng.below(4),
      }

      before = people.map(unplaced)
      take_step(people[step.actor], step) catch refusal {
        expect refusal.kind is :invalid | :forbidden or refusal.code == "changed_elsewhere"
      }

      for i, person in people {
        check_week(person)
        is_own_doing = i == step.actor and step.action is :add_task | :force
        if is_own_doing or step.action is :let_time_pass { continue }
        for position, short in unplaced(person) { expect short <= before[i][position] }
      }
    }
  })
}

// ## Several dates

// Ann has this many half hours to spare until Wednesday ends.
fn sparing(halves: Int) -> Calendar {
  var db = State {}
  task = Task { title: "Report", color: 1, work: work(3 * 14 - halves, utc(3, "17:00")) }
  db.tasks.put(("ann", "1"), Private("ann", task))
  Calendar(db, "ann", slots.start_of(utc(1, "08:00")))
}

fn daily_at(clock: Str) -> List<Span> {
  List.filled_by(4, i => Span { start: utc(1 + i, clock), length: 2 })
}

fn told(replies: Replies) -> Text {
  losses = replies.losses().map(((_, it)) => "{it.short_before} to {it.short_after} short")
  (replies.dates.map(it => "{it.availability.name} {it.answer.name}") + losses).join(", ")
}

test "dates that each fit alone are only taken while they fit together" {
  expect daily_at("10:00").all(span => sparing(5).availability(span) is :possible)
  expect told(sparing(5).answer_in_turn(daily_at("10:00"), is_own_choice: false))
    == "possible accepted, possible accepted, tight waiting, possible accepted"
}

test "an owner forces just the dates that don't fit, and their costs add up" {
  expect told(sparing(3).answer_in_turn(daily_at("10:00"), is_own_choice: true))
    == "possible accepted, tight forced, tight forced, possible accepted, 0 to 3 short"
}

test "only its owner takes a date that runs past their hours, and it can still cost work" {
  dates = daily_at("16:30")[..2]
  expect told(sparing(1).answer_in_turn(dates, is_own_choice: false))
    == "off_hours waiting, off_hours waiting"
  expect told(sparing(1).answer_in_turn(dates, is_own_choice: true))
    == "off_hours accepted, off_hours forced, 0 to 1 short"
}

test "a date that overlaps one that was taken is never taken too" {
  dates = [daily_at("10:00")[0], daily_at("10:30")[0]]
  expect told(sparing(9).answer_in_turn(dates, is_own_choice: each(false, true)))
    == "possible accepted, busy waiting"
}
