// One person's time, as it stands at one moment. A plan is never saved. It's worked out from this
// whenever it's needed, so it can't be out of date.
part in_turn
part proofs/calendars

import ../share/meeting_state { Answer }
import ./access
import ./impact { Impact }
import ./planner { Placement, shortfall, Work }
import ./slots { Slot, Span }
import ./state { State }
import ./working_time { WorkingTime }

// This has no task's name in it, so it's safe to load a colleague's.
pub type Calendar {
  pub readonly working: WorkingTime,
  pub readonly first_open: Slot,

  // The unfinished tasks, earliest deadline first. The two lists are in the same order.
  task_ids: List<Text>,
  work: List<Work>,

  booked: List<Span>,
  free: List<Slot>,  // This goes as far as the last deadline.
}
  claim @task_ids.size == @work.size and @task_ids.all_distinct(id => id)
  claim every i in 1..@work.size { @work[i - 1].due <= @work[i].due }
  claim slots.are_in_order(@free)
  claim every slot in @free { slot >= @first_open }
  claim every slot in @free {
    every span in @booked { not span.covers(slot) }
  }

// It has each of the person's unfinished tasks, under the right id, and no others.
spec fn Calendar.has_tasks_of(self, db: State, person_id: Str) -> Bool {
  (every i, id in @task_ids { access.work_left(db, person_id, id) == some(@work[i]) })
    and every id: Text {
      access.work_left(db, person_id, id) is none or @task_ids.has(id)
    }
}

// From now on, it's booked exactly when a saved meeting takes the person's time.
spec fn Calendar.has_meetings_of(self, db: State, person_id: Str, without: Text?) -> Bool {
  every slot: Int {
    slot < @first_open or is_covered(@booked, slot) == is_in_meeting(db, person_id, slot, without)
  }
}

// From now until the last deadline, its free time is exactly its working time less its meetings.
spec fn Calendar.has_free_time(self) -> Bool {
  last_due = @work.last()?.due else @first_open
  every slot: Slot {
    @free.has(slot)
      == (@first_open <= slot < last_due
        and @working.works_in(slot)
        and not is_covered(@booked, slot))
  }
}

spec fn is_covered(spans: [Span], slot: Int) -> Bool {
  any span in spans { span.start <= slot < span.start + span.length }
}

// This doesn't call `Meeting.books`, so that a slip there can't change the claims too.
pub spec fn is_in_meeting(db: State, person_id: Str, slot: Int, without: Text?) -> Bool {
  any id: Text {
    id != without
      and db.meetings.row(id) is some(saved)
      and not saved.is_canceled
      and saved.answers.get(person_id) is some(:accepted | :forced)
      and saved.span.start <= slot < saved.span.end()
  }
}

// `without` is the id of a meeting to leave out, because it's being moved.
pub fn Calendar.new(db: State, person_id: Str, now: Moment, without: Text? = none) -> Calendar {
  claim identical(result.working, db.working_time_of(person_id))
  claim result.first_open == slots.first_open(now)
  claim result.has_tasks_of(db, person_id)
  claim result.has_meetings_of(db, person_id, without)
  claim result.has_free_time()

  // This lets a proof see that two calendars have their tasks in the same order.
  spec by_deadline = work_by_deadline(db, person_id)
  claim identical(result.task_ids, by_deadline.map(task => task.0))
    and identical(result.work, by_deadline.map(task => task.1))

  (working, first_open) = (db.working_time_of(person_id), slots.first_open(now))
  tasks = work_by_deadline(db, person_id)
  last_due = tasks.last()?.1.due else first_open
  booked = booked_spans(db, person_id, first_open, without)
  Calendar {
    working,
    first_open,
    task_ids: tasks.map(task => task.0),
    work: tasks.map(task => task.1),
    booked,
    free: clear_of(booked, working.slots_between(first_open, last_due)),
  }
}

// The sort is stable, so the older of two tasks with the same deadline goes first.
fn work_by_deadline(db: State, person_id: Str) -> List<(Text, Work)> {
  claim every i in 1..result.size {
    result[i - 1].1.due < result[i].1.due or result[i - 1].0 < result[i].0
  }

  access.unfinished_work(db, person_id).sorted_by(task => task.1.due)
}

fn booked_spans(db: State, person_id: Str, first_open: Slot, without: Text?) -> List<Span> {
  claim every slot: Int {
    slot < first_open or is_covered(result, slot) == is_in_meeting(db, person_id, slot, without)
  }

  upcoming = db.meetings_of(person_id, ending_after: first_open)
  upcoming.filter(((id, it)) => id != without and it.books(person_id)).map(((_, it)) => it.span)
}

fn clear_of(booked: [Span], worked: [Slot]) -> List<Slot> {
  claim every slot: Slot {
    result.has(slot) == (worked.has(slot) and not is_covered(booked, slot))
  }

  claim if slots.are_in_order(worked) { slots.are_in_order(result) }

  var taken = Set<Int>()
  for span in booked {
    for slot in span.start..span.end() { taken.add(slot) }
  }

  worked.filter(slot => not taken.has(slot))
}

// Where each unfinished task's time goes, by the task's id.
pub fn Calendar.plan(self) -> Map<Text, Placement> {
  claim every i, id in @task_ids { result.get(id) == some(planner.lay_out(@work, @free)[i]) }
  claim every i, id in @task_ids {
    result.get(id) is some(it) and it.unplaced == shortfall(@work, @free, i)
  }

  claim every id, _ in result { @task_ids.has(id) }

  var plan = Map<Text, Placement>()
  for i, placement in planner.lay_out(@work, @free) { plan[@task_ids[i]] = placement }
  plan
}

// `tight` means that the time is free, but that the work wouldn't fit around a meeting.
pub type Availability = possible | tight | off_hours | busy

pub fn Calendar.availability(self, span: Span) -> Availability {
  claim (result is :possible)
    == ((every other in @booked { other.end() <= span.start or span.end() <= other.start })
      and @working.works_through(span)
      and impact.fits(span, @work, @free))
  claim if result is :possible | :tight { (result is :possible) == @fits(span) }
  claim result is :busy or (result is :off_hours) == (not @working.works_through(span))
  claim (result is :busy) == any slot in span.start..span.end() { is_covered(@booked, slot) }

  prove every other in @booked {
    if other.overlaps(span) { is_covered(@booked, max(other.start, span.start)) }
  }

  if @booked.any(other => other.overlaps(span)) { return :busy }
  if not @working.works_through(span) { return :off_hours }
  if impact.fits_by_counting(span, @work, @free) { :possible } else { :tight }
}

// The tasks that a meeting would leave further short, by id.
pub fn Calendar.losses(self, span: Span) -> List<(Text, Impact)> {
  claim result.is_empty() == impact.fits(span, @work, @free)
  claim result.is_empty() == @fits(span)

  // It lists just the tasks that lose time, each once and with its own figures.
  spec impacts = impact.of_meeting(span, @work, @free)
  claim every i, id in @task_ids {
    result.has((id, impacts[i])) == (impacts[i].short_after > impacts[i].short_before)
  }

  claim every loss in result {
    any i, id in @task_ids { loss == (id, impacts[i]) }
  }

  claim result.all_distinct(loss => loss.0)

  @losses_among(impact.of_meeting(span, @work, @free))
}

fn Calendar.losses_among(self, impacts: [Impact]) -> List<(Text, Impact)> {
  proved require impacts.size == @task_ids.size
  claim result.is_empty() == every on_task in impacts { not on_task.is_loss() }
  claim every i, id in @task_ids { result.has((id, impacts[i])) == impacts[i].is_loss() }
  claim every loss in result {
    any i, id in @task_ids { loss == (id, impacts[i]) }
  }

  claim result.all_distinct(loss => loss.0)

  var lost = List<(Text, Impact)>()
  for i, on_task in impacts {
    if on_task.is_loss() { lost.push((@task_ids[i], on_task)) }
  }

  lost
}

// ## The words that claims about meetings use

// No task would fall further short if the meeting took its time.
pub spec fn Calendar.fits(self, span: Span) -> Bool {
  opaque
  every i in 0..@work.size {
    shortfall(@work, impact.left_by(span, @free), i) <= shortfall(@work, @free, i)
  }
}

pub spec fn Calendar.is_no_shorter_than(self, earlier: Calendar) -> Bool {
  identical(@task_ids, earlier.task_ids) and every i in 0..@work.size {
    shortfall(@work, @free, i) <= shortfall(earlier.work, earlier.free, i)
  }
}

// The person's saved work can slide aside.
pub spec fn has_room(db: State, person_id: Str, now: Moment, span: Span, without: Text?) -> Bool {
  Calendar(db, person_id, now, without) returns _
    and Calendar(db, person_id, now, without).fits(span)
}

// A change has left none of the person's tasks further short.
pub spec fn is_spared(before: State, after: State, person_id: Str, now: Moment) -> Bool {
  if Calendar(before, person_id, now) returns old_calendar
      and Calendar(after, person_id, now) returns new_calendar {
    new_calendar.is_no_shorter_than(old_calendar)
  }
}

// None of their saved meetings is in the way.
pub spec fn is_clear(db: State, person_id: Str, span: Span, without: Text?) -> Bool {
  opaque
  every slot in span.start..span.end() { not is_in_meeting(db, person_id, slot, without) }
}

// The time is free and in the person's hours, and their work can slide aside.
pub spec fn can_meet(db: State, person_id: Str, now: Moment, span: Span, without: Text?) -> Bool {
  is_clear(db, person_id, span, without)
    and db.working_time_of(person_id).works_through(span)
    and has_room(db, person_id, now, span, without)
}
