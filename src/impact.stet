// What a meeting would do to one person's work. This is what decides whether it's accepted.
import ../share/half_hours { Halves }
import ./planner { lay_out, placed, room, room_before, shortfall, Work }
import ./slots { Slot, Span }

// How much of one task is unplaced without the meeting, and how much with it.
pub data Impact { short_before: Halves, short_after: Halves }

pub fn Impact.is_loss(self) -> Bool { @short_after > @short_before }

fn outside(span: Span, free: [Slot]) -> List<Slot> {
  // The claims below call this too, so they wouldn't notice if it took away too much.
  claim every slot in free {
    result.has(slot) or span.start <= slot < span.start + span.length
  }

  claim identical(result, left_by(span, free))

  free.filter(slot => not span.covers(slot))
}

// The free time that a meeting leaves.
pub spec fn left_by(span: Span, free: [Slot]) -> [Slot] {
  claim if slots.are_in_order(free) { slots.are_in_order(result) }

  free.filter(slot => slot < span.start or slot >= span.start + span.length)
}

// Returns the impact on each task, in the same order.
pub fn of_meeting(span: Span, tasks: [Work], free: [Slot]) -> List<Impact> {
  claim result.size == tasks.size
  claim every i in 0..tasks.size {
    result[i].short_before == lay_out(tasks, free)[i].unplaced
      and result[i].short_after == lay_out(tasks, outside(span, free))[i].unplaced
  }

  claim if planner.are_by_deadline(tasks) and slots.are_in_order(free) {
    every i in 0..tasks.size {
      result[i].short_before == shortfall(tasks, free, i)
        and result[i].short_after == shortfall(tasks, left_by(span, free), i)
    }
  }

  of_keeping(outside(span, free), tasks, free)
}

// The same for any number of meetings, which leave just `left` of the free time.
pub fn of_keeping(left: [Slot], tasks: [Work], free: [Slot]) -> List<Impact> {
  claim result.size == tasks.size
  claim every i in 0..tasks.size {
    result[i].short_before == lay_out(tasks, free)[i].unplaced
      and result[i].short_after == lay_out(tasks, left)[i].unplaced
  }

  claim if planner.are_by_deadline(tasks)
      and slots.are_in_order(free)
      and slots.are_in_order(left) {
    every i in 0..tasks.size {
      result[i].short_before == shortfall(tasks, free, i)
        and result[i].short_after == shortfall(tasks, left, i)
    }
  }

  (before, after) = (lay_out(tasks, free), lay_out(tasks, left))
  List.filled_by(tasks.size, i => Impact {
    short_before: before[i].unplaced,
    short_after: after[i].unplaced,
  })
}

// Whether the work can slide aside for the meeting. This is only the plain model for
// `fits_by_counting`, which is what the server calls. Claims and tests compare the two.
pub fn fits(span: Span, tasks: [Work], free: [Slot]) -> Bool {
  spec before = lay_out(tasks, free)
  spec after = lay_out(tasks, outside(span, free))

  // A meeting fits exactly when no task loses any scheduled time.
  claim result == (every i in 0..tasks.size { after[i].pieces.size >= before[i].pieces.size })

  // This is the harm to rule out. A task that could be finished in time still has all the pieces
  // that it needs, and each is in free time, clear of the meeting and before the deadline.
  claim every i, task in tasks {
    if result and before[i].unplaced == 0 {
      after[i].pieces.size == task.estimate - task.finished and every slot in after[i].pieces {
        free.has(slot)
          and slot < task.due
          and (slot < span.start or slot >= span.start + span.length)
      }
    }
  }

  not of_meeting(span, tasks, free).any(it => it.is_loss())
}

// The same answer, for tasks and slots that are in order. It counts the room before each deadline
// and lays nothing out, since the largest series asks this 13,000 times.
pub fn fits_by_counting(span: Span, tasks: [Work], free: [Slot]) -> Bool {
  proved require planner.are_by_deadline(tasks) and slots.are_in_order(free)
  spec left = left_by(span, free)
  claim result
    == every i in 0..tasks.size { shortfall(tasks, left, i) <= shortfall(tasks, free, i) }
  claim result == fits(span, tasks, free)

  (first_taken, end_taken) = (room_before(free, span.start), room_before(free, span.end()))
  var used = 0
  for done, task in tasks {
    invariant used == placed(tasks, free, done) and used == placed(tasks, left, done)
    invariant every i in 0..done { shortfall(tasks, left, i) <= shortfall(tasks, free, i) }

    available = room_before(free, task.due)
    taken = min(available, end_taken) - min(available, first_taken)
    prove room(left, task.due) == available - taken by { room_left(span, free, task.due) }
    prove (shortfall(tasks, left, done) > shortfall(tasks, free, done))
      == (min(used + task.remaining(), available) > available - taken)
    used = min(used + task.remaining(), available)
    if used > available - taken { return false }
  }

  true
}

proof fn room_left(span: Span, free: [Slot], due: Slot) {
  claim room(left_by(span, free), due)
    == room(free, due)
      - min(room(free, due), room(free, span.end()))
      + min(room(free, due), room(free, span.start))

  prove room(left_by(span, free), due)
    == room(free, due) - room(free, min(due, span.end())) + room(free, min(due, span.start))

  planner.room_grows(free, min(due, span.end()), max(due, span.end()))
  planner.room_grows(free, min(due, span.start), max(due, span.start))
}
