// Lemmas about the planner.
part of planner

// No task falls further short because some time is set free. Moving a meeting relies on this,
// since it's judged as if its old time had been given back first.
pub proof fn more_time_never_hurts(tasks: [Work], less: [Slot], more: [Slot]) {
  require are_by_deadline(tasks), slots.are_in_order(less), slots.are_in_order(more)
  require every slot in less { more.has(slot) }
  claim every i in 0..tasks.size { shortfall(tasks, more, i) <= shortfall(tasks, less, i) }

  extra = more.filter(slot => not less.has(slot))
  same_members_sorted(less, more.filter(slot => less.has(slot)), (a, b) => a < b)
  prove every due: Slot { room(more, due) == room(less, due) + room(extra, due) } by {
    room_splits(more, less, due)
  }

  prove every i in 0..tasks.size { shortfall(tasks, more, i) <= shortfall(tasks, less, i) } by {
    earlier_tasks_gain_only_the_extra(tasks, less, more, extra, i)
  }
}

proof fn room_splits(more: [Slot], less: [Slot], due: Slot) {
  claim room(more, due)
    == room(more.filter(slot => less.has(slot)), due)
      + room(more.filter(slot => not less.has(slot)), due)
}

// The tasks that go before this one take no more than the extra time before its deadline.
proof fn earlier_tasks_gain_only_the_extra(
  tasks: [Work],
  less: [Slot],
  more: [Slot],
  extra: [Slot],
  i: Int,
) {
  require are_by_deadline(tasks), 0 <= i < tasks.size
  require every due: Slot { room(more, due) == room(less, due) + room(extra, due) }
  claim placed(tasks, more, i) <= placed(tasks, less, i) + room(extra, tasks[i].due)

  if i > 0 {
    earlier_tasks_gain_only_the_extra(tasks, less, more, extra, i - 1)
    room_grows(extra, tasks[i - 1].due, tasks[i].due)
  }
}

pub proof fn room_grows(free: [Slot], sooner: Int, later: Int) {
  require sooner <= later
  claim room(free, sooner) <= room(free, later)
}

// The slots before a deadline are the first ones.
proof fn room_comes_first(free: [Slot], due: Int) {
  require slots.are_in_order(free)
  claim 0 <= room(free, due) <= free.size
  claim every k in 0..free.size { (free[k] < due) == (k < room(free, due)) }

  if free.size > 0 { room_comes_first(free[..free.size - 1], due) }
}
