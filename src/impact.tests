import ./planner { by_deadline, most_that_fits, slots_in, SmallSlot, SmallTask, work }

test "work slides aside until its slack is used up" {
  (tasks, free) = ([work(2, 5)], slots_in(0b111110))
  expect fits(Span { start: 1, length: 2 }, tasks, free)
  expect not fits(Span { start: 1, length: 3 }, tasks, free)
  expect fits(Span { start: 3, length: 16 }, tasks, free)
}

test "the task that falls short may not be the one that the meeting lands on" {
  expect of_meeting(Span { start: 0, length: 1 }, [work(1, 3), work(3, 4)], slots_in(0b1111))
    == [Impact { short_before: 0, short_after: 0 }, Impact { short_before: 0, short_after: 1 }]
}

test "a task that's already short can't be made shorter, but an overdue one stops nothing" {
  (span, free) = (Span { start: 1, length: 1 }, slots_in(0b1110))
  expect of_meeting(span, [work(4, 3)], free) == [Impact { short_before: 2, short_after: 3 }]
  expect not fits(span, [work(4, 3)], free)
  expect fits(span, [work(4, 0)], free) and fits(span, [], free)
}

type SmallLength = Int where 1 <= it <= 4

// Someone who has too much to do may give up on some tasks to save the others.
test "any choice of tasks that could be finished still can, after a meeting that fits" (
  drawn: List<SmallTask>,
  bits: u16,
  start: SmallSlot,
  length: SmallLength,
) {
  (tasks, free) = (by_deadline(drawn), slots_in(bits))
  if not fits(Span { start, length }, tasks, free) { return }

  left = free.filter(slot => slot < start or slot >= start + length)
  for choice in 0..1 << tasks.size {
    chosen = slots_in(u16(choice)).map(position => tasks[position])
    needed = chosen.sum(task => Int(task.estimate))
    if most_that_fits(chosen, free) == needed { expect most_that_fits(chosen, left) == needed }
  }
}

test "counting the room gives the same answer as laying the work out" (
  drawn: List<SmallTask>,
  bits: u16,
  start: SmallSlot,
  length: SmallLength,
) {
  (span, tasks, free) = (Span { start, length }, by_deadline(drawn), slots_in(bits))
  expect fits_by_counting(span, tasks, free) == fits(span, tasks, free)
}
