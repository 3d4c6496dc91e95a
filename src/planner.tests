pub fn work(estimate: Halves, due: Slot, finished: Halves = 0) -> Work {
  Work { estimate, finished, due }
}

test "tasks take the earliest free slots in turn, and skip what's finished" {
  expect lay_out([work(3, 5, finished: 1), work(2, 20)], [1, 2, 4, 7, 8])
    == [Placement { pieces: [1, 2], unplaced: 0 }, Placement { pieces: [4, 7], unplaced: 0 }]
}

test "a piece may end at the deadline, but not begin there" {
  expect lay_out([work(3, 3), work(1, 9)], [1, 2, 3])
    == [Placement { pieces: [1, 2], unplaced: 1 }, Placement { pieces: [3], unplaced: 0 }]
}

test "work is all unplaced if it's overdue, or there's no free time" {
  expect lay_out([work(2, 0)], [1, 2]) == [Placement { pieces: [], unplaced: 2 }]
  expect lay_out([work(2, 9)], []) == [Placement { pieces: [], unplaced: 2 }]
  expect lay_out([], [1]).is_empty()
}

// Generated calendars are small, so that their tasks compete for the same slots.
pub type SmallSlot = Int where 0 <= it < 12
pub type SmallEstimate = Int where 0 <= it <= 4
pub data SmallTask { estimate: SmallEstimate, due: SmallSlot }

pub fn by_deadline(tasks: [SmallTask]) -> List<Work> {
  tasks[..min(tasks.size, 5)].map(task => work(task.estimate, task.due)).sorted_by(it => it.due)
}

pub fn slots_in(bits: u16) -> List<Slot> {
  var free = List<Slot>()
  for slot in 0..12 {
    if (bits >> slot) & 1 == 1 { free.push(slot) }
  }

  free
}

// Works backward from the last slot, so it shares nothing with the planner.
pub fn most_that_fits(tasks: [Work], free: [Slot]) -> Int {
  var placed = 0
  for slot in reverse free {
    if tasks.filter(task => task.due > slot).sum(task => Int(task.estimate)) > placed {
      placed += 1
    }
  }

  placed
}

test "no other plan would place more work" (drawn: List<SmallTask>, bits: u16) {
  (tasks, free) = (by_deadline(drawn), slots_in(bits))
  expect lay_out(tasks, free).sum(it => it.pieces.size) == most_that_fits(tasks, free)
}
