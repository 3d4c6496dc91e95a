// Lays one person's work into their free time.
part proofs/planner

import ../share/half_hours { Halves }
import ./slots { Slot }

// All that planning needs to know about a task. It has no name, so it can't give one away. The
// work has to be over by the start of the slot `due`.
pub data Work { estimate: Halves, finished: Halves, due: Slot } where finished <= estimate

pub fn Work.remaining(self) -> Halves { @estimate - @finished }

// What became of one task's remaining time.
pub data Placement { pieces: List<Slot>, unplaced: Halves }

// Whether the first `used` of the free slots, which are in order, leave none before the deadline.
spec fn is_full(free: [Slot], used: Int, due: Slot) -> Bool {
  used == free.size or (0 <= used < free.size and free[used] >= due)
}

pub spec fn are_by_deadline(tasks: [Work]) -> Bool {
  every i in 1..tasks.size { tasks[i - 1].due <= tasks[i].due }
}

// How much free time there is before a deadline.
pub spec fn room(free: [Slot], due: Int) -> Int { free.count(slot => slot < due) }

pub fn room_before(free: [Slot], end: Int) -> Int {
  proved require slots.are_in_order(free)
  claim result == room(free, end) and 0 <= result <= free.size
  claim every k in 0..free.size { (free[k] < end) == (k < result) }

  proof room_comes_first(free, end)
  free.partition_point(slot => slot < end)
}

// How much time the first `count` tasks get between them.
pub spec fn placed(tasks: [Work], free: [Slot], count: Int) -> Int {
  if count <= 0 or count > tasks.size { return 0 }
  task = tasks[count - 1]
  min(placed(tasks, free, count - 1) + task.estimate - task.finished, room(free, task.due))
}

// How far a task falls short: what it needs, less the room that the tasks before it have left.
pub spec fn shortfall(tasks: [Work], free: [Slot], i: Int) -> Int {
  task = tasks.get(i) else return 0
  max(task.estimate - task.finished - (room(free, task.due) - placed(tasks, free, i)), 0)
}

// Gives each task in turn the earliest slots that are left, and returns a placement for each. The
// caller puts the earliest deadline first, and the free slots in order.
pub fn lay_out(tasks: [Work], free: [Slot]) -> List<Placement> {
  claim result.size == tasks.size

  // Finished, scheduled and unplaced time adds up to the estimate.
  claim every i, task in tasks {
    task.finished + result[i].pieces.size + result[i].unplaced == task.estimate
  }

  // Work is only put in free time, before its deadline.
  claim every i, task in tasks {
    every slot in result[i].pieces { free.has(slot) and slot < task.due }
  }

  // The tasks come one after another, with no gap, and no slot is given out twice.
  claim result.flat_map(it => it.pieces) == free[..result.sum(it => it.pieces.size)]

  // Time is only left unplaced once every free slot before the deadline has been given out.
  claim every i, task in tasks {
    result[i].unplaced == 0 or is_full(free, result[..i + 1].sum(it => it.pieces.size), task.due)
  }

  // This says just how much is left unplaced.
  spec is_ordered = are_by_deadline(tasks) and slots.are_in_order(free)
  claim if is_ordered {
    every i in 0..tasks.size { result[i].unplaced == shortfall(tasks, free, i) }
  }

  var placements = List<Placement>(), used = 0
  for done, task in tasks {
    invariant placements.size == done and used == placements.sum(it => it.pieces.size)
    invariant used <= free.size and placements.flat_map(it => it.pieces) == free[..used]
    invariant every i in 0..done {
      placements[i].unplaced == 0
        or is_full(free, placements[..i + 1].sum(it => it.pieces.size), tasks[i].due)
    }

    invariant if is_ordered {
      used == placed(tasks, free, done)
        and every i in 0..done { placements[i].unplaced == shortfall(tasks, free, i) }
    }

    count = room_for(task, free, used)
    prove if is_ordered {
      used + count == min(used + task.remaining(), room(free, task.due))
    } by {
      room_comes_first(free, task.due)
      if done > 0 { room_grows(free, tasks[done - 1].due, task.due) }
    }

    placements.push(Placement {
      pieces: free[used..used + count],
      unplaced: task.remaining() - count,
    })

    used += count
  }

  placements
}

// How many slots the task can use, once the first `used` of them have been given out.
fn room_for(task: Work, free: [Slot], used: Size) -> Size {
  require used <= free.size
  claim result <= task.remaining() and used + result <= free.size
  claim every k in used..used + result { free[k] < task.due }
  claim result == task.remaining() or used + result == free.size or free[used + result] >= task.due

  wanted = free[used..min(used + task.remaining(), free.size)]
  wanted.find_where(slot => slot >= task.due) else wanted.size
}
