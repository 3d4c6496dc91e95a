// Lays one person's work into their free time.
import ../share/half_hours { Halves }
import ./slots { Slot }

// All that planning needs to know about a task. It has no name, so it can't give one away. The
// work has to be over by the start of the slot `due`.
pub data Work { estimate: Halves, finished: Halves, due: Slot } where finished <= estimate

pub fn Work.remaining(self) -> Halves { @estimate - @finished }
