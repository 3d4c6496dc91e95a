// These tests break each rule in `State.rules` on purpose. The mutations never do, so nothing else
// would notice if a rule were weakened or removed.

// Returns whether the rules let `user_id` make this edit, starting from a State in which Ann has
// one task, and two other people are both called Bo Li.
fn is_allowed(user_id: Str, role: Int = 0, make_edit: fn(edit State)) -> Bool {
  var before = State {}
  before.tasks.insert(("ann", "1"), task_of("ann"))
  for id in ["bo", "di"] { before.names.put(id, "Bo Li") }
  var after = copy before, tx = saved_state.fake_tx(user_id, Moment.epoch(), role)
  make_edit(edit after)
  saved_state.run_rules(before, after, edit tx)
  tx.broken_rule is none  // It's an Error, whose text() is the rule's message, or else its name.
}

test "only staff can set someone else's name" {
  expect is_allowed("ann", current => current.names.put("ann", "Ann"))
  expect not is_allowed("bo", current => current.names.put("ann", "Ann"))
  expect is_allowed("bo", Role.staff.rank(), current => current.names.put("ann", "Ann"))
}

test "nobody is given a name that another account has, whatever its case and spaces" {
  name = each("Bo Li", " bo   LI ", "Bo\tLi", "Bo\u{a0}Li\u{3000}")
  expect not is_allowed("ann", current => current.names.put("ann", name))
  expect not is_allowed("cy", Role.admin.rank(), current => current.names.put("ann", name))
  expect is_allowed("di", current => current.names.put("di", name))
}

test "one change can't give a new name to two people" {
  (other, is_different) = each(("ZOË", false), ("Zoe\u{308}", false), ("Zoe", true), ("Zo ë", true))
  expect is_different == is_allowed("cy", Role.admin.rank(), current => {
    current.names.put("ann", "Zoë")
    current.names.put("bo", other)
  })
}

fn task_of(owner: Str) -> Private<Task> {
  Private(owner, Task {
    title: "Report",
    color: 1,
    work: Work { estimate: 4, finished: 0, due: 24 },
  })
}

test "only its owner can change a task" {
  expect is_allowed("ann", current => current.tasks.remove(("ann", "1")))
  expect is_allowed("bo", current => current.tasks.put(("bo", "2"), task_of("bo")))
  expect not is_allowed("bo", Role.admin.rank(), current => current.tasks.remove(("ann", "1")))
  expect not is_allowed("bo", current => current.tasks.put(("ann", "2"), task_of("bo")))
  expect not is_allowed("bo", current => current.tasks.put(("bo", "2"), task_of("ann")))
}

test "nobody can change someone else's hours" {
  hours = working_time.usual("Asia/Tokyo")
  expect is_allowed("ann", current => current.working_times.put("ann", hours))
  expect not is_allowed("bo", current => current.working_times.put("ann", hours))
}
