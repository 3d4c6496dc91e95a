// Each way of reading tasks gives the same result in two states that look alike.
part of privacy

proof fn work_looks_alike(a: State, b: State, user: User, person_id: Str) {
  require look_alike(a, b, user)
  claim if unfinished_work(a, person_id) returns in_a
      and unfinished_work(b, person_id) returns in_b {
    identical(in_a, in_b)
  }

  if unfinished_work(a, person_id) returns in_a and unfinished_work(b, person_id) returns in_b {
    prove every id: Text { work_left(a, person_id, id) == work_left(b, person_id, id) }
    same_members_sorted(in_a, in_b, (x, y) => x.0 < y.0)
  }
}

proof fn own_tasks_look_alike(a: State, b: State, user: User) {
  about look_alike(a, b, user), access.tasks(a, user)
  claim if look_alike(a, b, user)
      and access.tasks(a, user) returns in_a
      and access.tasks(b, user) returns in_b {
    identical(in_a, in_b)
  }

  if look_alike(a, b, user)
      and stored_tasks(a, user.id) returns in_a
      and stored_tasks(b, user.id) returns in_b {
    same_members_sorted(in_a, in_b, (x, y) => x.0 < y.0)
  }
}

// Nobody's calendar depends on what a task is called.
proof fn calendars_look_alike(
  a: State,
  b: State,
  user: User,
  person_id: Str,
  now: Moment,
  without: Text?,
) {
  about look_alike(a, b, user), Calendar(a, person_id, now, without)
  claim if look_alike(a, b, user)
      and Calendar(a, person_id, now, without) returns in_a
      and Calendar(b, person_id, now, without) returns in_b {
    identical(in_a, in_b)
  }

  if look_alike(a, b, user) { work_looks_alike(a, b, user, person_id) }
}

proof fn names_look_alike(a: State, b: State, user: User, in_zone: Zone, losses: [(Text, Impact)]) {
  about look_alike(a, b, user), costs.named(a, user, in_zone, losses)
  claim if look_alike(a, b, user)
      and costs.named(a, user, in_zone, losses) returns in_a
      and costs.named(b, user, in_zone, losses) returns in_b {
    identical(in_a, in_b)
  }

  if look_alike(a, b, user) {
    prove every id: Text {
      identical(access.find_task(a, user, id), access.find_task(b, user, id))
    }
  }
}

proof fn costs_look_alike(a: State, b: State, user: User, calendar: Calendar, span: Span) {
  about look_alike(a, b, user), costs.to_user(a, user, calendar, span)
  claim if look_alike(a, b, user)
      and costs.to_user(a, user, calendar, span) returns in_a
      and costs.to_user(b, user, calendar, span) returns in_b {
    identical(in_a, in_b)
  }

  if look_alike(a, b, user) {
    prove every id: Text {
      identical(access.find_task(a, user, id), access.find_task(b, user, id))
    }
  }
}

proof fn meetings_look_alike(
  a: State,
  b: State,
  everyone: Members,
  user: User,
  now: Moment,
  calendar: Calendar,
  id: Str,
  saved: Meeting,
) {
  about look_alike(a, b, user), describe(a, everyone, user, now, calendar, id, saved)
  claim if look_alike(a, b, user)
      and describe(a, everyone, user, now, calendar, id, saved) returns in_a
      and describe(b, everyone, user, now, calendar, id, saved) returns in_b {
    identical(in_a, in_b)
  }
}

proof fn bookings_look_alike(
  a: State,
  b: State,
  user: User,
  now: Moment,
  span: Span,
  without: Text?,
) {
  about look_alike(a, b, user), costs.of_booking(a, user, now, span, without)
  claim if look_alike(a, b, user)
      and span.start >= slots.first_open(now)
      and costs.of_booking(a, user, now, span, without) returns in_a
      and costs.of_booking(b, user, now, span, without) returns in_b {
    identical(in_a, in_b)
  }
}

proof fn meeting_lists_look_alike(
  a: State,
  b: State,
  everyone: Members,
  user: User,
  now: Moment,
  calendar: Calendar,
  found: [(Text, Meeting)],
) {
  about look_alike(a, b, user), describe_all(a, everyone, user, now, calendar, found)
  claim if look_alike(a, b, user)
      and describe_all(a, everyone, user, now, calendar, found) returns in_a
      and describe_all(b, everyone, user, now, calendar, found) returns in_b {
    identical(in_a, in_b)
  }

  if look_alike(a, b, user)
      and describe_all(a, everyone, user, now, calendar, found) returns in_a
      and describe_all(b, everyone, user, now, calendar, found) returns in_b {
    prove every i in 0..found.size { identical(in_a[i], in_b[i]) } by {
      meetings_look_alike(a, b, everyone, user, now, calendar, found[i].0, found[i].1)
    }
  }
}

proof fn parties_look_alike(
  a: State,
  b: State,
  user: User,
  now: Moment,
  ids: [Text],
  without: Text?,
) {
  about look_alike(a, b, user), load_parties(a, user, now, ids, without)
  claim if look_alike(a, b, user)
      and load_parties(a, user, now, ids, without) returns in_a
      and load_parties(b, user, now, ids, without) returns in_b {
    identical(in_a, in_b)
  }
}

proof fn overlaps_look_alike(a: State, b: State, user: User, span: Span, without: Text?) {
  about look_alike(a, b, user), Overlaps(a, user, span, without)
  claim if look_alike(a, b, user)
      and Overlaps(a, user, span, without) returns in_a
      and Overlaps(b, user, span, without) returns in_b {
    identical(in_a, in_b)
  }
}

proof fn task_lists_look_alike(a: State, b: State, user: User, now: Moment) {
  claim if look_alike(a, b, user)
      and my_tasks.describe_all(a, user, now) returns in_a
      and my_tasks.describe_all(b, user, now) returns in_b {
    identical(in_a, in_b)
  }
}

proof fn replies_look_alike(
  a: State,
  b: State,
  user: User,
  person_id: Str,
  now: Moment,
  spans: [Span],
  is_own_choice: Bool,
) {
  about look_alike(a, b, user), replies_of(a, person_id, now, spans, is_own_choice)
  claim if look_alike(a, b, user)
      and slots.are_ahead(spans, now)
      and replies_of(a, person_id, now, spans, is_own_choice) returns in_a
      and replies_of(b, person_id, now, spans, is_own_choice) returns in_b {
    identical(in_a, in_b)
  }

  calendars_look_alike(a, b, user, person_id, now, none)
}

proof fn series_costs_look_alike(a: State, b: State, user: User, now: Moment, spans: [Span]) {
  about look_alike(a, b, user), costs.of_dates(a, user, now, spans)
  claim if look_alike(a, b, user)
      and slots.are_ahead(spans, now)
      and costs.of_dates(a, user, now, spans) returns in_a
      and costs.of_dates(b, user, now, spans) returns in_b {
    identical(in_a, in_b)
  }

  calendars_look_alike(a, b, user, user.id, now, none)
}
