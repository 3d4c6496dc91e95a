// Proves that no reply depends on the names of other people's tasks. Each function here calls an
// export in two states that differ only in those, and claims that the outcomes are the same. If an
// export fetches the State itself, it's the function that it passes that to.
// Nothing calls this code. Add a function for each new export that reads a calendar.
part proofs/privacy

import calls { Seen }
import time { Date }
import zone { Zone }
import server/backend { Now, Tx, User }
import server/members { Members }
import ./access { stored_tasks, unfinished_work, work_in, work_left }
import ./asking
import ./calendars { Calendar, replies_of }
import ./clashes { Overlaps }
import ./costs { Shortfall }
import ./finder { Search }
import ./impact { Impact }
import ./meeting { GuestIds, Meeting }
import ./my_meetings { describe, describe_all, Terms }
import ./my_series
import ./my_tasks
import ./my_week
import ./new_series { Proposal }
import ./organizing
import ./parties { load_parties }
import ./repeats { Pattern }
import ./slots { Span }
import ./state { State }

// Two states differ only in the names and colors of tasks that aren't this user's.
pub spec fn look_alike(a: State, b: State, user: User) -> Bool {
  opaque

  claim if result {
    identical(a.names, b.names)
      and identical(a.working_times, b.working_times)
      and identical(a.meetings, b.meetings)
  }

  identical(a, State { ..b, tasks: a.tasks }) and every key: (Text, Text) {
    match (a.tasks.row(key), b.tasks.row(key)) {
      (some(in_a), some(in_b)) if key.0 != user.id =>
        in_a.owner == in_b.owner and work_in(in_a) == work_in(in_b)
      (in_a, in_b) => identical(in_a, in_b)
    }
  }
}

// A refusal could give a name away too.
type Outcome<T, E> = replied(T) | refused(E)

inline fn outcome<T, E>(call: fn() -> T fails E) -> Outcome<T, E> {
  :replied(call() catch refusal { return :refused(refusal) })
}

pub fn task_list_agrees(a: State, b: State, user: User, now: Now) -> ProofOnly<Bool> fails nothing {
  proved require look_alike(a, b, user)
  claim result

  in_a = outcome(() => my_tasks.list(user, a, now))
  in_b = outcome(() => my_tasks.list(user, b, now))
  proof_only(identical(in_a, in_b))
}

pub fn cost_agrees(
  a: State,
  b: State,
  user: User,
  now: Now,
  span: Span,
  moving: Text?,
) -> ProofOnly<Bool> fails nothing {
  proved require look_alike(a, b, user)
  claim result

  proof bookings_look_alike(a, b, user, now, span, moving)
  in_a = outcome(() => costs.of_time(user, a, now, span, moving))
  in_b = outcome(() => costs.of_time(user, b, now, span, moving))
  proof_only(identical(in_a, in_b))
}

pub fn times_agree(
  a: State,
  b: State,
  everyone: Members,
  user: User,
  now: Now,
  search: Search,
) -> ProofOnly<Bool> fails nothing {
  proved require look_alike(a, b, user)
  claim result

  ids = access.listed_once(user, search.guest_ids)
  proof parties_look_alike(a, b, user, now, ids, search.moving)
  prove identical(access.hours(a, user), access.hours(b, user))
  in_a = outcome(() => finder.times_in(a, everyone, user, now, search))
  in_b = outcome(() => finder.times_in(b, everyone, user, now, search))
  proof_only(identical(in_a, in_b))
}

pub fn meetings_agree(
  a: State,
  b: State,
  everyone: Members,
  user: User,
  now: Now,
) -> ProofOnly<Bool> fails nothing {
  proved require look_alike(a, b, user)
  claim result

  proof calendars_look_alike(a, b, user, user.id, now, none)
  in_a = my_meetings.upcoming_in(a, everyone, user, now)
  in_b = my_meetings.upcoming_in(b, everyone, user, now)
  proof_only(identical(in_a, in_b))
}

pub fn meeting_to_move_agrees(
  a: State,
  b: State,
  everyone: Members,
  user: User,
  now: Now,
  id: Text,
) -> ProofOnly<Bool> fails nothing {
  proved require look_alike(a, b, user)
  claim result

  proof calendars_look_alike(a, b, user, user.id, now, none)
  in_a = outcome(() => my_meetings.to_move_in(a, everyone, user, now, id))
  in_b = outcome(() => my_meetings.to_move_in(b, everyone, user, now, id))
  proof_only(identical(in_a, in_b))
}

pub fn week_agrees(
  a: State,
  b: State,
  everyone: Members,
  user: User,
  now: Now,
  week: Date?,
) -> ProofOnly<Bool> fails nothing {
  proved require look_alike(a, b, user)
  claim result

  proof task_lists_look_alike(a, b, user, now)
  proof calendars_look_alike(a, b, user, user.id, now, none)
  in_a = my_week.week_in(a, everyone, user, now, week)
  in_b = my_week.week_in(b, everyone, user, now, week)
  proof_only(identical(in_a, in_b))
}

// allow(lost-edit): this is a dry run.
fn accepted(take db: State, user: User, now: Now, seen: Seen<Terms>) -> Meeting? {
  my_meetings.accept(user, edit db, now, seen)
  db.meetings.get(seen.value.occasion.id)
}

pub fn accepting_agrees(
  a: State,
  b: State,
  user: User,
  now: Now,
  seen: Seen<Terms>,
) -> ProofOnly<Bool> fails nothing {
  proved require look_alike(a, b, user)
  claim result

  if a.meetings.get(seen.value.occasion.id) is some(saved) {
    proof bookings_look_alike(a, b, user, now, saved.span, none)
  }

  in_a = outcome(() => accepted(copy a, user, now, seen))
  in_b = outcome(() => accepted(copy b, user, now, seen))
  proof_only(identical(in_a, in_b))
}

// allow(lost-edit): this is a dry run.
fn moved(
  take db: State,
  user: User,
  edit tx: Tx,
  id: Text,
  span: Span,
  seen: Seen<List<Shortfall>>,
) -> Meeting? {
  organizing.move(user, edit db, edit tx, id, span, seen)
  db.meetings.get(id)
}

pub fn moving_agrees(
  a: State,
  b: State,
  user: User,
  edit tx: Tx,
  id: Text,
  span: Span,
  seen: Seen<List<Shortfall>>,
) -> ProofOnly<Bool> fails nothing {
  proved require look_alike(a, b, user)
  claim result

  proof bookings_look_alike(a, b, user, tx.now, span, id)
  if a.meetings.get(id) is some(saved) {
    guests = asking.guests_still_in(tx.members, user, saved)
    proof parties_look_alike(a, b, user, tx.now, guests, id)
  }

  proof overlaps_look_alike(a, b, user, span, id)
  in_a = outcome(() => moved(copy a, user, edit tx, id, span, seen))
  in_b = outcome(() => moved(copy b, user, edit tx, id, span, seen))
  proof_only(identical(in_a, in_b))
}

// This leaves out the last lines of `book`, which save these answers under a new id.
pub fn booking_agrees(
  a: State,
  b: State,
  everyone: Members,
  user: User,
  now: Now,
  guest_ids: GuestIds,
  span: Span,
  seen: Seen<List<Shortfall>>,
) -> ProofOnly<Bool> fails nothing {
  proved require look_alike(a, b, user)
  claim result

  guests = access.listed_once(user, guest_ids).filter(id => id != user.id)
  proof bookings_look_alike(a, b, user, now, span, none)
  proof parties_look_alike(a, b, user, now, guests, none)
  in_a = outcome(() => asking.first_answers(a, everyone, user, now, guest_ids, span, seen))
  in_b = outcome(() => asking.first_answers(b, everyone, user, now, guest_ids, span, seen))
  proof_only(identical(in_a, in_b))
}

// Booking a series only goes on to save this proposal.
pub fn series_agrees(
  a: State,
  b: State,
  everyone: Members,
  user: User,
  now: Now,
  guest_ids: GuestIds,
  pattern: Pattern,
) -> ProofOnly<Bool> fails nothing {
  proved require look_alike(a, b, user)
  claim result

  proof calendars_look_alike(a, b, user, user.id, now, none)
  proof parties_look_alike(a, b, user, now, access.listed_once(user, guest_ids), none)
  in_a = outcome(() => new_series.draw_up(a, everyone, user, now, guest_ids, pattern))
  in_b = outcome(() => new_series.draw_up(b, everyone, user, now, guest_ids, pattern))
  proof_only(identical(in_a, in_b))
}

pub fn preview_agrees(a: State, b: State, user: User, proposal: Proposal) -> ProofOnly<Bool>
    fails nothing {
  proved require look_alike(a, b, user)
  claim result

  prove identical(access.hours(a, user), access.hours(b, user))
  (in_a, in_b) = (proposal.preview(a, user), proposal.preview(b, user))
  proof_only(identical(in_a, in_b))
}

pub fn offer_agrees(a: State, b: State, user: User, now: Now, series_id: Text) -> ProofOnly<Bool>
    fails nothing {
  proved require look_alike(a, b, user)
  claim result

  in_a = outcome(() => my_series.offer(user, a, now, series_id))
  in_b = outcome(() => my_series.offer(user, b, now, series_id))
  proof_only(identical(in_a, in_b))
}

// This is all that `accept_all` reads before it saves.
pub fn accepting_all_agrees(
  a: State,
  b: State,
  user: User,
  now: Now,
  series_id: Text,
) -> ProofOnly<Bool> fails nothing {
  proved require look_alike(a, b, user)
  claim result

  in_a = outcome(() => my_series.requests_in(a, user, now, series_id))
  in_b = outcome(() => my_series.requests_in(b, user, now, series_id))
  proof_only(identical(in_a, in_b))
}
