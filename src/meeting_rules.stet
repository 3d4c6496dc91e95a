// The tests behind the rules about meetings in `State.rules`. They judge a change by its outcome,
// and never ask the code that decides on a meeting. A meeting is none before it's added, and after
// it's removed.
import server/members { Members }
import ./calendars { Calendar, has_room, is_clear, is_spared }
import ./meeting { Meeting }
import ./slots { Span }
import ./state { State }

// Anyone but the organizer can only change the answers.
pub fn respects_organizer(user_id: Str, before: Meeting?, after: Meeting?) -> Bool {
  was = before else return after?.organizer_id == user_id
  changed = after else return was.organizer_id == user_id
  if was.organizer_id == user_id { return changed.organizer_id == user_id }

  was.answers.has(user_id)
    and was.answers.all((id, _) => changed.answers.has(id))
    and changed.answers.all((id, _) => was.answers.has(id))
    and Meeting { ..changed, answers: was.answers } == was
}

// Someone else's answer stays as they gave it. When they're asked about a new time, their calendar
// may accept, but it can't force or decline.
pub fn respects_answers(user_id: Str, before: Meeting?, after: Meeting?) -> Bool {
  changed = after else return true
  changed.answers.all((id, answer) => {
    if id == user_id { return true }
    if before is some(was) and was.span == changed.span and was.answers.get(id) is some(given) {
      return answer == given
    }

    answer is :waiting | :accepted | :asked_again
  })
}

// Once someone has declined, nobody else can book them, or leave them where a later change could.
pub fn respects_declines(user_id: Str, before: Meeting?, after: Meeting?) -> Bool {
  (some(was), some(changed)) = (before, after) else return true
  was.answers.all((id, given) => {
    if id == user_id or given is not :declined | :asked_again { return true }
    changed.answers.get(id) is some(:declined | :asked_again)
  })
}

pub fn respects_series(before: Meeting?, after: Meeting?) -> Bool {
  (some(was), some(changed)) = (before, after) else return true
  changed.series == was.series
}

// A change has put a meeting in this person's calendar, or moved one that was there.
pub type Booking {
  meeting_id: Text,
  pub readonly person_id: Text,
  span: Span,
  series_id: Text?,
  is_own_choice: Bool,
  is_forced: Bool,
}

pub fn all_bookings(before: State, after: State, user_id: Str, rule: fn(Booking) -> Bool) -> Bool {
  after.meetings.all_changes(before.meetings, (meeting_id, old_meeting, new_meeting) => {
    changed = new_meeting else return true
    changed.answers.all((person_id, answer) => {
      was_booked = old_meeting is some(was) and was.books(person_id) and was.span == changed.span
      if was_booked or not changed.books(person_id) { return true }

      is_own_choice = person_id == user_id
      is_forced = is_own_choice and answer is :forced
      (span, series_id) = (changed.span, changed.series?.id)
      rule(Booking { meeting_id, person_id, span, series_id, is_own_choice, is_forced })
    })
  })
}

pub fn Booking.spares_work(self, before: State, after: State, now: Moment) -> Bool {
  claim if @is_forced or is_spared(before, after, @person_id, now) { result }
  claim if @is_own_choice and forces_series(before, after, @person_id, @series_id) { result }

  // A route keeps this rule by asking first whether there's room, with or without the old time.
  claim if after.only_sets_meeting(before, @meeting_id, @span)
      and (has_room(before, @person_id, now, @span, none)
        or has_room(before, @person_id, now, @span, @meeting_id)) {
    result
  }

  if @is_forced or @is_forced_with_series(before, after) { return true }
  prove if after.only_sets_meeting(before, @meeting_id, @span)
      and has_room(before, @person_id, now, @span, none) {
    is_spared(before, after, @person_id, now)
  } by {
    calendars.saving_spares_work(before, after, @person_id, now, @meeting_id, @span, none)
  }

  prove if after.only_sets_meeting(before, @meeting_id, @span)
      and has_room(before, @person_id, now, @span, @meeting_id) {
    is_spared(before, after, @person_id, now)
  } by {
    calendars.saving_spares_work(before, after, @person_id, now, @meeting_id, @span, @meeting_id)
  }

  keeps_work(before, after, @person_id, now)
}

pub spec fn forces_series(before: State, after: State, person_id: Str, series_id: Text?) -> Bool {
  series_id is not none and after.meetings.has_same_origin(before.meetings) and any id: Text {
    after.meetings.row(id) is some(saved)
      and saved.series?.id == series_id
      and saved.answers.get(person_id) is some(:forced)
      and before.meetings.row(id)?.answers.get(person_id) is not some(:forced)
  }
}

// A series is forced as a whole, though only the dates that don't fit are marked.
fn Booking.is_forced_with_series(self, before: State, after: State) -> Bool {
  claim if @is_own_choice and forces_series(before, after, @person_id, @series_id) { result }

  @is_own_choice
    and @series_id is not none
    and not after.meetings.all_changes(
      before.meetings,
      (_, was, changed) => changed?.series?.id != @series_id
        or changed?.answers.get(@person_id) is not some(:forced)
        or was?.answers.get(@person_id) is some(:forced),
    )
}

// Those who are booked at no cost to their work. A series books each of them many times, and this
// saves planning their calendar for every date.
pub fn spared_people(before: State, after: State, user_id: Str, now: Moment) -> List<Text> {
  claim every person_id in result { keeps_work(before, after, person_id, now) }

  booked = booked_without_forcing(before, after, user_id)
  booked.into_list().filter(person_id => keeps_work(before, after, person_id, now))
}

fn booked_without_forcing(before: State, after: State, user_id: Str) -> Set<Text> {
  var booked = Set<Text>()

  // A table only shows its changed rows to a test, so this one passes them all and takes notes.
  _ = all_bookings(before, after, user_id, it => {
    if not it.is_forced { booked.add(it.person_id) }
    true
  })

  booked
}

fn keeps_work(before: State, after: State, person_id: Str, now: Moment) -> Bool {
  claim if is_spared(before, after, person_id, now) { result }

  (old_plan, new_plan) =
    (Calendar(before, person_id, now).plan(), Calendar(after, person_id, now).plan())
  new_plan.all((id, placement) => placement.unplaced <= (old_plan.get(id)?.unplaced else 0))
}

pub fn Booking.respects_hours(self, after: State) -> Bool {
  @is_own_choice or after.working_time_of(@person_id).works_through(@span)
}

pub fn Booking.is_alone(self, after: State) -> Bool {
  claim result == is_clear(after, @person_id, @span, @meeting_id)

  // Reading all of the person's later meetings would be too slow for a series. One that ends
  // beyond this range would have to be longer than any can be, to overlap.
  for end in @span.start + 1..@span.end() + slots.longest {
    invariant every id: Text {
      if after.meetings.row(id) is some(other) and other.span.end() < end {
        not @clashes_with(id, other)
      }
    }

    near = after.meetings_ending_at(@person_id, end)
    prove every (id, other) in near {
      if @clashes_with(id, other) {
        calendars.is_in_meeting(after, @person_id, max(other.span.start, @span.start), @meeting_id)
      }
    }

    if near.any(((id, other)) => @clashes_with(id, other)) { return false }
  }

  true
}

fn Booking.clashes_with(self, id: Str, other: Meeting) -> Bool {
  id != @meeting_id and other.books(@person_id) and other.span.overlaps(@span)
}

pub fn Booking.spares_leavers(self, everyone: Members) -> Bool {
  @is_own_choice or everyone.get(@person_id)?.disabled != true
}

pub fn Booking.is_ahead(self, now: Moment) -> Bool { slots.start_of(@span.start) >= now }

// A route that books several dates at once keeps the rules above by showing this of each person.
pub spec fn books_fairly(
  before: State,
  after: State,
  person_id: Str,
  is_own_choice: Bool,
  now: Moment,
) -> Bool {
  every id: Text {
    if after.meetings.row(id) is some(saved)
        and saved.books(person_id)
        and not identical(after.meetings.row(id), before.meetings.row(id)) {
      saved.span.start >= slots.first_open(now)
        and is_clear(after, person_id, saved.span, id)
        and (is_own_choice or after.working_time_of(person_id).works_through(saved.span))
        and (is_spared(before, after, person_id, now)
          or (is_own_choice and forces_series(before, after, person_id, saved.series?.id)))
    }
  }
}
