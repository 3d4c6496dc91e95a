// What a meeting would cost the user. This names tasks, so it's only ever about their own.
import calls
import zone { Zone }
import server/backend { Now, User }
import ../share/half_hours { Halves }
import ../share/meeting_state { Answer }
import ../share/wall_time { WallTime }
import ./access
import ./calendars { Availability, Calendar, has_room, has_room_for_all, is_clear, replies_of }
import ./clashes { Clash }
import ./impact { Impact }
import ./slots { Span }
import ./state { State }
import ./zones { Turn }

pub data Shortfall {
  key task_id: Text,
  title: Text,
  due: WallTime,
  due_turn: Turn,
  short_before: Halves,
  short_after: Halves,
}

pub data Cost { availability: Availability, clash: Clash?, shortfalls: List<Shortfall> }

export query of_time(user: User, db: State, now: Now, span: Span, moving: Text?) -> Cost {
  check_bookable(span, now)
  of_booking(db, user, now, span, without: moving)
}

pub fn check_bookable(span: Span, now: Moment) {
  if span.start < slots.first_open(now) { fail calls.invalid("That time has already passed.") }
  if not slots.is_bookable(span.start, now) {
    fail calls.invalid("Choose a time in the next two years.")
  }
}

// `without` is the id of a meeting to leave out, because it's being moved.
pub fn of_booking(db: State, user: User, now: Moment, span: Span, without: Text? = none) -> Cost {
  proved require span.start >= slots.first_open(now)
  claim (result.availability is not :busy) == is_clear(db, user.id, span, without)
  claim result.shortfalls.is_empty() == has_room(db, user.id, now, span, without)

  // The user's own meeting is always named.
  claim (result.clash is not none) == (result.availability is :busy)

  to_user(db, user, Calendar(db, user.id, now, without), span, without)
}

pub fn to_user(
  db: State,
  user: User,
  calendar: Calendar,
  span: Span,
  without: Text? = none,
) -> Cost {
  // The user is shown each loss, under that task's name.
  spec losses = calendar.losses(span)
  claim result.shortfalls.size == losses.size
  claim every i, shown in result.shortfalls {
    shown.task_id == losses[i].0
      and access.find_task(db, user, shown.task_id)?.title == shown.title
      and shown.short_before == losses[i].1.short_before
      and shown.short_after == losses[i].1.short_after
  }

  claim result.availability == calendar.availability(span)

  (in_zone, availability) = (calendar.working.zone(), calendar.availability(span))
  clash = if availability is :busy { clashes.own(db, user, in_zone, span, without) } else { none }
  Cost { availability, clash, shortfalls: named(db, user, in_zone, calendar.losses(span)) }
}

// What it would cost the user to take each of these dates that's free.
pub fn of_dates(db: State, user: User, now: Moment, spans: [Span]) -> List<Shortfall> {
  proved require slots.are_ahead(spans, now)
  claim result.is_empty()
    == has_room_for_all(db, user.id, now, replies_of(db, user.id, now, spans, is_own_choice: true))

  calendar = Calendar(db, user.id, now)
  losses = calendar.answer_in_turn(spans, is_own_choice: true).losses()
  named(db, user, calendar.working.zone(), losses)
}

pub fn named(db: State, user: User, in_zone: Zone, losses: [(Text, Impact)]) -> List<Shortfall> {
  claim result.size == losses.size
  claim every i, shown in result {
    shown.task_id == losses[i].0
      and access.find_task(db, user, shown.task_id)?.title == shown.title
      and shown.short_before == losses[i].1.short_before
      and shown.short_after == losses[i].1.short_after
  }

  losses.map(((task_id, loss)) => {
    task = access.find_task(db, user, task_id) else panic("the calendar is the user's own")
    Shortfall {
      task_id,
      title: task.title,
      due: zones.ending_at(in_zone, task.work.due),
      due_turn: zones.turn_of(in_zone, task.work.due),
      short_before: loss.short_before,
      short_after: loss.short_after,
    }
  })
}

// The answer of someone who has seen this cost, and wants the meeting.
pub fn Cost.agree(self) -> Answer {
  if @availability is :busy {
    fail calls.invalid("You already have {clashes.mention(@clash?.title)} then.")
  }

  if @shortfalls.is_empty() { :accepted } else { :forced }
}
