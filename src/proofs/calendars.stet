// Lemmas that carry a decision on one calendar over to the saved data.
part of calendars

// A meeting is judged on the calendar `judged`, which leaves out its old time if it's being moved.
// If it fits there, then saving it leaves no task further short than it was before.
pub proof fn fitting_meeting_spares_work(
  before: Calendar,
  judged: Calendar,
  after: Calendar,
  span: Span,
) {
  require judged.has_same_tasks(before), judged.has_same_tasks(after), judged.fits(span)
  require judged.keeps_time_of(before, none), after.keeps_time_of(judged, span)
  claim after.is_no_shorter_than(before)

  planner.more_time_never_hurts(judged.work, before.free, judged.free)
  planner.more_time_never_hurts(judged.work, impact.left_by(span, judged.free), after.free)
}

pub spec fn Calendar.has_same_tasks(self, other: Calendar) -> Bool {
  identical(@task_ids, other.task_ids) and identical(@work, other.work)
}

pub spec fn Calendar.keeps_time_of(self, other: Calendar, except: Span?) -> Bool {
  every slot in other.free {
    @free.has(slot) or (except is some(span) and span.covers(slot))
  }
}

pub proof fn saving_spares_work(
  before: State,
  after: State,
  person_id: Str,
  now: Moment,
  id: Text,
  span: Span,
  without: Text?,
) {
  require after.only_sets_meeting(before, id, span), without is none or without == id
  require has_room(before, person_id, now, span, without)
  claim if Calendar(before, person_id, now) returns old_calendar
      and Calendar(after, person_id, now) returns new_calendar {
    new_calendar.is_no_shorter_than(old_calendar)
  }

  if Calendar(before, person_id, now) returns old_calendar
      and Calendar(after, person_id, now) returns new_calendar
      and Calendar(before, person_id, now, without) returns judged {
    prove identical(
      access.unfinished_work(before, person_id),
      access.unfinished_work(after, person_id),
    )
    prove judged.has_same_tasks(new_calendar)
    prove identical(judged.working, new_calendar.working)
    prove every slot: Int {
      if is_in_meeting(before, person_id, slot, without) {
        is_in_meeting(before, person_id, slot, none)
      }
    }

    prove every slot: Int {
      if is_in_meeting(after, person_id, slot, none) {
        span.covers(slot) or is_in_meeting(before, person_id, slot, without)
      }
    }

    prove judged.keeps_time_of(old_calendar, none)
    prove new_calendar.keeps_time_of(judged, span)
    fitting_meeting_spares_work(old_calendar, judged, new_calendar, span)
  }
}

// A time that was clear still has no other meeting in it, once one has been saved there.
pub proof fn saving_adds_no_other_meeting(
  before: State,
  after: State,
  person_id: Str,
  span: Span,
  without: Text?,
  saved: Text?,
) {
  about is_clear(before, person_id, span, without), is_clear(after, person_id, span, saved)
  claim if saved is some(id)
      and after.meetings.differs_only_at(before.meetings, id)
      and (without is none or without == saved)
      and is_clear(before, person_id, span, without) {
    is_clear(after, person_id, span, saved)
  }
}

// ## Series

// Since `before`, the person has only been put in the dates that they took, which have these ids.
pub spec fn only_books(
  before: State,
  after: State,
  person_id: Str,
  ids: [Text],
  replies: [Reply],
) -> Bool {
  identical(after.tasks, before.tasks)
    and identical(after.working_times, before.working_times)
    and ids.size == replies.size
    and every id: Text {
      if after.meetings.row(id) is some(saved) and saved.books(person_id) {
        identical(after.meetings.row(id), before.meetings.row(id)) or any i, reply in replies {
          ids[i] == id and reply.is_taken() and reply.span == saved.span
        }
      }
    }
}

pub proof fn saving_dates_spares_work(
  before: State,
  after: State,
  person_id: Str,
  now: Moment,
  ids: [Text],
  replies: [Reply],
) {
  require only_books(before, after, person_id, ids, replies)
  claim if has_room_for_all(before, person_id, now, replies) {
    is_spared(before, after, person_id, now)
  }

  if Calendar(before, person_id, now) returns old_calendar
      and Calendar(after, person_id, now) returns new_calendar {
    prove identical(
      access.unfinished_work(before, person_id),
      access.unfinished_work(after, person_id),
    )
    prove old_calendar.has_same_tasks(new_calendar)
    prove identical(old_calendar.working, new_calendar.working)
    prove every slot: Int {
      if is_in_meeting(after, person_id, slot, none) {
        takes(replies, slot) or is_in_meeting(before, person_id, slot, none)
      }
    }

    left = left_after(replies, old_calendar.free)
    prove every slot in left { new_calendar.free.has(slot) }
    planner.more_time_never_hurts(old_calendar.work, left, new_calendar.free)
  }
}

pub proof fn saving_dates_adds_no_clash(
  before: State,
  after: State,
  person_id: Str,
  ids: [Text],
  replies: [Reply],
) {
  require only_books(before, after, person_id, ids, replies), are_clear(before, person_id, replies)
  claim every i, reply in replies {
    not reply.is_taken() or is_clear(after, person_id, reply.span, ids[i])
  }
}
