// A calendar answers a series' dates one by one, counting the earlier ones that it took.
part of calendars

// `availability` is the date's when its turn came.
pub data Reply { span: Span, availability: Availability, answer: Answer }

pub fn Reply.is_taken(self) -> Bool { @answer is :accepted | :forced }

// One calendar's replies so far. If the dates are its owner's own choice, it takes each that's
// free, and forces those that don't fit. Otherwise it only takes those that are possible.
pub type Replies {
  pub readonly is_own_choice: Bool,
  pub readonly dates: List<Reply>,
  pub readonly start: Calendar,
  pub readonly current: Calendar,  // This has the dates that it took.
}
  claim @current.has_same_tasks(@start) and identical(@current.working, @start.working)
  claim identical(@current.free, left_after(@dates, @start.free))
  claim every slot: Int {
    is_covered(@current.booked, slot) == (is_covered(@start.booked, slot) or takes(@dates, slot))
  }
  claim every i, reply in @dates { @start.replies_after(@dates[..i], reply, @is_own_choice) }
  claim are_apart(@dates)
  claim forces_any(@dates) or @current.is_no_shorter_than(@start)

// How a person's saved calendar answers these dates.
pub fn replies_of(
  db: State,
  person_id: Str,
  now: Moment,
  spans: [Span],
  is_own_choice: Bool,
) -> List<Reply> {
  proved require slots.are_ahead(spans, now)
  claim result.size == spans.size and every i, reply in result { reply.span == spans[i] }
  claim every i, reply in result {
    Calendar(db, person_id, now).replies_after(result[..i], reply, is_own_choice)
  }

  // These are the harms to rule out.
  claim are_clear(db, person_id, result)
  claim forces_any(result) or has_room_for_all(db, person_id, now, result)
  claim is_own_choice or every reply in result {
    reply.answer is :waiting
      or (reply.answer is :accepted and db.working_time_of(person_id).works_through(reply.span))
  }

  Calendar(db, person_id, now).answer_in_turn(spans, is_own_choice).dates
}

// The caller puts the earliest date first.
pub fn Calendar.answer_in_turn(self, spans: [Span], is_own_choice: Bool) -> Replies {
  claim identical(result.start, self) and result.is_own_choice == is_own_choice
  claim result.dates.size == spans.size
    and every i, reply in result.dates { reply.span == spans[i] }

  var replies = Replies { is_own_choice, dates: [], start: self, current: self }
  for span in spans { replies.add(span) }
  replies
}

fn Replies.add(edit self, span: Span) {
  claim identical(@start, old @start) and @is_own_choice == old @is_own_choice
  claim @dates.size == old @dates.size + 1 and @dates[@dates.size - 1].span == span
  claim every i, reply in old @dates { @dates[i] == reply }

  reply = @current.reply_to(span, @is_own_choice)
  prove @start.replies_after(@dates, reply, @is_own_choice)
  prove every earlier in @dates {
    if earlier.is_taken() and earlier.span.overlaps(span) {
      takes(@dates, max(earlier.span.start, span.start))
    }
  }

  if reply.is_taken() { @current.add_meeting(span) }
  @dates.push(reply)
  prove every slot: Int {
    takes(@dates, slot) == (takes(old @dates, slot) or (reply.is_taken() and span.covers(slot)))
  }

  prove every i in 0..@dates.size { identical(@dates[..i], (old @dates)[..i]) }
  proof same_members_sorted(@current.free, left_after(@dates, @start.free), (a, b) => a < b)
}

fn Calendar.reply_to(self, span: Span, is_own_choice: Bool) -> Reply {
  claim result.span == span and result.availability == @availability(span)
  claim result.is_taken()
    == if is_own_choice {
      result.availability is not :busy
    } else {
      result.availability is :possible
    }

  claim result.answer
    == if not result.is_taken() {
      Answer.waiting
    } else if @fits(span) {
      Answer.accepted
    } else {
      Answer.forced
    }

  availability = @availability(span)
  answer: Answer = match availability {
    :possible => :accepted
    :tight | :off_hours if is_own_choice => if impact.fits_by_counting(span, @work, @free) {
      :accepted
    } else {
      :forced
    }
    else => :waiting
  }

  Reply { span, availability, answer }
}

fn Calendar.add_meeting(edit self, span: Span) {
  claim @has_same_tasks(old self) and identical(@working, old @working)
  claim identical(@booked, old @booked + [span])
  claim identical(@free, impact.left_by(span, old @free))

  (first, end) = (planner.room_before(@free, span.start), planner.room_before(@free, span.end()))
  proof planner.room_grows(@free, span.start, span.end())
  @free.remove_range(first, end)
  @booked.push(span)
  prove every slot in @free { (old @free).has(slot) and not span.covers(slot) }
  prove every slot in old @free { span.covers(slot) or @free.has(slot) }
  prove slots.are_in_order(@free)
  proof same_members_sorted(@free, impact.left_by(span, old @free), (a, b) => a < b)
}

// The tasks that the dates it took leave further short between them, by id.
pub fn Replies.losses(self) -> List<(Text, Impact)> {
  claim result.is_empty() == @start.fits_all(@dates)

  // It lists just the tasks that lose time, each with its own figures.
  spec work = @start.work
  spec free = @start.free
  claim every (id, loss) in result {
    any i in 0..work.size {
      id == @start.task_ids[i]
        and loss.short_before == shortfall(work, free, i)
        and loss.short_after == shortfall(work, left_after(@dates, free), i)
    }
  }

  claim every i, id in @start.task_ids {
    (shortfall(work, left_after(@dates, free), i) > shortfall(work, free, i))
      == any loss in result { loss.0 == id }
  }

  @start.losses_among(impact.of_keeping(@current.free, @start.work, @start.free))
}

// ## The words that claims about series use

pub spec fn takes(replies: [Reply], slot: Int) -> Bool {
  any reply in replies { reply.is_taken() and reply.span.covers(slot) }
}

pub spec fn forces_any(replies: [Reply]) -> Bool {
  any reply in replies { reply.answer is :forced }
}

// The free time that's left by the dates that were taken.
spec fn left_after(replies: [Reply], free: [Slot]) -> [Slot] {
  claim if slots.are_in_order(free) { slots.are_in_order(result) }
  claim every slot: Slot {
    result.has(slot) == (free.has(slot) and not takes(replies, slot))
  }

  free.filter(slot => not takes(replies, slot))
}

// This is the right reply, after the earlier ones.
pub spec fn Calendar.replies_after(
  self,
  earlier: [Reply],
  reply: Reply,
  is_own_choice: Bool,
) -> Bool {
  (span, left) = (reply.span, left_after(earlier, @free))
  is_busy = any slot in span.start..span.end() { is_covered(@booked, slot) or takes(earlier, slot) }
  is_in_hours = @working.works_through(span)
  fits = every i in 0..@work.size {
    shortfall(@work, impact.left_by(span, left), i) <= shortfall(@work, left, i)
  }

  match reply.availability {
    :busy => is_busy and reply.answer is :waiting
    :possible => not is_busy and is_in_hours and fits and reply.answer is :accepted
    :tight | :off_hours => not is_busy
      and (if reply.availability is :tight { is_in_hours and not fits } else { not is_in_hours })
      and reply.answer
        == if not is_own_choice {
          Answer.waiting
        } else if fits {
          Answer.accepted
        } else {
          Answer.forced
        }
  }
}

// No task would fall further short if the dates that were taken had their time.
pub spec fn Calendar.fits_all(self, replies: [Reply]) -> Bool {
  every i in 0..@work.size {
    shortfall(@work, left_after(replies, @free), i) <= shortfall(@work, @free, i)
  }
}

pub spec fn has_room_for_all(db: State, person_id: Str, now: Moment, replies: [Reply]) -> Bool {
  Calendar(db, person_id, now) returns _ and Calendar(db, person_id, now).fits_all(replies)
}

pub spec fn are_apart(replies: [Reply]) -> Bool {
  every j, later in replies {
    every i in 0..j {
      not (replies[i].is_taken() and later.is_taken() and replies[i].span.overlaps(later.span))
    }
  }
}

// The dates that were taken overlap neither one another, nor any of the person's saved meetings.
pub spec fn are_clear(db: State, person_id: Str, replies: [Reply]) -> Bool {
  are_apart(replies) and every reply in replies {
    not reply.is_taken() or is_clear(db, person_id, reply.span, none)
  }
}
