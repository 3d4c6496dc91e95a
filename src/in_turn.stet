// A calendar answers a series' dates one by one, counting the earlier ones that it took.
part of calendars

// `availability` is the date's when its turn came.
pub data Reply { span: Span, availability: Availability, answer: Answer }

pub fn Reply.is_taken(self) -> Bool { @answer is :accepted | :forced }

// One calendar's replies so far. If the dates are its owner's own choice, it takes each that's
// free, and forces those that don't fit. Otherwise it only takes those that are possible.
pub type Replies {
  pub readonly is_own_choice: Bool,
  pub readonly dates: List<Reply>,
  pub readonly start: Calendar,
  pub readonly current: Calendar,  // This has the dates that it took.
}

// How a person's saved calendar answers these dates.
pub fn replies_of(
  db: State,
  person_id: Str,
  now: Moment,
  spans: [Span],
  is_own_choice: Bool,
) -> List<Reply> {
  Calendar(db, person_id, now).answer_in_turn(spans, is_own_choice).dates
}

// The caller puts the earliest date first.
pub fn Calendar.answer_in_turn(self, spans: [Span], is_own_choice: Bool) -> Replies {
  var replies = Replies { is_own_choice, dates: [], start: self, current: self }
  for span in spans { replies.add(span) }
  replies
}

fn Replies.add(edit self, span: Span) {
  reply = @current.reply_to(span, @is_own_choice)
  if reply.is_taken() { @current.add_meeting(span) }
  @dates.push(reply)
}

fn Calendar.reply_to(self, span: Span, is_own_choice: Bool) -> Reply {
  availability = @availability(span)
  answer: Answer = match availability {
    :possible => :accepted
    :tight | :off_hours if is_own_choice => if impact.fits_by_counting(span, @work, @free) {
      :accepted
    } else {
      :forced
    }
    else => :waiting
  }

  Reply { span, availability, answer }
}

fn Calendar.add_meeting(edit self, span: Span) {
  @free.remove_range(planner.room_before(@free, span.start), planner.room_before(@free, span.end()))
  @booked.push(span)
}

// The tasks that the dates it took leave further short between them, by id.
pub fn Replies.losses(self) -> List<(Text, Impact)> {
  @start.losses_among(impact.of_keeping(@current.free, @start.work, @start.free))
}
