// Which meeting is in someone's way. Only the people in a meeting see its title, so this only ever
// looks among the user's own, whoever it's asked about.
import zone { Zone }
import server/backend { User }
import ../share/direction { quoted }
import ./access
import ./meeting { Meeting }
import ./slots { Span }
import ./state { State }
import ./zones { WallSpan }

// A meeting that's in the way of a time, by the user's clock.
pub data Clash { title: Text, local: WallSpan, begins_that_day: Bool }

// The user's meetings that overlap a time, earliest first, whatever anyone answered.
pub type Overlaps { span: Span, meetings: List<(Text, Meeting)> }

// `without` is the id of a meeting to leave out, because it's being moved.
pub fn Overlaps.new(db: State, user: User, span: Span, without: Text? = none) -> Overlaps {
  claim result.span == span
  claim every (id, saved) in result.meetings {
    identical(db.meetings.row(id), some(saved)) and is_known(db, user, span, without, id)
  }

  claim every id: Text {
    if is_known(db, user, span, without, id) {
      any found in result.meetings { found.0 == id }
    }
  }

  claim every j, later in result.meetings {
    every i in 0..j { result.meetings[i].1.span.start <= later.1.span.start }
  }

  meetings = access.meetings_during(db, user, span).filter(((id, _)) => id != without)
  Overlaps { span, meetings: meetings.sorted_by(((_, it)) => it.span.start) }
}

fn Overlaps.earliest_for(self, person_id: Str) -> read Meeting? {
  @meetings.first_where(((_, it)) => it.books(person_id))?.1
}

pub fn Overlaps.title_for(self, person_id: Str) -> Text? { @earliest_for(person_id)?.title }

pub fn Overlaps.clash_for(self, person_id: Str, in_zone: Zone) -> Clash? {
  found = try @earliest_for(person_id)
  local = zones.wall_span(in_zone, found.span)
  begins_that_day = local.start.date == zones.start_of(in_zone, @span.start).date
  Clash { title: found.title, local, begins_that_day }
}

// The meeting that's in the user's own way.
pub fn own(db: State, user: User, in_zone: Zone, span: Span, without: Text? = none) -> Clash? {
  Overlaps(db, user, span, without).clash_for(user.id, in_zone)
}

// What a refusal calls the meeting that's in the way.
pub fn mention(title: Text?) -> Text {
  if title is some(known) { quoted(known) } else { "a meeting" }
}

// ## What may be named

// The user is in this meeting, and it overlaps the time.
spec fn is_known(db: State, user: User, span: Span, without: Text?, id: Text) -> Bool {
  id != without
    and db.meetings.row(id) is some(saved)
    and saved.answers.has(user.id)
    and saved.span.start < span.start + span.length
    and span.start < saved.span.start + saved.span.length
}

// This doesn't call `Meeting.books`, so that a slip there can't change the claims too.
spec fn is_going(db: State, person_id: Str, id: Text) -> Bool {
  db.meetings.row(id) is some(saved)
    and not saved.is_canceled
    and saved.answers.get(person_id) is some(:accepted | :forced)
}

pub proof fn names_the_right_meeting(
  db: State,
  user: User,
  person_id: Str,
  span: Span,
  without: Text?,
  in_zone: Zone,
) {
  spec overlaps = Overlaps(db, user, span, without)
  spec named = overlaps.clash_for(person_id, in_zone)

  // What's named really is in the person's way, and is never a meeting that the user isn't in.
  // Of those, it's the earliest.
  claim if named is some(clash) {
    any id: Text {
      is_known(db, user, span, without, id)
        and is_going(db, person_id, id)
        and db.meetings.row(id) is some(saved)
        and clash.title == saved.title
        and clash.local == zones.wall_span(in_zone, saved.span)
        and every other: Text {
          if is_known(db, user, span, without, other) and is_going(db, person_id, other) {
            db.meetings.row(other) is some(it) and saved.span.start <= it.span.start
          }
        }
    }
  }

  // If there's one that the user may be told about, they are, and a refusal has the same title.
  claim if Overlaps(db, user, span, without) returns _
      and overlaps.clash_for(person_id, in_zone) returns _ {
    overlaps.title_for(person_id) == named?.title and every id: Text {
      if is_known(db, user, span, without, id) and is_going(db, person_id, id) { named is not none }
    }
  }
}
