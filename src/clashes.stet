// Which meeting is in someone's way. Only the people in a meeting see its title, so this only ever
// looks among the user's own, whoever it's asked about.
import zone { Zone }
import server/backend { User }
import ./access
import ./meeting { Meeting }
import ./slots { Span }
import ./state { State }
import ./zones { WallSpan }

// A meeting that's in the way of a time, by the user's clock.
pub data Clash { title: Text, local: WallSpan, begins_that_day: Bool }

// The user's meetings that overlap a time, earliest first, whatever anyone answered.
pub type Overlaps { span: Span, meetings: List<(Text, Meeting)> }

// `without` is the id of a meeting to leave out, because it's being moved.
pub fn Overlaps.new(db: State, user: User, span: Span, without: Text? = none) -> Overlaps {
  meetings = access.meetings_during(db, user, span).filter(((id, _)) => id != without)
  Overlaps { span, meetings: meetings.sorted_by(((_, it)) => it.span.start) }
}

fn Overlaps.earliest_for(self, person_id: Str) -> read Meeting? {
  @meetings.first_where(((_, it)) => it.books(person_id))?.1
}

pub fn Overlaps.title_for(self, person_id: Str) -> Text? { @earliest_for(person_id)?.title }

pub fn Overlaps.clash_for(self, person_id: Str, in_zone: Zone) -> Clash? {
  found = try @earliest_for(person_id)
  local = zones.wall_span(in_zone, found.span)
  begins_that_day = local.start.date == zones.start_of(in_zone, @span.start).date
  Clash { title: found.title, local, begins_that_day }
}

// The meeting that's in the user's own way.
pub fn own(db: State, user: User, in_zone: Zone, span: Span, without: Text? = none) -> Clash? {
  Overlaps(db, user, span, without).clash_for(user.id, in_zone)
}

// What a refusal calls the meeting that's in the way.
pub fn mention(title: Text?) -> Text {
  if title is some(known) { "“{known}”" } else { "a meeting" }
}
