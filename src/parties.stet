// The people who are asked about a time, whether in a search, for a meeting or for a series.
import zone { Zone }
import server/backend { User }
import ./account { name_of }
import ./calendars { Availability, Calendar }
import ./clashes { Clash, Overlaps }
import ./state { State }

// All that the user's request reads about one person, who may be the user.
pub type Party {
  pub readonly id: Text,
  pub readonly name: Text,
  pub readonly is_you: Bool,
  pub readonly calendar: Calendar,
}

// `without` is the id of a meeting to leave out, because it's being moved.
pub fn load_parties(
  db: State,
  user: User,
  now: Moment,
  ids: [Text],
  without: Text? = none,
) -> List<Party> {
  claim result.size == ids.size
  claim every i, party in result {
    (party.id, party.name, party.is_you) == (ids[i], name_of(db, ids[i]), ids[i] == user.id)
      and Calendar(db, ids[i], now, without) returns _
      and identical(party.calendar, Calendar(db, ids[i], now, without))
  }

  ids.map(id => Party {
    id,
    name: name_of(db, id),
    is_you: id == user.id,
    calendar: Calendar(db, id, now, without),
  })
}

// Why one person's calendar wouldn't accept a time. This is all that a colleague learns of it.
// `clash` is the meeting that's in their way, if the user is in it too.
pub data Obstacle { name: Text, is_you: Bool, reason: Availability, clash: Clash? }

// `reason` is what their calendar said of the time. There's no obstacle if it's possible.
pub fn Party.obstacle(self, reason: Availability, overlaps: Overlaps, in_zone: Zone) -> Obstacle? {
  if reason is :possible { return none }
  Obstacle { name: @name, is_you: @is_you, reason, clash: overlaps.clash_for(@id, in_zone) }
}
