// Books, moves and answers single meetings, and reads them back.
import calls { Seen }
import server/scenarios { TestClient }
import ../../share/meeting_state { Answer }
import ../agendas { Agenda }
import ../costs { Shortfall }
import ../finder { Search }
import ../meeting { GuestIds, Meeting }
import ../my_meetings { ListedMeeting, Terms }
import ../organizing { Occasion }
import ../slots { Span }
import ../state { State }
import ./times { span_at }

pub fn ids_of(viewer: TestClient, names: [Str]) -> List<Text> {
  everyone = viewer.send(Server.finder.colleagues())
  names.map(name => (everyone.first_where(it => it.name == name) else panic("not a colleague")).id)
}

// A letter for each of the day's choices: "." if it's possible, or else the first of its reason.
pub fn outlook(viewer: TestClient, search: Search, weekday: Int) -> Text {
  choices = viewer.send(Server.finder.times(search)).days[weekday].choices
  choices.map(choice => Text(choice.obstacles.first()?.reason.name[..1] else ".")).join("")
}

// The call of an organizer who saw no cost.
pub fn booking(guest_ids: GuestIds, span: Span, title: Str = "Sync") -> calls.ExportCall<Text> {
  Server.organizing.book(guest_ids, span, Seen.of(List<Shortfall>()), Agenda { title })
}

pub fn ask(organizer: TestClient, guests: [Str], span: Span, title: Str = "Sync") -> Text {
  organizer.send(booking(ids_of(organizer, guests), span, title))
}

pub fn set_aside(person: TestClient, title: Str, start: Str, length: slots.Length = 2) -> Text {
  ask(person, [], span_at(start, length), title)
}

// The call of an organizer who saw no cost.
pub fn moving(id: Str, span: Span) -> calls.ExportCall<()> {
  Server.organizing.move(id, span, Seen.of(List<Shortfall>()))
}

pub fn listed(person: TestClient, id: Str) -> ListedMeeting {
  person.send(Server.my_meetings.upcoming()).first_where(it => it.id == id) else panic("not listed")
}

// Everyone's answer, as this person sees it.
pub fn answers(person: TestClient, id: Str) -> Text {
  listed(person, id).attendees
    .map(it => "{it.name} {it.answer?.name else "disabled"}")
    .sorted()
    .join(", ")
}

pub fn occasion_for(person: TestClient, id: Str) -> Seen<Occasion> {
  Seen.of(Occasion { id, span: listed(person, id).span })
}

pub fn terms_for(guest: TestClient, id: Str) -> Seen<Terms> {
  shown = listed(guest, id)
  Seen.of(Terms {
    occasion: Occasion { id, span: shown.span },
    shortfalls: shown.cost?.shortfalls else [],
  })
}

pub fn decline(guest: TestClient, id: Str) {
  guest.send(Server.my_meetings.decline(occasion_for(guest, id)))
}

// Bo has asked Ann to this many meetings on March 5, and canceled each of them.
pub fn flooded(count: Int) -> State {
  var db = State {}
  for i in 0..count {
    db.meetings.put("{i}", Meeting {
      organizer_id: "bo",
      title: "Again",
      note: "",
      span: span_at("2027-03-05 10:00"),
      answers: Map.of(["ann", "bo"], id => (Text(id), Answer.accepted)),
      is_canceled: true,
    })
  }

  db
}
