// The numbered cases are those of the ticket for saying which meeting is in the way.
import calls { Seen }
import server/scenarios { TestClient }
import ./account { joined }
import ./costs { Shortfall }
import ./my_meetings { occasion_for, terms_for }
import ./new_series { play_in_january }
import ./organizing { ask }
import ./repeats { span_at }

with scenarios

fn set_aside(person: TestClient, title: Str, start: Str, length: slots.Length = 2) -> Text {
  ask(person, [], span_at(start, length), title)
}

fn decline(guest: TestClient, id: Str) {
  guest.send(Server.my_meetings.decline(occasion_for(guest, id)))
}

fn move(organizer: TestClient, id: Str, span: Span) {
  organizer.send(Server.organizing.move(id, span, Seen.of(List<Shortfall>())))
}

// ## Refusals

test "a refusal to book, move or accept gives the title of the user's own meeting" {
  play_in_january(() => {
    (ann, bo, late) = (joined("Ann"), joined("Bo"), span_at("2027-01-11 19:30"))
    request = ask(bo, ["Ann"], late)
    _ = set_aside(ann, "Dentist", "2027-01-11 19:00")
    errand = set_aside(ann, "Errand", "2027-01-11 20:00")
    refusal = "You already have “Dentist” then."
    expect ask(ann, [], late) fails e and e.message == refusal
    expect move(ann, errand, late) fails e and e.message == refusal
    expect ann.send(Server.my_meetings.accept(terms_for(ann, request))) fails e
      and e.message == refusal
  })
}

test "a refusal passes over the meeting that's being moved, though it's the earliest" {
  play_in_january(() => {
    (ann, bo, cy) = (joined("Ann"), joined("Bo"), joined("Cy"))
    id = ask(ann, ["Bo"], span_at("2027-01-11 09:00"))
    budget = ask(cy, ["Ann", "Bo"], span_at("2027-01-11 10:00"), "Budget")
    later = span_at("2027-01-11 09:30")
    expect move(ann, id, later) fails e and e.message == "You already have “Budget” then."
    decline(ann, budget)
    expect move(ann, id, later) fails e and e.message == "Bo already has “Budget” then."
    decline(bo, budget)
    move(ann, id, later)
  })
}

test "a refusal only names a guest's meeting to someone who's in it" {
  play_in_january(() => {
    (ann, bo, cy) = (joined("Ann"), joined("Bo"), joined("Cy"))
    _ = set_aside(bo, "Interview", "2027-01-11 09:00")
    both_hours = span_at("2027-01-11 09:00", 4)
    expect ask(ann, ["Bo"], both_hours) fails e and e.message == "Bo already has a meeting then."
    decline(ann, ask(cy, ["Ann", "Bo"], span_at("2027-01-11 10:00"), "Budget"))
    expect ask(ann, ["Bo"], both_hours) fails e and e.message == "Bo already has “Budget” then."
  })
}

test "the longest meeting is named from its first half hour to its last" {
  play_in_january(() => {
    ann = joined("Ann")
    _ = set_aside(ann, "Offsite", "2027-01-11 09:00", 16)
    span = each(span_at("2027-01-11 08:30"), span_at("2027-01-11 16:30"))
    expect ask(ann, [], span) fails e and e.message == "You already have “Offsite” then."
  })
}
