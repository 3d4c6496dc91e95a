import tasks
import test_tabs
import server/saved_state { fake_tx }
import server/scenarios { kill, start, TestClient }
import ./account { joined, signed_in }
import ./finder { Search }
import ./helpers/meetings {
  answers, ask, booking, decline, flooded, ids_of, listed, moving, occasion_for, outlook, terms_for,
}
import ./helpers/planning { add_task, figures }
import ./helpers/screens { rows }
import ./helpers/series { dates_of, move_date, pattern_of, previewed }
import ./helpers/times { day_of, span_at, utc, wall }
import ./main { play, play_in_january }
import ./my_meetings { ListedMeeting }
import ./my_week
import ./new_series
import ./people

with scenarios

test "each guest's calendar accepts if their work fits, and otherwise asks them" {
  play(() => {
    (ann, bo, cy) = (joined("ann"), joined("bo"), joined("cy"))
    _ = add_task(ann, "Report", 2, wall(1, "12:00"))
    _ = add_task(cy, "Slides", 1.5, wall(1, "12:00"))
    id = ask(bo, ["ann", "cy", "cy"], span_at("2027-03-01 10:00"))
    expect answers(bo, id) == "ann waiting, bo accepted, cy accepted"
    expect figures(ann) == ["Report 0/4/0"] and figures(cy) == ["Slides 0/3/0"]
    expect outlook(joined("di"), Search { guest_ids: ids_of(bo, ["cy"]), length: 1 }, 0)
      == "tbbtt........"
  })
}

test "a guest is asked about a time outside their hours" {
  play(() => {
    (_, bo) = (joined("ann"), joined("bo"))
    span =
      each(span_at("2027-03-02 11:30"), span_at("2027-03-02 16:30"), span_at("2027-03-06 10:00"))
    expect answers(bo, ask(bo, ["ann"], span)) == "ann waiting, bo accepted"
  })
}

test "an organizer's own work gives way only once they've seen the cost" {
  play(() => {
    (ann, bo, span) = (joined("ann"), joined("bo"), span_at("2027-03-01 10:00"))
    _ = add_task(ann, "Report", 2, wall(1, "12:00"))
    expect ask(ann, ["bo"], span) fails e and e.message.contains("cost your tasks has changed")

    cost = Seen.of(ann.send(Server.costs.of_time(span, none)).shortfalls)
    id = ann.send(Server.organizing.book(ids_of(ann, ["bo"]), span, cost, Agenda { title: "Sync" }))
    expect figures(ann) == ["Report 0/3/1"]
    expect answers(ann, id) == "ann forced, bo accepted"
    expect answers(bo, id) == "ann accepted, bo accepted"
  })
}

test "a booking is refused if it clashes, is past or far off, or is with someone who has left" {
  play(() => {
    (ann, bo, cy) = (joined("ann"), joined("bo"), joined("cy"))
    _ = ask(bo, ["ann"], span_at("2027-03-02 10:00"))
    expect ask(cy, ["ann"], span_at("2027-03-02 10:30")) fails e
      and e.message == "ann already has a meeting then."
    expect ask(ann, [], span_at("2027-03-02 09:30")) fails e
      and e.message == "You already have “Sync” then."
    expect ask(ann, [], span_at("2027-03-01 09:00")) fails e
      and e.message == "That time has already passed."
    expect ask(ann, [], Span { start: 200_000_000, length: 2 }) fails e
      and e.message.contains("two years")
    expect ann.send(booking(["nobody"], span_at("2027-03-03 10:00"))) fails e
      and e.kind is :not_found

    guest_ids = ids_of(ann, ["cy"])
    signed_in("admin").send(Server.people.set_disabled(guest_ids[0], true))
    expect ann.send(booking(guest_ids, span_at("2027-03-03 10:00"))) fails e
      and e.message.contains("isn't active")
  })
}

// On this day, the user sets an hour aside in the next week.
fn book_on(day: Int, edit db: State, user_id: Str, clock: Str) {
  // A fake's ids come from its time, so each call needs its own.
  var tx = fake_tx(user_id, slots.start_of(utc(day, "09:00")) + 1ms * db.meetings.size())
  (user, no_cost) = (backend.fake_user(user_id), Seen.of(List<Shortfall>()))
  _ = book(user, edit db, edit tx, [], span_at("2027-03-09 {clock}"), no_cost, Agenda {
    title: "Errand",
  })
}

test "an organizer stops at 1,000 meetings to come, which don't count against their guests" {
  var db = flooded(999)
  book_on(1, edit db, "bo", "10:00")
  expect book_on(1, edit db, "bo", "14:00") fails calls.CallError(e)
    and e.message.contains("1,000 meetings")
  for clock in ["10:00", "14:00"] { book_on(1, edit db, "ann", clock) }
  book_on(6, edit db, "bo", "14:00")
}

test "a time that can't be booked has no cost to ask about" {
  play(() => {
    span = Span { start: 200_000_000, length: 16 }
    expect joined("ann").send(Server.costs.of_time(span, none)) fails e
      and e.message.contains("two years")
  })
}

test "three people race for Ann's one spare hour, and only one gets it" {
  play(() => {
    ann = joined("ann")
    _ = add_task(ann, "Report", 5.5, wall(1, "17:00"))
    askers = ["bo", "cy", "di"].map(name => joined(name))
    (guest_ids, clocks) = (ids_of(askers[0], ["ann"]), ["10:00", "13:00", "15:00"])
    simulate(only: [], () => {
      _ = tasks.map_index(
        3,
        i => askers[i].post_call(booking(guest_ids, span_at("2027-03-01 {clocks[i]}"))),
      )
    })

    given = ann.send(Server.my_meetings.upcoming()).map(it => Text(it.my_answer.name))
    expect given.sorted() == ["accepted", "waiting", "waiting"]
    expect figures(ann) == ["Report 0/11/0"]
  })
}

test "a meeting is booked once, whether the server crashes, its disk fails or a reply is lost" {
  play(() => {
    (ann, bo) = (joined("ann"), joined("bo"))
    call = booking(ids_of(bo, ["ann"]), span_at("2027-03-05 10:00"))
    same_call = bo.with_header("idempotency-key", "k1")
    _ = simulate(() => same_call.post_call(call))
    id = same_call.send(call)
    kill()
    start([])
    expect ann.send(Server.my_meetings.upcoming()).map(it => it.id) == [id]
    expect ask(ann, [], span_at("2027-03-05 10:00")) fails e
      and e.message.contains("already have “Sync”")
  })
}

// ## Moving and canceling

test "a meeting that's moved can reuse its own time, and the slack that it took" {
  play(() => {
    (ann, bo) = (joined("ann"), joined("bo"))
    _ = add_task(ann, "Report", 1.5, wall(1, "12:00"))
    id = ask(bo, ["ann"], span_at("2027-03-01 10:00"))
    search = Search { guest_ids: ids_of(bo, ["ann"]), length: 2 }
    expect outlook(bo, search, 0) == "bbbt......."
    expect outlook(bo, Search { ..search, moving: id }, 0) == "..........."
    bo.send(moving(id, span_at("2027-03-01 10:30")))
    expect answers(bo, id) == "ann accepted, bo accepted" and figures(ann) == ["Report 0/3/0"]
  })
}

test "a guest who forced or declined a meeting is asked again when it moves" {
  play(() => {
    (ann, bo, cy) = (joined("ann"), joined("bo"), joined("cy"))
    _ = add_task(ann, "Report", 2, wall(1, "12:00"))
    id = ask(bo, ["ann", "cy"], span_at("2027-03-01 10:00"))
    accepting = Server.my_meetings.accept(terms_for(ann, id))
    declining = Server.my_meetings.decline(occasion_for(cy, id))
    ann.send(accepting)
    cy.send(declining)
    expect bo.send(moving(id, span_at("2027-03-01 10:00"))) fails e
      and e.message.contains("already at")

    bo.send(moving(id, span_at("2027-03-01 11:00")))
    expect answers(bo, id) == "ann waiting, bo accepted, cy asked_again"
    expect figures(ann) == ["Report 0/4/0"]
    expect ann.send(accepting) fails e and e.code == "changed_elsewhere"
    expect cy.send(declining) fails e and e.code == "changed_elsewhere"
  })
}

test "moving a meeting away and back doesn't book a guest who declined it" {
  play(() => {
    (ann, bo) = (joined("ann"), joined("bo"))
    id = ask(bo, ["ann"], span_at("2027-03-02 10:00"))
    decline(ann, id)
    bo.send(moving(id, span_at("2027-03-02 14:00")))
    bo.send(moving(id, span_at("2027-03-02 10:00")))
    expect ann.send(Server.my_week.get(none)).days[1].entries.map(it => it.kind) == [:request]
  })
}

test "forcing a meeting never forces the time that it's being moved to" {
  play(() => {
    (ann, bo) = (joined("ann"), joined("bo"))
    _ = add_task(ann, "Report", 2, wall(1, "12:00"))
    id = ask(bo, ["ann"], span_at("2027-03-01 10:00"))
    var racers = [
      (copy ann, Server.my_meetings.accept(terms_for(ann, id))),
      (copy bo, moving(id, span_at("2027-03-01 11:00"))),
    ]

    if each(false, true) { racers.reverse() }
    simulate(only: [], () => {
      _ = tasks.map_index(2, i => racers[i].0.post_call(racers[i].1))
    })

    expect listed(ann, id).span == span_at("2027-03-01 11:00")
    expect answers(ann, id) == "ann waiting, bo accepted" and figures(ann) == ["Report 0/4/0"]
  })
}

test "canceling a meeting frees its time, and it can't be brought back" {
  play(() => {
    (ann, bo) = (joined("ann"), joined("bo"))
    id = ask(bo, ["ann"], span_at("2027-03-01 10:00"))
    _ = add_task(ann, "Report", 2, wall(1, "12:00"))
    expect figures(ann) == ["Report 0/3/1"]
    bo.send(Server.organizing.cancel(occasion_for(bo, id)))
    expect figures(ann) == ["Report 0/4/0"]
    expect ann.send(Server.my_meetings.accept(terms_for(ann, id))) fails e
      and e.message.contains("canceled")
    expect bo.send(moving(id, span_at("2027-03-02 10:00"))) fails e
      and e.message.contains("canceled")
  })
}

test "neither a guest nor an outsider can move, rename or cancel a meeting" {
  play(() => {
    (ann, bo, cy) = (joined("ann"), joined("bo"), joined("cy"))
    id = ask(bo, ["ann"], span_at("2027-03-01 10:00"))
    renaming =
      Server.organizing.set_agenda(id, Edit.of(Agenda { title: "Sync" }, Agenda { title: "Mine" }))
    canceling = Server.organizing.cancel(occasion_for(ann, id))
    for (person, refusal) in [(ann, "forbidden"), (copy cy, "not_found")] {
      expect person.send(moving(id, span_at("2027-03-02 10:00"))) fails e and e.kind.name == refusal
      expect person.send(renaming) fails e and e.kind.name == refusal
      expect person.send(canceling) fails e and e.kind.name == refusal
    }

    expect outlook(cy, Search { guest_ids: [], length: 2, moving: id }, 0) fails e
      and e.kind is :not_found
  })
}

// ## The order of people

fn people_in(meeting: ListedMeeting) -> List<Text> { meeting.attendees.map(it => it.name) }

test "each person is listed once, and the organizer is last unless a series listed them"
    with test_tabs {
  play_in_january(() => {
    (ann, bo, _) = (joined("Ann"), joined("Bo"), joined("Cy"))
    guest_ids = ids_of(bo, ["Cy", "Ann"]) + ids_of(ann, ["Bo", "Cy"])
    single = ann.send(booking(guest_ids, span_at("2027-01-11 10:00")))
    expect people_in(listed(ann, single)) == ["Cy", "Bo", "Ann"]

    weekly = pattern_of("2027-01-12 10:00", :weekly, "2027-01-19")
    terms = Seen.of(previewed(ann, ["Cy", "Bo"], weekly).terms)
    id = ann.send(Server.new_series.book(guest_ids, weekly, terms, Agenda { title: "Sync" }))
    expect dates_of(ann, id).map(people_in) == [["Ann", "Cy", "Bo"], ["Ann", "Cy", "Bo"]]
    expect rows(bo.open_tab("/meetings")).filter(it => it.contains("With")) == [
      "Mon, Jan 11, 2027, 10:00 AM – 11:00 AM · With Cy and Ann",
      "Every week · 2 dates left · With Ann and Cy",
    ]

    move_date(ann, id, "01-12", "2027-01-12 11:00")
    expect dates_of(ann, id).map(people_in) == [["Cy", "Bo", "Ann"], ["Ann", "Cy", "Bo"]]
  })
}

test "a guest who had declined keeps their place in the list when a meeting moves" {
  play_in_january(() => {
    (ann, bo, _, _) = (joined("Ann"), joined("Bo"), joined("Cy"), joined("Di"))
    id = ask(ann, ["Di", "Bo", "Cy"], span_at("2027-01-11 10:00"))
    decline(bo, id)
    ann.send(moving(id, span_at("2027-01-11 11:00")))
    expect people_in(listed(ann, id)) == ["Di", "Bo", "Cy", "Ann"]
  })
}

test "the organizer's clash comes first, and then the guests' in the order that they were named" {
  play_in_january(() => {
    (ann, bo, cy, span) = (joined("Ann"), joined("Bo"), joined("Cy"), span_at("2027-01-13 14:00"))
    for guest in [bo, cy] { _ = ask(guest, [], span) }
    expect ask(ann, ["Cy", "Bo"], span) fails e and e.message == "Cy already has a meeting then."
    expect ask(ann, ["Bo", "Cy"], span) fails e and e.message == "Bo already has a meeting then."
    _ = ask(ann, [], span, "Lunch")
    expect ask(ann, ["Cy", "Bo"], span) fails e and e.message == "You already have “Lunch” then."

    guest_ids = ids_of(ann, ["Cy", "Bo", "Cy"])
    search = Search { guest_ids, length: 2, week: day_of("2027-01-13") }
    choice =
      ann.send(Server.finder.times(search)).days[2].choices.first_where(it => it.span == span)
    expect choice?.obstacles.map(it => it.name) == ["Ann", "Cy", "Bo"]
  })
}
