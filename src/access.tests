import calls { Edit, Seen }
import server/access_test { Customer }
import server/scenarios { anonymous, TestClient }
import server/two_worlds
import ./account { joined, signed_in }
import ./agendas { Agenda }
import ./costs { Shortfall }
import ./finder { Search }
import ./helpers/meetings { ask, booking, decline, ids_of, moving, occasion_for, terms_for }
import ./helpers/series { accepting_all, ask_series, occasion_on, retitling, series_booking }
import ./helpers/times { march, span_at, wall }
import ./main { play }
import ./my_hours
import ./my_meetings
import ./my_series
import ./my_tasks { Details, OwnTask }
import ./new_series
import ./organizing
import ./people { invited }
import ./repeats { Pattern }

// This fails if a user can see or change what's another's, or use what's only for staff. It finds
// each export by itself. What the app is meant to share is listed here.
test "each route keeps users apart" with scenarios {
  set_time_limit(15m)
  access_test.run(play, set_up_users, [
    :shared("/_calls/account/join"),
    :shared("/_calls/reset/*"),
    :shared("/_calls/finder/*"),
    :shared_input("POST /_calls/organizing/book", "guest_ids"),  // Anyone may invite a colleague.
    :shared_input("POST /_calls/new_series/preview", "guest_ids"),
    :shared_input("POST /_calls/new_series/book", "guest_ids"),

    // Any text may be a new password, even the id of someone else's series.
    :shared_input("POST /_calls/account/change_password", "new_password"),
  ])
}

// The test above lets a `:shared` route send anything. This one plays a scene twice, changing only
// a secret, and fails if any route then sends an outsider something different.
test "only staff can tell what a member's email address is" with scenarios {
  set_time_limit(15m)
  two_worlds.run(play, worlds => {
    (admin, (bo, _)) = (signed_in("admin"), invited("bo"))
    _ = worlds.secretly_either(
      owner: admin,
      outsiders: [bo, anonymous()],
      () => admin.post_call(Server.people.invite("Ann", "ann@example.com", :member)),
      () => admin.post_call(Server.people.invite("Ann", "amy@example.com", :member)),
    )

    _ = bo.send(Server.finder.times(Search { guest_ids: ids_of(bo, ["Admin"]), length: 2 }))
    _ = ask(bo, ["Admin"], span_at("2027-03-01 10:00"))
    repeating = series_booking(bo, ["Admin"], twice_from(2, "14:00"))
    for outsider in [bo, anonymous()] {
      _ = outsider.post_call(repeating)
      _ = outsider.post_call(Server.costs.of_time(span_at("2027-03-01 10:00"), none))
      _ = outsider.post_call(
        Server.new_series.preview(ids_of(bo, ["Admin"]), twice_from(1, "14:00"))
      )
    }
  })
}

test "nothing tells a colleague or an admin what Ann's task is called" with scenarios {
  set_time_limit(15m)
  two_worlds.run(play, worlds => {
    (ann, bo, admin) = (joined("ann"), invited("bo").0, signed_in("admin"))
    task = Details { title: "Resignation letter", estimate: 2, due: wall(1, "12:00") }
    _ = worlds.secretly_either(
      owner: ann,
      outsiders: [bo, admin],
      () => ann.post_call(Server.my_tasks.add(task)),
      () => ann.post_call(Server.my_tasks.add(Details { ..task, title: "Budget" })),
    )

    for outsider in [bo, admin] { cut_into_work(outsider, ann) }
  })
}

// An hour on this day of March, and on the same day of the next week.
fn twice_from(day: Int, clock: Str) -> Pattern {
  Pattern { first: span_at("{march(day)} {clock}"), repeat: :weekly, last_day: march(day + 7) }
}

fn change_onward(organizer: TestClient, series_id: Str, day: Str) {
  _ = organizer.send(retitling(organizer, series_id, day, "Drill"))
  organizer.send(Server.my_series.cancel_onward(occasion_on(organizer, series_id, day)))
}

// Takes each kind of step with a meeting, at times that Ann's work needs.
fn cut_into_work(outsider: TestClient, ann: TestClient) {
  (early, late) = (span_at("2027-03-01 10:00"), span_at("2027-03-01 11:00"))
  search = Search { guest_ids: ids_of(outsider, ["ann"]), length: 2 }
  _ = outsider.send(Server.finder.times(search))
  _ = outsider.send(Server.costs.of_time(early, none))

  forced = ask(outsider, ["ann"], early)
  ann.send(Server.my_meetings.accept(terms_for(ann, forced)))
  waiting = ask(outsider, ["ann"], late)
  expect ask(outsider, ["ann"], early) fails _
  expect outsider.send(moving(waiting, early)) fails _
  _ = outsider.send(Server.finder.times(Search { ..search, moving: forced }))
  _ = outsider.send(Server.costs.of_time(early, forced))
  outsider.send(moving(forced, span_at("2027-03-01 09:30")))
  outsider.send(Server.organizing.cancel(occasion_for(outsider, forced)))

  // Ann forces a meeting of her own, which the outsider answers and then clashes with.
  guest_ids = ids_of(ann, [outsider.send(Server.account.my_name())])
  cost = Seen.of(ann.send(Server.costs.of_time(early, none)).shortfalls)
  hers = ann.send(Server.organizing.book(guest_ids, early, cost, Agenda { title: "Review" }))
  decline(outsider, hers)
  expect ask(outsider, ["ann"], early) fails _
  expect outsider.send(moving(waiting, early)) fails _
  outsider.send(Server.my_meetings.accept(terms_for(outsider, hers)))
  ann.send(Server.organizing.cancel(occasion_for(ann, hers)))

  series = ask_series(outsider, ["ann"], twice_from(1, "10:00"))
  ann.send(accepting_all(ann, series))
  _ = outsider.send(Server.my_series.offer(series))
  change_onward(outsider, series, "03-01")
}

test "nothing tells an outsider what a meeting is about" with scenarios {
  set_time_limit(15m)
  two_worlds.run(play, worlds => {
    (ann, bo) = (joined("ann"), invited("bo").0)
    (span, no_cost) = (span_at("2027-03-02 10:00"), Seen.of(List<Shortfall>()))
    _ = worlds.secretly_either(
      owner: ann,
      outsiders: [bo],
      () => ann.post_call(Server.organizing.book([], span, no_cost, Agenda {
        title: "Interview",
        note: "Rival Ltd",
      })),
      () => ann.post_call(Server.organizing.book([], span, no_cost, Agenda { title: "Dentist" })),
    )

    _ = bo.send(Server.finder.times(Search { guest_ids: ids_of(bo, ["ann"]), length: 2 }))
    _ = bo.send(Server.costs.of_time(span_at("2027-03-01 10:00"), none))
    expect ask(bo, ["ann"], span) fails e and e.message == "ann already has a meeting then."
    change_onward(bo, ask_series(bo, ["ann"], twice_from(2, "10:30")), "03-09")
    his = ask(bo, ["ann"], span_at("2027-03-03 10:00"))
    expect bo.send(moving(his, span)) fails _
    bo.send(moving(his, span_at("2027-03-03 11:00")))
  })
}

test "nothing tells a colleague what Bo had answered, or when he's free, once he's disabled"
    with scenarios {
  set_time_limit(15m)
  two_worlds.run(play, worlds => {
    (ann, (bo, bo_id), admin) = (joined("ann"), invited("bo"), signed_in("admin"))
    (hers, other) =
      (ask(ann, ["bo"], span_at("2027-03-01 10:00")), ask(ann, ["bo"], span_at("2027-03-03 10:00")))
    series = ask_series(ann, ["bo"], twice_from(4, "10:00"))
    (occasion, terms, evening) =
      (occasion_for(bo, hers), terms_for(bo, hers), span_at("2027-03-02 19:00"))

    // Someone has to be able to tell the two apart, so Bo's own meeting is a request to the admin.
    _ = worlds.secretly_either(
      owner: admin,
      outsiders: [ann],
      () => {
        bo.send(Server.my_meetings.accept(terms))
        bo.post_call(booking(ids_of(bo, ["Admin"]), evening))
      },
      () => {
        bo.send(Server.my_meetings.decline(occasion))
        bo.post_call(booking(ids_of(bo, ["Admin"]), span_at("2027-03-02 21:00")))
      },
    )

    admin.send(Server.people.set_disabled(bo_id, true))
    for moving in [none, some(copy hers)] {
      search = Search { guest_ids: [bo_id], length: 2, any_hour: true, moving }
      _ = ann.post_call(Server.finder.times(search))
    }

    change_onward(ann, series, "03-11")
    _ = ann.post_call(booking([bo_id], evening))
    _ = ann.post_call(Server.new_series.preview([bo_id], twice_from(2, "19:00")))
    ann.send(moving(other, evening))
  })
}

// List what a lower role may use after `except`, so that a route that's added later is refused too.
const only_for_admins = """
  /_calls/people/* except /_calls/people/list /_calls/people/invite /_calls/people/withdraw
  /_calls/people/set_disabled
  """

// This is called for each of two users, on one server. If the test can't make an export work, it
// prints a line to add here, and a release waits for that.
fn set_up_users(name: Str) -> Customer {
  (user, signed_out, admin) = (joined(name), joined("old-{name}"), signed_in("admin"))
  expect signed_out.post("/_calls/sign_out", "").status() == 204
  ((clerk, _), (leaver, leaver_id)) =
    (invited("clerk-{name}", :staff), invited("left-{name}", :staff))
  use_hours(user, name)
  use_tasks(user, name)
  use_meetings(user, leaver, name)
  teammate = joined("mate-{name}")
  use_requests(user, teammate, name)
  use_series(user, teammate, name)
  Customer {
    people: [user, teammate],
    staff: [copy admin, copy clerk],  // They may see every user's data.
    staff_only: ["/_calls/people/*"],
    refused: [(signed_out, "/_calls/account/my_name"), (clerk, only_for_admins)],
    leavers: [(leaver, admin.new_call(Server.people.set_disabled(leaver_id, true)))],
  }
}

// Hours have no text in them, so each user's Sunday ends at a minute of their own.
fn use_hours(user: TestClient, name: Str) {
  saved = user.send(Server.my_hours.get()).routine
  var routine = copy saved
  routine.days[6].hours.end = 1_100 + name.bytes.sum(byte => Int(byte)) % 300
  _ = user.send(Server.my_hours.set_routine(Edit.of(saved, routine)))
}

// The test copies these calls, since it can't make up what a screen would have shown.
fn use_tasks(user: TestClient, name: Str) {
  details = Details { title: "Report for {name}", estimate: 2, due: wall(5, "17:00") }
  id = user.send(Server.my_tasks.add(details))
  user.send(Server.my_tasks.delete(Seen.of(OwnTask { id, details })))
  _ = user.send(Server.my_tasks.add(details))

  // This leaves no room on Monday morning, so the cost of a meeting then has a name in it.
  _ = user.send(Server.my_tasks.add(Details { ..details, due: wall(1, "12:00") }))
  expect user.send(Server.costs.of_time(span_at("2027-03-01 10:00"), none)).shortfalls.size == 1
}

fn use_meetings(user: TestClient, colleague: TestClient, name: Str) {
  invitation = ask(colleague, [name], span_at("2027-03-02 19:00"), "Call with {name}")
  decline(user, invitation)

  _ = ask(user, ["old-{name}", "clerk-{name}"], span_at("2027-03-03 14:00"), "Review")
  errand = ask(user, [], span_at("2027-03-03 10:00"), "Chore for {name}")
  renamed = Edit.of(Agenda { title: "Chore for {name}" }, Agenda { title: "Errand for {name}" })
  _ = user.send(Server.organizing.set_agenda(errand, renamed))
  dropped = ask(user, [], span_at("2027-03-04 10:00"), "Visit for {name}")
  _ = user.send(Server.costs.of_time(span_at("2027-03-04 14:00"), dropped))
  user.send(moving(dropped, span_at("2027-03-04 14:00")))
  user.send(Server.organizing.cancel(occasion_for(user, dropped)))
}

// To try `accept`, the test has to be able to send the request too, so one of its `people` does.
fn use_requests(user: TestClient, teammate: TestClient, name: Str) {
  request = ask(teammate, [name], span_at("2027-03-03 19:00"), "Dinner with {name}")
  user.send(Server.my_meetings.accept(terms_for(user, request)))
  _ = ask(teammate, [name], span_at("2027-03-04 19:00"), "Supper with {name}")
}

fn use_series(user: TestClient, teammate: TestClient, name: Str) {
  // This cuts into Monday morning's work, so its cost has a name in it.
  waiting = ask_series(teammate, [name], twice_from(1, "11:00"), "Choir with {name}")
  expect user.send(Server.my_series.offer(waiting)).terms.shortfalls.size == 1

  taken = ask_series(teammate, [name], twice_from(9, "19:00"), "Class with {name}")
  user.send(accepting_all(user, taken))
  user.send(Server.my_series.decline_onward(occasion_on(user, taken, "03-16")))

  fortnightly = Pattern {
    first: span_at("2027-03-12 10:00"),
    repeat: :fortnightly,
    last_day: march(26),
  }

  _ = user.send(Server.new_series.preview([], fortnightly))
  own = ask_series(user, ["mate-{name}"], twice_from(11, "10:00"), "Lesson for {name}")
  change_onward(user, own, "03-18")
}
