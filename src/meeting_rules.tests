// These tests break each rule about meetings on purpose, which no mutation does.
import server/members
import server/private_rows { Private }
import server/saved_state
import ../share/meeting_state { Answer }
import ./helpers/times { span_at, utc }
import ./meeting { Series }
import ./planner { work }
import ./state { database, Task }

// Bo's meeting of an hour with Ann.
fn meeting_at(day: Int, clock: Str, anns_answer: Answer) -> Meeting {
  var answers = Map<Text, Answer>()
  answers["bo"] = :accepted
  answers["ann"] = anns_answer
  Meeting {
    organizer_id: "bo",
    title: "Sync",
    note: "",
    span: Span { start: utc(day, clock), length: 2 },
    answers,
  }
}

// Returns the rule that's broken if this user replaces one meeting with the other, or else "". It's
// 09:00 on Tuesday, and Ann needs all of the morning. She meets Bo at 14:00 on Wednesday.
fn broken_by(user_id: Str, was: Meeting?, changed: Meeting) -> Text {
  broken_by_all(user_id, [(was, changed)], needed: 6)
}

// The same for several meetings at once, when Ann needs this many of the morning's six half hours.
fn broken_by_all(user_id: Str, changes: [(Meeting?, Meeting)], needed: Int) -> Text {
  var before = State {}
  task = Task { title: "Report", color: 1, work: work(needed, utc(2, "12:00")) }
  before.tasks.put(("ann", "1"), Private("ann", task))
  before.meetings.put("fixed", meeting_at(3, "14:00", :accepted))
  for i, (was, _) in changes {
    if was is some(saved) { before.meetings.put("{i}", saved) }
  }

  var after = copy before, tx = saved_state.fake_tx(user_id, slots.start_of(utc(2, "09:00")))
  for i, (_, changed) in changes { after.meetings.put("{i}", changed) }
  saved_state.run_rules(before, after, edit tx)
  tx.broken_rule.map(rule => "{rule.text()}") else ""
}

test "a meeting that costs work has to be forced, and by the calendar's owner" {
  asked = meeting_at(2, "10:00", :waiting)
  expect broken_by("bo", none, asked) == ""
  expect broken_by("bo", none, meeting_at(2, "13:00", :accepted)) == ""
  expect broken_by("ann", asked, meeting_at(2, "10:00", :forced)) == ""
  expect broken_by("bo", none, meeting_at(2, "10:00", :accepted)).contains("further short")
  expect broken_by("ann", asked, meeting_at(2, "10:00", :accepted)).contains("further short")
  expect broken_by("bo", none, meeting_at(2, "10:00", :forced)).contains("nobody can force")
}

test "an answer doesn't follow a meeting to a time that costs work" {
  answer = each(Answer.accepted, Answer.forced)
  rule = broken_by("bo", meeting_at(2, "13:00", answer), meeting_at(2, "10:00", answer))
  expect rule.contains(if answer is :forced { "nobody can force" } else { "further short" })
}

test "the organizer can't overrule a guest" {
  (declined, accepted) = (meeting_at(4, "10:00", :declined), meeting_at(4, "10:00", :accepted))
  expect broken_by("ann", declined, accepted) == ""
  expect broken_by("bo", declined, accepted).contains("someone else's answer")
}

test "the organizer can't make a meeting forget that a guest declined" {
  was = meeting_at(4, "10:00", each(Answer.declined, Answer.asked_again))
  expect broken_by("bo", was, meeting_at(5, "10:00", :asked_again)) == ""
  expect broken_by("ann", was, meeting_at(4, "10:00", :accepted)) == ""

  var without_ann = copy was
  _ = without_ann.answers.swap_remove("ann")
  changed = each(meeting_at(5, "10:00", :accepted), meeting_at(5, "10:00", :waiting), without_ann)
  expect broken_by("bo", was, changed).contains("take back a decline")
}

test "only its organizer can add, move or cancel a meeting" {
  saved = meeting_at(4, "10:00", :accepted)
  changed = each(meeting_at(5, "10:00", :accepted), Meeting { ..saved, is_canceled: true })
  expect broken_by("bo", saved, changed) == ""
  expect broken_by("ann", saved, changed).contains("only its organizer")
  expect broken_by("ann", none, saved).contains("only its organizer")
}

test "only Ann can book herself outside her hours" {
  late = meeting_at(4, "16:30", :accepted)
  expect broken_by("bo", none, late).contains("outside their hours")
  expect broken_by("ann", meeting_at(4, "16:30", :waiting), late) == ""
}

test "a meeting may follow another at once, but not overlap it or be in the past" {
  expect broken_by("bo", none, meeting_at(3, each("13:00", "15:00"), :accepted)) == ""
  expect broken_by("bo", none, meeting_at(3, each("13:30", "14:30"), :accepted)).contains("at once")
  expect broken_by("bo", none, meeting_at(1, "10:00", :accepted)).contains("in the past")
}

test "a meeting can't overlap the start of the longest one" {
  long = Meeting { ..meeting_at(4, "10:30", :waiting), span: span_at("2027-03-04 10:30", 16) }

  changes = [added(meeting_at(4, "10:00", :waiting)), (some(copy long), long)]
  expect broken_by_all("bo", changes, needed: 1).contains("at once")
}

type Change = book | move | rename | ask_again

// Returns the rule that's broken if Ann makes this change to a meeting with Bo, or else "".
fn broken_by_ann(change: Change, is_bo_disabled: Bool) -> Text {
  var tx = saved_state.fake_tx("ann", slots.start_of(utc(2, "09:00")))
  bo = members.add_account(edit tx, "bo@example.com", members.no_password(), database).id
  if is_bo_disabled {
    members.disable(edit tx, bo, members.allowed_by_app(), database)
  }

  var before = State {}
  var hers = Meeting {
    ..meeting_at(4, "10:00", :accepted),
    organizer_id: "ann",
    answers: Map.of(["ann", bo], id => (Text(id), Answer.accepted)),
  }

  if change is not :book { before.meetings.put("m", hers) }
  if change is :rename { hers.title = "Handover" }
  if change is :move | :ask_again { hers.span.start = utc(5, "10:00") }
  if change is :ask_again { hers.answers[bo] = :asked_again }

  var after = copy before
  after.meetings.put("m", hers)
  saved_state.run_rules(before, after, edit tx)
  tx.broken_rule.map(rule => "{rule.text()}") else ""
}

test "nobody can book someone who's disabled, or move them to a new time" {
  change = each(Change.book, Change.move)
  expect broken_by_ann(change, is_bo_disabled: false) == ""
  expect broken_by_ann(change, is_bo_disabled: true).contains("someone who's disabled")
}

test "a meeting with someone who's disabled can still change, if that doesn't book them" {
  expect broken_by_ann(each(Change.rename, Change.ask_again), is_bo_disabled: true) == ""
}

// ## Series

fn date_of(series_id: Text?, clock: Str, anns_answer: Answer) -> Meeting {
  series = series_id.map(id => Series { id, repeat: :weekly })
  Meeting { ..meeting_at(2, clock, anns_answer), series }
}

fn added(saved: Meeting) -> (Meeting?, Meeting) { (none, saved) }

test "a series' dates are judged together" {
  dates = ["09:00", "10:00", "09:30"].map(clock => added(date_of("s", clock, :accepted)))
  expect broken_by_all("bo", dates[..2], needed: 2) == ""
  expect broken_by_all("bo", dates[..1], needed: 4) == ""
  expect broken_by_all("bo", dates[..2], needed: 4).contains("further short")
  expect broken_by_all("bo", dates[1..], needed: 1).contains("at once")
}

// Ann accepts a request at 09:00, and in the same change forces one at 10:00.
fn broken_by_forcing(
  accepted_in: Text?,
  forced_in: Text?,
  had_answered: Answer = :waiting,
) -> Text {
  changes: List<(Meeting?, Meeting)> = [
    (date_of(accepted_in, "09:00", :waiting), date_of(accepted_in, "09:00", :accepted)),
    (date_of(forced_in, "10:00", had_answered), date_of(forced_in, "10:00", :forced)),
  ]

  broken_by_all("ann", changes, needed: 6)
}

test "forcing a date only covers the dates of its own series that are taken with it" {
  expect broken_by_forcing("s", "s") == ""
  expect broken_by_forcing("s", "other").contains("further short")
  expect broken_by_forcing(none, each(none, some("s"))).contains("further short")
  expect broken_by_forcing("s", "s", had_answered: :forced).contains("further short")
}

test "an organizer who forces a series doesn't force it on a guest" {
  var forced = date_of("s", "10:00", :accepted)
  forced.answers["bo"] = :forced
  expect broken_by_all("bo", [added(forced)], needed: 6).contains("further short")
}

test "a meeting never joins or leaves a series" {
  (was, changed) = each((some("s"), none), (none, some("s")), (some("s"), some("other")))
  rule = broken_by("bo", date_of(was, "14:00", :waiting), date_of(changed, "14:00", :waiting))
  expect rule.contains("joins or leaves a series")
}
