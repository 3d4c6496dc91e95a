// Three colleagues take generated steps, on the server and in model.tests. The model says whether
// each step is refused and why, and what everyone's screens should then show.
import calls { Edit, ExportCall, Seen }
import random
import time { Date }
import server/scenarios { move_clock, TestClient, wait }
import ../share/half_hours { hours_in }
import ../share/meeting_state { Answer }
import ../share/wall_time { WallTime }
import ./account { joined, signed_in }
import ./agendas { Agenda }
import ./clashes { Clash }
import ./costs { Shortfall }
import ./finder { Search }
import ./main { play }
import ./model { clocks_go_back, clocks_go_forward, Meeting, Office, Person, Place, Shift, Task }
import ./my_hours
import ./my_meetings { Terms }
import ./my_series { AllTerms }
import ./my_tasks { Details, OwnTask }
import ./my_week
import ./new_series { SeriesTerms }
import ./organizing { Occasion }
import ./people { id_of }
import ./repeats { Pattern, Repeat }
import ./slots { Span }
import ./working_time { Period, Routine, TimeOff, WorkDay }

data Run {
  office: Office,
  admin: TestClient,
  clients: List<TestClient>,
  rng: random.Rng,
  actor: Int = 0,
}

// Expects the first refusal whose condition is true, or success if there's none.
fn Run.attempt<T: Owned>(self, call: ExportCall<T>, refusals: [(Bool, Text)] = []) -> T? {
  expected = refusals.first_where(it => it.0)?.1
  reply = @clients[@actor].send(call) catch refusal {
    expect some(refusal.message) == expected
    return none
  }

  expect expected is none
  reply
}

// Most times are in the next few hours, so that tasks and meetings compete. Some have passed.
fn Run.any_slot(edit self) -> Int {
  reach = if @rng.below(5) == 0 { 120 } else { 18 }
  @office.now + @rng.below(reach)
}

fn Run.any_span(edit self) -> Span { Span { start: @any_slot(), length: 1 + @rng.below(3) } }

fn slots_from(first: Int, count: Int) -> List<Int> { List.filled_by(count, i => first + i) }
fn date_of(day: Int) -> Date { time.date(Moment.epoch() + 24h * day) }
fn minutes_of(wall: WallTime) -> Int { wall.date.start_of_day().ms() / 60_000 + wall.minute }

// ## Tasks

// Returns a deadline as it's typed, at any minute, and the half hour that it rounds down to.
fn Run.any_deadline(edit self) -> (WallTime, Int) {
  slot = @any_slot()
  person = @office.people[@actor]
  clock = person.clock(slot) + if @rng.below(2) == 0 { 0 } else { @rng.below(30) }
  typed = WallTime { date: date_of(clock / 1_440), minute: clock % 1_440 }
  (typed, if person.clock(slot - 2) == person.clock(slot) { slot - 2 } else { slot })
}

fn Run.add_task(edit self) {
  (typed, due) = @any_deadline()
  (title, estimate) = ("Task {@rng.below(1_000)}", 1 + @rng.below(8))
  adding = Server.my_tasks.add(Details { title, estimate: hours_in(estimate), due: typed })
  id = @attempt(adding, [(due <= @office.now, "That deadline has already passed.")]) else return
  @office.people[@actor].tasks.push(Task { id, title, estimate, due })
}

fn Run.change_task(edit self) {
  tasks = copy @office.people[@actor].tasks
  if tasks.is_empty() { return }
  position = @rng.below(tasks.size)
  id = tasks[position].id
  listed = @clients[@actor].send(Server.my_tasks.list())
  details = listed.first_where(it => it.id == id)?.details else panic("not listed")
  match @rng.below(3) {
    0 => @record(position)
    1 => @update_task(position, details)
    else => {
      _ = @attempt(Server.my_tasks.delete(Seen.of(OwnTask { id, details })))
      @office.people[@actor].tasks.remove(position)
    }
  }
}

fn Run.record(edit self, position: Int) {
  halves = 1 + @rng.below(3)
  task = @office.people[@actor].tasks[position]
  left = task.estimate - task.finished
  _ = @attempt(Server.my_tasks.record(task.id, halves), [
    (left == 0, "That task is already finished."),
    (halves > left, "That task has only {if left == 1 { "30m" } else { "1h" }} left."),
  ]) else return
  @office.people[@actor].tasks[position].finished += halves
}

fn Run.update_task(edit self, position: Int, shown: Details) {
  var task = @office.people[@actor].tasks[position]
  task.estimate = 1 + @rng.below(8)
  task.finished = @rng.below(3)
  (typed, due) = if @rng.below(2) == 0 { @any_deadline() } else { (shown.due, task.due) }
  if typed != shown.due { task.due = due }
  details = Details {
    ..shown,
    estimate: hours_in(task.estimate),
    finished: hours_in(task.finished),
    due: typed,
  }

  _ = @attempt(Server.my_tasks.update(task.id, Edit.of(shown, details)), [
    (typed != shown.due and due <= @office.now, "That deadline has already passed."),
    (task.finished > task.estimate, "You can't have finished more hours than the task needs."),
  ]) else return
  @office.people[@actor].tasks[position] = task
}

// ## Hours

// Shifts are long, so that people in different zones have some hours in common.
fn Run.change_hours(edit self) {
  var person = @office.people[@actor]
  person.place = Place.all[@rng.below(3)]
  person.lunch = if @rng.below(2) == 0 { 30 * @rng.below(46) } else { none }
  for edit shift in person.shifts {
    shift = Shift {
      is_worked: @rng.below(8) > 0,
      start: 30 * @rng.below(4),
      end: 1_440 - 30 * @rng.below(6),
    }
  }

  lunch = person.lunch else 720
  routine = Routine {
    zone_name: person.place.zone_name,
    days: person.shifts.map(it => WorkDay {
      is_worked: it.is_worked,
      hours: Period { start: it.start, end: it.end },
    }),
    takes_lunch: person.lunch is not none,
    lunch: Period { start: lunch, end: lunch + 60 },
  }

  shown = @clients[@actor].send(Server.my_hours.get()).routine
  _ = @attempt(Server.my_hours.set_routine(Edit.of(shown, routine)))
  @office.people[@actor] = person
}

// Takes a day off, or gives back the one that was taken.
fn Run.change_time_off(edit self) {
  taken = @office.people[@actor].days_off.pop()
  day = taken else (@office.people[@actor].day(@office.now) + @rng.below(3))
  time_off = TimeOff { first: date_of(day), last: date_of(day) }
  if taken is none {
    _ = @attempt(Server.my_hours.add_time_off(time_off))
    @office.people[@actor].days_off.push(day)
  } else {
    _ = @attempt(Server.my_hours.remove_time_off(time_off))
  }
}

// ## Accounts

fn Run.is_disabled(self, who: Int) -> Bool { @office.people[who].is_disabled }

fn Run.set_disabled(edit self, is_disabled: Bool) {
  @admin.send(Server.people.set_disabled(id_of(@admin, names[@actor]), is_disabled))
  @office.people[@actor].is_disabled = is_disabled
  if not is_disabled { @clients[@actor] = signed_in(names[@actor]) }
}

fn Run.if_disabled(self, guests: [Int]) -> List<(Bool, Text)> {
  guests.map(
    who => (@is_disabled(who), "{names[who]} can't be invited, since their account isn't active.")
  )
}

// ## Meetings

fn figures(shown: [Shortfall]) -> List<(Text, Int, Int)> {
  shown.map(it => (Text(it.title), Int(it.short_before), Int(it.short_after)))
}

fn occasion_of(held: Meeting) -> Occasion {
  Occasion { id: held.id, span: Span { start: held.slots[0], length: held.slots.size } }
}

fn Run.guest_ids(self, guests: [Int]) -> List<Text> { guests.map(who => id_of(@admin, names[who])) }

// No two meetings are likely to share a title, so naming the wrong one shows.
fn Run.any_title(edit self) -> Text { "Title {@rng.below(1_000)}" }

fn Run.if_busy(self, office: Office, who: Int, slots: [Int]) -> (Bool, Text) {
  subject = if who == @actor { "You already have" } else { "{names[who]} already has" }
  named = office.in_the_way(@actor, who, slots).map(it => "“{it.title}”") else "a meeting"
  (office.is_busy(who, slots), "{subject} {named} then.")
}

fn check_clash(shown: Clash?, office: Office, viewer: Int, who: Int, slots: [Int]) {
  expected = office.in_the_way(viewer, who, slots)
  expect shown?.title == expected?.title
  (some(clash), some(held)) = (shown, expected) else return
  (person, start) = (office.people[viewer], held.slots[0])
  expect minutes_of(clash.local.start) == person.clock(start)
  expect minutes_of(clash.local.end) == person.clock(start + held.slots.size)
  expect clash.begins_that_day == (person.day(start) == person.day(slots[0]))
}

// What should come of asking for a meeting at a new time.
data Proposal { seen: Seen<List<Shortfall>>, refusals: List<(Bool, Text)>, meeting: Meeting }

fn Run.propose(edit self, was: Meeting, span: Span, moving: Text?) -> Proposal {
  (office, wanted) = (@office.without(was.id), slots_from(span.start, span.length))
  cost = office.cost(@actor, wanted)

  // Sometimes the organizer hasn't looked at the cost.
  var seen = List<Shortfall>()
  if span.start > office.now and @rng.below(4) > 0 {
    shown = @clients[@actor].send(Server.costs.of_time(span, moving))
    check_clash(shown.clash, office, @actor, @actor, wanted)
    seen = shown.shortfalls
    expect figures(seen) == cost
  }

  var answers = was.answers
  var refusals: List<(Bool, Text)> = [
    (span.start <= office.now, "That time has already passed."),
    @if_busy(office, @actor, wanted),
    (figures(seen) != cost, "What this would cost your tasks has changed. Please look again."),
  ]

  answers[@actor] = if cost.is_empty() { :accepted } else { :forced }
  for who, given in was.answers {
    if who == @actor or given is none { continue }
    if given is some(:declined | :asked_again) or @is_disabled(who) {
      answers[who] = :asked_again
      continue
    }

    refusals.push(@if_busy(office, who, wanted))
    answers[who] = if office.outlook(who, wanted) == "possible" { :accepted } else { :waiting }
  }

  Proposal { seen: Seen.of(seen), refusals, meeting: Meeting { ..was, slots: wanted, answers } }
}

// Returns a request to some of the others, and who they are.
fn Run.any_guests(edit self) -> (List<Answer?>, List<Int>) {
  var answers: List<Answer?> = [none, none, none], guests = List<Int>()
  for who in 0..3 {
    if who == @actor or @rng.below(3) == 0 { continue }
    answers[who] = :waiting
    guests.push(who)
  }

  (answers, guests)
}

fn Run.book(edit self) {
  (answers, guests) = @any_guests()
  (span, title) = (@any_span(), @any_title())
  proposal = @propose(Meeting { id: "", organizer: @actor, slots: [], answers, title }, span, none)
  booking = Server.organizing.book(@guest_ids(guests), span, proposal.seen, Agenda { title })
  id = @attempt(booking, @if_disabled(guests) + proposal.refusals) else return
  @office.meetings.push(Meeting { ..proposal.meeting, id })
}

// Picks one of the latest meetings. It's usually someone with the right part in it who then acts.
fn Run.any_meeting(edit self, as_organizer: Bool, is_in_series: Bool? = none) -> Int? {
  wants_series = is_in_series else (@rng.below(3) == 0)
  positions = slots_from(0, @office.meetings.size)
    .filter(it => (@office.meetings[it].series_id is not none) == wants_series)
  if positions.is_empty() { return none }
  position = positions[
    positions.size - 1 - @rng.below(min(positions.size, if wants_series { 6 } else { 4 }))
  ]
  offset = if @rng.below(5) == 0 {
    @rng.below(3)
  } else if as_organizer {
    0
  } else {
    1 + @rng.below(2)
  }

  @actor = (@office.meetings[position].organizer + offset) % 3
  if @is_disabled(@actor) { none } else { position }
}

fn Run.if_outsider(self, held: Meeting) -> List<(Bool, Text)> {
  [(held.answers[@actor] is none, "There's no such meeting.")]
}

fn Run.if_closed(self, held: Meeting) -> List<(Bool, Text)> {
  [
    (held.is_canceled, "That meeting has been canceled."),
    (held.slots.all(slot => slot < @office.now), "That meeting is over."),
  ]
}

fn Run.refusals_to_organize(self, held: Meeting) -> List<(Bool, Text)> {
  var refusals = @if_outsider(held)
  refusals.push((held.organizer != @actor, "Only its organizer can change this meeting."))
  refusals + @if_closed(held)
}

fn Run.move(edit self) {
  position = @any_meeting(as_organizer: true) else return
  held = copy @office.meetings[position]
  var span = @any_span(), refusals = @refusals_to_organize(held)
  if @rng.below(3) == 0 { span.start = held.slots[0] + @rng.below(2) }
  proposal = @propose(held, span, held.id)
  refusals.push((proposal.meeting.slots == held.slots, "The meeting is already at that time."))
  moving = Server.organizing.move(held.id, span, proposal.seen)
  _ = @attempt(moving, refusals + proposal.refusals) else return
  @office.meetings[position] = proposal.meeting
}

// A new title and a new note, each of which is none if its field is left alone.
fn Run.any_edit(edit self, held: Meeting) -> (Text?, Text?) {
  title = if @rng.below(2) == 0 { @any_title() } else { held.title }
  note: Text = match @rng.below(4) {
    0 => ""
    1 => held.note
    else => "Note {@rng.below(1_000)}"
  }

  (if title == held.title { none } else { title }, if note == held.note { none } else { note })
}

fn form_of(held: Meeting, title: Text?, note: Text?) -> Edit<Agenda> {
  shown = Agenda { title: held.title, note: held.note }
  Edit.of(shown, Agenda { title: title else held.title, note: note else held.note })
}

// It's usually a date of a series, so that the dates come to differ.
fn Run.edit_one(edit self) {
  position = @any_meeting(as_organizer: true, is_in_series: @rng.below(4) > 0) else return
  held = copy @office.meetings[position]
  (title, note) = @any_edit(held)
  editing = Server.organizing.set_agenda(held.id, form_of(held, title, note))
  _ = @attempt(editing, @refusals_to_organize(held)) else return
  if title is some(typed) { @office.meetings[position].title = typed }
  if note is some(typed) { @office.meetings[position].note = typed }
}

fn Run.cancel(edit self) {
  position = @any_meeting(as_organizer: true) else return
  held = @office.meetings[position]
  canceling = Server.organizing.cancel(Seen.of(occasion_of(held)))
  _ = @attempt(canceling, @refusals_to_organize(held)) else return
  @office.meetings[position].is_canceled = true
}

fn Run.accept(edit self) {
  position = @any_meeting(as_organizer: false) else return
  held = copy @office.meetings[position]
  listed = @clients[@actor].send(Server.my_meetings.upcoming())
  shortfalls = listed.first_where(it => it.id == held.id)?.cost?.shortfalls else []
  accepting = Server.my_meetings.accept(Seen.of(Terms { occasion: occasion_of(held), shortfalls }))
  if held.holds(@actor) {
    _ = @attempt(accepting)
    return
  }

  var refusals = @if_outsider(held) + @if_closed(held)
  refusals.push((held.slots[0] <= @office.now, "That meeting has already begun."))
  refusals.push(@if_busy(@office, @actor, held.slots))
  _ = @attempt(accepting, refusals) else return
  is_free = @office.cost(@actor, held.slots).is_empty()
  @office.meetings[position].answers[@actor] = if is_free { :accepted } else { :forced }
}

fn Run.refusals_to_decline(self, held: Meeting) -> List<(Bool, Text)> {
  var refusals = @if_outsider(held)
  refusals.push(
    (held.organizer == @actor, "You organized this meeting, so move it or cancel it instead.")
  )
  refusals + @if_closed(held)
}

fn Run.decline(edit self) {
  position = @any_meeting(as_organizer: false) else return
  held = @office.meetings[position]
  declining = Server.my_meetings.decline(Seen.of(occasion_of(held)))
  _ = @attempt(declining, @refusals_to_decline(held)) else return
  @office.meetings[position].answers[@actor] = :declined
}

// ## Series

// Returns a pattern, and the half hours of each of its dates. Most repeat daily, so that they
// compete for the same work's time.
fn Run.any_pattern(edit self) -> (Pattern, List<List<Int>>) {
  (first, person) = (@any_span(), copy @office.people[@actor])
  is_daily = person.is_weekday(first.start) == (@rng.below(8) > 0)
  (repeat, gap) = match @rng.below(2) {
    _ if is_daily => (Repeat.weekdays, 1)
    0 => (Repeat.weekly, 7)
    else => (Repeat.fortnightly, 14)
  }

  days = @rng.below(5 * gap)
  starts = slots_from(0, days / gap + 1)
    .map(turn => person.days_after(first.start, turn * gap))
    .filter(start => not is_daily or person.is_weekday(start))
  pattern = Pattern { first, repeat, last_day: date_of(person.day(first.start) + days) }
  (pattern, starts.map(start => slots_from(start, first.length)))
}

fn Run.skip_of(self, slots: [Int]) -> Text? {
  person = @office.people[@actor]
  if person.days_off.has(person.day(slots[0])) { return "time_off" }
  if @office.is_busy(@actor, slots) { "busy" } else { none }
}

fn Run.book_series(edit self) {
  (asked, guests) = @any_guests()
  (pattern, dates) = @any_pattern()
  kept = dates.filter(slots => @skip_of(slots) is none)
  skipped = dates.size - kept.size
  why = if skipped == 0 {
    ""
  } else {
    ", with {skipped} skipped for your time off or other meetings"
  }

  var refusals = @if_disabled(guests)
  refusals.extend([
    (pattern.first.start <= @office.now, "That time has already passed."),
    (
      pattern.repeat is :weekdays and not @office.people[@actor].is_weekday(pattern.first.start),
      "A series on every weekday has to start on one, from Monday to Friday.",
    ),
    (kept.size < 2, "A series needs from 2 to 260 dates. This has {kept.size}{why}."),
  ])

  some(some(shown)) =
    @attempt(Server.new_series.preview(@guest_ids(guests), pattern), refusals) else return
  expect shown.dates.map(
    it => (slots_from(it.span.start, it.span.length), it.skip.map(skip => Text(skip.name)))
  ) == dates.map(slots => (slots, @skip_of(slots)))
  expect figures(shown.terms.shortfalls) == @office.cost(@actor, kept.flat_map(slots => slots))
  for i, slots in dates {
    check_clash(shown.dates[i].clash, @office, @actor, @actor, slots)
  }

  title = @any_title()
  var booked =
    kept.map(slots => Meeting { id: "", organizer: @actor, slots, answers: asked, title })
  for who in guests + [@actor] {
    for turn, (outlook, answer) in @office.answer_dates(who, kept, is_own_choice: who == @actor) {
      obstacles = shown.dates.filter(it => it.skip is none)[turn].obstacles
      obstacle = obstacles.first_where(it => it.name == names[who])
      expect (obstacle?.reason else :possible).name == outlook
      check_clash(obstacle?.clash, @office, @actor, who, kept[turn])
      booked[turn].answers[who] = answer
    }
  }

  // Sometimes the organizer hasn't looked at the cost.
  seen = if @rng.below(4) > 0 { shown.terms } else { SeriesTerms { ..shown.terms, shortfalls: [] } }
  booking = Server.new_series.book(@guest_ids(guests), pattern, Seen.of(seen), Agenda { title })
  series_id = @attempt(booking, [(seen != shown.terms, look_again)]) else return
  listed =
    @clients[@actor].send(Server.my_meetings.upcoming()).filter(it => it.series?.id == series_id)
  for turn, held in booked {
    @office.meetings.push(Meeting { ..held, id: listed[turn].id, series_id })
  }
}

const look_again = "The dates, or what they would cost your tasks, have changed. Please look again."

fn Run.accept_all(edit self) {
  position = @any_meeting(as_organizer: false, is_in_series: true) else return
  series_id = copy @office.meetings[position].series_id else return
  dates =
    @office.meetings.filter(it => it.series_id == series_id and it.answers[@actor] is not none)
  is_unknown = dates.all(it => it.slots.all(slot => slot < @office.now))
  shown = @attempt(Server.my_series.offer(series_id), [(is_unknown, "There's no such series.")])
    else return

  wanted = dates
    .filter(it => it.answers[@actor] is some(:waiting | :asked_again) and not it.is_canceled)
    .filter(it => it.slots[0] > @office.now and not @office.is_busy(@actor, it.slots))
    .sorted_by(it => it.slots[0])
  expect shown.terms.occasions == wanted.map(occasion_of)
  expect figures(shown.terms.shortfalls) == @office.cost(@actor, wanted.flat_map(it => it.slots))
  for date in shown.dates {
    held = dates.first_where(it => it.id == date.id) else panic("not in the series")
    check_clash(date.clash, @office, @actor, @actor, held.slots)
  }

  seen = if @rng.below(4) > 0 { shown.terms } else { AllTerms { ..shown.terms, shortfalls: [] } }
  accepting = Server.my_series.accept_all(series_id, Seen.of(seen))
  _ = @attempt(accepting, [(seen != shown.terms, look_again)]) else return
  replies = @office.answer_dates(@actor, wanted.map(it => it.slots), is_own_choice: true)
  for edit held in @office.meetings {
    if wanted.find_where(it => it.id == held.id) is some(turn) {
      held.answers[@actor] = replies[turn].1
    }
  }
}

fn is_later(held: Meeting, chosen: Meeting) -> Bool {
  held.series_id == chosen.series_id and held.slots[0] > chosen.slots[0]
}

fn is_onward(held: Meeting, chosen: Meeting) -> Bool {
  not held.is_canceled and (held.id == chosen.id or is_later(held, chosen))
}

fn Run.decline_onward(edit self) {
  position = @any_meeting(as_organizer: false, is_in_series: true) else return
  chosen = copy @office.meetings[position]
  declining = Server.my_series.decline_onward(Seen.of(occasion_of(chosen)))
  _ = @attempt(declining, @refusals_to_decline(chosen)) else return
  for edit held in @office.meetings {
    if is_onward(held, chosen) { held.answers[@actor] = :declined }
  }
}

fn Run.edit_onward(edit self) {
  position = @any_meeting(as_organizer: true, is_in_series: true) else return
  chosen = copy @office.meetings[position]
  (title, note) = @any_edit(chosen)
  editing = Server.my_series.edit_onward(Seen.of(occasion_of(chosen)), form_of(chosen, title, note))
  _ = @attempt(editing, @refusals_to_organize(chosen)) else return
  for edit held in @office.meetings {
    if not is_onward(held, chosen) { continue }
    if title is some(typed) { held.title = typed }
    if note is some(typed) { held.note = typed }
  }
}

fn Run.cancel_onward(edit self) {
  position = @any_meeting(as_organizer: true, is_in_series: true) else return
  chosen = copy @office.meetings[position]
  canceling = Server.my_series.cancel_onward(Seen.of(occasion_of(chosen)))
  _ = @attempt(canceling, @refusals_to_organize(chosen)) else return
  @office.meetings[position] = Meeting { ..chosen, is_canceled: true, ends_series: true }
  @office.meetings.retain(held => not is_later(held, chosen))
}

// ## What people see

fn Run.check_finder(edit self) {
  length = 1 + @rng.below(3)
  guests = [(@actor + 1) % 3, (@actor + 2) % 3]
  search = Search { guest_ids: @guest_ids(guests), length, any_hour: true }
  found = @attempt(Server.finder.times(search), @if_disabled(guests)) else return
  choices = found.days.flat_map(day => day.choices)
  viewer = @office.people[@actor]
  starts =
    slots_from(@office.now + 1, 20).filter(slot => viewer.week(slot) == viewer.week(@office.now))
  for i, start in starts {
    expect choices[i].span == Span { start, length }
    for who, name in names {
      shown = choices[i].obstacles.first_where(it => it.name == name)
      expect (shown?.reason else :possible).name == @office.outlook(who, slots_from(start, length))
      check_clash(shown?.clash, @office, @actor, who, slots_from(start, length))
    }
  }
}

fn Run.check_meetings(self, who: Int) {
  listed = @clients[who].send(Server.my_meetings.upcoming())
  expected = @office.meetings.filter(
    it => it.answers[who] is not none and it.slots.any(slot => slot >= @office.now)
  )
  expect listed.map(it => Int(it.span.start)) == expected.map(it => it.slots[0]).sorted()
  for held in expected {
    shown = listed.first_where(it => it.id == held.id) else panic("not listed")
    expect shown.span == occasion_of(held).span and (shown.stage is :canceled) == held.is_canceled
    expect (shown.agenda.title, shown.agenda.note, shown.series?.id, shown.ends_series)
      == (held.title, held.note, held.series_id, held.ends_series)
    expect shown.is_organizer_disabled == @is_disabled(held.organizer)
    for other, answer in held.answers {
      seen = shown.attendees.first_where(it => it.name == names[other])
      expect (seen is none) == (answer is none)
      expect seen?.answer == match answer {
        _ if @is_disabled(other) => none
        some(:forced) if other != who => some(Answer.accepted)
        else => answer
      }
    }

    is_open = not held.is_canceled and not held.holds(who) and held.slots[0] > @office.now
    expect shown.cost.map(it => figures(it.shortfalls))
      == if is_open { some(@office.cost(who, held.slots)) } else { none }
    if shown.cost is some(cost) { check_clash(cost.clash, @office, who, who, held.slots) }
  }
}

fn Run.check_tasks(self, who: Int) {
  (person, plan) = (@office.people[who], @office.plan(who))
  listed = @clients[who].send(Server.my_tasks.list())
  expect listed.map(
    it => (it.id, Int(it.progress.finished), Int(it.progress.scheduled), Int(it.progress.unplaced))
  )
    == person.tasks.sorted_by(it => it.due).map(it => {
      scheduled = Int(plan[it.id].size)
      (it.id, it.finished, scheduled, it.estimate - it.finished - scheduled)
    })

  for i, task in person.tasks.sorted_by(it => it.due) {
    WallTime { date, minute } = listed[i].details.due
    expect date.start_of_day() + 1m * minute == Moment.epoch() + 1m * person.clock(task.due)
    is_second_round = person.clock(task.due - 2) == person.clock(task.due)
    expect (listed[i].due_turn is :second_time) == is_second_round
    expect (listed[i].status is :overdue)
      == (task.due <= @office.now and task.finished < task.estimate)
  }

  entries = @clients[who].send(Server.my_week.get(none)).days.flat_map(day => day.entries)
  var drawn = Map<Int, Text>(), expected = Map<Int, Text>()
  for entry in entries.filter(it => it.kind is not :request) {
    for i, slot in slots_from(entry.stretch.first, entry.stretch.length) {
      expect not drawn.has(slot) and entry.stretch.start + 30 * i == person.clock(slot) % 1_440
      drawn[slot] = entry.id
    }
  }

  for id, pieces in plan {
    for slot in pieces { expected[slot] = id }
  }

  for held in @office.meetings.filter(it => it.holds(who)) {
    for slot in held.slots { expected[slot] = held.id }
  }

  expected.retain((slot, _) => person.week(slot) == person.week(@office.now))
  expect drawn == expected
}

// ## The test

fn Run.let_time_pass(edit self) {
  halves = 1 + @rng.below(2)
  wait(30m * halves)
  @office.now += halves
}

fn Run.take_step(edit self) {
  @actor = @rng.below(3)
  if @is_disabled(@actor) { return @set_disabled(false) }
  match @rng.below(40) {
    0..=3 => @add_task()
    4..=6 => @change_task()
    7 => @change_hours()
    8 => @change_time_off()
    9..=13 => @book()
    14..=16 => @move()
    17 => @cancel()
    18..=19 => @accept()
    20..=21 => @decline()
    22 => @check_finder()
    23..=24 => @set_disabled(true)
    25..=27 => @book_series()
    28..=30 => @accept_all()
    31 => @decline_onward()
    32..=33 => @edit_onward()
    34 => @cancel_onward()
    35..=37 => @edit_one()
    else => @let_time_pass()
  }
}

// Scenes begin at 09:00 on Monday, March 1.
const monday_morning = 20_878 * 48 + 18
const sunday_evening = monday_morning + 6 * 48 + 20

const names: [Str] = ["ann", "bo", "cy"]

test "the server agrees with a plain model of an office" (seed: u32) with scenarios {
  set_time_limit(5m)
  var rng = random.new(seed)
  now = [monday_morning, sunday_evening, clocks_go_forward - 8, clocks_go_back - 8][rng.below(4)]
  play(() => {
    move_clock(30m * (now - monday_morning) + 1m)
    office = Office { now, people: names.map(name => Person { name }) }
    var run = Run {
      office,
      admin: signed_in("admin"),
      clients: names.map(name => joined(name)),
      rng,
    }

    for who in 0..3 {
      run.actor = who
      if now != monday_morning { run.change_hours() }
      run.add_task()
    }

    for _ in 0..100 {
      run.take_step()
      for who in 0..3 {
        if run.is_disabled(who) { continue }
        run.check_tasks(who)
        run.check_meetings(who)
      }
    }
  })
}
