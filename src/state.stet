// What the server saves, and the rules that it follows. Rows are held in memory, and each change is
// synced to a log on disk before the reply is sent.
import server/members
import server/private_rows { Private }
import server/saved_state
import server/store
import ./limits
import ./meeting { Meeting, MeetingIndexes }
import ./meeting_rules {
  all_bookings, respects_answers, respects_declines, respects_organizer, respects_series,
}
import ./names { allow_name, NameIndexes }
import ./planner { Work }
import ./roles { Role }
import ./working_time { WorkingTime }
import ./slots

// A form shows the message that follows each `where`.
pub type UserName = Text
  where not it.is_blank() and it.char_count() <= 100, "Enter a name of up to 100 characters."

pub type Title = Text
  where not it.is_blank() and it.char_count() <= 120, "Enter a title of up to 120 characters."

pub type Color = Int where 1 <= it <= 6

pub data Task { title: Title, color: Color, work: Work }

pub type State {
  // By user id. Show these to others, and not email addresses.
  pub names: store.Table<Text, UserName, store.InMemory, NameIndexes> = store.Table(),

  // By the owner's id and then the task's, so each person's are together, oldest first.
  pub tasks: store.Table<(Text, Text), Private<Task>> = store.Table(),

  // By user id. Someone who has no row works the usual hours.
  pub working_times: store.Table<Text, WorkingTime> = store.Table(),

  pub meetings: store.Table<Text, Meeting, store.InMemory, MeetingIndexes> = store.Table(),
}

pub State is store.Tables

pub fn State.working_time_of(self, person_id: Str) -> WorkingTime {
  @working_times.get(person_id) else working_time.usual("UTC")
}

// Includes those that are canceled, or that the person hasn't accepted.
pub fn State.meetings_of(self, person_id: Str, ending_after: Int) -> List<(Text, Meeting)> {
  claim every (id, found) in result { identical(@meetings.row(id), some(found)) }
  claim every id: Text {
    if @meetings.row(id) is some(saved)
        and saved.answers.has(person_id)
        and saved.span.end() > ending_after {
      result.map(found => found.0).has(id)
    }
  }

  @meetings.all_by(it => it.ending).under(person_id).after((person_id, ending_after)).to_list()
}

// The same, for just those that end at one time.
pub fn State.meetings_ending_at(self, person_id: Str, end: Int) -> List<(Text, Meeting)> {
  claim every (id, found) in result { identical(@meetings.row(id), some(found)) }
  claim every id: Text {
    if @meetings.row(id) is some(saved)
        and saved.answers.has(person_id)
        and saved.span.end() == end {
      result.map(found => found.0).has(id)
    }
  }

  @meetings.all_with_key(it => it.ending, (person_id, end)).to_list()
}

// Since `before`, one meeting has been saved at this time, and nothing else in a calendar has
// changed.
pub spec fn State.only_sets_meeting(self, before: State, id: Text, span: slots.Span) -> Bool {
  identical(@tasks, before.tasks)
    and identical(@working_times, before.working_times)
    and @meetings.differs_only_at(before.meetings, id)
    and @meetings.row(id)?.span == span
}

pub const database = saved_state.Database<State>.new()

// Users sign in with an email address that they've shown is theirs. Their session is in a cookie.
pub const store_options: saved_state.Options = saved_state.Options {
  members: members.Options {
    token_transport: :cookie,
    names: :confirmed_emails,
    // So that an admin who leaves can be removed by another. Any admin can then demote or disable
    // the rest.
    top_role: Role.admin.rank(),
  },
}

pub State is saved_state.Stored {
  keeps_members = true
  keeps_jobs = true
  staff_role = Role.staff.rank()  // The lowest rank for an export that takes `Staff`.

  // This runs after every change, whichever mutation, job or sign-up made it. If a rule is broken,
  // nothing is saved.
  fn rules(before: State, after: State, edit tx: saved_state.Tx) {
    // A new table won't compile until it's listed here. Give it a rule, or write `name: _`.
    State { names, tasks, working_times, meetings } = after

    only_own_name = names.all_changes(before.names, (member_id, _, _) => member_id == tx.user_id)
    tx.guard_rule(
      "only staff can set someone else's name",
      only_own_name or tx.role >= Role.staff.rank(),
    )

    free_names =
      names.all_changes(before.names, (id, was, name) => allow_name(after, id, was, name))
    kept_names = tx.keeps_rule("nobody is given a name that another account has", free_names)
    proved require kept_names

    only_own_tasks = tasks.all_changes(before.tasks, (key, _, task) => {
      key.0 == tx.user_id and (task is none or task?.owner == tx.user_id)
    })

    kept_own_tasks = tx.keeps_rule("only its owner can change a task", only_own_tasks)
    proved require kept_own_tasks

    only_own_hours = working_times.all_changes(before.working_times, (id, _, _) => id == tx.user_id)
    kept_own_hours = tx.keeps_rule("nobody can change someone else's hours", only_own_hours)
    proved require kept_own_hours

    by_organizer = meetings.all_changes(
      before.meetings,
      (_, was, changed) => respects_organizer(tx.user_id, was, changed),
    )
    kept_organizer = tx.keeps_rule("only its organizer can move or cancel a meeting", by_organizer)
    proved require kept_organizer

    own_answers = meetings.all_changes(
      before.meetings,
      (_, was, changed) => respects_answers(tx.user_id, was, changed),
    )
    kept_answers = tx.keeps_rule("nobody can force or change someone else's answer", own_answers)
    proved require kept_answers

    declines_last = meetings.all_changes(
      before.meetings,
      (_, was, changed) => respects_declines(tx.user_id, was, changed),
    )
    kept_declines = tx.keeps_rule("only the guest can take back a decline", declines_last)
    proved require kept_declines

    same_series =
      meetings.all_changes(before.meetings, (_, was, changed) => respects_series(was, changed))
    kept_series = tx.keeps_rule("a meeting never joins or leaves a series", same_series)
    proved require kept_series

    keep_booking_rules(before, after, edit tx)
    guard_limits(before, after, edit tx)
  }
}

fn keep_booking_rules(before: State, after: State, edit tx: saved_state.Tx) {
  spared = meeting_rules.spared_people(before, after, tx.user_id, tx.now)
  spares_work = all_bookings(
    before,
    after,
    tx.user_id,
    it => spared.has(it.person_id) or it.spares_work(before, after, tx.now),
  )
  kept_work =
    tx.keeps_rule("unless its owner forces it, a meeting leaves no task further short", spares_work)
  proved require kept_work

  respects_hours = all_bookings(before, after, tx.user_id, it => it.respects_hours(after))
  kept_hours = tx.keeps_rule("nobody else can book someone outside their hours", respects_hours)
  proved require kept_hours

  is_alone = all_bookings(before, after, tx.user_id, it => it.is_alone(after))
  kept_alone = tx.keeps_rule("nobody is in two meetings at once", is_alone)
  proved require kept_alone

  is_ahead = all_bookings(before, after, tx.user_id, it => it.is_ahead(tx.now))
  kept_ahead = tx.keeps_rule("no meeting is booked in the past", is_ahead)
  proved require kept_ahead

  spares_leavers = all_bookings(before, after, tx.user_id, it => it.spares_leavers(tx.members))
  kept_leavers = tx.keeps_rule("nobody can book someone who's disabled", spares_leavers)
  proved require kept_leavers
}

fn guard_limits(before: State, after: State, edit tx: saved_state.Tx) {
  few_meetings = limits.allow_meetings(before, after, tx.now)
  tx.guard_rule("nobody organizes meetings without limit", few_meetings)

  few_days_off = after.working_times.all_changes(
    before.working_times,
    (_, was, changed) => limits.allow_time_off(tx.now, was, changed),
  )
  tx.guard_rule("nobody adds time off without limit", few_days_off)
}
