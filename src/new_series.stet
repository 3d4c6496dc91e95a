// Booking a meeting that repeats.
part proofs/new_series

import calls { Seen }
import server/backend { Now, Request, Tx, User }
import server/members { Members }
import ../share/meeting_state { Answer }
import ./access { may_include }
import ./account { name_of }
import ./calendars { Calendar, is_spared, replies_of, Reply }
import ./clashes { Clash, Overlaps }
import ./costs { Shortfall }
import ./finder { Obstacle }
import ./limits
import ./meeting { GuestIds, Meeting, Series }
import ./meeting_rules { books_fairly }
import ./organizing { Agenda }
import ./repeats { Pattern }
import ./slots { Span }
import ./state { database, State }
import ./zones { WallSpan }

const most_dates = 260

// Why the organizer's own calendar leaves a date out.
pub type Skip = time_off | busy

// `clash` is the organizer's own meeting that's in the way.
pub data PlannedDate {
  span: Span,
  local: WallSpan,
  skip: Skip?,
  clash: Clash?,
  obstacles: List<Obstacle>,
}

// What an organizer agrees to: the dates that remain, and what they cost between them.
pub data SeriesTerms { spans: List<Span>, shortfalls: List<Shortfall> }

pub data Preview { dates: List<PlannedDate>, terms: SeriesTerms }

// The booking form follows this from the start, so it has no pattern until one is filled in.
export query preview(
  user: User,
  request: Request,
  now: Now,
  guest_ids: GuestIds,
  pattern: Pattern?,
) -> Preview? {
  (chosen, everyone) = (try pattern, database.members())
  database.read(
    request,
    db => draw_up(db, everyone, user, now, guest_ids, chosen).preview(db, user),
  )
}

// Returns the series' id. This forces it if the terms have any shortfalls.
export mutation book(
  user: User,
  edit db: State,
  edit tx: Tx,
  guest_ids: GuestIds,
  pattern: Pattern,
  seen: Seen<SeriesTerms>,
  agenda: Agenda,
) -> Text {
  spec spans = seen.value.spans
  claim if succeeds {
    2 <= spans.size <= 260
      and (every span in spans { slots.is_bookable(span.start, old tx.now) })
      and costs.of_dates(old db, user, old tx.now, spans) == seen.value.shortfalls
  }

  // Each of the dates that the organizer saw is saved, with everyone's reply to it.
  claim if succeeds {
    every turn in 0..spans.size {
      any id: Text {
        db.meetings.row(id) is some(saved)
          and saved.series?.id == result
          and saved.span == spans[turn]
          and are_replies(saved.answers, old db, user, old tx.now, guest_ids, spans, turn)
      }
    }
  }

  // Between them, the dates cost no work but the organizer's, and only if they saw a cost.
  claim if succeeds {
    every id in guest_ids { id == user.id or is_spared(old db, db, id, old tx.now) }
  }

  claim if succeeds and seen.value.shortfalls.is_empty() {
    is_spared(old db, db, user.id, old tx.now)
  }

  // It changes no other meeting, and keeps the rules for everyone in the new ones.
  claim every id: Text {
    identical(db.meetings.row(id), (old db).meetings.row(id))
      or ((old db).meetings.row(id) is none
        and db.meetings.row(id) is some(saved)
        and every person_id, _ in saved.answers {
          books_fairly(old db, db, person_id, person_id == user.id, old tx.now)
            and may_include(old tx.members, user, person_id)
        })
  }

  plan = draw_up(db, tx.members, user, tx.now, guest_ids, pattern)
  seen.check_unchanged(
    plan.terms,
    message: "The dates, or what they would cost your tasks, have changed. Please look again.",
  )

  series = Series { id: tx.new_id(), repeat: pattern.repeat }
  ids = new_ids(edit tx, plan.terms.spans.size)
  plan.save(edit db, user, ids, series, agenda)
  proof saving_is_fair(plan, old db, db, user, tx.now, ids, series)
  proof saving_keeps_replies(plan, old db, db, user, tx.now, guest_ids, ids, series)
  prove plan.includes(user.id) and every id in guest_ids { plan.includes(id) }
  prove every party in plan.parties { plan.includes(party.id) }
  prove every party in plan.parties { may_include(old tx.members, user, party.id) }

  prove every turn in 0..ids.size {
    db.meetings.row(ids[turn]) is some(saved) and every id, _ in saved.answers { plan.includes(id) }
  }

  prove every id: Text {
    if plan.includes(id) { books_fairly(old db, db, id, id == user.id, old tx.now) }
  }

  series.id
}

// These are the organizer's and the guests' replies to one of the dates, and nobody else's.
spec fn are_replies(
  answers: Map<Text, Answer>,
  db: State,
  user: User,
  now: Moment,
  guest_ids: [Text],
  spans: [Span],
  turn: Int,
) -> Bool {
  opaque
  answers.has(user.id)
    and (every id in guest_ids { answers.has(id) })
    and every id, answer in answers {
      (id == user.id or guest_ids.has(id))
        and replies_of(db, id, now, spans, is_own_choice: id == user.id).get(turn)?.answer == answer
    }
}

fn new_ids(edit tx: Tx, count: Size) -> List<Text> {
  claim result.size == count
  claim tx.user_id == old tx.user_id
    and tx.now == old tx.now
    and identical(tx.members, old tx.members)

  List.filled_by(count, _ => tx.new_id())
}

// One person's replies to the dates that remain.
pub type Party { id: Text, name: Text, replies: List<Reply> }

pub type Plan { dates: List<PlannedDate>, terms: SeriesTerms, parties: List<Party> }

// Decides on a new series. This is all that `book` reads.
pub fn draw_up(
  db: State,
  everyone: Members,
  user: User,
  now: Moment,
  guest_ids: GuestIds,
  pattern: Pattern,
) -> Plan {
  claim if succeeds { result.is_drawn_from(db, user, now) }
  claim if succeeds {
    2 <= result.terms.spans.size <= 260
      and costs.of_dates(db, user, now, result.terms.spans) == result.terms.shortfalls
  }

  // Nobody is told when someone who's disabled is free.
  claim if succeeds {
    every id in guest_ids { may_include(everyone, user, id) }
  }

  claim if succeeds {
    every id: Text { result.includes(id) == (id == user.id or guest_ids.has(id)) }
  }

  ids = access.attendees(db, everyone, user, guest_ids)
  costs.check_bookable(pattern.first, now)
  dates = dates_in(Calendar(db, user.id, now), pattern)
  spans = remaining(dates, now)
  limits.check_may_organize(db, user.id, now, spans.size)
  terms = SeriesTerms { spans, shortfalls: costs.of_dates(db, user, now, spans) }
  Plan { dates, terms, parties: ask_everyone(db, user, now, ids, spans) }
}

// These have no clash or obstacles yet.
fn dates_in(calendar: Calendar, pattern: Pattern) -> List<PlannedDate> {
  in_zone = calendar.working.zone()
  pattern.spans(in_zone).map(span => {
    local = zones.wall_span(in_zone, span)
    skip: Skip? = if calendar.working.is_off_on(local.start.date) {
      :time_off
    } else if calendar.availability(span) is :busy {
      :busy
    } else {
      none
    }

    PlannedDate { span, local, skip, clash: none, obstacles: [] }
  })
}

fn remaining(dates: [PlannedDate], now: Moment) -> List<Span> {
  claim if succeeds {
    2 <= result.size <= 260 and every span in result { slots.is_bookable(span.start, now) }
  }

  spans = dates.filter(date => date.skip is none).map(date => date.span)
  if not spans.all(span => slots.is_bookable(span.start, now)) { fail repeats.too_far_off() }
  if 2 <= spans.size <= most_dates { return spans }

  skipped = dates.size - spans.size
  why = if skipped == 0 {
    ""
  } else {
    ", with {skipped} skipped for your time off or other meetings"
  }

  fail calls.invalid("A series needs from 2 to {most_dates} dates. This has {spans.size}{why}.")
}

pub fn ask_everyone(db: State, user: User, now: Moment, ids: [Text], spans: [Span]) -> List<Party> {
  proved require slots.are_ahead(spans, now)
  claim result.size == ids.size
  claim every i, party in result {
    party.id == ids[i]
      and replies_of(db, party.id, now, spans, party.id == user.id) returns _
      and identical(party.replies, replies_of(db, party.id, now, spans, party.id == user.id))
  }

  ids.map(id => Party {
    id,
    name: name_of(db, id),
    replies: replies_of(db, id, now, spans, is_own_choice: id == user.id),
  })
}

// Saves each date under the id at its position.
fn Plan.save(self, edit db: State, user: User, ids: [Text], series: Series, agenda: Agenda) {
  proved require ids.size == @terms.spans.size
  claim @has_saved(ids.size, old db, db, user, ids, series)

  Agenda { title, note } = agenda
  for turn, span in @terms.spans {
    invariant @has_saved(turn, old db, db, user, ids, series)

    answers = @answers_to(turn)
    db.meetings.insert(ids[turn], Meeting {
      organizer_id: user.id,
      title,
      note,
      span,
      answers,
      series,
    })
  }
}

fn Plan.answers_to(self, turn: Int) -> Map<Text, Answer> {
  claim @has_answers(turn, result)

  Map.of(@parties, party => (party.id, party.replies[turn].answer))
}

pub fn Plan.preview(self, db: State, user: User) -> Preview {
  in_zone = access.hours(db, user).zone()
  dates = @dates.map(date => {
    overlaps = Overlaps(db, user, date.span)
    turn = @terms.spans.find(date.span)
      else return PlannedDate { ..date, clash: overlaps.clash_for(user.id, in_zone) }
    answers = @parties.map(party => Obstacle {
      name: party.name,
      is_you: party.id == user.id,
      reason: party.replies[turn].availability,
      clash: overlaps.clash_for(party.id, in_zone),
    })

    PlannedDate { ..date, obstacles: answers.filter(answer => answer.reason is not :possible) }
  })

  Preview { dates, terms: @terms }
}
