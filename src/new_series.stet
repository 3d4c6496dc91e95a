// Booking a meeting that repeats.
part proofs/new_series

import calls { Seen }
import zone { Zone }
import server/backend { Now, Request, Tx, User }
import server/members { Members }
import ../share/meeting_state { Answer }
import ./access { may_include }
import ./agendas { Agenda }
import ./calendars { Calendar, is_spared, replies_of, Reply }
import ./clashes { Clash, Overlaps }
import ./costs { Shortfall }
import ./limits
import ./meeting { GuestIds, Meeting, Series }
import ./meeting_rules { books_fairly }
import ./parties { load_parties, Obstacle, Party }
import ./repeats { Pattern }
import ./slots { Span }
import ./state { database, State }
import ./zones { WallSpan }

const most_dates = 260

// Why the organizer's own calendar leaves a date out.
pub type Skip = time_off | busy

// A date that's skipped has the organizer's own `clash`, if any. The others have `obstacles`.
pub data PreviewedDate {
  span: Span,
  local: WallSpan,
  skip: Skip?,
  clash: Clash?,
  obstacles: List<Obstacle>,
}

// What an organizer agrees to: the dates that remain, and what they cost between them.
pub data SeriesTerms { spans: List<Span>, shortfalls: List<Shortfall> }

pub data Preview { dates: List<PreviewedDate>, terms: SeriesTerms }

// The booking form follows this from the start, so it has no pattern until one is filled in.
export query preview(
  user: User,
  request: Request,
  now: Now,
  guest_ids: GuestIds,
  pattern: Pattern?,
) -> Preview? {
  (chosen, everyone) = (try pattern, database.members())
  database.read(
    request,
    db => draw_up(db, everyone, user, now, guest_ids, chosen).preview(db, user),
  )
}

// Returns the series' id. This forces it if the terms have any shortfalls.
export mutation book(
  user: User,
  edit db: State,
  edit tx: Tx,
  guest_ids: GuestIds,
  pattern: Pattern,
  seen: Seen<SeriesTerms>,
  agenda: Agenda,
) -> Text {
  spec spans = seen.value.spans
  claim if succeeds {
    2 <= spans.size <= 260
      and (every span in spans { slots.is_bookable(span.start, old tx.now) })
      and costs.of_dates(old db, user, old tx.now, spans) == seen.value.shortfalls
  }

  // Each of the dates that the organizer saw is saved, with everyone's reply to it.
  claim if succeeds {
    every turn in 0..spans.size {
      any id: Text {
        db.meetings.row(id) is some(saved)
          and saved.series?.id == result
          and saved.span == spans[turn]
          and are_replies(saved.answers, old db, user, old tx.now, guest_ids, spans, turn)
      }
    }
  }

  // Between them, the dates cost no work but the organizer's, and only if they saw a cost.
  claim if succeeds {
    every id in guest_ids { id == user.id or is_spared(old db, db, id, old tx.now) }
  }

  claim if succeeds and seen.value.shortfalls.is_empty() {
    is_spared(old db, db, user.id, old tx.now)
  }

  // It changes no other meeting, and keeps the rules for everyone in the new ones.
  claim every id: Text {
    identical(db.meetings.row(id), (old db).meetings.row(id))
      or ((old db).meetings.row(id) is none
        and db.meetings.row(id) is some(saved)
        and every person_id, _ in saved.answers {
          books_fairly(old db, db, person_id, person_id == user.id, old tx.now)
            and may_include(old tx.members, user, person_id)
        })
  }

  proposal = draw_up(db, tx.members, user, tx.now, guest_ids, pattern)
  seen.check_unchanged(
    proposal.terms,
    message: "The dates, or what they would cost your tasks, have changed. Please look again.",
  )

  series = Series { id: tx.new_id(), repeat: pattern.repeat }
  ids = new_ids(edit tx, proposal.terms.spans.size)
  proposal.save(edit db, user, ids, series, agenda)
  proof saving_is_fair(proposal, old db, db, user, tx.now, ids, series)
  proof saving_keeps_replies(proposal, old db, db, user, tx.now, guest_ids, ids, series)
  series.id
}

// These are the organizer's and the guests' replies to one of the dates, and nobody else's.
spec fn are_replies(
  answers: Map<Text, Answer>,
  db: State,
  user: User,
  now: Moment,
  guest_ids: [Text],
  spans: [Span],
  turn: Int,
) -> Bool {
  opaque
  answers.has(user.id)
    and (every id in guest_ids { answers.has(id) })
    and every id, answer in answers {
      (id == user.id or guest_ids.has(id))
        and replies_of(db, id, now, spans, is_own_choice: id == user.id).get(turn)?.answer == answer
    }
}

fn new_ids(edit tx: Tx, count: Size) -> List<Text> {
  claim result.size == count
  claim tx.user_id == old tx.user_id
    and tx.now == old tx.now
    and identical(tx.members, old tx.members)

  List.filled_by(count, _ => tx.new_id())
}

// One of a pattern's dates.
data Candidate { span: Span, local: WallSpan, skip: Skip? }

// A series that isn't saved yet. `replies[i]` has the replies of `parties[i]` to the dates that
// remain.
pub type Proposal {
  candidates: List<Candidate>,
  terms: SeriesTerms,
  parties: List<Party>,
  replies: List<List<Reply>>,
}
  claim @replies.size == @parties.size

// Decides on a new series. This is all that `book` reads.
pub fn draw_up(
  db: State,
  everyone: Members,
  user: User,
  now: Moment,
  guest_ids: GuestIds,
  pattern: Pattern,
) -> Proposal {
  claim if succeeds { result.is_drawn_from(db, user, now) }
  claim if succeeds {
    2 <= result.terms.spans.size <= 260
      and costs.of_dates(db, user, now, result.terms.spans) == result.terms.shortfalls
  }

  // Nobody is told when someone who's disabled is free.
  claim if succeeds {
    every id in guest_ids { may_include(everyone, user, id) }
  }

  claim if succeeds {
    every id: Text { result.includes(id) == (id == user.id or guest_ids.has(id)) }
  }

  ids = access.attendees(db, everyone, user, guest_ids)
  costs.check_bookable(pattern.first, now)
  candidates = candidates_in(Calendar(db, user.id, now), pattern)
  spans = remaining(candidates, now)
  limits.check_may_organize(db, user.id, now, spans.size)
  terms = SeriesTerms { spans, shortfalls: costs.of_dates(db, user, now, spans) }
  parties = load_parties(db, user, now, ids)
  replies = replies_from(parties, spans)
  Proposal { candidates, terms, parties, replies }
}

fn replies_from(parties: [Party], spans: [Span]) -> List<List<Reply>> {
  parties.map(party => party.calendar.answer_in_turn(spans, is_own_choice: party.is_you).dates)
}

fn candidates_in(calendar: Calendar, pattern: Pattern) -> List<Candidate> {
  in_zone = calendar.working.zone()
  pattern.spans(in_zone).map(span => {
    local = zones.wall_span(in_zone, span)
    skip: Skip? = if calendar.working.is_off_on(local.start.date) {
      :time_off
    } else if calendar.availability(span) is :busy {
      :busy
    } else {
      none
    }

    Candidate { span, local, skip }
  })
}

fn remaining(dates: [Candidate], now: Moment) -> List<Span> {
  claim if succeeds {
    2 <= result.size <= 260 and every span in result { slots.is_bookable(span.start, now) }
  }

  spans = dates.filter(date => date.skip is none).map(date => date.span)
  if not spans.all(span => slots.is_bookable(span.start, now)) { fail repeats.too_far_off() }
  if 2 <= spans.size <= most_dates { return spans }

  skipped = dates.size - spans.size
  why = if skipped == 0 {
    ""
  } else {
    ", with {skipped} skipped for your time off or other meetings"
  }

  fail calls.invalid("A series needs from 2 to {most_dates} dates. This has {spans.size}{why}.")
}

// Saves each date under the id at its position.
fn Proposal.save(self, edit db: State, user: User, ids: [Text], series: Series, agenda: Agenda) {
  proved require ids.size == @terms.spans.size
  claim @has_saved(ids.size, old db, db, user, ids, series)

  Agenda { title, note } = agenda
  for turn, span in @terms.spans {
    invariant @has_saved(turn, old db, db, user, ids, series)

    answers = @answers_to(turn)
    db.meetings.insert(ids[turn], Meeting {
      organizer_id: user.id,
      title,
      note,
      span,
      answers,
      series,
    })
  }
}

fn Proposal.answers_to(self, turn: Int) -> Map<Text, Answer> {
  claim @has_answers(turn, result)

  var answers = Map<Text, Answer>()
  for i, party in @parties { answers[party.id] = @replies[i][turn].answer }
  answers
}

pub fn Proposal.preview(self, db: State, user: User) -> Preview {
  in_zone = access.hours(db, user).zone()
  dates = @candidates.map(date => {
    Candidate { span, local, skip } = date
    overlaps = Overlaps(db, user, span)
    if @terms.spans.find(span) is some(turn) {
      obstacles = @obstacles_at(turn, overlaps, in_zone)
      return PreviewedDate { span, local, skip, clash: none, obstacles }
    }

    PreviewedDate { span, local, skip, clash: overlaps.clash_for(user.id, in_zone), obstacles: [] }
  })

  Preview { dates, terms: @terms }
}

fn Proposal.obstacles_at(self, turn: Int, overlaps: Overlaps, in_zone: Zone) -> List<Obstacle> {
  var obstacles = List<Obstacle>()
  for i, party in @parties {
    reason = @replies[i][turn].availability
    if party.obstacle(reason, overlaps, in_zone) is some(found) { obstacles.push(found) }
  }

  obstacles
}
