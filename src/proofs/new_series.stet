// Carries the decision on a series over to the saved data.
part of new_series

spec fn Proposal.includes(self, person_id: Str) -> Bool {
  any party in @parties { party.id == person_id }
}

// Its dates can be booked, and its replies are those of the saved calendars.
spec fn Proposal.is_drawn_from(self, db: State, user: User, now: Moment) -> Bool {
  (every span in @terms.spans { slots.is_bookable(span.start, now) })
    and every i, party in @parties {
      replies_of(db, party.id, now, @terms.spans, party.id == user.id) returns _
        and identical(@replies[i], replies_of(db, party.id, now, @terms.spans, party.id == user.id))
    }
}

spec fn Proposal.has_answers(self, turn: Int, answers: Map<Text, Answer>) -> Bool {
  (every party in @parties { answers.has(party.id) }) and every id, answer in answers {
    any i, party in @parties { party.id == id and @replies[i].get(turn)?.answer == answer }
  }
}

// Its first `count` dates have been added, and nothing else has changed.
spec fn Proposal.has_saved(
  self,
  count: Int,
  before: State,
  after: State,
  user: User,
  ids: [Text],
  series: Series,
) -> Bool {
  identical(after, State { ..before, meetings: after.meetings })
    and after.meetings.has_same_origin(before.meetings)
    and 0 <= count <= ids.size
    and ids.size == @terms.spans.size
    and (every id: Text {
      identical(after.meetings.row(id), before.meetings.row(id))
        or any turn in 0..count { ids[turn] == id }
    })
    and every turn in 0..count {
      before.meetings.row(ids[turn]) is none
        and after.meetings.row(ids[turn]) is some(saved)
        and saved.organizer_id == user.id
        and not saved.is_canceled
        and saved.series == series
        and saved.span == @terms.spans[turn]
        and @has_answers(turn, saved.answers)
    }
}

proof fn saving_is_fair(
  proposal: Proposal,
  before: State,
  after: State,
  user: User,
  now: Moment,
  ids: [Text],
  series: Series,
) {
  require proposal.is_drawn_from(before, user, now)
  require proposal.has_saved(ids.size, before, after, user, ids, series)
  claim every turn in 0..ids.size {
    after.meetings.row(ids[turn]) is some(saved)
      and every id, _ in saved.answers { books_fairly(before, after, id, id == user.id, now) }
  }

  claim every i, party in proposal.parties {
    if calendars.has_room_for_all(before, party.id, now, proposal.replies[i]) {
      is_spared(before, after, party.id, now)
    }
  }

  prove every i, party in proposal.parties {
    books_fairly(before, after, party.id, party.id == user.id, now)
      and (if calendars.has_room_for_all(before, party.id, now, proposal.replies[i]) {
        is_spared(before, after, party.id, now)
      })
  } by {
    prove every turn, reply in proposal.replies[i] {
      after.meetings.row(ids[turn]) is some(saved)
        and saved.span == reply.span
        and saved.answers.get(party.id) == reply.answer
    }

    prove calendars.only_books(before, after, party.id, ids, proposal.replies[i])
    calendars.saving_dates_spares_work(before, after, party.id, now, ids, proposal.replies[i])
    calendars.saving_dates_adds_no_clash(before, after, party.id, ids, proposal.replies[i])
    prove if calendars.forces_any(proposal.replies[i]) {
      meeting_rules.forces_series(before, after, party.id, series.id)
    }
  }
}

proof fn saving_keeps_replies(
  proposal: Proposal,
  before: State,
  after: State,
  user: User,
  now: Moment,
  guest_ids: [Text],
  ids: [Text],
  series: Series,
) {
  require proposal.is_drawn_from(before, user, now)
  require proposal.has_saved(ids.size, before, after, user, ids, series)
  require every id: Text {
    proposal.includes(id) == (id == user.id or guest_ids.has(id))
  }

  claim every turn in 0..ids.size {
    after.meetings.row(ids[turn]) is some(saved)
      and are_replies(saved.answers, before, user, now, guest_ids, proposal.terms.spans, turn)
  }

  // These say less than the above, but `book` needs them, since it can't see inside `are_replies`.
  claim proposal.includes(user.id) and every id in guest_ids { proposal.includes(id) }
  claim every turn in 0..ids.size {
    after.meetings.row(ids[turn]) is some(saved)
      and every id, _ in saved.answers { id == user.id or guest_ids.has(id) }
  }

  prove every party in proposal.parties { proposal.includes(party.id) }
}
