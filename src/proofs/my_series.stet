// Carries the decision to accept all over to the saved data.
part of my_series

import ../slots

// This doesn't call `is_request`, so that a slip there can't change the claims too.
spec fn is_request_in(saved: Meeting, user: User, now: Moment, series_id: Str) -> Bool {
  saved.series?.id == series_id
    and not saved.is_canceled
    and saved.span.start >= slots.first_open(now)
    and saved.answers.get(user.id) is some(:waiting | :asked_again)
}

spec fn are_those_taken(occasions: [Occasion], dates: [(Text, Meeting)], replies: [Reply]) -> Bool {
  replies.size == dates.size
    and (every occasion in occasions {
      any turn, (id, saved) in dates {
        replies[turn].is_taken() and occasion.id == id and occasion.span == saved.span
      }
    })
    and every turn, (id, _) in dates {
      not replies[turn].is_taken() or any occasion in occasions { occasion.id == id }
    }
}

spec fn Requests.are_rows_of(self, db: State) -> Bool {
  @replies.size == @dates.size and every turn, (id, saved) in @dates {
    identical(db.meetings.row(id), some(saved)) and @replies[turn].span == saved.span
  }
}

spec fn Requests.are_drawn_from(self, db: State, user: User, now: Moment, series_id: Str) -> Bool {
  has_room = calendars.has_room_for_all(db, user.id, now, @replies)
  @are_rows_of(db)
    and are_those_taken(@terms.occasions, @dates, @replies)
    and (every (_, saved) in @dates { is_request_in(saved, user, now, series_id) })
    and calendars.are_clear(db, user.id, @replies)
    and (has_room or calendars.forces_any(@replies))
    and @terms.shortfalls.is_empty() == has_room
}

// The first `count` replies have been saved, and nothing else has changed.
spec fn Requests.has_saved(self, count: Int, before: State, after: State, user: User) -> Bool {
  identical(after, State { ..before, meetings: after.meetings })
    and after.meetings.has_same_origin(before.meetings)
    and 0 <= count <= @dates.size
    and @replies.size == @dates.size
    and (every id: Text {
      identical(after.meetings.row(id), before.meetings.row(id))
        or any turn in 0..count { @dates[turn].0 == id and @replies[turn].is_taken() }
    })
    and every turn in 0..count {
      if @replies[turn].is_taken() {
        after.meetings.row(@dates[turn].0) is some(saved)
          and saved.answers.get(user.id) == @replies[turn].answer
          and saved.only_differs_in_answer(@dates[turn].1, user.id)
      }
    }
}

proof fn saving_is_fair(
  requests: Requests,
  before: State,
  after: State,
  user: User,
  now: Moment,
  series_id: Str,
) {
  require requests.are_drawn_from(before, user, now, series_id)
  require requests.has_saved(requests.dates.size, before, after, user)
  claim books_fairly(before, after, user.id, true, now)
  claim if requests.terms.shortfalls.is_empty() { is_spared(before, after, user.id, now) }

  ids = requests.dates.map(date => date.0)
  prove calendars.only_books(before, after, user.id, ids, requests.replies)
  calendars.saving_dates_spares_work(before, after, user.id, now, ids, requests.replies)
  calendars.saving_dates_adds_no_clash(before, after, user.id, ids, requests.replies)
  prove every turn, reply in requests.replies {
    if reply.answer is :forced {
      after.meetings.row(ids[turn]) is some(saved)
        and saved.series?.id == series_id
        and saved.answers.get(user.id) is some(:forced)
        and before.meetings.row(ids[turn])?.answers.get(user.id) is not some(:forced)
    }
  }

  prove if calendars.forces_any(requests.replies) {
    meeting_rules.forces_series(before, after, user.id, series_id)
  }
}
