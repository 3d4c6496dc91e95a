// A meeting, as it's saved.
import calls
import server/store
import ../share/meeting_state { Answer, Stage }
import ./repeats { Repeat }
import ./slots { Span }
import ./state { Title }

pub type Note = Text where it.char_count() <= 1_000, "Keep the note to 1,000 characters."

pub type GuestIds = List<Text> where it.size <= 50, "Invite up to 50 people."

// Each date of a series is a meeting of its own, and has a copy of this.
pub data Series { id: Text, repeat: Repeat }

pub data Meeting {
  organizer_id: Text,
  title: Title,
  note: Note,
  span: Span,
  answers: Map<Text, Answer>,  // By user id, including the organizer's.
  is_canceled: Bool = false,
  series: Series? = none,
  ends_series: Bool = false,  // It was canceled along with the later dates.
}

// Whether it takes this person's time. A request that they haven't answered holds nothing.
pub fn Meeting.books(self, person_id: Str) -> Bool {
  not @is_canceled and @answers.get(person_id) is some(:accepted | :forced)
}

pub fn Meeting.with_answer(self, person_id: Str, answer: Answer) -> Meeting {
  claim result.answers.get(person_id) == answer and result.only_differs_in_answer(self, person_id)

  var answered = copy self
  answered.answers[person_id] = answer
  answered
}

pub spec fn Meeting.only_differs_in_answer(self, other: Meeting, person_id: Str) -> Bool {
  identical(Meeting { ..self, answers: other.answers }, other)
    and every id: Text { id == person_id or @answers.get(id) == other.answers.get(id) }
}

// Whether it's a later date of the same series.
pub fn Meeting.follows(self, other: Meeting) -> Bool {
  @series is not none
    and @series?.id == other.series?.id
    and @organizer_id == other.organizer_id
    and @span.start > other.span.start
}

pub fn Meeting.stage(self, now: Moment) -> Stage {
  claim (result is :canceled) == @is_canceled
  claim @is_canceled or (result is :ahead) == (now <= slots.start_of(@span.start))
  claim @is_canceled or (result is :over) == (now.ms() >= @span.end() * 30m.ms())

  if @is_canceled { return :canceled }
  if @span.start >= slots.first_open(now) { return :ahead }
  if @span.end() > slots.slot_at(now) { :begun } else { :over }
}

pub fn Meeting.check_still_on(self, now: Moment) {
  match @stage(now) {
    :canceled => fail calls.invalid("That meeting has been canceled.")
    :over => fail calls.invalid("That meeting is over.")
    :ahead | :begun => {}
  }
}

// Finds a person's meetings by the slot at which they end, so that planning skips their history.
pub data MeetingIndexes { ending: store.Index<(Text, Int)> }

pub MeetingIndexes is store.Indexes<Text, Meeting> {
  fn add_keys(edit self, _id: Text, meeting: Meeting) {
    claim every person_id, _ in meeting.answers { @ending.has((person_id, meeting.span.end())) }

    for person_id, _ in meeting.answers { @ending.add((person_id, meeting.span.end())) }
  }
}
