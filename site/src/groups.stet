// Gathers the dates of each series, which the page lists as one.
import ../../src/my_meetings { ListedMeeting }
import ../../src/repeats { Repeat }
import ./meeting_status { needs_answer }

// A single meeting under its own id, or some of a series' dates under the series', soonest first.
pub data Group { key id: Text, repeat: Repeat?, dates: List<ListedMeeting> }

fn grouped(meetings: [ListedMeeting]) -> List<Group> {
  var groups = Map<Text, Group>()
  for meeting in meetings {
    id = meeting.series?.id else meeting.id
    edit group = groups.get_or_insert(id, Group { id, repeat: meeting.series?.repeat, dates: [] })
    group.dates.push(meeting)
  }

  groups.values().sorted_by(group => group.next().span.start)
}

pub fn requests_among(meetings: [ListedMeeting]) -> List<Group> {
  grouped(meetings.filter(needs_answer))
}

// A series has all of its dates here, even those that are among the requests too.
pub fn coming_up(meetings: [ListedMeeting]) -> List<Group> {
  grouped(meetings.filter(it => it.series is not none or not needs_answer(it)))
}

pub fn Group.remaining(self) -> List<ListedMeeting> {
  @dates.filter(it => it.stage is not :canceled)
}

pub fn Group.remaining_text(self) -> Text { "{@remaining().size.with_noun("date", "dates")} left" }

// This is only a canceled date if they all are.
pub fn Group.next(self) -> read ListedMeeting {
  @dates[@dates.find_where(it => it.stage is not :canceled) else 0]
}

// The series was canceled from this date on, and no earlier date has been moved past it since.
pub fn Group.ends_with(self, date: ListedMeeting) -> Bool {
  date.ends_series
    and date.series?.id == @id
    and @remaining().all(it => it.span.start <= date.span.start)
}
