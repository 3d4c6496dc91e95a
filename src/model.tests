import ../share/meeting_state { Answer }

// A slow, plain version of the rules in NOTES.md, which office.tests compares with the server. It
// calls none of the server's code, not even for time zones, so that one slip can't change both.
// Times are counts of half hours, and days are counts of days, both from the start of 1970.

pub table Place | zone_name: Str {
  greenwich     | "UTC"
  new_york      | "America/New_York"
  kathmandu     | "Asia/Kathmandu"
}

// These are 07:00 on March 14, 2027, and 06:00 on November 7, in UTC.
pub const clocks_go_forward = 20_891 * 48 + 14
pub const clocks_go_back = 21_129 * 48 + 12

pub data Task { id: Text, title: Text, estimate: Int, finished: Int = 0, due: Int }

pub data Shift { is_worked: Bool, start: Int, end: Int }

pub data Person {
  name: Text,
  is_disabled: Bool = false,
  place: Place = :greenwich,
  shifts: List<Shift> =
    List.filled_by(7, day => Shift { is_worked: day < 5, start: 540, end: 1_020 }),
  lunch: Int? = 720,  // It lasts an hour.
  days_off: List<Int> = [],
  tasks: List<Task> = [],  // The oldest is first.
}

// Minutes since 1970, by this person's clock.
pub fn Person.clock(self, slot: Int) -> Int {
  slot * 30 + match @place {
    :greenwich => 0
    :new_york => if clocks_go_forward <= slot < clocks_go_back { -240 } else { -300 }
    :kathmandu => 345
  }
}

pub fn Person.day(self, slot: Int) -> Int { @clock(slot) / 1_440 }

// The first day of 1970 was a Thursday.
pub fn Person.week(self, slot: Int) -> Int { (@day(slot) + 3) / 7 }

// The first half hour that reads the same as this one, so many days later. If the clocks skip that,
// it's the one that reads an hour more.
pub fn Person.days_after(self, slot: Int, days: Int) -> Int {
  if days == 0 { return slot }
  near = [-2, 0, 2].map(shift => slot + days * 48 + shift)
  wanted = @clock(slot) + days * 1_440
  near.first_where(it => @clock(it) >= wanted) else panic("the clocks change by an hour")
}

pub fn Person.is_weekday(self, slot: Int) -> Bool { (@day(slot) + 3) % 7 < 5 }

fn Person.works(self, slot: Int) -> Bool {
  (shift, first) = (@shifts[(@day(slot) + 3) % 7], @clock(slot) % 1_440)
  for minute in [first, first + 29] {
    if minute < shift.start or minute >= shift.end { return false }
    if @lunch is some(lunch) and lunch <= minute < lunch + 60 { return false }
  }

  shift.is_worked and not @days_off.has(@day(slot))
}

// `answers` has an item for each person, which is none if they aren't in the meeting.
pub data Meeting {
  id: Text,
  organizer: Int,
  slots: List<Int>,
  answers: List<Answer?>,
  is_canceled: Bool = false,
  title: Text = "Sync",
  note: Text = "",
  series_id: Text? = none,
  ends_series: Bool = false,
}

pub fn Meeting.holds(self, who: Int) -> Bool {
  not @is_canceled and @answers[who] is some(:accepted | :forced)
}

// `now` is the half hour that has begun.
pub data Office { now: Int, people: List<Person>, meetings: List<Meeting> = [] }

pub fn Office.without(self, meeting_id: Str) -> Office {
  Office { ..self, meetings: @meetings.filter(it => it.id != meeting_id) }
}

pub fn Office.is_busy(self, who: Int, slots: [Int]) -> Bool {
  @meetings.any(it => it.holds(who) and it.slots.any(slot => slots.has(slot)))
}

// The meeting that the viewer is told is in this person's way: the first that they're both in.
pub fn Office.in_the_way(self, viewer: Int, who: Int, slots: [Int]) -> Meeting? {
  for slot in slots {
    for held in @meetings {
      if held.slots.has(slot) and held.holds(who) and held.answers[viewer] is not none {
        return held
      }
    }
  }

  none
}

// Goes through the half hours, and gives each free one to the most urgent task that can use it.
// Returns each task's half hours by its id.
pub fn Office.plan(self, who: Int, also_taken: [Int] = []) -> Map<Text, List<Int>> {
  person = @people[who]
  var pieces = Map.of(person.tasks, task => (task.id, List<Int>()))
  for slot in @now + 1..(person.tasks.map(task => task.due).max() else 0) {
    if not person.works(slot) or also_taken.has(slot) or @is_busy(who, [slot]) { continue }
    var chosen: Task? = none
    for task in person.tasks {
      can_use = slot < task.due and task.finished + pieces[task.id].size < task.estimate
      if can_use and task.due < (chosen?.due else Int.max_value()) { chosen = task }
    }

    if chosen is some(task) { pieces[task.id].push(slot) }
  }

  pieces
}

// Each task that a meeting would cut into, and how short it is without the meeting and with it.
pub fn Office.cost(self, who: Int, slots: [Int]) -> List<(Text, Int, Int)> {
  (before, after) = (@plan(who), @plan(who, also_taken: slots))
  cut = @people[who].tasks.filter(task => after[task.id].size < before[task.id].size)
  cut.sorted_by(task => task.due).map(task => {
    left = task.estimate - task.finished
    (task.title, left - before[task.id].size, left - after[task.id].size)
  })
}

pub fn Office.outlook(self, who: Int, slots: [Int]) -> Str {
  if @is_busy(who, slots) { return "busy" }
  if not slots.all(slot => @people[who].works(slot)) { return "off_hours" }
  if @cost(who, slots).is_empty() { "possible" } else { "tight" }
}

// Goes through the dates, and holds each one that this person takes before it looks at the next.
// Returns each one's outlook then, and their answer.
pub fn Office.answer_dates(
  self,
  who: Int,
  dates: [List<Int>],
  is_own_choice: Bool,
) -> List<(Text, Answer)> {
  var office = copy self, replies = List<(Text, Answer)>()
  for slots in dates {
    outlook = Text(office.outlook(who, slots))
    var answer = Answer.waiting
    if outlook == "possible" or (is_own_choice and outlook != "busy") {
      answer = if office.cost(who, slots).is_empty() { :accepted } else { :forced }
    }

    var answers: List<Answer?> = [none, none, none]
    answers[who] = answer
    office.meetings.push(Meeting { id: "", organizer: who, slots, answers })
    replies.push((outlook, answer))
  }

  replies
}
