// The people, and who met whom and when.
import ./clock { Minute }

// A position in a day's list of names.
pub type Person = Size

// The two people are kept in order, so that each meeting has just one spelling.
pub data Meeting { minute: Minute, first: Person, second: Person } where first < second

pub type Day { pub readonly names: List<Text>, pub readonly meetings: List<Meeting> }
  claim every meeting in @meetings { meeting.second < @names.size }
  claim every later in 0..@meetings.size {
    every earlier in 0..later { comes_before(@meetings[earlier], @meetings[later]) }
  }

// Meetings go by time, and then by who met.
pub spec fn comes_before(one: Meeting, other: Meeting) -> Bool {
  one.minute < other.minute
    or (one.minute == other.minute
      and (one.first < other.first or (one.first == other.first and one.second < other.second)))
}

pub fn Meeting.between(one: Person, other: Person, minute: Minute) -> Meeting {
  require one != other

  Meeting { minute, first: min(one, other), second: max(one, other) }
}

pub fn Meeting.involves(self, person: Person) -> Bool { person == @first or person == @second }

// What a day's meetings are sorted by.
pub fn Meeting.rank(self) -> (Minute, Person, Person) { (@minute, @first, @second) }

// Puts the meetings in one fixed order, whatever order they came in, and drops repeats.
pub fn Day.new(take names: List<Text>, listed: [Meeting]) -> Day {
  require every meeting in listed { meeting.second < names.size }

  claim result.names == old names
  claim every meeting in listed { result.meetings.has(meeting) }
  claim every meeting in result.meetings { listed.has(meeting) }

  var meetings = Set.of(listed).keys()
  meetings.sort_by(meeting => meeting.rank())
  Day { names, meetings }
}

pub fn Day.without(self, canceled: Meeting) -> Day {
  Day { names: @names, meetings: @meetings.filter(meeting => meeting != canceled) }
}

pub fn Day.first_meeting_of(self, person: Person) -> Meeting? {
  @meetings.first_where(meeting => meeting.involves(person))
}

// A day keeps no trace of the order that its meetings were listed in, or of repeats.
pub proof fn same_meetings_same_day(one: Day, other: Day) {
  require one.names == other.names
  require every meeting in one.meetings { other.meetings.has(meeting) }
  require every meeting in other.meetings { one.meetings.has(meeting) }

  claim one == other
}

test "meetings are sorted by time and then by who met, and a repeat counts once" {
  late = Meeting.between(0, 1, 600)
  tied = [Meeting.between(0, 2, 540), Meeting.between(1, 2, 540)]
  day = Day(["Ana", "Ben", "Cai"], [late, tied[1], Meeting.between(1, 0, 600), tied[0]])
  expect day.meetings == [tied[0], tied[1], late]
}
