// The people, and who met whom and when.
import ./clock { End, Minute }

// A position in a day's list of names.
pub type Person = Size

// A meeting includes its start, and leaves out its end. Its people are kept in order, so that each
// meeting has just one spelling.
pub data Meeting { start: Minute, end: End, people: Members } where start < end

pub type Members = List<Person>
  where it.size >= 2 and every at in 1..it.size { it[at - 1] < it[at] }

// A title is no part of its meeting, so that it can't tell two lines apart or break a tie.
pub data Title { meeting: Meeting, text: Text }

pub type Day {
  pub readonly names: List<Text>,
  pub readonly meetings: List<Meeting>,
  pub readonly titles: List<Title>,
}
  claim every meeting in @meetings { is_among(meeting, @names.size) }
  claim every later in 0..@meetings.size {
    every earlier in 0..later { comes_before(@meetings[earlier], @meetings[later]) }
  }
  claim every later in 0..@titles.size {
    every earlier in 0..later { title_comes_before(@titles[earlier], @titles[later]) }
  }

pub spec fn is_among(meeting: Meeting, people_count: Int) -> Bool {
  every person in meeting.people { person < people_count }
}

// Meetings go by their start, then by their end, and then by who met.
pub spec fn comes_before(one: Meeting, other: Meeting) -> Bool {
  one.start < other.start
    or (one.start == other.start
      and (one.end < other.end or (one.end == other.end and one.people < other.people)))
}

pub spec fn title_comes_before(one: Title, other: Title) -> Bool {
  comes_before(one.meeting, other.meeting)
    or (one.meeting == other.meeting and one.text < other.text)
}

pub fn Meeting.new(people: [Person], start: Minute, end: End) -> Meeting {
  Meeting { start, end, people: people.sorted() }
}

pub fn Meeting.between(one: Person, other: Person, minute: Minute) -> Meeting {
  Meeting([one, other], minute, minute + 1)
}

pub fn Meeting.is_handshake(self) -> Bool { @people.size == 2 and not @lasts() }

pub fn Meeting.involves(self, person: Person) -> Bool { @people.has(person) }

// Each of its people with the next, which is enough to join them all in a picture.
pub fn Meeting.neighbors(self) -> List<(Person, Person)> {
  List.filled_by(@people.size - 1, at => (@people[at], @people[at + 1]))
}

// Whether it takes more than one minute.
pub fn Meeting.lasts(self) -> Bool { @end - @start > 1 }

// What a day's meetings are sorted by.
pub fn Meeting.rank(self) -> (Minute, End, [Person]) { (@start, @end, @people[..]) }

fn Title.precedes(self, other: Title) -> Bool {
  claim result == title_comes_before(self, other)

  if @meeting == other.meeting {
    @text < other.text
  } else {
    @meeting.rank() < other.meeting.rank()
  }
}

// Puts the meetings and titles in one fixed order, whatever order they came in, and drops repeats.
pub fn Day.new(take names: List<Text>, listed: [Meeting], given: [Title] = []) -> Day {
  require every meeting in listed { meeting.people.all(person => person < names.size) }

  claim result.names == old names
  claim every meeting in listed { result.meetings.has(meeting) }
  claim every meeting in result.meetings { listed.has(meeting) }
  claim every title in given { result.titles.has(title) }
  claim every title in result.titles { given.has(title) }

  var meetings = Set.of(listed).keys()
  prove is_strict_weak_order(meetings, (one, other) => one.rank() < other.rank())
  meetings.sort_with((one, other) => one.rank() < other.rank())
  prove every later in 0..meetings.size {
    every earlier in 0..later { not comes_before(meetings[later], meetings[earlier]) }
  }

  Day { names, meetings, titles: in_order(given) }
}

fn in_order(given: [Title]) -> List<Title> {
  claim every title in given { result.has(title) }
  claim every title in result { given.has(title) }
  claim every later in 0..result.size {
    every earlier in 0..later { title_comes_before(result[earlier], result[later]) }
  }

  var titles = Set.of(given).keys()
  prove every a in titles {
    every b in titles {
      every c in titles { not a.precedes(c) or a.precedes(b) or b.precedes(c) }
    }
  } by {
    titles_are_ordered(a, b, c)
  }

  prove is_strict_weak_order(titles, (one, other) => one.precedes(other))
  titles.sort_with((one, other) => one.precedes(other))

  titles
}

proof fn titles_are_ordered(a: Title, b: Title, c: Title) {
  claim not title_comes_before(a, c) or title_comes_before(a, b) or title_comes_before(b, c)
}

// The lost meeting keeps its title, for the replay to call it by.
pub fn Day.without(self, lost: Meeting) -> Day {
  Day { names: @names, meetings: @meetings.filter(meeting => meeting != lost), titles: @titles }
}

// If a meeting's lines give it several titles, this is the first by character code.
pub fn Day.title_of(self, meeting: Meeting) -> Str? {
  claim if result is some(text) {
    any given in @titles { given.meeting == meeting and given.text == text }
  }

  claim every given in @titles {
    if given.meeting == meeting { result is some(text) and text <= given.text }
  }

  title = try @titles.get(@titles.partition_point(title => title.meeting.rank() < meeting.rank()))
  if title.meeting == meeting { title.text } else { none }
}

// A gathering is any meeting that's larger or longer than a handshake.
pub fn Day.has_gatherings(self) -> Bool { @meetings.any(meeting => not meeting.is_handshake()) }

pub fn Day.first_meeting_of(self, person: Person) -> Meeting? {
  @meetings.first_where(meeting => meeting.involves(person))
}

// A day keeps no trace of the order that its meetings were listed in, or of repeats.
pub proof fn same_meetings_same_day(one: Day, other: Day) {
  require one.names == other.names
  require every meeting in one.meetings { other.meetings.has(meeting) }
  require every meeting in other.meetings { one.meetings.has(meeting) }
  require every title in one.titles { other.titles.has(title) }
  require every title in other.titles { one.titles.has(title) }

  claim one == other

  same_members_sorted(one.titles, other.titles, (a, b) => title_comes_before(a, b))
}

test "meetings are sorted by time and then by who met, and a repeat counts once" {
  late = Meeting.between(0, 1, 600)
  tied = [Meeting.between(0, 2, 540), Meeting.between(1, 2, 540)]
  day = Day(["Ana", "Ben", "Cai"], [late, tied[1], Meeting.between(1, 0, 600), tied[0]])
  expect day.meetings == [tied[0], tied[1], late]
}

test "meetings that start together go by their ends, and then by their people, one by one" {
  ordered = [
    Meeting([2, 3], 540, 550),
    Meeting([0, 1], 540, 560),
    Meeting([2, 1, 0], 540, 560),
    Meeting([0, 2], 540, 560),
    Meeting([0, 1], 541, 542),
  ]
  expect Day(["Ana", "Ben", "Cai", "Dev"], ordered.reversed()).meetings == ordered
}
