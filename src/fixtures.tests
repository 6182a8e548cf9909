// Ways for tests to run the real code on a day.
import ./clock { Minutes }
import ./day { Day, Meeting }
import ./input
import ./model { Case }
import ./spread { Rules, Spread }

pub fn spread_of(case: Case) -> Spread {
  names = List.filled_by(case.people_count, person => model.name(person))
  meetings =
    case.lines.map(line => Meeting(line.people.map(person => Size(person)), line.start, line.end))
  memory = case.memory.map(minutes => Minutes(minutes))
  rules = Rules { source: case.source, start: case.start, delay: case.delay, memory }
  spread.follow(Day(names, meetings), rules)
}

// Follows news that A has at midnight, among the people A to E. Semicolons separate the meetings.
pub fn from_a(meetings: Str, delay: Minutes = 0, memory: Minutes? = none) -> Spread {
  day = input.parse("people: A, B, C, D, E\n" + meetings.replace(";", "\n"))
  spread.follow(day, Rules { source: 0, start: 0, delay, memory })
}
