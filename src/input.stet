// Reads the lecturer's list. Its lines may come in any order:
//
//   people: Ana, Ben, Cai   # a comment
//   09:00 Ana, Ben
import unicode
import ./clock { Minute }
import ./day { Day, Meeting, Person }

pub data Mistake { line_number: Int, problem: Problem }

pub type Problem =
  | unknown_line
  | bad_time(Text)
  | not_a_pair
  | empty_name
  | unprintable_name
  | named_twice(Text)
  | stranger(Text)
  | meets_self(Text)

pub fn Problem.message(self) -> Text {
  match self {
    :unknown_line => `expected a line like "people: Ana, Ben" or "09:00 Ana, Ben"`
    :bad_time(word) => "\"{word}\" isn't a time from 00:00 to 23:59"
    :not_a_pair => "a meeting needs two names, with a comma between them"
    :empty_name => "a name is missing"
    :unprintable_name => "a name has a character that can't be printed"
    :named_twice(name) => "{name} is already one of the people"
    :stranger(name) => "{name} isn't on any \"people:\" line"
    :meets_self(name) => "{name} is on both sides of a meeting"
  }
}

// Two names are the same person's if they have the same key.
data Name { key: Text, spelling: Text }

data NamedMeeting { minute: Minute, one: Name, other: Name }

// What one line says, whatever the others do.
type Line = blank | people(List<Name>) | meeting(NamedMeeting)

// What the lines say, before the meetings' names are looked up. Each meeting has its line number.
type Draft { names_by_key: Map<Text, Name> = Map(), meetings: List<(Int, NamedMeeting)> = [] }

pub fn parse(text: Str) -> Day { parse_lines(text.lines()) }

fn parse_lines(lines: [Str]) -> Day {
  var draft = Draft {}
  for index, line in lines {
    line_number = index + 1
    draft.add(parse_line(line), line_number) catch problem { fail Mistake { line_number, problem } }
  }

  // People are numbered in the order of their names, so that the order of the lines can't matter.
  cast = draft.names_by_key.values().sorted_by(name => name.key)
  people = Map.of_pairs(List.filled_by(cast.size, person => (cast[person].key, Person(person))))
  meetings = draft.meetings.map(((line_number, named)) => {
    named.resolve(people) catch problem { fail Mistake { line_number, problem } }
  })

  Day(cast.map(name => name.spelling), meetings)
}

// Finds a person by a name that may differ from theirs in case or spacing.
pub fn find_person(day: Day, typed: Str) -> Person? {
  key = unicode.name_key(single_spaced(typed))
  day.names.find_where(name => unicode.name_key(name) == key)
}

fn Draft.add(edit self, take line: Line, line_number: Int) {
  match take line {
    :blank => {}
    :people(names) => for name in names {
      if @names_by_key.has(name.key) { fail Problem.named_twice(name.spelling) }
      @names_by_key[name.key] = name
    }
    :meeting(named) => @meetings.push((line_number, named))
  }
}

fn parse_line(line: Str) -> Line {
  // Sorting a file can move its byte order mark to any line.
  content = single_spaced(line.trim_prefix("\u{feff}").cut('#').0)
  if content.is_empty() { return :blank }

  if content.cut(':') is (label, some(list)) and label.equals_no_case_ascii("people") {
    :people(parse_names(list))
  } else if content[0].is_digit() {
    (time, list) = content.cut(' ')
    minute = clock.parse(time) else fail Problem.bad_time(time)
    [one, other] = parse_names(list else fail Problem.not_a_pair) else fail Problem.not_a_pair
    :meeting(NamedMeeting { minute, one, other })
  } else {
    fail Problem.unknown_line
  }
}

fn parse_names(list: Str) -> List<Name> {
  var names = List<Name>()
  for part in list.split(',') {
    name = part.trim()
    if name.is_empty() { fail Problem.empty_name }
    if name.chars.any(char => char.is_unsafe_to_print()) { fail Problem.unprintable_name }
    names.push(Name { key: unicode.name_key(name), spelling: name })
  }

  names
}

fn NamedMeeting.resolve(self, people: Map<Text, Person>) -> Meeting {
  one = people.get(@one.key) else fail Problem.stranger(@one.spelling)
  other = people.get(@other.key) else fail Problem.stranger(@other.spelling)
  if one == other { fail Problem.meets_self(@one.spelling) }
  Meeting.between(one, other, @minute)
}

fn single_spaced(text: Str) -> Text { unicode.words(text).join(" ") }
