// Reads the lecturer's list. Its lines may come in any order:
//
//   people: Ana, Ben, Cai   # a comment
//   09:00 Ana, Ben
import unicode
import ./clock { Minute }
import ./day { Day, Meeting, Person }

pub data Mistake { line_number: Int, problem: Problem }

pub type Problem =
  | unknown_line
  | bad_time(Text)
  | not_a_pair
  | empty_name
  | unprintable_name
  | named_twice(Text)
  | stranger(Text)
  | meets_self(Text)

pub fn Problem.message(self) -> Text {
  match self {
    :unknown_line => `expected a line like "people: Ana, Ben" or "09:00 Ana, Ben"`
    :bad_time(word) => "\"{word}\" isn't a time from 00:00 to 23:59"
    :not_a_pair => "a meeting needs two names, with a comma between them"
    :empty_name => "a name is missing"
    :unprintable_name => "a name has a character that can't be printed"
    :named_twice(name) => "{name} is already one of the people"
    :stranger(name) => "{name} isn't on any \"people:\" line"
    :meets_self(name) => "{name} is on both sides of a meeting"
  }
}

// What the lines say, before the meetings' names are looked up.
type Draft { names_by_key: Map<Text, Text> = Map(), meetings: List<NamedMeeting> = [] }
type NamedMeeting { line_number: Int, minute: Minute, one: Text, other: Text }

pub fn parse(text: Str) -> Day {
  var draft = Draft {}
  for index, line in text.trim_prefix("\u{feff}").lines() {
    line_number = index + 1
    draft.add_line(line, line_number) catch problem { fail Mistake { line_number, problem } }
  }

  // People are numbered in the order of their names, so that the order of the lines can't matter.
  var names = List<Text>(), people = Map<Text, Person>()
  for key in draft.names_by_key.keys().sorted() {
    people[key] = names.size
    names.push(draft.names_by_key[key])
  }

  meetings = draft.meetings.map(named => {
    named.resolve(people) catch problem { fail Mistake { line_number: named.line_number, problem } }
  })

  Day(names, meetings)
}

// Finds a person by a name that may differ from theirs in case or spacing.
pub fn find_person(day: Day, typed: Str) -> Person? {
  key = unicode.name_key(single_spaced(typed))
  day.names.find_where(name => unicode.name_key(name) == key)
}

fn Draft.add_line(edit self, line: Str, line_number: Int) {
  content = single_spaced(line.cut('#').0)
  if content.is_empty() { return }

  if content.cut(':') is (label, some(list)) and label.equals_no_case_ascii("people") {
    for name in parse_names(list) {
      key = unicode.name_key(name)
      if @names_by_key.has(key) { fail Problem.named_twice(name) }
      @names_by_key[key] = name
    }
  } else if content[0].is_digit() {
    (time, list) = content.cut(' ')
    minute = clock.parse(time) else fail Problem.bad_time(time)
    [one, other] = parse_names(list else fail Problem.not_a_pair) else fail Problem.not_a_pair
    @meetings.push(NamedMeeting { line_number, minute, one, other })
  } else {
    fail Problem.unknown_line
  }
}

fn parse_names(list: Str) -> List<Text> {
  var names = List<Text>()
  for part in list.split(',') {
    name = part.trim()
    if name.is_empty() { fail Problem.empty_name }
    if name.chars.any(char => char.is_unsafe_to_print()) { fail Problem.unprintable_name }
    names.push(name)
  }

  names
}

fn NamedMeeting.resolve(self, people: Map<Text, Person>) -> Meeting {
  one = people.get(unicode.name_key(@one)) else fail Problem.stranger(@one)
  other = people.get(unicode.name_key(@other)) else fail Problem.stranger(@other)
  if one == other { fail Problem.meets_self(@one) }
  Meeting.between(one, other, @minute)
}

fn single_spaced(text: Str) -> Text { unicode.words(text).join(" ") }
