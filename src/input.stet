// Reads the lecturer's list. Its lines may come in any order:
//
//   people: Ana, Ben, Cai   # a comment
//   09:00 Ana, Ben
//   [Seminar] 09:10-10:00 Ana, Ben, Cai
import unicode
import ./clock { End, Minute }
import ./day { Day, Meeting, Person, Title }

part input_spec

pub data Mistake { line_number: Int, problem: Problem }

pub type Problem =
  | unknown_line
  | odd_line_break
  | numbered_name
  | bad_time(Text)
  | bad_span(Text)
  | empty_span(Text)
  | too_few_names
  | bad_name(Flaw)
  | twice_among_people(Text)
  | stranger(Text)
  | twice_in_meeting(Text)
  | unclosed_title
  | bad_title(Flaw)
  | stray_title

// Why some text can be neither a name nor a title.
pub type Flaw = empty | unprintable | blank

pub fn Problem.message(self) -> Text {
  match self {
    :unknown_line => `expected a line like "people: Ana, Ben" or "09:00 Ana, Ben"`
    :odd_line_break => "this runs into the next line: end each line with LF or CR LF"
    :numbered_name => `names and titles can't hold "#": for a comment, put a space after it`
    :bad_time(word) => "\"{word}\" isn't a time from 00:00 to 23:59"
    :bad_span(word) => "\"{word}\" isn't a span like 09:00-09:50, from 00:00 up to 24:00"
    :empty_span(word) => "{word} doesn't end after it starts"
    :too_few_names => "a meeting needs two names or more, with commas between them"
    :bad_name(:empty) => "a name is missing"
    :bad_name(:unprintable) => "a name has a character that can't be printed"
    :bad_name(:blank) => "a name has nothing visible in it"
    :twice_among_people(name) => "{name} is already one of the people"
    :stranger(name) => "{name} isn't on any \"people:\" line"
    :twice_in_meeting(name) => "{name} is named twice in this meeting"
    :unclosed_title => `a title needs a "]" to end it, before any "#"`
    :bad_title(:empty) => "a title is empty"
    :bad_title(:unprintable) => "a title has a character that can't be printed"
    :bad_title(:blank) => "a title has nothing visible in it"
    :stray_title => `a title goes before a meeting's time, as in "[Seminar] 09:00 Ana, Ben"`
  }
}

// Two names are the same person's if they have the same key.
data Name { key: Text, spelling: Text }

data NamedMeeting { start: Minute, end: End, names: List<Name>, title: Text? }
  where start < end, names.size >= 2

// What one line says, whatever the others do.
type Line = blank | people(List<Name>) | meeting(NamedMeeting)

// What the lines say, before the meetings' names are looked up. Each meeting has its line number.
type Draft { names_by_key: Map<Text, Name> = Map(), meetings: List<(Int, NamedMeeting)> = [] }
  claim every key, name in @names_by_key { key == name.key }

pub fn parse(text: Str) -> Day {
  claim succeeds == is_valid(text.lines())
  claim if succeeds { is_day_of(result, text.lines()) }

  Draft.read(text.lines()).day()
}

// Finds a person by a name that may differ from theirs in case or spacing.
pub fn find_person(day: Day, typed: Str) -> Person? {
  key = unicode.name_key(single_spaced(typed))
  day.names.find_where(name => unicode.name_key(name) == key)
}

fn Draft.read(lines: [Str]) -> Draft {
  claim succeeds == (are_readable(lines) and names_in(lines).all_distinct(name => name.key))
  claim if succeeds {
    result.names() == names_in(lines) and result.listed() == meetings_in(lines)
  }

  var draft = Draft {}
  for index, line in lines {
    invariant are_readable(lines[..index])
    invariant draft.names() == names_in(lines[..index])
    invariant draft.listed() == meetings_in(lines[..index])

    prove names_in(lines)
      == names_in(lines[..index]) + names_on(line) + names_in(lines[index + 1..])
    line_number = index + 1
    draft.add(line, line_number) catch problem { fail Mistake { line_number, problem } }
  }

  draft
}

fn Draft.add(edit self, line: Str, line_number: Int) {
  claim succeeds
    == (parse_line(line) succeeds
      and ((old self).names() + names_on(line)).all_distinct(name => name.key))
  claim if succeeds { @names() == (old self).names() + names_on(line) }
  claim if succeeds { @listed() == (old self).listed() + meetings_on(line) }

  match parse_line(line) {
    :blank => {}
    :people(names) => for index, name in names {
      invariant @names() == (old self).names() + names[..index]
      invariant every key, known in @names_by_key { key == known.key }

      if @names_by_key.has(name.key) { fail Problem.twice_among_people(name.spelling) }
      @names_by_key[name.key] = name
    }
    :meeting(named) => @meetings.push((line_number, named))
  }
}

fn Draft.day(self) -> Day {
  claim succeeds == every named in @listed() { is_group_from(named, @names()) }
  claim if succeeds { is_day_from(result, @names(), @listed()) }

  // People are numbered in the order of their names, so that the order of the lines can't matter.
  cast = @names_by_key.values().sorted_by(name => name.key)
  prove is_cast(cast, @names())
  var people = Map<Text, Person>()
  for person, name in cast {
    invariant every key, known in people { known < cast.size and cast[known].key == key }
    invariant every placed in cast[..person] { people.has(placed.key) }

    people[name.key] = person
  }

  meetings = @meetings.map(((line_number, named)) => {
    named.resolve(people) catch problem { fail Mistake { line_number, problem } }
  })

  prove every index, meeting in meetings { stands_for(meeting, @listed()[index], cast) }
  prove every index in 0..meetings.size { @listed()[index].names.all_distinct(name => name.key) }
  prove every index in 0..meetings.size { is_group_from(@listed()[index], @names()) }
  Day(cast.map(name => name.spelling), meetings, @titles(meetings))
}

// `meetings` has one for each of the draft's, in the same order.
fn Draft.titles(self, meetings: [Meeting]) -> List<Title> {
  proved require meetings.size == @meetings.size

  claim every title in result {
    any at in 0..meetings.size {
      meetings[at] == title.meeting and @listed()[at].title == title.text
    }
  }

  claim every at in 0..meetings.size {
    if @listed()[at].title is some(text) { result.has(Title { meeting: meetings[at], text }) }
  }

  var titles = List<Title>()
  for index, meeting in meetings {
    if @meetings[index].1.title is some(text) { titles.push(Title { meeting, text }) }
  }

  titles
}

fn parse_line(line: Str) -> Line {
  // Sorting a file can move its byte order mark to any line.
  whole = unicode.trim(line.trim_prefix("\u{feff}"))
  if whole.chars.any(char => breaks_line(char)) { fail Problem.odd_line_break }

  content = single_spaced(without_comment(whole))
  if content.is_empty() { return :blank }

  if content.cut(':') is (label, some(list)) and label.equals_no_case_ascii("people") {
    :people(parse_names(list))
  } else if content[0].is_digit() {
    :meeting(parse_meeting(content, none))
  } else if content.strip_prefix("[") is some(opened) {
    :meeting(parse_titled_meeting(opened))
  } else {
    fail Problem.unknown_line
  }
}

// Takes a line that's been trimmed. The "#" in "Guest #1" was hardly meant to start a comment.
fn without_comment(line: Str) -> Str {
  (text, some(comment)) = line.cut('#') else return line
  if not text.is_empty() and comment.get(0) is some('0'..='9') { fail Problem.numbered_name }
  text
}

// Reads what follows the "[" that begins a line.
fn parse_titled_meeting(opened: Str) -> NamedMeeting {
  (inside, some(after)) = opened.cut(']') else fail Problem.unclosed_title
  title = inside.trim()
  if flaw_in(title) is some(flaw) { fail Problem.bad_title(flaw) }

  rest = after.trim()
  if rest.is_empty() or not rest[0].is_digit() { fail Problem.stray_title }
  parse_meeting(rest, title)
}

fn parse_meeting(content: Str, take title: Text?) -> NamedMeeting {
  (time, list) = content.cut(' ')
  (start, end) = parse_minutes(time)
  names = parse_names(list else fail Problem.too_few_names)
  if names.size < 2 { fail Problem.too_few_names }
  NamedMeeting { start, end, names, title }
}

// Reads a span such as "9:00-9:50", or a time, which stands for a span of one minute.
fn parse_minutes(word: Str) -> (Minute, End) {
  (from, some(to)) = word.cut('-') else {
    minute = clock.parse(word) else fail Problem.bad_time(word)
    return (minute, minute + 1)
  }

  start = clock.parse(from) else fail Problem.bad_span(word)
  end = clock.parse_end(to) else fail Problem.bad_span(word)
  if end <= start { fail Problem.empty_span(word) }
  (start, end)
}

// Some editors start a new line at these and some don't, so there's no telling what was meant.
fn breaks_line(char: Char) -> Bool {
  char is '\r' | '\u{b}' | '\u{c}' | '\u{85}' | '\u{2028}' | '\u{2029}'
}

fn flaw_in(text: Str) -> Flaw? {
  if text.is_empty() { return :empty }
  if text.chars.any(char => char.is_unsafe_to_print()) { return :unprintable }
  if text.chars.all(char => is_invisible(char)) { :blank } else { none }
}

fn is_invisible(char: Char) -> Bool {
  // Unicode doesn't count these as ignorable: the blanks of Braille, hieroglyphs, Khitan and music,
  // and the placeholders for annotations and objects.
  is_blank_sign = Int(char) is 0x2800 | 0x13430..=0x13442 | 0x16fe4 | 0x1d159 | 0xfff9..=0xfffc
  is_blank_sign
    or char.is_space()
    or unicode.is_default_ignorable(char)
    or unicode.category(char) == :unassigned
}

fn parse_names(list: Str) -> List<Name> {
  var names = List<Name>()
  for part in list.split(',') {
    name = part.trim()
    if flaw_in(name) is some(flaw) { fail Problem.bad_name(flaw) }
    names.push(Name { key: unicode.name_key(name), spelling: name })
  }

  names
}

fn NamedMeeting.resolve(self, people: Map<Text, Person>) -> Meeting {
  proved require every key, one in people {
    every other_key, other in people {
      if one == other { key == other_key }
    }
  }

  claim succeeds
    == (@names.all_distinct(name => name.key) and every name in @names { people.has(name.key) })
  claim if succeeds { result.start == @start and result.end == @end }
  claim if succeeds {
    every person in result.people {
      any name in @names { people.get(name.key) == person }
    }
  }

  claim if succeeds {
    every name in @names {
      people.get(name.key) is some(person) and result.people.has(person)
    }
  }

  var members = Set<Person>()
  for index, name in @names {
    invariant every person in members {
      any done in @names[..index] { people.get(done.key) == person }
    }

    invariant every done in @names[..index] {
      people.get(done.key) is some(person) and members.has(person)
    }

    person = people.get(name.key) else fail Problem.stranger(name.spelling)
    if not members.add(person) { fail Problem.twice_in_meeting(name.spelling) }
  }

  Meeting(members.keys(), @start, @end)
}

fn single_spaced(text: Str) -> Text { unicode.words(text).join(" ") }
