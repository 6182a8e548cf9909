// What the claims about reading a list mean. They take each line's meaning from `parse_line`.
part of input

spec fn names_on(line: Str) -> [Name] {
  if parse_line(line) returns :people(names) { names } else { [] }
}

spec fn meetings_on(line: Str) -> [NamedMeeting] {
  if parse_line(line) returns :meeting(named) { [named] } else { [] }
}

spec fn names_in(lines: [Str]) -> [Name] { lines.flat_map(line => names_on(line)) }

spec fn meetings_in(lines: [Str]) -> [NamedMeeting] { lines.flat_map(line => meetings_on(line)) }

spec fn are_readable(lines: [Str]) -> Bool {
  every line in lines { parse_line(line) succeeds }
}

spec fn is_group_from(named: NamedMeeting, names: [Name]) -> Bool {
  named.names.all_distinct(member => member.key) and every member in named.names {
    any name in names { name.key == member.key }
  }
}

// Every line can be read, nobody is named twice, and every meeting is among different people.
pub spec fn is_valid(lines: [Str]) -> Bool {
  are_readable(lines)
    and names_in(lines).all_distinct(name => name.key)
    and every named in meetings_in(lines) { is_group_from(named, names_in(lines)) }
}

// `cast` has just these names, once each and in order.
spec fn is_cast(cast: [Name], names: [Name]) -> Bool {
  cast.strictly_sorted((one, other) => one.key < other.key) and is_permutation(cast, names)
}

spec fn stands_for(meeting: Meeting, named: NamedMeeting, cast: [Name]) -> Bool {
  meeting.start == named.start
    and meeting.end == named.end
    and (every person in meeting.people {
      person < cast.size and any member in named.names { member.key == cast[person].key }
    })
    and every member in named.names {
      any person in meeting.people { person < cast.size and member.key == cast[person].key }
    }
}

// `meetings` has every meeting that's listed, and no other.
spec fn are_meetings(meetings: [Meeting], listed: [NamedMeeting], cast: [Name]) -> Bool {
  (every meeting in meetings {
    any named in listed { stands_for(meeting, named, cast) }
  })
    and every named in listed {
      any meeting in meetings { stands_for(meeting, named, cast) }
    }
}

spec fn is_title_of(title: Title, named: NamedMeeting, cast: [Name]) -> Bool {
  named.title == title.text and stands_for(title.meeting, named, cast)
}

// `titles` has every title that's listed, for the meeting on its line, and no other.
spec fn are_titles(titles: [Title], listed: [NamedMeeting], cast: [Name]) -> Bool {
  (every title in titles {
    any named in listed { is_title_of(title, named, cast) }
  })
    and every named in listed {
      named.title is none or any title in titles { is_title_of(title, named, cast) }
    }
}

spec fn is_day_with(day: Day, cast: [Name], names: [Name], listed: [NamedMeeting]) -> Bool {
  is_cast(cast, names)
    and day.names == cast.map(name => name.spelling)
    and are_meetings(day.meetings, listed, cast)
    and are_titles(day.titles, listed, cast)
}

spec fn is_day_from(day: Day, names: [Name], listed: [NamedMeeting]) -> Bool {
  any cast: List<Name> { is_day_with(day, cast, names, listed) }
}

pub spec fn is_day_of(day: Day, lines: [Str]) -> Bool {
  is_day_from(day, names_in(lines), meetings_in(lines))
}

// The same lines describe the same day, in any order.
pub proof fn same_lines_same_day(one: Day, lines: [Str], other: Day, shuffled: [Str]) {
  require is_day_of(one, lines), is_day_of(other, shuffled), is_permutation(lines, shuffled)

  claim one == other

  shuffling_keeps_contents(lines, shuffled)
  prove every cast: List<Name>, recast: List<Name> {
    if is_day_with(one, cast, names_in(lines), meetings_in(lines))
        and is_day_with(other, recast, names_in(shuffled), meetings_in(shuffled)) {
      one == other
    }
  } by {
    same_members_sorted(cast, recast, (a, b) => a.key < b.key)
    meetings_are_kept(one.meetings, meetings_in(lines), other.meetings, meetings_in(shuffled), cast)
    meetings_are_kept(other.meetings, meetings_in(shuffled), one.meetings, meetings_in(lines), cast)
    titles_are_kept(one.titles, meetings_in(lines), other.titles, meetings_in(shuffled), cast)
    titles_are_kept(other.titles, meetings_in(shuffled), one.titles, meetings_in(lines), cast)
    day.same_meetings_same_day(one, other)
  }
}

// Whether a list is accepted doesn't depend on the order of its lines.
pub proof fn same_lines_same_validity(lines: [Str], shuffled: [Str]) {
  require is_permutation(lines, shuffled)

  claim is_valid(lines) == is_valid(shuffled)

  shuffling_keeps_contents(lines, shuffled)
}

proof fn shuffling_keeps_contents(lines: [Str], shuffled: [Str]) {
  require is_permutation(lines, shuffled)

  claim is_permutation(names_in(lines), names_in(shuffled))
  claim is_permutation(meetings_in(lines), meetings_in(shuffled))

  shuffling_keeps_parts(lines, shuffled, line => names_on(line))
  shuffling_keeps_parts(lines, shuffled, line => meetings_on(line))
}

proof fn shuffling_keeps_parts<T: Exact>(lines: [Str], shuffled: [Str], parts: fn(Str) -> [T]) {
  require is_permutation(lines, shuffled)

  claim is_permutation(lines.flat_map(parts), shuffled.flat_map(parts))

  // Each part's count is a sum over the lines, and a sum ignores their order.
  prove every part in lines.flat_map(parts) + shuffled.flat_map(parts) {
    lines.flat_map(parts).count_of(part) == shuffled.flat_map(parts).count_of(part)
  } by {
    parts_add_up(lines, parts, part)
    parts_add_up(shuffled, parts, part)
    permutation_sum(lines, shuffled, line => parts(line).count_of(part))
  }
}

proof fn parts_add_up<T: Exact>(lines: [Str], parts: fn(Str) -> [T], part: T) {
  claim lines.flat_map(parts).count_of(part) == lines.sum(line => parts(line).count_of(part))
}

proof fn meetings_are_kept(
  one: [Meeting],
  listed: [NamedMeeting],
  other: [Meeting],
  shuffled: [NamedMeeting],
  cast: [Name],
) {
  require cast.strictly_sorted((a, b) => a.key < b.key), is_permutation(listed, shuffled)
  require are_meetings(one, listed, cast), are_meetings(other, shuffled, cast)

  claim every meeting in one { other.has(meeting) }

  prove every meeting in one {
    every twin in other {
      every named in listed {
        if stands_for(meeting, named, cast) and stands_for(twin, named, cast) { meeting == twin }
      }
    }
  } by {
    one_meeting_a_line(meeting, twin, named, cast)
  }
}

proof fn titles_are_kept(
  one: [Title],
  listed: [NamedMeeting],
  other: [Title],
  shuffled: [NamedMeeting],
  cast: [Name],
) {
  require cast.strictly_sorted((a, b) => a.key < b.key), is_permutation(listed, shuffled)
  require are_titles(one, listed, cast), are_titles(other, shuffled, cast)

  claim every title in one { other.has(title) }

  prove every title in one {
    every twin in other {
      every named in listed {
        if is_title_of(title, named, cast) and is_title_of(twin, named, cast) { title == twin }
      }
    }
  } by {
    one_meeting_a_line(title.meeting, twin.meeting, named, cast)
  }
}

proof fn one_meeting_a_line(meeting: Meeting, twin: Meeting, named: NamedMeeting, cast: [Name]) {
  require cast.strictly_sorted((a, b) => a.key < b.key)

  claim if stands_for(meeting, named, cast) and stands_for(twin, named, cast) { meeting == twin }

  if stands_for(meeting, named, cast) and stands_for(twin, named, cast) {
    same_members_sorted(meeting.people, twin.people, (a, b) => a < b)
  }
}

spec fn Draft.names(self) -> [Name] { @names_by_key.entry_list().map(entry => entry.value) }
spec fn Draft.listed(self) -> [NamedMeeting] { @meetings.map(entry => entry.1) }
