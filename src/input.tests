import random
import ./model

fn problem_with(line: Str) -> Problem? {
  _ = parse("people: Ana, Ben\n\n{line}") catch mistake {
    expect mistake.line_number == 3
    return mistake.problem
  }

  none
}

fn title_from(lines: Str) -> Text? {
  day = parse("people: Ana, Ben\n{lines}")
  expect day.meetings == [Meeting.between(0, 1, 540)]
  day.title_of(day.meetings[0])
}

// People and meetings

test "reads people and meetings in any order, with comments and loose spacing" {
  day = parse("\u{feff}9:30\tmary  ann ,BEN # late\r\n\n# cast\nPeople: Mary Ann, Zoë\npeople:Ben")
  expect day.names == ["Ben", "Mary Ann", "Zoë"]
  expect day.meetings == [Meeting.between(0, 1, 570)]
  expect find_person(day, " ZOE\u{308}") == 2
  expect find_person(day, "Zoe") is none
}

expect parse("").names.is_empty()

test "lines are one meeting just if they have the same people and minutes" {
  day = parse("people: A, B, C\n9:00 C, A, B\n9:00-9:01 b, c, a\n9:00-24:00 A, B, C\n9:00 A, B")
  expect day.meetings
    == [Meeting([0, 1], 540, 541), Meeting([0, 1, 2], 540, 541), Meeting([0, 1, 2], 540, 1440)]
}

test "a span has two times, and ends after it starts" {
  bad = each("9:00-", "9:00-10", "9:00-24:01", "24:00-24:00", "9:00-9:10-9:20", "9-9:30")
  expect problem_with("{bad} Ana, Ben") == :bad_span(bad)
  empty = each("9:00-9:00", "9:00-8:59", "23:00-0:00", "0:00-0:00")
  expect problem_with("{empty} Ana, Ben") == :empty_span(empty)
}

// Titles

test "a title runs to the first closing bracket, with its spacing tidied and its case kept" {
  expect title_from("\u{feff} [ LAB\t2,\u{a0} [east ]9:00 Ana, Ben # [no]") == "LAB 2, [east"
  expect title_from("[people: Cai] 9:00 Ana, Ben") == "people: Cai"
  expect title_from("9:00 Ana, Ben # [no]") is none
}

test "a meeting that's listed again stays one, and has the first of its titles in any order" {
  expect title_from(
    each("[Lab] 9:00 Ana, Ben\n9:00 Ben, Ana", "9:00 Ana, Ben\n[Lab] 9:00 Ben, Ana")
  ) == "Lab"
  (one, other) = each(("Art", "Zoo"), ("Zoo", "Art"), ("Art", "Art"), ("art", "Art"))
  expect title_from("[{one}] 9:00 Ana, Ben\n[{other}] 9:00-9:01 Ben, Ana") == "Art"
}

test "a title has to be closed, have something printable in it, and come before a meeting" {
  expect problem_with(each("[", "[Lab 9:00 Ana, Ben", "[Lab #B] 9:00 Ana, Ben")) == :unclosed_title
  expect problem_with(each("[] 9:00 Ana, Ben", "[ \t\u{a0}] 9:00 Ana, Ben")) == :bad_title(:empty)
  expect problem_with("[L{each("\u{1b}", "\u{202e}")}ab] 9:00 Ana, Ben") == :bad_title(:unprintable)
  expect problem_with(each("[Lab]", "[Lab] people: Cai", "[A] [B] 9:00 Ana, Ben")) == :stray_title
  expect problem_with("[Lab] 9:00 Ana") == :too_few_names
}

// Line endings and comments

test "a byte order mark may move with its line" {
  expect parse("9:00 A, B\n\u{feff}people: A, B") == parse("\u{feff}people: A, B\n9:00 A, B")
}

test "a meeting after a lone carriage return isn't dropped" {
  expect parse("people: Ana, Ben # cast\r9:00 Ana, Ben\r") fails Mistake { line_number: 1, .. }
}

test "however a line ends, the list is read as it looks or is refused" (seed: u32, at: u8) {
  ending = each("\r\n", "\r", "\u{b}", "\u{c}", "\u{85}", "\u{2028}", "\u{2029}")
  comment = each("", " # a comment")
  plain = model.any_case(seed).file(seed)
  lines = plain.lines()
  odd_line = Int(at) % lines.size
  var text = ""
  for index, line in lines {
    text.add(line + comment + if index == odd_line { ending } else { "\n" })
  }

  day = parse(text) catch _ {
    expect ending != "\r\n" and odd_line != lines.size - 1
    return
  }

  expect day == parse(plain)
}

test "a number sign and a digit, anywhere in a line's text, never cut it short" (seed: u32) {
  var rng = random.new(seed)
  var lines = model.any_case(seed).titled(seed).file(seed).lines().map(line => Text(line))
  row = rng.below(lines.size)
  lines[row].insert(1 + rng.below(lines[row].size), "{each("", " ", "\u{a0}")}#{rng.below(10)}")
  var refusal = "accepted"
  _ = parse(lines.join("\n")) catch e { refusal = "{e.line_number}: {e.problem.message()}" }
  expect refusal.starts_with("{row + 1}: names and titles can't hold \"#\"")
}

test "every other comment changes nothing" (seed: u32, noise: Text) {
  plain = model.any_case(seed).titled(seed).file(seed)
  remark = single_spaced(noise)
  alone = each("#9:00 P0, P1", " \t\u{a0}#1", "\u{feff}#2")
  after = each("# 1", " #first #2", "##3", "#\u{663}")
  lines = plain.lines().map(line => "{alone}{remark}\n{line}{after}{remark}")
  expect parse(lines.join("\n")) == parse(plain)
}

// Mistakes

test "each mistake is reported with its line" {
  expect problem_with("Ana met Ben") == :unknown_line
  expect problem_with("24:00 Ana, Ben") == :bad_time("24:00")
  expect problem_with(each("9:00", "9:00 Ana Ben", "9:00-9:30 Ana")) == :too_few_names
  expect problem_with(each("9:00 Ana,", "people:", "people: Cai,, Dev")) == :bad_name(:empty)
  expect problem_with("people: C\u{1b}ai") == :bad_name(:unprintable)
  expect problem_with("people: ANA") == :twice_among_people("ANA")
  expect problem_with("9:00 Ana, Bem") == :stranger("Bem")
  expect problem_with("9:00 Ana, ana") == :twice_in_meeting("ana")
  expect problem_with("9:00 Ana, Ben, Ana") == :twice_in_meeting("Ana")
}

test "each mistake has its own message" {
  lines = [
    "Ana met Ben",
    "people: Cai\rpeople: Dev",
    "[Lab #2] 9:00 Ana, Ben",
    "24:00 Ana, Ben",
    "9:00-25:00 Ana, Ben",
    "9:00-8:00 Ana, Ben",
    "9:00 Ana",
    "people:",
    "people: \u{1b}",
    "people: \u{200b}",
    "people: ANA",
    "9:00 Ana, Bem",
    "9:00 Ana, ana",
    "[Lab 9:00 Ana, Ben",
    "[] 9:00 Ana, Ben",
    "[\u{1b}] 9:00 Ana, Ben",
    "[\u{200b}] 9:00 Ana, Ben",
    "[Lab] people: Cai",
  ]
  expect lines.map(line => problem_with(line)?.message() else "accepted") == [
    `expected a line like "people: Ana, Ben" or "09:00 Ana, Ben"`,
    "this runs into the next line: end each line with LF or CR LF",
    `names and titles can't hold "#": for a comment, put a space after it`,
    `"24:00" isn't a time from 00:00 to 23:59`,
    `"9:00-25:00" isn't a span like 09:00-09:50, from 00:00 up to 24:00`,
    "9:00-8:00 doesn't end after it starts",
    "a meeting needs two names or more, with commas between them",
    "a name is missing",
    "a name has a character that can't be printed",
    "a name has nothing visible in it",
    "ANA is already one of the people",
    `Bem isn't on any "people:" line`,
    "ana is named twice in this meeting",
    `a title needs a "]" to end it, before any "#"`,
    "a title is empty",
    "a title has a character that can't be printed",
    "a title has nothing visible in it",
    `a title goes before a meeting's time, as in "[Seminar] 09:00 Ana, Ben"`,
  ]
}

test "a list with a mistake is refused in any order" (seed: u32) {
  mistake = each("people: ana", "people: Cai, CAI", "9:00 Ana, Cai", "9:00 Ben, ben", "Ana met Ben")
  var lines: List<Str> = ["people: Ana", "people: Ben", "9:00 Ana, Ben", mistake]
  var rng = random.new(seed)
  rng.shuffle(edit lines)
  expect parse(lines.join("\n")) fails Mistake { .. }
}

test "damaged input is read or refused, without a panic" (position: u8, noise: Text) {
  var text =
    "people: Ana, Ben, Cai # all\n09:00 Ana, Ben\n9:30-9:45 Cai, Ben, Ana\n[Tea] 9:50 Ana, Cai\n"
  text.insert(Int(position) % text.size, noise)
  _ = parse(text) catch mistake { expect 1 <= mistake.line_number <= text.lines().size }
}

// Text with nothing visible in it

// Spaces, joiners, fillers, selectors and tags, symbols that are blank, and codes for no character.
const blanks: List<(Int, Int)> = [
  (0x20, 0x20),
  (0xa0, 0xa0),
  (0xad, 0xad),
  (0x34f, 0x34f),
  (0x378, 0x379),
  (0x115f, 0x1160),
  (0x17b4, 0x17b5),
  (0x180b, 0x180f),
  (0x2000, 0x200d),
  (0x2060, 0x2065),
  (0x206a, 0x206f),
  (0x2800, 0x2800),
  (0x3000, 0x3000),
  (0x3164, 0x3164),
  (0xfdd0, 0xfdef),
  (0xfe00, 0xfe0f),
  (0xfeff, 0xfeff),
  (0xffa0, 0xffa0),
  (0xfff0, 0xfffc),
  (0xfffe, 0xffff),
  (0x13430, 0x13442),
  (0x16fe4, 0x16fe4),
  (0x1bca0, 0x1bca3),
  (0x1d159, 0x1d159),
  (0x1d173, 0x1d17a),
  (0x1fffe, 0x1ffff),
  (0xe0000, 0xe01ef),
  (0x10fffe, 0x10ffff),
]

test "any run of blanks is refused as a name or a title, and kept beside what's visible" {
  sign = each("A", "7", "?", "李", "ד", "🔬", "\u{2801}", "\u{301}", "\u{600}", "\u{f8ff}")
  for (first, last) in blanks {
    for code in first..=last {
      char = Char.of(u32(code)) else panic("it's no surrogate")
      for blank in ["{char}", "{char} \u{200b}{char}"] {
        expect problem_with("people: Cai, {blank}") is not none
        expect problem_with("[{blank}] 9:00 Ana, Ben") is not none

        text = "{blank}{sign}{blank}"
        expect parse("people: {text}").names == [single_spaced(text)]
        expect title_from("[{text}] 9:00 Ana, Ben") == single_spaced(text)
      }
    }
  }
}
