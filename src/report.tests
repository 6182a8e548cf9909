import ./fixtures { from_a, spread_of }
import ./input
import ./model { Case, Line }
import ./spread { Rules }

fn report_of(actual: Spread) -> Text { text(actual, replay.worst(actual), :rumor) }

fn time(minute: Int) -> Text { "00:{minute.zero_pad(2)}" }

// Reads a printed chain, checks each of its steps, and returns who it ends with and when.
fn end_of_chain(case: Case, chain: Str) -> (Int, Int) {
  stops = chain.split_text(" → ").list()
  expect stops[0] == model.name(case.source)
  arrivals = case.arrivals()
  var holder = case.source, since = case.start
  for at in 1..stops.size {
    [name, when] =
      stops[at].trim_suffix(" (again)").words().list() else panic("a stop is a name and a time")
    listener = name.trim_prefix("P").to_int() else panic("names are numbered")
    minute = when.trim_prefix("00:").to_int() else panic("cases are in the first hour")
    expect case.met(holder, listener, minute) and case.may_tell(since, minute, at == 1)
    expect stops[at].ends_with(" (again)") == (minute > arrivals[listener])
    holder = listener
    since = minute
  }

  (holder, since)
}

// A table has each person once: the source, the others by time and then name, and those left out.
fn expect_table(case: Case, table: Str) {
  arrivals = case.arrivals()
  people = List
    .filled_by(case.people_count, person => Int(person))
    .sorted_by(person => (person != case.source, arrivals.get(person) else 60))
  rows = table.lines()
  expect rows.size == people.size
  for index, person in people {
    words = rows[index].words().list()
    if arrivals.get(person) is some(minute) {
      expect words[0] == time(minute) and words[1] == model.name(person)
      expect end_of_chain(case, words[2..].join(" ")) == (person, minute)
    } else {
      expect words.join(" ") == "never {model.name(person)}"
    }
  }
}

test "the tables, the counts and the verdict are the model's" (seed: u32) {
  case = model.any_case(seed)
  report = report_of(spread_of(case))
  paragraphs = report.trim_end().split_text("\n\n").list()
  reached = case.arrivals().size
  expect_table(case, paragraphs[1])
  expect paragraphs[2] == "Reached {reached} of {case.people_count} people."

  loss = case.worst_loss() else {
    expect paragraphs[3..] == ["No single meeting's loss would change who is reached, or when."]
    return
  }

  Line { start, end, people } = loss.line
  (others, some(last)) = people.map(person => model.name(person)).join(", ").cut_last(',')
    else panic("a meeting has two people or more")
  when = if end == start + 1 { "at {time(start)}" } else { "from {time(start)} to {time(end)}" }
  meeting = "{others} and{last} {when}"
  cost = match (reached - loss.reached, loss.minutes_late) {
    (0, 1) => "nobody misses out, but they wait 1 minute longer in all"
    (0, minutes) => "nobody misses out, but they wait {minutes} minutes longer in all"
    (1, _) => "1 person misses out"
    (missed, _) => "{missed} people miss out"
  }

  expect paragraphs[3] == "The meeting that mattered most: {meeting}. Without it, {cost}."
  expect_table(case.without(loss.line), paragraphs[4])
  expect paragraphs[5..] == ["Reached {loss.reached} of {case.people_count} people in the replay."]
}

test "a stop that's later than its person's arrival is marked, even for the source" {
  spread = from_a("0:00 A, B; 0:08 A, B; 0:16 A, B; 0:24 A, C", memory: 10)
  expect wording.stops(spread, 2) == ["A", "B 00:08 (again)", "A 00:16 (again)", "C 00:24"]
}

test "columns line up on screen, and only a right-to-left name gets marks" {
  day = input.parse("people: Zoë, 李明, דן, Nobody\n9:00 Zoë, 李明\n9:05 李明, דן")
  expect outcome(spread.follow(day, Rules { source: 1, start: 540 })).lines() == [
    "09:00  Zoë     Zoë",
    "09:00  李明    Zoë → 李明 09:00",
    "09:05  \u{200e}דן\u{200e}      Zoë → 李明 09:00 → \u{200e}דן\u{200e} 09:05",
    "never  Nobody",
  ]
}
