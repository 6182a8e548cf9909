// Phrases that the report and the film share. film/shortened.stet cuts some of them to fit.
import ./clock
import ./day { Day, Meeting, Person }
import ./replay { Replay, is_verdict, no_loss_matters }
import ./spread { Spread }

// What is spreading. It changes the words and the picture, and none of the rules.
pub table News | noun: Str     | passes: Str | loses: Str | lost: Str {
  rumor        | "rumor"       | "retell"    | "forget"   | "forgotten"
  token        | "lucky token" | "share"     | "lose"     | "lost"
}

pub fn opening(spread: Spread, news: News) -> Text {
  source = spread.day.names[spread.rules.source]
  "A {news.noun} starts with {source} at {clock.text(spread.rules.start)}"
}

pub fn rules(spread: Spread, news: News) -> Text {
  delay = max(spread.rules.delay, 1).with_noun("minute", "minutes")
  ending = if spread.rules.memory is some(memory) {
    "{news.loses} it after {memory.with_noun("minute", "minutes")}"
  } else {
    "never {news.loses} it"
  }

  "People can {news.passes} it after {delay}, and {ending}"
}

pub fn tally(day: Day, reached: Int) -> Text {
  claim result.starts_with("Reached " + decimal_with_commas(reached) + " of ")

  "Reached {reached.with_commas()} of {day.names.size.with_noun("person", "people")}"
}

// Such as "Lunch (Ana, Ben and Cai from 12:00 to 13:00)".
pub fn meeting(day: Day, meeting: Meeting) -> Text {
  described(meeting, day.title_of(meeting), listed(meeting.people.map(person => day.names[person])))
}

// The same, from a title and names that are in words already.
pub fn described(meeting: Meeting, title: Str?, names: Str) -> Text {
  if title is some(text) { "{text} ({names} {when(meeting)})" } else { "{names} {when(meeting)}" }
}

// Such as "Ana, Ben and Cai".
pub fn listed(names: [Text]) -> Text {
  last = names.size - 1
  if last == 0 { names[0] } else { "{names[..last].join(", ")} and {names[last]}" }
}

pub fn when(meeting: Meeting) -> Text {
  start = clock.text(meeting.start)
  if meeting.lasts() { "from {start} to {clock.text(meeting.end)}" } else { "at {start}" }
}

const nothing_mattered: Str = "No single meeting's loss would change who is reached, or when."

// `describe` puts the lost meeting into words.
pub fn verdict(actual: Spread, worst: Replay?, describe: fn(Day, Meeting) -> Text) -> Text {
  proved require is_verdict(actual, worst)

  claim (result == nothing_mattered) == no_loss_matters(actual)

  replay = worst else return nothing_mattered
  "The meeting that mattered most: {describe(actual.day, replay.lost)}. {cost(actual, replay)}."
}

// What is lost along with the meeting that mattered most.
fn cost(actual: Spread, replay: Replay) -> Text {
  missed = actual.reached_count() - replay.spread.reached_count()
  if missed > 0 {
    "Without it, {missed.with_noun("person misses", "people miss")} out"
  } else {
    "Without it, nobody misses out, but they wait {replay.minutes_late.with_noun("minute", "minutes")} longer in all"
  }
}

// The stops on the earliest chain to a person who is reached, such as "Ana" and "Ben 09:00". A
// stop that's later than its listener's arrival is marked as a reminder.
pub fn stops(spread: Spread, person: Person) -> List<Text> {
  var stops: List<Text> = [anchored_name(spread.day, spread.rules.source)]
  for step in spread.chain_to(person) {
    again = if spread.arrival(step.listener) == step.minute { "" } else { " (again)" }
    stops.push("{anchored_name(spread.day, step.listener)} {clock.text(step.minute)}{again}")
  }

  stops
}

// A name for a line of names, times and arrows.
pub fn anchored_name(day: Day, person: Person) -> Text { anchored(day.names[person]) }

// Text that's written from right to left would take its neighbors with it and turn a chain around,
// so it gets a left-to-right mark on each side.
pub fn anchored(text: Str) -> Text {
  if text.chars.any(char => is_right_to_left(char)) { "\u{200e}{text}\u{200e}" } else { text }
}

// The blocks that Unicode keeps for Hebrew, Arabic and other such scripts.
fn is_right_to_left(char: Char) -> Bool {
  Int(char) is 0x590..=0x8ff | 0xfb1d..=0xfdff | 0xfe70..=0xfeff | 0x10800..=0x10fff
    | 0x1e800..=0x1efff
}
